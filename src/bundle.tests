import ./candidate { Resize }
import ./search { Limits }

test "bundles have just those ways of resizing in common that both of them have" {
  whole = Limits { header: 0, alignment: 1, split: 4 }.bundles()[0]
  (ours, theirs) = (each(Resize.all), each(Resize.all))
  part = try whole.with_resizes(Resizes.only(ours))
  other = try whole.with_resizes(Resizes.only(theirs))
  expect part.example().resize == ours
  expect BundleSet.of([part]).common_with([whole]) == [part]
  expect BundleSet.of([part]).overlaps(other) == (ours == theirs)
}
