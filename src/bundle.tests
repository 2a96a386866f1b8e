import ./candidate { Resize }
import ./search { Limits }

test "bundles have just those ways of resizing in common that both of them have" {
  whole = Limits { header: 0, alignment: 1, split: 4 }.bundles()[0]
  (ours, theirs) = (each(Resize.all), each(Resize.all))
  part = try whole.with_resizes(Resizes.only(ours))
  other = try whole.with_resizes(Resizes.only(theirs))
  expect part.example().resize == ours
  expect BundleSet.of([part]).common_with([whole]) == [part]
  expect BundleSet.of([part]).overlaps(other) == (ours == theirs)
}

test "what's missing from a set is the rest of a bundle" {
  whole = Limits { header: 0, alignment: 1, split: 4 }.bundles()[0]
  expect BundleSet.of([whole]).missing_from(whole) == []
  expect BundleSet.of([try whole.with_splits(2, 2)]).missing_from(whole)
    == [try whole.with_splits(1, 1), try whole.with_splits(3, 4)]
}
