test "usual lines don't need the general parser" {
  var scanner = Scanner.new()
  text = "alloc 24 -> 0x80aB\r\nalloc 12345678 -> refused\nfree 0xffffffff\nfree 8\nfree 0x8"
  expect scanner.scan(text) == 4
  expect scanner.requests[..4] == [24, 12_345_678, freeing, unusual]
  expect scanner.addresses[..3] == [0x80ab, refused, 0xffff_ffff]
  expect text[scanner.start_of(4)..] == "free 0x8"
}
