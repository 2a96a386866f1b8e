test "the tags, worked by hand" {
  var region = Region.new(304)
  region.mark(Block { span: Span { start: 0, size: 1 }, is_free: true })
  region.mark(Block { span: Span { start: 1, size: 3 }, is_free: false })
  region.mark(Block { span: Span { start: 4, size: 300 }, is_free: true })
  expect region.bytes[..9] == [3, 6, 0, 6, 1, 44, 1, 0, 0]
  expect region.bytes[299..] == [44, 1, 0, 0, 1]
}

test "a block reads back from either end, whatever was there before" {
  var region = Region { bytes: List.filled(300, u8(0xff)) }
  block = Block {
    span: Span { start: 2, size: each(1, 2, 6, 13, 14, 127, 128, 298) },
    is_free: each(false, true),
  }

  region.mark(block)
  if block.span.size >= min_noted_size {
    region.set_note(block.span, 0x1234_5678)
    expect region.note(block.span) == 0x1234_5678
  }

  expect region.block_at(2) == block
  expect region.block_before(block.span.end()) == block
}
