// A heap's bytes. Every block, used or free, describes itself in a tag at each of its ends, so a
// block's size and its neighbors are found from an offset alone.
//
// A tag's outermost byte has "is free" in bit 0, and a tiny block's size in the other seven. For
// any other block those bits are 0, and the next four bytes inward hold its size. So any block has
// room for its tags, even one of a single byte. That lets a candidate have any header, or none,
// since a replay stores no game data that the tags could disturb.
import ./candidate { Offset, Span }

// A larger block has room for two long tags and a note.
const max_short_size = 13

// A hole of this size has room for a note of four bytes after its first tag.
pub const min_noted_size = 6

pub data Block { span: Span, is_free: Bool }

pub type Region {
  bytes: List<u8>,

  // The blocks that have been marked, and not written over since. Any other tag is stale.
  blocks: ProofOnly<List<Block>> = proof_only([]),
} where bytes.size < 1 << 32
  claim every block in @blocks { @has_tags(block) }
  claim every block in @blocks {
    every other in @blocks { other == block or other.span.is_apart_from(block.span) }
  }

pub spec fn Region.holds(self, block: Block) -> Bool { @blocks.has(block) }

// Whether a byte belongs to a block that doesn't go past `end`.
pub spec fn Region.covers(self, at: Int, end: Int) -> Bool {
  any block: Block {
    @holds(block) and block.span.start <= at < block.span.end() <= end
  }
}

// Only the pages that are written cost memory, so a large region is as cheap to make as a small
// one.
pub fn Region.new(size: Offset) -> Region { Region { bytes: List.filled(size, u8(0)) } }

pub fn Region.size(self) -> Offset { @bytes.size }

// Whether both of the block's tags are in place.
spec fn Region.has_tags(self, block: Block) -> Bool {
  span = block.span
  is_short = span.size <= max_short_size
  tag = Int(block.is_free) + (if is_short { 2 * span.size } else { 0 })
  0 < span.size
    and span.end() <= @bytes.size
    and @bytes[span.start] == tag
    and @bytes[span.end() - 1] == tag
    and (is_short
      or (@bytes.load_le32(span.start + 1) == span.size
        and @bytes.load_le32(span.end() - 5) == span.size))
}

pub inline fn Region.mark(edit self, block: Block) {
  require block.span.size > 0, block.span.end() <= @bytes.size

  // The block reads back from either end, and no other block's bytes change.
  claim @block_at(block.span.start) returns _ and @block_before(block.span.end()) returns _
  claim @block_at(block.span.start) == block
  claim @block_before(block.span.end()) == block
  claim @bytes.size == old @bytes.size
  claim every at in 0..@bytes.size {
    block.span.start <= at < block.span.end() or @bytes[at] == (old @bytes)[at]
  }

  // It takes the place of just the blocks that it overlaps.
  claim every other: Block {
    @holds(other)
      == (other == block or ((old self).holds(other) and other.span.is_apart_from(block.span)))
  }

  span = block.span
  @blocks = proof_only(@blocks.filter(other => other.span.is_apart_from(span)) + [block])
  var tag = u8(Int(block.is_free))
  if span.size <= max_short_size {
    tag += u8(span.size * 2)
  } else {
    @bytes.store_le32(span.start + 1, u32(span.size))
    @bytes.store_le32(span.end() - 5, u32(span.size))
  }

  @bytes[span.start] = tag
  @bytes[span.end() - 1] = tag
}

// Returns the block that starts at this offset.
pub inline fn Region.block_at(self, start: Offset) -> Block {
  claim every block: Block {
    if @holds(block) and block.span.start == start { result == block }
  }

  tag = @bytes[start]
  size = if tag >= 2 { Int(tag / 2) } else { Int(@bytes.load_le32(start + 1)) }
  Block { span: Span { start, size }, is_free: tag % 2 == 1 }
}

// Returns the block that ends at this offset.
pub inline fn Region.block_before(self, end: Offset) -> Block {
  claim every block: Block {
    if @holds(block) and block.span.end() == end { result == block }
  }

  size = @size_before(end)
  Block { span: Span { start: end - size, size }, is_free: @is_free_tag(end - 1) }
}

// These two accept any offset. Unless a block does start or end there, the span is nonsense.
pub inline fn Region.guess_block_at(self, start: Int) -> Span? {
  if 0 <= start <= @bytes.size - 5 { @block_at(start).span } else { none }
}

pub inline fn Region.guess_block_before(self, end: Int) -> Span? {
  if not 5 <= end <= @bytes.size { return none }
  size = @size_before(end)
  if size <= end { Span { start: end - size, size } } else { none }
}

inline fn Region.size_before(self, end: Offset) -> Offset {
  tag = @bytes[end - 1]
  if tag >= 2 { Int(tag / 2) } else { Int(@bytes.load_le32(end - 5)) }
}

// The offset has to be a block's first byte or its last.
pub inline fn Region.is_free_tag(self, at: Offset) -> Bool { @bytes[at] % 2 == 1 }

pub inline fn Region.note(self, hole: Span) -> u32 { @bytes.load_le32(note_offset(hole)) }

pub inline fn Region.set_note(edit self, hole: Span, note: u32) {
  // The note reads back, and no byte changes outside the hole.
  claim @note(hole) == note
  claim @bytes.size == old @bytes.size
  claim every at in 0..@bytes.size {
    hole.start <= at < hole.end() or @bytes[at] == (old @bytes)[at]
  }

  // The hole keeps its tags, and so does every other block.
  claim every block: Block {
    @holds(block)
      == ((old self).holds(block) and (block.span == hole or block.span.is_apart_from(hole)))
  }

  @blocks =
    proof_only(@blocks.filter(block => block.span == hole or block.span.is_apart_from(hole)))
  @bytes.store_le32(note_offset(hole), note)
}

inline fn note_offset(hole: Span) -> Int {
  require hole.size >= min_noted_size

  hole.start + (if hole.size <= max_short_size { 1 } else { 5 })
}

pub inline fn Region.prefetch(self, at: Int) { @bytes.prefetch(at) }
