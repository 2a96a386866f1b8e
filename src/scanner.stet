// Reads many lines of a log side by side, if they're written in the usual way:
//
//   alloc 24 -> 0x8008
//   alloc 9000 -> refused
//   free 0x8008
//
// That's with single spaces, no comment, up to eight digits in each number, and an address other
// than 0. Any other line is only marked as unusual, for the general parser to read or reject.
import masks
import cpu/simd512
import ./calls { freeing, refused, unusual }

const window_size = 4096
const max_lines = 256

// A word is eight bytes, with the first in its lowest bits.
const word_size = 8
const each_byte: u64 = 0x0101_0101_0101_0101
const alloc_word = "alloc \0\0".bytes.load_le64(0)
const free_word = "free 0x\0".bytes.load_le64(0)
const address_arrow = " -> 0x\0\0".bytes.load_le64(0)
const refusal_arrow = " -> refu".bytes.load_le64(0)
const refusal_tail = " refused".bytes.load_le64(0)

type Position = Int where 0 <= it <= window_size
type LineCount = Int where 0 <= it <= max_lines

pub type Scanner {
  // The text starts one word in, so that a word can be read from either end of any line.
  window: [u8; window_size + 64] = [0; window_size + 64],
  line_ends: [u16; max_lines + 64] = [0; max_lines + 64],

  // The parts of each line, if it's a usual one.
  heads: [u64; max_lines] = [0; max_lines],
  request_words: [u64; max_lines] = [0; max_lines],
  request_widths: [u64; max_lines] = [0; max_lines],
  arrows: [u64; max_lines] = [0; max_lines],
  tails: [u64; max_lines] = [0; max_lines],
  widths: [u64; max_lines] = [0; max_lines],

  // What each line says, as in a `Calls`.
  pub readonly requests: [Int; max_lines] = [0; max_lines],
  pub readonly addresses: [Int; max_lines] = [0; max_lines],
}

pub fn Scanner.new() -> Scanner { Scanner {} }

// Reads some of the lines at the start of the text, and returns how many. That's 0 if the first is
// very long, or has no line ending.
pub simd fn Scanner.scan(edit self, text: [u8]) -> LineCount {
  simd512.enable()
  size = min(text.size, window_size)
  @window[word_size..word_size + size].copy_from(text[..size])
  @window[word_size + size..].fill(0)

  count = @find_line_ends()
  @cut_lines(count)
  for line in 0..count { @convert(line) }
  count
}

// Returns where a line starts in the text, or where the last one ended.
pub fn Scanner.start_of(self, line: Int) -> Size {
  if line == 0 { 0 } else { Int(@line_ends[line - 1]) + 1 }
}

inline fn Scanner.find_line_ends(edit self) -> LineCount {
  var count: LineCount = 0
  for block in 0..window_size / 64 {
    var found = masks.bitmask_x64(k => @window[word_size + block * 64 + k] == '\n')
    found_count = found.count_ones()

    // Few blocks have over four, and writing that many regardless saves a branch that would be
    // hard to predict.
    for k in 0..4 {
      @line_ends[count + k] = u16(block * 64 + take_first_bit(edit found))
    }

    for k in 4..found_count {
      @line_ends[count + k] = u16(block * 64 + take_first_bit(edit found))
    }

    if count + found_count >= max_lines { return max_lines }
    count += found_count
  }

  count
}

inline fn take_first_bit(edit mask: u64) -> Int {
  masks.first_set_bit(replace(edit mask, masks.clear_first_set_bit(mask)))
}

inline fn Scanner.cut_lines(edit self, count: LineCount) {
  var start: Position = 0
  for line in 0..count {
    next_start = Position(Int(@line_ends[line]) + 1)
    end = next_start - 1 - Int(@window[word_size + next_start - 2] == '\r')
    request_at = word_size + start + "alloc ".size
    request_word = @window.load_le64(request_at)

    // Bit 4 is set in every digit, and not in a space.
    request_width = (~request_word & (each_byte * 0x10)).trailing_zeros() >> 3
    @heads[line] = @window.load_le64(word_size + start)
    @request_words[line] = request_word
    @request_widths[line] = u64(request_width)
    @arrows[line] = @window.load_le64(request_at + request_width)
    @tails[line] = @window.load_le64(end)
    @widths[line] = u64(end - start)
    start = next_start
  }
}

// This has no branches, so that it runs on a line in each lane. It works out every reading of the
// line, and the ones that don't apply come out as nonsense, with some bit set in their `faults`.
inline fn Scanner.convert(edit self, line: Int) {
  (head, arrow, tail) = (@heads[line], @arrows[line], @tails[line])
  request_width = @request_widths[line]
  is_free = (head ^ free_word) <<% 8 == 0
  width_before_address = if is_free {
    u64("free 0x".size)
  } else {
    request_width +% u64("alloc  -> 0x".size)
  }

  address_width = @widths[line] -% width_before_address

  (address, digit_faults) = last_hex_digits(tail, address_width)
  address_faults = digit_faults | u64(Int(address == 0))
  (request, request_faults) = first_digits(@request_words[line], request_width)
  alloc_faults = request_faults | ((head ^ alloc_word) <<% 16)
  is_refused =
    ((arrow ^ refusal_arrow) | (tail ^ refusal_tail) | (address_width ^ u64("fused".size))) == 0
  faults = if is_free {
    address_faults
  } else if is_refused {
    alloc_faults
  } else {
    alloc_faults | ((arrow ^ address_arrow) <<% 16) | address_faults
  }

  @requests[line] = if faults != 0 { unusual } else if is_free { freeing } else { request }
  @addresses[line] = if is_refused { refused } else { address }
}

// Returns the decimal number in a word's first bytes, and its faults.
inline fn first_digits(word: u64, width: u64) -> (Int, u64) {
  digits = (word ^ (each_byte * 0x30)) <<% bits_besides(width)
  above_nine = (digits | (digits +% each_byte * 6)) & (each_byte * 0xf0)
  pairs = (digits *% 10 +% (digits >> 8)) & 0x00ff_00ff_00ff_00ff
  fours = (pairs *% 100 +% (pairs >> 16)) & 0x0000_ffff_0000_ffff
  (Int((fours & 0xffff) * 10_000 + (fours >> 32)), above_nine | width_faults(width))
}

// Returns the hexadecimal number in a word's last bytes, and its faults.
inline fn last_hex_digits(word: u64, width: u64) -> (Int, u64) {
  // A digit is now 0x00 to 0x09, and a letter 0x51 to 0x56, or 0x71 to 0x76 if it's a capital.
  codes = ((word ^ (each_byte * 0x30)) >> bits_besides(width)) <<% bits_besides(width)
  letters = (codes >> 6) & each_byte
  digits = (codes & (each_byte * 0x0f)) + letters + (letters << 3)
  above_nine = ((digits + each_byte * 6) >> 4) & each_byte
  wrong_high_bits =
    (codes & (each_byte * 0xf0) & ~(letters << 5)) ^ ((letters << 6) | (letters << 4))
  faults = wrong_high_bits | (above_nine ^ letters) | (digits & (each_byte * 0x10))

  pairs = ((digits <<% 4) | (digits >> 8)) & 0x00ff_00ff_00ff_00ff
  fours = ((pairs << 8) | (pairs >> 16)) & 0x0000_ffff_0000_ffff
  (Int(((fours << 16) | (fours >> 32)) & 0xffff_ffff), faults | width_faults(width))
}

inline fn bits_besides(width: u64) -> Int { Int(((word_size -% width) <<% 3) & 63) }

// Returns 0 if the width is from 1 to 8.
inline fn width_faults(width: u64) -> u64 { (width -% 1) >> 3 }
