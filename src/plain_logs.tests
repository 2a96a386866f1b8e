// A slow and plain reader of logs, which the real one is compared with.
import ./candidate { Answer, Arena, Number, Offset }
import ./parser { BadLine, Event, Problem, Zero }

// The events begin with a `start`, and each `free` and `resize` is of an address that the log shows
// to be in use. So a candidate that has matched so far has a block there.
pub data Log {
  events: List<Event>,
  line_numbers: List<Size>,  // One for each event.
}

pub fn Log.read(contents: [u8], zero: Zero?) -> Log fails BadLine {
  var events = List<Event>(), line_numbers = List<Size>(), line_number = 0

  // These are counts because a log may give an address twice. That isn't a bad line, but the place
  // where the longest match ends.
  var in_use = Map<Int, Size>(), heap = Arena { base: 0, size: 0 }
  for line in (contents.strip_prefix("\u{feff}") else contents).split('\n') {
    line_number += 1
    parsed = parse_line(line) catch problem { fail BadLine { line_number, problem } }
    var event = parsed else continue
    if events.is_empty() and event is not :start(_) {
      fail BadLine { line_number, problem: :no_heap }
    }

    has_zero = match event {
      :start(_) => false
      :allocate(_, answer) => answer == 0
      :free(address) => address == 0
      :resize(address, _, answer) => address == 0 or answer == 0
    }

    if has_zero and heap.base == 0 and zero is none {
      fail BadLine { line_number, problem: :unclear_zero }
    }

    if heap.base != 0 or zero == :null {
      if event == :free(0) { continue }
      if event is :resize(0, request, answer) { event = :allocate(request, answer) }
      if event is :allocate(request, some(0)) { event = :allocate(request, none) }
      if event is :resize(address, request, some(0)) { event = :resize(address, request, none) }
    }

    match event {
      :start(arena) => (in_use, heap) = (Map(), arena)
      :allocate(_, answer) => if answer is some(address) { in_use.get_or_insert(address, 0) += 1 }
      :free(address) => {
        count = in_use.swap_remove(address)
          else fail BadLine { line_number, problem: :not_allocated }
        if count > 1 { in_use[address] = count - 1 }
      }
      :resize(address, _, answer) => {
        count = in_use.get(address) else fail BadLine { line_number, problem: :not_resizable }
        if answer is some(moved) {
          if count > 1 { in_use[address] = count - 1 } else { _ = in_use.swap_remove(address) }
          in_use.get_or_insert(moved, 0) += 1
        }
      }
    }

    events.push(event)
    line_numbers.push(line_number)
  }

  if events.is_empty() { fail BadLine { line_number: 1, problem: :no_heap } }
  Log { events, line_numbers }
}

// Returns none for a line that has only blanks or a comment.
fn parse_line(line: [u8]) -> Event? fails Problem {
  if line.trim().has('\r') { fail :lone_return }
  match line.cut('#').0.words().list() {
    [] => none
    ["heap", base_word, size_word] => {
      (base, size) = (parse_number(base_word), parse_number(size_word))
      if size >= 1 << 32 { fail :heap_too_large }
      if size > (1 << 62) - base { fail :heap_too_high }
      :start(Arena { base, size })
    }
    ["alloc", size, "->", "refused"] => :allocate(parse_number(size), none)
    ["alloc", size, "->", address] => :allocate(parse_number(size), parse_number(address))
    ["free", address] => :free(parse_number(address))
    ["realloc", address, size, "->", answer] => :resize(
      parse_number(address),
      parse_number(size),
      if answer == "refused" { none } else { parse_number(answer) },
    )
    else => fail :unknown_line
  }
}

fn parse_number(word: [u8]) -> Number fails Problem {
  hex_digits = word.strip_prefix("0x") else word.strip_prefix("0X")
  number = if hex_digits is some(digits) { digits.parse_digits(16) } else { word.parse_digits(10) }
  Number.of(number else fail :bad_number) else fail :bad_number
}
