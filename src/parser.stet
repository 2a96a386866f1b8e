// Reads logs of what the console's allocator did:
//
//   heap 0x8000 4096        # The console starts, with an empty heap of this base and size.
//   alloc 24 -> 0x8008
//   alloc 9000 -> refused
//   realloc 0x8008 40 -> 0x8028
//   free 0x8028
//   free 0                  # A null pointer, which any call may have in place of an address.
import ./calls { Calls, freeing, refused, unusual }
import ./candidate { Answer, Arena, Number, Offset }
import ./in_use { InUse }
import ./scanner { Scanner }

pub type Event =
  | start(Arena)
  | allocate(Number, Answer)
  | free(Number)
  | resize(address: Number, request: Number, Answer)

// What the user says that 0 is, in a heap that begins there. In any other heap it's null.
pub type Zero = null | address

pub table Problem | message: Str {
  unknown_line    | "expected `heap BASE SIZE`, `alloc SIZE -> ADDRESS`, `alloc SIZE -> refused`, `realloc ADDRESS SIZE -> ADDRESS`, `realloc ADDRESS SIZE -> refused` or `free ADDRESS`"
  bad_number      | "expected a number below 2^62, in decimal or with 0x in hexadecimal"
  lone_return     | "a line has to end with LF or CR LF, and not with CR alone"
  heap_too_large  | "a heap has to be smaller than 4 GiB"
  heap_too_high   | "a heap's base and size can't add up to more than 2^62"
  no_heap         | "a log has to begin with `heap BASE SIZE`"
  unclear_zero    | "this heap begins at 0, so say what 0 means, with `--zero null` or `--zero address`"
  not_allocated   | "this address isn't allocated, so it can't be freed"
  not_resizable   | "this address isn't allocated, so it can't be resized"
}

pub data BadLine { line_number: Size, problem: Problem }

// Reads one file, a piece at a time. Each free and resize that it passes on is of an address that
// the log shows to be in use. So a candidate that has matched so far has a block there.
pub type Parser {
  zero: Zero?,
  scanner: Box<Scanner> = Box.of(Scanner.new()),
  in_use: InUse? = none,  // This is none until the first `heap` line.
  line_number: Size = 1,  // Of the next line to be read.
  pub readonly has_resizes: Bool = false,
}

pub fn Parser.new(zero: Zero?) -> Parser { Parser { zero } }

// Adds the calls in some whole lines to `calls`. At each `heap` line, `restart` is given the calls
// before it, which it has to clear.
pub fn Parser.parse(edit self, text: [u8], edit calls: Calls, restart: fn(edit Calls, Arena))
    fails BadLine {
  var rest = if @line_number == 1 { text.strip_prefix("\u{feff}") else text } else { text }
  while not rest.is_empty() {
    count = @scanner.scan(rest)
    if count == 0 {
      (line, after) = rest.cut('\n')
      @add_unusual_line(line, edit calls, restart)
      rest = after else return
      continue
    }

    var at = 0
    while at < count {
      usual_count = @scanner.requests[at..count].find(unusual) else (count - at)
      if usual_count > 0 {
        @add_usual_lines(at, at + usual_count, edit calls)
        at += usual_count
      } else {
        line = rest[@scanner.start_of(at)..@scanner.start_of(at + 1) - 1]
        @add_unusual_line(line, edit calls, restart)
        at += 1
      }
    }

    rest = rest[@scanner.start_of(count)..]
  }
}

pub fn Parser.has_read_heap(self) -> Bool { @in_use is not none }

// Call this at the end of the file.
pub fn Parser.finish(self) fails BadLine {
  if not @has_read_heap() { fail BadLine { line_number: 1, problem: :no_heap } }
}

fn Parser.add_usual_lines(edit self, from: Int, to: Int, edit calls: Calls) fails BadLine {
  (requests, addresses) = (@scanner.requests[from..to], @scanner.addresses[from..to])
  add_calls(@line_number, requests, addresses, edit @in_use, edit calls)
  @line_number += to - from
}

fn Parser.add_unusual_line(edit self, line: [u8], edit calls: Calls, restart: fn(edit Calls, Arena))
    fails BadLine {
  line_number = @line_number
  @line_number += 1
  parsed = parse_line(line) catch problem { fail BadLine { line_number, problem } }
  event = parsed else return
  if event is :resize(_, _, _) { @has_resizes = true }

  // Before the first heap, any call is left as it is, to be rejected.
  retyped = if @in_use is some(known) {
    without_nulls(event, known.arena, @zero) catch problem { fail BadLine { line_number, problem } }
  } else {
    event
  }

  match retyped else return {
    :start(arena) => {
      @in_use = InUse.new(arena)
      restart(edit calls, arena)
    }
    :allocate(request, answer) =>
      add_calls(line_number, [Int(request)], [answer else refused], edit @in_use, edit calls)
    :free(address) => add_calls(line_number, [freeing], [Int(address)], edit @in_use, edit calls)
    :resize(address, request, answer) => {
      edit known = @in_use else fail BadLine { line_number, problem: :no_heap }
      if not known.resize(address, answer) { fail BadLine { line_number, problem: :not_resizable } }

      calls.add_resize(line_number, address, request, answer)
    }
  }
}

// Returns the event as it would be written with no null pointers, or none if it does nothing.
fn without_nulls(event: Event, arena: Arena, zero: Zero?) -> Event? fails Problem {
  // A 0 is never guessed at: it's rejected just when it could be either, and the user hasn't said.
  claim fails == (arena.base == 0 and zero is none and retyped_by_hand(event) != event)
  claim if succeeds {
    if arena.base == 0 and zero == :address {
      result == event
    } else {
      result == retyped_by_hand(event)
    }
  }

  // Only `free 0` is ever dropped.
  claim if succeeds and result is none { event == :free(0) }

  if event is not :free(0) | :allocate(_, some(0)) | :resize(0, _, _) | :resize(_, _, some(0)) {
    return event
  }

  meaning: Zero = if arena.base == 0 { zero else fail :unclear_zero } else { :null }
  if meaning is :address { return event }

  call: Event = if event is :resize(0, request, answer) {
    :allocate(request, answer)
  } else {
    event
  }

  match call {
    :free(0) => none
    :allocate(request, some(0)) => :allocate(request, none)
    :resize(address, request, some(0)) => :resize(address, request, none)
    else => call
  }
}

spec fn retyped_by_hand(event: Event) -> Event? {
  match event {
    :free(0) => none
    :allocate(request, some(0)) | :resize(0, request, some(0)) => :allocate(request, none)
    :resize(0, request, answer) => :allocate(request, answer)
    :resize(address, request, some(0)) => :resize(address, request, none)
    else => event
  }
}

fn add_calls(
  line_number: Size,
  requests: [Int],
  addresses: [Int],
  edit in_use: InUse?,
  edit calls: Calls,
) fails BadLine {
  edit known = in_use else fail BadLine { line_number, problem: :no_heap }
  if known.follow(requests, addresses) is some(at) {
    fail BadLine { line_number: line_number + at, problem: :not_allocated }
  }

  calls.extend(line_number, requests, addresses)
}

// Returns none for a line that has only blanks or a comment.
fn parse_line(line: [u8]) -> Event? fails Problem {
  // Whatever follows a lone CR would otherwise be lost in a comment.
  if line.trim().has('\r') { fail :lone_return }
  match line.cut('#').0.words().list() {
    [] => none
    ["heap", base, size] => :start(checked_arena(parse_number(base), parse_number(size)))
    ["alloc", size, "->", "refused"] => :allocate(parse_number(size), none)
    ["alloc", size, "->", address] => :allocate(parse_number(size), parse_number(address))
    ["free", address] => :free(parse_number(address))
    ["realloc", address, size, "->", "refused"] =>
      :resize(parse_number(address), parse_number(size), none)
    ["realloc", address, size, "->", moved] =>
      :resize(parse_number(address), parse_number(size), parse_number(moved))
    else => fail :unknown_line
  }
}

fn checked_arena(base: Number, size: Number) -> Arena fails Problem {
  if Offset.of(size) is none { fail :heap_too_large }
  if base + size > 1 << 62 { fail :heap_too_high }
  Arena { base, size }
}

fn parse_number(word: [u8]) -> Number fails Problem {
  hex_digits = word.strip_prefix("0x") else word.strip_prefix("0X")
  number = if hex_digits is some(digits) { digits.parse_digits(16) } else { word.parse_digits(10) }
  Number.of(number else fail :bad_number) else fail :bad_number
}
