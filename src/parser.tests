import random
import ./plain_logs { Log }

// There's a line number for each call.
data Parsed { events: List<Event> = [], line_numbers: List<Size> = [] }

fn Parsed.take_calls(edit self, edit calls: Calls) {
  for at in 0..calls.size() {
    step = calls.step(at)

    // A resize is read from its first step, and its request and any free have to agree with that.
    if at > 0 and calls.calls_before(at) == calls.calls_before(at - 1) {
      :resize(address, request, answer) = @events[@events.size - 1] else panic("it has one step")
      expect calls.line_number(at) == @line_numbers.last()
      if calls.resized(at) is some(resized) {
        expect resized == address and step == :allocate(request, answer)
      } else {
        expect calls.resized(at - 1) == address and step == :free(address)
      }

      continue
    }

    @events.push(match step {
      :free(address) => :free(address)
      :allocate(request, answer) => :allocate(request, answer)
      :resize(address, request, answer) => :resize(address, request, answer)
    })

    @line_numbers.push(calls.line_number(at))
  }

  calls.clear()
}

fn parse(text: [u8], zero: Zero? = none) -> Parsed {
  var parser = Parser.new(zero), calls = Calls.new(), parsed = Parsed {}
  parser.parse(text, edit calls, (edit earlier, arena) => {
    parsed.take_calls(edit earlier)
    parsed.events.push(:start(arena))
  })

  parser.finish()
  parsed.take_calls(edit calls)
  parsed
}

fn expect_plain_reading(text: [u8], zero: Zero?) {
  log = Log.read(text, zero) catch BadLine { line_number, problem } {
    expect parse(text, zero) fails BadLine { line_number, problem }
    return
  }

  var line_numbers = List<Size>()
  for at, event in log.events {
    if event is not :start(_) { line_numbers.push(log.line_numbers[at]) }
  }

  expect parse(text, zero) == Parsed { events: log.events, line_numbers }
}

test "reads every kind of line" {
  logs = parse(
    "\u{feff}# boot\r\nheap 0x80 64\r\n\n  alloc\t8 -> 0X8A # hi\nalloc 0x100 -> refused\nfree 138"
  )
  expect logs.events
    == [:start(Arena { base: 128, size: 64 }), :allocate(8, 138), :allocate(256, none), :free(138)]
  expect logs.line_numbers[0] == 4
}

test "a bad line is reported with its number" {
  (line, problem) = each<(Str, Problem)>(
    ("alloc 8", :unknown_line),
    ("alloc 8 -> 16 24", :unknown_line),
    ("malloc 8 -> 16", :unknown_line),
    ("alloc -8 -> 16", :bad_number),
    ("alloc 8 -> 0x", :bad_number),
    ("alloc 8 -> null", :bad_number),
    ("alloc 0x4000000000000000 -> refused", :bad_number),
    ("free 99999999999999999999", :bad_number),
    ("heap 0 0x100000000", :heap_too_large),
    ("heap 0x3fffffffffffff00 0x1000", :heap_too_high),
    ("free NULL", :bad_number),
    ("realloc NULL 1 -> 16", :bad_number),
    ("free 9", :not_allocated),
    ("realloc 8 -> 16", :unknown_line),
    ("realloc 8 -1 -> 16", :bad_number),
    ("realloc 8 1 -> null", :bad_number),
    ("realloc 9 1 -> 8", :not_resizable),
    ("realloc 9 1 -> refused", :not_resizable),
    ("realloc 9 1 -> 0", :not_resizable),
  )

  expect parse("heap 0 64\nalloc 1 -> 8\n{line}\n", :null) fails BadLine { line_number: 3, problem }
}

test "a comment doesn't hide the lines after it, in a log whose lines end with CR alone" {
  expect parse("heap 0 64 # boot\ralloc 1 -> 999\r") fails BadLine { line_number: 1, .. }
}

test "however its lines end, a log is either rejected or read in full" {
  endings = ["\n", "\r\n", "\n\r", "\r\r\n", "\r"]
  var text = "", has_lone_return = false
  for line in ["heap 0 64", "alloc 1 -> 0x8", "free 0x8"] {
    ending = endings[each(0..endings.size)]
    text.add("{line}{each("", " # note")}{ending}")
    if ending == "\r" { has_lone_return = true }
  }

  parsed = parse(text) catch _ {
    expect has_lone_return
    return
  }

  expect parsed.events == [:start(Arena { base: 0, size: 64 }), :allocate(1, 8), :free(8)]
}

test "each file has to begin with its heap" {
  expect parse("# nothing\n") fails BadLine { line_number: 1, problem: :no_heap }
  expect parse("\nalloc 1 -> 0") fails BadLine { line_number: 2, problem: :no_heap }
  expect parse("realloc 0 1 -> 0") fails BadLine { line_number: 1, problem: :no_heap }
  expect parse("free 0x0\nheap 8 64") fails BadLine { line_number: 1, problem: :no_heap }
}

test "an address can be freed once each time that it's given, until the console restarts" {
  given = "heap 0 64\nalloc 1 -> 8\n"
  expect parse("{given}free 8\nfree 8") fails BadLine { line_number: 4, problem: :not_allocated }
  expect parse("{given}heap 0 64\nfree 8") fails BadLine { line_number: 4, problem: :not_allocated }
  expect parse("{given}alloc 1 -> 8\nfree 8\nfree 8").events.size == 5
}

test "a resized block is in use at the returned address alone, or at its old one if refused" {
  (word, answer, kept, other) = each<(Str, Answer, Number, Number)>(
    ("0x10", 16, 16, 8),
    ("8", 8, 8, 16),
    ("refused", none, 8, 16),
  )
  given = "heap 0 64\nalloc 1 -> 8\nrealloc 8 0 -> {word}\n"
  expect parse("{given}free {kept}").events[2..] == [:resize(8, 0, answer), :free(kept)]
  expect parse("{given}free {other}") fails BadLine { line_number: 4, problem: :not_allocated }
  expect parse("{given}free {kept}\nrealloc {kept} 1 -> 8") fails BadLine {
    line_number: 5,
    problem: :not_resizable,
  }
}

test "a null pointer is read as it would be retyped, however it's spelled" {
  null = each("0", "00", "0x0", "0X0", "0x00000000", "0x0000000000000000")
  (traced, retyped) = each<(Text, Str)>(
    ("alloc 9 -> {null}", "alloc 9 -> refused"),
    ("realloc 8 9 -> {null}", "realloc 8 9 -> refused"),
    ("realloc 8 0 -> {null}", "realloc 8 0 -> refused"),
    ("free {null}\nfree {null}", "\n"),
    ("realloc {null} 9 -> 16\nfree 16", "alloc 9 -> 16\nfree 16"),
    ("realloc {null} 0 -> {null}", "alloc 0 -> refused"),
    ("realloc {null} 9 -> refused", "alloc 9 -> refused"),
  )

  (base, zero) = each<(Int, Zero?)>((8, none), (8, :null), (8, :address), (0, :null))
  given = "heap {base} 64\nalloc 1 -> 0x8\n"
  expect parse("{given}{traced}\nfree 0x8\n", zero) == parse("{given}{retyped}\nfree 0x8\n")
}

test "a block at 0 isn't taken for a null pointer, if 0 is said to be an address" {
  expect parse("heap 0 64\nalloc 1 -> 0x0\nrealloc 0 64 -> 0\nfree 0x0\n", :address).events[1..]
    == [:allocate(1, 0), :resize(0, 64, 0), :free(0)]
}

test "in a heap that begins at 0, a 0 that nobody has explained is a bad line" {
  call = each("free 0x0", "alloc 99 -> 0x0", "realloc 0 1 -> 16", "realloc 8 99 -> 0")
  given = "heap 8 64\nfree 0\nheap 0 64\nalloc 0 -> 8\n"
  expect parse("{given}{call}\n") fails BadLine { line_number: 5, problem: :unclear_zero }
}

test "a long trace that's full of zeros is read as the plain reader would" {
  (base, step, zero) = (each(0, 8), each(1, 8), each(Zero.all))
  var rng = random.new(each(0..8)), text = "heap {base} 600\n"
  for _ in 0..300 {
    address = step * rng.between(1, 600 / step)
    text.add("alloc 1 -> {address}\n")
    for _ in 0..3 {
      request = if rng.chance(0.5) { address + rng.between(-1, 1) } else { rng.below(700) }
      lines = [
        "free 0x0",
        "alloc {request} -> 0x0",
        "realloc 0 {request} -> 0",
        "realloc {address} {address + 1} -> 0",
      ]

      // Where 0 is an address, each of those lines needs a block to use up.
      if base == 0 and zero is :address { text.add("alloc 1 -> 0\nalloc 1 -> {address}\n") }
      text.add("{lines[rng.below(lines.size)]}\n")
    }

    if rng.chance(0.98) { text.add("free {address}\n") }
  }

  expect parse(text, zero).events.size > 600
  expect_plain_reading(text, zero)
}

test "a usual line with any one byte changed, added or dropped is read as the plain reader would" {
  line = each(
    "alloc 90 -> 0xa9",
    "alloc 12345678 -> 0x89aBcDeF",
    "alloc 7 -> refused",
    "free 0xf0",
    "realloc 0xf0 9 -> 0xa9",
    "alloc 9 -> 0x00",
    "free 0x00",
  )

  at = each(0..line.size)
  (base, zero) = each<(Int, Zero?)>((8, none), (0, none), (0, :null), (0, :address))
  before = concat(["heap {base} 64\nalloc 1 -> 0xf0\n", line[..at]])
  expect_plain_reading(concat([before, line[at + 1..], "\n"]), zero)
  expect_plain_reading(concat([before, "\n"]), zero)
  for byte in 0..256 {
    expect_plain_reading(concat([before, [u8(byte)], line[at + 1..], "\n"]), zero)
  }

  for byte in "0ax \r\n#".bytes {
    expect_plain_reading(concat([before, [byte], line[at..], "\n"]), zero)
  }
}

test "a long log in a mix of styles is read as the plain reader would" {
  var rng = random.new(each(0..4)), text = "heap 0 64\n"
  oddness = each(0.002, 0.3)
  for _ in 0..600 {
    (request, address) = (rng.below(1 << rng.below(30)), rng.below(1 << rng.below(35)))
    endings = ["\r\n", " \n", "\n".repeat(300), " #{"-".repeat(5000)}\n"]
    ending = if rng.chance(oddness) { endings[rng.below(endings.size)] } else { "\n" }
    text.add("alloc {request} -> 0x{address.hex(1)}{ending}alloc {request} -> refused\n")
    if rng.chance(oddness) {
      text.add("realloc {address} {request} -> refused\nrealloc {address} 0 -> {request}\n")
      text.add("realloc {request} 1 -> {request}\nrealloc {request} 2 -> {address}{ending}")
    }

    text.add(if rng.chance(oddness) { "free {address}\n" } else { "free 0x{address.hex(1)}\n" })
    if rng.chance(oddness) { text.add("heap {address} 64\n") }
  }

  zero = each(Zero.all)
  expect_plain_reading(text, zero)
  expect_plain_reading("{text}free 0x1\n", zero)
}
