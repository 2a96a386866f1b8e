fn parse(text: Str) -> Logs {
  var logs = Logs.new()
  logs.add_file("a.log", text)
  logs
}

test "reads every kind of line" {
  logs = parse(
    "\u{feff}# boot\r\nheap 0x80 64\r\n\n  alloc\t8 -> 0X8A # hi\nalloc 0x100 -> refused\nfree 138"
  )
  expect logs.events
    == [:start(Arena { base: 128, size: 64 }), :allocate(8, 138), :allocate(256, none), :free(138)]
  expect logs.place_of(1) == "a.log:4"
}

test "a bad line is reported with its number" {
  (line, problem) = each<(Str, Problem)>(
    ("alloc 8", :unknown_line),
    ("alloc 8 -> 16 24", :unknown_line),
    ("malloc 8 -> 16", :unknown_line),
    ("alloc -8 -> 16", :bad_number),
    ("alloc 8 -> 0x", :bad_number),
    ("alloc 8 -> null", :bad_number),
    ("alloc 0x4000000000000000 -> refused", :bad_number),
    ("free 99999999999999999999", :bad_number),
    ("heap 0 0x100000000", :heap_too_large),
    ("free 9", :not_allocated),
  )

  expect parse("heap 0 64\nalloc 1 -> 8\n{line}\n") fails BadLine { line_number: 3, problem }
}

test "each file has to begin with its heap" {
  expect parse("# nothing\n") fails BadLine { line_number: 1, problem: :no_heap }

  var logs = parse("heap 0 64")
  expect logs.add_file("b.log", "\nalloc 1 -> 0") fails BadLine {
    line_number: 2,
    problem: :no_heap,
  }
}

test "an address can be freed once each time that it's given, until the console restarts" {
  given = "heap 0 64\nalloc 1 -> 8\n"
  expect parse("{given}free 8\nfree 8") fails BadLine { line_number: 4, problem: :not_allocated }
  expect parse("{given}heap 0 64\nfree 8") fails BadLine { line_number: 4, problem: :not_allocated }
  expect parse("{given}alloc 1 -> 8\nfree 8\nfree 8").events.size == 5
}

test "several files follow one another" {
  var logs = parse("heap 0 64\nalloc 1 -> 8")
  logs.add_file("b.log", "\nheap 0 32\nheap 0 64")
  expect [0, 1, 2, 3].map(event => logs.place_of(event))
    == ["a.log:1", "a.log:2", "b.log:2", "b.log:3"]
  expect logs.arenas() == [Arena { base: 0, size: 64 }, Arena { base: 0, size: 32 }]
}
