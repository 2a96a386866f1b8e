fn parse(text: Str) -> Logs {
  var logs = Logs.new()
  logs.add_file("a.log", text)
  logs
}

test "several files follow one another" {
  var logs = parse("heap 0 64\nalloc 1 -> 8")
  logs.add_file("b.log", "\nheap 0 32\nheap 0 64\nalloc 1 -> 8")
  expect [1, 4].map(event => logs.place_of(event)) == ["a.log:2", "b.log:4"]
  expect logs.arenas() == [Arena { base: 0, size: 64 }, Arena { base: 0, size: 32 }]
}
