// Holds the events of all the logs.
import ./calls { Calls, freeing }
import ./candidate { Arena }
import ./parser { BadLine, Event, Parser }

data File { name: Text, first_event: Size }

// The events of all the files, in order. Each file's begin with a `start`, and each `free` is of an
// address that the log shows to be in use. So a candidate that has matched so far has a block
// there.
pub type Logs {
  pub readonly events: List<Event> = [],
  line_numbers: List<Size> = [],  // One for each event.
  files: List<File> = [],
}

pub fn Logs.new() -> Logs { Logs {} }

pub fn Logs.add_file(edit self, name: Str, contents: [u8]) fails BadLine {
  @files.push(File { name, first_event: @events.size })
  var parser = Parser.new(), calls = Calls.new()
  parser.parse(contents, edit calls, (edit earlier, arena) => {
    @take_calls(edit earlier)
    @events.push(:start(arena))
    @line_numbers.push(0)
  })

  parser.finish()
  @take_calls(edit calls)
}

fn Logs.take_calls(edit self, edit calls: Calls) {
  for at, request in calls.requests {
    @events.push(
      if request == freeing {
        :free(calls.addresses[at])
      } else {
        :allocate(request, calls.answer(at))
      }
    )
    @line_numbers.push(calls.line_number(at))
  }

  calls.clear()
}

// Returns where a call was read from, as FILE:LINE.
pub fn Logs.place_of(self, event: Size) -> Text {
  file = @files.last_where(file => file.first_event <= event) else panic("every event has a file")
  "{file.name}:{@line_numbers[event]}"
}

// Returns each arena that the logs mention, once.
pub fn Logs.arenas(self) -> List<Arena> {
  var arenas = Set<Arena>()
  for event in @events {
    if event is :start(arena) { arenas.add(arena) }
  }

  arenas.keys()
}
