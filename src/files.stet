// Reads and replays the files, on several cores.
import cores
import io
import ./agenda { Agenda, Progress }
import ./bundle { Bundle }
import ./heap { Heap }
import ./parser { BadLine, Zero }
import ./search { Evidence, Limits }
import ./trial { Trial }

// With no path, it's standard input.
pub data Input { name: Text, path: Path?, zero: Zero? = none }

pub data BadInput { message: Text }

type Job { file: Size, reader: io.Reader, trial: Trial, files_heeded: Size }

locked port Files = Agenda<Job> { assign, news_since, should_pause, pause, end_file, conclusion }

// A file takes over the heap of one that has ended, whose memory is already mapped.
type HeapPool { heaps: List<Heap> = [] }

locked port SpareHeaps = HeapPool { reuse, put_back }

fn HeapPool.reuse(edit self) -> Heap { @heaps.pop() else Heap.new() }

fn HeapPool.put_back(edit self, take heap: Heap) { @heaps.push(heap) }

pub fn examine(inputs: [Input], limits: Limits, max_cores: Int) -> Evidence fails BadInput {
  // Pipes are read one at a time and in order, since their writer may be waiting for that.
  sizes = inputs.map(input => input.regular_size())
  core_count = if sizes.has(none) {
    1
  } else {
    min(inputs.size, min(max_cores, cores.most_threads))
  }

  agenda = Agenda<Job>.new(sizes.map(size => size else 0), core_count, Evidence.new(limits))
  with Files = take agenda, SpareHeaps = HeapPool {} {
    cores.each(core_count, _ => work(inputs))
    (evidence, failure) = Files.conclusion()
    if failure is some(message) { fail BadInput { message } }
    evidence
  }
}

// Returns none unless it's a regular file. A missing one is reported now, and any other problem
// when it's opened.
fn Input.regular_size(self) -> Size? fails BadInput {
  path = try @path
  found = io.stat(path) catch _ { return none }
  stat = found else fail BadInput { message: "{io.error(path, :missing)}" }
  if stat.kind is :file { stat.size } else { none }
}

fn work(inputs: [Input]) {
  while Files.assign() is some(assignment) {
    file = match assignment {
      :open(number) => number
      :resume(job) => job.file
    }

    {
      job = match take assignment {
        :open(_) => open(file, inputs[file])
        :resume(paused) => paused
      }

      take_turn(job)
    } catch e {
      Files.end_file(file, :failed(match e {
        BadLine(bad) => "{inputs[file].name}:{bad.line_number}: {bad.problem.message}"
        io.Error(error) => "{error}"
      }))
    }
  }
}

fn open(file: Size, input: Input) -> Job {
  shortlist = Files.news_since(none) else panic("everything is news to a new job")
  Job {
    file,
    reader: io.reader_or_stdin(input.path),
    trial: Trial.new(input.name, shortlist.survivors, input.zero, SpareHeaps.reuse()),
    files_heeded: shortlist.file_count,
  }
}

// Carries on until the file ends, or another needs this core more.
fn take_turn(take job: Job) {
  while read_lines(edit job.reader, edit job.trial) {
    if Files.news_since(job.files_heeded) is some(shortlist) {
      job.trial.keep_only(shortlist.survivors)
      job.files_heeded = shortlist.file_count
    }

    size = job.reader.size() else continue
    progress = Progress { file: job.file, bytes_left: size - job.reader.position() }
    if Files.should_pause(progress) { return Files.pause(progress, job) }
  }

  (outcome, heap) = (take job.trial).finish()
  SpareHeaps.put_back(heap)
  Files.end_file(job.file, :finished(outcome))
}

// Returns false at the end of the input.
fn read_lines(edit reader: io.Reader, edit trial: Trial) -> Bool {
  // What's buffered is a part of a line. Doubling it keeps a very long line from being searched
  // often.
  wanted = 2 * reader.buffered().size + 1
  has_more = reader.fill(wanted) >= wanted
  size = if has_more {
    (reader.buffered().find_last('\n') else -1) + 1
  } else {
    reader.buffered().size
  }

  trial.add_lines(reader.buffered()[..size])
  reader.skip(size)
  has_more
}
