// Reads and replays the files, on several cores.
import cores
import io
import ./agenda { Agenda, Progress }
import ./bundle { Bundle }
import ./heap { Heap }
import ./parser { BadLine, Zero }
import ./search { Limits }
import ./tally { Reading, Summary }
import ./trial { Trial }

// With no path, it's standard input.
pub data Input { name: Text, path: Path? }

pub data BadInput { message: Text }

type Job {
  file: Size,
  reading: Reading,
  reader: io.Reader,
  trial: Trial,
  edition_heeded: Size,
  has_more_lines: Bool = true,
}

locked port Files = Agenda<Job> { assign, news_since, should_pause, pause, end_file, conclusion }

// A file takes over the heap of one that has ended, whose memory is already mapped.
type HeapPool { heaps: List<Heap> = [] }

locked port SpareHeaps = HeapPool { reuse, put_back }

fn HeapPool.reuse(edit self) -> Heap { @heaps.pop() else Heap.new() }

fn HeapPool.put_back(edit self, take heap: Heap) { @heaps.push(heap) }

pub fn examine(inputs: [Input], limits: Limits, zero: Zero?, max_cores: Int) -> Summary
    fails BadInput {
  stats = inputs.map(input => input.regular_stat())
  sizes = stats.map(stat => Size(stat?.size else 0))

  // Pipes are read one at a time and in order, since their writer may be waiting for that.
  has_pipes = stats.has(none)
  core_count = if has_pipes { 1 } else { min(inputs.size, min(max_cores, cores.most_threads)) }
  agenda = Agenda<Job>.new(sizes, core_count, limits)
  scout_count = if has_pipes { 0 } else { agenda.scouts_needed(core_count) }

  with Files = take agenda, SpareHeaps = HeapPool {} {
    cores.each(min(core_count + scout_count, cores.most_threads), worker => {
      work(inputs, stats, zero, is_scout: worker >= core_count)
    })

    match Files.conclusion() {
      :found(summary) => summary
      :failed(message) => fail BadInput { message }
    }
  }
}

// Returns none unless it's a regular file. A missing one is reported now, and any other problem
// when it's opened.
fn Input.regular_stat(self) -> io.Stat? fails BadInput {
  path = try @path
  found = io.stat(path) catch _ { return none }
  stat = found else fail BadInput { message: "{io.error(path, :missing)}" }
  if stat.kind is :file { stat } else { none }
}

fn work(inputs: [Input], stats: [io.Stat?], zero: Zero?, is_scout: Bool) {
  while Files.assign(is_scout) is some(assignment) {
    file = match assignment {
      :open(number, _) => number
      :resume(job) => job.file
    }

    {
      job = match take assignment {
        :open(_, reading) => open(file, inputs[file], stats[file], reading, zero)
        :resume(paused) => paused
      }

      take_turn(job, is_scout)
    } catch e {
      Files.end_file(file, :failed(match e {
        BadLine(bad) => "{inputs[file].name}:{bad.line_number}: {bad.problem.message}"
        io.Error(error) => "{error}"
      }))
    }
  }
}

fn open(file: Size, input: Input, first_stat: io.Stat?, take reading: Reading, zero: Zero?) -> Job {
  reader = io.reader_or_stdin(input.path)
  reading.start_over_if(() => input.path is some(path) and io.stat(path) != first_stat)
  shortlist = Files.news_since(none) else panic("everything is news to a new job")
  candidates = reading.candidates_to_try(shortlist.survivors)
  trial = Trial.new(input.name, candidates, zero, SpareHeaps.reuse())
  Job { file, reading, reader, trial, edition_heeded: shortlist.edition }
}

// Carries on until the file ends, or another needs this core more. A scout never gives way.
fn take_turn(take job: Job, is_scout: Bool) {
  while job.advance() {
    if job.reading.may_stop_early(job.trial) { break }
    if Files.news_since(job.edition_heeded) is some(shortlist) {
      job.trial.keep_only(shortlist.survivors)
      job.edition_heeded = shortlist.edition
    }

    size = job.reader.size() else continue
    progress = Progress { file: job.file, bytes_left: size - job.reader.position() }
    if not is_scout and Files.should_pause(progress) { return Files.pause(progress, job) }
  }

  (outcome, heap) = (take job.trial).finish()
  SpareHeaps.put_back(heap)
  Files.end_file(job.file, :finished(job.reading.whole_outcome(outcome)))
}

// Does a little of the work. Returns false if there was none left.
fn Job.advance(edit self) -> Bool {
  if @trial.catch_up() { return true }
  if not @has_more_lines { return false }
  @has_more_lines = read_lines(edit @reader, edit @trial)
  if not @has_more_lines { @trial.end_input() }
  true
}

// Returns false at the end of the input.
fn read_lines(edit reader: io.Reader, edit trial: Trial) -> Bool {
  // What's buffered is a part of a line. Doubling it keeps a very long line from being searched
  // often.
  wanted = 2 * reader.buffered().size + 1
  has_more = reader.fill(wanted) >= wanted
  size = if has_more {
    (reader.buffered().find_last('\n') else -1) + 1
  } else {
    reader.buffered().size
  }

  trial.add_lines(reader.buffered()[..size])
  reader.skip(size)
  has_more
}
