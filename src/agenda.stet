// Decides which file each core works on.
//
// A file's replay can't be divided, so ten files on four cores would take as long as twelve.
// They're taken in waves instead, here of five, whose files take turns so that they all end
// together. Meanwhile scouts take the short files out of order, since any of those may save the
// long ones most of their work.
import ./bundle { Bundle }
import ./search { Limits }
import ./tally { Reading, Summary, Tally }
import ./trial { Outcome }

// Changing files empties a core's caches, so it isn't worth it for less than this many bytes.
const min_turn_size = 256 << 10

pub data Progress { file: Size, bytes_left: Size }

pub data Shortlist { edition: Size, survivors: List<Bundle> }

pub type Assignment<Job> = open(file: Size, Reading) | resume(Job)

// A failure holds the message for the user.
pub type Ending = finished(Outcome) | failed(Text)
pub type Conclusion = found(Summary) | failed(Text)

data Failure { file: Size, message: Text }

pub type Agenda<Job> {
  sizes: List<Size>,
  largest_size: Size,
  wave_count: Size,
  paused: List<(Progress, Job)> = [],
  first_unended: Size = 0,
  edition: Size = 0,  // Of the shortlist.
  tally: Tally,
  failure: Failure? = none,  // The earliest file's so far.
}

pub fn Agenda.new<Job>(take sizes: List<Size>, core_count: Int, limits: Limits) -> Agenda<Job> {
  Agenda {
    largest_size: sizes.max() else 0,
    wave_count: max(sizes.size / core_count, 1),
    tally: Tally.new(sizes.size, limits),
    sizes,
  }
}

// The first few files each have a core at once.
pub fn Agenda.scouts_needed<Job>(self, core_count: Int) -> Int {
  min(@tally.due[core_count..].count(file => @is_short(file)), core_count)
}

// Returns none if the other cores have all the work that's left.
pub fn Agenda.assign<Job>(edit self, is_scout: Bool) -> Assignment<Job>? {
  file = try (if is_scout { @next_for_scout() } else { @most_urgent()?.file })
  if @paused.find_where(other => other.0.file == file) is some(at) {
    return :resume(@paused.swap_remove(at).1)
  }

  :open(file, @tally.begin_reading(file))
}

// Returns the candidates that are still worth trying, unless the caller has the latest edition.
// After a failure, files are only read to find an earlier one.
pub fn Agenda.news_since<Job>(self, edition: Size?) -> Shortlist? {
  if edition == @edition { return none }
  Shortlist { edition: @edition, survivors: if @failure is none { @tally.shortlist() } else { [] } }
}

// A wave doesn't take turns until the one before it has ended, since each open file holds a heap.
pub fn Agenda.should_pause<Job>(self, running: Progress) -> Bool {
  @most_urgent() is some(other)
    and @wave_of(other.file) <= @wave_of(@first_unended)
    and not (@is_short(running.file) or @is_short(other.file))
    and other.bytes_left - running.bytes_left > max(running.bytes_left / 4, min_turn_size)
}

pub fn Agenda.pause<Job>(edit self, progress: Progress, take job: Job) {
  @paused.push((progress, job))
}

pub fn Agenda.end_file<Job>(edit self, file: Size, take ending: Ending) {
  @edition += 1
  match take ending {
    :finished(outcome) => if @failure is none {
      @tally.end_reading(file, outcome)
      while @first_unended < @sizes.size and @tally.has_been_read(@first_unended) {
        @first_unended += 1
      }
    }
    :failed(message) => if not (@failure is some(other) and other.file < file) {
      @failure = Failure { file, message }
      @tally.cancel_from(file)
      @paused.retain(other => other.0.file < file)
    }
  }
}

// Call this when all the work is done.
pub fn Agenda.conclusion<Job>(self) -> Conclusion {
  if @failure is some(failure) { :failed(failure.message) } else { :found(@tally.summary()) }
}

fn Agenda.most_urgent<Job>(self) -> Progress? {
  var waiting = @paused.map(other => other.0)
  if @tally.due.first() is some(file) { waiting.push(Progress { file, bytes_left: @sizes[file] }) }

  waiting.min_by(
    other => (not @tally.has_been_read(other.file), @wave_of(other.file), -other.bytes_left)
  )
}

// If none can survive, a short file no longer helps the ones before it.
fn Agenda.next_for_scout<Job>(self) -> Size? {
  if not @tally.may_have_survivors() { return @tally.next_second_reading() }

  shortest = try @tally.due.min_by(file => @sizes[file])
  if @is_short(shortest) { shortest } else { none }
}

fn Agenda.is_short<Job>(self, file: Size) -> Bool { 2 * @sizes[file] <= @largest_size }

fn Agenda.wave_of<Job>(self, file: Size) -> Int { file * @wave_count / @sizes.size }
