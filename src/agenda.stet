// Decides which file each core works on, and adds up their outcomes in the order of the files.
//
// A file's replay can't be divided, so ten files on four cores would take as long as twelve.
// They're taken in waves instead, here of five, whose files take turns so that they all end
// together.
import ./bundle { Bundle }
import ./search { Evidence }
import ./trial { Outcome }

// Changing files empties a core's caches, so it isn't worth it for less than this many bytes.
const min_turn_size = 256 << 10

pub data Progress { file: Size, bytes_left: Size }

pub data Shortlist { file_count: Size, survivors: List<Bundle> }

pub type Assignment<Job> = open(file: Size) | resume(Job)

// A file's failure holds the message for the user.
pub type Ending = finished(Outcome) | failed(Text)

pub type Agenda<Job> {
  sizes: List<Size>,
  wave_count: Size,
  opened_count: Size = 0,
  paused: List<(Progress, Job)> = [],
  early_endings: Map<Int, Ending> = Map(),  // These wait for an earlier file.
  added_count: Size = 0,
  evidence: Evidence,
  failure: Text? = none,
}

pub fn Agenda.new<Job>(
  take sizes: List<Size>,
  core_count: Int,
  take evidence: Evidence,
) -> Agenda<Job> {
  Agenda { wave_count: max(sizes.size / core_count, 1), sizes, evidence }
}

// Returns none if the other cores have all the work that's left.
pub fn Agenda.assign<Job>(edit self) -> Assignment<Job>? {
  file = (try @most_urgent()).file
  if @paused.find_where(other => other.0.file == file) is some(at) {
    return :resume(@paused.swap_remove(at).1)
  }

  @opened_count += 1
  :open(file)
}

// Returns the survivors of the first few files, unless that's still this many. A later file needn't
// try any other candidate.
pub fn Agenda.news_since<Job>(self, file_count: Size?) -> Shortlist? {
  if file_count == @added_count { return none }
  Shortlist {
    file_count: @added_count,
    survivors: if @failure is none { @evidence.survivors } else { [] },
  }
}

// A wave doesn't take turns until the one before it has ended, since each open file holds a heap.
pub fn Agenda.should_pause<Job>(self, running: Progress) -> Bool {
  @most_urgent() is some(other)
    and @wave_of(other.file) <= @wave_of(@added_count)
    and other.bytes_left - running.bytes_left > max(running.bytes_left / 4, min_turn_size)
}

pub fn Agenda.pause<Job>(edit self, progress: Progress, take job: Job) {
  @paused.push((progress, job))
}

pub fn Agenda.end_file<Job>(edit self, file: Size, take ending: Ending) {
  @early_endings[file] = ending
  while @failure is none and @early_endings.swap_remove(@added_count) is some(next) {
    @added_count += 1
    match next {
      :finished(outcome) => @evidence.add(outcome)
      :failed(message) => @failure = message
    }
  }
}

// Returns the evidence, and the message of the first file that failed.
pub fn Agenda.conclusion<Job>(self) -> (Evidence, Text?) { (@evidence, @failure) }

fn Agenda.most_urgent<Job>(self) -> Progress? {
  if @failure is not none { return none }
  var waiting = @paused.map(other => other.0)
  if @sizes.get(@opened_count) is some(size) {
    waiting.push(Progress { file: @opened_count, bytes_left: size })
  }

  waiting.min_by(other => (@wave_of(other.file), -other.bytes_left))
}

fn Agenda.wave_of<Job>(self, file: Size) -> Int { file * @wave_count / @sizes.size }
