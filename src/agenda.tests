import ./search { Limits }

fn new_agenda(take sizes: List<Size>, core_count: Int) -> Agenda<Progress> {
  Agenda<Progress>.new(sizes, core_count, Limits { header: 0, alignment: 1, split: 1 })
}

fn Agenda.finish<Job>(edit self, file: Size) {
  outcome = Outcome {
    file_name: "",
    arenas: [],
    call_count: 0,
    has_resizes: false,
    survivors: @tally.shortlist(),
    dropouts: [],
  }

  @end_file(file, :finished(outcome))
}

test "files of one size keep all the cores busy to the end" {
  (file_count, core_count) = each((10, 4), (5, 4), (7, 4), (13, 4), (3, 2), (3, 1))
  (piece, pieces_per_file) = (1 << 16, 300)
  var agenda = new_agenda(List.filled(file_count, Size(piece * pieces_per_file)), core_count)
  var running = List<Progress?>.filled(core_count, none), pieces_read = 0
  for _ in 0..file_count * pieces_per_file / core_count + 10 {
    for edit core in running {
      var job = core.take() else match agenda.assign(is_scout: false) else continue {
        :open(file, _) => Progress { file, bytes_left: piece * pieces_per_file }
        :resume(paused) => paused
      }

      job.bytes_left -= piece
      pieces_read += 1
      if job.bytes_left == 0 {
        agenda.finish(job.file)
      } else if agenda.should_pause(job) {
        agenda.pause(job, job)
      } else {
        core = job
      }
    }
  }

  expect pieces_read == file_count * pieces_per_file
}

test "a wave's files don't take turns until the wave before has ended" {
  var agenda = new_agenda(List.filled(10, Size(20 << 20)), 4)
  for _ in 0..6 { _ = agenda.assign(is_scout: false) }
  for file in 0..4 { agenda.finish(file) }
  running = Progress { file: 5, bytes_left: 1 << 20 }
  expect not agenda.should_pause(running)

  agenda.finish(4)
  expect agenda.should_pause(running)
}

test "the earliest file's failure is reported, whichever comes first" {
  var agenda = new_agenda([1, 1, 1], 3)
  for file in each([0, 1, 2], [2, 1, 0], [1, 0, 2]) { agenda.end_file(file, :failed("{file}")) }
  expect agenda.conclusion() is :failed("0") and agenda.assign(is_scout: false) is none
}

test "a short file doesn't give way to long ones" {
  var agenda = new_agenda([1 << 20, 20 << 20, 20 << 20], 2)
  for _ in 0..2 { _ = agenda.assign(is_scout: false) }
  expect not agenda.should_pause(Progress { file: 0, bytes_left: 0 })
  expect agenda.should_pause(Progress { file: 1, bytes_left: 0 })
}

test "scouts take the files that are at most half as long as the longest, from the shortest up" {
  var agenda = new_agenda([100, 51, 50, 0, 7], 1)
  for file in [3, 4, 2] {
    expect agenda.assign(is_scout: true) is some(:open(taken, _)) and taken == file
  }

  expect agenda.assign(is_scout: true) is none
}
