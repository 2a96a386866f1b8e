import random
import ./candidate { Candidate }
import ./fixtures { family_of }

const plain = Candidate {
  header: 4,
  alignment: 8,
  search: :best,
  split: 16,
  carve: :low,
  merge: :off,
  resize: :move,
}

expect numbers_text([0, 4, 5, 6, 7, 9, 10]) == "0,4-7,9-10"

test "rows are combined only if they differ in one cell" {
  var families =
    Merge.all.map(merge => Family { lowest: Candidate { ..plain, merge }, highest_split: 40 })
  families.push(family_of(Candidate { ..plain, header: 2, search: :next }))
  families.push(family_of(Candidate { ..plain, header: 2, search: :first }))
  families.push(family_of(Candidate { ..plain, header: 2, carve: :high }))
  expect rows(families, has_resizes: false).map(row => row.join(" "))
    == ["2 8 first,next 16 low off", "2 8 best 16 high off", "4 8 best 16-40 low any"]
}

test "ways of resizing are listed in their order, or as any" {
  families =
    [Resize.grow, :move, :trim, :keep].map(resize => family_of(Candidate { ..plain, resize }))
  expect rows(families[..3], has_resizes: true)[0].join(" ") == "4 8 best 16 low off move,trim,grow"
  expect rows(families, has_resizes: true)[0].join(" ") == "4 8 best 16 low off any"
}

fn read_numbers(cell: Str, step: Int) -> List<Int> {
  var numbers = List<Int>()
  for range in cell.split(',') {
    ends = range.split('-').map(word => word.to_int() else panic("not a number"))
    for number in ends[0]..=ends[ends.size - 1] by step { numbers.push(number) }
  }

  numbers
}

fn allows(cell: Str, name: Str) -> Bool { cell == "any" or cell.split(',').has(name) }

// Reads a row as README.md tells a user to.
fn read_row(row: [Text]) -> List<Candidate> {
  var found = List<Candidate>()
  alignment = row[1].to_int() else panic("not a number")
  for header in read_numbers(row[0], 1) {
    for search in Search.all.filter(choice => allows(row[2], choice.name)) {
      for split in read_numbers(row[3], alignment) {
        for carve in End.all.filter(choice => allows(row[4], choice.name)) {
          for merge in Merge.all.filter(choice => allows(row[5], choice.name)) {
            for resize in Resize.all.filter(choice => allows(row.get(6) else "move", choice.name)) {
              found.push(Candidate { header, alignment, search, split, carve, merge, resize })
            }
          }
        }
      }
    }
  }

  found
}

test "the table reads back as the same candidates, each once" {
  var rng = random.new(each(0..5)), families = List<Family>(), expected = Set<Candidate>()
  density = each(0.0, 0.05, 0.5, 0.98, 1.0)
  has_resizes = each(false, true)
  resizes = if has_resizes { "any" } else { "move" }
  for candidate in read_row(["0-5", "2", "any", "2", "any", "any", resizes])
      + read_row(["3", "4", "any", "4", "any", "any", resizes]) {
    if not rng.chance(density) { continue }
    steps = if rng.chance(density) { 2 } else { 0 }
    families.push(Family {
      lowest: candidate,
      highest_split: candidate.split + steps * candidate.alignment,
    })

    for step in 0..=steps {
      expected.add(Candidate { ..candidate, split: candidate.split + step * candidate.alignment })
    }
  }

  rng.shuffle(edit families)
  listed = rows(families, has_resizes).flat_map(row => read_row(row))
  expect Set.of(listed) == expected and listed.size == expected.size
}
