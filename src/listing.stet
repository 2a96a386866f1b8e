// Lists candidates as a table. A short log can leave millions, so a cell may hold several values,
// and a row stands for every combination of them. Each candidate is in exactly one row.
import ./candidate { Candidate, End, Merge, Resize, Search }
import ./search { Family }

type Column = header | alignment | search | split | carve | merge | resize

// A cell for each column that's shown, holding numbers, or the positions of cases. The split's cell
// holds its lowest value and its highest.
type Row = List<List<Int>>

// The last column is shown only if the logs have resizes.
fn columns(has_resizes: Bool) -> List<Column> {
  Column.all.filter(column => has_resizes or column is not :resize)
}

pub fn headings(has_resizes: Bool) -> List<Text> {
  columns(has_resizes).map(column => Text(column.name))
}

// Returns the words in each cell of each row. The families mustn't overlap.
pub fn rows(families: [Family], has_resizes: Bool) -> List<List<Text>> {
  shown = columns(has_resizes)
  var grouped = families.map(family => row_of(family, shown))
  if has_resizes { grouped = combine(grouped, :resize) }

  // Alignments aren't combined, since each one sets the step between its row's thresholds.
  for column in [Column.merge, :search, :carve, :header] { grouped = combine(grouped, column) }
  grouped.sort()
  grouped.map(row => row_text(row))
}

pub fn cells(candidate: Candidate, has_resizes: Bool) -> List<Text> {
  row_text(
    row_of(Family { lowest: candidate, highest_split: candidate.split }, columns(has_resizes))
  )
}

fn row_of(family: Family, shown: [Column]) -> Row {
  lowest = family.lowest
  shown.map(column => match column {
    :header => [lowest.header]
    :alignment => [lowest.alignment]
    :search => [Int(lowest.search)]
    :split => [lowest.split, family.highest_split]
    :carve => [Int(lowest.carve)]
    :merge => [Int(lowest.merge)]
    :resize => [Int(lowest.resize)]
  })
}

// Makes one row of those that differ only in this column.
fn combine(take separate: List<Row>, column: Column) -> List<Row> {
  var combined = Map<Row, List<Int>>()
  for row in take separate {
    var others = row
    cell = replace(edit others[Int(column)], [])
    combined.get_or_insert(others, []).append(cell)
  }

  combined.map((others, cell) => {
    var row = copy others
    row[Int(column)] = cell.sorted()
    row
  })
}

fn row_text(row: Row) -> List<Text> {
  Column.all[..row.size].map(column => cell_text(column, row[Int(column)]))
}

fn cell_text(column: Column, cell: [Int]) -> Text {
  match column {
    :header | :alignment => numbers_text(cell)
    :split => range_text(cell[0], cell[1])
    :search => cases_text(cell, Search.all.map(choice => choice.name))
    :carve => cases_text(cell, End.all.map(choice => choice.name))
    :merge => cases_text(cell, Merge.all.map(choice => choice.name))
    :resize => cases_text(cell, Resize.all.map(choice => choice.name))
  }
}

fn cases_text(positions: [Int], names: [Str]) -> Text {
  if positions.size == names.size { "any" } else { positions.map(at => names[at]).join(",") }
}

// Shortens each run of consecutive numbers, as in "0,4-7".
fn numbers_text(numbers: [Int]) -> Text {
  var ranges = List<Text>(), first = 0
  for at, number in numbers {
    if numbers.get(at + 1) != number + 1 {
      ranges.push(range_text(numbers[first], number))
      first = at + 1
    }
  }

  ranges.join(",")
}

fn range_text(low: Int, high: Int) -> Text {
  if low == high { "{low}" } else { "{low}-{high}" }
}
