// Lays the heaps of several cohorts over one another, to find what they have in common.
//
// They've all matched the same log, so their blocks in use begin at the same addresses. They differ
// in where those blocks end, and in how the bytes between them are divided into holes.
import ./by_age { Age }
import ./candidate { Offset, Span }
import ./heap { uses_ages }
import ./layout { Layout }
import ./terms { Terms }

pub data Layer { terms: Terms, layout: Frozen<Layout> }

// A block is large enough for a request of `room` in every heap, and over `longest` bytes in none.
pub data Extent { room: Int, longest: Int }

pub type Kind =
  | used(Extent)     // Every heap has a block here, which may go on into an unsure part.
  | hole(age: Size)  // Every heap has just this hole, and as many older ones of this kind.
  | unsure           // No block in use begins here, and that's all that's known.

pub data Part { span: Span, kind: Kind }

// A sure hole with an age below `from` is older than any that's in an unsure part, and one with an
// age of `to` or more is newer.
pub data Ages { from: Int = Int.max_value(), to: Int = 0 }

pub data Overlay {
  parts: List<Part>,  // These cover the shortest heap.
  unsure_ages: Ages,
  // From here, `next` comes to the sure holes in the order that it would in any heap.
  rover: Offset,
  is_rover_exact: Bool,
}

pub fn Ages.widen(edit self, from: Int, to: Int) { (@from, @to) = (min(@from, from), max(@to, to)) }

fn Ages.is_empty(self) -> Bool { @from > @to }

// The terms are those of all the layers together. Returns none if the heaps begin at different
// addresses, or if a search would take their common holes in different orders.
pub fn Overlay.of(layers: [Layer], terms: Terms) -> Overlay? {
  if terms.heap_size == 0 or layers.any(layer => layer.terms.first_address != terms.first_address) {
    return none
  }

  var common = common_parts(layers, terms.heap_size)
  unsure_ages = try set_ages(edit common, layers)
  parts = with_gaps_unsure(common, terms.heap_size)

  var rovers = Set<Offset>()
  for layer in layers {
    if layer.terms.setup.searches.has(:next) { rovers.add(layer.layout.rover) }
  }

  places = rovers.map(rover => past_unsure(rover, parts, terms.heap_size))
  rover = places.first() else 0
  if places.any(place => place != rover) { return none }
  Overlay { unsure_ages, rover, is_rover_exact: rovers.all(own => own == rover), parts }
}

// Visits each piece with its age if it's a hole, and whether it's the last.
inline fn Layer.each_piece(self, visit: fn(Span, Age?, Bool)) {
  var start: Offset = 0
  for at, piece in @layout.pieces {
    is_last = at == @layout.pieces.size - 1
    span = Span { start, size: if is_last { @terms.heap_size - start } else { Int(piece.size) } }
    visit(span, piece.age(), is_last)
    start = span.end()
  }
}

// Moves `at` up to this offset, and returns whether a part starts there.
inline fn seek(parts: [Part], edit at: Size, start: Offset) -> Bool {
  while at < parts.size and parts[at].span.start < start { at += 1 }
  at < parts.size and parts[at].span.start == start
}

// Returns the blocks in use, each at its shortest, and the holes that every layer has.
fn common_parts(layers: [Layer], heap_size: Offset) -> List<Part> {
  shortest = layers.first_where(layer => layer.terms.heap_size == heap_size)
    else panic("the heap's size is one of the layers'")
  var parts = List<Part>()
  shortest.each_piece((span, age, _) => {
    kind: Kind = if age is not none {
      :hole(0)
    } else {
      :used(Extent { room: span.size, longest: 0 })
    }

    parts.push(Part { span, kind })
  })

  var sightings = List.filled(parts.size, 0)
  for layer in layers {
    var at: Size = 0
    layer.each_piece((span, _, is_last) => {
      if not seek(parts, edit at, span.start) { return }
      edit part = parts[at]
      if edit part.kind is :used(extent) {
        extent.room = min(extent.room, span.size - layer.terms.rules.header)
        extent.longest = max(extent.longest, span.size + layer.terms.slack_after(span))
        part.span.size = min(part.span.size, span.size)
      } else if (if part.span.end() == heap_size { is_last } else { span == part.span }) {
        sightings[at] += 1
      }
    })
  }

  var common = List<Part>()
  for at, part in parts {
    if part.kind is :used(_) or sightings[at] == layers.size { common.push(part) }
  }

  common
}

// Numbers the common holes from the oldest, and returns where the other holes come among them.
fn set_ages(edit common: [Part], layers: [Layer]) -> Ages? {
  var order: List<Size>? = none, unsure_ages = Ages {}, own_ages = List.filled(common.size, 0)
  for layer in layers {
    if not uses_ages(layer.terms.setup.searches) { continue }
    var at: Size = 0, others = Ages {}
    layer.each_piece((span, hole_age, _) => {
      age = hole_age else return
      if seek(common, edit at, span.start) { own_ages[at] = age } else { others.widen(age, age) }
    })

    holes = order.take() else holes_from_oldest(common, own_ages)
    ages = holes.map(hole => own_ages[hole])
    if not ages.is_sorted() { return none }
    if not others.is_empty() {
      unsure_ages.widen(
        ages.partition_point(age => age < others.from),
        ages.partition_point(age => age < others.to),
      )
    }

    order = holes
  }

  for age, hole in order else [] { common[hole].kind = :hole(age) }
  unsure_ages
}

fn holes_from_oldest(common: [Part], ages: [Int]) -> List<Size> {
  List
    .filled_by(common.size, at => Size(at))
    .filter(at => common[at].kind is :hole(_))
    .sorted_by(at => ages[at])
}

fn with_gaps_unsure(common: [Part], heap_size: Offset) -> List<Part> {
  var parts = List<Part>(), end: Offset = 0
  for part in common {
    add_gap(edit parts, end, part.span.start)
    parts.push(part)
    end = part.span.end()
  }

  add_gap(edit parts, end, heap_size)
  parts
}

fn add_gap(edit parts: List<Part>, start: Offset, end: Offset) {
  if start < end {
    parts.push(Part { span: Span { start, size: end - start }, kind: :unsure })
  }
}

// Moves a rover to the end of any unsure part that it's in, and wraps it around at the heap's end.
fn past_unsure(rover: Offset, parts: [Part], heap_size: Offset) -> Offset {
  part = parts[parts.partition_point(other => other.span.start <= rover) - 1]
  place = if part.kind is :unsure { part.span.end() } else { Int(rover) }
  if place < heap_size { place } else { 0 }
}
