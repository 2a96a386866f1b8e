import ./candidate { Arena }
import ./layout { Piece }
import ./search { Limits }

// Each heap is a list of sizes, with the age of each hole, and then its rover.
fn overlay(heaps: [([(Offset, Age?)], Offset)]) -> Overlay? {
  terms =
    Terms.of(Limits { header: 0, alignment: 1, split: 1 }.bundles(), Arena { base: 8, size: 32 })
  layers = heaps.map(((sizes, rover)) => {
    pieces = sizes.map(((size, age)) => if age is some(hole_age) {
      Piece.hole(size, hole_age)
    } else {
      Piece.used(size)
    })

    Layer { terms, layout: Frozen.of(Layout { pieces, rover }) }
  })

  Overlay.of(layers, terms)
}

const split: [(Offset, Age?)] = [(5, none), (3, 1), (8, none), (16, 0)]
const whole: [(Offset, Age?)] = [(8, none), (8, none), (16, 0)]

test "a leftover that only some heaps split off is unsure" {
  expect overlay([(split, 5), (whole, 8)]) == Overlay {
    parts: [
      Part { span: Span { start: 0, size: 5 }, kind: :used(Extent { room: 5, longest: 8 }) },
      Part { span: Span { start: 5, size: 3 }, kind: :unsure },
      Part { span: Span { start: 8, size: 8 }, kind: :used(Extent { room: 8, longest: 8 }) },
      Part { span: Span { start: 16, size: 16 }, kind: :hole(0) },
    ],
    unsure_ages: Ages { from: 1, to: 1 },
    rover: 8,
    is_rover_exact: false,
  }
}

test "heaps have no overlay if a search would take their holes in different orders" {
  expect overlay([(split, 5), (whole, 16)]) is none
  expect overlay([([(8, 0), (8, none), (16, 1)], 0), ([(8, 1), (8, none), (16, 0)], 0)]) is none
}

test "the last hole is unsure if a longer heap has another beyond it" {
  bundles = Limits { header: 4, alignment: 4, split: 4 }.bundles()
    .filter(bundle => bundle.alignment == 4 and bundle.carve is :low and bundle.header is 1 | 4)
  arena = Arena { base: 64, size: 16 }
  pieces = [Piece.hole(12, 0), Piece.hole(4, 1)]
  layers = [0, 1].map(at => Layer {
    terms: Terms.of([bundles[at]], arena),
    layout: Frozen.of(Layout { pieces: pieces[..at + 1] }),
  })

  expect (try Overlay.of(layers, Terms.of(bundles, arena))).parts
    == [Part { span: Span { start: 0, size: 12 }, kind: :unsure }]
}
