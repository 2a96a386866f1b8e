import ./candidate { Arena }
import ./heap { Piece }
import ./search { Limits }

// Each heap is a list of sizes, with when each piece was freed, and then its rover.
fn overlay(heaps: [([(u32, u32)], Offset)]) -> Overlay? {
  terms =
    Terms.of(Limits { header: 0, alignment: 1, split: 1 }.bundles(), Arena { base: 8, size: 32 })
  layers = heaps.map(((sizes, rover)) => {
    pieces = sizes.map(((size, freed_at)) => Piece { size, freed_at })
    Layer { terms, layout: Frozen.of(Layout { pieces, rover }) }
  })

  Overlay.of(layers, terms)
}

const split: [(u32, u32)] = [(5, 0), (3, 2), (8, 0), (16, 1)]
const whole: [(u32, u32)] = [(8, 0), (8, 0), (16, 1)]

test "a leftover that only some heaps split off is unsure" {
  expect overlay([(split, 5), (whole, 8)]) == Overlay {
    parts: [
      Part { span: Span { start: 0, size: 5 }, kind: :used(Extent { room: 5, longest: 8 }) },
      Part { span: Span { start: 5, size: 3 }, kind: :unsure },
      Part { span: Span { start: 8, size: 8 }, kind: :used(Extent { room: 8, longest: 8 }) },
      Part { span: Span { start: 16, size: 16 }, kind: :hole(0) },
    ],
    unsure_ages: Ages { from: 1, to: 1 },
    rover: 8,
    is_rover_exact: false,
  }
}

test "heaps have no overlay if a search would take their holes in different orders" {
  expect overlay([(split, 5), (whole, 16)]) is none
  expect overlay([([(8, 1), (8, 0), (16, 2)], 0), ([(8, 2), (8, 0), (16, 1)], 0)]) is none
}

test "the last hole is unsure if a longer heap has another beyond it" {
  bundles = Limits { header: 4, alignment: 4, split: 4 }.bundles()
    .filter(bundle => bundle.alignment == 4 and bundle.carve is :low and bundle.header is 1 | 4)
  arena = Arena { base: 64, size: 16 }
  pieces = [Piece { size: 12, freed_at: 1 }, Piece { size: 4, freed_at: 2 }]
  layers = [0, 1].map(at => Layer {
    terms: Terms.of([bundles[at]], arena),
    layout: Frozen.of(Layout { pieces: pieces[..at + 1] }),
  })

  expect (try Overlay.of(layers, Terms.of(bundles, arena))).parts
    == [Part { span: Span { start: 0, size: 12 }, kind: :unsure }]
}
