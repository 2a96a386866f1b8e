// All of a heap's state, in far less room than its bytes take.
import ./by_age { Age }
import ./candidate { Offset }

// A block in use, or a hole. There can be millions, so each is packed in eight bytes.
pub type Piece {
  pub readonly size: u32,
  freed_at: u32,  // 0 for a block in use, and otherwise the hole's age plus 1.
}

pub data Layout { pieces: List<Piece>, rover: Offset = 0 }

pub inline fn Piece.used(size: Offset) -> Piece {
  claim result.size == size and result.age() is none

  Piece { size: u32(size), freed_at: 0 }
}

// A newer hole has a higher age, if the searches care.
pub inline fn Piece.hole(size: Offset, age: Age) -> Piece {
  claim result.size == size and result.age() == age

  Piece { size: u32(size), freed_at: u32(age + 1) }
}

// Returns none for a block in use.
pub inline fn Piece.age(self) -> Age? {
  if @freed_at == 0 { none } else { Int(@freed_at) - 1 }
}

pub fn Layout.empty(size: Offset) -> Layout {
  Layout { pieces: if size > 0 { [Piece.hole(size, 0)] } else { [] } }
}

// Every hole's age is below this.
pub inline fn Layout.age_count(self) -> Size {
  @pieces.max_by(piece => piece.freed_at)?.freed_at else 0
}

// Returns it with each series of neighboring holes joined.
pub fn Layout.swept(self) -> Layout {
  var pieces = List<Piece>()
  for piece in @pieces {
    if piece.age() is some(age)
        and edit pieces.last() is some(last)
        and last.age() is some(last_age) {
      last = Piece.hole(last.size + piece.size, max(last_age, age))
    } else {
      pieces.push(piece)
    }
  }

  Layout { pieces, rover: @rover }
}
