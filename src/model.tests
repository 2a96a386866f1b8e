// A slow and plain allocator, written from the rules in README.md. It keeps a list of blocks, by
// address, and shares only types with the real one.
import random
import ./candidate { Arena, Candidate, End, Merge, Search }

data Piece { address: Int, size: Int, is_free: Bool = true, freed_at: Int = 0 }

pub type Model { rules: Candidate, pieces: List<Piece>, rover: Int = 0, clock: Int = 0 }

pub fn Model.new(rules: Candidate, arena: Arena) -> Model {
  var address: Int = arena.base
  while (address + rules.header) % rules.alignment != 0 { address += 1 }
  room = arena.base + arena.size - address
  size = room - room % rules.alignment
  Model { rules, pieces: if size > 0 { [Piece { address, size }] } else { [] } }
}

fn Model.choose(self, size: Int) -> Piece? {
  fitting = @pieces.filter(piece => piece.is_free and piece.size >= size)
  fitting.min_by(piece => match @rules.search {
    :first => 0
    :last => -piece.address
    :next => Int(piece.address + piece.size <= @rover)
    :best => piece.size
    :worst => -piece.size
    :newest => -piece.freed_at
    :oldest => piece.freed_at
  })
}

// Joins a piece with the one after it, if both exist and are free.
fn Model.join(edit self, at: Int) {
  if at < 0 or at + 1 >= @pieces.size or not (@pieces[at].is_free and @pieces[at + 1].is_free) {
    return
  }

  upper = @pieces.remove(at + 1)
  @pieces[at].size += upper.size
  @pieces[at].freed_at = max(@pieces[at].freed_at, upper.freed_at)
}

fn Model.needed_size(self, request: Int) -> Int {
  var size = @rules.header + (if request == 0 { 1 } else { request })
  while size % @rules.alignment != 0 { size += 1 }
  size
}

fn Model.position_of(self, address: Int) -> Int {
  @pieces.find_where(piece => piece.address + @rules.header == address) else panic("no block")
}

pub fn Model.allocate(edit self, request: Int) -> Int? {
  size = @needed_size(request)
  if @rules.merge == :deferred and @choose(size) is none {
    for at in reverse 0..@pieces.size { @join(at) }
  }

  hole = try @choose(size)
  at = @pieces.find(hole) else panic("it was chosen from these")
  var used = Piece { ..hole, is_free: false }, rest = Piece { ..hole, size: hole.size - size }
  if rest.size < @rules.split {
    @pieces[at] = used
    @rover = hole.address + hole.size
    return used.address + @rules.header
  }

  used.size = size
  if @rules.carve == :low { rest.address += size } else { used.address += rest.size }
  @pieces[at] = used
  @pieces.insert(if @rules.carve == :low { at + 1 } else { at }, rest)
  @rover = rest.address
  used.address + @rules.header
}

pub fn Model.free(edit self, address: Int) {
  at = @position_of(address)
  @clock += 1
  @pieces[at].is_free = true
  @pieces[at].freed_at = @clock
  if @rules.merge is :above | :both { @join(at) }
  if @rules.merge is :below | :both { @join(at - 1) }
}

pub fn Model.resize(edit self, address: Int, request: Int) -> Int? {
  (at, size) = (@position_of(address), @needed_size(request))
  (end, spare) = (@pieces[at].address + size, @pieces[at].size - size)
  if @rules.resize != :move and spare >= 0 {
    if @rules.resize != :keep and spare >= @rules.split {
      @pieces[at].size = size
      @pieces.insert(at + 1, Piece { address: end, size: spare, is_free: false })
      @free(end + @rules.header)
    }

    return address
  }

  if @rules.resize == :grow and at + 1 < @pieces.size and @pieces[at + 1].is_free {
    rest = spare + @pieces[at + 1].size
    if rest >= @rules.split {
      @pieces[at].size = size
      @pieces[at + 1] = Piece { ..@pieces[at + 1], address: end, size: rest }
      @rover = end
      return address
    }

    if rest >= 0 {
      @pieces[at].size = size + rest
      _ = @pieces.remove(at + 1)
      @rover = end + rest
      return address
    }
  }

  moved = try @allocate(request)
  @free(address)
  moved
}

// Returns a candidate whose threshold is a multiple of its alignment, as the search's are.
pub fn random_candidate(
  edit rng: random.Rng,
  max_header: Int,
  max_alignment: Int,
  max_split: Int,
) -> Candidate {
  alignment = 1 << rng.below(u64(max_alignment).bit_width())
  Candidate {
    header: rng.below(max_header + 1),
    alignment,
    search: Search.all[rng.below(Search.all.size)],
    split: (1 + rng.below(max_split)).round_up(alignment),
    carve: End.all[rng.below(2)],
    merge: Merge.all[rng.below(Merge.all.size)],
    resize: :move,
  }
}

// Returns the log of a game that makes random calls to a console with these rules.
pub fn random_log(
  edit rng: random.Rng,
  rules: Candidate,
  arena: Arena,
  calls: Int,
  resize_chance: F64 = 0.0,
) -> Text {
  var model = Model.new(rules, arena), live = List<Int>(), log = "heap {arena.base} {arena.size}\n"
  for _ in 0..calls {
    if not live.is_empty() and rng.chance(0.4) {
      address = live.swap_remove(rng.below(live.size))
      model.free(address)
      log.add("free {address}\n")
      continue
    }

    request = rng.below(1 + arena.size / (if rng.chance(0.8) { 16 } else { 3 }))
    if resize_chance > 0.0 and not live.is_empty() and rng.chance(resize_chance) {
      edit address = live[rng.below(live.size)]
      moved = model.resize(address, request)
      log.add("realloc {address} {request} -> {moved.map(found => "{found}") else "refused"}\n")
      address = moved else address
    } else if model.allocate(request) is some(address) {
      live.push(address)
      log.add("alloc {request} -> {address}\n")
    } else {
      log.add("alloc {request} -> refused\n")
    }
  }

  log
}
