// Chooses where an add-on's tags and bodies go.
//
// The hardest requests go first, each into the smallest hole that takes it, which keeps the large
// holes for other authors. If that leaves one with no room, the search backs up and tries others.
import ./add_on { Alignment }
import ./cartridge { Area, BankSize }
import ./span { Span }

// Bin packing can take forever, so after its first dead end the search looks at only this many
// holes. That takes well under a second.
const usual_patience = 20_000_000

// The alignment is the body's, and the tag goes just before it.
pub data Request { tag_size: Size, body_size: Size, alignment: Alignment = 1, bank: u8? = none }

pub fn Request.size(self) -> Int { @tag_size + @body_size }

pub spec fn Request.is_met_by(self, place: Span) -> Bool {
  place.end - place.start == @tag_size + @body_size and (place.start + @tag_size) % @alignment == 0
}

pub spec fn is_among(place: Area, holes: [Area]) -> Bool {
  any hole in holes { place.is_within(hole) }
}

pub type NoRoom =
  | for_request(Size)  // The request at this position doesn't fit, even by itself.
  | in_total(needed: Int, free: Int)
  | no_arrangement

// Returns a place for each request, in their order. No hole may cross a bank boundary.
pub fn place(
  requests: [Request],
  holes: [Area],
  bank_size: BankSize,
  patience: Int = usual_patience,
) -> List<Area> fails NoRoom {
  claim if succeeds {
    result.size == requests.size and every i, request in requests {
      is_among(result[i], holes) and request.is_met_by(result[i].span)
    }
  }

  var pool = Pool.new(holes, bank_size)
  for i, request in requests {
    if pool.best_fit(request, after: none) is none { fail :for_request(i) }
  }

  needed = requests.sum(request => request.size())
  free = holes.sum(hole => Int(hole.span.size()))
  if needed > free { fail :in_total(needed, free) }

  order = requests.sorted_indexes((a, b) => difficulty(a) > difficulty(b))
  var choices = List<Choice>(), rejected: Span? = none, give_up_at: Int? = none
  while choices.size < order.size {
    invariant pool.is_drawn_from(holes) and choices.size <= order.size
    invariant every step, choice in choices {
      is_among(choice.hole, holes) and choice.suits(requests[order[step]])
    }

    if pool.best_fit(requests[order[choices.size]], after: rejected) is some(choice) {
      pool.occupy(choice)
      choices.push(choice)
      rejected = none
    } else {
      undone = choices.pop() else fail :no_arrangement
      pool.release(undone)
      rejected = undone.hole.span
      limit = give_up_at else pool.looks + patience
      if pool.looks > limit { fail :no_arrangement }
      give_up_at = limit
    }
  }

  var places = choices.map(choice => choice.place())
  for step, choice in choices {
    invariant places.size == requests.size and every found in places { is_among(found, holes) }
    invariant every i in order[..step] { requests[i].is_met_by(places[i].span) }

    places[order[step]] = choice.place()
  }

  places
}

fn difficulty(request: Request) -> (Bool, Int) {
  (request.bank is not none, request.size() + request.alignment)
}

// The part of a hole that a request takes.
data Choice { hole: Area, taken: Span }

spec fn Choice.suits(self, request: Request) -> Bool {
  @taken.is_within(@hole.span) and request.is_met_by(@taken)
}

fn Choice.place(self) -> Area { Area { span: @taken, filler: @hole.filler } }

fn Choice.leftovers(self) -> [Area; 2] {
  [
    Area { span: Span { start: @hole.span.start, end: @taken.start }, filler: @hole.filler },
    Area { span: Span { start: @taken.end, end: @hole.span.end }, filler: @hole.filler },
  ]
}

// The lowest place in the hole where the body is aligned.
fn fit(request: Request, hole: Span) -> Span? {
  body_start = (hole.start + request.tag_size).round_up(request.alignment)
  if body_start + request.body_size > hole.end { return none }
  Span { start: body_start - request.tag_size, end: body_start + request.body_size }
}

// Puts smaller holes first, and then lower ones.
fn rank(hole: Span) -> Int { hole.size() * span.max_game_size + hole.start }

// The holes of each bank, in order of rank. A bank has few enough that inserting one is quick.
type Pool { bank_size: BankSize, banks: List<List<Area>>, looks: Int = 0 }

spec fn Pool.is_drawn_from(self, holes: [Area]) -> Bool {
  every bank in @banks {
    every hole in bank { is_among(hole, holes) }
  }
}

fn Pool.new(holes: [Area], bank_size: BankSize) -> Pool {
  claim result.is_drawn_from(holes)

  var banks = List<List<Area>>()
  for hole in holes {
    bank = hole.span.start / bank_size
    banks.grow_to(bank + 1, [])
    banks[bank].push(hole)
  }

  for edit bank in banks { bank.sort_by_int(hole => rank(hole.span)) }
  Pool { bank_size, banks }
}

// Finds the first hole that takes the request, among those that rank after `after`.
fn Pool.best_fit(edit self, request: Request, after: Span?) -> Choice? {
  claim @banks == old @banks
  claim if result is some(choice) {
    choice.suits(request) and any bank in @banks { bank.has(choice.hole) }
  }

  lowest_rank = if after is some(hole) {
    rank(hole) + 1
  } else {
    request.size() * span.max_game_size
  }

  first_bank = Int(request.bank else 0)
  end_bank = if request.bank is none { @banks.size } else { min(first_bank + 1, @banks.size) }

  var best: Choice? = none
  for bank in first_bank..end_bank {
    @looks += 1
    for at in @banks[bank].partition_point(
      hole => rank(hole.span) < lowest_rank
    )..@banks[bank].size {
      hole = @banks[bank][at]
      if best is some(choice) and rank(choice.hole.span) < rank(hole.span) { break }
      @looks += 1
      if fit(request, hole.span) is some(taken) { best = Choice { hole, taken } }
    }
  }

  best
}

fn Pool.occupy(edit self, choice: Choice) {
  @remove(choice.hole)
  for leftover in choice.leftovers() { @add(leftover) }
}

fn Pool.release(edit self, choice: Choice) {
  for leftover in choice.leftovers() { @remove(leftover) }
  @add(choice.hole)
}

fn Pool.add(edit self, hole: Area) {
  claim every holes: List<Area> {
    if (old self).is_drawn_from(holes) and is_among(hole, holes) { @is_drawn_from(holes) }
  }

  if hole.span.size() == 0 { return }
  edit bank = @banks[hole.span.start / @bank_size]
  bank.insert(position_in(bank, hole), hole)
}

fn Pool.remove(edit self, hole: Area) {
  claim every holes: List<Area> {
    if (old self).is_drawn_from(holes) { @is_drawn_from(holes) }
  }

  if hole.span.size() == 0 { return }
  edit bank = @banks[hole.span.start / @bank_size]
  _ = bank.remove(position_in(bank, hole))
}

fn position_in(bank: [Area], hole: Area) -> Int {
  bank.partition_point(other => rank(other.span) < rank(hole.span))
}
