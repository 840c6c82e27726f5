// Chooses where an add-on's tags and bodies go.
//
// The hardest requests go first, each into the smallest hole that takes it, which keeps the large
// holes for other authors. If that leaves one with no room, the search backs up and tries others.
// A request always takes the lowest place in its hole, which may be the only one that suits an
// aligned request that comes later. So if the search fails, it's run again in other orders.
part proofs/allocate

import random
import ./add_on { Alignment }
import ./cartridge { Area, BankSize, are_apart }
import ./span { Span }

// Bin packing can take forever, so after its first dead end the search looks at only this many
// holes and banks, and the other orders get as many between them. README.md gives these limits.
const usual_patience = 20_000_000
const max_orders = 1_000

// A new order gets further than backing up does. So each of the other orders backs up for just a
// tenth of an even share of the looks, which leaves most of them for reaching a first dead end.
fn patience_per_order(patience: Int) -> Int { patience / max_orders / 10 }

// The alignment is the body's, and the tag goes just before it.
pub data Request { tag_size: Size, body_size: Size, alignment: Alignment = 1, bank: u8? = none }

pub fn Request.size(self) -> Int { @tag_size + @body_size }

pub spec fn Request.is_met_by(self, place: Span, bank_size: BankSize) -> Bool {
  place.end - place.start == @tag_size + @body_size
    and (place.start + @tag_size) % @alignment == 0
    and if @bank is some(bank) { place.is_in_bank(bank, bank_size) } else { true }
}

pub spec fn is_among(place: Area, holes: [Area]) -> Bool {
  any hole in holes { place.is_within(hole) }
}

// Whether each request has a free place that suits it, and shares no byte with another.
pub spec fn are_places_for(
  requests: [Request],
  places: [Area],
  holes: [Area],
  bank_size: BankSize,
) -> Bool {
  places.size == requests.size and are_apart(places) and every i, request in requests {
    is_among(places[i], holes) and request.is_met_by(places[i].span, bank_size)
  }
}

pub type NoRoom =
  | for_request(Size)  // The request at this position doesn't fit, even by itself.
  | in_total(needed: Int, free: Int)
  | no_arrangement

// Returns a place for each request, in their order.
pub fn place(
  requests: [Request],
  holes: [Area],
  bank_size: BankSize,
  patience: Int = usual_patience,
) -> List<Area> fails NoRoom {
  proved require are_apart(holes)
  proved require every hole in holes {
    hole.span.size() > 0 and hole.span.is_in_one_bank(bank_size)
  }

  claim if succeeds { are_places_for(requests, result, holes, bank_size) }

  var pool = Pool.new(holes, bank_size)
  for i, request in requests {
    if pool.best_fit(request, after: none) is none { fail :for_request(i) }
  }

  needed = requests.sum(request => request.size())
  free = holes.sum(hole => Int(hole.span.size()))
  if needed > free { fail :in_total(needed, free) }

  hardest_first = requests.sorted_indexes((a, b) => difficulty(a) > difficulty(b))
  search(requests, hardest_first, holes, bank_size, patience) catch _ {
    search_other_orders(requests, holes, bank_size, patience)
  }
}

// Begins with the most strictly aligned first, and changes that order a little after each failure.
fn search_other_orders(
  requests: [Request],
  holes: [Area],
  bank_size: BankSize,
  patience: Int,
) -> List<Area> fails NoRoom {
  proved require are_apart(holes)
  proved require every hole in holes {
    hole.span.size() > 0 and hole.span.is_in_one_bank(bank_size)
  }

  claim if succeeds { are_places_for(requests, result, holes, bank_size) }

  var order = requests.sorted_indexes((a, b) => {
    (a.alignment, difficulty(a)) > (b.alignment, difficulty(b))
  })

  // The hardest-first order has been tried, and counts as one.
  var rng = random.new(0), looks_left = patience
  for _ in 1..max_orders {
    // However it changes, the order has each request once.
    invariant is_an_order(order, requests.size)

    return search(requests, order, holes, bank_size, patience_per_order(patience)) catch stuck {
      // Each search begins by sorting the holes, which counts as a look at each.
      looks_left -= stuck.looks + holes.size
      if looks_left < 0 { break }

      // The request that had no room moves up. If it always went first, the orders could cycle.
      for at in reverse rng.below(stuck.step)..stuck.step { order.swap(at, at + 1) }
      continue
    }
  }

  fail :no_arrangement
}

// Gives a request just this place, if that suits it and is free.
pub fn place_at(request: Request, wanted: Span, holes: [Area], bank_size: BankSize) -> Area? {
  proved require cartridge.are_in_order(holes) and wanted.size() > 0
  proved require every hole in holes { hole.span.is_in_one_bank(bank_size) }
  claim (result is not none)
    == (request.is_met_by(wanted, bank_size) and any hole in holes { wanted.is_within(hole.span) })
  claim if result is some(found) { found.span == wanted and is_among(found, holes) }

  if fit(request, wanted) != wanted { return none }
  if request.bank is some(bank) and bank != wanted.start / bank_size { return none }
  hole = try holes.get(holes.partition_point(hole => hole.span.end < wanted.end))
  if wanted.start < hole.span.start { return none }
  Area { span: wanted, filler: hole.filler }
}

// Whether it has each position below `count` once.
spec fn is_an_order(order: [Int], count: Int) -> Bool {
  order.size == count
    and (every at in order { 0 <= at < count })
    and (every at in 0..count { order.has(at) })
    and order.all_distinct(at => at)
}

// `step` is the furthest that a search got in its order.
data Stuck { step: Int, looks: Int }

// Places the requests in this order.
fn search(
  requests: [Request],
  order: [Int],
  holes: [Area],
  bank_size: BankSize,
  patience: Int,
) -> List<Area> fails Stuck {
  proved require is_an_order(order, requests.size) and are_apart(holes)
  proved require every hole in holes {
    hole.span.size() > 0 and hole.span.is_in_one_bank(bank_size)
  }

  claim if succeeds { are_places_for(requests, result, holes, bank_size) }

  var pool = Pool.new(holes, bank_size), furthest = 0
  var choices = List<Choice>(), rejected: Span? = none, give_up_at: Int? = none
  while choices.size < order.size {
    invariant can_be_made(holes, choices) and pool.is_left_by(holes, choices)
    invariant every step, choice in choices { choice.suits(requests[order[step]], bank_size) }
    invariant every choice in choices { pool.could_hold(choice.hole.span) }

    if pool.best_fit(requests[order[choices.size]], after: rejected) is some(choice) {
      prove every other: Area {
        if pool.has(other) and other != choice.hole { other.span.is_apart_from(choice.hole.span) }
      } by {
        free_holes_are_apart(holes, choices, other, choice.hole)
      }

      pool.occupy(choice)
      choices.push(choice)
      rejected = none
    } else {
      furthest = max(furthest, choices.size)
      undone = choices.pop() else fail Stuck { step: furthest, looks: pool.looks }
      prove every other: Area {
        if pool.has(other) and not undone.leaves(other) {
          other.span.is_apart_from(undone.hole.span)
        }
      } by {
        // Both were free before this choice was made.
        free_holes_are_apart(holes, choices, other, undone.hole)
      }

      pool.release(undone)
      rejected = undone.hole.span
      limit = give_up_at else pool.looks + patience
      if pool.looks > limit { fail Stuck { step: furthest, looks: pool.looks } }
      give_up_at = limit
    }
  }

  proof choices_are_apart(holes, choices)
  var places = choices.map(choice => choice.place())
  for step, choice in choices {
    invariant places.size == requests.size
    invariant every done in 0..step { places[order[done]] == choices[done].place() }

    places[order[step]] = choice.place()
  }

  places
}

fn difficulty(request: Request) -> (Bool, Int) {
  (request.bank is not none, request.size() + request.alignment)
}

// The part of a hole that a request takes.
data Choice { hole: Area, taken: Span }

spec fn Choice.suits(self, request: Request, bank_size: BankSize) -> Bool {
  @taken.is_within(@hole.span) and request.is_met_by(@taken, bank_size)
}

// Whether this is what's left of the hole, on either side.
spec fn Choice.leaves(self, rest: Area) -> Bool {
  rest.filler == @hole.filler
    and rest.span.start < rest.span.end
    and ((rest.span.start == @hole.span.start and rest.span.end == @taken.start)
      or (rest.span.start == @taken.end and rest.span.end == @hole.span.end))
}

fn Choice.place(self) -> Area { Area { span: @taken, filler: @hole.filler } }

fn Choice.leftovers(self) -> [Area; 2] {
  [
    Area { span: Span { start: @hole.span.start, end: @taken.start }, filler: @hole.filler },
    Area { span: Span { start: @taken.end, end: @hole.span.end }, filler: @hole.filler },
  ]
}

// The lowest place in the hole where the body is aligned.
fn fit(request: Request, hole: Span) -> Span? {
  body_start = (hole.start + request.tag_size).round_up(request.alignment)
  if body_start + request.body_size > hole.end { return none }
  Span { start: body_start - request.tag_size, end: body_start + request.body_size }
}

// Puts smaller holes first, and then lower ones.
fn sort_key(hole: Span) -> Int { hole.size() * span.max_game_size + hole.start }

// The holes of each bank, in order of sort key. A bank has few enough that inserting one is quick.
// Only the `usable` banks began with any, so the others cost the search no time and no looks.
type Pool { bank_size: BankSize, banks: List<List<Area>>, usable: List<Int>, looks: Int = 0 }
  claim every number, bank in @banks {
    every hole in bank {
      hole.span.size() > 0
        and hole.span.start / @bank_size == number
        and hole.span.is_in_bank(number, @bank_size)
    }
  }
  claim every bank in @banks { is_sorted(bank) }

spec fn is_sorted(bank: [Area]) -> Bool {
  every i in 0..bank.size {
    every j in 0..i { sort_key(bank[j].span) < sort_key(bank[i].span) }
  }
}

spec fn Pool.has(self, hole: Area) -> Bool {
  any bank in @banks { bank.has(hole) }
}

spec fn Pool.could_hold(self, hole: Span) -> Bool {
  hole.size() > 0 and hole.is_in_one_bank(@bank_size)
}

spec fn Pool.is_left_by(self, holes: [Area], choices: [Choice]) -> Bool {
  every hole: Area {
    if @has(hole) { is_free(hole, holes, choices) }
  }
}

fn Pool.new(holes: [Area], bank_size: BankSize) -> Pool {
  proved require are_apart(holes)
  proved require every hole in holes {
    hole.span.size() > 0 and hole.span.is_in_one_bank(bank_size)
  }

  claim result.bank_size == bank_size
  claim every hole: Area {
    if result.has(hole) { holes.has(hole) }
  }

  var banks = List<List<Area>>()
  for hole in holes {
    invariant every bank in banks { are_apart(bank) }

    bank = hole.span.start / bank_size
    banks.grow_to(bank + 1, [])
    banks[bank].push(hole)
  }

  for edit bank in banks { bank.sort_by_int(hole => sort_key(hole.span)) }
  usable = List.filled_by(banks.size, bank => Int(bank)).filter(bank => not banks[bank].is_empty())
  Pool { bank_size, banks, usable }
}

// Finds the first hole that takes the request, among those that sort after `after`.
fn Pool.best_fit(edit self, request: Request, after: Span?) -> Choice? {
  claim @banks == old @banks
  claim if result is some(choice) {
    choice.suits(request, @bank_size) and @has(choice.hole) and @could_hold(choice.hole.span)
  }

  lowest_key = if after is some(hole) {
    sort_key(hole) + 1
  } else {
    request.size() * span.max_game_size
  }

  var best: Choice? = none
  for bank in banks_for(request, @usable) {
    @looks += 1
    for at in @banks[bank].partition_point(
      hole => sort_key(hole.span) < lowest_key
    )..@banks[bank].size {
      hole = @banks[bank][at]
      if best is some(choice) and sort_key(choice.hole.span) < sort_key(hole.span) { break }
      @looks += 1
      if fit(request, hole.span) is some(taken) { best = Choice { hole, taken } }
    }
  }

  best
}

// `usable` is in order.
fn banks_for(request: Request, usable: [Int]) -> [Int] {
  wanted = request.bank else return usable
  at = usable.partition_point(bank => bank < wanted)
  if usable.get(at) == wanted { usable[at..at + 1] } else { [] }
}

fn Pool.occupy(edit self, choice: Choice) {
  proved require choice.taken.is_within(choice.hole.span) and @could_hold(choice.hole.span)
  proved require every other: Area {
    if @has(other) and other != choice.hole { other.span.is_apart_from(choice.hole.span) }
  }

  claim every other: Area {
    if @has(other) {
      choice.leaves(other) or ((old self).has(other) and other != choice.hole)
    }
  }

  @remove(choice.hole)
  for leftover in choice.leftovers() { @add(leftover) }
}

fn Pool.release(edit self, choice: Choice) {
  proved require choice.taken.is_within(choice.hole.span) and @could_hold(choice.hole.span)
  proved require every other: Area {
    if @has(other) and not choice.leaves(other) { other.span.is_apart_from(choice.hole.span) }
  }

  claim every other: Area {
    if @has(other) {
      other == choice.hole or ((old self).has(other) and not choice.leaves(other))
    }
  }

  for leftover in choice.leftovers() { @remove(leftover) }
  @add(choice.hole)
}

fn Pool.add(edit self, hole: Area) {
  proved require hole.span.size() == 0 or @could_hold(hole.span)
  proved require every other: Area {
    if @has(other) { other.span.is_apart_from(hole.span) }
  }

  claim every other: Area {
    if @has(other) {
      (old self).has(other) or (other == hole and hole.span.size() > 0)
    }
  }

  if hole.span.size() == 0 { return }
  edit bank = @banks[hole.span.start / @bank_size]
  prove every other in bank {
    (old self).has(other) and sort_key(other.span) != sort_key(hole.span)
  }

  bank.insert(position_in(bank, hole), hole)
}

fn Pool.remove(edit self, hole: Area) {
  claim every other: Area {
    if @has(other) { (old self).has(other) and other != hole }
  }

  if hole.span.size() == 0 { return }
  edit bank = @banks[hole.span.start / @bank_size]
  _ = bank.remove(position_in(bank, hole))
}

fn position_in(bank: [Area], hole: Area) -> Int {
  proved require is_sorted(bank)
  claim 0 <= result <= bank.size
  claim every i, other in bank { (i < result) == (sort_key(other.span) < sort_key(hole.span)) }

  bank.partition_point(other => sort_key(other.span) < sort_key(hole.span))
}
