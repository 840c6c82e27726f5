import random
import ./samples { area }
import ./span { Address }

fn sized(size: Size) -> Request { Request { tag_size: 1, body_size: size - 1 } }

fn starts(requests: [Request], holes: [Area]) -> List<Int> {
  place(requests, holes, 256).map(found => Int(found.span.start))
}

test "a request takes the smallest hole that it fits" {
  holes = [area(0, 100), area(200, 219), area(256, 276), area(300, 320)]
  expect starts([sized(20)], holes) == [256]
  expect starts([sized(20), sized(100), sized(20), sized(19)], holes) == [256, 0, 300, 200]
}

test "a request can ask for a bank" {
  holes = [area(0, 20), area(256, 300)]
  expect starts([Request { ..sized(20), bank: 1 }], holes) == [256]
  expect starts([Request { ..sized(21), bank: each(0, 2, 255) }], holes) fails :for_request(0)
}

test "the body is aligned, and the space before it is still used" {
  aligned = Request { tag_size: 10, body_size: 36, alignment: 64 }
  expect starts([aligned, sized(50)], [area(4, 100)]) == [54, 4]
  expect starts([aligned], [area(55, 163)]) fails :for_request(0)
}

test "the search backs up when the best fit is a dead end" {
  // 50 fits best in the hole of 60, but that has to hold both 30s.
  requests = [sized(50), sized(30), sized(30), sized(20)]
  holes = [area(0, 60), area(100, 170)]
  expect starts(requests, holes) == [100, 0, 30, 150]
}

test "each reason for having no room" {
  holes = [area(0, 50), area(100, 150)]
  expect starts([sized(9), sized(51)], holes) fails :for_request(1)
  expect starts([sized(50), sized(50), sized(2)], holes) fails :in_total(102, 100)
  expect starts([sized(30), sized(30), sized(30)], holes) fails :no_arrangement
}

test "a hopeless search ends" {
  holes = List.filled_by(40, bank => area(bank * 256, bank * 256 + 256))
  expect place(List.filled(41, sized(129)), holes, 256, patience: 10_000) fails :no_arrangement
}

type Small = Int where 1 <= it <= 24
type Choices = Int where 0 <= it <= 3
data Wish { size: Small, bank: Choices, alignment_bits: Choices }

// Two holes in bank 0, and two in bank 1.
fn holes_of(sizes: [Small; 4]) -> List<Area> {
  List.filled_by(4, i => area(i * 128 + 3, i * 128 + 3 + 2 * sizes[i], u8(i)))
}

fn request_for(wish: Wish) -> Request {
  Request {
    tag_size: 2,
    body_size: wish.size,
    bank: if wish.bank < 2 { u8(wish.bank) } else { none },
  }
}

// Tries each request in each hole.
fn can_pack(requests: [Request], room: [Int]) -> Bool {
  request = requests.first() else return true
  for i in 0..room.size {
    if room[i] < request.tag_size + request.body_size { continue }
    if request.bank is some(bank) and bank != i / 2 { continue }
    var left = copy room
    left[i] -= request.tag_size + request.body_size
    if can_pack(requests[1..], left) { return true }
  }

  false
}

test "without alignment, it finds room whenever there's any" (
  wishes: [Wish; 5],
  sizes: [Small; 4],
) {
  requests = wishes.map(request_for)
  is_placed = (place(requests, holes_of(sizes), 256).size == 5) catch _ { false }
  expect is_placed == can_pack(requests, sizes.map(size => 2 * size))
}

test "each place is free, suits its request, and is apart from the others" (
  wishes: List<Wish>,
  sizes: [Small; 4],
) {
  requests = wishes.first_items(6)
    .map(wish => Request { ..request_for(wish), alignment: 1 << wish.alignment_bits })
  holes = holes_of(sizes)
  places = place(requests, holes, 256) catch _ { return }
  expect places.size == requests.size
  for i, request in requests {
    taken = places[i].span
    hole = holes[places[i].filler].span
    expect hole.start <= taken.start and taken.end <= hole.end
    expect taken.size() == 2 + request.body_size and (taken.start + 2) % request.alignment == 0
    if request.bank is some(bank) { expect taken.start / 256 == bank }
    expect places[..i].all(other => other.span.end <= taken.start or taken.end <= other.span.start)
  }
}

// Requests that are known to fit, since the holes were drawn around them.
data Puzzle { requests: List<Request> = [], holes: List<Area> = [] }

// Adds a hole in a bank of 1,024 bytes, with `count` requests in a row, and up to `slack` spare
// bytes before each and at the end.
fn Puzzle.add_hole(edit self, start: Address, count: Int, slack: Int, edit rng: random.Rng) {
  var end = start
  for _ in 0..count {
    request = Request {
      tag_size: 4,
      body_size: rng.between(1, 40),
      alignment: 1 << rng.below(7),
      bank: if rng.chance(0.5) { u8(start / 1024) } else { none },
    }

    body = (end + rng.between(0, slack) + request.tag_size).round_up(request.alignment)
    end = body + request.body_size
    @requests.push(request)
  }

  @holes.push(area(start, end + rng.between(0, slack)))
}

test "a few requests are given room whenever there's any, however they're aligned" (seed: u64) {
  var rng = random.new(seed), puzzle = Puzzle {}
  while puzzle.requests.size < 4 {
    count = rng.between(1, 4 - puzzle.requests.size)
    puzzle.add_hole(puzzle.holes.size * 512 + rng.below(64), count, slack: 2, edit rng)
  }

  rng.shuffle(edit puzzle.requests)
  expect place(puzzle.requests, puzzle.holes, 1024).size == 4
}

test "many small requests leave aligned ones the few addresses that suit them" (seed: u64) {
  // Each bank has one address for an aligned request, near the start of a hole that stays half
  // empty.
  var rng = random.new(seed), puzzle = Puzzle {}
  for bank in 0..rng.between(1, 12) {
    puzzle.holes.push(area(bank * 1024 + rng.between(400, 508), bank * 1024 + 1024))
    for i in 0..rng.between(1, 8) {
      puzzle.requests.push(Request {
        tag_size: 4,
        body_size: rng.between(1, 28),
        alignment: if i == 0 { 512 } else { 1 << rng.below(3) },
        bank: if rng.chance(0.7) { u8(bank) } else { none },
      })
    }
  }

  rng.shuffle(edit puzzle.requests)
  expect place(puzzle.requests, puzzle.holes, 1024, patience: 100_000).size == puzzle.requests.size
}

// The same puzzle, with what was in bank `i` moved to `banks[i]`.
fn Puzzle.moved_to(self, banks: [u8]) -> Puzzle {
  Puzzle {
    requests: @requests.map(request => {
      Request { ..request, bank: request.bank.map(bank => banks[bank]) }
    }),
    holes: @holes.map(hole => {
      start = Int(banks[hole.span.start / 1024]) * 1024 + hole.span.start % 1024
      area(start, start + hole.span.size())
    }),
  }
}

// Each place is given by its hole's position and its offset in the bank. It's none if it's refused.
fn Puzzle.answer(self, patience: Int) -> List<(Int?, Int)>? {
  places = place(@requests, @holes, 1024, patience) catch _ { return none }
  places.map(found => {
    hole = @holes.find_where(hole => hole.span.start <= found.span.start < hole.span.end)
    (hole.map(at => Int(at)), found.span.start % 1024)
  })
}

test "banks with no free space change no answer, however soon the search gives up" (seed: u64) {
  var rng = random.new(seed), puzzle = Puzzle {}
  for bank in 0..rng.between(1, 4) {
    puzzle.add_hole(bank * 1024 + rng.below(64), rng.between(1, 5), slack: 0, edit rng)
  }

  rng.shuffle(edit puzzle.requests)
  var banks = List.filled_by(256, bank => u8(bank))
  rng.shuffle(edit banks)
  spread = puzzle.moved_to(banks[..puzzle.holes.size].sorted())

  patience = 1 << rng.below(20)
  expect spread.answer(patience) == puzzle.answer(patience)
}
