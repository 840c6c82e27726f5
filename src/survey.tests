import ./samples { area, cartridge_with, span_of, tagged }

fn survey_after(writes: [(Address, List<u8>)]) -> Survey {
  var cartridge = cartridge_with([area(100, 400)])
  for (at, bytes) in writes { cartridge.write(at, bytes) }
  of(cartridge)
}

test "free space is cut at each bank boundary" {
  survey = of(cartridge_with([area(100, 600), area(600, 601, 0)]))
  expect survey
    == Survey { holes: [area(100, 256), area(256, 512), area(512, 600), area(600, 601, 0)] }
}

test "filler that isn't declared isn't free" {
  expect survey_after([(400, List.filled(600, u8(0xff)))]).free_bytes() == 300
}

test "a body is taken, even if it's all filler bytes" {
  survey = survey_after([(110, tagged(110, List.filled(77, u8(0xff))))])
  expect survey.allocations.map(found => found.body()) == [span_of(133, 210)]
  expect survey.holes == [area(100, 110), area(210, 256), area(256, 400)]
}

test "a perfect forgery inside a body is only data" {
  survey = survey_after([(100, tagged(100, tagged(123, "hello")))])
  expect survey.allocations.map(found => found.span) == [span_of(100, 151)]
}

test "a perfect forgery outside the filler is only data" {
  expect survey_after([(420, tagged(420, "hello"))]).allocations.is_empty()
}

test "a tag that was copied from another address is untagged data" {
  survey = survey_after([(150, tagged(100, "hello"))])
  expect survey.allocations.is_empty() and survey.untagged == [span_of(142, 186)]
}

test "a tag that records another filler byte isn't real" {
  var cartridge = cartridge_with([area(100, 400, 0)])
  cartridge.write(100, tagged(100, "hello"))
  expect of(cartridge).allocations.is_empty()
}

test "a false start doesn't hide the tag after it" {
  survey = survey_after([(100, copy "TAGP".bytes), (104, tagged(104, "hello"))])
  expect survey.untagged == [span_of(100, 104)] and survey.allocations.size == 1
}

test "a tag whose body would leave its bank or its area isn't real" {
  at = each(230, 374)
  expect survey_after([(at, tagged(at, "abc"))]).allocations.size == 1
  expect survey_after([(at, tagged(at, "abcd"))]).allocations.is_empty()
}

test "a short run of filler between untagged bytes isn't free" {
  survey = survey_after([(100, [1]), (140, [1]), (181, [1])])
  expect survey.untagged == [span_of(100, 149), span_of(173, 190)]
  expect survey.holes[0] == area(149, 173)
}

test "each declared byte is counted once, and free ones hold filler" (marks: List<(u8, Bool)>) {
  var cartridge = cartridge_with([area(100, 400)])
  for (offset, is_tag) in marks {
    at = 100 + Int(offset)
    cartridge.write(at, if is_tag { tagged(at, "hi") } else { copy "TAG".bytes })
  }

  survey = of(cartridge)
  spans = survey.allocations.map(found => found.span)
    + survey.holes.map(hole => hole.span)
    + survey.untagged
  for at in 0..1024 {
    expect spans.count(each_span => each_span.start <= at < each_span.end) == Int(100 <= at < 400)
  }

  for hole in survey.holes {
    expect cartridge.game[hole.span.start..hole.span.end].all(byte => byte == 0xff)
  }
}

type Use = free | untagged | taken | game

// What each byte is, by the rules in README.md. This looks at one byte at a time.
fn model_uses(cartridge: Cartridge, tags: [Span]) -> List<Use> {
  game = cartridge.game
  var uses = List.filled(game.size, Use.game)
  for declared in cartridge.areas {
    for at in declared.span.start..declared.span.end {
      low = max(declared.span.start, at / 256 * 256)
      high = min(declared.span.end, at / 256 * 256 + 256)
      uses[at] = model_use(game, at, span_of(low, high), declared.filler, tags)
    }
  }

  uses
}

fn is_in_any(spans: [Span], at: Int) -> Bool { spans.any(part => part.start <= at < part.end) }

fn model_use(game: [u8], at: Int, bounds: Span, filler: u8, tags: [Span]) -> Use {
  if is_in_any(tags, at) { return :taken }
  if game[at] != filler { return :untagged }

  var start = at, end = at
  while start > bounds.start and game[start - 1] == filler and not is_in_any(tags, start - 1) {
    start -= 1
  }

  while end < bounds.end and game[end] == filler and not is_in_any(tags, end) { end += 1 }
  has_data_before = start > bounds.start and not is_in_any(tags, start - 1)
  has_data_after = end < bounds.end and not is_in_any(tags, end)
  is_in_margin = (has_data_before and at - start < 8) or (has_data_after and end - at <= 8)
  needed = [0, 32, 40][Int(has_data_before) + Int(has_data_after)]
  if is_in_margin or end - start < needed { :untagged } else { :free }
}

type Distance = Int where 0 <= it <= 48
type Mark = byte | tag_with_data | tag_with_filler

test "just the filler that's clear of untagged data is free" (marks: List<(Distance, Mark)>) {
  // The areas touch, the first two have the same filler, and the second crosses into another bank.
  var cartridge = cartridge_with([area(100, 190), area(190, 330), area(330, 420, 0)])
  var next = 100
  for (distance, mark) in marks {
    at = next + distance
    if at >= 420 { break }
    bytes: List<u8> = match mark {
      :byte => [1]
      :tag_with_data => tagged(at, [1])
      :tag_with_filler => tagged(at, [0xff])
    }

    cartridge.write(at, bytes)
    next = at + bytes.size
  }

  survey = of(cartridge)
  tags = survey.allocations.map(found => found.span)
  holes = survey.holes.map(hole => hole.span)
  for at, expected in model_uses(cartridge, tags) {
    expect is_in_any(holes, at) == (expected == :free)
    expect is_in_any(survey.untagged, at) == (expected == :untagged)
  }
}

// Removing such an edit would write over another add-on's piece, or outside the game.
test "a tag for an edit in the filler or past the game's end isn't real" {
  for start in 0..1030 {
    forgery = Tag {
      owner: "a",
      version: 1,
      number: 0,
      count: 1,
      filler: 0xff,
      length: 2,
      body_crc: 0,
      site: tag.Site { start, written_crc: 0 },
    }

    is_real = start <= 98 or 400 <= start <= 1022
    expect survey_after([(100, forgery.encode(100))]).allocations.size == Int(is_real)
  }
}

fn is_real_hook(start: Address, size: u16) -> Bool {
  forgery = Tag {
    owner: "a",
    version: 1,
    number: 0,
    count: 1,
    filler: 0xff,
    length: 9,
    body_crc: 0,
    site: tag.Site { start, written_crc: 0, link: tag.Link { size, rank: 0 } },
  }

  not survey_after([(100, forgery.encode(100))]).allocations.is_empty()
}

test "a hook's tag is only real if the hook is in the game, and its body holds what it replaced" {
  for start in 0..1030 {
    expect is_real_hook(start, 2) == (start <= 98 or 400 <= start <= 1022)
  }

  for size in 0..12 { expect is_real_hook(8, u16(size)) == (1 <= size <= 5) }
}
