import ./samples { area, cartridge_with, span_of, tagged }

fn survey_after(writes: [(Address, List<u8>)]) -> Survey {
  var cartridge = cartridge_with([area(100, 400)])
  for (at, bytes) in writes { cartridge.write(at, bytes) }
  of(cartridge)
}

test "free space is cut at each bank boundary" {
  survey = of(cartridge_with([area(100, 600), area(600, 601, 0)]))
  expect survey
    == Survey { holes: [area(100, 256), area(256, 512), area(512, 600), area(600, 601, 0)] }
}

test "filler that isn't declared isn't free" {
  expect survey_after([(400, List.filled(600, u8(0xff)))]).free_bytes() == 300
}

test "a body is taken, even if it's all filler bytes" {
  survey = survey_after([(110, tagged(110, List.filled(77, u8(0xff))))])
  expect survey.allocations.map(found => found.body()) == [span_of(133, 210)]
  expect survey.holes == [area(100, 110), area(210, 256), area(256, 400)]
}

test "a perfect forgery inside a body is only data" {
  survey = survey_after([(100, tagged(100, tagged(123, "hello")))])
  expect survey.allocations.map(found => found.span) == [span_of(100, 151)]
}

test "a perfect forgery outside the filler is only data" {
  expect survey_after([(420, tagged(420, "hello"))]).allocations.is_empty()
}

test "a tag that was copied from another address is untagged data" {
  survey = survey_after([(150, tagged(100, "hello"))])
  expect survey.allocations.is_empty() and survey.untagged == [span_of(150, 178)]
}

test "a tag that records another filler byte isn't real" {
  var cartridge = cartridge_with([area(100, 400, 0)])
  cartridge.write(100, tagged(100, "hello"))
  expect of(cartridge).allocations.is_empty()
}

test "a false start doesn't hide the tag after it" {
  survey = survey_after([(100, copy "TAGP".bytes), (104, tagged(104, "hello"))])
  expect survey.untagged == [span_of(100, 104)] and survey.allocations.size == 1
}

test "a tag whose body would leave its bank or its area isn't real" {
  at = each(230, 374)
  expect survey_after([(at, tagged(at, "abc"))]).allocations.size == 1
  expect survey_after([(at, tagged(at, "abcd"))]).allocations.is_empty()
}

test "a short run of filler between untagged bytes isn't free" {
  survey = survey_after([(100, [1]), (124, [1]), (149, [1])])
  expect survey.untagged == [span_of(100, 125), span_of(149, 150)]
  expect survey.holes[0] == area(125, 149)
}

test "each declared byte is counted once, and free ones hold filler" (marks: List<(u8, Bool)>) {
  var cartridge = cartridge_with([area(100, 400)])
  for (offset, is_tag) in marks {
    at = 100 + Int(offset)
    cartridge.write(at, if is_tag { tagged(at, "hi") } else { copy "TAG".bytes })
  }

  survey = of(cartridge)
  spans = survey.allocations.map(found => found.span)
    + survey.holes.map(hole => hole.span)
    + survey.untagged
  for at in 0..1024 {
    expect spans.count(each_span => each_span.start <= at < each_span.end) == Int(100 <= at < 400)
  }

  for hole in survey.holes {
    expect cartridge.game[hole.span.start..hole.span.end].all(byte => byte == 0xff)
  }
}

// Removing such an edit would write over another add-on's piece, or outside the game.
test "a tag for an edit in the filler or past the game's end isn't real" {
  for start in 0..1030 {
    forgery = Tag {
      owner: "a",
      version: 1,
      number: 0,
      count: 1,
      filler: 0xff,
      length: 2,
      body_crc: 0,
      site: tag.Site { start, written_crc: 0 },
    }

    is_real = start <= 98 or 400 <= start <= 1022
    expect survey_after([(100, forgery.encode(100))]).allocations.size == Int(is_real)
  }
}
