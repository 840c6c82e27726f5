import ./patch
import ./samples { add_hook, area, cartridge_with, span_of, tagged, with_added, with_chain }

test "new areas go in order among the old, and stay separate from those that they touch" {
  before = cartridge_with([area(100, 200), area(600, 700, 0)])
  after = declare(before, [area(700, 1024, 0), area(0, 100), area(200, 201, 7)])
  expect after.game == before.game
  expect after.areas
    == [area(0, 100), area(100, 200), area(200, 201, 7), area(600, 700, 0), area(700, 1024, 0)]
}

test "each overlap with an old area is listed, even if it's the very same" {
  before = cartridge_with([area(100, 200), area(300, 400), area(600, 700)])
  expect declare(before, [area(600, 700), area(0, 50), area(199, 301)]) fails :overlaps([
    Overlap { area: Span { start: 199, end: 301 }, declared: Span { start: 100, end: 200 } },
    Overlap { area: Span { start: 199, end: 301 }, declared: Span { start: 300, end: 400 } },
    Overlap { area: Span { start: 600, end: 700 }, declared: Span { start: 600, end: 700 } },
  ])
}

test "a mistake in the new areas comes before an overlap with an old one" {
  before = cartridge_with([area(100, 200)])
  expect declare(before, [area(150, 150)]) fails :invalid(:empty_area(_))
  expect declare(before, [area(100, 200), area(900, 1025)]) fails :invalid(:area_outside(_))
  expect declare(before, [area(100, 200), area(100, 200)]) fails :invalid(:areas_overlap(_, _))
}

// Areas on a coarse grid often touch or overlap. Some are empty, or go past the end of the game.
type Step = Int where 0 <= it <= 16
type Steps = Int where 0 <= it <= 2

fn on_grid(drawn: [(Step, Steps, u8)]) -> List<Area> {
  drawn.map(((at, size, filler)) => area(64 * at, 64 * (at + size), filler))
}

test "a fresh image becomes what `create` makes of all the areas but those that are replaced" (
  drawn: List<(Step, Steps, u8)>,
  old_count: Steps,
) {
  areas = on_grid(drawn.first_items(5))
  game = cartridge_with([]).game
  old_areas = areas.first_items(old_count)
  new_areas = areas[old_areas.size..]
  before = Cartridge.new(game, 256, old_areas) catch _ { return }
  _ = Cartridge.new(game, 256, new_areas) catch _ {
    expect declare(before, new_areas) fails :invalid(_)
    return
  }

  kept = old_areas.filter(had => {
    not new_areas.any(new => new.span == had.span and new.filler != had.filler)
  })

  created = Cartridge.new(game, 256, (kept + new_areas).reversed()) catch _ {
    expect declare(before, new_areas) fails :overlaps(_)
    return
  }

  expect declare(before, new_areas).encode() == created.encode()
}

test "whichever filler bytes were wrong at first, one declaration can put them all right" (
  bytes: [(u8, u8); 4],
) {
  right = List.filled_by(4, i => area(200 * i, 200 * i + 200, bytes[i].0))
  guessed = List.filled_by(3, i => Area { ..right[i], filler: bytes[i].1 })
  wanted = cartridge_with(right)
  before = Cartridge.new(wanted.game, 256, guessed)
  expect declare(before, right.filter(new => not guessed.has(new))).encode() == wanted.encode()
}

test "an area may touch an edit or a hook, but can't share a byte with one" {
  // It makes no difference that these write the new area's filler byte.
  clean = cartridge_with([area(256, 512)])
  before = with_added(clean, "addon ann 1\n{each("edit", "hook old")} 8\nff ff ff ff")
  for start in 0..16 {
    for end in start + 1..=16 {
      areas = [area(start, end), area(900, 1000)]
      if start < 12 and end > 8 {
        expect declare(before, areas) fails :covers(_)
      } else {
        expect patch.remove(declare(before, areas), "ann") == declare(clean, areas)
      }
    }
  }
}

test "each hook that an area would cover is listed, even if it's damaged" {
  var before = with_chain()
  before.write(8, each("CCCC", "????"))
  expect covered_by(cartridge_with([area(0, 9), area(11, 20)]), survey.of(before))
    == ["ann", "bob", "cat"].map(owner => {
      Covered { area: span_of(0, 9), owner, kind: :hook, site: span_of(8, 12) }
    })

  expect declare(before, [area(11, 20)]) fails :covers(_)
}

test "another byte only replaces an area with the very same start and end" {
  before = cartridge_with([area(100, 200), area(200, 300)])
  (start, end) = each((100, 199), (101, 200), (99, 200), (100, 300))
  expect declare(before, [area(start, end, 0)]) fails :overlaps(_)
}

test "each add-on in an area that would be replaced is listed once, even if it's damaged" {
  var before = cartridge_with([area(0, 256), area(256, 512), area(512, 768)])
  before = with_added(before, "addon ann 1\npiece p bank 1\n01\npiece q bank 1\n02")
  before = with_added(before, "addon bob 1\npiece p bank 1\n01\npiece q bank 2\n02")
  before.write(each(256, 281), "?")
  expect declare(before, [area(0, 256, 0), area(256, 512, 0)]) fails :in_use([
    Tenant { area: Span { start: 256, end: 512 }, owner: "ann" },
    Tenant { area: Span { start: 256, end: 512 }, owner: "bob" },
  ])
}

fn owners_in(current: Cartridge) -> List<Name> { survey.of(current).by_owner().keys() }

test "a valid tag in a new area is real, and one from another address is only data" {
  var before = with_added(cartridge_with([area(256, 512)]), "addon ann 1\nedit 8\nea")
  before.write(600, tagged(600, "hello") + tagged(0, "hello"))
  after = declare(before, [area(600, 656)])
  expect owners_in(after) == ["ann", "a"] and survey.of(after).untagged == [span_of(628, 656)]
}

test "a game that came with a chain in it can be declared a part at a time" {
  // The cut falls between two of the chain's tags.
  cut = each(305, 354)
  parts = [area(256, cut), area(cut, 512)]
  first = each(0, 1)
  before = Cartridge.new(with_chain().game, 256, [parts[first]])
  expect declare(before, [parts[1 - first]]) == Cartridge.new(with_chain().game, 256, parts)
}

test "a new area may have the tags that an add-on lacks, even if they show more damage" {
  parts = [area(256, 512), area(512, 768)]
  var patched =
    with_added(cartridge_with(parts), "addon ann 1\npiece p bank 1\n01\npiece q bank 2\n02")
  patched.write(537, [each(2, 3)])
  expect declare(Cartridge.new(patched.game, 256, parts[..1]), parts[1..]) == patched
}

// The game has this add-on's tags at 600, where they aren't declared. Its filler is 256..512.
fn with_leftovers_of(text: Str) -> Cartridge {
  var game = with_added(cartridge_with([area(600, 700)]), text).game
  game[256..512].fill(0xff)
  Cartridge.new(game, 256, [area(256, 512)])
}

test "old tags can't damage an add-on by its name, its edit or its place in a chain" {
  leftover =
    each("addon ann 1\npiece p\n00", "addon bob 1\nedit 8\nea", "addon bob 1\nhook old 20\nea")
  before = with_added(with_leftovers_of(leftover), "addon ann 1\nedit 8\nea\nhook old 20\nea")
  expect declare(before, [area(600, 700)]) fails :would_damage([Damage { owner: "ann", .. }, ..])

  // Other damage is no excuse, since force can still undo ann.
  var overwritten = copy before
  overwritten.write(8, "?")
  expect declare(overwritten, [area(600, 700)]) fails :would_damage(_)

  // Without ann, they harm nobody.
  expect owners_in(declare(patch.remove(before, "ann"), [area(600, 700)])).size == 1
}

test "the right byte brings in an area's tags, unless they'd damage an add-on" {
  leftovers = with_leftovers_of("addon bob 1\nedit 8\nea")
  mistaken = declare(leftovers, [area(600, 700, 0)])
  expect owners_in(mistaken).is_empty()
  expect owners_in(declare(mistaken, [area(600, 700)])) == ["bob"]
  expect declare(with_added(mistaken, "addon ann 1\nedit 8\nea"), [
    area(600, 700),
  ]) fails :would_damage(_)
}

test "an old hook can't break a chain, even if the hooks in it would stay undamaged" {
  // Removing ann would write to bob's copy, and leave ann's bytes in the game.
  var before = cartridge_with([area(256, 512)])
  add_hook(edit before, 256, "ann", 0, 8, "AAAA")
  add_hook(edit before, 600, "bob", 1, 8, "BBBB")
  before.write(8, "AAAA")
  expect declare(before, [area(600, 700)]) fails :would_damage([
    Damage { owner: "bob", kind: :hook_overwritten(_) },
  ])
}

test "damage that the image already has doesn't stop a declaration" {
  var before = with_chain()
  before.write(each(8, 305, 348, 402), "?")
  before.write(600, tagged(each(0, 600), "hello"))
  expect declare(before, [area(600, 700)]).game == before.game
}
