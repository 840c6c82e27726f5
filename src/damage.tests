import ./patch
import ./samples { area, cartridge_with, span_of, tagged, with_added, with_chain }
import ./survey

// The edit's tag is at 100..131, and its body at 131..133. The piece's are at 133..156..159.
fn installed() -> Cartridge {
  with_added(cartridge_with([area(100, 256)]), "addon a 1\npiece p\n010203\nedit 8\neaea")
}

fn kinds_in(cartridge: Cartridge) -> List<Kind> {
  in_all(cartridge, survey.of(cartridge)).map(found => found.kind)
}

test "a change to any byte of an add-on is noticed, and no other change is" {
  intact = installed()
  for at in 0..1024 {
    var changed = copy intact
    changed.write(at, [intact.game[at] ^ 1])
    expected: List<Kind> = match at {
      8..=9 => [:edit_overwritten(span_of(8, 10))]
      100..=130 | 133..=155 => [:tags_lost]
      131..=132 => [:original_lost(span_of(8, 10))]
      156..=158 => [:piece_changed(span_of(156, 159))]
      else => []
    }

    expect kinds_in(changed) == expected
  }
}

test "tags from another copy of an add-on don't make up for a lost one" {
  var changed = installed()
  changed.write(133, tagged(133, [1, 2, 3]))
  expect kinds_in(changed) == [:tags_lost]
}

test "two tags with the same number don't make up for a lost one" {
  var changed = installed()
  piece = survey.of(changed).allocations[1].tag
  changed.write(133, tag.Tag { ..piece, number: each(1, 2) }.encode(133))
  expect kinds_in(changed) == [:tags_lost]
}

test "whichever byte of an add-on is overwritten, forcing it out spares its neighbor" {
  both = with_added(installed(), "addon b 1\npiece p\n0405\nedit 10\neb")
  for at in 0..159 {
    if at == 10 { continue }  // This byte is the neighbor's.
    var changed = copy both
    changed.write(at, [both.game[at] ^ 1])
    forced = patch.remove_remains(changed, "a").cartridge
    expect forced.game[10] == 0xeb and forced.game[159..] == both.game[159..]

    restored = patch.remove(forced, "b")
    expect restored.game[10] == 10 and restored.game[159..256].all(byte => byte == 0xff)
  }
}

fn damage_in(image: Cartridge) -> List<Text> {
  in_all(image, survey.of(image)).map(found => "{found}")
}

test "a change to a chain is put down to the add-ons whose bytes it has changed" {
  site = "at 0x000008..0x00000c"
  names = ["ann", "bob", "cat"]
  overwritten = names.map(name => "something has overwritten the hook that {name} made {site}")
  lost = names.map(name => {
    "the bytes that {name} replaced {site} are lost from the copy for its hook"
  })

  then_changed = names.map(name => {
    "something has overwritten the `then` bytes of the hook that {name} made {site}"
  })

  for at in 0..1024 {
    var changed = with_chain()
    changed.write(at, [changed.game[at] ^ 1])
    expected: List<Text> = match at {
      8..=11 => [overwritten[2]]
      295..=302 => [lost[0]]
      303..=304 => [then_changed[0]]
      305..=343 => [overwritten[0]]  // This is bob's only tag, so the chain seems to skip it.
      344..=347 => [lost[1]]
      348..=351 => [overwritten[0], lost[1]]
      352..=353 => [then_changed[1]]
      354..=392 => [overwritten[1]]
      393..=396 => [lost[2]]
      397..=400 => [overwritten[1], lost[2]]
      401..=402 => [then_changed[2]]
      else => []
    }

    expect damage_in(changed) == expected
  }
}

test "filler doesn't pass for a seal and what it seals" {
  var image = cartridge_with([area(256, 512)])
  samples.add_hook(edit image, 256, "ann", 0, 0, "AAAA")
  image.fill(span_of(295, 303), each(0, 0xff))
  expect kinds_in(image) == [:copy_lost(span_of(0, 4))]
}

type Author = ann | bob | cat
type Start = Int where 0 <= it <= 24
type Length = Int where 1 <= it <= 8
data Made { author: Author, start: Start, length: Length }

fn Made.clashes_with(self, other: Made) -> Bool {
  @author != other.author
    and any at in @start..@start + @length { other.start <= at < other.start + other.length }
}

// An image that no run of installs need lead to. Each add-on is whole, and its checksums match.
fn with_edits(edits: [Made]) -> Cartridge {
  var image = cartridge_with([area(256, 1024)])
  for i, made in edits {
    replaced = List.filled(made.length, u8(0xee))
    written = image.game[made.start..made.start + made.length]
    marker = tag.Tag {
      owner: made.author.name,
      version: 1,
      number: u16(edits[..i].count(other => other.author == made.author)),
      count: u16(edits.count(other => other.author == made.author)),
      filler: 0xff,
      length: u16(made.length),
      body_crc: tag.checksum(replaced),
      site: tag.Site { start: made.start, written_crc: tag.checksum(written) },
    }

    at = 256 + 64 * i
    image.write(at, marker.encode(at) + replaced)
  }

  image
}

test "an add-on is in conflict, and needs force, just if another edits one of its bytes" (
  drawn: List<Made>,
) {
  edits = drawn.first_items(12)
  image = with_edits(edits)
  listed = in_all(image, survey.of(image))
  for author in Set.of(edits.map(made => made.author)) {
    clashes = edits.any(made => {
      made.author == author and edits.any(other => made.clashes_with(other))
    })

    expect listed.any(found => found.owner == author.name) == clashes
    if clashes {
      expect patch.remove(image, author.name) fails :damaged(_)
    } else {
      expect patch.remove(image, author.name) != image
    }
  }
}

type Near = Int where 0 <= it <= 4
type Short = Int where 1 <= it <= 2
type Rank = Int where 0 <= it <= 3
data Hooked { start: Near, length: Short, rank: Rank }

test "a hook is in conflict just if it overlaps something outside its chain, or shares its place" (
  drawn_edits: List<Made>,
  drawn_hooks: List<Hooked>,
) {
  edits = drawn_edits.first_items(4)
  hooks = drawn_hooks.first_items(8)
  var image = with_edits(edits)
  for i, hook in hooks {
    bytes = copy image.game[hook.start..hook.start + hook.length]
    samples.add_hook(edit image, 512 + 64 * i, "h{i}", u32(hook.rank), hook.start, bytes)
  }

  listed = in_all(image, survey.of(image))
  for i, hook in hooks {
    clashes = any at in hook.start..hook.start + hook.length {
      edits.any(made => made.start <= at < made.start + made.length) or any j, other in hooks {
        is_chained = other.start == hook.start and other.length == hook.length
        j != i
          and other.start <= at < other.start + other.length
          and (not is_chained or other.rank == hook.rank)
      }
    }

    expect listed.any(found => found.owner == "h{i}") == clashes
    if clashes { expect patch.remove(image, "h{i}") fails :damaged(_) }
  }

  for made in edits {
    is_hooked = any at in made.start..made.start + made.length {
      hooks.any(hook => hook.start <= at < hook.start + hook.length)
    }

    if is_hooked {
      expect patch.remove(image, made.author.name) fails :damaged(_)
    }
  }
}

test "a message about an overlap says which is the hook" {
  var image = with_edits([Made { author: :ann, start: 8, length: 2 }])
  samples.add_hook(edit image, 512, "bob", 0, 9, [9])
  expect damage_in(image) == [
    "the edit that ann made at 0x000008..0x00000a overlaps the hook that bob made at 0x000009..0x00000a",
    "the hook that bob made at 0x000009..0x00000a overlaps the edit that ann made at 0x000008..0x00000a",
  ]
}
