import ./patch
import ./samples { area, cartridge_with, span_of, tagged, with_added, with_chain }
import ./survey

// The edit's tag is at 100..131, and its body at 131..133. The piece's are at 133..156..159.
fn installed() -> Cartridge {
  with_added(cartridge_with([area(100, 256)]), "addon a 1\npiece p\n010203\nedit 8\neaea")
}

fn kinds_in(cartridge: Cartridge) -> List<Kind> {
  in_all(cartridge, survey.of(cartridge)).map(found => found.kind)
}

test "a change to any byte of an add-on is noticed, and no other change is" {
  intact = installed()
  for at in 0..1024 {
    var changed = copy intact
    changed.write(at, [intact.game[at] ^ 1])
    expected: List<Kind> = match at {
      8..=9 => [:edit_overwritten(span_of(8, 10))]
      100..=130 | 133..=155 => [:tags_lost]
      131..=132 => [:original_lost(span_of(8, 10))]
      156..=158 => [:piece_changed(span_of(156, 159))]
      else => []
    }

    expect kinds_in(changed) == expected
  }
}

test "tags from another copy of an add-on don't make up for a lost one" {
  var changed = installed()
  changed.write(133, tagged(133, [1, 2, 3]))
  expect kinds_in(changed) == [:tags_lost]
}

test "two tags with the same number don't make up for a lost one" {
  var changed = installed()
  piece = survey.of(changed).allocations[1].tag
  changed.write(133, tag.Tag { ..piece, number: each(1, 2) }.encode(133))
  expect kinds_in(changed) == [:tags_lost]
}

test "whichever byte of an add-on is overwritten, forcing it out spares its neighbor" {
  both = with_added(installed(), "addon b 1\npiece p\n0405\nedit 10\neb")
  for at in 0..159 {
    if at == 10 { continue }  // This byte is the neighbor's.
    var changed = copy both
    changed.write(at, [both.game[at] ^ 1])
    forced = patch.remove_remains(changed, "a").cartridge
    expect forced.game[10] == 0xeb and forced.game[159..] == both.game[159..]

    restored = patch.remove(forced, "b")
    expect restored.game[10] == 10 and restored.game[159..256].all(byte => byte == 0xff)
  }
}

fn damage_in(image: Cartridge) -> List<Text> {
  in_all(image, survey.of(image)).map(found => "{found}")
}

test "a change to a chain is put down to the add-ons whose bytes it has changed" {
  site = "at 0x000008..0x00000c"
  names = ["ann", "bob", "cat"]
  overwritten = names.map(name => "something has overwritten the hook that {name} made {site}")
  lost = names.map(name => {
    "the bytes that {name} replaced {site} are lost from the copy for its hook"
  })

  then_changed = names.map(name => {
    "something has overwritten the `then` bytes of the hook that {name} made {site}"
  })

  for at in 0..1024 {
    var changed = with_chain()
    changed.write(at, [changed.game[at] ^ 1])
    expected: List<Text> = match at {
      8..=11 => [overwritten[2]]
      295..=302 => [lost[0]]
      303..=304 => [then_changed[0]]
      305..=343 => [overwritten[0]]  // This is bob's only tag, so the chain seems to skip it.
      344..=347 => [lost[1]]
      348..=351 => [overwritten[0], lost[1]]
      352..=353 => [then_changed[1]]
      354..=392 => [overwritten[1]]
      393..=396 => [lost[2]]
      397..=400 => [overwritten[1], lost[2]]
      401..=402 => [then_changed[2]]
      else => []
    }

    expect damage_in(changed) == expected
  }
}

test "filler doesn't pass for a seal and what it seals" {
  var image = cartridge_with([area(256, 512)])
  samples.add_hook(edit image, 256, "ann", 0, 0, "AAAA")
  image.fill(span_of(295, 303), each(0, 0xff))
  expect kinds_in(image) == [:copy_lost(span_of(0, 4))]
}
