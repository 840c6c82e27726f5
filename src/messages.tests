import ./cartridge { Cartridge }
import ./declaration
import ./samples { area, cartridge_with }

type Length = Int where 1 <= it <= 8

// One piece or edit, and which of its parts something has written over.
data PartHits { length: Length, hits_tag: Bool, hits_body: Bool, hits_site: Bool }

const copy_hint = "\n  that may leave an edit in the game, so keep a copy of the image"

fn flip(edit image: Cartridge, at: Address) { image.write(at, [image.game[at] ^ 1]) }

// The longest record is placed first, so the tags aren't in the order of their edits.
test "each edit that force leaves in the game is warned of, and no other is" (
  parts: [PartHits; 4],
) {
  var text = "addon a 1\npiece p\n{"60".repeat(parts[0].length)}\n"
  for i in 1..4 { text.add("edit {10 * i}\n{"ea".repeat(parts[i].length)}\n") }
  new = add_on.parse(text)
  clean = cartridge_with([area(256, 512)])
  installed = patch.install(clean, new)

  var damaged = copy installed.cartridge
  for i, allocation in installed.allocations {
    if parts[i].hits_tag { flip(edit damaged, allocation.span.start) }
    if parts[i].hits_body { flip(edit damaged, allocation.span.end - 1) }
    if parts[i].hits_site and i > 0 { flip(edit damaged, 10 * i) }
  }

  if parts.all(part => part.hits_tag) {
    expect patch.remove_remains(damaged, "a") fails :not_installed
    return
  }

  // The warnings are worked out from what's left in the game, and not from the list of damage.
  forced = patch.remove_remains(damaged, "a")
  not_undone = "wasn't undone, so the game may still use the freed space"
  var warnings = ""
  for i, part in new.parts {
    :change(change) = part else continue
    site = change.site()
    if forced.cartridge.bytes_in(site) != clean.bytes_in(site) and not parts[i].hits_tag {
      warnings.add("  its edit at {site} {not_undone}\n")
    }
  }

  lacks_tag = parts.any(part => part.hits_tag)
  if lacks_tag {
    warnings.add("  any edit whose tag is missing {not_undone}\n")
  }

  expect warnings.is_empty() == (forced.cartridge == clean)

  listed = forced.damage.map(found => "  even though {found}\n").join("")
  expect removed("a", forced.damage) == "removed a\n{listed}{warnings}"

  // Each refusal that advises force says so beforehand.
  _ = patch.remove(damaged, "a") catch e {
    expect cannot_remove("a", e).ends_with(copy_hint) == not warnings.is_empty()
  }

  _ = patch.upgrade(damaged, new) catch e {
    expect cannot_install(new, e).ends_with(copy_hint) == not warnings.is_empty()
  }

  other = add_on.parse("addon b 1\npiece p\n00")
  _ = patch.install(damaged, other) catch e {
    expect cannot_install(other, e).ends_with(copy_hint) == lacks_tag
  }
}

// What's said of each refusal to remove or upgrade one of these add-ons, or to install another.
fn refusals_in(image: Cartridge, installed: [AddOn]) -> List<Text> {
  var said = List<Text>()
  for new in installed {
    _ = patch.remove(image, new.name) catch e { said.push(cannot_remove(new.name, e)) }
    _ = patch.upgrade(image, new) catch e { said.push(cannot_install(new, e)) }
  }

  other = add_on.parse("addon c 1\npiece p\n00")
  _ = patch.install(image, other) catch e { said.push(cannot_install(other, e)) }
  said
}

test "force is never advised for missing tags before declare is, which finds any that are whole" (
  is_declared: [Bool; 3],
  damaged_at: List<u16>,
) {
  areas = List.filled_by(3, i => area(256 + 256 * i, 512 + 256 * i))
  installed = [
    add_on.parse("addon a 1\npiece p bank 1\n01\npiece q bank 2\n02\nedit 8\nea"),
    add_on.parse("addon b 1\npiece p bank 2\n03\nhook old 20 bank 3\nea"),
  ]
  var whole = cartridge_with(areas)
  for new in installed { whole = patch.install(whole, new).cartridge }
  for at in damaged_at.first_items(2) { flip(edit whole, at % 1024) }

  declared = areas.filter(part => is_declared[part.span.start / 256 - 1])
  image = Cartridge.new(whole.game, 256, declared)
  advice = "its other tags may be in filler that isn't declared yet, so try `declare` first"
  for refusal in refusals_in(image, installed) {
    lacks_tags = refusal.contains("are missing")
    expect refusal.count(advice) == if lacks_tags { 1 } else { 0 }
    expect refusal.contains("\n  {advice}\n  `remove --force`") == lacks_tags
  }

  if damaged_at.is_empty() {
    mended = declaration.declare(image, areas.filter(part => not declared.has(part)))
    expect refusals_in(mended, installed).is_empty()
  }
}

test "a warning about a hook calls it one" {
  var image = samples.with_chain()
  flip(edit image, 299)
  lost = "the bytes that ann replaced at 0x000008..0x00000c are lost from the copy for its hook"
  forced = patch.remove_remains(image, "ann")
  expect removed("ann", forced.damage) == """
    removed ann
      even though {lost}
      its hook at 0x000008..0x00000c wasn't undone, so the game may still use the freed space

    """

  expect cannot_remove("ann", :damaged(forced.damage))
    .ends_with("\n  that may leave a hook in the game, so keep a copy of the image")
}

test "the hooks and edits that force leaves are warned of together, in order of address" {
  text = "addon a 1\nhook g 10\nea\nedit 20\nea\nhook h 30\nea"
  installed = patch.install(cartridge_with([area(256, 512)]), add_on.parse(text))
  var damaged = copy installed.cartridge
  for kept in installed.contents { flip(edit damaged, kept.start) }

  forced = patch.remove_remains(damaged, "a")
  warnings = removed("a", forced.damage).lines().filter(line => line.contains("wasn't undone"))
  expect warnings.map(line => line.first_bytes(22))
    == ["  its hook at 0x00000a", "  its edit at 0x000014", "  its hook at 0x00001e"]
  expect cannot_remove("a", :damaged(forced.damage)).contains("may leave an edit or a hook in")
}

// Which parts of one add-on's hook something has written over.
data Hits { tag: Bool, seal: Bool, replaced: Bool, then: Bool }

test "however a chain is damaged, forcing it all out restores the game, or says that it hasn't" (
  hits: [Hits; 3],
  hits_game: Bool,
) {
  clean = cartridge_with([area(256, 768)])
  names = ["ann", "bob", "cat"]
  var image = copy clean, copies = List<Span>()
  for name in names {
    text = "addon {name} 1\npiece p\n60\nhook old 8 then 6b\n\"{name}!\""
    installed = patch.install(image, add_on.parse(text))
    image = installed.cartridge
    copies.push(installed.contents[1])
  }

  if hits_game { flip(edit image, 8) }
  for i, kept in copies {
    if hits[i].tag { flip(edit image, kept.start - 43) }
    if hits[i].seal { flip(edit image, kept.start - 1) }
    if hits[i].replaced { flip(edit image, kept.start) }
    if hits[i].then { flip(edit image, kept.end - 1) }
  }

  (first, step) = (each(0..3), each(1, 2))
  var said = ""
  for turn in 0..3 {
    i = (first + turn * step) % 3
    forced = patch.remove_remains(image, names[i])
    report = removed(names[i], forced.damage)
    expect report.contains("`then` bytes") == (hits[i].then and not hits[i].tag)
    said.add(report)
    image = forced.cartridge
  }

  // Only the oldest copy has the game's own bytes.
  is_restored = image.game[..256] == clean.game[..256]
  expect is_restored == not (hits[0].tag or hits[0].seal or hits[0].replaced)
  expect is_restored or said.contains("wasn't undone")
}
