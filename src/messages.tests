import ./cartridge { Cartridge }
import ./samples { area, cartridge_with }

type Length = Int where 1 <= it <= 8

// One piece or edit, and which of its parts something has written over.
data Part { length: Length, hits_tag: Bool, hits_body: Bool, hits_site: Bool }

const copy_hint = "\n  that may leave an edit in the game, so keep a copy of the image"

fn flip(edit image: Cartridge, at: Address) { image.write(at, [image.game[at] ^ 1]) }

// The longest record is placed first, so the tags aren't in the order of their edits.
test "each edit that force leaves in the game is warned of, and no other is" (parts: [Part; 4]) {
  var text = "addon a 1\npiece p\n{"60".repeat(parts[0].length)}\n"
  for i in 1..4 { text.add("edit {10 * i}\n{"ea".repeat(parts[i].length)}\n") }
  new = add_on.parse(text)
  clean = cartridge_with([area(256, 512)])
  installed = patch.install(clean, new)

  var damaged = copy installed.cartridge
  for i, allocation in installed.allocations {
    if parts[i].hits_tag { flip(edit damaged, allocation.span.start) }
    if parts[i].hits_body { flip(edit damaged, allocation.span.end - 1) }
    if parts[i].hits_site and i > 0 { flip(edit damaged, 10 * i) }
  }

  if parts.all(part => part.hits_tag) {
    expect patch.remove_remains(damaged, "a") fails :not_installed
    return
  }

  // The warnings are worked out from what's left in the game, and not from the list of damage.
  forced = patch.remove_remains(damaged, "a")
  not_undone = "wasn't undone, so the game may still use the freed space"
  var warnings = ""
  for i, change in new.edits {
    site = change.site()
    if forced.cartridge.bytes_in(site) != clean.bytes_in(site) and not parts[i + 1].hits_tag {
      warnings.add("  its edit at {site} {not_undone}\n")
    }
  }

  lacks_tag = parts.any(part => part.hits_tag)
  if lacks_tag {
    warnings.add("  any edit whose tag is missing {not_undone}\n")
  }

  expect warnings.is_empty() == (forced.cartridge == clean)

  listed = forced.damage.map(found => "  even though {found}\n").join("")
  expect removed("a", forced.damage) == "removed a\n{listed}{warnings}"

  // Each refusal that advises force says so beforehand.
  _ = patch.remove(damaged, "a") catch e {
    expect cannot_remove("a", e).ends_with(copy_hint) == not warnings.is_empty()
  }

  _ = patch.upgrade(damaged, new) catch e {
    expect cannot_install(new, e).ends_with(copy_hint) == not warnings.is_empty()
  }

  other = add_on.parse("addon b 1\npiece p\n00")
  _ = patch.install(damaged, other) catch e {
    expect cannot_install(other, e).ends_with(copy_hint) == lacks_tag
  }
}

test "a warning about a hook calls it one" {
  var image = samples.with_chain()
  flip(edit image, 299)
  lost = "the bytes that ann replaced at 0x000008..0x00000c are lost from the copy for its hook"
  forced = patch.remove_remains(image, "ann")
  expect removed("ann", forced.damage) == """
    removed ann
      even though {lost}
      its hook at 0x000008..0x00000c wasn't undone, so the game may still use the freed space

    """

  expect cannot_remove("ann", :damaged(forced.damage))
    .ends_with("\n  that may leave a hook in the game, so keep a copy of the image")
}
