// Rules 1, 5 and 6 of NOTES.md, over any history of other add-ons. The program never runs this.
part of patch

// What the commands can do to an image. An upgrade is proved to be a removal and then an install.
pub type Change = install(AddOn) | remove(Text) | force_remove(Text)

// Whether it's about some other add-on, and is one that the command line could ask for.
spec fn Change.spares(self, name: Str) -> Bool {
  match self {
    :install(other) => other.is_well_formed() and other.name != name
    :remove(other) | :force_remove(other) => other != name
  }
}

// The images on the way, from the install to the removal.
pub data History { installed: Installed, later: Cartridge, restored: Cartridge? }

// Installs an add-on, tries any changes to other add-ons, and removes the first one again.
pub fn outlast(original: Cartridge, new: AddOn, changes: [Change]) -> History fails CannotInstall {
  proved require new.is_well_formed() and every change in changes { change.spares(new.name) }

  // Its pieces and its edits are still there, and all of its tags are still found.
  claim if succeeds { has_add_on(result.later, new, result.installed.pieces) }
  claim if succeeds { keeps(new.name, result.installed, original, result.later) }

  // The removal gives back every byte that the install changed, and changes no other add-on's.
  claim if succeeds and result.restored is some(restored) {
    changes_only(original, result.installed.cartridge, result.installed.allocations)
      and gives_back(result.installed.allocations, original, result.later, restored)
  }

  // It's only refused if it would complete a false tag.
  claim if succeeds and result.restored is none { would_complete_tag(result.later, new.name) }

  installed = install(original, new)
  var later = copy installed.cartridge
  for change in changes {
    invariant keeps(new.name, installed, original, later)

    match change {
      :install(other) => {
        added = install(later, other) catch _ { continue }
        proof outlasts_install(new.name, installed, original, later, other.name, added)
        later = added.cartridge
      }
      :remove(other) => {
        removed = remove(later, other) catch _ { continue }
        proof outlasts_removal(new.name, installed, original, later, other, removed)
        later = removed
      }
      :force_remove(other) => {
        removed = remove_remains(later, other) catch _ { continue }
        proof outlasts_removal(new.name, installed, original, later, other, removed.cartridge)
        later = removed.cartridge
      }
    }
  }

  proof still_has_add_on(new, installed, later)
  proof can_be_undone(new.name, installed.allocations, original, later)
  restored = some(remove(later, new.name)) catch _ { none }
  History { installed, later, restored }
}

// Whether the add-on is still installed, and none of its bytes has changed since.
spec fn keeps(name: Str, installed: Installed, original: Cartridge, current: Cartridge) -> Bool {
  is_installed(name, installed.allocations, original, current)
    and installed.cartridge.has_layout_of(current)
    and leaves_alone(installed.cartridge, current, installed.allocations)
}

proof fn outlasts_install(
  name: Str,
  installed: Installed,
  original: Cartridge,
  before: Cartridge,
  other: Str,
  added: Installed,
) {
  spec after = added.cartridge
  spec found = survey.of(after).allocations

  require keeps(name, installed, original, before), other != name
  require is_installed(other, added.allocations, before, after)
  require changes_only(before, after, added.allocations)
  require all_but(other, found) == survey.of(before).allocations

  claim keeps(name, installed, original, after)

  permutation_has_same_items(all_of(other, found), added.allocations)
  prove every allocation in installed.allocations { all_but(other, found).has(allocation) }
  prove every allocation in installed.allocations {
    every theirs in added.allocations { allocation.shares_no_byte_with(theirs) }
  }

  prove leaves_alone(before, after, installed.allocations)
  prove every allocation in installed.allocations { remembers(allocation, original, after) } by {
    restore.still_remembers(allocation, original, before, after)
  }

  prove every theirs in all_but(name, found) {
    added.allocations.has(theirs) or all_but(name, survey.of(before).allocations).has(theirs)
  }
}

// Each piece and each edit is in bytes that one of the add-on's tags owns.
proof fn still_has_add_on(new: AddOn, installed: Installed, later: Cartridge) {
  spec written = installed.allocations

  require are_places_for(new, installed.pieces, later.bank_size)
  require has_add_on(installed.cartridge, new, installed.pieces)
  require written.size == new.pieces.size + new.edits.size
  require every i, allocation in written {
    is_tag_for(allocation, new, i, installed.pieces) and allocation.belongs_in(later)
  }

  require installed.cartridge.has_layout_of(later),
    leaves_alone(installed.cartridge, later, written)

  claim has_add_on(later, new, installed.pieces)
}

proof fn outlasts_removal(
  name: Str,
  installed: Installed,
  original: Cartridge,
  before: Cartridge,
  other: Str,
  after: Cartridge,
) {
  require keeps(name, installed, original, before), other != name
  require changes_only(before, after, survey.of(before).owned_by(other))
  require survey.of(after).allocations == all_but(other, survey.of(before).allocations)
  claim keeps(name, installed, original, after)

  is_left_by_all_but(name, other, survey.of(before).allocations)
  prove every theirs in survey.of(before).owned_by(other) {
    all_but(name, survey.of(before).allocations).has(theirs)
  }

  prove leaves_alone(before, after, installed.allocations)
  prove every allocation in installed.allocations { remembers(allocation, original, after) } by {
    restore.still_remembers(allocation, original, before, after)
  }
}

proof fn is_left_by_all_but(name: Str, other: Str, found: [Allocation]) {
  require other != name
  claim all_of(name, all_but(other, found)) == all_of(name, found)
}
