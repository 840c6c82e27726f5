// Rules 1, 5 and 6 of NOTES.md, over any history of other add-ons. The program never runs this.
part of patch

// What the commands can do to an image.
pub type Operation = install(AddOn) | upgrade(AddOn) | remove(Text) | force_remove(Text)

fn Operation.name(self) -> Str {
  match self {
    :install(new) | :upgrade(new) => new.name
    :remove(name) | :force_remove(name) => name
  }
}

// Whether it's one that the command line could ask for.
spec fn Operation.is_well_formed(self) -> Bool {
  if self is :install(new) | :upgrade(new) { new.is_well_formed() } else { true }
}

// What an operation did: a removal, an install, both in that order, or nothing if it was refused.
data Outcome { removed: Cartridge? = none, added: Installed? = none }

fn attempt(before: Cartridge, operation: Operation) -> Outcome {
  proved require operation.is_well_formed()
  claim if result.removed is some(removed) { is_removal(operation.name(), before, removed) }
  claim if result.added is some(added) {
    is_addition(operation.name(), added.allocations, result.removed else before, added.cartridge)
  }

  match operation {
    :install(new) => Outcome { added: install(before, new) }
    :upgrade(new) => Outcome { removed: remove(before, new.name), added: upgrade(before, new) }
    :remove(name) => Outcome { removed: remove(before, name) }
    :force_remove(name) => Outcome { removed: remove_remains(before, name).cartridge }
  } catch _ {
    Outcome {}
  }
}

spec fn has_any_hook(new: AddOn) -> Bool {
  any part in new.parts { part is :change(change) and change.hook is not none }
}

// Whether each byte of the add-on is as it was before its install, and no other byte has changed.
spec fn gives_back(
  written: [Allocation],
  original: Cartridge,
  current: Cartridge,
  restored: Cartridge,
) -> Bool {
  current.has_layout_of(original)
    and restored.has_layout_of(original)
    and every at in 0..original.game.size {
      is_owned = any allocation in written { allocation.owns(at) }
      restored.game[at] == if is_owned { original.game[at] } else { current.game[at] }
    }
}

// The images on the way, from the install to the removal.
pub data History { installed: Installed, later: Cartridge, restored: Cartridge? }

// Installs an add-on, tries any operations on other add-ons, and removes the first one again.
pub fn outlast(original: Cartridge, new: AddOn, operations: [Operation]) -> History
    fails CannotInstall {
  proved require new.is_well_formed() and every operation in operations {
    operation.is_well_formed() and operation.name() != new.name
  }

  // Its pieces, its edits and its `then` bytes are still there, and all of its tags are still
  // found.
  claim if succeeds { has_add_on(result.later, new, result.installed.contents) }

  claim if succeeds { keeps(new.name, result.installed, original, result.later) }

  // If nothing was amiss to begin with, its hooks' bytes are still where they belong.
  claim if succeeds and are_tidy(tags_in(original), original) {
    has_hooks(result.later, new, result.installed, tags_in(result.later))
  }

  // If it has no hook, the removal gives back every byte that the install changed, and changes no
  // other add-on's.
  claim if succeeds and not has_any_hook(new) and result.restored is some(restored) {
    changes_only(original, result.installed.cartridge, result.installed.allocations, [])
      and gives_back(result.installed.allocations, original, result.later, restored)
  }

  // It's only refused if it would complete an accidental tag.
  claim if succeeds and not has_any_hook(new) and result.restored is none {
    would_complete_tag(result.later, new.name)
  }

  installed = install(original, new)
  var later = copy installed.cartridge
  spec was_tidy = are_tidy(tags_in(original), original)
  prove if was_tidy { keeps_hooks(new, installed, later) } by {
    begins_with_hooks(new, installed, original)
  }

  for operation in operations {
    invariant keeps(new.name, installed, original, later)
    invariant if was_tidy { keeps_hooks(new, installed, later) }

    outcome = attempt(later, operation)
    if outcome.removed is some(removed) {
      proof outlasts_removal(new.name, installed, original, later, operation.name(), removed)
      prove if was_tidy { keeps_hooks(new, installed, removed) } by {
        removal_is_tidy(operation.name(), later, removed)
        hooks_outlast(new, installed, original, later, operation.name(), [], removed)
      }

      later = removed
    }

    if outcome.added is some(added) {
      proof outlasts_install(new.name, installed, original, later, operation.name(), added)
      prove if was_tidy { keeps_hooks(new, installed, added.cartridge) } by {
        addition_is_tidy(operation.name(), added.allocations, later, added.cartridge)
        hooks_outlast(
          new,
          installed,
          original,
          later,
          operation.name(),
          added.allocations,
          added.cartridge,
        )
      }

      later = added.cartridge
    }
  }

  prove if not has_any_hook(new) {
    every allocation in installed.allocations { not allocation.is_hook() }
  }

  proof still_has_add_on(new, installed, later)
  proof can_be_undone(new.name, installed.allocations, original, later)
  restored = some(remove(later, new.name)) catch _ { none }
  History { installed, later, restored }
}

// Whether the add-on is still installed, and none of its bytes has changed since.
spec fn keeps(name: Str, installed: Installed, original: Cartridge, current: Cartridge) -> Bool {
  is_installed(name, installed.allocations, original, current)
    and are_laid_out(tags_in(current), current)
    and installed.cartridge.has_layout_of(current)
    and leaves_alone(installed.cartridge, current, installed.allocations)
}

spec fn keeps_hooks(new: AddOn, installed: Installed, current: Cartridge) -> Bool {
  are_tidy(tags_in(current), current)
    and has_hooks(current, new, installed, tags_in(current))
    and every i, part in new.parts {
      if part is :change(change) { writer.covers(installed.allocations[i], change) }
    }
}

proof fn begins_with_hooks(new: AddOn, installed: Installed, original: Cartridge) {
  spec after = installed.cartridge

  require is_addition(new.name, installed.allocations, original, after),
    are_tidy(tags_in(original), original)
  require has_hooks(after, new, installed, tags_in(original))
  require every i, allocation in installed.allocations {
    is_tag_for(allocation, new, i, installed.contents)
  }

  claim keeps_hooks(new, installed, after)

  addition_is_tidy(new.name, installed.allocations, original, after)
  prove every hook in installed.allocations {
    every at: Int {
      if hook.is_hook() and level_of(hook).begins_at(at, tags_in(after)) {
        level_of(hook).begins_at(at, tags_in(original))
      }
    }
  } by {
    if hook.is_hook() { skips_its_own(hook, at, tags_in(after), after) }
  }
}

// The other add-on has either been removed, or been added with these tags.
proof fn hooks_outlast(
  new: AddOn,
  installed: Installed,
  original: Cartridge,
  before: Cartridge,
  other: Str,
  added: [Allocation],
  after: Cartridge,
) {
  spec written = installed.allocations

  require keeps(new.name, installed, original, before), keeps(new.name, installed, original, after)
  require keeps_hooks(new, installed, before), are_tidy(tags_in(after), after)
  require is_removal(other, before, after) or is_addition(other, added, before, after)

  claim keeps_hooks(new, installed, after)

  permutation_has_same_items(all_of(new.name, tags_in(before)), written)
  permutation_has_same_items(all_of(new.name, tags_in(after)), written)
  prove every hook in written {
    if hook.is_hook() { carries(level_of(hook), before, after) }
  } by {
    if is_removal(other, before, after) {
      removal_carries(level_of(hook), other, before, after)
    } else {
      addition_carries(level_of(hook), other, added, before, after)
    }
  }

  prove every i, part in new.parts {
    if part is :change(change) and change.hook is not none {
      has_hook(after, change, written[i], installed.contents, tags_in(after))
    }
  } by {
    if part is :change(change) and change.hook is not none {
      moves_with_its_level(change, written[i], installed.contents, before, after)
    }
  }
}

proof fn moves_with_its_level(
  change: Change,
  hook: Allocation,
  contents: [Span],
  before: Cartridge,
  after: Cartridge,
) {
  require has_hook(before, change, hook, contents, tags_in(before)), writer.covers(hook, change)
  require carries(level_of(hook), before, after), after.has_layout_of(before)
  claim has_hook(after, change, hook, contents, tags_in(after))
}

proof fn outlasts_install(
  name: Str,
  installed: Installed,
  original: Cartridge,
  before: Cartridge,
  other: Str,
  added: Installed,
) {
  spec after = added.cartridge
  spec found = tags_in(after)

  require keeps(name, installed, original, before), other != name
  require is_addition(other, added.allocations, before, after)

  claim keeps(name, installed, original, after)

  permutation_has_same_items(all_of(other, found), added.allocations)
  prove every allocation in installed.allocations { all_but(other, found).has(allocation) }
  prove every allocation in installed.allocations { leaves_alone(before, after, [allocation]) } by {
    spares(allocation, added.allocations, all_but(other, found), before, after)
  }

  prove leaves_alone(before, after, installed.allocations)
  prove every allocation in installed.allocations { remembers(allocation, original, after) } by {
    restore.still_remembers(allocation, original, before, after)
  }

  prove every theirs in found { theirs.tag.owner == other or tags_in(before).has(theirs) }

  prove not has_clash(name, found)
  is_left_by_all_but(name, other, found)
}

// Each piece and each edit is in bytes that one of the add-on's tags owns.
proof fn still_has_add_on(new: AddOn, installed: Installed, later: Cartridge) {
  spec written = installed.allocations

  require is_placed_as_asked(new, installed, later.bank_size)
  require has_add_on(installed.cartridge, new, installed.contents)
  require every i, allocation in written {
    is_tag_for(allocation, new, i, installed.contents) and allocation.belongs_in(later)
  }

  require installed.cartridge.has_layout_of(later),
    leaves_alone(installed.cartridge, later, written)

  claim has_add_on(later, new, installed.contents)
}

proof fn outlasts_removal(
  name: Str,
  installed: Installed,
  original: Cartridge,
  before: Cartridge,
  other: Str,
  after: Cartridge,
) {
  require keeps(name, installed, original, before), other != name

  spec others = all_but(other, tags_in(before))

  require is_removal(other, before, after)

  claim keeps(name, installed, original, after)

  is_left_by_all_but(name, other, tags_in(before))
  prove every allocation in installed.allocations { others.has(allocation) }
  prove every allocation in installed.allocations { leaves_alone(before, after, [allocation]) } by {
    spares(allocation, all_of(other, tags_in(before)), others, before, after)
  }

  prove leaves_alone(before, after, installed.allocations)
  prove every allocation in installed.allocations { remembers(allocation, original, after) } by {
    restore.still_remembers(allocation, original, before, after)
  }
}

proof fn is_left_by_all_but(name: Str, other: Str, found: [Allocation]) {
  require other != name
  claim all_of(name, all_but(other, found)) == all_of(name, found)
}
