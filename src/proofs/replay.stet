// Rules 1 and 8 of NOTES.md, over any history of an image that began with no add-ons. The program
// never runs this.
part of patch

// An operation on an add-on, or more filler.
pub type Step = operation(Operation) | declare(List<Area>)

// Tries any steps, one after another. It leaves out a declaration that finds tags in its areas,
// since no install wrote those.
pub fn replay(original: Cartridge, steps: [Step]) -> Cartridge {
  proved require every step in steps {
    if step is :operation(operation) { operation.is_well_formed() }
  }

  proved require tags_in(original).is_empty()

  // Each chain leads through each of its hooks, in one order, to the game's own bytes.
  claim any blank: Cartridge { blank.game == original.game and is_made_from(blank, result) }

  // No add-on is ever damaged by another, so only an accidental tag can stop its removal.
  claim every allocation in tags_in(result) { is_sound(result, allocation.tag.owner) }

  claim if tags_in(result).is_empty() { result.game == original.game }

  // Only a declaration changes the header.
  claim if (every step in steps { step is :operation(_) }) { result.has_layout_of(original) }

  // `blank` is the original game, with the areas that have been declared so far.
  var current = copy original, blank = copy original
  for step in steps {
    // Each step keeps this, so the rest follows for any number of them.
    invariant blank.game == original.game and is_made_from(blank, current)

    match step {
      :operation(operation) => current = after_operation(blank, current, operation)
      :declare(areas) => {
        after = declaration.declare(current, areas) catch _ { continue }
        if survey.of(after).allocations != survey.of(current).allocations { continue }
        wider = Cartridge.new(original.game, after.bank_size, after.areas) catch _ {
          panic("it has the layout of `after`")
        }

        proof declaration_is_made_from(blank, current, wider, after)
        blank = wider
        current = after
      }
    }
  }

  prove every allocation in tags_in(current) { is_sound(current, allocation.tag.owner) } by {
    is_never_damaged(blank, allocation.tag.owner, current)
  }

  current
}

fn after_operation(original: Cartridge, before: Cartridge, operation: Operation) -> Cartridge {
  proved require operation.is_well_formed() and is_made_from(original, before)
  claim is_made_from(original, result)

  var current = copy before
  outcome = attempt(current, operation)
  if outcome.removed is some(removed) {
    proof removal_is_made_from(original, operation.name(), current, removed)
    current = removed
  }

  if outcome.added is some(added) {
    proof addition_is_made_from(
      original,
      operation.name(),
      added.allocations,
      current,
      added.cartridge,
    )
    current = added.cartridge
  }

  current
}

// Whether the hook's bytes are in the game, if it's the newest, or else begin the next newer copy.
spec fn is_in_place(hook: Allocation, current: Cartridge) -> Bool {
  site = hook.tag.site else return false
  every at: Int {
    if level_of(hook).begins_at(at, tags_in(current)) {
      damage.has_checksum(current.game, at, hook.tag.site_length(), site.written_crc)
    }
  }
}

// The level of the game's own bytes, under the hook's chain.
spec fn bottom_of(hook: Allocation) -> Level { Level { ..level_of(hook), rank: -1 } }

// Whether the oldest copy in the chain begins with the game's own bytes. With no chain, they're in
// the game.
spec fn has_original(bottom: Level, original: Cartridge, current: Cartridge) -> Bool {
  every at: Int {
    if bottom.begins_at(at, tags_in(current)) {
      are_same_bytes(original.game, bottom.start, current.game, at, bottom.size)
    }
  }
}

// Whether `current` is `original` with whole add-ons in it, and no other change.
spec fn is_made_from(original: Cartridge, current: Cartridge) -> Bool {
  found = tags_in(current)
  current.has_layout_of(original)
    and are_tidy(found, current)
    and (every a in found { remembers(a, original, current) })
    and (every a in found { damage.are_complete(all_of(a.tag.owner, found)) })
    and (every hook in found {
      if hook.is_hook() {
        is_in_place(hook, current) and has_original(bottom_of(hook), original, current)
      }
    })
    and every at in 0..original.game.size {
      current.game[at] == original.game[at] or any a in found { a.owns(at) }
    }
}

proof fn stays_in_place(hook: Allocation, before: Cartridge, after: Cartridge) {
  require is_in_place(hook, before), carries(level_of(hook), before, after)
  claim is_in_place(hook, after)
}

proof fn keeps_original(bottom: Level, original: Cartridge, before: Cartridge, after: Cartridge) {
  require has_original(bottom, original, before), carries(bottom, before, after)
  claim has_original(bottom, original, after)
}

// While the same tags are found, the areas have no bearing on what they record.
proof fn declaration_is_made_from(
  original: Cartridge,
  before: Cartridge,
  wider: Cartridge,
  after: Cartridge,
) {
  require is_made_from(original, before), tags_in(after) == tags_in(before)
  require after.game == before.game, wider.game == original.game, after.has_layout_of(wider)
  require every a in tags_in(after) { a.is_valid_in(after) }

  claim is_made_from(wider, after)
}

proof fn removal_is_made_from(original: Cartridge, name: Str, before: Cartridge, after: Cartridge) {
  spec found = tags_in(before)
  spec others = tags_in(after)

  require is_made_from(original, before), is_removal(name, before, after)

  claim is_made_from(original, after)

  removal_is_tidy(name, before, after)
  spares_others(name, before, after)
  prove every a in others { remembers(a, original, after) } by {
    restore.still_remembers(a, original, before, after)
  }

  prove every a in others { damage.are_complete(all_of(a.tag.owner, others)) } by {
    is_left_by_all_but(a.tag.owner, name, found)
  }

  prove every hook in others {
    if hook.is_hook() { is_in_place(hook, after) }
  } by {
    removal_carries(level_of(hook), name, before, after)
    stays_in_place(hook, before, after)
  }

  prove every hook in found {
    if hook.is_hook() { has_original(bottom_of(hook), original, after) }
  } by {
    removal_carries(bottom_of(hook), name, before, after)
    keeps_original(bottom_of(hook), original, before, after)
  }

  prove every at in 0..original.game.size {
    after.game[at] == original.game[at] or any a in others { a.owns(at) }
  } by {
    is_given_back(at, original, name, before, after)
  }
}

// A byte that no add-on has any longer is the original's.
proof fn is_given_back(
  at: Int,
  original: Cartridge,
  name: Str,
  before: Cartridge,
  after: Cartridge,
) {
  spec owned = all_of(name, tags_in(before))
  spec others = tags_in(after)

  require is_made_from(original, before),
    is_removal(name, before, after),
    0 <= at < original.game.size
  require every hook in owned {
    if hook.is_hook() { has_original(bottom_of(hook), original, after) }
  }

  claim after.game[at] == original.game[at] or any a in others { a.owns(at) }

  if (every a in others { not a.owns(at) }) {
    if owned.first_where(a => a.is_hook() and a.site_has(at)) is some(hook) {
      start = bottom_of(hook).start
      prove bottom_of(hook).is_top(others) and bottom_of(hook).begins_at(start, others)
      prove are_same_bytes(original.game, start, after.game, start, bottom_of(hook).size)
      prove after.game[start..start + bottom_of(hook).size][at - start] == after.game[at]
    } else {
      prove every a in owned { remembers(a, original, before) }
      prove every a in owned {
        if restore.records(before, a, others, at, after.game[at]) {
          after.game[at] == original.game[at]
        }
      }
    }
  }
}

proof fn addition_is_made_from(
  original: Cartridge,
  name: Str,
  written: [Allocation],
  before: Cartridge,
  after: Cartridge,
) {
  spec found = tags_in(after)
  spec others = tags_in(before)

  require is_made_from(original, before), is_addition(name, written, before, after)

  claim is_made_from(original, after)

  are_added(name, written, before, after)
  addition_is_tidy(name, written, before, after)
  prove every a in others { remembers(a, original, after) } by {
    spares(a, written, others, before, after)
    restore.still_remembers(a, original, before, after)
  }

  prove every a in written {
    remembers(a, original, after)
      and if a.is_hook() {
        is_in_place(a, after) and has_original(bottom_of(a), original, before)
      } else {
        true
      }
  } by {
    begins_well(a, original, name, written, before, after)
  }

  is_complete_in_any_order(all_of(name, found), written)
  prove every a in others { damage.are_complete(all_of(a.tag.owner, found)) } by {
    is_left_by_all_but(a.tag.owner, name, found)
  }

  prove every hook in others {
    if hook.is_hook() { is_in_place(hook, after) }
  } by {
    addition_carries(level_of(hook), name, written, before, after)
    stays_in_place(hook, before, after)
  }

  prove every hook in found {
    if hook.is_hook() { has_original(bottom_of(hook), original, after) }
  } by {
    addition_carries(bottom_of(hook), name, written, before, after)
    keeps_original(bottom_of(hook), original, before, after)
  }

  prove every at in 0..original.game.size {
    after.game[at] == original.game[at] or any a in found { a.owns(at) }
  }
}

// What a new part takes was the original's, unless it joins a chain.
proof fn begins_well(
  added: Allocation,
  original: Cartridge,
  name: Str,
  written: [Allocation],
  before: Cartridge,
  after: Cartridge,
) {
  spec found = tags_in(after)
  spec others = tags_in(before)

  require is_made_from(original, before), is_addition(name, written, before, after)
  require are_tidy(found, after), written.has(added)

  claim remembers(added, original, after)
  claim if added.is_hook() {
    is_in_place(added, after) and has_original(bottom_of(added), original, before)
  }

  are_added(name, written, before, after)
  is_first = every a in others { not added.is_chained_with(a) }
  prove every at in 0..original.game.size {
    if added.span.has(at) or (added.site_has(at) and is_first) {
      every a in others { not a.owns(at) }
    }
  }

  prove every at in 0..original.game.size {
    if added.span.has(at) or (added.site_has(at) and is_first) {
      before.game[at] == original.game[at]
    }
  }

  prove remembers(added, before, after)
  prove remembers(added, original, after)
  if added.is_hook() {
    bottom = bottom_of(added)
    if others.first_where(a => added.is_chained_with(a)) is some(chained) {
      prove bottom_of(chained) == bottom
    } else {
      prove are_same_bytes(original.game, bottom.start, before.game, bottom.start, bottom.size)
    }

    prove has_original(bottom, original, before)
    prove every at: Int {
      if level_of(added).begins_at(at, found) { level_of(added).begins_at(at, others) }
    } by {
      skips_its_own(added, at, found, after)
    }

    prove every home: Span {
      if has_joined_at(added, home, others, before, after) { is_in_place(added, after) }
    } by {
      prove every at: Int {
        if level_of(added).begins_at(at, others) { at == home.end - bottom.size }
      }
    }
  }
}

// An add-on is in a chain only once, so its own tags have no bearing on where its hook belongs.
proof fn skips_its_own(hook: Allocation, at: Int, found: [Allocation], current: Cartridge) {
  spec others = all_but(hook.tag.owner, found)

  require are_tidy(found, current), found.has(hook), hook.is_hook()

  claim level_of(hook).begins_at(at, found) == level_of(hook).begins_at(at, others)

  prove every a in found {
    if level_of(hook).is_below(a) { others.has(a) }
  }

  prove level_of(hook).is_top(found) == level_of(hook).is_top(others)
  prove every a in others {
    level_of(hook).is_held_by(a, found) == level_of(hook).is_held_by(a, others)
  }
}

proof fn is_never_damaged(original: Cartridge, name: Str, current: Cartridge) {
  spec found = tags_in(current)

  require is_made_from(original, current), damage.are_complete(all_of(name, found))

  claim is_sound(current, name)

  hooks = chains.of(all_but(name, found))
  prove every a in all_of(name, found) {
    damage.is_intact(current, a) and damage.is_linked(current, a, hooks)
  } by {
    prove remembers(a, original, current)
    if a.is_hook() {
      level = level_of(a)
      place =
        hooks.place_for(Span { start: level.start, end: level.start + level.size }, level.rank)
      prove level.begins_at(place.start, all_but(name, found))
      skips_its_own(a, place.start, found, current)
    }
  }
}
