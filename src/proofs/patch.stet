// Why an add-on that has been installed can be removed again.
part of patch

// Two lists in order of address are the same if they have the same members.
proof fn have_one_order(a: [Allocation], b: [Allocation]) {
  require survey.are_in_order(a), survey.are_in_order(b)
  require every allocation in a { allocation.span.size() > 0 and b.has(allocation) }
  require every allocation in b { a.has(allocation) }
  claim a == b
}

// Whether it has just the old tags and the new, and they can be told apart by name.
spec fn is_merged(
  merged: [Allocation],
  found: [Allocation],
  added: [Allocation],
  name: Str,
) -> Bool {
  (every allocation in merged { found.has(allocation) or added.has(allocation) })
    and all_but(name, merged) == found
    and is_permutation(all_of(name, merged), added)
}

// Sorting old and new tags together puts them in order.
proof fn are_merged(merged: [Allocation], found: [Allocation], added: [Allocation], name: Str) {
  require is_permutation(merged, found + added), merged.is_sorted_by(each => each.span.start)
  require survey.are_in_order(found)
  require every allocation in found { allocation.span.size() > 0 and allocation.tag.owner != name }
  require every i, allocation in added {
    allocation.span.size() > 0
      and allocation.tag.owner == name
      and (every other in found { allocation.span.is_apart_from(other.span) })
      and every j in 0..i { allocation.span.is_apart_from(added[j].span) }
  }

  claim survey.are_in_order(merged) and is_merged(merged, found, added, name)

  prove survey.are_in_order(merged)

  have_one_order(all_but(name, merged), found)
}

// The order in which an add-on's tags are found has no bearing on whether it's damaged.
proof fn is_complete_in_any_order(owned: [Allocation], written: [Allocation]) {
  require is_permutation(owned, written), damage.are_complete(written)
  claim damage.are_complete(owned)
}

// An add-on that could be removed leaves its places vacant.
proof fn has_left(name: Str, former: [Allocation], before: Cartridge, emptied: Cartridge) {
  require former == all_of(name, tags_in(before)), survey.are_in_order(tags_in(before))
  require is_sound(before, name), is_removal(name, before, emptied)
  claim are_vacant(former, tags_in(emptied)) and are_of_one_version(former, name)
}

// Whether none of the `others` has taken the place of a former hook.
spec fn are_vacant(former: [Allocation], others: [Allocation]) -> Bool {
  every was in former {
    was.is_well_formed() and every other in others {
      not (was.is_chained_with(other) and was.rank() == other.rank())
    }
  }
}

// Whether these could be all of the tags of an earlier version.
spec fn are_of_one_version(former: [Allocation], name: Str) -> Bool {
  opaque

  damage.are_complete(former)
    and survey.are_in_order(former)
    and every was in former { was.is_well_formed() and was.tag.owner == name }
}

// A whole set of tags, once sorted, has each at the position that its number gives.
proof fn are_numbered(sorted: [Allocation], former: [Allocation]) {
  require is_permutation(sorted, former), sorted.is_sorted_by(was => was.tag.number)
  require damage.are_complete(former)
  claim every i, was in sorted { was.tag.number == i }

  is_complete_in_any_order(sorted, former)
  prove every i, was in sorted { was.tag.number == i } by {
    // The tags before it keep its number from being lower, and those after it from being higher.
    numbers_rise(sorted, 0, i)
    numbers_rise(sorted, i, sorted.size - 1)
  }
}

proof fn numbers_rise(sorted: [Allocation], from: Int, to: Int) {
  require sorted.is_sorted_by(was => was.tag.number), damage.are_complete(sorted)
  require 0 <= from <= to < sorted.size
  claim sorted[from].tag.number + (to - from) <= sorted[to].tag.number

  if from < to { numbers_rise(sorted, from, to - 1) }
}

// Whether it's an edit's site, or else the home of a rank that's free in the hook's chain.
spec fn is_position_for(found: Position?, part: Part, others: [Allocation]) -> Bool {
  :change(change) = part else return found is none
  position = found else return false
  size = change.code.bytes.size
  if position.rank is some(rank) {
    change.hook is not none
      and Level { start: change.start, size, rank }.has_home(position.home, others)
      and every other in others {
        not (other.is_hook_at(change.start, size) and other.rank() == rank)
      }
  } else {
    change.hook is none and position.home.start == change.start and position.home.size() == size
  }
}

// Whether a hook that's written at this position would have its due rank.
spec fn gives_due_rank(
  position: Position?,
  part: Part,
  former: [Allocation],
  others: [Allocation],
) -> Bool {
  :change(change) = part else return true
  rank = position?.rank else return change.hook is none
  size = change.code.bytes.size
  if (any was in former { was.is_hook_at(change.start, size) }) {
    any was in former { was.is_hook_at(change.start, size) and was.rank() == rank }
  } else {
    Level { start: change.start, size, rank }.is_top(others)
  }
}

proof fn ranks_are_written(
  new: AddOn,
  places: [Area],
  positions: [Position?],
  before: Cartridge,
  former: [Allocation],
  others: [Allocation],
  installed: Installed,
) {
  require writer.is_result(installed, before, new, places, positions)
  require every i, part in new.parts { gives_due_rank(positions[i], part, former, others) }
  claim every hook in installed.allocations {
    if hook.is_hook() { has_due_rank(hook, former, others) }
  }
}

proof fn has_no_clash(
  name: Str,
  merged: [Allocation],
  written: [Allocation],
  others: [Allocation],
) {
  require every a in merged { others.has(a) or written.has(a) }
  require every a in others { a.tag.owner != name }
  require have_own_sites(written), every a in written { a.is_well_formed() }
  require every a in written {
    every b in others { not are_clashing(a, b) }
  }

  claim not has_clash(name, merged)
}

// What `survey.of` claims, for the steps that are handed its result.
spec fn is_survey_of(found: Survey, before: Cartridge) -> Bool {
  found.allocations == tags_in(before)
    and survey.are_the_real_tags(found.allocations, before)
    and found.has_no_taken_hole()
    and every hole in found.holes {
      before.may_take(hole) and survey.is_clear_of_data(hole.span, before, found.allocations)
    }
}

// Whether each part has a place in a hole that meets its request, and shares no byte with another.
spec fn are_places_for(new: AddOn, places: [Area], holes: [Area], bank_size: BankSize) -> Bool {
  places.size == new.parts.size and cartridge.are_apart(places) and every i, part in new.parts {
    allocate.is_among(places[i], holes)
      and request_for(new.name, part).is_met_by(places[i].span, bank_size)
  }
}

// What the checks of an install have found.
spec fn is_allowed(new: AddOn, before: Cartridge) -> Bool {
  others = tags_in(before)
  new.is_well_formed()
    and (every other in others { other.tag.owner != new.name })
    and chains_are_whole(new.parts, before, chains.of(others))
    and conflicts.avoid_areas(new.parts, before.areas)
    and conflicts.avoid_sites(new.parts, others)
    and finds_what_it_expects(new, before)
}

// What an install has found out by the time that it writes.
spec fn can_be_written(
  new: AddOn,
  places: [Area],
  positions: [Position?],
  before: Cartridge,
  others: [Allocation],
) -> Bool {
  new.is_well_formed()
    and are_laid_out(others, before)
    and conflicts.avoid_areas(new.parts, before.areas)
    and conflicts.avoid_sites(new.parts, others)
    and chains_are_whole(new.parts, before, chains.of(others))
    and positions.size == new.parts.size
    and (every i, part in new.parts { is_position_for(positions[i], part, others) })
    and (every part in new.parts {
      if part is :change(change) { change.start + change.code.bytes.size <= before.game.size }
    })
    and every place in places {
      before.may_take(place) and every other in others { place.span.is_apart_from(other.span) }
    }
}

// Places that are in holes are free, and clear of untagged data.
proof fn are_free(
  new: AddOn,
  places: [Area],
  positions: [Position?],
  before: Cartridge,
  found: Survey,
) {
  spec others = found.allocations

  require is_survey_of(found, before), is_allowed(new, before)
  require every place in places {
    place.span.size() > 0 and allocate.is_among(place, found.holes)
  }

  require positions.size == new.parts.size
  require every i, part in new.parts { is_position_for(positions[i], part, others) }

  claim can_be_written(new, places, positions, before, others)
  claim every place in places { survey.is_clear_of_data(place.span, before, others) } by {
    survey.is_clear_within(place, found.holes, before, others)
  }

  claim writer.have_own_homes(positions, places)
    and writer.are_positions_for(new, positions, before)

  prove can_be_written(new, places, positions, before, others)
  have_room(new, places, positions, before, others)
}

// A home is either outside the filler, or inside a tag's body, and each chain has its own.
proof fn have_room(
  new: AddOn,
  places: [Area],
  positions: [Position?],
  before: Cartridge,
  others: [Allocation],
) {
  require can_be_written(new, places, positions, before, others)
  claim writer.have_own_homes(positions, places)
  claim writer.are_positions_for(new, positions, before)
}

proof fn stays_in_bounds(
  new: AddOn,
  places: [Area],
  positions: [Position?],
  before: Cartridge,
  after: Cartridge,
) {
  require can_be_written(new, places, positions, before, tags_in(before))
  require writer.writes_within(before, after, places, positions)
  claim changes_only_its_own(before, after, new)
}

proof fn stays_in_bank(inner: Span, outer: Span, bank_size: BankSize) {
  require outer.is_in_one_bank(bank_size), inner.is_within(outer)
  claim inner.is_in_one_bank(bank_size)
}

proof fn is_written(
  new: AddOn,
  places: [Area],
  positions: [Position?],
  before: Cartridge,
  others: [Allocation],
  installed: Installed,
) {
  spec after = installed.cartridge
  spec written = installed.allocations

  require can_be_written(new, places, positions, before, others)
  require writer.is_result(installed, before, new, places, positions)

  claim changes_only(before, after, written, others) and leaves_alone(before, after, others)
  claim has_hooks(after, new, installed, others) and have_own_sites(written)
  claim damage.are_complete(written)
  claim every a in written { a.is_valid_in(after) and remembers(a, before, after) }
  claim every a in written {
    every b in others { a.span.is_apart_from(b.span) and not are_clashing(a, b) }
  }

  claim every hook in written {
    if hook.is_hook() { has_joined(hook, others, before, after) }
  }

  prove every i, hook in written {
    if hook.is_hook() {
      positions[i] is some(position) and has_joined_at(hook, position.home, others, before, after)
    }
  }

  prove changes_only(before, after, written, others)
  prove every a in written {
    every b in others { a.span.is_apart_from(b.span) and not are_clashing(a, b) }
  }

  prove leaves_alone(before, after, others) by {
    prove every other in others { leaves_alone(before, after, [other]) } by {
      spares(other, written, others, before, after)
    }
  }
}

// The new tags are valid, and so are the others, since their bytes are untouched.
proof fn are_all_valid(
  expected: [Allocation],
  new: AddOn,
  places: [Area],
  positions: [Position?],
  before: Cartridge,
  installed: Installed,
) {
  spec others = tags_in(before)
  spec after = installed.cartridge

  require is_allowed(new, before), can_be_written(new, places, positions, before, others)
  require cartridge.are_apart(places), writer.is_result(installed, before, new, places, positions)
  require survey.are_in_order(others), every other in others { other.is_valid_in(before) }
  require is_permutation(expected, others + installed.allocations)
  require expected.is_sorted_by(allocation => allocation.span.start)

  claim survey.are_in_order(expected)
  claim every allocation in expected { allocation.is_valid_in(after) }
  claim is_merged(expected, others, installed.allocations, new.name)

  is_written(new, places, positions, before, others, installed)
  prove every other in others { other.is_valid_in(after) } by {
    survey.stays_valid(other, before, after)
  }

  are_merged(expected, others, installed.allocations, new.name)
}

// Once just the expected tags are read back, all that an install promises is so.
proof fn keeps_promises(
  expected: [Allocation],
  new: AddOn,
  places: [Area],
  positions: [Position?],
  before: Cartridge,
  installed: Installed,
) {
  spec others = tags_in(before)
  spec after = installed.cartridge
  spec written = installed.allocations

  require is_allowed(new, before), can_be_written(new, places, positions, before, others)
  require writer.is_result(installed, before, new, places, positions)
  require survey.misses_none(others, before, before.game.size), cartridge.are_apart(places)
  require every i, place in places {
    survey.is_clear_of_data(place.span, before, others)
      and request_for(new.name, new.parts[i]).is_met_by(place.span, before.bank_size)
  }

  require survey.of(after).allocations == expected, is_merged(expected, others, written, new.name)

  claim is_install(new, before, installed)

  // The places were free and the edits had no conflict, so none of the new bytes is another's.
  is_written(new, places, positions, before, others, installed)
  stays_in_bounds(new, places, positions, before, after)
  prove is_placed_as_asked(new, installed, before.bank_size) by {
    prove every i, place in installed.contents { place.is_in_one_bank(before.bank_size) } by {
      stays_in_bank(place, places[i].span, before.bank_size)
    }
  }

  prove is_installed(new.name, written, before, after) by {
    has_no_clash(new.name, expected, written, others)
  }

  prove is_addition(new.name, written, before, after)

  // Undoing it gives `before`, which had no accidental tag, so the removal can't be refused.
  is_undone(new.name, written, before, after)
  prove undo(after, all_of(new.name, expected), chains.of(others)) == before
  prove not would_complete_tag(after, new.name)
  prove can_come_out(new.name, before, after)
}

// A change by one add-on only reaches another's tag and body at a hook's slot.
proof fn spares_tagged(
  other: Allocation,
  owned: [Allocation],
  others: [Allocation],
  before: Cartridge,
  after: Cartridge,
) {
  require changes_only(before, after, owned, others),
    are_laid_out(others, before),
    others.has(other)
  require every a in owned { a.belongs_in(before) and a.span.is_apart_from(other.span) }
  claim keeps_tagged(other, before, after)
}

// Nor does it reach an edit that it doesn't overlap.
proof fn spares(
  other: Allocation,
  owned: [Allocation],
  others: [Allocation],
  before: Cartridge,
  after: Cartridge,
) {
  require changes_only(before, after, owned, others),
    are_laid_out(others, before),
    others.has(other)
  require every a in owned {
    a.belongs_in(before)
      and a.span.is_apart_from(other.span)
      and (other.is_hook() or not clashes.overlap(a, other))
  }

  claim leaves_alone(before, after, [other])

  spares_tagged(other, owned, others, before, after)
}

// Undoing an add-on leaves every other's tags valid.
proof fn spares_tags(name: Str, before: Cartridge, after: Cartridge) {
  spec owned = all_of(name, tags_in(before))
  spec others = all_but(name, tags_in(before))

  require survey.are_the_real_tags(tags_in(before), before)
  require changes_only(before, after, owned, others)

  claim every other in others { keeps_tagged(other, before, after) } by {
    spares_tagged(other, owned, others, before, after)
  }

  claim every other in others { other.is_valid_in(after) } by {
    spares_tagged(other, owned, others, before, after)
    survey.stays_valid(other, before, after)
  }
}

proof fn spares_others(name: Str, before: Cartridge, after: Cartridge) {
  spec found = tags_in(before)
  spec others = all_but(name, found)

  require is_removal(name, before, after)
  require not has_clash(name, found)

  claim leaves_alone(before, after, others)

  prove every other in others { leaves_alone(before, after, [other]) } by {
    spares(other, all_of(name, found), others, before, after)
  }
}

// An add-on that's still installed isn't damaged, unless it's through a hook's chain.
proof fn can_be_undone(name: Str, written: [Allocation], original: Cartridge, current: Cartridge) {
  require is_installed(name, written, original, current), are_laid_out(tags_in(current), current)

  spec owned = all_of(name, tags_in(current))
  claim not owned.is_empty() and damage.are_complete(owned)
  claim every allocation: Allocation { owned.has(allocation) == written.has(allocation) }
  claim if (every allocation in written { not allocation.is_hook() }) {
    is_sound(current, name) and every restored: Cartridge {
      if is_removal(name, current, restored) { gives_back(written, original, current, restored) }
    }
  }

  is_complete_in_any_order(owned, written)
  permutation_size(owned, written)
  permutation_has_same_items(owned, written)
}

// Whether the allocation tells what `before` had at each byte that it has taken or written.
spec fn is_undoable(
  allocation: Allocation,
  others: [Allocation],
  before: Cartridge,
  after: Cartridge,
) -> Bool {
  (allocation.tag.site is none or damage.record_is_intact(after, allocation))
    and every at in 0..before.game.size {
      every byte: u8 {
        if restore.records(after, allocation, others, at, byte) { byte == before.game[at] }
      }
    }
}

proof fn hook_is_undoable(
  hook: Allocation,
  home: Span,
  hooks: Chains,
  before: Cartridge,
  after: Cartridge,
) {
  require has_joined_at(hook, home, hooks.among, before, after), remembers(hook, before, after)
  require are_laid_out(hooks.among, before)
  claim is_undoable(hook, hooks.among, before, after) and damage.is_linked(after, hook, hooks)
}

// Straight after an install, its hooks aren't damaged either, and undoing it restores every byte.
proof fn is_undone(name: Str, written: [Allocation], before: Cartridge, after: Cartridge) {
  spec others = tags_in(before)
  spec owned = all_of(name, tags_in(after))

  require is_addition(name, written, before, after)

  claim is_sound(after, name)
  claim every restored: Cartridge {
    if puts_back(after, restored, owned, others) { restored == before }
  }

  can_be_undone(name, written, before, after)
  hooks = chains.of(others)
  prove every hook in written {
    every home: Span {
      if has_joined_at(hook, home, others, before, after) {
        is_undoable(hook, others, before, after) and damage.is_linked(after, hook, hooks)
      }
    }
  } by {
    prove if has_joined_at(hook, home, others, before, after) {
      is_undoable(hook, others, before, after) and damage.is_linked(after, hook, hooks)
    } by {
      hook_is_undoable(hook, home, hooks, before, after)
    }
  }

  prove every allocation in written { is_undoable(allocation, others, before, after) }
}

// A removal leaves all untagged data where it was.
proof fn was_clear_before(place: Span, before: Cartridge, after: Cartridge, name: Str) {
  spec found = tags_in(before)

  require is_removal(name, before, after)
  require survey.is_clear_of_data(place, after, all_but(name, found))

  claim survey.is_clear_of_data(place, before, found)
}

// What an upgrade promises beyond an install.
proof fn is_upgraded(
  new: AddOn,
  places: [Area],
  positions: [Position?],
  before: Cartridge,
  emptied: Cartridge,
  installed: Installed,
) {
  spec former = survey.of(before).owned_by(new.name)
  spec others = tags_in(emptied)

  require is_removal(new.name, before, emptied), is_install(new, emptied, installed)
  require chains_are_whole(new.parts, before, chains.of(tags_in(before)))
  require writer.is_result(installed, emptied, new, places, positions)
  require every i, part in new.parts { gives_due_rank(positions[i], part, former, others) }

  claim is_upgrade(new, before, emptied, installed)

  ranks_are_written(new, places, positions, emptied, former, others, installed)
  prove every allocation in installed.allocations {
    survey.is_clear_of_data(allocation.span, before, tags_in(before))
  } by {
    was_clear_before(allocation.span, before, emptied, new.name)
  }
}
