// Why an add-on that has been installed can be removed again.
part of patch

// Two lists in order of address are the same if they have the same members.
proof fn have_one_order(a: [Allocation], b: [Allocation]) {
  require survey.are_in_order(a), survey.are_in_order(b)
  require every allocation in a { allocation.span.size() > 0 and b.has(allocation) }
  require every allocation in b { a.has(allocation) }
  claim a == b
}

// Sorting old and new tags together puts them in order, and they can still be told apart by name.
proof fn are_merged(merged: [Allocation], found: [Allocation], added: [Allocation], name: Str) {
  require is_permutation(merged, found + added), merged.is_sorted_by(each => each.span.start)
  require survey.are_in_order(found)
  require every allocation in found { allocation.span.size() > 0 and allocation.tag.owner != name }
  require every i, allocation in added {
    allocation.span.size() > 0
      and allocation.tag.owner == name
      and (every other in found { allocation.span.is_apart_from(other.span) })
      and every j in 0..i { allocation.span.is_apart_from(added[j].span) }
  }

  claim survey.are_in_order(merged)
  claim every allocation in merged { found.has(allocation) or added.has(allocation) }
  claim all_but(name, merged) == found and is_permutation(all_of(name, merged), added)

  prove survey.are_in_order(merged)

  have_one_order(all_but(name, merged), found)
}

// The order in which an add-on's tags are found has no bearing on whether it's damaged.
proof fn is_complete_in_any_order(owned: [Allocation], written: [Allocation]) {
  require is_permutation(owned, written), damage.are_complete(written)
  claim damage.are_complete(owned)
}

// Whether none of the `others` has taken the place of a former hook.
spec fn are_vacant(former: [Allocation], others: [Allocation]) -> Bool {
  every was in former {
    was.is_well_formed() and every other in others {
      not (was.is_chained_with(other) and was.rank() == other.rank())
    }
  }
}

// Whether these could be all of the tags of an earlier version.
spec fn are_of_one_version(former: [Allocation], name: Str) -> Bool {
  opaque

  damage.are_complete(former)
    and survey.are_in_order(former)
    and every was in former { was.is_well_formed() and was.tag.owner == name }
}

// A whole set of tags, once sorted, has each at the position that its number gives.
proof fn are_numbered(sorted: [Allocation], former: [Allocation]) {
  require is_permutation(sorted, former), sorted.is_sorted_by(was => was.tag.number)
  require damage.are_complete(former)
  claim every i, was in sorted { was.tag.number == i }

  is_complete_in_any_order(sorted, former)
  prove every i, was in sorted { was.tag.number == i } by {
    // The tags before it keep its number from being lower, and those after it from being higher.
    numbers_rise(sorted, 0, i)
    numbers_rise(sorted, i, sorted.size - 1)
  }
}

proof fn numbers_rise(sorted: [Allocation], from: Int, to: Int) {
  require sorted.is_sorted_by(was => was.tag.number), damage.are_complete(sorted)
  require 0 <= from <= to < sorted.size
  claim sorted[from].tag.number + (to - from) <= sorted[to].tag.number

  if from < to { numbers_rise(sorted, from, to - 1) }
}

// Whether it's an edit's site, or else the home of a rank that's free in the hook's chain.
spec fn is_position_for(found: Position?, part: Part, others: [Allocation]) -> Bool {
  :change(change) = part else return found is none
  position = found else return false
  size = change.code.bytes.size
  if position.rank is some(rank) {
    change.hook is not none
      and Level { start: change.start, size, rank }.has_home(position.home, others)
      and every other in others {
        not (other.is_hook_at(change.start, size) and other.rank() == rank)
      }
  } else {
    change.hook is none and position.home.start == change.start and position.home.size() == size
  }
}

spec fn has_right_rank(
  position: Position?,
  part: Part,
  former: [Allocation],
  others: [Allocation],
) -> Bool {
  :change(change) = part else return true
  rank = position?.rank else return change.hook is none
  size = change.code.bytes.size
  if (any was in former { was.is_hook_at(change.start, size) }) {
    any was in former { was.is_hook_at(change.start, size) and was.rank() == rank }
  } else {
    Level { start: change.start, size, rank }.is_top(others)
  }
}

proof fn keep_places(
  new: AddOn,
  places: [Area],
  positions: [Position?],
  before: Cartridge,
  former: [Allocation],
  others: [Allocation],
  installed: Installed,
) {
  require writer.is_result(installed, before, new, places, positions)
  require every i, part in new.parts { has_right_rank(positions[i], part, former, others) }
  claim every hook in installed.allocations {
    if hook.is_hook() { keeps_place(hook, former, others) }
  }
}

proof fn has_no_clash(
  name: Str,
  merged: [Allocation],
  written: [Allocation],
  others: [Allocation],
) {
  require every a in merged { others.has(a) or written.has(a) }
  require every a in others { a.tag.owner != name }
  require have_own_sites(written), every a in written { a.is_well_formed() }
  require every a in written {
    every b in others { not are_clashing(a, b) }
  }

  claim not has_clash(name, merged)
}

// What an install has found out by the time that it writes.
spec fn can_be_written(
  new: AddOn,
  places: [Area],
  positions: [Position?],
  before: Cartridge,
  others: [Allocation],
) -> Bool {
  new.is_well_formed()
    and are_laid_out(others, before)
    and conflicts.avoid_areas(new.parts, before.areas)
    and conflicts.avoid_sites(new.parts, others)
    and chains_are_whole(new.parts, before, chains.of(others))
    and positions.size == new.parts.size
    and (every i, part in new.parts { is_position_for(positions[i], part, others) })
    and (every part in new.parts {
      if part is :change(change) { change.start + change.code.bytes.size <= before.game.size }
    })
    and every place in places {
      before.may_take(place) and every other in others { place.span.is_apart_from(other.span) }
    }
}

// A home is either outside the filler, or inside a tag's body, and each chain has its own.
proof fn have_room(
  new: AddOn,
  places: [Area],
  positions: [Position?],
  before: Cartridge,
  others: [Allocation],
) {
  require can_be_written(new, places, positions, before, others)
  claim writer.have_own_homes(positions, places)
  claim writer.are_positions_for(new, positions, before)
}

proof fn stays_in_bounds(
  new: AddOn,
  places: [Area],
  positions: [Position?],
  before: Cartridge,
  after: Cartridge,
) {
  require can_be_written(new, places, positions, before, tags_in(before))
  require writer.writes_within(before, after, places, positions)
  claim changes_only_its_own(before, after, new)
}

proof fn stays_in_bank(inner: Span, outer: Span, bank_size: BankSize) {
  require outer.is_in_one_bank(bank_size), inner.is_within(outer)
  claim inner.is_in_one_bank(bank_size)
}

proof fn is_written(
  new: AddOn,
  places: [Area],
  positions: [Position?],
  before: Cartridge,
  others: [Allocation],
  installed: Installed,
) {
  spec after = installed.cartridge
  spec written = installed.allocations

  require can_be_written(new, places, positions, before, others)
  require writer.is_result(installed, before, new, places, positions)

  claim changes_only(before, after, written, others) and leaves_alone(before, after, others)
  claim has_hooks(after, new, installed, others) and have_own_sites(written)
  claim damage.are_complete(written)
  claim every a in written { a.is_valid_in(after) and remembers(a, before, after) }
  claim every a in written {
    every b in others { a.span.is_apart_from(b.span) and not are_clashing(a, b) }
  }

  claim every hook in written {
    if hook.is_hook() { has_joined(hook, others, before, after) }
  }

  prove every i, hook in written {
    if hook.is_hook() {
      positions[i] is some(position) and has_joined_at(hook, position.home, others, before, after)
    }
  }

  prove changes_only(before, after, written, others)
  prove every a in written {
    every b in others { a.span.is_apart_from(b.span) and not are_clashing(a, b) }
  }

  prove leaves_alone(before, after, others) by {
    prove every other in others { leaves_alone(before, after, [other]) } by {
      spares(other, written, others, before, after)
    }
  }
}

// A change by one add-on only reaches another's tag and body at a hook's slot.
proof fn spares_tagged(
  other: Allocation,
  owned: [Allocation],
  others: [Allocation],
  before: Cartridge,
  after: Cartridge,
) {
  require changes_only(before, after, owned, others),
    are_laid_out(others, before),
    others.has(other)
  require every a in owned { a.belongs_in(before) and a.span.is_apart_from(other.span) }
  claim keeps_tagged(other, before, after)
}

// Nor does it reach an edit that it doesn't overlap.
proof fn spares(
  other: Allocation,
  owned: [Allocation],
  others: [Allocation],
  before: Cartridge,
  after: Cartridge,
) {
  require changes_only(before, after, owned, others),
    are_laid_out(others, before),
    others.has(other)
  require every a in owned {
    a.belongs_in(before)
      and a.span.is_apart_from(other.span)
      and (other.is_hook() or not clashes.overlap(a, other))
  }

  claim leaves_alone(before, after, [other])

  spares_tagged(other, owned, others, before, after)
}

proof fn spares_others(name: Str, before: Cartridge, after: Cartridge) {
  spec found = tags_in(before)
  spec others = all_but(name, found)

  require is_removal(name, before, after)
  require not has_clash(name, found)

  claim leaves_alone(before, after, others)

  prove every other in others { leaves_alone(before, after, [other]) } by {
    spares(other, all_of(name, found), others, before, after)
  }
}

// An add-on that's still installed isn't damaged, unless it's through a hook's chain.
proof fn can_be_undone(name: Str, written: [Allocation], original: Cartridge, current: Cartridge) {
  require is_installed(name, written, original, current), are_laid_out(tags_in(current), current)

  spec owned = all_of(name, tags_in(current))
  claim not owned.is_empty() and damage.are_complete(owned)
  claim every allocation: Allocation { owned.has(allocation) == written.has(allocation) }
  claim if (every allocation in written { not allocation.is_hook() }) {
    is_sound(current, name) and every restored: Cartridge {
      if is_removal(name, current, restored) { gives_back(written, original, current, restored) }
    }
  }

  is_complete_in_any_order(owned, written)
  permutation_size(owned, written)
  permutation_has_same_items(owned, written)
}

// Whether the allocation tells what `before` had at each byte that it has taken or written.
spec fn is_undoable(
  allocation: Allocation,
  others: [Allocation],
  before: Cartridge,
  after: Cartridge,
) -> Bool {
  (allocation.tag.site is none or damage.record_is_intact(after, allocation))
    and every at in 0..before.game.size {
      every byte: u8 {
        if restore.records(after, allocation, others, at, byte) { byte == before.game[at] }
      }
    }
}

proof fn hook_is_undoable(
  hook: Allocation,
  home: Span,
  hooks: Chains,
  before: Cartridge,
  after: Cartridge,
) {
  require has_joined_at(hook, home, hooks.among, before, after), remembers(hook, before, after)
  require are_laid_out(hooks.among, before)
  claim is_undoable(hook, hooks.among, before, after) and damage.is_linked(after, hook, hooks)
}

// Straight after an install, its hooks aren't damaged either, and undoing it restores every byte.
proof fn is_undone(name: Str, written: [Allocation], before: Cartridge, after: Cartridge) {
  spec others = tags_in(before)
  spec owned = all_of(name, tags_in(after))

  require is_addition(name, written, before, after)

  claim is_sound(after, name)
  claim every restored: Cartridge {
    if puts_back(after, restored, owned, others) { restored == before }
  }

  can_be_undone(name, written, before, after)
  hooks = chains.of(others)
  prove every hook in written {
    every home: Span {
      if has_joined_at(hook, home, others, before, after) {
        is_undoable(hook, others, before, after) and damage.is_linked(after, hook, hooks)
      }
    }
  } by {
    prove if has_joined_at(hook, home, others, before, after) {
      is_undoable(hook, others, before, after) and damage.is_linked(after, hook, hooks)
    } by {
      hook_is_undoable(hook, home, hooks, before, after)
    }
  }

  prove every allocation in written { is_undoable(allocation, others, before, after) }
}

// A removal leaves all untagged data where it was.
proof fn was_clear_before(place: Span, before: Cartridge, after: Cartridge, name: Str) {
  spec found = tags_in(before)

  require is_removal(name, before, after)
  require survey.is_clear_of_data(place, after, all_but(name, found))

  claim survey.is_clear_of_data(place, before, found)
}
