// Why an add-on that has been installed can be removed again.
part of patch

// Two lists in order of address are the same if they have the same members.
proof fn have_one_order(a: [Allocation], b: [Allocation]) {
  require survey.are_in_order(a), survey.are_in_order(b)
  require every allocation in a { allocation.span.size() > 0 and b.has(allocation) }
  require every allocation in b { a.has(allocation) }
  claim a == b
}

// Sorting old and new tags together puts them in order, and they can still be told apart by name.
proof fn are_merged(merged: [Allocation], found: [Allocation], added: [Allocation], name: Str) {
  require is_permutation(merged, found + added), merged.is_sorted_by(each => each.span.start)
  require survey.are_in_order(found)
  require every allocation in found { allocation.span.size() > 0 and allocation.tag.owner != name }
  require every i, allocation in added {
    allocation.span.size() > 0
      and allocation.tag.owner == name
      and (every other in found { allocation.span.is_apart_from(other.span) })
      and every j in 0..i { allocation.span.is_apart_from(added[j].span) }
  }

  claim survey.are_in_order(merged)
  claim every allocation in merged { found.has(allocation) or added.has(allocation) }
  claim all_but(name, merged) == found and is_permutation(all_of(name, merged), added)

  prove survey.are_in_order(merged)

  have_one_order(all_but(name, merged), found)
}

// The order in which an add-on's tags are found has no bearing on whether it's damaged.
proof fn is_complete_in_any_order(owned: [Allocation], written: [Allocation]) {
  require is_permutation(owned, written), damage.are_complete(written)
  claim damage.are_complete(owned)
}

// An add-on that's still installed isn't damaged, and undoing it brings back the original's bytes.
proof fn can_be_undone(name: Str, written: [Allocation], original: Cartridge, current: Cartridge) {
  require is_installed(name, written, original, current)

  spec owned = survey.of(current).owned_by(name)
  claim not owned.is_empty() and is_sound(current, name)
  claim every restored: Cartridge {
    if puts_back(current, restored, owned) { gives_back(written, original, current, restored) }
  }

  prove owned == all_of(name, survey.of(current).allocations)
  is_complete_in_any_order(owned, written)
  permutation_size(owned, written)
  permutation_has_same_items(owned, written)
  spec found = survey.of(current).allocations
  prove every a in found {
    every b in found {
      if a.tag.owner == name { not damage.are_rivals(a, b) }
    }
  } by {
    rivals_share_a_byte(a, b, current)
    prove if b.tag.owner != name { written.has(a) and all_but(name, found).has(b) }
  }
}

proof fn rivals_share_a_byte(a: Allocation, b: Allocation, current: Cartridge) {
  require a.belongs_in(current), b.belongs_in(current)
  claim if damage.are_rivals(a, b) { not a.shares_no_byte_with(b) }

  if a.tag.site is some(first) and b.tag.site is some(second) and damage.are_rivals(a, b) {
    at = max(first.start, second.start)
    prove a.owns(at) and b.owns(at) and at < span.max_game_size
  }
}

// A removal leaves all untagged data where it was.
proof fn was_clear_before(place: Span, before: Cartridge, after: Cartridge, name: Str) {
  spec found = survey.of(before)

  require changes_only(before, after, found.owned_by(name))
  require survey.is_clear_of_data(place, after, all_but(name, found.allocations))

  claim survey.is_clear_of_data(place, before, found.allocations)
}
