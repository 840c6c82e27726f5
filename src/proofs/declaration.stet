// Why declaring more filler keeps every tag that was real.
part of declaration

// Whether the areas have been added, and are clear of every tag, edit and hook.
spec fn is_safe_declaration(areas: [Area], before: Cartridge, after: Cartridge) -> Bool {
  is_declaration(areas, before, after) and every allocation in survey.of(before).allocations {
    not is_in(allocation, areas) and not is_covered(allocation, areas)
  }
}

// The order of the new areas has no bearing on which old ones they replace.
proof fn keeps_the_same(before: Cartridge, areas: [Area], added: Cartridge) {
  require is_permutation(added.areas, areas)
  claim not_replaced(before, added.areas) == not_replaced(before, areas)

  permutation_has_same_items(added.areas, areas)
}

proof fn stays_valid(allocation: Allocation, areas: [Area], before: Cartridge, after: Cartridge) {
  require is_declaration(areas, before, after)
  require allocation.is_valid_in(before)
  require not is_in(allocation, areas), not is_covered(allocation, areas)
  claim allocation.is_valid_in(after)
}

// More filler makes no tag valid in an old area that stays.
proof fn was_valid(allocation: Allocation, areas: [Area], before: Cartridge, after: Cartridge) {
  require is_declaration(areas, before, after), allocation.is_valid_in(after)
  claim allocation.is_valid_in(before) or any area in areas { allocation.span.is_within(area.span) }
  claim every kept in not_replaced(before, areas) {
    if not allocation.span.is_apart_from(kept.span) { allocation.is_valid_in(before) }
  }

  permutation_has_same_items(after.areas, not_replaced(before, areas) + areas)
}

// A tag could only be hidden by an accidental one, which an earlier real tag would still hide.
proof fn is_still_found(count: Int, areas: [Area], before: Cartridge, after: Cartridge) {
  spec tags = survey.of(before).allocations
  spec found = survey.of(after).allocations

  require is_safe_declaration(areas, before, after), 0 <= count <= tags.size

  claim every i in 0..count { found.has(tags[i]) }

  if count > 0 {
    is_still_found(count - 1, areas, before, after)
    last = tags[count - 1]
    stays_valid(last, areas, before, after)
    prove every other in found { not (other.span.start < last.span.start < other.span.end) } by {
      was_valid(other, areas, before, after)
    }
  }
}

proof fn keeps_tags(areas: [Area], before: Cartridge, after: Cartridge) {
  spec tags = survey.of(before).allocations
  spec found = survey.of(after).allocations

  require is_safe_declaration(areas, before, after)

  claim every allocation in tags { found.has(allocation) }
  claim every allocation in found {
    tags.has(allocation) or any area in areas { allocation.span.is_within(area.span) }
  } by {
    was_valid(allocation, areas, before, after)
  }

  is_still_found(tags.size, areas, before, after)
}
