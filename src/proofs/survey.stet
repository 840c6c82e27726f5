// Why the survey finds just the real tags.
part of survey

// Skipping to the next "TAG" passes no tag.
proof fn none_without_magic(cartridge: Cartridge, from: Int, end: Int, limit: Int) {
  require 0 <= from <= limit <= end <= cartridge.game.size
  require every i in 0..limit - from { not appears_at(cartridge.game[from..end], tag.magic, i) }
  claim every valid: Allocation {
    if from <= valid.span.start < limit and valid.span.end <= end {
      not valid.is_valid_in(cartridge)
    }
  } by {
    prove if valid.is_valid_in(cartridge) {
      appears_at(cartridge.game[from..end], tag.magic, valid.span.start - from)
    }
  }
}

proof fn first_difference_is_false(
  cartridge: Cartridge,
  found: [Allocation],
  expected: [Allocation],
  same: Int,
) {
  require are_the_real_tags(found, cartridge), are_in_order(expected)
  require every allocation in expected { allocation.is_valid_in(cartridge) }
  require 0 <= same <= min(found.size, expected.size),
    every i in 0..same { found[i] == expected[i] }
  claim if same < expected.size {
    same < found.size
      and (found[same] == expected[same] or found[same].span.start < expected[same].span.start)
  }
}

// A tag stays valid for as long as its own bytes are left alone.
pub proof fn stays_valid(allocation: Allocation, before: Cartridge, after: Cartridge) {
  require allocation.is_valid_in(before), after.has_layout_of(before)
  require every at in allocation.span.start..allocation.span.end {
    after.game[at] == before.game[at]
  }

  claim allocation.is_valid_in(after)

  start = allocation.span.start
  end = start + allocation.tag.size()
  prove after.game[start..end] == before.game[start..end]
}
