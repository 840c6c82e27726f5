// Why the survey finds just the real tags.
part of survey

// Skipping to the next "TAG" passes no tag.
proof fn none_without_magic(cartridge: Cartridge, from: Int, end: Int, limit: Int) {
  require 0 <= from <= limit <= end <= cartridge.game.size
  require every i in 0..limit - from { not appears_at(cartridge.game[from..end], tag.magic, i) }
  claim every valid: Allocation {
    if from <= valid.span.start < limit and valid.span.end <= end {
      not valid.is_valid_in(cartridge)
    }
  } by {
    prove if valid.is_valid_in(cartridge) {
      appears_at(cartridge.game[from..end], tag.magic, valid.span.start - from)
    }
  }
}

// A tag stays valid for as long as its own bytes are left alone.
pub proof fn stays_valid(allocation: Allocation, before: Cartridge, after: Cartridge) {
  require allocation.is_valid_in(before), after.has_layout_of(before)
  require every at in allocation.span.start..allocation.body_start() {
    after.game[at] == before.game[at]
  }

  claim allocation.is_valid_in(after)
}

// Any part of a hole is as clear of untagged data as the whole.
pub proof fn is_clear_within(
  place: Area,
  holes: [Area],
  cartridge: Cartridge,
  tagged: [Allocation],
) {
  require place.span.size() > 0, any hole in holes { place.is_within(hole) }
  require every hole in holes {
    cartridge.may_take(hole) and is_clear_of_data(hole.span, cartridge, tagged)
  }

  claim is_clear_of_data(place.span, cartridge, tagged)
}
