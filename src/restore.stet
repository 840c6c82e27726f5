// Puts back the bytes that an add-on's tags say it replaced.
import ./cartridge { Cartridge }
import ./damage
import ./survey { Allocation }

pub spec fn changes_only(before: Cartridge, after: Cartridge, owned: [Allocation]) -> Bool {
  after.has_layout_of(before) and every at in 0..before.game.size {
    after.game[at] == before.game[at] or any allocation in owned { allocation.owns(at) }
  }
}

// What this allocation records was at an address before it came: filler under its tag and body, and
// its body under its edit. That's none elsewhere, and under an edit whose body is damaged.
spec fn replaced_byte(current: Cartridge, allocation: Allocation, at: Int) -> u8? {
  if allocation.span.has(at) { return allocation.tag.filler }
  site = try allocation.tag.site
  if not (allocation.owns(at) and damage.body_is_intact(current, allocation)) { return none }
  current.game[allocation.span.end - allocation.tag.length + (at - site.start)]
}

// Each byte that these allocations replaced is back, and every other byte is as it was.
pub spec fn puts_back(before: Cartridge, after: Cartridge, owned: [Allocation]) -> Bool {
  after.has_layout_of(before) and every at in 0..before.game.size {
    (any allocation in owned { replaced_byte(before, allocation, at) == after.game[at] })
      or (after.game[at] == before.game[at]
        and every allocation in owned { replaced_byte(before, allocation, at) is none })
  }
}

pub fn undo(before: Cartridge, owned: [Allocation]) -> Cartridge {
  proved require every allocation in owned { allocation.belongs_in(before) }
  claim never panics
  claim changes_only(before, result, owned) and puts_back(before, result, owned)

  var after = copy before
  for i, allocation in owned {
    invariant puts_back(before, after, owned[..i])

    if allocation.site() is some(site) and damage.has_intact_body(before, allocation) {
      after.write(site.start, before.bytes_in(allocation.body()))
    }

    after.fill(allocation.span, allocation.tag.filler)
  }

  after
}
