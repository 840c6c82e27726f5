// Puts back the bytes that an add-on's tags say it replaced.
part proofs/restore

import ./cartridge { Cartridge }
import ./chains { Chains }
import ./damage
import ./span { Span }
import ./survey { Allocation }

pub spec fn changes_only(before: Cartridge, after: Cartridge, owned: [Allocation]) -> Bool {
  after.has_layout_of(before) and every at in 0..before.game.size {
    after.game[at] == before.game[at] or any allocation in owned { allocation.owns(at) }
  }
}

// What this allocation records was at an address before it came: filler under its tag and body, and
// its body under its edit. That's none elsewhere, and under an edit whose body is damaged.
spec fn replaced_byte(current: Cartridge, allocation: Allocation, at: Int) -> u8? {
  if allocation.span.has(at) { return allocation.tag.filler }
  site = try allocation.tag.site
  if not (allocation.owns(at) and damage.body_is_intact(current, allocation)) { return none }
  current.game[allocation.span.end - allocation.tag.length + (at - site.start)]
}

// Whether `current` has this allocation, valid and intact, and it records what `original` had at
// each byte that it owns.
pub spec fn remembers(allocation: Allocation, original: Cartridge, current: Cartridge) -> Bool {
  opaque

  current.has_layout_of(original)
    and allocation.is_valid_in(current)
    and damage.is_intact(current, allocation)
    and every at in 0..original.game.size {
      if allocation.owns(at) { replaced_byte(current, allocation, at) == original.game[at] }
    }
}

// Each byte that these allocations replaced is back, and every other byte is as it was.
pub spec fn puts_back(before: Cartridge, after: Cartridge, owned: [Allocation]) -> Bool {
  after.has_layout_of(before) and every at in 0..before.game.size {
    (any allocation in owned { replaced_byte(before, allocation, at) == after.game[at] })
      or (after.game[at] == before.game[at]
        and every allocation in owned { replaced_byte(before, allocation, at) is none })
  }
}

// Where what it replaced has to go back to.
fn homes_of(allocation: Allocation, others: Chains) -> List<Span> {
  site = allocation.site() else return []
  if allocation.tag.link() is some(link) { others.homes_for(site, link.rank) } else { [site] }
}

// `others` has the hooks that stay.
pub fn undo(before: Cartridge, owned: [Allocation], others: Chains) -> Cartridge {
  proved require every allocation in owned { allocation.belongs_in(before) }
  claim never panics
  claim changes_only(before, result, owned) and puts_back(before, result, owned)

  var after = copy before
  for i, allocation in owned {
    // Each record is read from `before`, so undoing one can't spoil another.
    invariant puts_back(before, after, owned[..i])

    if damage.has_intact_record(before, allocation) {
      end = allocation.replaced().end
      for home in homes_of(allocation, others) {
        after.write(home.start, before.game[end - home.size()..end])
      }
    }

    after.fill(allocation.span, allocation.tag.filler)
  }

  after
}
