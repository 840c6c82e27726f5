// Puts back the bytes that an add-on's tags say it replaced.
part proofs/restore

import ./cartridge { Cartridge }
import ./chains { Chains, level_of }
import ./damage
import ./survey { Allocation }

// Whether it's an edit or the newest hook of a chain, so that its bytes are in the game itself.
// `others` is the other add-ons' tags.
spec fn is_in_game(allocation: Allocation, others: [Allocation]) -> Bool {
  not allocation.is_hook() or level_of(allocation).is_top(others)
}

// Whether it's a hook, and `newer` is the next one in its chain.
spec fn is_held_by(allocation: Allocation, newer: Allocation, others: [Allocation]) -> Bool {
  allocation.is_hook() and level_of(allocation).is_held_by(newer, others)
}

// Whether the byte is in an edit's or a hook's home, which is where its own bytes belong now.
pub spec fn home_has(allocation: Allocation, others: [Allocation], at: Int) -> Bool {
  (is_in_game(allocation, others) and allocation.site_has(at))
    or any newer in others { is_held_by(allocation, newer, others) and newer.slot_has(at) }
}

pub spec fn changes_only(
  before: Cartridge,
  after: Cartridge,
  owned: [Allocation],
  others: [Allocation],
) -> Bool {
  after.has_layout_of(before) and every at in 0..before.game.size {
    after.game[at] == before.game[at]
      or any allocation in owned { allocation.span.has(at) or home_has(allocation, others, at) }
  }
}

// Whether the allocation tells what was at this address before it came. It doesn't under an edit or
// a hook whose record is damaged.
spec fn has_record(
  current: Cartridge,
  allocation: Allocation,
  others: [Allocation],
  at: Int,
) -> Bool {
  allocation.span.has(at)
    or (damage.record_is_intact(current, allocation) and home_has(allocation, others, at))
}

// Whether it tells that this byte was there: filler under its tag and body, and what it replaced
// under its edit or hook. In a newer copy, that has its seal.
pub spec fn records(
  current: Cartridge,
  allocation: Allocation,
  others: [Allocation],
  at: Int,
  byte: u8,
) -> Bool {
  (allocation.span.has(at) and byte == allocation.tag.filler)
    or (damage.record_is_intact(current, allocation)
      and is_in_game(allocation, others)
      and allocation.site_has(at)
      and current.game.get(allocation.replaced_start() + at - level_of(allocation).start) == byte)
    or (damage.record_is_intact(current, allocation) and any newer in others {
      is_held_by(allocation, newer, others)
        and newer.slot_has(at)
        and current.game.get(allocation.body_start() + at - newer.body_start()) == byte
    })
}

// Whether `current` has this allocation, valid and intact, and it records what `original` had under
// its tag, its body and any edit. What a hook replaced depends on its chain, so that's left out.
pub spec fn remembers(allocation: Allocation, original: Cartridge, current: Cartridge) -> Bool {
  opaque

  current.has_layout_of(original)
    and allocation.is_valid_in(current)
    and damage.is_intact(current, allocation)
    and (every at in allocation.span.start..allocation.span.end {
      original.game[at] == allocation.tag.filler
    })
    and if allocation.tag.site is some(site) and not allocation.is_hook() {
      every at in site.start..site.start + allocation.tag.length {
        original.game[at] == current.game[allocation.body_start() + at - site.start]
      }
    } else {
      true
    }
}

// Each byte that these allocations replaced is back, and every other byte is as it was.
pub spec fn puts_back(
  before: Cartridge,
  after: Cartridge,
  owned: [Allocation],
  others: [Allocation],
) -> Bool {
  after.has_layout_of(before) and every at in 0..before.game.size {
    (any allocation in owned { records(before, allocation, others, at, after.game[at]) })
      or (after.game[at] == before.game[at]
        and every allocation in owned { not has_record(before, allocation, others, at) })
  }
}

// `others` has the hooks that stay.
pub fn undo(before: Cartridge, owned: [Allocation], others: Chains) -> Cartridge {
  proved require every allocation in owned { allocation.belongs_in(before) }
  proved require every other in others.among { other.belongs_in(before) }
  claim never panics
  claim changes_only(before, result, owned, others.among)
  claim puts_back(before, result, owned, others.among)

  var after = copy before
  for i, allocation in owned {
    // Each record is read from `before`, so undoing one can't spoil another.
    invariant puts_back(before, after, owned[..i], others.among)

    undo_one(before, edit after, allocation, others)
  }

  after
}

fn undo_one(before: Cartridge, edit after: Cartridge, allocation: Allocation, others: Chains) {
  proved require after.has_layout_of(before) and allocation.belongs_in(before)
  proved require every other in others.among { other.belongs_in(before) }
  claim never panics
  claim after.has_layout_of(before) and every at in 0..before.game.size {
    if has_record(before, allocation, others.among, at) {
      records(before, allocation, others.among, at, after.game[at])
    } else {
      after.game[at] == (old after).game[at]
    }
  }

  if allocation.site() is some(site) and damage.has_intact_record(before, allocation) {
    end = allocation.replaced().end
    homes = if allocation.is_hook() { others.homes_for(site, allocation.rank()) } else { [site] }
    for i, home in homes {
      invariant after.has_layout_of(before) and every at in 0..before.game.size {
        if (any done in homes[..i] { done.has(at) }) {
          records(before, allocation, others.among, at, after.game[at])
        } else {
          after.game[at] == (old after).game[at]
        }
      }

      after.write(home.start, before.game[end - home.size()..end])
    }
  }

  after.fill(allocation.span, allocation.tag.filler)
}
