// Compares the edits and hooks in an image with each other. Two of them *clash* if they overlap
// wrongly, or if they're tied for one place in a chain.
//
// No install makes a clash, but merging two patched images can. If both wrote the same bytes, every
// checksum still matches, and yet undoing either one would break the other.
import ./chains
import ./span { Span }
import ./survey { Allocation }
import ./tag { Kind, Name }

// An edit or a hook.
pub data Edited { owner: Name, site: Span, kind: Kind }

// Each clash is listed twice, once from each side.
pub data Clash { mine: Edited, theirs: Edited }

pub Clash is Shown {
  fn text(self) -> Text {
    noun = if @theirs.kind == @mine.kind { "one" } else { @theirs.kind.noun }
    "the {@mine.kind.noun} that {@mine.owner} made at {@mine.site} "
      + "overlaps the {noun} that {@theirs.owner} made at {@theirs.site}"
  }
}

// Whether they're edits or hooks with a byte of the game in common.
pub spec fn overlap(a: Allocation, b: Allocation) -> Bool {
  a.tag.site is some(first)
    and b.tag.site is some(second)
    and first.start < second.start + b.tag.site_length()
    and second.start < first.start + a.tag.site_length()
}

// Whether they overlap, and are neither one add-on's edits nor hooks of one chain.
spec fn overlap_wrongly(a: Allocation, b: Allocation) -> Bool {
  overlap(a, b)
    and not a.is_chained_with(b)
    and (a.is_hook() or b.is_hook() or a.tag.owner != b.tag.owner)
}

// Whether two hooks have the same place in one chain.
spec fn are_tied(a: Allocation, b: Allocation) -> Bool {
  a != b and a.is_chained_with(b) and a.rank() == b.rank()
}

pub spec fn are_clashing(a: Allocation, b: Allocation) -> Bool {
  overlap_wrongly(a, b) or are_tied(a, b)
}

pub spec fn has_clash(name: Str, allocations: [Allocation]) -> Bool {
  any a in allocations {
    a.tag.owner == name and any b in allocations { are_clashing(a, b) }
  }
}

// Whether each hook in the chain at `start` with this size has a place of its own.
pub spec fn has_no_tie(start: Int, size: Int, allocations: [Allocation]) -> Bool {
  every a in allocations {
    if a.is_hook_at(start, size) {
      every b in allocations { not are_tied(a, b) }
    }
  }
}

spec fn mentions(listed: [Clash], owner: Str) -> Bool {
  any clash in listed { clash.mine.owner == owner }
}

pub fn of_add_on(name: Str, allocations: [Allocation]) -> List<Clash> {
  proved require every allocation in allocations { allocation.is_well_formed() }
  proved require survey.are_in_order(allocations)
  claim never panics
  claim result.is_empty() == not has_clash(name, allocations)

  hooks = chains.of(allocations).hooks
  overlaps = overlaps_in(allocations)
  ties = ties_in(hooks)
  prove every clash in ties { has_clash(clash.mine.owner, allocations) }
  prove if has_clash(name, allocations) { mentions(overlaps, name) or mentions(ties, name) }
  (overlaps + ties).filter(clash => clash.mine.owner == name)
}

pub fn ties_in(hooks: [Allocation]) -> List<Clash> {
  proved require every hook in hooks { hook.is_hook() and hook.is_well_formed() }
  proved require chains.are_in_order(hooks)
  claim never panics
  claim if hooks.all_distinct(hook => hook.span) {
    every clash in result { has_clash(clash.mine.owner, hooks) }
  }

  claim every a in hooks {
    every b in hooks {
      if are_tied(a, b) { mentions(result, a.tag.owner) }
    }
  }

  var ties = List<Clash>()
  for i in 1..hooks.size {
    (some(first), some(second)) = (edited_by(hooks[i - 1]), edited_by(hooks[i])) else continue
    if first.site == second.site and hooks[i - 1].rank() == hooks[i].rank() {
      ties.push(Clash { mine: first, theirs: second })
      ties.push(Clash { mine: second, theirs: first })
    }
  }

  ties
}

// It names every add-on that overlaps wrongly, but not every pair.
pub fn overlaps_in(allocations: [Allocation]) -> List<Clash> {
  proved require every allocation in allocations { allocation.is_well_formed() }
  claim never panics
  claim every clash in result { has_clash(clash.mine.owner, allocations) }
  claim every a in allocations {
    every b in allocations {
      if overlap_wrongly(a, b) { mentions(result, a.tag.owner) }
    }
  }

  var edits = allocations.filter_map(edited_by)
  edits.sort_by_int(edited => edited.site.start)

  prove every a in allocations {
    a.tag.site is none or any edited in edits { edited.is_for(a) }
  }

  prove every edited in edits {
    any a in allocations { edited.is_for(a) }
  }

  spread_along_chains(sweep(edits), edits)
}

fn edited_by(allocation: Allocation) -> Edited? {
  Edited { owner: allocation.tag.owner, site: try allocation.site(), kind: allocation.tag.kind() }
}

spec fn Edited.is_for(self, allocation: Allocation) -> Bool {
  @owner == allocation.tag.owner
    and @kind == allocation.tag.kind()
    and allocation.tag.site is some(site)
    and @site.start == site.start
    and @site.size() == allocation.tag.site_length()
}

// One add-on's edits are on the same side, and so are one chain's hooks.
fn Edited.sides_with(self, other: Edited) -> Bool {
  @kind == other.kind and if @kind == :hook { @site == other.site } else { @owner == other.owner }
}

spec fn Edited.overlaps_wrongly(self, other: Edited) -> Bool {
  not @sides_with(other) and not @site.is_apart_from(other.site)
}

spec fn are_overlaps_among(listed: [Clash], edits: [Edited]) -> Bool {
  every clash in listed {
    edits.has(clash.mine) and edits.has(clash.theirs) and clash.mine.overlaps_wrongly(clash.theirs)
  }
}

// Whether the list has a clash for each side that overlaps another among the first `count` edits.
spec fn has_every_side(listed: [Clash], edits: [Edited], count: Int) -> Bool {
  count <= edits.size and every j in 0..count {
    every k in 0..count {
      if edits[j].overlaps_wrongly(edits[k]) {
        any clash in listed { clash.mine.sides_with(edits[j]) }
      }
    }
  }
}

// Goes up through the addresses. Each edit is only compared with the earlier one that reaches
// furthest, so that the list can't grow faster than the image.
fn sweep(edits: [Edited]) -> List<Clash> {
  proved require edits.is_sorted_by(edited => edited.site.start)
  proved require every edited in edits { edited.site.size() > 0 }
  claim never panics
  claim result.size <= 2 * edits.size
  claim are_overlaps_among(result, edits) and has_every_side(result, edits, edits.size)

  var clashes = List<Clash>(), furthest = 0
  for i, next in edits {
    invariant furthest == 0 or furthest < i
    invariant every j in 0..i { edits[j].site.end <= edits[furthest].site.end }
    invariant has_every_side(clashes, edits, i)

    earlier = edits[furthest]
    if next.site.start < earlier.site.end and not next.sides_with(earlier) {
      clashes.push(Clash { mine: earlier, theirs: next })
      clashes.push(Clash { mine: next, theirs: earlier })
    }

    if next.site.end > earlier.site.end { furthest = i }
  }

  clashes
}

// What overlaps one hook of a chain overlaps them all, so each of those gets one clash.
fn spread_along_chains(take swept: List<Clash>, edits: [Edited]) -> List<Clash> {
  proved require swept.size <= 2 * edits.size
  proved require are_overlaps_among(swept, edits) and has_every_side(swept, edits, edits.size)
  claim never panics
  claim are_overlaps_among(result, edits)
  claim every a in edits {
    every b in edits {
      if a.overlaps_wrongly(b) { mentions(result, a.owner) }
    }
  }

  var listed = List<Clash>(), over_chain = Map<Span, Edited>()
  for i, clash in take swept {
    invariant every site, theirs in over_chain {
      edits.has(theirs)
        and not site.is_apart_from(theirs.site)
        and (theirs.kind != :hook or theirs.site != site)
    }

    invariant every done in (old swept)[..i] {
      if done.mine.kind == :hook {
        over_chain.has(done.mine.site)
      } else {
        mentions(listed, done.mine.owner)
      }
    }

    if clash.mine.kind == :hook {
      over_chain[clash.mine.site] = clash.theirs
    } else {
      listed.push(clash)
    }
  }

  for i, mine in edits {
    invariant every clash in old swept {
      clash.mine.kind == :hook or mentions(listed, clash.mine.owner)
    }

    invariant every done in edits[..i] {
      if done.kind == :hook and over_chain.has(done.site) { mentions(listed, done.owner) }
    }

    if mine.kind == :hook and over_chain.get(mine.site) is some(theirs) {
      listed.push(Clash { mine, theirs })
    }
  }

  listed
}
