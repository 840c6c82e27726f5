// Adds filler areas to an image that may be in use, or corrects their filler bytes. It returns a
// new cartridge, so a refusal changes nothing.
part proofs/declaration

import ./cartridge { Area, Cartridge }
import ./chains
import ./damage { Damage }
import ./span { Span }
import ./survey { Allocation, Survey }
import ./tag { Kind, Name }

pub type CannotDeclare =
  | invalid(cartridge.Invalid)  // `create` wouldn't take these areas either.
  | overlaps(List<Overlap>)
  | in_use(List<Tenant>)
  | covers(List<Covered>)
  | would_damage(List<Damage>)  // The new areas have valid tags in them, which would do this.

// A new area, and one that the image has.
pub data Overlap { area: Span, declared: Span }

// An area that would be replaced, and an add-on that has a tag in it.
pub data Tenant { area: Span, owner: Name }

// An edit or a hook that's installed, and the first new area that overlaps it.
pub data Covered { area: Span, owner: Name, kind: Kind, site: Span }

// Whether one of the new areas has this one's start and end, but another byte.
spec fn is_replaced(declared: Area, areas: [Area]) -> Bool {
  any area in areas {
    area.span == declared.span and area.filler != declared.filler
  }
}

spec fn not_replaced(before: Cartridge, areas: [Area]) -> List<Area> {
  before.areas.filter(declared => not is_replaced(declared, areas))
}

spec fn overlap(areas: [Area], others: [Area]) -> Bool {
  any area in areas {
    any other in others { not area.span.is_apart_from(other.span) }
  }
}

// Whether the allocation's tag or body shares a byte with one of the areas.
spec fn is_in(allocation: Allocation, areas: [Area]) -> Bool {
  any area in areas { not area.span.is_apart_from(allocation.span) }
}

// Whether the allocation's edit or hook shares a byte with one of the areas.
spec fn is_covered(allocation: Allocation, areas: [Area]) -> Bool {
  allocation.tag.site is some(site) and any area in areas {
    area.span.start < site.start + allocation.tag.site_length() and site.start < area.span.end
  }
}

// Whether it's the same game, with the new areas and the old ones that they don't replace.
pub spec fn is_declaration(areas: [Area], before: Cartridge, after: Cartridge) -> Bool {
  after.game == before.game
    and after.bank_size == before.bank_size
    and is_permutation(after.areas, not_replaced(before, areas) + areas)
}

pub fn declare(before: Cartridge, areas: [Area]) -> Cartridge fails CannotDeclare {
  spec tags = survey.of(before).allocations

  claim if succeeds { is_declaration(areas, before, result) }

  // It's what `create` makes of those areas, in whatever order that's given them.
  claim every all: List<Area> {
    if succeeds
        and is_permutation(all, not_replaced(before, areas) + areas)
        and Cartridge.new(before.game, before.bank_size, all) returns created {
      created == result
    }
  }

  // No add-on loses a tag, and any other that's found is in a new area.
  claim if succeeds {
    every allocation in tags { survey.of(result).allocations.has(allocation) }
  }

  claim if succeeds {
    every allocation in survey.of(result).allocations {
      tags.has(allocation) or any area in areas { allocation.span.is_within(area.span) }
    }
  }

  // Why it may be refused. With no add-on in the image, that's only for what `create` would refuse.
  claim (fails :invalid(_)) == not cartridge.are_valid_areas(areas, before.game.size)
  claim if fails :overlaps(_) { overlap(areas, not_replaced(before, areas)) }
  claim if fails :in_use(_) {
    any allocation in tags { is_in(allocation, areas) }
  }

  claim if fails :covers(_) {
    any allocation in tags { is_covered(allocation, areas) }
  }

  claim if fails :would_damage(_) {
    not tags.is_empty() and any after: Cartridge {
      is_declaration(areas, before, after) and survey.of(after).allocations != tags
    }
  }

  // The new areas are checked by themselves first, since a mistake in them comes before a refusal.
  added = with_areas(before, areas)

  kept = before.areas.filter(declared => not replaces(added, declared))
  prove kept == not_replaced(before, areas) by { keeps_the_same(before, areas, added) }
  var overlaps = List<Overlap>()
  for i, declared in kept {
    invariant overlaps.is_empty() == not overlap(added.areas, kept[..i])

    for area in added.areas_over(declared.span) {
      overlaps.push(Overlap { area: area.span, declared: declared.span })
    }
  }

  if not overlaps.is_empty() { fail :overlaps(overlaps) }

  // A tag isn't real unless it records its area's filler byte.
  found = survey.of(before)
  tenants = tenants_of(added, found)
  if not tenants.is_empty() { fail :in_use(tenants) }

  // Nor is it if its edit or hook is in the filler, so that could never be undone.
  covered = covered_by(added, found)
  if not covered.is_empty() { fail :covers(covered) }

  proof cartridge.are_valid_together(kept, added)
  after = with_areas(before, kept + added.areas)
  prove is_declaration(areas, before, after)
  proof keeps_tags(areas, before, after)
  prove every all: List<Area> {
    if is_permutation(all, after.areas)
        and Cartridge.new(after.game, after.bank_size, all) returns created {
      created == after
    }
  } by {
    cartridge.is_made_in_any_order(after, all)
  }

  // Any valid tag in the new areas is real from now on, as it would be after `create`.
  found_after = survey.of(after)
  if found_after.allocations != found.allocations {
    harm = harm_done(before, found, after, found_after)
    if not harm.is_empty() { fail :would_damage(harm) }
  }

  after
}

// The same game, with just these areas.
fn with_areas(current: Cartridge, areas: [Area]) -> Cartridge fails CannotDeclare {
  Cartridge.new(current.game, current.bank_size, areas) catch e { fail CannotDeclare.invalid(e) }
}

fn replaces(added: Cartridge, declared: Area) -> Bool {
  claim result == is_replaced(declared, added.areas)

  added.areas_over(declared.span)
    .any(area => area.span == declared.span and area.filler != declared.filler)
}

// Each add-on comes once for each area, in order of address.
fn tenants_of(added: Cartridge, found: Survey) -> List<Tenant> {
  claim result.is_empty()
    == every allocation in found.allocations { not is_in(allocation, added.areas) }

  var tenants = Set<Tenant>()
  for allocation in found.allocations {
    area = added.areas_over(allocation.span).first() else continue
    tenants.add(Tenant { area: area.span, owner: allocation.tag.owner })
  }

  tenants.keys()
}

// In order of address.
fn covered_by(added: Cartridge, found: Survey) -> List<Covered> {
  proved require every allocation in found.allocations { allocation.is_well_formed() }
  claim result.is_empty()
    == every allocation in found.allocations { not is_covered(allocation, added.areas) }

  var covered = List<Covered>()
  for allocation in found.allocations {
    site = allocation.site() else continue
    area = added.areas_over(site).first() else continue
    covered.push(Covered {
      area: area.span,
      owner: allocation.tag.owner,
      kind: allocation.tag.kind(),
      site,
    })
  }

  covered.sort_by_int(each_one => each_one.site.start)
  covered
}

// The new damage in add-ons that had all of their tags, and in chains that were whole. An add-on
// that lacked some may have found them, along with damage that was there all along.
fn harm_done(
  before: Cartridge,
  found: Survey,
  after: Cartridge,
  found_after: Survey,
) -> List<Damage> {
  proved require every allocation in found.allocations { allocation.belongs_in(before) }
  proved require every allocation in found_after.allocations { allocation.belongs_in(after) }
  claim if found.allocations.is_empty() { result.is_empty() }

  known = Set.of(damage.in_all(before, found))
  complete =
    found.by_owner().filter((owner, _) => not known.has(Damage { owner, kind: :tags_lost }))
  var harm = damage.in_all(after, found_after)
    .filter(problem => complete.has(problem.owner) and not known.has(problem))

  // A leftover hook can break a chain, and be the only one that's damaged.
  hooks = chains.of(found.allocations)
  hooks_after = chains.of(found_after.allocations)
  for chain in hooks.all() {
    site = chain[0].site() else panic("a hook has a site")
    if not damage.in_chain(before, site, hooks).is_empty() { continue }
    harm.append(
      damage.in_chain(after, site, hooks_after).filter(problem => not complete.has(problem.owner))
    )
  }

  harm
}
