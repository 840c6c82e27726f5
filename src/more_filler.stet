// Adds filler areas to an image that may be in use. It returns a new cartridge, so a refusal
// changes nothing.
import ./cartridge { Area, Cartridge }
import ./chains
import ./damage { Damage }
import ./span { Span }
import ./survey { Survey }
import ./tag { Kind, Name }

pub type CannotDeclare =
  | invalid(cartridge.Invalid)  // `create` wouldn't take these areas either.
  | overlaps(List<Overlap>)
  | covers(List<Covered>)
  | would_damage(List<Damage>)  // The new areas have valid tags in them, which would do this.

// A new area, and one that the image has.
pub data Overlap { area: Span, declared: Span }

// An edit or a hook that's installed, and the first new area that overlaps it.
pub data Covered { area: Span, owner: Name, kind: Kind, site: Span }

pub fn declare(before: Cartridge, areas: [Area]) -> Cartridge fails CannotDeclare {
  // The new areas are checked by themselves first, since a mistake in them comes before a refusal.
  added = with_areas(before, areas)

  var overlaps = List<Overlap>()
  for declared in before.areas {
    for area in added.areas_over(declared.span) {
      overlaps.push(Overlap { area: area.span, declared: declared.span })
    }
  }

  if not overlaps.is_empty() { fail :overlaps(overlaps) }

  // A tag isn't real if its edit or hook is in the filler, so that could never be undone.
  found = survey.of(before)
  covered = covered_by(added, found)
  if not covered.is_empty() { fail :covers(covered) }

  after = with_areas(before, before.areas + added.areas)

  // Any valid tag in the new areas is real from now on, as it would be after `create`.
  found_after = survey.of(after)
  if found_after.allocations != found.allocations {
    harm = harm_done(before, found, after, found_after)
    if not harm.is_empty() { fail :would_damage(harm) }
  }

  after
}

// The same game, with just these areas.
fn with_areas(current: Cartridge, areas: [Area]) -> Cartridge fails CannotDeclare {
  Cartridge.new(current.game, current.bank_size, areas) catch e { fail CannotDeclare.invalid(e) }
}

// In order of address.
fn covered_by(added: Cartridge, found: Survey) -> List<Covered> {
  var covered = List<Covered>()
  for allocation in found.allocations {
    site = allocation.site() else continue
    area = added.areas_over(site).first() else continue
    covered.push(Covered {
      area: area.span,
      owner: allocation.tag.owner,
      kind: allocation.tag.kind(),
      site,
    })
  }

  covered.sort_by_int(each_one => each_one.site.start)
  covered
}

// The new damage in add-ons that had all of their tags, and in chains that were whole. An add-on
// that lacked some may have found them, along with damage that was there all along.
fn harm_done(
  before: Cartridge,
  found: Survey,
  after: Cartridge,
  found_after: Survey,
) -> List<Damage> {
  proved require every allocation in found.allocations { allocation.belongs_in(before) }
  proved require every allocation in found_after.allocations { allocation.belongs_in(after) }

  known = Set.of(damage.in_all(before, found))
  complete =
    found.by_owner().filter((owner, _) => not known.has(Damage { owner, kind: :tags_lost }))
  var harm = damage.in_all(after, found_after)
    .filter(problem => complete.has(problem.owner) and not known.has(problem))

  // A stray hook can break a chain, and be the only one that's damaged.
  hooks = chains.of(found.allocations)
  hooks_after = chains.of(found_after.allocations)
  for chain in hooks.all() {
    site = chain[0].site() else panic("a hook has a site")
    if not damage.in_chain(before, site, hooks).is_empty() { continue }
    harm.append(
      damage.in_chain(after, site, hooks_after).filter(problem => not complete.has(problem.owner))
    )
  }

  harm
}
