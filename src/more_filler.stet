// Adds filler areas to an image that may be in use. It returns a new cartridge, so a refusal
// changes nothing.
import ./cartridge { Area, Cartridge }
import ./span { Span }
import ./survey { Survey }
import ./tag { Kind, Name }

pub type CannotDeclare =
  | invalid(cartridge.Invalid)  // `create` wouldn't take these areas either.
  | overlaps(List<Overlap>)
  | covers(List<Covered>)

// A new area, and one that the image has.
pub data Overlap { area: Span, declared: Span }

// An edit or a hook that's installed, and the first new area that overlaps it.
pub data Covered { area: Span, owner: Name, kind: Kind, site: Span }

pub fn declare(before: Cartridge, areas: [Area]) -> Cartridge fails CannotDeclare {
  // The new areas are checked by themselves first, since a mistake in them comes before a refusal.
  added = with_areas(before, areas)

  var overlaps = List<Overlap>()
  for declared in before.areas {
    for area in added.areas_over(declared.span) {
      overlaps.push(Overlap { area: area.span, declared: declared.span })
    }
  }

  if not overlaps.is_empty() { fail :overlaps(overlaps) }

  // A tag isn't real if its edit or hook is in the filler, so that could never be undone.
  found = survey.of(before)
  covered = covered_by(added, found)
  if not covered.is_empty() { fail :covers(covered) }

  with_areas(before, before.areas + added.areas)
}

// The same game, with just these areas.
fn with_areas(current: Cartridge, areas: [Area]) -> Cartridge fails CannotDeclare {
  Cartridge.new(current.game, current.bank_size, areas) catch e { fail CannotDeclare.invalid(e) }
}

// In order of address.
fn covered_by(added: Cartridge, found: Survey) -> List<Covered> {
  var covered = List<Covered>()
  for allocation in found.allocations {
    site = allocation.site() else continue
    area = added.areas_over(site).first() else continue
    covered.push(Covered {
      area: area.span,
      owner: allocation.tag.owner,
      kind: allocation.tag.kind(),
      site,
    })
  }

  covered.sort_by_int(each_one => each_one.site.start)
  covered
}
