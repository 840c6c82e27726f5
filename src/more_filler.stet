// Adds filler areas to an image that may be in use. It returns a new cartridge, so a refusal
// changes nothing.
import ./cartridge { Area, Cartridge }
import ./span { Span }

pub type CannotDeclare =
  | invalid(cartridge.Invalid)  // `create` wouldn't take these areas either.
  | overlaps(List<Overlap>)

// A new area, and one that the image has.
pub data Overlap { area: Span, declared: Span }

pub fn declare(before: Cartridge, areas: [Area]) -> Cartridge fails CannotDeclare {
  // The new areas are checked by themselves first, since a mistake in them comes before a refusal.
  added = with_areas(before, areas)

  var overlaps = List<Overlap>()
  for declared in before.areas {
    for area in added.areas_over(declared.span) {
      overlaps.push(Overlap { area: area.span, declared: declared.span })
    }
  }

  if not overlaps.is_empty() { fail :overlaps(overlaps) }

  with_areas(before, before.areas + added.areas)
}

// The same game, with just these areas.
fn with_areas(current: Cartridge, areas: [Area]) -> Cartridge fails CannotDeclare {
  Cartridge.new(current.game, current.bank_size, areas) catch e { fail CannotDeclare.invalid(e) }
}
