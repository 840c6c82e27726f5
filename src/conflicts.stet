// Finds the edits of a new add-on that can't be made.
import ./add_on { Edit }
import ./cartridge { Cartridge }
import ./span { Address, Span }
import ./survey { Survey }
import ./tag { Name }

pub data Conflict { site: Span, reason: Reason }

pub type Reason =
  | outside_game
  | in_filler(Span)
  | edited_by(Name, Span)
  | unexpected(at: Address, found: u8, expected: u8)

pub Conflict is Shown {
  fn text(self) -> Text {
    reason = match @reason {
      :outside_game => "goes past the end of the game"
      :in_filler(area) => "overlaps the filler area {area}"
      :edited_by(owner, site) => "overlaps the edit that {owner} made at {site}"
      :unexpected(at, found, expected) =>
        "expects {Int(expected).hex(2)} at {span.hex(at)}, but the game has {Int(found).hex(2)}"
    }

    "the edit at {@site} {reason}"
  }
}

// Returns every conflict, in order of address. The edits have to be in order and apart.
pub fn find(edits: [Edit], cartridge: Cartridge, found: Survey) -> List<Conflict> {
  var conflicts = List<Conflict>()
  for area in cartridge.areas {
    for change in overlapping(edits, area.span) {
      conflicts.push(Conflict { site: change.site(), reason: :in_filler(area.span) })
    }
  }

  for allocation in found.allocations {
    site = allocation.site() else continue
    for change in overlapping(edits, site) {
      conflicts.push(Conflict {
        site: change.site(),
        reason: :edited_by(allocation.tag.owner, site),
      })
    }
  }

  // An overlap already explains why an edit doesn't find the bytes that it expects.
  explained = Set.of(conflicts.map(conflict => conflict.site))
  for change in edits {
    if explained.has(change.site()) { continue }
    if mismatch(change, cartridge.game) is some(reason) {
      conflicts.push(Conflict { site: change.site(), reason })
    }
  }

  conflicts.sort_by_int(conflict => conflict.site.start)
  conflicts
}

fn overlapping(edits: [Edit], other: Span) -> [Edit] {
  rest = edits[edits.partition_point(change => change.site().end <= other.start)..]
  rest[..rest.partition_point(change => change.start < other.end)]
}

fn mismatch(change: Edit, game: [u8]) -> Reason? {
  present = game.slice(change.start, change.site().end) else return :outside_game
  expected = try change.expected
  same = present.common_prefix(expected).size
  if same == present.size { return none }
  :unexpected(change.start + same, present[same], expected[same])
}
