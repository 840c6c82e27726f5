// Finds the edits of a new add-on that can't be made.
import ./add_on { Edit }
import ./cartridge { Area, Cartridge }
import ./span { Address, Span }
import ./survey { Allocation, Survey }
import ./tag { Name }

pub data Conflict { site: Span, reason: Reason }

pub type Reason =
  | outside_game
  | in_filler(Span)
  | edited_by(Name, Span)
  | unexpected(at: Address, found: u8, expected: u8)

pub Conflict is Shown {
  fn text(self) -> Text {
    reason = match @reason {
      :outside_game => "goes past the end of the game"
      :in_filler(area) => "overlaps the filler area {area}"
      :edited_by(owner, site) => "overlaps the edit that {owner} made at {site}"
      :unexpected(at, found, expected) =>
        "expects {Int(expected).hex(2)} at {span.hex(at)}, but the game has {Int(found).hex(2)}"
    }

    "the edit at {@site} {reason}"
  }
}

pub spec fn avoid_areas(edits: [Edit], areas: [Area]) -> Bool {
  every area in areas {
    every change in edits { change.avoids(area.span.start, area.span.end) }
  }
}

pub spec fn avoid_sites(edits: [Edit], allocations: [Allocation]) -> Bool {
  every allocation in allocations {
    if allocation.tag.site is some(site) {
      every change in edits {
        change.avoids(site.start, site.start + allocation.tag.length)
      }
    }
  }
}

// Whether the edit is inside the game, and finds the bytes that it expects.
pub spec fn suits(change: Edit, game: [u8]) -> Bool {
  end = change.start + change.code.bytes.size
  end <= game.size
    and if change.expected is some(was) { game[change.start..end] == was } else { true }
}

// Returns every conflict, in order of address.
pub fn find(edits: [Edit], cartridge: Cartridge, found: Survey) -> List<Conflict> {
  proved require add_on.are_in_order(edits)
  proved require every change in edits { change.is_well_formed() }
  claim if result.is_empty() {
    avoid_areas(edits, cartridge.areas) and avoid_sites(edits, found.allocations)
  }

  claim if result.is_empty() {
    every change in edits { suits(change, cartridge.game) }
  }

  var conflicts = List<Conflict>()
  for i, area in cartridge.areas {
    invariant if conflicts.is_empty() { avoid_areas(edits, cartridge.areas[..i]) }

    for change in overlapping(edits, area.span) {
      conflicts.push(Conflict { site: change.site(), reason: :in_filler(area.span) })
    }
  }

  for i, allocation in found.allocations {
    invariant if conflicts.is_empty() {
      avoid_areas(edits, cartridge.areas) and avoid_sites(edits, found.allocations[..i])
    }

    site = allocation.site() else continue
    for change in overlapping(edits, site) {
      conflicts.push(Conflict {
        site: change.site(),
        reason: :edited_by(allocation.tag.owner, site),
      })
    }
  }

  // An overlap already explains why an edit doesn't find the bytes that it expects.
  explained = Set.of(conflicts.map(conflict => conflict.site))
  for change in edits {
    if explained.has(change.site()) { continue }
    if mismatch(change, cartridge.game) is some(reason) {
      conflicts.push(Conflict { site: change.site(), reason })
    }
  }

  conflicts.sort_by_int(conflict => conflict.site.start)
  conflicts
}

fn overlapping(edits: [Edit], other: Span) -> [Edit] {
  proved require add_on.are_in_order(edits)
  claim if result.is_empty() {
    every change in edits { change.avoids(other.start, other.end) }
  }

  rest = edits[edits.partition_point(change => change.site().end <= other.start)..]
  rest[..rest.partition_point(change => change.start < other.end)]
}

fn mismatch(change: Edit, game: [u8]) -> Reason? {
  proved require change.is_well_formed()
  claim (result is none) == suits(change, game)

  present = game.slice(change.start, change.site().end) else return :outside_game
  expected = try change.expected
  same = present.common_prefix(expected).size
  if same == present.size { return none }
  :unexpected(change.start + same, present[same], expected[same])
}
