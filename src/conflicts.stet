// Finds the edits and hooks of a new add-on that can't be made.
import ./add_on { Change, Part }
import ./cartridge { Area, Cartridge }
import ./chains { Chains }
import ./span { Address, Span }
import ./survey { Allocation, Survey }
import ./tag { Kind, Name }

pub data Conflict { kind: Kind, site: Span, reason: Reason }

pub type Reason =
  | outside_game
  | in_filler(Span)
  | edited_by(Name, Kind, Span)
  | unexpected(at: Address, found: u8, expected: u8)

pub Conflict is Shown {
  fn text(self) -> Text {
    reason = match @reason {
      :outside_game => "goes past the end of the game"
      :in_filler(area) => "overlaps the filler area {area}"
      :edited_by(owner, kind, site) => "overlaps the {kind.noun} that {owner} made at {site}"
      :unexpected(at, found, expected) =>
        "expects {Int(expected).hex(2)} at {span.hex(at)}, but the game has {Int(found).hex(2)}"
    }

    "the {@kind.noun} at {@site} {reason}"
  }
}

pub spec fn avoid_areas(parts: [Part], areas: [Area]) -> Bool {
  every area in areas {
    every part in parts {
      if part is :change(change) { change.avoids(area.span.start, area.span.end) }
    }
  }
}

// Whether it's a hook that would be in one chain with this allocation.
pub fn joins(change: Change, allocation: Allocation) -> Bool {
  change.hook is not none
    and allocation.tag.site is some(site)
    and site.link is some(link)
    and site.start == change.start
    and link.size == change.code.bytes.size
}

pub spec fn avoid_sites(parts: [Part], allocations: [Allocation]) -> Bool {
  every allocation in allocations {
    every part in parts {
      if allocation.tag.site is some(site) and part is :change(change) {
        change.avoids(site.start, site.start + allocation.tag.site_length())
          or joins(change, allocation)
      }
    }
  }
}

// Whether the edit is inside the game, and finds the bytes that it expects. A hook looks for them
// at the end of its chain.
pub spec fn suits(change: Change, game: [u8], hooks: Chains) -> Bool {
  change.start + change.code.bytes.size <= game.size
    and if change.expected is some(was) {
      place = if change.hook is none {
        change.site()
      } else {
        hooks.place_of_original(change.site())
      }

      game.slice(place.start, place.end) == was[..]
    } else {
      true
    }
}

// Returns every conflict, in order of address.
pub fn find(parts: [Part], cartridge: Cartridge, found: Survey, hooks: Chains) -> List<Conflict> {
  proved require add_on.are_in_order(parts)
  proved require every part in parts { part.is_well_formed() }
  claim if result.is_empty() {
    avoid_areas(parts, cartridge.areas) and avoid_sites(parts, found.allocations)
  }

  claim if result.is_empty() {
    every part in parts {
      if part is :change(change) { suits(change, cartridge.game, hooks) }
    }
  }

  changes = parts[parts.partition_point(part => part is :piece(_))..]
  prove every part in parts { part is :piece(_) or changes.has(part) }

  var conflicts = List<Conflict>()
  for i, area in cartridge.areas {
    // The prover can find this by itself, but not reliably.
    invariant if conflicts.is_empty() { avoid_areas(changes, cartridge.areas[..i]) }

    for part in overlapping(changes, area.span) {
      :change(change) = part else continue
      conflicts.push(conflict_of(change, :in_filler(area.span)))
    }
  }

  for i, allocation in found.allocations {
    invariant if conflicts.is_empty() {
      avoid_areas(changes, cartridge.areas) and avoid_sites(changes, found.allocations[..i])
    }

    site = allocation.site() else continue
    for part in overlapping(changes, site) {
      :change(change) = part else continue
      if joins(change, allocation) { continue }
      conflicts.push(
        conflict_of(change, :edited_by(allocation.tag.owner, allocation.tag.kind(), site))
      )
    }
  }

  // An overlap already explains why an edit doesn't find the bytes that it expects.
  explained = Set.of(conflicts.map(conflict => conflict.site))
  for part in changes {
    :change(change) = part else continue
    if explained.has(change.site()) { continue }
    if mismatch(change, cartridge.game, hooks) is some(reason) {
      conflicts.push(conflict_of(change, reason))
    }
  }

  conflicts.sort_by_int(conflict => conflict.site.start)
  conflicts
}

fn conflict_of(change: Change, take reason: Reason) -> Conflict {
  Conflict { kind: change.kind(), site: change.site(), reason }
}

// `changes` has no pieces.
fn overlapping(changes: [Part], other: Span) -> [Part] {
  proved require add_on.are_in_order(changes) and every part in changes { part is :change(_) }
  claim every part in changes {
    if part is :change(change) { change.avoids(other.start, other.end) or result.has(part) }
  }

  first =
    changes.partition_point(part => part is :change(change) and change.site().end <= other.start)
  rest = changes[first..]
  count = rest.find_where(part => part is :change(change) and other.end <= change.start)
  rest[..count else rest.size]
}

fn mismatch(change: Change, game: [u8], hooks: Chains) -> Reason? {
  proved require change.is_well_formed()
  claim (result is none) == suits(change, game, hooks)

  site = change.site()
  if site.end > game.size { return :outside_game }
  place = if change.hook is none { site } else { hooks.place_of_original(site) }
  present = game[place.start..place.end]
  expected = try change.expected
  same = present.common_prefix(expected).size
  if same == present.size { return none }
  :unexpected(change.start + same, present[same], expected[same])
}
