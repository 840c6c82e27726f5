// Notices where something other than this tool has written over an add-on.
import crc
import ./cartridge { Cartridge }
import ./span { Span }
import ./survey { Allocation, Survey }
import ./tag { Name }

pub data Damage { owner: Name, kind: Kind }

pub type Kind =
  | tags_lost
  | piece_changed(Span)
  | edit_overwritten(Span)
  | original_lost(Span)  // The copy of what this edit replaced has been changed.

pub Damage is Shown {
  fn text(self) -> Text {
    match @kind {
      :tags_lost => "some of the tags of {@owner} are missing, or don't belong together"
      :piece_changed(piece) => "something has overwritten the piece of {@owner} at {piece}"
      :edit_overwritten(site) => "something has overwritten the edit that {@owner} made at {site}"
      :original_lost(site) => "the bytes that {@owner} replaced at {site} are lost"
    }
  }
}

// Whether the game has `size` bytes at `start`, and they have this checksum.
spec fn has_checksum(game: [u8], start: Int, size: Int, checksum: u32) -> Bool {
  0 <= start <= start + size <= game.size and crc.crc32_of(0, game[start..start + size]) == checksum
}

pub spec fn body_is_intact(cartridge: Cartridge, allocation: Allocation) -> Bool {
  found = allocation.tag
  has_checksum(cartridge.game, allocation.span.end - found.length, found.length, found.body_crc)
}

// Whether its body, and any edit that it made, still have the checksums that its tag records.
pub spec fn is_intact(cartridge: Cartridge, allocation: Allocation) -> Bool {
  body_is_intact(cartridge, allocation)
    and if allocation.tag.site is some(site) {
      has_checksum(cartridge.game, site.start, allocation.tag.length, site.written_crc)
    } else {
      true
    }
}

// Whether the tags are of one version, and have each of its numbers once.
pub spec fn are_complete(owned: [Allocation]) -> Bool {
  every i, allocation in owned {
    allocation.tag.version == owned[0].tag.version
      and allocation.tag.number < allocation.tag.count
      and allocation.tag.count == owned.size
      and every j in 0..i { owned[j].tag.number != allocation.tag.number }
  }
}

pub spec fn is_undamaged(cartridge: Cartridge, owned: [Allocation]) -> Bool {
  are_complete(owned) and every allocation in owned { is_intact(cartridge, allocation) }
}

pub fn in_all(cartridge: Cartridge, found: Survey) -> List<Damage> {
  found.by_owner().values().flat_map(owned => in_add_on(cartridge, owned))
}

// `owned` is all of the allocations of one add-on.
pub fn in_add_on(cartridge: Cartridge, owned: [Allocation]) -> List<Damage> {
  require not owned.is_empty()
  claim result.is_empty() == is_undamaged(cartridge, owned)

  var kinds = List<Kind>()
  if not is_complete(owned) { kinds.push(:tags_lost) }
  for i, allocation in owned {
    invariant kinds.is_empty()
      == (are_complete(owned) and every done in owned[..i] { is_intact(cartridge, done) })

    has_body = has_intact_body(cartridge, allocation)
    if allocation.site() is some(site) {
      if not has_body { kinds.push(:original_lost(site)) }
      if allocation.tag.site?.written_crc != tag.checksum(cartridge.bytes_in(site)) {
        kinds.push(:edit_overwritten(site))
      }
    } else if not has_body {
      kinds.push(:piece_changed(allocation.body()))
    }
  }

  kinds.map(kind => Damage { owner: owned[0].tag.owner, kind })
}

pub fn has_intact_body(cartridge: Cartridge, allocation: Allocation) -> Bool {
  claim result == body_is_intact(cartridge, allocation)

  tag.checksum(cartridge.bytes_in(allocation.body())) == allocation.tag.body_crc
}

// A lost tag may have been an edit's, or a piece's that now looks free. So while one is lost, no
// other add-on can be kept clear of its owner.
pub fn lost_tags(found: Survey) -> List<Damage> {
  found.by_owner().filter_map((owner, owned) => {
    if is_complete(owned) { none } else { Damage { owner, kind: :tags_lost } }
  })
}

fn is_complete(owned: [Allocation]) -> Bool {
  claim result == are_complete(owned)

  var is_seen = List.filled(owned.size, false)
  for allocation in owned {
    found = allocation.tag
    if found.version != owned[0].tag.version or found.count != owned.size { return false }
    if found.number >= owned.size or is_seen[found.number] { return false }
    is_seen[found.number] = true
  }

  true
}
