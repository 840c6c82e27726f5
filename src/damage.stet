// Notices where something other than this tool has written over an add-on.
import ./cartridge { Cartridge }
import ./span { Span }
import ./survey { Allocation, Survey }
import ./tag { Name }

pub data Damage { owner: Name, kind: Kind }

pub type Kind =
  | tags_lost
  | piece_changed(Span)
  | edit_overwritten(Span)
  | original_lost(Span)  // The copy of what this edit replaced has been changed.

pub Damage is Shown {
  fn text(self) -> Text {
    match @kind {
      :tags_lost => "some of the tags of {@owner} are missing, or don't belong together"
      :piece_changed(piece) => "something has overwritten the piece of {@owner} at {piece}"
      :edit_overwritten(site) => "something has overwritten the edit that {@owner} made at {site}"
      :original_lost(site) => "the bytes that {@owner} replaced at {site} are lost"
    }
  }
}

pub fn in_all(cartridge: Cartridge, found: Survey) -> List<Damage> {
  found.by_owner().values().flat_map(owned => in_add_on(cartridge, owned))
}

// `owned` is all of the allocations of one add-on.
pub fn in_add_on(cartridge: Cartridge, owned: [Allocation]) -> List<Damage> {
  require not owned.is_empty()

  var kinds = List<Kind>()
  if not is_complete(owned) { kinds.push(:tags_lost) }
  for allocation in owned {
    is_intact = has_intact_body(cartridge, allocation)
    if allocation.site() is some(site) {
      if not is_intact { kinds.push(:original_lost(site)) }
      if allocation.tag.site?.written_crc != tag.checksum(cartridge.bytes_in(site)) {
        kinds.push(:edit_overwritten(site))
      }
    } else if not is_intact {
      kinds.push(:piece_changed(allocation.body()))
    }
  }

  kinds.map(kind => Damage { owner: owned[0].tag.owner, kind })
}

pub fn has_intact_body(cartridge: Cartridge, allocation: Allocation) -> Bool {
  tag.checksum(cartridge.bytes_in(allocation.body())) == allocation.tag.body_crc
}

// A lost tag may have been an edit's, or a piece's that now looks free. So while one is lost, no
// other add-on can be kept clear of its owner.
pub fn lost_tags(found: Survey) -> List<Damage> {
  found.by_owner().filter_map((owner, owned) => {
    if is_complete(owned) { none } else { Damage { owner, kind: :tags_lost } }
  })
}

// Whether the tags are of one version, and have each of its numbers once.
fn is_complete(owned: [Allocation]) -> Bool {
  var is_seen = List.filled(owned.size, false)
  for allocation in owned {
    found = allocation.tag
    if found.version != owned[0].tag.version or found.count != owned.size { return false }
    if found.number >= owned.size or is_seen[found.number] { return false }
    is_seen[found.number] = true
  }

  true
}
