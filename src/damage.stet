// Notices where something other than this tool has written over an add-on. A clash with another
// add-on, which clashes.stet finds, is listed as damage too.
import crc
import ./cartridge { Cartridge }
import ./chains { Chains }
import ./clashes { Clash }
import ./span { Address, Span }
import ./survey { Allocation, Survey }
import ./tag { Name }

pub data Damage { owner: Name, kind: Kind }

pub type Kind =
  | tags_lost
  | piece_changed(Span)
  | edit_overwritten(Span)
  | original_lost(Span)     // The copy of what this edit replaced has been changed.
  | hook_overwritten(Span)  // The bytes of the hook at this site aren't where they belong.
  | copy_lost(Span)         // The copy of what this hook replaced has been changed.
  | then_changed(Span)
  | clash(Clash)

pub Damage is Shown {
  fn text(self) -> Text {
    match @kind {
      :tags_lost => "some of the tags of {@owner} are missing, or don't belong together"
      :piece_changed(piece) => "something has overwritten the piece of {@owner} at {piece}"
      :edit_overwritten(site) => "something has overwritten the edit that {@owner} made at {site}"
      :original_lost(site) => "the bytes that {@owner} replaced at {site} are lost"
      :hook_overwritten(site) => "something has overwritten the hook that {@owner} made at {site}"
      :copy_lost(site) =>
        "the bytes that {@owner} replaced at {site} are lost from the copy for its hook"
      :then_changed(site) =>
        "something has overwritten the `then` bytes of the hook that {@owner} made at {site}"
      :clash(clash) => clash.text()
    }
  }
}

// Whether the game has `size` bytes at `start`, and they have this checksum.
pub spec fn has_checksum(game: [u8], start: Int, size: Int, checksum: u32) -> Bool {
  0 <= start <= start + size <= game.size and crc.crc32_of(0, game[start..start + size]) == checksum
}

// Whether a piece, what an edit replaced, or a hook's `then` bytes have the checksum in the tag.
pub spec fn body_is_intact(cartridge: Cartridge, allocation: Allocation) -> Bool {
  size = allocation.tag.length - allocation.tag.slot_length()
  has_checksum(cartridge.game, allocation.span.end - size, size, allocation.tag.body_crc)
}

// Whether what an edit or a hook replaced can still be read.
pub spec fn record_is_intact(cartridge: Cartridge, allocation: Allocation) -> Bool {
  site = allocation.tag.site else return false
  link = site.link else return body_is_intact(cartridge, allocation)
  tag.is_sealed(cartridge.game, allocation.slot_end(), link.size, site.start + link.size)
}

// Whether its body, and any edit that it made, still have the checksums that its tag records.
pub spec fn is_intact(cartridge: Cartridge, allocation: Allocation) -> Bool {
  body_is_intact(cartridge, allocation)
    and if allocation.tag.site is some(site) and site.link is none {
      has_checksum(cartridge.game, site.start, allocation.tag.length, site.written_crc)
    } else {
      true
    }
}

// Whether a hook still has what it replaced, and its own bytes are where they belong.
pub spec fn is_linked(cartridge: Cartridge, hook: Allocation, hooks: Chains) -> Bool {
  site = hook.tag.site else return true
  link = site.link else return true
  end = Address.of(site.start + link.size) else return false
  place = hooks.place_for(Span { start: site.start, end }, link.rank)
  record_is_intact(cartridge, hook)
    and has_checksum(cartridge.game, place.start, link.size, site.written_crc)
}

// Whether the tags are of one version, and have each of its numbers once.
pub spec fn are_complete(owned: [Allocation]) -> Bool {
  every i, allocation in owned {
    allocation.tag.version == owned[0].tag.version
      and allocation.tag.number < allocation.tag.count
      and allocation.tag.count == owned.size
      and every j in 0..i { owned[j].tag.number != allocation.tag.number }
  }
}

pub spec fn is_undamaged(cartridge: Cartridge, owned: [Allocation], hooks: Chains) -> Bool {
  are_complete(owned) and every allocation in owned {
    is_intact(cartridge, allocation) and is_linked(cartridge, allocation, hooks)
  }
}

pub fn in_all(cartridge: Cartridge, found: Survey) -> List<Damage> {
  proved require every allocation in found.allocations { allocation.belongs_in(cartridge) }

  hooks = chains.of(found.allocations)
  found.by_owner().values().flat_map(owned => in_add_on(cartridge, owned, hooks))
    + from_clashes(clashes.overlaps_in(found.allocations))
    + from_clashes(clashes.ties_in(hooks.hooks))
}

pub fn from_clashes(take found: List<Clash>) -> List<Damage> {
  claim never panics
  claim result.size == (old found).size

  var listed = List<Damage>()
  for clash in take found {
    listed.push(Damage { owner: clash.mine.owner, kind: :clash(clash) })
  }

  listed
}

// `owned` is all of the allocations of one add-on.
pub fn in_add_on(cartridge: Cartridge, owned: [Allocation], hooks: Chains) -> List<Damage> {
  require not owned.is_empty()
  proved require every allocation in owned { allocation.belongs_in(cartridge) }
  claim result.is_empty() == is_undamaged(cartridge, owned, hooks)

  var listed = List<Damage>()
  if not is_complete(owned) {
    listed.push(Damage { owner: owned[0].tag.owner, kind: :tags_lost })
  }

  listed + in_parts(cartridge, owned, hooks)
}

// Whether each hook in the chain at this site has a place of its own, its copy as it was written,
// and its bytes where they belong. Another hook may only join a chain that's whole.
pub spec fn chain_is_whole(cartridge: Cartridge, site: Span, hooks: Chains) -> Bool {
  clashes.has_no_tie(site.start, site.size(), hooks.among) and every hook in hooks.among {
    if hook.is_hook_at(site.start, site.size()) {
      is_intact(cartridge, hook) and is_linked(cartridge, hook, hooks)
    }
  }
}

// The damage that keeps another hook from joining the chain at this site.
pub fn in_chain(cartridge: Cartridge, site: Span, hooks: Chains) -> List<Damage> {
  proved require every hook in hooks.among { hook.belongs_in(cartridge) }
  claim if result.is_empty() { chain_is_whole(cartridge, site, hooks) }

  chain = hooks.at(site)
  in_parts(cartridge, chain, hooks) + from_clashes(clashes.ties_in(chain))
}

fn in_parts(cartridge: Cartridge, parts: [Allocation], hooks: Chains) -> List<Damage> {
  proved require every part in parts { part.belongs_in(cartridge) }
  claim result.is_empty() == every part in parts {
    is_intact(cartridge, part) and is_linked(cartridge, part, hooks)
  }

  var listed = List<Damage>()
  for i, part in parts {
    invariant listed.is_empty() == every done in parts[..i] {
      is_intact(cartridge, done) and is_linked(cartridge, done, hooks)
    }

    for kind in in_part(cartridge, part, hooks) {
      listed.push(Damage { owner: part.tag.owner, kind })
    }
  }

  listed
}

fn in_part(cartridge: Cartridge, part: Allocation, hooks: Chains) -> List<Kind> {
  proved require part.belongs_in(cartridge)
  claim result.is_empty() == (is_intact(cartridge, part) and is_linked(cartridge, part, hooks))

  var kinds = List<Kind>()
  has_body = has_intact_body(cartridge, part)
  if part.site() is some(site) {
    if part.tag.link() is some(link) {
      if not has_intact_record(cartridge, part) { kinds.push(:copy_lost(site)) }
      if not has_body { kinds.push(:then_changed(site)) }
      if not holds_what_it_wrote(cartridge, part, hooks.place_for(site, link.rank)) {
        kinds.push(:hook_overwritten(site))
      }
    } else {
      if not has_body { kinds.push(:original_lost(site)) }
      if not holds_what_it_wrote(cartridge, part, site) { kinds.push(:edit_overwritten(site)) }
    }
  } else if not has_body {
    kinds.push(:piece_changed(part.body()))
  }

  kinds
}

fn holds_what_it_wrote(cartridge: Cartridge, allocation: Allocation, place: Span) -> Bool {
  allocation.tag.site?.written_crc == tag.checksum(cartridge.bytes_in(place))
}

fn has_intact_body(cartridge: Cartridge, allocation: Allocation) -> Bool {
  proved require allocation.belongs_in(cartridge)
  claim never panics
  claim result == body_is_intact(cartridge, allocation)

  checked = cartridge.game[allocation.slot().end..allocation.span.end]
  tag.checksum(checked) == allocation.tag.body_crc
}

pub fn has_intact_record(cartridge: Cartridge, allocation: Allocation) -> Bool {
  proved require allocation.belongs_in(cartridge)
  claim never panics
  claim result == record_is_intact(cartridge, allocation)

  site = allocation.site() else return false
  if allocation.tag.link() is none { return has_intact_body(cartridge, allocation) }
  cartridge.game.load_le32(allocation.slot().start)
    == tag.seal(cartridge.bytes_in(allocation.replaced()), site.end)
}

// A lost tag may have been an edit's, or a piece's that now looks free. So while one is lost, no
// other add-on can be kept clear of its owner.
pub fn lost_tags(found: Survey) -> List<Damage> {
  found.by_owner().filter_map((owner, owned) => {
    if is_complete(owned) { none } else { Damage { owner, kind: :tags_lost } }
  })
}

fn is_complete(owned: [Allocation]) -> Bool {
  claim result == are_complete(owned)

  var is_seen = List.filled(owned.size, false)
  for allocation in owned {
    found = allocation.tag
    if found.version != owned[0].tag.version or found.count != owned.size { return false }
    if found.number >= owned.size or is_seen[found.number] { return false }
    is_seen[found.number] = true
  }

  true
}
