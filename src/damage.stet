// Notices where something other than this tool has written over an add-on.
import crc
import ./cartridge { Cartridge }
import ./chains { Chains }
import ./span { Address, Span }
import ./survey { Allocation, Survey }
import ./tag { Name }

pub data Damage { owner: Name, kind: Kind }

pub type Kind =
  | tags_lost
  | piece_changed(Span)
  | edit_overwritten(Span)
  | original_lost(Span)     // The copy of what this edit replaced has been changed.
  | hook_overwritten(Span)  // The bytes of the hook at this site aren't where they belong.
  | copy_lost(Span)         // The copy of what this hook replaced has been changed.
  | then_changed(Span)
  | edit_shared(Edited, theirs: Edited)

pub Damage is Shown {
  fn text(self) -> Text {
    match @kind {
      :tags_lost => "some of the tags of {@owner} are missing, or don't belong together"
      :piece_changed(piece) => "something has overwritten the piece of {@owner} at {piece}"
      :edit_overwritten(site) => "something has overwritten the edit that {@owner} made at {site}"
      :original_lost(site) => "the bytes that {@owner} replaced at {site} are lost"
      :hook_overwritten(site) => "something has overwritten the hook that {@owner} made at {site}"
      :copy_lost(site) =>
        "the bytes that {@owner} replaced at {site} are lost from the copy for its hook"
      :then_changed(site) =>
        "something has overwritten the `then` bytes of the hook that {@owner} made at {site}"
      :edit_shared(mine, theirs) => {
        noun = if theirs.kind == mine.kind { "one" } else { theirs.kind.noun }
        "the {mine.kind.noun} that {@owner} made at {mine.site} "
          + "overlaps the {noun} that {theirs.owner} made at {theirs.site}"
      }
    }
  }
}

// Whether the game has `size` bytes at `start`, and they have this checksum.
pub spec fn has_checksum(game: [u8], start: Int, size: Int, checksum: u32) -> Bool {
  0 <= start <= start + size <= game.size and crc.crc32_of(0, game[start..start + size]) == checksum
}

// Whether a piece, what an edit replaced, or a hook's `then` bytes have the checksum in the tag.
pub spec fn body_is_intact(cartridge: Cartridge, allocation: Allocation) -> Bool {
  size = allocation.tag.length - allocation.tag.slot_length()
  has_checksum(cartridge.game, allocation.span.end - size, size, allocation.tag.body_crc)
}

// Whether what an edit or a hook replaced can still be read.
pub spec fn record_is_intact(cartridge: Cartridge, allocation: Allocation) -> Bool {
  site = allocation.tag.site else return false
  link = site.link else return body_is_intact(cartridge, allocation)
  tag.is_sealed(cartridge.game, allocation.slot_end(), link.size, site.start + link.size)
}

// Whether its body, and any edit that it made, still have the checksums that its tag records.
pub spec fn is_intact(cartridge: Cartridge, allocation: Allocation) -> Bool {
  body_is_intact(cartridge, allocation)
    and if allocation.tag.site is some(site) and site.link is none {
      has_checksum(cartridge.game, site.start, allocation.tag.length, site.written_crc)
    } else {
      true
    }
}

// Whether a hook still has what it replaced, and its own bytes are where they belong.
pub spec fn is_linked(cartridge: Cartridge, hook: Allocation, hooks: Chains) -> Bool {
  site = hook.tag.site else return true
  link = site.link else return true
  end = Address.of(site.start + link.size) else return false
  place = hooks.place_for(Span { start: site.start, end }, link.rank)
  record_is_intact(cartridge, hook)
    and has_checksum(cartridge.game, place.start, link.size, site.written_crc)
}

// Whether the tags are of one version, and have each of its numbers once.
pub spec fn are_complete(owned: [Allocation]) -> Bool {
  every i, allocation in owned {
    allocation.tag.version == owned[0].tag.version
      and allocation.tag.number < allocation.tag.count
      and allocation.tag.count == owned.size
      and every j in 0..i { owned[j].tag.number != allocation.tag.number }
  }
}

pub spec fn is_undamaged(cartridge: Cartridge, owned: [Allocation], hooks: Chains) -> Bool {
  are_complete(owned) and every allocation in owned {
    is_intact(cartridge, allocation) and is_linked(cartridge, allocation, hooks)
  }
}

pub fn in_all(cartridge: Cartridge, found: Survey) -> List<Damage> {
  proved require every allocation in found.allocations { allocation.belongs_in(cartridge) }

  hooks = chains.of(found.allocations)
  found.by_owner().values().flat_map(owned => in_add_on(cartridge, owned, hooks))
    + shared_edits(found.allocations)
    + tied(hooks.hooks)
}

// `owned` is all of the allocations of one add-on.
pub fn in_add_on(cartridge: Cartridge, owned: [Allocation], hooks: Chains) -> List<Damage> {
  require not owned.is_empty()
  proved require every allocation in owned { allocation.belongs_in(cartridge) }
  claim result.is_empty() == is_undamaged(cartridge, owned, hooks)

  var listed = List<Damage>()
  if not is_complete(owned) {
    listed.push(Damage { owner: owned[0].tag.owner, kind: :tags_lost })
  }

  listed + in_parts(cartridge, owned, hooks)
}

// Whether each hook in this chain still has what it replaced, and has a place of its own.
pub spec fn is_open(
  cartridge: Cartridge,
  start: Int,
  size: Int,
  allocations: [Allocation],
) -> Bool {
  every a in allocations {
    if a.is_hook_at(start, size) {
      record_is_intact(cartridge, a) and every b in allocations { not are_tied(a, b) }
    }
  }
}

// Whether each hook in this chain has its copy as it was written, and its bytes where they belong.
pub spec fn is_whole(cartridge: Cartridge, site: Span, hooks: Chains) -> Bool {
  opaque

  every hook in hooks.among {
    if hook.is_hook_at(site.start, site.size()) {
      is_intact(cartridge, hook) and is_linked(cartridge, hook, hooks)
    }
  }
}

// The damage that keeps another hook from joining the chain at this site.
pub fn in_chain(cartridge: Cartridge, site: Span, hooks: Chains) -> List<Damage> {
  proved require every hook in hooks.among { hook.belongs_in(cartridge) }
  claim if result.is_empty() { is_open(cartridge, site.start, site.size(), hooks.among) }
  claim if result.is_empty() { is_whole(cartridge, site, hooks) }

  chain = hooks.at(site)
  in_parts(cartridge, chain, hooks) + tied(chain)
}

fn in_parts(cartridge: Cartridge, parts: [Allocation], hooks: Chains) -> List<Damage> {
  proved require every part in parts { part.belongs_in(cartridge) }
  claim result.is_empty() == every part in parts {
    is_intact(cartridge, part) and is_linked(cartridge, part, hooks)
  }

  var listed = List<Damage>()
  for i, part in parts {
    invariant listed.is_empty() == every done in parts[..i] {
      is_intact(cartridge, done) and is_linked(cartridge, done, hooks)
    }

    for kind in in_part(cartridge, part, hooks) {
      listed.push(Damage { owner: part.tag.owner, kind })
    }
  }

  listed
}

fn in_part(cartridge: Cartridge, part: Allocation, hooks: Chains) -> List<Kind> {
  proved require part.belongs_in(cartridge)
  claim result.is_empty() == (is_intact(cartridge, part) and is_linked(cartridge, part, hooks))

  var kinds = List<Kind>()
  has_body = has_intact_body(cartridge, part)
  if part.site() is some(site) {
    if part.tag.link() is some(link) {
      if not has_intact_record(cartridge, part) { kinds.push(:copy_lost(site)) }
      if not has_body { kinds.push(:then_changed(site)) }
      if not has_written(cartridge, part, hooks.place_for(site, link.rank)) {
        kinds.push(:hook_overwritten(site))
      }
    } else {
      if not has_body { kinds.push(:original_lost(site)) }
      if not has_written(cartridge, part, site) { kinds.push(:edit_overwritten(site)) }
    }
  } else if not has_body {
    kinds.push(:piece_changed(part.body()))
  }

  kinds
}

fn has_written(cartridge: Cartridge, allocation: Allocation, place: Span) -> Bool {
  allocation.tag.site?.written_crc == tag.checksum(cartridge.bytes_in(place))
}

fn has_intact_body(cartridge: Cartridge, allocation: Allocation) -> Bool {
  proved require allocation.belongs_in(cartridge)
  claim never panics
  claim result == body_is_intact(cartridge, allocation)

  checked = cartridge.game[allocation.slot().end..allocation.span.end]
  tag.checksum(checked) == allocation.tag.body_crc
}

pub fn has_intact_record(cartridge: Cartridge, allocation: Allocation) -> Bool {
  proved require allocation.belongs_in(cartridge)
  claim never panics
  claim result == record_is_intact(cartridge, allocation)

  site = allocation.site() else return false
  if allocation.tag.link() is none { return has_intact_body(cartridge, allocation) }
  cartridge.game.load_le32(allocation.slot().start)
    == tag.seal(cartridge.bytes_in(allocation.replaced()), site.end)
}

// A lost tag may have been an edit's, or a piece's that now looks free. So while one is lost, no
// other add-on can be kept clear of its owner.
pub fn lost_tags(found: Survey) -> List<Damage> {
  found.by_owner().filter_map((owner, owned) => {
    if is_complete(owned) { none } else { Damage { owner, kind: :tags_lost } }
  })
}

fn is_complete(owned: [Allocation]) -> Bool {
  claim result == are_complete(owned)

  var is_seen = List.filled(owned.size, false)
  for allocation in owned {
    found = allocation.tag
    if found.version != owned[0].tag.version or found.count != owned.size { return false }
    if found.number >= owned.size or is_seen[found.number] { return false }
    is_seen[found.number] = true
  }

  true
}

// Whether they're edits or hooks with a byte of the game in common.
pub spec fn overlap(a: Allocation, b: Allocation) -> Bool {
  a.tag.site is some(first)
    and b.tag.site is some(second)
    and first.start < second.start + b.tag.site_length()
    and second.start < first.start + a.tag.site_length()
}

// Whether they overlap, and are neither one add-on's edits nor hooks of one chain.
pub spec fn are_rivals(a: Allocation, b: Allocation) -> Bool {
  overlap(a, b)
    and not a.is_chained_with(b)
    and (a.is_hook() or b.is_hook() or a.tag.owner != b.tag.owner)
}

// Whether two hooks have the same place in one chain.
pub spec fn are_tied(a: Allocation, b: Allocation) -> Bool {
  a != b and a.is_chained_with(b) and a.rank() == b.rank()
}

pub spec fn has_rival(name: Str, allocations: [Allocation]) -> Bool {
  any a in allocations {
    a.tag.owner == name and any b in allocations { are_rivals(a, b) or are_tied(a, b) }
  }
}

// An edit or a hook.
pub data Edited { owner: Name, site: Span, kind: tag.Kind }

fn edited_by(allocation: Allocation) -> Edited? {
  Edited { owner: allocation.tag.owner, site: try allocation.site(), kind: allocation.tag.kind() }
}

fn Edited.sides_with(self, other: Edited) -> Bool {
  @kind == other.kind and if @kind == :hook { @site == other.site } else { @owner == other.owner }
}

spec fn Edited.clashes_with(self, other: Edited) -> Bool {
  not @sides_with(other) and not @site.is_apart_from(other.site)
}

spec fn mentions(listed: [Damage], owner: Str) -> Bool {
  any found in listed { found.owner == owner }
}

// No install lets two add-ons edit one byte, but merging two patched images can. If both wrote the
// same there, every checksum still matches, and yet undoing either edit would break the other.
pub fn shared_edits(allocations: [Allocation]) -> List<Damage> {
  proved require every allocation in allocations { allocation.is_well_formed() }
  claim never panics
  claim every found in result { has_rival(found.owner, allocations) }
  claim every a in allocations {
    every b in allocations {
      if are_rivals(a, b) { mentions(result, a.tag.owner) }
    }
  }

  var edits = allocations.filter_map(edited_by)
  edits.sort_by_int(edited => edited.site.start)

  prove every a in allocations {
    a.tag.site is none or any edited in edits { edited.is_for(a) }
  }

  prove every edited in edits {
    any a in allocations { edited.is_for(a) }
  }

  listed_clashes(edits)
}

spec fn Edited.is_for(self, allocation: Allocation) -> Bool {
  @owner == allocation.tag.owner
    and @kind == allocation.tag.kind()
    and allocation.tag.site is some(site)
    and @site.start == site.start
    and @site.size() == allocation.tag.site_length()
}

spec fn has_clash(owner: Str, edits: [Edited]) -> Bool {
  any a in edits {
    a.owner == owner and any b in edits { a.clashes_with(b) }
  }
}

fn listed_clashes(edits: [Edited]) -> List<Damage> {
  proved require edits.is_sorted_by(edited => edited.site.start)
  proved require every edited in edits { edited.site.size() > 0 }
  claim never panics
  claim every found in result { has_clash(found.owner, edits) }
  claim every a in edits {
    every b in edits {
      if a.clashes_with(b) { mentions(result, a.owner) }
    }
  }

  clashes = clashes_among(edits)
  var shared = List<Damage>(), chain_rivals = Map<Span, Edited>()
  for i, clash in clashes {
    invariant every found in shared { has_clash(found.owner, edits) }
    invariant every site, rival in chain_rivals {
      edits.has(rival)
        and not site.is_apart_from(rival.site)
        and (rival.kind != :hook or rival.site != site)
    }

    invariant every done in clashes[..i] {
      if done.mine.kind == :hook {
        chain_rivals.has(done.mine.site)
      } else {
        mentions(shared, done.mine.owner)
      }
    }

    if clash.mine.kind == :hook {
      chain_rivals[clash.mine.site] = clash.theirs
    } else {
      shared.push(clash.mine.shared_with(clash.theirs))
    }
  }

  // What overlaps one hook of a chain overlaps them all.
  for i, edited in edits {
    invariant every clash in clashes {
      clash.mine.kind == :hook or mentions(shared, clash.mine.owner)
    }

    invariant every done in edits[..i] {
      if done.kind == :hook and chain_rivals.has(done.site) { mentions(shared, done.owner) }
    }

    if edited.kind == :hook and chain_rivals.get(edited.site) is some(rival) {
      shared.push(edited.shared_with(rival))
    }
  }

  shared
}

// What's wrong between this add-on's edits and hooks, and any others.
pub fn rivals_of(name: Str, allocations: [Allocation]) -> List<Damage> {
  proved require every allocation in allocations { allocation.is_well_formed() }
  proved require survey.are_in_order(allocations)
  claim never panics
  claim result.is_empty() == not has_rival(name, allocations)

  hooks = chains.of(allocations).hooks
  overlaps = shared_edits(allocations)
  ties = tied(hooks)
  prove every found in ties { has_rival(found.owner, allocations) }
  prove if has_rival(name, allocations) { mentions(overlaps, name) or mentions(ties, name) }
  (overlaps + ties).filter(found => found.owner == name)
}

// A merge can also give two hooks one rank.
pub fn tied(hooks: [Allocation]) -> List<Damage> {
  proved require every hook in hooks { hook.is_hook() and hook.is_well_formed() }
  proved require chains.are_in_order(hooks)
  claim never panics
  claim if hooks.all_distinct(hook => hook.span) {
    every found in result { has_rival(found.owner, hooks) }
  }

  claim every a in hooks {
    every b in hooks {
      if are_tied(a, b) { mentions(result, a.tag.owner) }
    }
  }

  var shared = List<Damage>()
  for i in 1..hooks.size {
    (some(first), some(second)) = (edited_by(hooks[i - 1]), edited_by(hooks[i])) else continue
    if first.site == second.site and hooks[i - 1].rank() == hooks[i].rank() {
      shared.push(first.shared_with(second))
      shared.push(second.shared_with(first))
    }
  }

  shared
}

data Clash { mine: Edited, theirs: Edited }

spec fn has_side_of(clashes: [Clash], edited: Edited) -> Bool {
  any clash in clashes { clash.mine.sides_with(edited) }
}

// Each edit is only compared with the earlier one that reaches furthest, so that the list can't
// grow faster than the image. That's enough to name every add-on or chain that has a clash.
fn clashes_among(edits: [Edited]) -> List<Clash> {
  proved require edits.is_sorted_by(edited => edited.site.start)
  proved require every edited in edits { edited.site.size() > 0 }
  claim never panics
  claim result.size <= 2 * edits.size
  claim every clash in result {
    edits.has(clash.mine) and edits.has(clash.theirs) and clash.mine.clashes_with(clash.theirs)
  }

  claim every a in edits {
    every b in edits {
      if a.clashes_with(b) { has_side_of(result, a) }
    }
  }

  var clashes = List<Clash>(), furthest = 0
  for i, next in edits {
    invariant furthest == 0 or furthest < i
    invariant every j in 0..i { edits[j].site.end <= edits[furthest].site.end }
    invariant every j in 0..i {
      every k in 0..i {
        if edits[j].clashes_with(edits[k]) { has_side_of(clashes, edits[j]) }
      }
    }

    earlier = edits[furthest]
    if next.site.start < earlier.site.end and not next.sides_with(earlier) {
      clashes.push(Clash { mine: earlier, theirs: next })
      clashes.push(Clash { mine: next, theirs: earlier })
    }

    if next.site.end > earlier.site.end { furthest = i }
  }

  clashes
}

fn Edited.shared_with(self, other: Edited) -> Damage {
  Damage { owner: @owner, kind: :edit_shared(self, other) }
}
