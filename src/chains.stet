// Puts an image's hooks in order. This is a chain that ann joined first, and then bob:
//
//   the game            … | bob's bytes | …
//                         '--- site ----'
//
//   bob's, at rank 1    tag | seal | ann's bytes      | `then` bytes |
//   ann's, at rank 0    tag | seal | the game's bytes | `then` bytes |
//                           '--------- slot ----------'
//                                  '-------------- copy -------------'
//
//   site      The bytes of the game that an edit or a hook covers. A chain's hooks share one site.
//   rank      A hook's place in its chain, which is higher for a newer one. A removal leaves a gap
//             in the ranks, which lets an upgrade take the same place again.
//   seal      The checksum of the bytes that a hook replaced, which moves with them.
//   slot      The seal and those bytes. It's the only part of a tag's body that another add-on may
//             change.
//   home      Where an edit's or a hook's own bytes belong: at its site, or in the next newer
//             hook's slot if there is one. Above, bob's home is the site, and ann's is bob's slot.
//   position  The home and the rank that are chosen for a new hook, or just the home for an edit.
//   level     A site and a rank, whether or not a hook has it. Claims use it to follow bytes from
//             home to home. The game's own bytes are at rank -1.
import ./span { Address, Span }
import ./survey { Allocation }

pub spec data Level { start: Int, size: Int, rank: Int }

pub spec fn level_at(site: Span, rank: Int) -> Level {
  Level { start: site.start, size: site.end - site.start, rank }
}

pub spec fn level_of(hook: Allocation) -> Level {
  Level { start: hook.tag.site?.start else 0, size: hook.tag.site_length(), rank: hook.rank() }
}

pub spec fn Level.is_below(self, hook: Allocation) -> Bool {
  hook.is_hook_at(@start, @size) and @rank < hook.rank()
}

// Whether no hook is newer, so that its bytes belong in the game.
pub spec fn Level.is_top(self, allocations: [Allocation]) -> Bool {
  every other in allocations { not @is_below(other) }
}

// Whether this is the next newer hook, so that its bytes belong in that hook's copy.
pub spec fn Level.is_held_by(self, hook: Allocation, allocations: [Allocation]) -> Bool {
  @is_below(hook) and every other in allocations {
    if @is_below(other) { hook.rank() <= other.rank() }
  }
}

// Whether its bytes belong at this address.
pub spec fn Level.begins_at(self, at: Int, allocations: [Allocation]) -> Bool {
  (@is_top(allocations) and at == @start) or any hook in allocations {
    @is_held_by(hook, allocations) and at == hook.replaced_start()
  }
}

// The hooks `among` some tags, in order of address, then of length, and then from the oldest.
pub type Chains {
  pub readonly hooks: List<Allocation>,
  pub readonly among: ProofOnly<List<Allocation>>,
}
  claim every hook in @hooks {
    hook.is_hook() and hook.is_well_formed() and @among.has(hook)
  }
  claim every allocation in @among {
    if allocation.is_hook() { @hooks.has(allocation) }
  }
  claim are_in_order(@hooks)

pub spec fn are_in_order(hooks: [Allocation]) -> Bool {
  every i in 0..hooks.size {
    every j in 0..i {
      chain_of(hooks[j]) < chain_of(hooks[i])
        or (chain_of(hooks[j]) == chain_of(hooks[i]) and hooks[j].rank() <= hooks[i].rank())
    }
  }
}

pub fn of(allocations: [Allocation]) -> Chains {
  proved require every allocation in allocations { allocation.is_well_formed() }
  claim never panics
  claim terminates
  claim result.among == allocations
  claim is_permutation(result.hooks, allocations.filter(allocation => allocation.is_hook()))

  var hooks = allocations.filter(allocation => allocation.is_hook())
  hooks.sort_by(hook => (chain_of(hook), hook.rank()))
  Chains { hooks, among: proof_only(allocations) }
}

// Orders sites by start and then by size. The factor is above any size, so no two have one key.
fn key(start: Address, size: Address) -> Int { start * (2 * span.max_game_size) + size }

fn chain_of(hook: Allocation) -> Int { key(hook.tag.site?.start else 0, hook.tag.site_length()) }

// Each chain, in order of address, with its oldest hook first.
pub fn Chains.all(self) -> List<[Allocation]> { @hooks.chunks_by(chain_of) }

// The chain of hooks with just this address and length, from the oldest.
pub fn Chains.at(self, site: Span) -> [Allocation] {
  claim never panics
  claim terminates
  claim every hook in result {
    @hooks.has(hook) and hook.is_hook_at(site.start, site.size())
  }

  claim every hook in @among {
    if hook.is_hook_at(site.start, site.size()) { result.has(hook) }
  }

  claim are_in_order(result)

  wanted = key(site.start, site.size())
  rest = @hooks[@hooks.partition_point(hook => chain_of(hook) < wanted)..]
  rest[..rest.partition_point(hook => chain_of(hook) == wanted)]
}

// The rank that makes a hook the newest. It's none once some four billion hooks have joined.
pub fn Chains.next_rank(self, site: Span) -> u32? {
  claim if result is some(rank) { level_at(site, Int(rank) - 1).is_top(@among) }

  if @at(site).last() is some(newest) { newest.rank().checked_add(1) } else { 0 }
}

// The next newer hook, if there is one. Only merging two images can leave several with one rank.
fn Chains.next_after(self, site: Span, rank: Int) -> [Allocation] {
  spec level = level_at(site, rank)
  claim never panics
  claim terminates
  claim result.is_empty() == level.is_top(@among)
  claim every hook in result { @hooks.has(hook) and level.is_held_by(hook, @among) }
  claim every hook in @among {
    if level.is_held_by(hook, @among) { result.has(hook) }
  }

  chain = @at(site)
  newer = chain[chain.partition_point(hook => hook.rank() <= rank)..]
  next = newer.first() else return newer
  newer[..newer.partition_point(hook => hook.rank() == next.rank())]
}

// Where the bytes of a hook with this rank belong: in the next newer copy, or else in the game.
pub fn Chains.place_for(self, site: Span, rank: Int) -> Span {
  spec level = level_at(site, rank)
  claim never panics
  claim terminates
  claim result.size() == site.size()
  claim if level.is_top(@among) {
    result == site
  } else {
    any hook in @among {
      level.is_held_by(hook, @among) and result.end == hook.slot_end()
    }
  }

  if @next_after(site, rank).first() is some(newer) { newer.replaced() } else { site }
}

// Where the game's own bytes are: in the oldest copy, or else still in the game.
pub fn Chains.place_of_original(self, site: Span) -> Span { @place_for(site, -1) }

pub spec fn Level.has_home(self, home: Span, allocations: [Allocation]) -> Bool {
  (@is_top(allocations) and home.start == @start and home.end == @start + @size)
    or any hook in allocations {
      @is_held_by(hook, allocations)
        and home.start == hook.body_start()
        and home.end == hook.slot_end()
    }
}

// What has to be written to put bytes there. A copy takes their seal too, just before them.
pub fn Chains.homes_for(self, site: Span, rank: Int) -> List<Span> {
  spec level = level_at(site, rank)
  claim never panics
  claim terminates
  claim not result.is_empty() and every home in result { level.has_home(home, @among) }
  claim if level.is_top(@among) { result == [site] }
  claim every hook in @among {
    if level.is_held_by(hook, @among) {
      any home in result {
        home.start == hook.body_start() and home.end == hook.slot_end()
      }
    }
  }

  newer = @next_after(site, rank)
  if newer.is_empty() { [site] } else { newer.map(hook => hook.slot()) }
}
