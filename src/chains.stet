// Puts an image's hooks in order. Those with the same address and length form a chain, in order of
// rank. A removal leaves a gap in the ranks, which lets an upgrade take the same place again.
import ./span { Address, Span }
import ./survey { Allocation }

// In order of address, then of length, and then from the oldest.
pub type Chains { pub readonly hooks: List<Allocation> }

pub fn of(allocations: [Allocation]) -> Chains {
  var hooks = allocations.filter(allocation => allocation.tag.kind() == :hook)
  hooks.sort_by(hook => (chain_of(hook), hook.rank()))
  Chains { hooks }
}

fn key(start: Address, size: Address) -> Int { start * (1 << 25) + size }

fn chain_of(hook: Allocation) -> Int { key(hook.tag.site?.start else 0, hook.tag.site_length()) }

// Each chain, in order of address, with its oldest hook first.
pub fn Chains.all(self) -> List<[Allocation]> { @hooks.chunks_by(chain_of) }

// The chain of hooks with just this address and length, from the oldest.
pub fn Chains.at(self, site: Span) -> [Allocation] {
  wanted = key(site.start, site.size())
  rest = @hooks[@hooks.partition_point(hook => chain_of(hook) < wanted)..]
  rest[..rest.partition_point(hook => chain_of(hook) == wanted)]
}

// The rank that makes a hook the newest. It's none once some four billion hooks have joined.
pub fn Chains.next_rank(self, site: Span) -> u32? {
  if @at(site).last() is some(newest) { newest.rank().checked_add(1) } else { 0 }
}

// The next newer hook, if there is one. Only merging two images can leave several with one rank.
fn Chains.next_after(self, site: Span, rank: Int) -> [Allocation] {
  chain = @at(site)
  newer = chain[chain.partition_point(hook => hook.rank() <= rank)..]
  newer[..newer.partition_point(hook => hook.rank() == newer[0].rank())]
}

// Where the bytes of a hook with this rank belong: in the next newer copy, or else in the game.
pub fn Chains.place_for(self, site: Span, rank: Int) -> Span {
  if @next_after(site, rank).first() is some(newer) { newer.replaced() } else { site }
}

// Where the game's own bytes are: in the oldest copy, or else still in the game.
pub fn Chains.place_of_original(self, site: Span) -> Span { @place_for(site, -1) }

// What has to be written to put bytes there. A copy takes their seal too, just before them.
pub fn Chains.homes_for(self, site: Span, rank: Int) -> List<Span> {
  newer = @next_after(site, rank)
  if newer.is_empty() { [site] } else { newer.map(hook => hook.slot()) }
}
