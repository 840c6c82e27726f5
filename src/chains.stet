// Puts an image's hooks in order. Those with the same address and length form a chain, in order of
// rank. A removal leaves a gap in the ranks, which lets an upgrade take the same place again.
import ./span { Address }
import ./survey { Allocation }

// In order of address, then of length, and then from the oldest.
pub type Chains { pub readonly hooks: List<Allocation> }

pub fn of(allocations: [Allocation]) -> Chains {
  var hooks = allocations.filter(allocation => allocation.tag.kind() == :hook)
  hooks.sort_by(hook => (chain_of(hook), hook.rank()))
  Chains { hooks }
}

fn key(start: Address, size: Address) -> Int { start * (1 << 25) + size }

fn chain_of(hook: Allocation) -> Int { key(hook.tag.site?.start else 0, hook.tag.site_length()) }

// Each chain, in order of address, with its oldest hook first.
pub fn Chains.all(self) -> List<[Allocation]> { @hooks.chunks_by(chain_of) }
