// Why an allocation can still be undone after a change to other bytes.
part of restore

pub proof fn still_remembers(
  allocation: Allocation,
  original: Cartridge,
  before: Cartridge,
  after: Cartridge,
) {
  require remembers(allocation, original, before), after.has_layout_of(before)
  require every at in 0..before.game.size {
    if allocation.has_to_itself(at) { after.game[at] == before.game[at] }
  }

  claim remembers(allocation, original, after)
}
