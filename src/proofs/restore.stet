// Why an allocation can still be undone after a change to other bytes.
part of restore

pub proof fn still_remembers(
  allocation: Allocation,
  original: Cartridge,
  before: Cartridge,
  after: Cartridge,
) {
  require remembers(allocation, original, before), after.has_layout_of(before)
  require every at in 0..before.game.size {
    if allocation.owns(at) { after.game[at] == before.game[at] }
  }

  claim remembers(allocation, original, after)

  survey.stays_valid(allocation, before, after)
  end = allocation.span.end
  length = allocation.tag.length
  prove after.game[end - length..end] == before.game[end - length..end]
  if allocation.tag.site is some(site) {
    prove after.game[site.start..site.start + length]
      == before.game[site.start..site.start + length]
  }
}
