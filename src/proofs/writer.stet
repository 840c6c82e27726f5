// Why writing one edit or hook doesn't spoil an earlier one.
part of writer

proof fn is_still_made(
  change: Change,
  position: Position,
  allocation: Allocation,
  parts: [Span],
  before: Cartridge,
  earlier: Cartridge,
  after: Cartridge,
) {
  require is_made(change, position, allocation, parts, before, earlier)
  require position.suits(change, before), covers(allocation, change), allocation.belongs_in(before)
  require earlier.has_layout_of(before), after.has_layout_of(before)
  require every at in 0..before.game.size {
    if allocation.span.has(at) or position.home.has(at) { after.game[at] == earlier.game[at] }
  }

  claim is_made(change, position, allocation, parts, before, after)

  end = position.home.end
  size = change.code.bytes.size
  prove after.game[end - size..end] == earlier.game[end - size..end]
  if allocation.is_hook() {
    slot_end = allocation.slot_end()
    prove after.game[slot_end - size..slot_end] == earlier.game[slot_end - size..slot_end]
  }
}
