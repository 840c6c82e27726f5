// Why writing one part doesn't spoil an earlier one.
part of writer

proof fn stays_written(
  new: AddOn,
  number: Int,
  place: Area,
  position: Position?,
  allocation: Allocation,
  contents: [Span],
  before: Cartridge,
  earlier: Cartridge,
  after: Cartridge,
) {
  require is_part_written(new, number, place, position, allocation, contents, before, earlier)
  require if new.parts[number] is :change(change) {
    position is some(found) and found.suits(change, before)
  }

  require after.has_layout_of(before),
    every at in 0..before.game.size {
      if place.span.has(at) or (position is some(found) and found.home.has(at)) {
        after.game[at] == earlier.game[at]
      }
    }

  claim is_part_written(new, number, place, position, allocation, contents, before, after)

  restore.still_remembers(allocation, before, earlier, after)
  if new.parts[number] is :change(change) and position is some(found) {
    is_still_made(change, found, allocation, contents, before, earlier, after)
  }
}

proof fn is_still_made(
  change: Change,
  position: Position,
  allocation: Allocation,
  contents: [Span],
  before: Cartridge,
  earlier: Cartridge,
  after: Cartridge,
) {
  require is_made(change, position, allocation, contents, before, earlier)
  require position.suits(change, before), covers(allocation, change), allocation.belongs_in(before)
  require earlier.has_layout_of(before), after.has_layout_of(before)
  require every at in 0..before.game.size {
    if allocation.span.has(at) or position.home.has(at) { after.game[at] == earlier.game[at] }
  }

  claim is_made(change, position, allocation, contents, before, after)

  end = position.home.end
  size = change.code.bytes.size
  prove after.game[end - size..end] == earlier.game[end - size..end]
  if allocation.is_hook() {
    slot_end = allocation.slot_end()
    prove after.game[slot_end - size..slot_end] == earlier.game[slot_end - size..slot_end]
  }
}
