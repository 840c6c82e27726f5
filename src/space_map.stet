// Draws the space map: a picture of each bank, the regions of the filler, the add-ons and their
// chains of hooks.
import unicode
import ./cartridge { Cartridge }
import ./chains
import ./damage
import ./span { Span }
import ./survey { Allocation, Survey }
import ./tag

const cells_per_bank = 64

// A cell that covers several kinds of bytes shows the one that's lowest in this table.
table Cell | symbol: Str {
  game     | "."
  free     | "_"
  untagged | "?"
  taken    | "#"
}

data Region { span: Span, cell: Cell, description: Text }

pub fn draw(cartridge: Cartridge, found: Survey) -> Text {
  proved require every allocation in found.allocations { allocation.belongs_in(cartridge) }

  regions = regions_of(cartridge, found)
  rows: List<List<Text>> =
    regions.map(region => ["{region.span}", region.span.size().with_commas(), region.description])
  sections = [
    picture(cartridge, regions),
    unicode.format_table(rows, [:left, :right]),
    add_on_list(found),
    chain_list(found),
    damage.in_all(cartridge, found).map(problem => "conflict: {problem}\n").join(""),
    "{totals(cartridge, found)}\n",
  ]

  sections.filter(section => not section.is_empty()).join("\n")
}

pub fn totals(cartridge: Cartridge, found: Survey) -> Text {
  declared = cartridge.areas.sum(area => Int(area.span.size()))
  largest = found.holes.map(hole => hole.span.size()).max() else 0
  "{found.free_bytes().with_commas()} of {declared.with_noun("filler byte")} free, "
    + "and at most {largest.with_commas()} in a row"
}

fn regions_of(cartridge: Cartridge, found: Survey) -> List<Region> {
  var regions =
    found.holes.map(hole => Region { span: hole.span, cell: :free, description: "free" })
  for allocation in found.allocations {
    regions.push(Region { span: allocation.span, cell: :taken, description: describe(allocation) })
  }

  for data in found.untagged {
    var description = "untagged data"
    lookalikes = cartridge.bytes_in(data).find_all_bytes(tag.magic).size
    if lookalikes > 0 {
      description.add(", with {lookalikes.with_noun("false tag")}")
    }

    regions.push(Region { span: data, cell: :untagged, description })
  }

  regions.sort_by_int(region => region.span.start)
  regions
}

fn describe(allocation: Allocation) -> Text {
  owner = allocation.tag.owner
  site = allocation.site() else return "{owner}: a piece at {allocation.body()}"
  if allocation.is_hook() {
    "{owner}: the copy for its hook at {site}"
  } else {
    "{owner}: what its edit at {site} replaced"
  }
}

fn picture(cartridge: Cartridge, regions: [Region]) -> Text {
  cell_size = cartridge.bank_size / cells_per_bank
  var cells = List.filled(cartridge.bank_count() * cells_per_bank, Cell.game)
  for region in regions {
    for edit cell in cells[region.span.start / cell_size..region.span.end.ceil_div(cell_size)] {
      if Int(region.cell) > Int(cell) { cell = region.cell }
    }
  }

  var text = ""
  for bank in 0..cartridge.bank_count() {
    text.add("bank {"{bank}".pad_start(3)}  ")
    for cell in cells.chunk(bank, cells_per_bank) { text.add(cell.symbol) }
    text.add("\n")
  }

  text + "          " + Cell.all.map(cell => "{cell.symbol} {cell.name}").join("   ") + "\n"
}

fn add_on_list(found: Survey) -> Text {
  var text = ""
  for owner, allocations in found.by_owner() {
    pieces = count_of(:piece, allocations)
    edits = count_of(:plain_edit, allocations)
    parts = if allocations.any(allocation => allocation.is_hook()) {
      "{pieces}, {edits} and {count_of(:hook, allocations)}"
    } else {
      "{pieces} and {edits}"
    }

    size = allocations.sum(allocation => Int(allocation.span.size()))
    text.add("{owner} version {allocations[0].tag.version}: {parts}, in {size.with_noun("byte")}\n")
  }

  text
}

fn count_of(kind: tag.Kind, allocations: [Allocation]) -> Text {
  allocations.count(allocation => allocation.tag.kind() == kind).with_noun(kind.noun)
}

fn chain_list(found: Survey) -> Text {
  proved require every allocation in found.allocations { allocation.is_well_formed() }

  var text = ""
  for chain in chains.of(found.allocations).all() {
    site = chain[0].site() else panic("a hook has a site")
    owners: List<Text> = chain.reversed().map(hook => hook.tag.owner)
    text.add("hooks at {site}: {owners.join(", ")}\n")
  }

  text
}
