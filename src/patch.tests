import codec
import ./add_on
import ./samples {
  add_hook, area, cartridge_with, span_of, tagged, with_added, with_chain, with_nearly_a_tag,
}

const jump = """
  addon jump 1
  piece code
    a9 bank(table) offset(table) address(code)
  piece table bank 2 align 16
    01 02 ff ff
  edit 10 was 0a 0b 0c
    4c offset(code)
  """

fn clean() -> Cartridge { cartridge_with([area(200, 330), area(600, 700, 0)]) }

test "pieces are linked, and an edit's tag keeps what it replaced" {
  installed = install(clean(), add_on.parse(jump))
  game = installed.cartridge.game
  expect installed.contents[..2] == [span_of(670, 677), span_of(640, 644)]
  expect game[670..677] == [0xa9, 2, 128, 0, 158, 2, 0]
  expect game[640..644] == [1, 2, 0xff, 0xff]
  expect game[9..14] == [9, 0x4c, 158, 0, 13]

  record =
    try survey.of(installed.cartridge).allocations.first_where(found => found.site() is not none)
  expect record.site() == span_of(10, 13)
  expect installed.cartridge.bytes_in(record.body()) == [10, 11, 12]
}

test "add-ons come out in either order" {
  other = "addon other 1\nedit 13\nea"
  both = with_added(with_added(clean(), jump), other)
  expect remove(both, "other") == with_added(clean(), jump)
  expect remove(remove(both, "jump"), "other") == clean()
  expect remove(remove(both, "other"), "jump") == clean()
}

test "a piece can fill a bank's share of an area, but can't cross into the next" {
  before = cartridge_with([area(156, 356)])
  expect install(before, add_on.parse("addon a 1\npiece p\n{"00".repeat(77)}")).contents
    == [span_of(179, 256)]
  expect with_added(before, "addon a 1\npiece p\n{"00".repeat(78)}") fails :no_room(:for_request(0))
}

test "a small piece doesn't keep an aligned one from the only address that suits it" {
  // These need 48 of the 168 bytes.
  new = add_on.parse("addon a 1\npiece code bank 1\n60\npiece table align 128\n01")
  expect install(cartridge_with([area(344, 512)]), new).contents[1] == span_of(384, 385)
}

test "each refusal" {
  installed = with_added(clean(), jump)
  expect with_added(installed, jump) fails :already_installed(1)
  expect with_added(installed, "addon b 1\nedit 12\n00") fails :conflicts(_)
  expect with_added(cartridge_with([]), "addon b 1\nedit 12\n00") fails :no_room(_)
  expect remove(installed, "jum") fails :not_installed
}

test "a forged tag inside a piece can't be removed by its name" {
  before = cartridge_with([area(0, 200)])
  forgery = codec.hex(tagged(23, "hello"))
  installed = with_added(before, "addon b 1\npiece p\n{forgery}")
  expect tag.decode(installed.game[23..], 23) is not none
  expect remove(installed, "a") fails :not_installed
  expect remove(installed, "b") == before
}

test "an upgrade gives what the new version would have by itself" {
  second = "addon jump 2\npiece big\n{"11".repeat(74)}\nedit 11 was 0b\n00"
  expect upgrade(with_added(clean(), jump), add_on.parse(second)).cartridge
    == with_added(clean(), second)
}

// A game of zeros, in banks of 1,024 bytes.
fn blank(bank_count: Size, filler: [(Address, Address)]) -> Cartridge {
  areas = filler.map(((start, end)) => area(start, end, 0))
  Cartridge.new(List.filled(bank_count * 1024, u8(0)), 1024, areas)
}

// Each piece is given by its size and its alignment.
fn of_pieces(name: Str, pieces: [(Size, Int)]) -> AddOn {
  var text = "addon {name} 1\n"
  for i, (size, alignment) in pieces {
    text.add("piece p{i} align {alignment}\n{"aa".repeat(size)}\n")
  }

  add_on.parse(text)
}

test "the very same file upgrades an add-on of many pieces in a full game" {
  start = blank(8, [(0x1220, 0x1400), (0x15a0, 0x1800), (0x19f0, 0x1c00), (0x1db0, 0x2000)])
  sizes = [60, 13, 19, 37, 40, 44, 46, 60, 66, 71, 74, 79, 84, 85, 89, 91, 93, 96, 100, 104]
  ann = of_pieces("ann", sizes.map(size => (Size(size), 1)))
  bob = of_pieces("bob", [(303, 1), (2, 1)])
  full = install(install(start, ann).cartridge, bob).cartridge
  expect upgrade(full, ann).cartridge == full
}

test "eight pieces fit in the last three banks of a game, however many it has" {
  banks = each(3, 256)
  at = (banks - 3) * 1024
  start = blank(banks, [(at + 176, at + 320), (at + 1184, at + 1488), (at + 2224, at + 2720)])
  pieces: List<(Size, Int)> = [
    (56, 64),
    (72, 1),
    (72, 16),
    (72, 16),
    (80, 16),
    (88, 1),
    (112, 16),
    (120, 64),
  ]
  expect install(start, of_pieces("ann", pieces)).contents.size == 8
}

// These are where ann's tags begin after an upgrade, and after a fresh install. The first version
// is in bank 1, and a smaller hole in bank 2 is declared since.
fn starts_after(first: Str, second: Str) -> (List<Int>, List<Int>) {
  whole = cartridge_with([area(256, 512), area(512, 700)])
  start = with_added(Cartridge.new(whole.game, 256, [area(256, 512)]), "addon ann 1\n{first}")
  new = add_on.parse("addon ann 2\n{second}")
  upgraded = upgrade(declaration.declare(start, [area(512, 700)]), new)
  (
    upgraded.allocations.map(found => Int(found.span.start)),
    install(whole, new).allocations.map(found => Int(found.span.start)),
  )
}

test "a part stays whatever its name, its bytes, its address and its share of `then` bytes" {
  (upgraded, _) = starts_after(
    "piece p\n01\nhook h 20 then 6b\nea ea\nedit 8\nea",
    "edit 30\neb\nhook g 40 bank 1\neb eb eb\npiece q bank 1\n02",
  )
  expect upgraded == [336, 302, 256]
}

test "nothing stays unless every part has its match's kind and size, and suits its place" {
  // A piece of 9 bytes takes as much room as an edit of 1, and an edit of 11 as a hook of 1.
  (first, second) = each(
    ("piece p\n{"01".repeat(9)}", "edit 8\n01"),
    ("edit 8\n{"01".repeat(11)}", "hook h 8\n01"),
    ("piece p\n01\npiece q\n0102", "piece q\n0102\npiece p\n01"),
    ("piece p\n01\npiece q\n01", "piece p\n01"),
    ("piece p\n01", "piece p\n01\npiece q\n01"),
    ("piece p\n01", "piece p align 2\n01"),
    ("piece p\n01\nhook h 8\n01", "piece p\n01\nhook h 8 bank 2\n01"),
  )
  (upgraded, afresh) = starts_after(first, second)
  expect upgraded == afresh and upgraded.all(start => start >= 512)
}

test "an upgrade doesn't stay in a place that untagged data has come too near" {
  text = "addon ann 1\npiece p\n01"
  var image = with_added(cartridge_with([area(256, 512)]), text)
  image.write(289, "?")
  expect upgrade(image, add_on.parse(text)).contents == [span_of(323, 324)]

  image.write(289, [0xff, '?'])
  expect upgrade(image, add_on.parse(text)).cartridge == image
}

test "a damaged add-on isn't upgraded" {
  var changed = with_added(clean(), jump)
  changed.write(640, [0])
  expect upgrade(changed, add_on.parse(jump)) fails :damaged(_)
}

test "an add-on is refused if its first bytes would complete an accidental tag" {
  before = with_nearly_a_tag(:at_first_free_byte)
  expect survey.of(before).holes == [area(126, 256, 'x')]
  expect with_added(before, "addon b 1\nedit 8\n00") fails :would_be_misread
}

test "a removal is refused if it would complete an accidental tag, which would hide another" {
  // The first add-on goes in the accidental tag's name, and the second supplies its checksum.
  before = with_nearly_a_tag(:after_smallest_piece)
  both = with_added(with_added(before, "addon a 1\npiece p\n00"), "addon b 1\nedit 8\n00")
  expect survey.of(both).allocations.map(found => found.span.start) == [126, 150]
  expect remove(both, "a") fails :would_complete_tag(100)
  expect remove_remains(both, "a") fails :would_complete_tag(100)
  expect upgrade(both, add_on.parse("addon a 2\npiece p\n01")) fails :would_complete_tag(100)
  expect remove(remove(both, "b"), "a") == before
}

// A claim about every history says little unless some of them go ahead.
test "the history that's proved can happen" {
  other = add_on.parse("addon other 1\nedit 13\nea")
  refused = add_on.parse("addon refused 1\nedit 12\nea")
  operations: List<Operation> = [
    :install(other),
    :install(refused),
    :force_remove("other"),
    :install(other),
  ]
  history = outlast(clean(), add_on.parse(jump), operations)
  expect history.later.game[10..14] == [0x4c, 158, 0, 0xea]
  expect remove(try history.restored, "other") == clean()
}

const in_chain: List<Text> = ["ann", "bob", "cat"]

test "an add-on leaves any place in a chain as if it had never joined" {
  leaving = each(0..3)
  var expected = cartridge_with([area(256, 512)])
  for i, name in in_chain {
    if i == leaving { continue }
    add_hook(edit expected, 256 + 49 * i, name, u32(i), 8, List.filled(4, u8('A' + i)))
  }

  var current = remove(with_chain(), in_chain[leaving])
  expect current == expected

  step = each(1, 2)
  for i in 1..3 {
    current = remove(current, in_chain[(leaving + i * step) % 3])
  }

  expect current == cartridge_with([area(256, 512)])
}

test "leaving a chain needs no free space" {
  var full = cartridge_with([area(256, 354)])
  add_hook(edit full, 256, "ann", 0, 8, "AAAA")
  add_hook(edit full, 305, "bob", 1, 8, "BBBB")
  expect survey.of(full).holes.is_empty()
  expect remove(remove(full, "ann"), "bob") == cartridge_with([area(256, 354)])
}

test "forcing one add-on out never hides damage to another's `then` bytes" {
  var image = with_chain()
  image.write(each(348, 352), "?")  // This is where ann's bytes are, or else a `then` byte too.
  image.write(353, "?")
  without_ann = remove_remains(image, "ann").cartridge
  expect without_ann.game[348..352] == [8, 9, 10, 11]
  expect remove(without_ann, "bob") fails :damaged(_)

  // What bob replaced is whole, so its hook can still be undone.
  forced = remove_remains(without_ann, "bob")
  expect forced.damage.map(found => found.kind) == [:then_changed(span_of(8, 12))]
  expect remove(forced.cartridge, "cat") == cartridge_with([area(256, 512)])
}

test "force leaves a hook whose copy is damaged, and the older hooks can mend the chain" {
  var image = with_chain()
  image.write(348, "?")
  without_bob = remove_remains(image, "bob").cartridge
  expect without_bob.game[397..401] == "BBBB".bytes
  expect remove(without_bob, "ann") fails :damaged(_)

  without_ann = remove_remains(without_bob, "ann").cartridge
  expect remove(without_ann, "cat") == cartridge_with([area(256, 512)])
}

test "a chain that a merge has forked can be forced out in any order" {
  clean = cartridge_with([area(256, 512)])
  var shared = copy clean
  add_hook(edit shared, 256, "ann", 0, 8, "AAAA")
  var with_bob = copy shared, with_cat = copy shared
  add_hook(edit with_bob, 305, "bob", 1, 8, "BBBB")
  add_hook(edit with_cat, 354, "cat", 1, 8, "CCCC")
  var current = copy clean
  current.write(0, samples.merged(shared.game, with_bob.game, with_cat.game))

  (first, step) = (each(0..3), each(1, 2))
  for i in 0..3 {
    current = remove_remains(current, in_chain[(first + i * step) % 3]).cartridge
  }

  expect current == clean
}

// An add-on that has only a hook, like one from `samples.add_hook`.
fn hooking(name: Str, bytes: Str, start: Address = 8) -> AddOn {
  add_on.parse("addon {name} 1\nhook old {start} then \"TH\"\n\"{bytes}\"")
}

test "each new hook goes in the game, and its copy gets the one before" {
  var current = cartridge_with([area(256, 512)])
  for i, name in in_chain {
    installed = install(current, hooking(name, ["AAAA", "BBBB", "CCCC"][i]))
    expect installed.contents == [span_of(299 + 49 * i, 305 + 49 * i)]
    current = installed.cartridge
  }

  expect current == with_chain()
}

test "no hook joins a chain that's damaged, but one can join another" {
  var image = with_chain()
  image.write(each(8, 295, 299, 303, 305, 348, 352, 397, 402), "?")
  expect install(image, hooking("dan", "DDDD")) fails :damaged(_)
  expect remove(install(image, hooking("dan", "DDDD", start: 12)).cartridge, "dan") == image
}

test "no hook joins a chain whose order is in doubt, or whose ranks are used up" {
  var tied = with_chain(), full = with_chain()
  add_hook(edit tied, 403, "dan", 2, 8, "CCCC")
  expect install(tied, hooking("eve", "EEEE")) fails :damaged(_)

  add_hook(edit full, 403, "dan", 0xffff_ffff, 8, "DDDD")
  expect install(full, hooking("eve", "EEEE")) fails :chain_full(_)
}

test "an upgrade keeps a hook's place in its chain" {
  upgraded = each(0..3)
  var expected = cartridge_with([area(256, 512)])
  for i, name in in_chain {
    bytes = if i == upgraded { "NEW!" } else { ["AAAA", "BBBB", "CCCC"][i] }
    add_hook(edit expected, 256 + 49 * i, name, u32(i), 8, bytes)
  }

  expect upgrade(with_chain(), hooking(in_chain[upgraded], "NEW!")).cartridge == expected
}

test "a hook that an upgrade adds is the newest, and one of another length conflicts" {
  elsewhere = upgrade(with_chain(), add_on.parse("addon ann 1\nedit 20\n00")).cartridge
  expect upgrade(elsewhere, hooking("ann", "NEW!")).cartridge.game[8..12] == "NEW!".bytes
  expect upgrade(with_chain(), hooking("ann", "NEW")) fails :conflicts(_)
}

test "an upgrade doesn't rejoin a damaged chain" {
  var image = with_chain()
  image.write(402, "?")
  expect upgrade(image, hooking("ann", "NEW!")) fails :damaged(_)
  expect remove(image, "ann") != image
}

type InChain = Int where 256 <= it < 403

test "whatever is damaged in a chain, an upgrade can leave it but can't stay in it" (
  also_at: InChain?,
) {
  name = in_chain[each(0..3)]
  staying = hooking(name, "NEW!")
  leaving = add_on.parse("addon {name} 1\nedit 20\n00")
  for at in 256..403 {
    var image = with_chain()
    for hit in [at, also_at else at] { image.write(hit, "?") }
    listed = damage.in_all(image, survey.of(image))
    if listed.is_empty() { continue }  // Only the oldest hook's tag was hit, so it's not found.

    without = remove(image, name) catch _ {
      expect upgrade(image, staying) fails :damaged(_) | :nothing_to_upgrade
      continue
    }

    expect upgrade(image, staying) fails :damaged(found) and Set.of(found) == Set.of(listed)
    expect upgrade(image, leaving) == install(without, leaving)
  }
}

test "the histories with hooks that are proved can happen" {
  start = cartridge_with([area(256, 512)])
  joining: List<Operation> = [
    :install(hooking("bob", "OLD!")),
    :install(hooking("cat", "CCCC")),
    :upgrade(hooking("bob", "BBBB")),
  ]
  expect outlast(start, hooking("ann", "AAAA"), joining).later == with_chain()

  operations = [Operation.install(hooking("ann", "AAAA"))] + joining
  leaving: List<Operation> = [:remove("bob"), :force_remove("ann"), :remove("cat")]
  expect replay(start, as_steps(operations)) == with_chain()
  expect replay(start, as_steps(operations + leaving)) == start
}

fn as_steps(operations: [Operation]) -> List<Step> {
  operations.map(operation => Step.operation(operation))
}

test "the history with more filler that's proved can happen" {
  whole = cartridge_with([area(256, 305), area(305, 512)])
  start = Cartridge.new(whole.game, 256, [area(256, 305)])
  steps: List<Step> = [
    :operation(:install(hooking("ann", "AAAA"))),
    :declare([area(305, 512)]),
    :operation(:install(hooking("bob", "BBBB"))),
    :operation(:install(hooking("cat", "CCCC"))),
  ]
  expect replay(start, steps).game == with_chain().game
  expect replay(start, steps + as_steps([:remove("ann"), :remove("cat"), :remove("bob")])) == whole
}
