// These tests run the real main on a simulated machine.
import codec
import server/scenarios {
  CommandResult, check_all_or_nothing, check_concurrent, read_file_bytes, run_command, write_file,
}
import ./samples

const create_image = "create cart game --bank-size 256 --filler 0x80..0x180 --filler 448..512:0"

// A game of two banks. It has filler at 0x40..0x180, and a different filler at its end.
fn game() -> List<u8> {
  List.filled_by(512, at => if 0x40 <= at < 0x180 {
    0xff
  } else if at >= 448 {
    0
  } else {
    u8(at % 64)
  })
}

fn with_game(scene: fn()) {
  scenarios.run(main, autostart: false, () => {
    write_file("game", game())
    scene()
  })
}

// Runs a command that has to succeed, and to print no error.
fn output_of(command: Str) -> Text {
  done = run_command(command)
  expect done.exit_code == 0 and done.stderr.is_empty()
  done.stdout
}

fn expect_success(command: Str) { _ = output_of(command) }

const jump = "addon jump 1\npiece code\n  a9 01 60\nedit 4 was 04 05 06\n  20 offset(code)\n"
const music = "addon music 1\npiece tune bank 1\n  \"la la\"\nedit 7\n  bank(tune)\n"

fn with_image(scene: fn()) {
  with_game(() => {
    write_file("jump", jump)
    write_file("music", music)
    expect_success(create_image)
    scene()
  })
}

fn image() -> List<u8> { read_file_bytes("cart") else panic("there's no image") }

fn failure(exit_code: Int, message: Str) -> CommandResult {
  CommandResult { exit_code, stderr: "cartpatch: {message}\n" }
}

test "create puts a header before the game, and never replaces a file" with scenarios {
  with_game(() => {
    expect_success(create_image)
    created = image()
    expect cartridge.decode(created).game == game()
    expect cartridge.decode(created).areas.map(area => area.filler) == [0xff, 0]

    expect run_command("create cart game --bank-size 512") == failure(2, "cart: it already exists")
    expect image() == created
  })
}

test "create says what's wrong with its options" with scenarios {
  with_game(() => {
    area = each("9", "9..3", "1..2:256", "1..")
    expect run_command("create cart game --bank-size 256 --filler {area}")
      == failure(2, "--filler {area}: expected START..END or START..END:BYTE")
    expect run_command("create cart game --bank-size 1024")
      == failure(2, "game: the game's size isn't a whole number of banks")
    expect read_file_bytes("cart") is none
  })
}

test "map prints what create did, and refuses other files" with scenarios {
  with_game(() => {
    created = output_of(create_image)
    expect created.ends_with("\n320 of 320 filler bytes free, and at most 128 in a row\n")
    expect output_of("map cart") == created
    expect run_command("map game") == failure(2, "game: this isn't a cartridge image")
    expect run_command("map other") == failure(2, "other: no such file or folder")
  })
}

// Runs a command that has to be refused for these reasons, and to leave the image alone.
fn expect_refusal(command: Str, action: Str, reasons: Str) {
  before = image()
  expect run_command(command) == failure(1, "can't {action}, so nothing was changed:\n  {reasons}")
  expect image() == before
}

test "install and remove say what they did, and leave the image as it was" with scenarios {
  with_image(() => {
    before = image()
    expect output_of("install cart jump") == """
      installed jump version 1
        0x00009a..0x00009d  piece code
        0x000004..0x000007  edit
      254 of 320 filler bytes free, and at most 128 in a row

      """

    expect output_of("map cart").contains("jump: what its edit at 0x000004..0x000007 replaced")
    expect output_of("remove cart jump")
      == "removed jump\n320 of 320 filler bytes free, and at most 128 in a row\n"

    expect image() == before
  })
}

test "an add-on that conflicts changes nothing" with scenarios {
  with_image(() => {
    expect_success("install cart jump")
    expect_refusal(
      "install cart jump",
      "install jump",
      "version 1 is installed already: use `upgrade` to replace it",
    )
    expect_refusal("remove cart music", "remove music", "it isn't installed")

    write_file("dash", "addon dash 1\nedit 6\n00\nedit 7\n00\nedit 0x80\n00")
    expect_refusal(
      "install cart dash",
      "install dash",
      """
        the edit at 0x000006..0x000007 overlaps the edit that jump made at 0x000004..0x000007
          the edit at 0x000080..0x000081 overlaps the filler area 0x000080..0x000180
        """,
    )
  })
}

fn expect_no_room(parts: Str, reason: Str) {
  write_file("big", "addon big 1\n{parts}")
  expect_refusal("install cart big", "install big", reason)
}

fn pieces_of(count: Int, size: Size) -> Text {
  List.filled_by(count, i => "piece p{i}\n{"00".repeat(size)}\n").join("")
}

test "an add-on that doesn't fit changes nothing" with scenarios {
  with_image(() => {
    expect_no_room(
      pieces_of(1, 104),
      "no hole has room for the piece p0, which needs 129 bytes with its tag",
    )
    expect_no_room(pieces_of(3, 100), "it needs 375 bytes with its tags, and only 320 are free")
    expect_no_room(
      pieces_of(3, 50),
      "there are enough free bytes, but no way was found to fit it all in the holes",
    )
    expect_no_room(
      "piece p bank 2 align 2\n00",
      "no hole has room for the piece p, which needs 26 bytes with its tag, in bank 2, aligned to 2",
    )
    expect_no_room(
      "edit 0\n{"00".repeat(96)}",
      "no hole has room for the record of the edit at 0x000000..0x000060, which needs 129 bytes with its tag",
    )
    expect_no_room(
      "hook old 0 bank 1 then {"00".repeat(85)}\n00",
      "no hole has room for the copy for the hook old, which needs 129 bytes with its tag, in bank 1",
    )
  })
}

// Makes an image of a game whose filler is dots from 0x40 on, and returns its map.
fn create_with_dots(contents: [u8]) -> Text {
  write_file("dots", contents)
  output_of("create cart dots --bank-size 256 --filler 0x40..{contents.size}:0x2e")
}

fn game_over() -> List<u8> { concat(["g".repeat(64), "GAME OVER", ".".repeat(183)]) }

test "an install spares the zeros that end a string, or begin a table" with scenarios {
  with_game(() => {
    var patched = List.filled(0x200, u8(0))
    patched[0x100..0x109].copy_from("GAME OVER")
    patched[0x188..].fill(7)  // This table begins at 0x180.
    write_file("patched", patched)
    expect_success("create cart patched --bank-size 256 --filler 0x100..0x200:0")

    write_file("big", "addon big 1\n{pieces_of(1, 86)}")
    expect_success("install cart big")
    after = cartridge.decode(image()).game
    expect after[..0x10a] == patched[..0x10a] and after[0x180..] == patched[0x180..]

    // That took all of the space between the two margins.
    expect_success("remove cart big")
    expect_no_room(
      pieces_of(1, 87),
      "no hole has room for the piece p0, which needs 112 bytes with its tag",
    )
  })
}

test "a margin counts as untagged data, and an install goes after it" with scenarios {
  with_game(() => {
    expect create_with_dots(game_over()) == """
      bank   0  ................?????___________________________________________
                . game   _ free   ? untagged   # taken

      0x000040..0x000051   17  untagged data
      0x000051..0x000100  175  free

      175 of 192 filler bytes free, and at most 175 in a row

      """

    write_file("ann", "addon ann 1\npiece code\n  010203\n")
    expect output_of("install cart ann") == """
      installed ann version 1
        0x00006a..0x00006d  piece code
      147 of 192 filler bytes free, and at most 147 in a row

      """
  })
}

test "a run of filler needs 40 bytes between data, and 32 with data on one side" with scenarios {
  with_game(() => {
    first_bank = concat([
      "g".repeat(64),
      ".".repeat(31),
      "A",
      ".".repeat(39),
      "B",
      ".".repeat(40),
      "C".repeat(80),
    ])
    second_bank = concat([".".repeat(32), "D".repeat(192), ".".repeat(32)])
    expect create_with_dots(first_bank + second_bank) == """
      bank   0  ................????????????????????______??????????????????????
      bank   1  ______????????????????????????????????????????????????????______
                . game   _ free   ? untagged   # taken

      0x000040..0x000090   80  untagged data
      0x000090..0x0000a8   24  free
      0x0000a8..0x000100   88  untagged data
      0x000100..0x000118   24  free
      0x000118..0x0001e8  208  untagged data
      0x0001e8..0x000200   24  free

      72 of 448 filler bytes free, and at most 24 in a row

      """
  })
}

fn from_hex(digits: Str) -> List<u8> { codec.from_hex(digits) else panic("it isn't hex") }

// The program saved this image before it kept margins, so ann's first tag touches "GAME OVER".
fn with_ann_in_a_margin() -> List<u8> {
  header = "43415254010001000001000100000040000000000100002e9e770ff7"
  tags = "544147452e030100010002000200641bb3b804000000f17e2d07616e6e972beb7f6767"
    + "544147502e0301000000020003001d80bc55616e6ec25334cc010203"
  var patched = game_over()
  patched[4..6].copy_from([0x85, 0])
  patched[0x49..0x88].copy_from(from_hex(tags))
  concat([from_hex(header), patched])
}

test "an add-on in a margin is whole, and comes out byte for byte" with scenarios {
  with_game(() => {
    _ = create_with_dots(game_over())
    clean = image()
    write_file("cart", with_ann_in_a_margin())
    expect output_of("map cart").ends_with("""
      0x000040..0x000049    9  untagged data
      0x000049..0x00006c   35  ann: what its edit at 0x000004..0x000006 replaced
      0x00006c..0x000088   28  ann: a piece at 0x000085..0x000088
      0x000088..0x000100  120  free

      ann version 1: 1 piece and 1 edit, in 63 bytes

      120 of 192 filler bytes free, and at most 120 in a row

      """)

    expect output_of("remove cart ann")
      == "removed ann\n175 of 192 filler bytes free, and at most 175 in a row\n"

    expect image() == clean
  })
}

test "an upgrade leaves the margin, or else keeps the old version" with scenarios {
  with_game(() => {
    write_file("cart", with_ann_in_a_margin())
    write_file("ann", "addon ann 2\n{pieces_of(1, 151)}")
    expect_refusal(
      "upgrade cart ann",
      "install ann",
      "no hole has room for the piece p0, which needs 176 bytes with its tag",
    )

    write_file("ann", "addon ann 2\n{pieces_of(1, 150)}")
    expect output_of("upgrade cart ann").contains("0x00006a..0x000100  piece p0")
    expect cartridge.decode(image()).game[..0x51] == game_over()[..0x51]
  })
}

test "a lone CR ends a comment, and a string can't reach past one" with scenarios {
  with_game(() => {
    _ = create_with_dots(game_over())
    write_file("ann", "addon ann 1\npiece code\n  010203\n")
    expect_success("install cart ann")

    write_file("bob", "addon bob 1\r\npiece table\n  01 02 # first\r  03 04\n  05\r")
    expect output_of("install cart bob") == """
      installed bob version 1
        0x000086..0x00008b  piece table
      117 of 192 filler bytes free, and at most 117 in a row

      """

    expect cartridge.decode(image()).game[0x86..0x8b] == [1, 2, 3, 4, 5]

    write_file("cat", "addon cat 1\r# words\r\r\npiece words\r  \"one\rtwo\"\r")
    expect run_command("install cart cat") == failure(2, "cat:5: a string has no closing quote")
  })
}

test "a file that can't be used is named" with scenarios {
  with_image(() => {
    write_file("typo", "addon typo 1\npiece p\n  bank(q)")
    expect run_command("install cart typo") == failure(2, "typo:3: no piece or hook is named q")
    expect run_command("install game jump") == failure(2, "game: this isn't a cartridge image")
    expect run_command("install other jump") == failure(2, "other: no such file or folder")
    expect read_file_bytes("other") is none and read_file_bytes("game") == game()
  })
}

// Changes a byte of the game, as a hex editor would.
fn poke(address: Size, byte: u8) {
  var bytes = image()
  bytes[bytes.size - 512 + address] = byte
  write_file("cart", bytes)
}

const declare_hint =
  "its other tags may be in filler that isn't declared yet, so try `declare` first"

const force_hint = "`remove --force` takes out what's left of a damaged add-on"
const copy_hint = "that may leave an edit in the game, so keep a copy of the image"
const not_undone = "wasn't undone, so the game may still use the freed space"

test "an edit that was overwritten is shown, and is only undone by force" with scenarios {
  with_image(() => {
    before = image()
    expect_success("install cart jump")
    poke(5, 0)
    conflict = "something has overwritten the edit that jump made at 0x000004..0x000007"
    expect output_of("map cart").contains("\nconflict: {conflict}\n")
    expect_refusal("remove cart jump", "remove jump", "{conflict}\n  {force_hint}")

    expect_success("install cart music")
    expect_success("remove cart music")
    expect output_of("remove cart jump --force")
      .starts_with("removed jump\n  even though {conflict}\n")
    expect image() == before
  })
}

test "two add-ons that edit the same byte are shown, and only come out by force" with scenarios {
  with_image(() => {
    // Each author installs in a clean copy, and a player applies both of their diffs.
    clean = image()
    write_file("ann", "addon ann 1\nedit 8\nea")
    write_file("bob", "addon bob 1\nedit 8\n{"ea".repeat(40)}")
    expect_success("install cart ann")
    with_ann = image()
    write_file("cart", clean)
    expect_success("install cart bob")
    write_file("cart", samples.merged(clean, with_ann, image()))

    ann = "that ann made at 0x000008..0x000009"
    bob = "that bob made at 0x000008..0x000030"
    of_ann = "the edit {ann} overlaps the one {bob}"
    of_bob = "the edit {bob} overlaps the one {ann}"
    expect_refusal("remove cart ann", "remove ann", "{of_ann}\n  {force_hint}")
    expect_refusal("upgrade cart bob", "install bob", "{of_bob}\n  {force_hint}")
    conflicts =
      output_of("map cart").lines().filter(line => line.starts_with("conflict")).sorted().join("\n")
    expect conflicts == "conflict: {of_ann}\nconflict: {of_bob}"

    expect output_of("remove cart ann --force").starts_with("removed ann\n  even though {of_ann}\n")
    expect_success("remove cart bob --force")
    expect image() == clean
  })
}

test "nothing is installed while a tag is lost" with scenarios {
  with_image(() => {
    expect_success("install cart jump")
    poke(0x80, 0)
    lost = "some of the tags of jump are missing, or don't belong together"
    reasons = "{lost}\n  {declare_hint}\n  {force_hint}\n  {copy_hint}"
    expect_refusal("install cart music", "install music", reasons)
    expect_success("remove cart jump --force")
    expect_success("install cart music")
  })
}

test "force doesn't copy a damaged record into the game" with scenarios {
  with_image(() => {
    expect_success("install cart jump")
    poke(448 + 34, 0x77)
    expect output_of("remove cart jump --force")
      .contains("the bytes that jump replaced at 0x000004..0x000007 are lost")
    expect cartridge.decode(image()).game[4..7] == [0x20, 0x9a, 0]
  })
}

// The record of dan's edit has been overwritten, and the third of its tags is missing.
fn with_dan_damaged() -> List<u8> {
  tags = "544147452e03010002000300040001111e6c10000000404c400264616e4f6b44176c6f7374"
    + "544147502e0301000000030004005539042c64616e6760012e30313631"
  concat(["g".repeat(16), "0008", "g".repeat(44), from_hex(tags), ".".repeat(126)])
}

test "force warns of the edits that it leaves, and so does the advice to use it" with scenarios {
  with_game(() => {
    tags_lost = "some of the tags of dan are missing, or don't belong together"
    record_lost = "the bytes that dan replaced at 0x000010..0x000014 are lost"
    expect create_with_dots(with_dan_damaged()) == """
      bank   0  ................#################_______________________________
                . game   _ free   ? untagged   # taken

      0x000040..0x000065   37  dan: what its edit at 0x000010..0x000014 replaced
      0x000065..0x000082   29  dan: a piece at 0x00007e..0x000082
      0x000082..0x000100  126  free

      dan version 1: 1 piece and 1 edit, in 66 bytes

      conflict: {tags_lost}
      conflict: {record_lost}

      126 of 192 filler bytes free, and at most 126 in a row

      """

    reasons = "{tags_lost}\n  {record_lost}\n  {declare_hint}\n  {force_hint}\n  {copy_hint}"
    expect_refusal("remove cart dan", "remove dan", reasons)
    expect output_of("remove cart dan --force") == """
      removed dan
        even though {tags_lost}
        even though {record_lost}
        its edit at 0x000010..0x000014 {not_undone}
        any edit whose tag is missing {not_undone}
      192 of 192 filler bytes free, and at most 192 in a row

      """

    expect cartridge.decode(image()).game == concat([with_dan_damaged()[..64], ".".repeat(192)])
  })
}

// The tag of dan's edit is at 0x20, and that of its piece at 0x52.
fn with_dan_in_two_areas() -> List<u8> {
  tags = "544147452e0301000100020004003628495c100000007865603364616e7156661b6d766d69"
    + "2e".repeat(13)
    + "544147502e0301000000020004006c2e542a64616e7e4c146465747769"
  concat(["g".repeat(16), "warz", "g".repeat(12), from_hex(tags), ".".repeat(145)])
}

test "a refusal for missing tags advises declare before force, and that mends it" with scenarios {
  with_game(() => {
    write_file("game", with_dan_in_two_areas())
    write_file("bob", "addon bob 1\npiece code\n  01\n")
    expect_success("create cart game --bank-size 256 --filler 0x52..0x100:0x2e")
    lost = "some of the tags of dan are missing, or don't belong together"
    reasons = "{lost}\n  {declare_hint}\n  {force_hint}\n  {copy_hint}"
    expect_refusal("install cart bob", "install bob", reasons)

    expect_success("declare cart --filler 0x20..0x52:0x2e")
    expect output_of("install cart bob").starts_with("installed bob version 1\n")
  })
}

test "a removal that would complete a false tag says where that is" with scenarios {
  with_game(() => {
    write_file("cart", samples.with_nearly_a_tag(:after_smallest_piece).encode())
    write_file("a", "addon a 1\npiece p\n00")
    write_file("b", "addon b 1\nedit 8\n00")
    expect_success("install cart a")
    expect_success("install cart b")

    reasons = """
      with it gone, the data at 0x000064 would be read as a tag, which could hide a real one
        remove the add-on that comes after it in the map first, or change that data
      """
    expect_refusal("remove cart a", "remove a", reasons)
    expect_refusal("remove cart a --force", "remove a", reasons)
    expect_refusal("upgrade cart a", "install a", reasons)
  })
}

test "an install that would complete a false tag changes nothing" with scenarios {
  with_game(() => {
    write_file("cart", samples.with_nearly_a_tag(:at_first_free_byte).encode())
    write_file("b", "addon b 1\nedit 8\n00")
    expect_refusal(
      "install cart b",
      "install b",
      "it couldn't be removed again, as untagged data in the filler would hide its tags",
    )
  })
}

test "an upgrade replaces the old version, or else keeps it" with scenarios {
  with_image(() => {
    before = image()
    write_file("jump2", jump.replace("jump 1", "jump 2").replace("01 60", "02 ea 60"))
    write_file("jump3", "addon jump 3\n{pieces_of(3, 100)}")
    expect_refusal(
      "upgrade cart jump2",
      "install jump",
      "there's no version of it to upgrade: use `install`",
    )

    expect_success("install cart jump")
    expect output_of("upgrade cart jump2").starts_with("installed jump version 2\n")
    expect_success("upgrade cart jump2")
    expect_refusal("upgrade cart jump", "install jump", "version 2 is installed, which is newer")
    expect_refusal(
      "upgrade cart jump3",
      "install jump",
      "it needs 378 bytes with its tags, and only 320 are free",
    )

    expect_success("remove cart jump")
    expect image() == before
  })
}

test "two add-ons hook one routine, and the older is upgraded and removed" with scenarios {
  with_game(() => {
    dots = concat(["g".repeat(16), "jump", "g".repeat(44), ".".repeat(448)])
    expect create_with_dots(dots) == """
      bank   0  ................________________________________________________
      bank   1  ________________________________________________________________
                . game   _ free   ? untagged   # taken

      0x000040..0x000100  192  free
      0x000100..0x000200  256  free

      448 of 448 filler bytes free, and at most 256 in a row

      """

    write_file(
      "ann",
      """
        addon ann 1
        piece code bank 0
          e6 12 5c address(old)
        hook old 0x10 bank 1 was "jump" then 6b
          22 address(code)
        """,
    )
    expect output_of("install cart ann") == """
      installed ann version 1
        0x000059..0x00005f  piece code
        0x000010..0x000014  hook old, with its copy at 0x00012b..0x000130
      369 of 448 filler bytes free, and at most 208 in a row

      """

    write_file(
      "bob",
      """
        addon bob 1
        hook rest 0x10 bank 1 was "jump" then ea 6b
          22 address(code)
        piece code bank 0
          c6 13 c6 13 5c address(rest)
        edit 0x30
          "BO"
        """,
    )
    expect output_of("install cart bob") == """
      installed bob version 1
        0x000078..0x000080  piece code
        0x000030..0x000032  edit
        0x000010..0x000014  hook rest, with its copy at 0x00015b..0x000161
      252 of 448 filler bytes free, and at most 159 in a row

      """

    write_file(
      "cat",
      """
        addon cat 1
        hook old 0x10
          ea ea ea
        """,
    )
    expect_refusal(
      "install cart cat",
      "install cat",
      """
        the hook at 0x000010..0x000013 overlaps the hook that ann made at 0x000010..0x000014
          the hook at 0x000010..0x000013 overlaps the hook that bob made at 0x000010..0x000014
        """,
    )

    write_file(
      "ann2",
      """
        addon ann 2
        piece code bank 0
          e6 12 5c address(old)
          a9 bank(tick) a2 offset(tick) 6b
        hook tick 0x20 bank 1
          address(code)
        hook old 0x10 bank 1 was "jump" then 6b
          22 address(code)
        """,
    )
    expect output_of("upgrade cart ann2") == """
      installed ann version 2
        0x0000bc..0x0000c8  piece code
        0x000010..0x000014  hook old, with its copy at 0x00012b..0x000130
        0x000020..0x000023  hook tick, with its copy at 0x00018c..0x00018f
      200 of 448 filler bytes free, and at most 113 in a row

      """

    expect output_of("map cart") == """
      bank   0  ................_______###########################______________
      bank   1  ####################################____________________________
                . game   _ free   ? untagged   # taken

      0x000040..0x00005f   31  free
      0x00005f..0x000080   33  bob: a piece at 0x000078..0x000080
      0x000080..0x0000a3   35  bob: what its edit at 0x000030..0x000032 replaced
      0x0000a3..0x0000c8   37  ann: a piece at 0x0000bc..0x0000c8
      0x0000c8..0x000100   56  free
      0x000100..0x000130   48  ann: the copy for its hook at 0x000010..0x000014
      0x000130..0x000161   49  bob: the copy for its hook at 0x000010..0x000014
      0x000161..0x00018f   46  ann: the copy for its hook at 0x000020..0x000023
      0x00018f..0x000200  113  free

      bob version 1: 1 piece, 1 edit and 1 hook, in 117 bytes
      ann version 2: 1 piece, 0 edits and 2 hooks, in 131 bytes

      hooks at 0x000010..0x000014: bob, ann
      hooks at 0x000020..0x000023: ann

      200 of 448 filler bytes free, and at most 113 in a row

      """

    expect output_of("remove cart ann") == """
      removed ann
      331 of 448 filler bytes free, and at most 159 in a row

      """

    expect output_of("map cart") == """
      bank   0  ................_______##################_______________________
      bank   1  ____________#############_______________________________________
                . game   _ free   ? untagged   # taken

      0x000040..0x00005f   31  free
      0x00005f..0x000080   33  bob: a piece at 0x000078..0x000080
      0x000080..0x0000a3   35  bob: what its edit at 0x000030..0x000032 replaced
      0x0000a3..0x000100   93  free
      0x000100..0x000130   48  free
      0x000130..0x000161   49  bob: the copy for its hook at 0x000010..0x000014
      0x000161..0x000200  159  free

      bob version 1: 1 piece, 1 edit and 1 hook, in 117 bytes

      hooks at 0x000010..0x000014: bob

      331 of 448 filler bytes free, and at most 159 in a row

      """

    after = cartridge.decode(image()).game
    expect after[0x10..0x14] == [0x22, 0x78, 0, 0] and after[0x20..0x23] == "ggg".bytes
    expect after[0x15b..0x161] == concat(["jump", [0xea, 0x6b]])
    expect after[0x78..0x80] == [0xc6, 0x13, 0xc6, 0x13, 0x5c, 0x5b, 1, 0]

    expect_success("remove cart bob")
    expect cartridge.decode(image()).game == dots
  })
}

test "an add-on that had no room fits once more filler is declared" with scenarios {
  with_game(() => {
    contents = concat([
      "g".repeat(64),
      ".".repeat(192),
      "g".repeat(64),
      "-".repeat(80),
      "save",
      "-".repeat(108),
    ])
    write_file("game", contents)
    expect output_of("create cart game --bank-size 256 --filler 0x40..0xc0:0x2e") == """
      bank   0  ................________________________________................
      bank   1  ................................................................
                . game   _ free   ? untagged   # taken

      0x000040..0x0000c0  128  free

      128 of 128 filler bytes free, and at most 128 in a row

      """

    write_file(
      "ann",
      """
        addon ann 1
        piece code
          "jump" address(old)
        hook old 0x10 was "gggg" then 6b
          22 address(code)
        edit 0x20
          "ann"
        """,
    )
    expect output_of("install cart ann") == """
      installed ann version 1
        0x0000ad..0x0000b4  piece code
        0x000020..0x000023  edit
        0x000010..0x000014  hook old, with its copy at 0x00006b..0x000070
      12 of 128 filler bytes free, and at most 12 in a row

      """

    words = "Press start to play. ".repeat(3)
    write_file("bob", "addon bob 1\npiece words\n  \"{words}\"\nedit 0x30\n  address(words)\n")
    expect_refusal(
      "install cart bob",
      "install bob",
      "no hole has room for the piece words, which needs 88 bytes with its tag",
    )

    before = image()
    expect_refusal(
      "declare cart --filler 0x140..0x200:0x2d --filler 0xb0..0x100:0x2e",
      "declare more filler",
      "the area 0x0000b0..0x000100 overlaps the filler area 0x000040..0x0000c0, which is declared already",
    )
    expect run_command("declare cart --filler 0xc0..0x100:0x2e --filler 0x140..0x201:0x2d")
      == failure(2, "cart: the filler area 0x000140..0x000201 goes past the end of the game")
    expect image() == before

    expect output_of("declare cart --filler 0x140..0x200:0x2d --filler 0xc0..0x100:0x2e") == """
      bank   0  ................#############################___________________
      bank   1  ................__________________?????_________________________
                . game   _ free   ? untagged   # taken

      0x000040..0x000070   48  ann: the copy for its hook at 0x000010..0x000014
      0x000070..0x000094   36  ann: what its edit at 0x000020..0x000023 replaced
      0x000094..0x0000b4   32  ann: a piece at 0x0000ad..0x0000b4
      0x0000b4..0x0000c0   12  free
      0x0000c0..0x000100   64  free
      0x000140..0x000188   72  free
      0x000188..0x00019c   20  untagged data
      0x00019c..0x000200  100  free

      ann version 1: 1 piece, 1 edit and 1 hook, in 116 bytes

      hooks at 0x000010..0x000014: ann

      248 of 384 filler bytes free, and at most 100 in a row

      """

    expect image().last_items(512) == before.last_items(512)
    expect output_of("install cart bob") == """
      installed bob version 1
        0x0001b5..0x0001f4  piece words
        0x000030..0x000033  edit
      124 of 384 filler bytes free, and at most 72 in a row

      """

    expect output_of("remove cart ann") == """
      removed ann
      240 of 384 filler bytes free, and at most 128 in a row

      """
  })
}

test "declare gives a fresh image the bytes and the map that create would have" with scenarios {
  with_game(() => {
    created = output_of("{create_image} --filler 0x40..0x80")
    expect_success("create other game --bank-size 256 --filler 0x80..0x180")
    expect output_of("declare other --filler 448..512:0 --filler 0x40..0x80") == created
    expect read_file_bytes("other") == image()
  })
}

test "declare says what's wrong with its command line, even if it overlaps too" with scenarios {
  with_image(() => {
    before = image()
    (area, message) = each(
      ("9..3", "--filler 9..3: expected START..END or START..END:BYTE"),
      ("9..9", "cart: the filler area 0x000009..0x000009 is empty"),
      ("500..513", "cart: the filler area 0x0001f4..0x000201 goes past the end of the game"),
      ("0x17f..0x190", "cart: the filler areas 0x000080..0x000180 and 0x00017f..0x000190 overlap"),
    )
    expect run_command("declare cart --filler 0x80..0x180 --filler {area}") == failure(2, message)

    bare = run_command("declare cart")
    expect bare.exit_code == 2 and bare.stderr.contains("--filler is needed at least once")
    expect run_command("declare game --filler 1..2")
      == failure(2, "game: this isn't a cartridge image")
    expect run_command("declare other --filler 1..2") == failure(2, "other: no such file or folder")
    expect image() == before and read_file_bytes("other") is none
  })
}

test "declare names the add-on that an area would cost" with scenarios {
  with_image(() => {
    write_file("a", "addon a 1\nhook old 2\n00")
    expect_success("install cart jump")
    expect_success("install cart a")
    expect_refusal(
      "declare cart --filler 0x40..0x80 --filler 0..5",
      "declare more filler",
      """
        the area 0x000000..0x000005 overlaps the hook that a made at 0x000002..0x000003
          the area 0x000000..0x000005 overlaps the edit that jump made at 0x000004..0x000007
        """,
    )

    for i, byte in samples.tagged(0x40, "old") { poke(0x40 + i, byte) }
    expect_refusal(
      "declare cart --filler 0x40..0x80",
      "declare more filler",
      "with the tags that are in the new filler, some of the tags of a are missing, or don't belong together",
    )
  })
}

// Makes an image whose first area has dashes, but was declared without its filler byte. ann has a
// piece of 10 bytes in the second.
fn create_with_wrong_filler() {
  write_file("game", concat(["g".repeat(64), "-".repeat(96), "g".repeat(96), ".".repeat(256)]))
  areas = "--filler 0x40..0xa0 --filler 0x100..0x200:0x2e"
  expect output_of("create cart game --bank-size 256 {areas}") == """
    bank   0  ................????????????????????????........................
    bank   1  ________________________________________________________________
              . game   _ free   ? untagged   # taken

    0x000040..0x0000a0   96  untagged data
    0x000100..0x000200  256  free

    256 of 352 filler bytes free, and at most 256 in a row

    """

  write_file("ann", "addon ann 1\npiece words\n  \"Pres start\"\n")
  expect output_of("install cart ann") == """
    installed ann version 1
      0x000119..0x000123  piece words
    221 of 352 filler bytes free, and at most 221 in a row

    """
}

test "declare corrects an area's filler byte, unless an add-on is in it" with scenarios {
  with_game(() => {
    create_with_wrong_filler()
    before = image()
    expect_refusal(
      "declare cart --filler 0x40..0xa0:0x2d --filler 0x100..0x200:0",
      "declare more filler",
      "the filler area 0x000100..0x000200 has a tag of ann, so its byte can't be changed",
    )

    expect output_of("declare cart --filler 0x40..0xa0:0x2d") == """
      bank   0  ................________________________........................
      bank   1  #########_______________________________________________________
                . game   _ free   ? untagged   # taken

      0x000040..0x0000a0   96  free
      0x000100..0x000123   35  ann: a piece at 0x000119..0x000123
      0x000123..0x000200  221  free

      ann version 1: 1 piece and 0 edits, in 35 bytes

      317 of 352 filler bytes free, and at most 221 in a row

      """

    expect image().last_items(512) == before.last_items(512)
  })
}

test "an upgrade of the same size stays where it is, and a larger one moves" with scenarios {
  with_game(() => {
    create_with_wrong_filler()
    expect_success("declare cart --filler 0x40..0xa0:0x2d")
    write_file("ann", "addon ann 2\npiece words\n  \"Push start\"\n")
    expect output_of("upgrade cart ann") == """
      installed ann version 2
        0x000119..0x000123  piece words
      317 of 352 filler bytes free, and at most 221 in a row

      """

    write_file("ann", "addon ann 3\npiece words\n  \"Press start\"\n")
    expect output_of("upgrade cart ann") == """
      installed ann version 3
        0x000059..0x000064  piece words
      316 of 352 filler bytes free, and at most 256 in a row

      """
  })
}

// ann and then bob hook 0xb..0xf, and something has changed the checksum before bob's copy.
fn with_bob_damaged() -> List<u8> {
  tags = "544147482e030100000001000900706a0f000b000000102d0010040000000000616e6e"
    + "29276009173a0a537471716a26"
    + "544147482e030100000001000900706a0f000b000000343f6808040001000000626f62"
    + "72705549583d63486675697326"
  concat(["g".repeat(11), "jvsy", "g".repeat(67), from_hex(tags), ".".repeat(78)])
}

test "an upgrade that keeps its hook doesn't write over damage to the next" with scenarios {
  with_game(() => {
    write_file("game", with_bob_damaged())
    write_file("ann", "addon ann 2\nhook old 0xb then 26\n  \"new!\"\n")
    lost = "the bytes that bob replaced at 0x00000b..0x00000f are lost from the copy for its hook"
    expect output_of("create cart game --bank-size 256 --filler 0x52..0x100:0x2e")
      .contains("\nconflict: {lost}\n")

    advice = "{force_hint}\n  that may leave a hook in the game, so keep a copy of the image"
    expect_refusal("upgrade cart ann", "install ann", "{lost}\n  {advice}")
  })
}

const demo_jump: [u8] = embed "../demo/jump.addon"
const demo_dash: [u8] = embed "../demo/dash.addon"

test "the demo's jump and dash can be had together" with scenarios {
  with_game(() => {
    write_file("blank", List.filled(2048, u8(0)))
    write_file("jump", demo_jump)
    write_file("dash", demo_dash)
    expect_success("create cart blank --bank-size 1024 --filler 0x300..0x680:0")
    clean = image()
    expect_success("install cart jump")
    expect_success("install cart dash")
    expect_success("upgrade cart jump")
    expect output_of("map cart")
      .contains("\nhooks at 0x000120..0x000124: cat/dash, ann/double-jump\n")

    expect_success("remove cart ann/double-jump")
    expect_success("remove cart cat/dash")
    expect image() == clean
  })
}

// These run on an image that has version 1 of jump.
table Change | arguments: Str {
  install    | "install cart music"
  clash      | "install cart dash"
  upgrade    | "upgrade cart jump2"
  remove     | "remove cart jump"
  map        | "map cart"
  declare    | "declare cart --filler 0x40..0x80"
  cover      | "declare cart --filler 7..0x41"  // This overlaps that area, and music's edit.
}

fn with_jump(scene: fn()) {
  with_image(() => {
    write_file("jump2", jump.replace("jump 1", "jump 2"))
    write_file("dash", "addon dash 1\nedit 7\n00")  // This conflicts with music.
    expect_success("install cart jump")
    scene()
  })
}

test "two runs at once act as if one came after the other" (first: Change, second: Change)
    with scenarios {
  with_jump(() => check_concurrent(first.arguments, second.arguments))
}

test "after a kill, a power loss or a disk fault, the image is the old one or the new"
    with scenarios {
  change = each(Change.install, Change.upgrade, Change.remove, Change.declare)
  with_jump(() => check_all_or_nothing(change.arguments))
}

test "create leaves a whole image or none" with scenarios {
  with_game(() => check_all_or_nothing(create_image))
}
