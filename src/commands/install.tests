// `install`, and the reasons that it refuses.
import server/scenarios { read_file_bytes, run_command, write_file }
import ../cartridge
import ../main {
  create_with_dots, expect_refusal, expect_success, failure, game, image, output_of, pieces_of,
  with_game, with_image,
}
import ../samples
import ./saved { game_over }

test "install and remove say what they did, and leave the image as it was" with scenarios {
  with_image(() => {
    before = image()
    expect output_of("install cart jump") == """
      installed jump version 1
        0x00009a..0x00009d  piece code
        0x000004..0x000007  edit
      254 of 320 filler bytes free, and at most 128 in a row

      """

    expect output_of("map cart").contains("jump: what its edit at 0x000004..0x000007 replaced")
    expect output_of("remove cart jump")
      == "removed jump\n320 of 320 filler bytes free, and at most 128 in a row\n"

    expect image() == before
  })
}

test "an add-on that conflicts changes nothing" with scenarios {
  with_image(() => {
    expect_success("install cart jump")
    expect_refusal(
      "install cart jump",
      "install jump",
      "version 1 is installed already: use `upgrade` to replace it",
    )
    expect_refusal("remove cart music", "remove music", "it isn't installed")

    write_file("dash", "addon dash 1\nedit 6\n00\nedit 7\n00\nedit 0x80\n00")
    expect_refusal(
      "install cart dash",
      "install dash",
      """
        the edit at 0x000006..0x000007 overlaps the edit that jump made at 0x000004..0x000007
          the edit at 0x000080..0x000081 overlaps the filler area 0x000080..0x000180
        """,
    )
  })
}

fn expect_no_room(parts: Str, reason: Str) {
  write_file("big", "addon big 1\n{parts}")
  expect_refusal("install cart big", "install big", reason)
}

test "an add-on that doesn't fit changes nothing" with scenarios {
  with_image(() => {
    expect_no_room(
      pieces_of(1, 104),
      "no hole has room for the piece p0, which needs 129 bytes with its tag",
    )
    expect_no_room(pieces_of(3, 100), "it needs 375 bytes with its tags, and only 320 are free")
    expect_no_room(
      pieces_of(3, 50),
      "there are enough free bytes, but no way was found to fit it all in the holes",
    )
    expect_no_room(
      "piece p bank 2 align 2\n00",
      "no hole has room for the piece p, which needs 26 bytes with its tag, in bank 2, aligned to 2",
    )
    expect_no_room(
      "edit 0\n{"00".repeat(96)}",
      "no hole has room for the record of the edit at 0x000000..0x000060, which needs 129 bytes with its tag",
    )
    expect_no_room(
      "hook old 0 bank 1 then {"00".repeat(85)}\n00",
      "no hole has room for the copy for the hook old, which needs 129 bytes with its tag, in bank 1",
    )
  })
}

test "an install spares the zeros that end a string, or begin a table" with scenarios {
  with_game(() => {
    var patched = List.filled(0x200, u8(0))
    patched[0x100..0x109].copy_from("GAME OVER")
    patched[0x188..].fill(7)  // This table begins at 0x180.
    write_file("patched", patched)
    expect_success("create cart patched --bank-size 256 --filler 0x100..0x200:0")

    write_file("big", "addon big 1\n{pieces_of(1, 86)}")
    expect_success("install cart big")
    after = cartridge.decode(image()).game
    expect after[..0x10a] == patched[..0x10a] and after[0x180..] == patched[0x180..]

    // That took all of the space between the two margins.
    expect_success("remove cart big")
    expect_no_room(
      pieces_of(1, 87),
      "no hole has room for the piece p0, which needs 112 bytes with its tag",
    )
  })
}

test "a margin counts as untagged data, and an install goes after it" with scenarios {
  with_game(() => {
    expect create_with_dots(game_over()) == """
      bank   0  ................?????___________________________________________
                . game   _ free   ? untagged   # taken

      0x000040..0x000051   17  untagged data
      0x000051..0x000100  175  free

      175 of 192 filler bytes free, and at most 175 in a row

      """

    write_file("ann", "addon ann 1\npiece code\n  010203\n")
    expect output_of("install cart ann") == """
      installed ann version 1
        0x00006a..0x00006d  piece code
      147 of 192 filler bytes free, and at most 147 in a row

      """
  })
}

test "an install that would complete an accidental tag changes nothing" with scenarios {
  with_game(() => {
    write_file("cart", samples.with_nearly_a_tag(:at_first_free_byte).encode())
    write_file("b", "addon b 1\nedit 8\n00")
    expect_refusal(
      "install cart b",
      "install b",
      "it couldn't be removed again, as untagged data in the filler would hide its tags",
    )
  })
}

test "a lone CR ends a comment, and a string can't reach past one" with scenarios {
  with_game(() => {
    _ = create_with_dots(game_over())
    write_file("ann", "addon ann 1\npiece code\n  010203\n")
    expect_success("install cart ann")

    write_file("bob", "addon bob 1\r\npiece table\n  01 02 # first\r  03 04\n  05\r")
    expect output_of("install cart bob") == """
      installed bob version 1
        0x000086..0x00008b  piece table
      117 of 192 filler bytes free, and at most 117 in a row

      """

    expect cartridge.decode(image()).game[0x86..0x8b] == [1, 2, 3, 4, 5]

    write_file("cat", "addon cat 1\r# words\r\r\npiece words\r  \"one\rtwo\"\r")
    expect run_command("install cart cat") == failure(2, "cat:5: a string has no closing quote")
  })
}

test "a file that can't be used is named" with scenarios {
  with_image(() => {
    write_file("typo", "addon typo 1\npiece p\n  bank(q)")
    expect run_command("install cart typo") == failure(2, "typo:3: no piece or hook is named q")
    expect run_command("install game jump") == failure(2, "game: this isn't a cartridge image")
    expect run_command("install other jump") == failure(2, "other: no such file or folder")
    expect read_file_bytes("other") is none and read_file_bytes("game") == game()
  })
}

test "an aligned piece goes in, and no refusal after that changes the image" with scenarios {
  with_game(() => {
    write_file("game", concat(["g".repeat(64), "STAGE 1", ".".repeat(313), "g".repeat(128)]))
    create = "create cart game --bank-size 256 --filler 0x40..0x180:0x2e"
    expect output_of(create) == """
      bank   0  ................????____________________________________________
      bank   1  ________________________________................................
                . game   _ free   ? untagged   # taken

      0x000040..0x00004f   15  untagged data, with 1 false tag
      0x00004f..0x000100  177  free
      0x000100..0x000180  128  free

      305 of 320 filler bytes free, and at most 177 in a row

      """

    parts = "piece table align 64\n  08070604\nedit 0x10 was 67676767\n  bd address(table)\n"
    write_file("ann", "addon ann 2\n{parts}")
    expect output_of("install cart ann") == """
      installed ann version 2
        0x000140..0x000144  piece table
        0x000010..0x000014  edit
      239 of 320 filler bytes free, and at most 177 in a row

      """

    installed = image()
    expect cartridge.decode(installed).game[0x10..0x14] == [0xbd, 0x40, 1, 0]

    write_file("bob", "addon bob 1\nedit 0x20 was \"gh\"\n  ea ea\n")
    expect_refusal(
      "install cart bob",
      "install bob",
      "the edit at 0x000020..0x000022 expects 68 at 0x000021, but the game has 67",
    )

    write_file("ann", "addon ann 1\n{parts}")
    expect_refusal("upgrade cart ann", "install ann", "version 2 is installed, which is newer")

    write_file("cat", "addon cat 1\nedit nowhere\n  ea\npiece code\n  zz\npiece code\n  60\n")
    expect run_command("install cart cat") == failure(2, "cat:6: two pieces are named code")
    expect run_command(create) == failure(2, "cart: it already exists")
    expect image() == installed
  })
}
