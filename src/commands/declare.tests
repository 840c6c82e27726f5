// `declare`.
import server/scenarios { read_file_bytes, run_command, write_file }
import ../main {
  create_image, create_with_wrong_filler, expect_refusal, expect_success, failure, image, output_of,
  poke, with_game, with_image,
}
import ../samples

test "an add-on that had no room fits once more filler is declared" with scenarios {
  with_game(() => {
    contents = concat([
      "g".repeat(64),
      ".".repeat(192),
      "g".repeat(64),
      "-".repeat(80),
      "save",
      "-".repeat(108),
    ])
    write_file("game", contents)
    expect output_of("create cart game --bank-size 256 --filler 0x40..0xc0:0x2e") == """
      bank   0  ................________________________________................
      bank   1  ................................................................
                . game   _ free   ? untagged   # taken

      0x000040..0x0000c0  128  free

      128 of 128 filler bytes free, and at most 128 in a row

      """

    write_file(
      "ann",
      """
        addon ann 1
        piece code
          "jump" address(old)
        hook old 0x10 was "gggg" then 6b
          22 address(code)
        edit 0x20
          "ann"
        """,
    )
    expect output_of("install cart ann") == """
      installed ann version 1
        0x0000ad..0x0000b4  piece code
        0x000020..0x000023  edit
        0x000010..0x000014  hook old, with its copy at 0x00006b..0x000070
      12 of 128 filler bytes free, and at most 12 in a row

      """

    words = "Press start to play. ".repeat(3)
    write_file("bob", "addon bob 1\npiece words\n  \"{words}\"\nedit 0x30\n  address(words)\n")
    expect_refusal(
      "install cart bob",
      "install bob",
      "no hole has room for the piece words, which needs 88 bytes with its tag",
    )

    before = image()
    expect_refusal(
      "declare cart --filler 0x140..0x200:0x2d --filler 0xb0..0x100:0x2e",
      "declare more filler",
      "the area 0x0000b0..0x000100 overlaps the filler area 0x000040..0x0000c0, which is declared already",
    )
    expect run_command("declare cart --filler 0xc0..0x100:0x2e --filler 0x140..0x201:0x2d")
      == failure(2, "cart: the filler area 0x000140..0x000201 goes past the end of the game")
    expect image() == before

    expect output_of("declare cart --filler 0x140..0x200:0x2d --filler 0xc0..0x100:0x2e") == """
      bank   0  ................#############################___________________
      bank   1  ................__________________?????_________________________
                . game   _ free   ? untagged   # taken

      0x000040..0x000070   48  ann: the copy for its hook at 0x000010..0x000014
      0x000070..0x000094   36  ann: what its edit at 0x000020..0x000023 replaced
      0x000094..0x0000b4   32  ann: a piece at 0x0000ad..0x0000b4
      0x0000b4..0x0000c0   12  free
      0x0000c0..0x000100   64  free
      0x000140..0x000188   72  free
      0x000188..0x00019c   20  untagged data
      0x00019c..0x000200  100  free

      ann version 1: 1 piece, 1 edit and 1 hook, in 116 bytes

      hooks at 0x000010..0x000014: ann

      248 of 384 filler bytes free, and at most 100 in a row

      """

    expect image().last_items(512) == before.last_items(512)
    expect output_of("install cart bob") == """
      installed bob version 1
        0x0001b5..0x0001f4  piece words
        0x000030..0x000033  edit
      124 of 384 filler bytes free, and at most 72 in a row

      """

    expect output_of("remove cart ann") == """
      removed ann
      240 of 384 filler bytes free, and at most 128 in a row

      """
  })
}

test "declare gives a fresh image the bytes and the map that create would have" with scenarios {
  with_game(() => {
    created = output_of("{create_image} --filler 0x40..0x80")
    expect_success("create other game --bank-size 256 --filler 0x80..0x180")
    expect output_of("declare other --filler 448..512:0 --filler 0x40..0x80") == created
    expect read_file_bytes("other") == image()
  })
}

test "declare says what's wrong with its command line, even if it overlaps too" with scenarios {
  with_image(() => {
    before = image()
    (area, message) = each(
      ("9..3", "--filler 9..3: expected START..END or START..END:BYTE"),
      ("9..9", "cart: the filler area 0x000009..0x000009 is empty"),
      ("500..513", "cart: the filler area 0x0001f4..0x000201 goes past the end of the game"),
      ("0x17f..0x190", "cart: the filler areas 0x000080..0x000180 and 0x00017f..0x000190 overlap"),
    )
    expect run_command("declare cart --filler 0x80..0x180 --filler {area}") == failure(2, message)

    bare = run_command("declare cart")
    expect bare.exit_code == 2 and bare.stderr.contains("--filler is needed at least once")
    expect run_command("declare game --filler 1..2")
      == failure(2, "game: this isn't a cartridge image")
    expect run_command("declare other --filler 1..2") == failure(2, "other: no such file or folder")
    expect image() == before and read_file_bytes("other") is none
  })
}

test "declare names the add-on that an area would cost" with scenarios {
  with_image(() => {
    write_file("a", "addon a 1\nhook old 2\n00")
    expect_success("install cart jump")
    expect_success("install cart a")
    expect_refusal(
      "declare cart --filler 0x40..0x80 --filler 0..5",
      "declare more filler",
      """
        the area 0x000000..0x000005 overlaps the hook that a made at 0x000002..0x000003
          the area 0x000000..0x000005 overlaps the edit that jump made at 0x000004..0x000007
        """,
    )

    for i, byte in samples.tagged(0x40, "old") { poke(0x40 + i, byte) }
    expect_refusal(
      "declare cart --filler 0x40..0x80",
      "declare more filler",
      "with the tags that are in the new filler, some of the tags of a are missing, or don't belong together",
    )
  })
}

test "declare corrects an area's filler byte, unless an add-on is in it" with scenarios {
  with_game(() => {
    create_with_wrong_filler()
    before = image()
    expect_refusal(
      "declare cart --filler 0x40..0xa0:0x2d --filler 0x100..0x200:0",
      "declare more filler",
      "the filler area 0x000100..0x000200 has a tag of ann, so its byte can't be changed",
    )

    expect output_of("declare cart --filler 0x40..0xa0:0x2d") == """
      bank   0  ................________________________........................
      bank   1  #########_______________________________________________________
                . game   _ free   ? untagged   # taken

      0x000040..0x0000a0   96  free
      0x000100..0x000123   35  ann: a piece at 0x000119..0x000123
      0x000123..0x000200  221  free

      ann version 1: 1 piece and 0 edits, in 35 bytes

      317 of 352 filler bytes free, and at most 221 in a row

      """

    expect image().last_items(512) == before.last_items(512)
  })
}
