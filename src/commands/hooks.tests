// Add-ons that share a hook, through all of the commands.
import server/scenarios { write_file }
import ../cartridge
import ../main { create_with_dots, expect_refusal, expect_success, image, output_of, with_game }

test "two add-ons hook one routine, and the older is upgraded and removed" with scenarios {
  with_game(() => {
    dots = concat(["g".repeat(16), "jump", "g".repeat(44), ".".repeat(448)])
    expect create_with_dots(dots) == """
      bank   0  ................________________________________________________
      bank   1  ________________________________________________________________
                . game   _ free   ? untagged   # taken

      0x000040..0x000100  192  free
      0x000100..0x000200  256  free

      448 of 448 filler bytes free, and at most 256 in a row

      """

    write_file(
      "ann",
      """
        addon ann 1
        piece code bank 0
          e6 12 5c address(old)
        hook old 0x10 bank 1 was "jump" then 6b
          22 address(code)
        """,
    )
    expect output_of("install cart ann") == """
      installed ann version 1
        0x000059..0x00005f  piece code
        0x000010..0x000014  hook old, with its copy at 0x00012b..0x000130
      369 of 448 filler bytes free, and at most 208 in a row

      """

    write_file(
      "bob",
      """
        addon bob 1
        hook rest 0x10 bank 1 was "jump" then ea 6b
          22 address(code)
        piece code bank 0
          c6 13 c6 13 5c address(rest)
        edit 0x30
          "BO"
        """,
    )
    expect output_of("install cart bob") == """
      installed bob version 1
        0x000078..0x000080  piece code
        0x000030..0x000032  edit
        0x000010..0x000014  hook rest, with its copy at 0x00015b..0x000161
      252 of 448 filler bytes free, and at most 159 in a row

      """

    write_file(
      "cat",
      """
        addon cat 1
        hook old 0x10
          ea ea ea
        """,
    )
    expect_refusal(
      "install cart cat",
      "install cat",
      """
        the hook at 0x000010..0x000013 overlaps the hook that ann made at 0x000010..0x000014
          the hook at 0x000010..0x000013 overlaps the hook that bob made at 0x000010..0x000014
        """,
    )

    write_file(
      "ann2",
      """
        addon ann 2
        piece code bank 0
          e6 12 5c address(old)
          a9 bank(tick) a2 offset(tick) 6b
        hook tick 0x20 bank 1
          address(code)
        hook old 0x10 bank 1 was "jump" then 6b
          22 address(code)
        """,
    )
    expect output_of("upgrade cart ann2") == """
      installed ann version 2
        0x0000bc..0x0000c8  piece code
        0x000010..0x000014  hook old, with its copy at 0x00012b..0x000130
        0x000020..0x000023  hook tick, with its copy at 0x00018c..0x00018f
      200 of 448 filler bytes free, and at most 113 in a row

      """

    expect output_of("map cart") == """
      bank   0  ................_______###########################______________
      bank   1  ####################################____________________________
                . game   _ free   ? untagged   # taken

      0x000040..0x00005f   31  free
      0x00005f..0x000080   33  bob: a piece at 0x000078..0x000080
      0x000080..0x0000a3   35  bob: what its edit at 0x000030..0x000032 replaced
      0x0000a3..0x0000c8   37  ann: a piece at 0x0000bc..0x0000c8
      0x0000c8..0x000100   56  free
      0x000100..0x000130   48  ann: the copy for its hook at 0x000010..0x000014
      0x000130..0x000161   49  bob: the copy for its hook at 0x000010..0x000014
      0x000161..0x00018f   46  ann: the copy for its hook at 0x000020..0x000023
      0x00018f..0x000200  113  free

      bob version 1: 1 piece, 1 edit and 1 hook, in 117 bytes
      ann version 2: 1 piece, 0 edits and 2 hooks, in 131 bytes

      hooks at 0x000010..0x000014: bob, ann
      hooks at 0x000020..0x000023: ann

      200 of 448 filler bytes free, and at most 113 in a row

      """

    expect output_of("remove cart ann") == """
      removed ann
      331 of 448 filler bytes free, and at most 159 in a row

      """

    expect output_of("map cart") == """
      bank   0  ................_______##################_______________________
      bank   1  ____________#############_______________________________________
                . game   _ free   ? untagged   # taken

      0x000040..0x00005f   31  free
      0x00005f..0x000080   33  bob: a piece at 0x000078..0x000080
      0x000080..0x0000a3   35  bob: what its edit at 0x000030..0x000032 replaced
      0x0000a3..0x000100   93  free
      0x000100..0x000130   48  free
      0x000130..0x000161   49  bob: the copy for its hook at 0x000010..0x000014
      0x000161..0x000200  159  free

      bob version 1: 1 piece, 1 edit and 1 hook, in 117 bytes

      hooks at 0x000010..0x000014: bob

      331 of 448 filler bytes free, and at most 159 in a row

      """

    after = cartridge.decode(image()).game
    expect after[0x10..0x14] == [0x22, 0x78, 0, 0] and after[0x20..0x23] == "ggg".bytes
    expect after[0x15b..0x161] == concat(["jump", [0xea, 0x6b]])
    expect after[0x78..0x80] == [0xc6, 0x13, 0xc6, 0x13, 0x5c, 0x5b, 1, 0]

    expect_success("remove cart bob")
    expect cartridge.decode(image()).game == dots
  })
}

const demo_jump: [u8] = embed "../../demo/jump.addon"
const demo_dash: [u8] = embed "../../demo/dash.addon"

test "the demo's jump and dash can be had together" with scenarios {
  with_game(() => {
    write_file("blank", List.filled(2048, u8(0)))
    write_file("jump", demo_jump)
    write_file("dash", demo_dash)
    expect_success("create cart blank --bank-size 1024 --filler 0x300..0x680:0")
    clean = image()
    expect_success("install cart jump")
    expect_success("install cart dash")
    expect_success("upgrade cart jump")
    expect output_of("map cart")
      .contains("\nhooks at 0x000120..0x000124: cat/dash, ann/double-jump\n")

    expect_success("remove cart ann/double-jump")
    expect_success("remove cart cat/dash")
    expect image() == clean
  })
}
