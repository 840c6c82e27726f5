import ./samples { add_hook, area, cartridge_with, tagged }

test "a map with each kind of region" {
  var cartridge = cartridge_with([area(128, 384)])
  cartridge.write(160, tagged(160, "123456789"))
  cartridge.write(320, tagged(160, "123456789"))
  expect draw(cartridge, survey.of(cartridge)) == """
    bank   0  ................................________########________________
    bank   1  ______________????????????______................................
    bank   2  ................................................................
    bank   3  ................................................................
              . game   _ free   ? untagged   # taken

    0x000080..0x0000a0  32  free
    0x0000a0..0x0000c0  32  a: a piece at 0x0000b7..0x0000c0
    0x0000c0..0x000100  64  free
    0x000100..0x000138  56  free
    0x000138..0x000168  48  untagged data, with 1 false tag
    0x000168..0x000180  24  free

    a version 1: 1 piece and 0 edits, in 32 bytes

    176 of 256 filler bytes free, and at most 64 in a row

    """
}

test "a game with no filler has a map too" {
  cartridge = cartridge_with([])
  expect draw(cartridge, survey.of(cartridge))
    .ends_with("# taken\n\n0 of 0 filler bytes free, and at most 0 in a row\n")
}

test "chains are listed by address, and their owners by rank, wherever the tags are" {
  var cartridge = cartridge_with([area(256, 512)])
  add_hook(edit cartridge, 256, "dan", 0, 20, "d")
  add_hook(edit cartridge, 351, "ann", 2, 8, "same")
  add_hook(edit cartridge, 302, "bob", 7, 8, "same")
  add_hook(edit cartridge, 400, "cat", 256, 8, "same")
  expect draw(cartridge, survey.of(cartridge)).contains("""
    0x000100..0x00012e  46  dan: the copy for its hook at 0x000014..0x000015
    0x00012e..0x00015f  49  bob: the copy for its hook at 0x000008..0x00000c
    0x00015f..0x000190  49  ann: the copy for its hook at 0x000008..0x00000c
    0x000190..0x0001c1  49  cat: the copy for its hook at 0x000008..0x00000c
    0x0001c1..0x000200  63  free

    dan version 1: 0 pieces, 0 edits and 1 hook, in 46 bytes
    bob version 1: 0 pieces, 0 edits and 1 hook, in 49 bytes
    ann version 1: 0 pieces, 0 edits and 1 hook, in 49 bytes
    cat version 1: 0 pieces, 0 edits and 1 hook, in 49 bytes

    hooks at 0x000008..0x00000c: cat, bob, ann
    hooks at 0x000014..0x000015: dan

    """)
}
