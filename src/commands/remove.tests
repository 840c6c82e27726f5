// `remove`, of add-ons that aren't damaged.
import server/scenarios { write_file }
import ../main { create_with_dots, expect_refusal, expect_success, image, output_of, with_game }
import ../samples
import ./saved { game_over, with_ann_in_a_margin }

test "an add-on in a margin is whole, and comes out byte for byte" with scenarios {
  with_game(() => {
    _ = create_with_dots(game_over())
    clean = image()
    write_file("cart", with_ann_in_a_margin())
    expect output_of("map cart").ends_with("""
      0x000040..0x000049    9  untagged data
      0x000049..0x00006c   35  ann: what its edit at 0x000004..0x000006 replaced
      0x00006c..0x000088   28  ann: a piece at 0x000085..0x000088
      0x000088..0x000100  120  free

      ann version 1: 1 piece and 1 edit, in 63 bytes

      120 of 192 filler bytes free, and at most 120 in a row

      """)

    expect output_of("remove cart ann")
      == "removed ann\n175 of 192 filler bytes free, and at most 175 in a row\n"

    expect image() == clean
  })
}

test "a removal that would complete an accidental tag says where that is" with scenarios {
  with_game(() => {
    write_file("cart", samples.with_nearly_a_tag(:after_smallest_piece).encode())
    write_file("a", "addon a 1\npiece p\n00")
    write_file("b", "addon b 1\nedit 8\n00")
    expect_success("install cart a")
    expect_success("install cart b")

    reasons = """
      with it gone, the data at 0x000064 would be read as a tag, which could hide a real one
        remove the add-on that comes after it in the map first, or change that data
      """
    expect_refusal("remove cart a", "remove a", reasons)
    expect_refusal("remove cart a --force", "remove a", reasons)
    expect_refusal("upgrade cart a", "install a", reasons)
  })
}
