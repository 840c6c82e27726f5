import ./add_on
import ./patch
import ./samples { area, cartridge_with, span_of, tagged }
import ./survey

// The edit's tag is at 100..131, and its body at 131..133. The piece's are at 133..156..159.
fn installed() -> Cartridge {
  patch.install(
    cartridge_with([area(100, 256)]),
    add_on.parse("addon a 1\npiece p\n010203\nedit 8\neaea"),
  ).cartridge
}

fn kinds_in(cartridge: Cartridge) -> List<Kind> {
  in_all(cartridge, survey.of(cartridge)).map(found => found.kind)
}

test "a change to any byte of an add-on is noticed, and no other change is" {
  intact = installed()
  for at in 0..1024 {
    var changed = copy intact
    changed.write(at, [intact.game[at] ^ 1])
    expected: List<Kind> = match at {
      8..=9 => [:edit_overwritten(span_of(8, 10))]
      100..=130 | 133..=155 => [:tags_lost]
      131..=132 => [:original_lost(span_of(8, 10))]
      156..=158 => [:piece_changed(span_of(156, 159))]
      else => []
    }

    expect kinds_in(changed) == expected
  }
}

test "tags from another copy of an add-on don't make up for a lost one" {
  var changed = installed()
  changed.write(133, tagged(133, [1, 2, 3]))
  expect kinds_in(changed) == [:tags_lost]
}
