import ./add_on
import ./samples { area, cartridge_with, span_of }
import ./survey { Allocation }
import ./tag { Site, Tag }

// The game has filler at 100..200, and "old" has edited 20..24.
fn conflicts_of(edits: Str) -> List<Text> {
  old_edit = Tag {
    owner: "old",
    version: 1,
    number: 0,
    count: 1,
    filler: 0xff,
    length: 4,
    body_crc: 0,
    site: Site { start: 20, written_crc: 0 },
  }

  found = Survey { allocations: [Allocation { span: span_of(100, 137), tag: old_edit }] }
  find(add_on.parse("addon new 1\n{edits}").edits, cartridge_with([area(100, 200)]), found)
    .map(conflict => "{conflict}")
}

test "an edit conflicts exactly when it shares a byte, or leaves the game" {
  for start in 0..1030 {
    is_bad = [start, start + 1, start + 2].any(at => 20 <= at < 24 or 100 <= at < 200 or at >= 1024)
    expect conflicts_of("edit {start}\n000000").size == Int(is_bad)
  }
}

test "every conflict is listed once, in order" {
  expect conflicts_of("""
    edit 1023
      00 00
    edit 199
      00
    edit 23 was 99
      00
    edit 19
      00 00
    edit 2 was 02 03
      00 00
    edit 5 was 05 07
      00 00
    """)
    == [
      "the edit at 0x000005..0x000007 expects 07 at 0x000006, but the game has 06",
      "the edit at 0x000013..0x000015 overlaps the edit that old made at 0x000014..0x000018",
      "the edit at 0x000017..0x000018 overlaps the edit that old made at 0x000014..0x000018",
      "the edit at 0x0000c7..0x0000c8 overlaps the filler area 0x000064..0x0000c8",
      "the edit at 0x0003ff..0x000401 goes past the end of the game",
    ]
}
