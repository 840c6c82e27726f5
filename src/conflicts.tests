import ./add_on
import ./samples { area, cartridge_with, span_of }
import ./survey { Allocation }
import ./tag { Site, Tag }

// The game has filler at 100..200, and "old" has edited 20..24.
fn conflicts_of(edits: Str) -> List<Text> {
  old_edit = Tag {
    owner: "old",
    version: 1,
    number: 0,
    count: 1,
    filler: 0xff,
    length: 4,
    body_crc: 0,
    site: Site { start: 20, written_crc: 0 },
  }

  found = Survey { allocations: [Allocation { span: span_of(100, 137), tag: old_edit }] }
  new = add_on.parse("addon new 1\n{edits}")
  find(new.parts, cartridge_with([area(100, 200)]), found, chains.of([]))
    .map(conflict => "{conflict}")
}

test "an edit conflicts exactly when it shares a byte, or leaves the game" {
  for start in 0..1030 {
    is_bad = [start, start + 1, start + 2].any(at => 20 <= at < 24 or 100 <= at < 200 or at >= 1024)
    expect conflicts_of("edit {start}\n000000").size == Int(is_bad)
  }
}

test "every conflict is listed once, in order" {
  expect conflicts_of("""
    edit 1023
      00 00
    edit 199
      00
    edit 23 was 99
      00
    edit 19
      00 00
    edit 2 was 02 03
      00 00
    edit 5 was 05 07
      00 00
    """)
    == [
      "the edit at 0x000005..0x000007 expects 07 at 0x000006, but the game has 06",
      "the edit at 0x000013..0x000015 overlaps the edit that old made at 0x000014..0x000018",
      "the edit at 0x000017..0x000018 overlaps the edit that old made at 0x000014..0x000018",
      "the edit at 0x0000c7..0x0000c8 overlaps the filler area 0x000064..0x0000c8",
      "the edit at 0x0003ff..0x000401 goes past the end of the game",
    ]
}

// The game has filler at 256..512, and ann, bob and cat have hooked 8..12.
fn conflicts_with_chain(text: Str) -> List<Text> {
  new = add_on.parse("addon new 1\n{text}")
  found = survey.of(samples.with_chain())
  find(new.parts, samples.with_chain(), found, chains.of(found.allocations))
    .map(conflict => "{conflict}")
}

test "only a hook with the same address and length may overlap a hook" {
  for start in 0..16 {
    for size in 1..7 {
      rest = "{start}\n{"ea".repeat(size)}"
      overlaps = any at in start..start + size { 8 <= at < 12 }
      expect conflicts_with_chain("edit {rest}").is_empty() == not overlaps
      expect conflicts_with_chain("hook old {rest}").is_empty()
        == (not overlaps or (start == 8 and size == 4))
    }
  }

  expect conflicts_with_chain("edit 8\n00000000")[0]
    == "the edit at 0x000008..0x00000c overlaps the hook that ann made at 0x000008..0x00000c"
}

test "a hook follows an edit's rules, and its `was` is checked against the game's own bytes" {
  expect conflicts_with_chain("hook old 8 was 08090a0b\n00000000").is_empty()
  expect conflicts_with_chain("hook old 8 was \"CCCC\"\n00000000")
    == ["the hook at 0x000008..0x00000c expects 43 at 0x000008, but the game has 08"]
  expect conflicts_with_chain("hook old 255\n0000")
    == ["the hook at 0x0000ff..0x000101 overlaps the filler area 0x000100..0x000200"]
  expect conflicts_with_chain("hook old 1023\n0000")
    == ["the hook at 0x0003ff..0x000401 goes past the end of the game"]
}
