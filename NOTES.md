# Notes

## Open questions about the spec
- **Who declares the filler areas?** There may be no side file, so the image's header declares them.
  The game's author writes that header once, with `create`.
- **May two add-ons make the very same edit?** No. Removing either would undo the other's, so it's a
  conflict.
- **May an edit change filler that isn't declared?** Yes. An edit names its own address, and the
  tool can't tell such filler from the game. It never chooses that space itself.

## Rules that must always hold
1. When I remove an add-on, I get back every byte that it changed, whatever else was installed or
   removed in between.
2. An add-on only takes space that's declared as filler and still holds the filler byte. Outside
   that, it changes only the bytes that its edits name.
3. No piece crosses a bank boundary, and nor does its tag.
4. An add-on that conflicts or doesn't fit changes nothing. If it's an upgrade, I keep the old
   version.
5. Nobody else's add-on overwrites my pieces or my edits.
6. Every real tag is found again from the image alone, and data that looks like a tag isn't taken
   for one.
7. A crash, or two runs at once, never leaves my image half patched.
