# Notes

## Open questions about the spec
None.

## Rules that must always hold
1. When I remove an add-on, I get back every byte that it changed, whatever else was installed,
   removed or declared in between. What its hook replaced goes to the next newer copy, if there is
   one. The one exception is a removal that would complete a false tag, which is refused as
   described below.
2. An add-on only takes space that's declared as filler and still holds the filler byte. Outside
   that, it changes only the bytes that its edits and hooks name, or the start of the next newer
   copy in a hook's chain, with its checksum.
3. No piece or copy crosses a bank boundary, and nor does its tag.
4. An add-on that conflicts or doesn't fit changes nothing. If it's an upgrade, I keep the old
   version.
5. Nobody else's add-on changes my pieces, my edits or my `then` bytes, or moves my copy.
6. Every real tag is found again from the image alone, and data that looks like a tag isn't taken
   for one.
7. A crash, or two runs at once, never leaves my image half patched.
8. No install or upgrade takes a filler byte within 8 bytes of an untagged byte that isn't filler,
   in the same bank and area.
9. An add-on means the same whichever line endings it's saved with.
10. An image from an earlier version still opens, and its add-ons still come out byte for byte.
11. After any installs, upgrades, removals and declarations, each chain leads from the game through
    each of its hooks once, in order, to the game's own bytes. The image alone gives that order,
    even if two hooks write the same bytes.
12. Once every add-on is removed, in any order, my image is back byte for byte, except that its
    header keeps the areas that I've declared since, in place of any that they replaced. Rule 1's
    exception can rule out an order.
13. Forcing one add-on out never hides damage to another's `then` bytes.
14. Declaring filler, or correcting a filler byte, changes no byte of the game and costs no add-on a
    tag. If any area is turned down, none is declared.
15. On an image that's fresh from `create`, `declare` gives byte for byte what `create` would have
    made from the new areas and the old ones that they don't replace. But if the game came with
    add-ons in it, `declare` still refuses an area that would cover an edit or a hook, bring in tags
    that do damage, or replace an area that holds a tag.
16. Upgrading with the file that's installed is never refused for room, and changes no byte, so long
    as its places are still free without it.
17. The same input always gives the same answer, and banks with no free space make no difference to
    whether an add-on fits.

## Other rules that a user would notice
- The image's header declares the filler areas. `create` writes it, and `declare` adds to it or
  corrects a filler byte. Nothing takes an area away, or changes its start or end.
- `create` never replaces a file. Areas can't overlap, and a piece stays inside one area even if the
  next one touches it.
- `declare` exits with 2 for a mistake in its own areas, before it compares them with the image's.
  It exits with 1 if one overlaps an area that the image has and doesn't replace it, and names both.
- `declare` won't replace an area that holds a real tag, even a damaged add-on's. It names each such
  add-on once for each area. Untagged data doesn't stop it.
- `declare` refuses, with 1, an area that shares a byte with an installed edit or hook, even a
  damaged one. That add-on's tag would stop being real, so it could never be undone.
- A valid tag in a new area is real, as it is after `create`. But `declare` refuses, with 1, if such
  tags would break a whole chain, or do new damage to an add-on that has all of its own, as an old
  tag with the same owner would. Other damage in the image doesn't stop it, nor does a lost tag.
- An edit conflicts if it shares a byte with another add-on's edit or hook or with a filler area,
  goes past the end of the game, or doesn't find its `was` bytes. An edit may cross a bank boundary,
  but its copy of the replaced bytes has to fit in one hole.
- A hook follows an edit's rules, except that it joins the chain of hooks with its address and
  length. Its `was` is checked against the game's own bytes, which are in the oldest copy.
- An add-on can leave any place in a chain, and needs no free space for that. On an upgrade, a hook
  with the address and length of an old one keeps its place, whatever its name. Any other is the
  newest.
- A hook's tag numbers its place in four bytes. So a chain that's never emptied refuses a new hook
  after some four billion have joined it.
- Two add-ons can't make the very same edit, since removing either would undo the other's.
- An edit may change filler that isn't declared, since the tool can't tell that from the game. The
  tool never chooses that space itself.
- An add-on is known by its name alone. `install` refuses a name that's there. `upgrade` takes the
  same version or a later one. Other add-ons are never moved.
- When an upgrade matches two versions' parts, a hook's size is that of its copy, with the `then`
  bytes. Names, contents and the addresses of edits and hooks don't have to match.
- If two authors choose one name, the second can `upgrade` over the first, and a refused `install`
  suggests just that.
- Each piece takes the smallest hole that it fits. If that fails, other holes and other orders are
  tried, up to the limits that README.md gives.
- A piece's tag comes before it in its bank, so no piece begins a bank, and one that's aligned to
  the bank's size or more never fits.
- An add-on that's already in a margin is still found, isn't damaged, and can be removed. An upgrade
  keeps the new version out of the margin, so even one of the same size may not fit.
- A tag is real if it's valid for its own address, and doesn't begin inside another real tag or its
  body. It and its body have to be in one filler area and one bank, it has to record that area's
  filler byte, and an edit's or a hook's has to name bytes of the game outside the filler, which its
  body has room for. A forgery that meets all that can't be told from a real one.
- A lookalike doesn't stop installs. So if an add-on's only tag is damaged, the next add-on may
  overwrite its edit with no warning.
- An install is refused if its bytes would complete a false tag in untagged data.
- A removal that would turn untagged data into a valid tag is refused, even with `--force`, and so
  is an upgrade, since that tag could hide another add-on's. It goes ahead once the add-on that the
  lookalike runs into is removed, or that data is changed.
- If something else has overwritten an add-on's piece, edit or tag, `map` lists that as a conflict,
  and still exits with 0. That add-on can't be upgraded, and is only removed by `remove --force`,
  which discards the other change.
- An add-on is damaged in that way if something else has changed its copy, or its hook's bytes
  aren't where they belong. So a change to the start of a copy damages the next older hook's add-on
  too. Forcing the older one out mends that copy's start.
- No hook can join a chain in which a hook has such damage, even by an upgrade that keeps its place.
  Damage to an add-on's other parts doesn't close the chain. An undamaged add-on can still leave, by
  removal or upgrade, and that mends the checksum before the next newer copy with no warning.
- If two add-ons have edited the same byte, as after two patched images are merged, both count as
  damaged in that way, even if they wrote the same. Forcing one out puts back its record over the
  other's edit. The same goes for a hook that overlaps anything outside its chain, and for two hooks
  that have the same place in one.
- Another tool's change is only noticed by a CRC-32. So a piece that ends with its own CRC-32 can be
  rewritten unnoticed, and a plain removal then discards that change.
- `remove --force` leaves an edit or a hook whose tag or copy of the replaced bytes is damaged. It
  frees the pieces all the same, so the game may be left calling into free space. A hook that has
  only lost its `then` bytes is undone. The 4 bytes before a hook's copy are the checksum of the
  replaced bytes, so damage to them counts as damage to those.
- `remove --force` warns of each edit or hook that it leaves for a damaged copy, in order of
  address, and then once if the add-on's tags aren't one whole set. That last warning says "edit",
  since nothing tells what a missing tag was for. A refusal that advises `--force` and lists either
  kind of damage ends by advising a copy of the image. Other damage gets neither.
- A refusal that lists missing tags and advises `--force` says once, just before that advice, to try
  `declare` first, since the other tags may be in filler that isn't declared yet.
- Nothing can be installed while an add-on lacks some of its tags. One that has lost all of them is
  just untagged data, and its edits and hooks are no longer protected.
