#!/usr/bin/env python3
"""Runs the built program on the largest game, with the largest add-on and the worst filler."""
import os
import random
import subprocess
import time
from pathlib import Path

BANK = 1 << 16
SIZE = 256 * BANK
MAX_PARTS = 65_535
image = Path("game.cart")


def run(*arguments, code=0):
    start = time.monotonic()
    done = subprocess.run([os.environ["PROGRAM"], *arguments], capture_output=True, text=True)
    print(f"{time.monotonic() - start:6.2f} s  {' '.join(arguments[:3])}")
    assert done.returncode == code, (done.returncode, done.stderr[:500])
    return done.stdout + done.stderr


def create(title, filler):
    """Makes an image whose first bank is the game, and whose other banks are declared as filler."""
    print(title)
    image.unlink(missing_ok=True)
    Path("game.bin").write_bytes(bytes(BANK) + (filler * (SIZE // len(filler)))[: SIZE - BANK])
    run("create", "game.cart", "game.bin", "--bank-size", str(BANK), "--filler", f"{BANK}..{SIZE}")
    return image.read_bytes()


def write_add_on(name, version, pieces, options="", edits=0):
    lines = [f"addon {name} {version}"]
    lines += [f"piece p{i} {options}\n{piece.hex(' ')}" for i, piece in enumerate(pieces)]
    lines += [f"edit {3 * i}\naddress(p{i})" for i in range(edits)]
    Path(name).write_text("\n".join(lines))


def write_hooks(name, version, byte, count=MAX_PARTS):
    lines = [f"hook h{i} {i} was 00 then 6b\n{byte}" for i in range(count)]
    Path(name).write_text("\n".join([f"addon {name} {version}", *lines]))


rng = random.Random(1)

clean = create("the most pieces and edits, in nearly all of the space", b"\xff")
edits = 20_000
pieces = [rng.randbytes(rng.randrange(1, 640)) for _ in range(MAX_PARTS - edits)]
write_add_on("big", 1, pieces, edits=edits)
run("install", "game.cart", "big")
write_add_on("big", 2, pieces[::-1], edits=edits)
run("upgrade", "game.cart", "big")
game = image.read_bytes()[-SIZE:]
for i, piece in enumerate(pieces[::-1][:edits]):
    at = int.from_bytes(game[3 * i : 3 * i + 3], "little")
    assert game[at : at + len(piece)] == piece and at // BANK == (at + len(piece) - 1) // BANK
upgraded = image.read_bytes()
run("upgrade", "game.cart", "big")
assert image.read_bytes() == upgraded
assert "big version 2: 45,535 pieces and 20,000 edits" in run("map", "game.cart")
write_add_on("rival", 1, [b"x"] * edits, edits=edits)
assert run("install", "game.cart", "rival", code=1).count("overlaps the edit that big") == edits
run("remove", "game.cart", "big")
assert image.read_bytes() == clean

write_add_on("extra", 1, [b"x"] * (MAX_PARTS + 1))
assert "at most 65,535" in run("install", "game.cart", "extra", code=2)
write_add_on("halves", 1, [bytes(BANK // 2)] * 256)
assert "no way was found" in run("install", "game.cart", "halves", code=1)
assert image.read_bytes() == clean

clean = create("three add-ons that share the most hooks", b"\xff")
for name in ["aa", "bb", "cc"]:
    write_hooks(name, 1, name)
    run("install", "game.cart", name)
write_hooks("bb", 2, "b2")
copies = run("upgrade", "game.cart", "bb").splitlines()[1:-1]
game = image.read_bytes()[-SIZE:]
assert game[:MAX_PARTS] == b"\xcc" * MAX_PARTS and len(copies) == MAX_PARTS
assert all(game.startswith(b"\xaa\x6b", int(line[-18:-10], 16)) for line in copies)
assert run("map", "game.cart").count(": cc, bb, aa\n") == MAX_PARTS
write_hooks("extra", 1, "00", MAX_PARTS + 1)
assert "at most 65,535" in run("install", "game.cart", "extra", code=2)
refusal = run("declare", "game.cart", "--filler", f"0..{BANK}", code=1)
assert refusal.count("overlaps the hook") == 3 * MAX_PARTS
for name in ["bb", "aa", "cc"]:
    run("remove", "game.cart", name)
assert image.read_bytes() == clean

print("that game with its hooks, and 20,000 new areas, of which two hold half of its tags")
Path("game.bin").write_bytes(game)
parts = [f"--filler={BANK}..{64 * BANK}", f"--filler={64 * BANK}..{128 * BANK}"]
parts += [f"--filler={200 * BANK + 99 * i}..{200 * BANK + 99 * i + 99}" for i in range(20_000)]
parts += [f"--filler={128 * BANK}..{200 * BANK}"]
image.unlink()
created = run("create", "game.cart", "game.bin", "--bank-size", str(BANK), *parts)
whole = image.read_bytes()
image.unlink()
run("create", "game.cart", "game.bin", "--bank-size", str(BANK), parts[0])
assert run("declare", "game.cart", *parts[:0:-1]) == created
assert run("declare", "game.cart", *parts, code=1).count("declared already") == len(parts)
wrong = [f"{part}:0" for part in parts]
tags = [line.split() for line in created.splitlines() if "the copy for its hook" in line]
tenants = {(min(int(tag[0][:8], 16) // (64 * BANK), 2), tag[2]) for tag in tags}
assert run("declare", "game.cart", *wrong, code=1).count("has a tag of") == len(tenants)
run("declare", "game.cart", *wrong[2:-1])
assert run("declare", "game.cart", *parts[2:-1]) == created
assert image.read_bytes() == whole

# Each run of filler leaves a hole of 30 bytes between its margins.
clean = create("350,000 holes, of which few suit an aligned piece", b"\xff" * 46 + b"\x00")
write_add_on("a", 1, [b"x"] * 8_000, options="align 256")
run("install", "game.cart", "a")
run("map", "game.cart")
run("remove", "game.cart", "a")
assert image.read_bytes() == clean

create("nothing but false tags", b"TAGP\xff\xff")
assert "false tags" in run("map", "game.cart")
