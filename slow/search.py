#!/usr/bin/env python3
"""Times the slowest searches for room, for the figures in README.md. It takes several minutes.

Run it in an empty folder, with the built program's path in $PROGRAM.
"""
import os
import subprocess
import time
from pathlib import Path

BANK = 1 << 16
SIZE = 256 * BANK


def create(title, game):
    print(title)
    Path("game.cart").unlink(missing_ok=True)
    Path("game.bin").write_bytes(game)
    options = ["--bank-size", str(BANK), "--filler", f"0..{SIZE}:0"]
    command = [os.environ["PROGRAM"], "create", "game.cart", "game.bin", *options]
    subprocess.run(command, check=True, capture_output=True)


def install(name, alignment):
    """Installs the most one-byte pieces that an add-on can have, and returns any refusal."""
    pieces = [f"piece p{i} align {alignment}\n01" for i in range(65_535)]
    Path("new.addon").write_text("\n".join([f"addon {name} 1", *pieces]))
    start = time.monotonic()
    command = [os.environ["PROGRAM"], "install", "game.cart", "new.addon"]
    done = subprocess.run(command, capture_output=True, text=True)
    print(f"{time.monotonic() - start:6.1f} s  install {name}", flush=True)
    assert done.returncode == (1 if done.stderr else 0), done
    return done.stderr


create("a blank game, where each aligned piece leaves a hole that suits no other", bytes(SIZE))
for name in "abc":
    assert install(name, 64) == ""
assert "no way was found" in install("d", 64)  # Only 65,283 addresses are left that suit a piece.

# Each hole has 24 bytes, which is just a piece and its tag, but at an address that doesn't suit it.
blank = bytes(23 * BANK)
holes = ((bytes(40) + b"??") * (SIZE // 42))[: SIZE - len(blank)]
create("360,000 holes that suit no piece, and room for nearly all", blank + holes)
assert "no way was found" in install("a", 2)
