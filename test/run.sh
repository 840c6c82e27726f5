#!/bin/sh
# Tests the output and exit codes of the built program, $PROGRAM. It runs in an empty folder.
set -eu

# Runs a command, saves what it prints in the files out and err, and checks its exit code.
expect_exit() {
  expected_code=$1
  shift
  code=0
  "$@" > out 2> err || code=$?
  if [ "$code" != "$expected_code" ]; then
    echo "$*: expected exit code $expected_code, but got $code: $(cat err)"
    exit 1
  fi
}

expect_text() {
  grep -qF -- "$2" "$1" || { echo "expected '$2' in $1, but got: $(cat "$1")"; exit 1; }
}

head -c 4096 /dev/zero > game.bin
expect_exit 0 "$PROGRAM" create game.cart game.bin --bank-size 1024 --filler 0x300..0x900:0
tail -c 4096 game.cart | cmp - game.bin

cp game.cart clean.cart

# Eight authors install at once. Each has one add-on that fits, and one that wants the byte at 100.
for author in 1 2 3 4 5 6 7 8; do
  printf 'addon a%s 1\npiece p\n"hello"\nedit %s\nbank(p)\n' "$author" "$author" > "own$author"
  printf 'addon b%s 1\nedit 100\n01\n' "$author" > "shared$author"
  "$PROGRAM" install game.cart "own$author" > /dev/null &
  "$PROGRAM" install game.cart "shared$author" > /dev/null 2>&1 &
done
wait

expect_exit 0 "$PROGRAM" map game.cart
[ "$(grep -c '^a. version 1' out)" = 8 ]
[ "$(grep -c '^b. version 1' out)" = 1 ]
names=$(sed -n 's/ version 1:.*//p' out)

printf 'addon late 1\nedit 100\n02\n' > late
expect_exit 1 "$PROGRAM" install game.cart late
expect_text err 'the edit at 0x000064..0x000065 overlaps the edit that b'

for name in $names; do expect_exit 0 "$PROGRAM" remove game.cart "$name"; done
cmp game.cart clean.cart

# Eight authors hook one routine at once, and then all leave its chain at once.
for author in 1 2 3 4 5 6 7 8; do
  printf 'addon h%s 1\nhook old 100 was 000000\naddress(old)\n' "$author" > "hook$author"
  "$PROGRAM" install game.cart "hook$author" > /dev/null &
done
wait

expect_exit 0 "$PROGRAM" map game.cart
grep -Eq '^hooks at 0x000064..0x000067: (h., ){7}h.$' out
for author in 1 2 3 4 5 6 7 8; do "$PROGRAM" remove game.cart "h$author" > /dev/null & done
wait
cmp game.cart clean.cart

expect_exit 2 "$PROGRAM" create other.cart missing --bank-size 1024
expect_text err 'no such file or folder'

# A disc image that's named by mistake isn't read into memory. This one takes no room on the disk.
dd if=/dev/null of=disc.iso bs=1048576 seek=1024 2> /dev/null
expect_exit 2 "$PROGRAM" map disc.iso
expect_text err "disc.iso: it's too large"
expect_exit 2 "$PROGRAM" install disc.iso late
expect_text err "disc.iso: it's too large"

expect_exit 0 "$PROGRAM" --help
expect_text out usage
