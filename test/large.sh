#!/bin/sh
# Plans 3,000 buffers in 16 modes, among 50,000 other symbols, in a file that the real linker made.
. "$(dirname "$0")/helpers.sh"

awk 'BEGIN {
  srand(1)
  print ".bss" > "large.s"
  printf "modes" > "modes"
  for (m = 0; m < 16; m++) printf " m%d", m > "modes"
  print "" > "modes"
  for (i = 0; i < 53000; i++) {
    is_buffer = i % 53 < 3
    size = is_buffer ? 16 + int(rand() * 4000) : 4
    align = is_buffer ? 2 ^ int(rand() * 6) : 4
    printf ".globl v%d\n.size v%d, %d\n", i, i, size > "large.s"
    printf ".balign %d\nv%d: .skip %d\n", align, i, size > "large.s"
    if (is_buffer) {
      printf "buffer v%d align %d live m%d,m%d\n", i, align, rand() * 16, rand() * 16 > "buffers"
    }
  }
}'
cc -c large.s
ld -e 0 -Tbss=0x20000000 large.o -o large.elf
{ echo 'region RAM 0x20000000 8M'; echo 'free RAM'; cat modes buffers; } > fits.note
{ cat fits.note; echo 'new huge size 8M align 4 live m7'; } > misses.note

"$PROGRAM" large.elf fits.note > out
tail -n 1 out | grep '^Everything fits'
test "$(grep -c '^  v[0-9]' out)" = 3000

grep -v '^free' fits.note > unclaimed.note
"$PROGRAM" large.elf unclaimed.note > out
grep '^Warning: RAM has .* bytes unclaimed' out
test "$(grep -c '^  v[0-9]' out)" = 3000

expect_exit 1 "$PROGRAM" large.elf misses.note
expect_text out 'Mode m7 needs the most memory'

# With --only, the 1,000 buffers that are bound for a region that's too small stay where they are.
{
  echo 'region RAM 0x20000000 8M'; echo 'free RAM'; echo 'region CCM 0x10000000 64K'; cat modes
  awk '{ print $0 (NR % 3 ? "" : " in CCM") }' buffers
} > split.note
"$PROGRAM" --only RAM large.elf split.note > out
test "$(grep -c '^  v[0-9]' out)" = 2000

expect_exit 1 "$PROGRAM" --only CCM large.elf split.note
expect_text out 'more than CCM has'

# The same buffers, each in a section of its own, are linked with the script and checked.
awk 'NR == FNR { is_buffer[$2] = 1; next }
  $1 == ".globl" { print ".section .bss" ($2 in is_buffer ? "." $2 : "") }
  { print }' buffers large.s > apart.s
cc -c apart.s
cat > apart.ld <<'END'
MEMORY { RAM : ORIGIN = 0x20000000, LENGTH = 8M }
SECTIONS {
  INCLUDE overlay.ld
  .bss : { *(.bss*) } > RAM
}
END
"$PROGRAM" --script overlay.ld large.elf fits.note > out
ld -e 0 -T apart.ld apart.o -o relinked.elf
"$PROGRAM" --check relinked.elf fits.note

# Planning again finds a block that's no larger.
"$PROGRAM" --script again.ld relinked.elf unclaimed.note > again
block_size() { sed -n 's/^RAM: a block of \([0-9,]*\) .*/\1/p' "$1" | tr -d ,; }
test "$(block_size again)" -le "$(block_size out)"

# Out of the note, most of the buffers clash. The lowest can't, and nor can any other variable.
grep -v '^buffer' fits.note > undescribed.note
expect_exit 1 "$PROGRAM" --check relinked.elf undescribed.note
clashes=$(grep -c 'neither is described' out)
test "$clashes" -gt 1500
test "$clashes" -lt 3000
