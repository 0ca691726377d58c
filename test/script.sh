#!/bin/sh
# Links a firmware with the script of --script, by the real linker, and then spoils it in each way
# that the link has to catch.
set -eu

cat > firmware.c <<'END'
#define ALIGNED(bytes) __attribute__((aligned(bytes)))
char settings[5] = {1}, ticks[3];
char head[4] ALIGNED(8);
static char rx[12] ALIGNED(4);
char tx$1[8] ALIGNED(8);
static char scratch[40] __asm__("scratch.a") ALIGNED(4);
char pinned[4] __attribute__((section(".pinned")));
#ifdef ADDED
char spectrum[100] ALIGNED(4);
#endif
char *reset(int which) {
  char *used[] = {settings, ticks, head, rx, tx$1, pinned, scratch};
  return used[which];
}
END

# This .bss starts from the location counter, and not from where RAM has got to.
cat > firmware.ld <<'END'
MEMORY {
  FLASH (rx) : ORIGIN = 0x08000000, LENGTH = 64K
  RAM (rw)   : ORIGIN = 0x20000000, LENGTH = 1K
  "2nd.$"    : ORIGIN = 0x10000004, LENGTH = 256
}
ENTRY(reset)
SECTIONS {
  .text : { *(.text*) } > FLASH
  .data : { *(.data*) } > RAM AT > FLASH
  INCLUDE overlay.ld
  .bss . (NOLOAD) : { *(.bss*) } > RAM
  .pinned 0x20000300 (NOLOAD) : { *(.pinned) } > RAM
  /DISCARD/ : { *(.eh_frame) *(.note*) }
}
END

# In RAM's smallest block, rx and tx$1 overlap, and no two buffers start together.
cat > note <<'END'
region RAM 0x20000000 1K
region 2nd.$ 0x10000004 256
free RAM
free 2nd.$
modes receive send
buffer head align 8
buffer rx align 4 live receive
buffer tx$1 align 8 live send
buffer scratch.a align 4 live send in 2nd.$
new spectrum size 100 align 64 live receive in 2nd.$
END

fail() { echo "$*"; exit 1; }

# Takes a sed script for the source, and one for the linker script.
link() {
  sed "${1-}" firmware.c > edited.c
  sed "${2-}" firmware.ld > edited.ld
  cc $target $added -fno-pie -O1 -fdata-sections -c edited.c || exit 1
  ld -m $emulation --gc-sections --fatal-warnings -T edited.ld edited.o -o firmware.elf 2> err
}

# Takes the only complaint that the script may make, and the edits that cause it.
expect_no_link() {
  if link "$2" "${3-}"; then fail "it linked, although $1"; fi
  test "$(grep -c 'overlay: ' err)" = 1 && grep -qF "overlay: $1" err || fail "$1: $(cat err)"
}

# Takes a buffer, its region and a reserved byte. The only complaints are of it and its block.
expect_reserved() {
  if link; then fail "it linked, although $1 is on a reservation"; fi
  printf "%s is on the reservation at $3-$3.\n" "$2's block" "$1" > expected
  sed -n 's/.*overlay: //p' err | diff expected -
}

expect_at() {
  nm firmware.elf | awk -v name="$1" '$3 == name { print $1 }' | grep -q "^0*$2$" \
    || fail "$1 isn't at $2: $(nm -n firmware.elf)"
}

flash_size() { objcopy -O binary firmware.elf firmware.bin && wc -c < firmware.bin; }

for pair in '-m32 elf_i386' '-m64 elf_x86_64'; do
  target=${pair% *} emulation=${pair#* } added=
  : > overlay.ld
  link || fail "$(cat err)"
  cp firmware.elf first.elf
  flash=$(flash_size)
  "$PROGRAM" --script overlay.ld first.elf note > out

  added=-DADDED
  link || fail "$(cat err)"
  test "$(flash_size)" = "$flash" || fail "the blocks took flash"
  expect_at __overlay_RAM_start 20000008
  expect_at head 20000008
  expect_at rx 2000000c
  expect_at 'tx$1' 20000010
  expect_at __overlay_RAM_end 20000018
  expect_at ticks 20000018
  expect_at '__overlay_2nd.$_start' 10000040
  expect_at spectrum 10000040
  expect_at scratch.a 10000040
  expect_at '__overlay_2nd.$_end' 100000a4
  "$PROGRAM" --check firmware.elf note > out || fail "$(cat out)"

  # With or without --script, the relinked firmware can be planned again.
  sed 's/^new spectrum size 100/buffer spectrum/' note > built
  "$PROGRAM" --script again.ld firmware.elf built > out
  diff - out <<'END'
RAM: a block of 16 bytes, aligned to 8, leaves 996 bytes spare.
2nd.$: a block of 100 bytes, aligned to 64, leaves 156 bytes spare.

Everything fits. Sharing saves 48 bytes.
END
  "$PROGRAM" firmware.elf built > out || fail "$(cat out)"
  if grep Warning out; then exit 1; fi

  expect_no_link 'spectrum is missing' '/spectrum/d'
  expect_no_link 'rx is missing' 's/rx\[12\] ALIGNED(4)/& = {1}/'
  expect_no_link 'rx has changed size' 's/rx\[12\]/rx[13]/'
  expect_no_link 'rx has changed size' 's/rx\[12\]/rx[11]/'
  expect_no_link "rx can't sit at offset 4" 's/rx\[12\] ALIGNED(4)/rx[12] ALIGNED(8)/'

  # With the padding before it, this one's section is as long as was planned.
  expect_no_link "rx can't sit at offset 4" 's/rx\[12\] ALIGNED(4)/rx[8] ALIGNED(8)/'
  expect_no_link "spectrum isn't inside the note's 2nd" '' 's/0x10000004/0x100000c0/'

  # The linker still has to notice what's pinned on a block.
  if link '' 's/0x20000300/0x20000014/'; then fail "it linked with a variable on rx"; fi
  grep -q 'section .pinned .* overlaps' err || fail "$(cat err)"

  # It takes sections that start together for an overlay, so the script itself keeps .bss off.
  expect_no_link ".bss is on RAM's block" '' 's/\.bss \. /.bss ALIGN(ADDR(.data) + SIZEOF(.data), 8) /'

  # Once any two start together, it misses every overlap. These touch the block, and then overlap
  # each end. .bss has the 3 bytes of ticks.
  overlay='s/^  \.pinned.*/& .twin 0x20000300 (NOLOAD) : { . += 4; }/'
  for address in 0x20000005 0x20000018; do
    link '' "$overlay; s/\.bss \. /.bss $address /" || fail "$(cat err)"
  done
  for address in 0x20000006 0x20000017; do
    expect_no_link ".bss is on RAM's block" '' "$overlay; s/\.bss \. /.bss $address /"
  done

  # The script can't name any other section, and leaves that fault to --check.
  if link '' 's/0x20000300/0x20000008/'; then
    if "$PROGRAM" --check firmware.elf note > out; then fail "a variable on head was safe"; fi
    grep -qx 'Fault: head is on fixed bytes, from 0x20000008.' out || fail "$(cat out)"
  fi

  # Nor can it tell spectrum from two variables of that name, which together have its size.
  echo 'static char spectrum[48] __attribute__((aligned(4))); char *other() { return spectrum; }' > other.c
  cc $target -fno-pie -fdata-sections -c other.c
  link 's/spectrum\[100\]/spectrum[52]/' '1i INPUT(other.o) EXTERN(other)' || fail "$(cat err)"
  code=0
  "$PROGRAM" --check firmware.elf note > out 2> err || code=$?
  test $code = 2 && grep -q 'spectrum names several symbols' err || fail "two spectrums: $(cat out err)"

  # The linker knows nothing of reservations. These touch the block, and then overlap each end.
  { cat note; echo 'reserve a 0x1000003f 1'; echo 'reserve b 0x100000a4 1'; } > reserved
  "$PROGRAM" --script overlay.ld first.elf reserved > out
  link || fail "$(cat err)"
  { cat note; echo 'reserve a 0x100000a3 1'; } > reserved
  "$PROGRAM" --script overlay.ld first.elf reserved > out
  expect_reserved spectrum '2nd.$' 0x100000a3
  { cat note; echo 'reserve a 0x20000008 1'; } > reserved
  "$PROGRAM" --script overlay.ld first.elf reserved > out
  expect_reserved head RAM 0x20000008
done

code=0
"$PROGRAM" --script /dev/full first.elf note > out 2> err || code=$?
test $code = 3 || fail "a full disk gave exit code $code"
