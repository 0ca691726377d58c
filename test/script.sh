#!/bin/sh
# Links a firmware with the script of --script, by the real linker, and then spoils it in each way
# that the link has to catch.
. "$(dirname "$0")/helpers.sh"

cat > original.c <<'END'
#define ALIGNED(bytes) __attribute__((aligned(bytes)))
char settings[5] = {1}, ticks[3];
char head[4] ALIGNED(8);
static char rx[12] ALIGNED(4);
char tx$1[8] ALIGNED(8);
static char scratch[40] __asm__("scratch.a") ALIGNED(4);
char pinned[4] __attribute__((section(".pinned")));
char spectrum[100] ALIGNED(4);
char *reset(int which) {
  char *used[] = {settings, ticks, head, rx, tx$1, pinned, scratch};
  return used[which];
}
END

# This .bss starts from the location counter, and not from where RAM has got to.
write_linker_script "$(ram RAM 0x20000000 1K) \"2nd.\$\" : ORIGIN = 0x10000004, LENGTH = 256" \
  "$data" 'INCLUDE overlay.ld' '.bss . (NOLOAD) : { *(.bss*) } > RAM' \
  '.pinned 0x20000300 (NOLOAD) : { *(.pinned) } > RAM'
mv firmware.ld original.ld

# In RAM's smallest block, rx and tx$1 overlap, and no two buffers start together.
cat > note <<'END'
region RAM 0x20000000 1K
region 2nd.$ 0x10000004 256
free RAM
free 2nd.$
modes receive send
buffer head align 8
buffer rx align 4 live receive
buffer tx$1 align 8 live send
buffer scratch.a align 4 live send in 2nd.$
new spectrum size 100 align 64 live receive in 2nd.$
END

inputs='--gc-sections firmware.o'

# Makes firmware.o and firmware.ld. Takes a sed script for the source, and one for the linker script.
prepare() {
  sed "${1-}" original.c > firmware.c
  sed "${2-}" original.ld > firmware.ld
  compile -O1 firmware.c
}

# Writes overlay.ld for first.elf. Takes more lines for the note.
plan() {
  { cat note; printf '%s\n' "$@"; } > extended
  expect_exit 0 "$PROGRAM" --script overlay.ld first.elf extended
}

# Takes the only complaint that the script may make, and the edits that cause it.
expect_only_complaint() {
  prepare "$2" "${3-}"
  expect_no_link "$1" $inputs
  test "$(grep -c 'overlay: ' err)" = 1 || fail "there's more than that complaint: $(cat err)"
}

# Takes a buffer, its region and a byte to reserve. The only complaints are of it and its block.
expect_reserved() {
  plan "reserve a $3 1"
  expect_no_link "$1 is on the reservation" $inputs
  printf "%s is on the reservation at $3-$3.\n" "$2's block" "$1" > expected
  sed -n 's/.*overlay: //p' err | diff expected - || fail "those aren't the complaints"
}

flash_size() { objcopy -O binary "$1" image.bin && wc -c < image.bin; }

buffers_sit_as_planned() {
  link $inputs
  test "$(flash_size firmware.elf)" = "$(flash_size first.elf)" || fail "the blocks took flash"
  expect_at __overlay_RAM_start 20000008
  expect_at head 20000008
  expect_at rx 2000000c
  expect_at 'tx$1' 20000010
  expect_at __overlay_RAM_end 20000018
  expect_at ticks 20000018
  expect_at '__overlay_2nd.$_start' 10000040
  expect_at spectrum 10000040
  expect_at scratch.a 10000040
  expect_at '__overlay_2nd.$_end' 100000a4
  expect_exit 0 "$PROGRAM" --check firmware.elf note
}

# Some targets' compilers put a small variable in .sbss.NAME, or a large one in .lbss.NAME.
small_and_large_buffers_are_gathered() {
  objcopy --rename-section .bss.rx=.sbss.rx --rename-section .bss.spectrum=.lbss.spectrum firmware.o
  buffers_sit_as_planned
}

# That goes for --script and for a plain run.
relinked_firmware_can_be_planned_again() {
  link $inputs
  sed 's/^new spectrum size 100/buffer spectrum/' note > built
  expect_exit 0 "$PROGRAM" --script again.ld firmware.elf built
  diff - out <<'END' || fail "that isn't the plan"
RAM: a block of 16 bytes, aligned to 8, leaves 996 bytes spare.
2nd.$: a block of 100 bytes, aligned to 64, leaves 156 bytes spare.

Everything fits. Sharing saves 48 bytes.
END
  expect_exit 0 "$PROGRAM" firmware.elf built
  if grep Warning out; then fail "there's a warning"; fi
}

buffer_that_is_not_as_planned_fails_the_link() {
  expect_only_complaint 'spectrum is missing' '/spectrum/d'
  expect_only_complaint 'rx is missing' 's/rx\[12\] ALIGNED(4)/& = {1}/'
  expect_only_complaint 'rx has changed size' 's/rx\[12\]/rx[13]/'
  expect_only_complaint 'rx has changed size' 's/rx\[12\]/rx[11]/'
  expect_only_complaint "rx can't sit at offset 4" 's/rx\[12\] ALIGNED(4)/rx[12] ALIGNED(8)/'

  # With the padding before it, this one's section is as long as was planned.
  expect_only_complaint "rx can't sit at offset 4" 's/rx\[12\] ALIGNED(4)/rx[8] ALIGNED(8)/'
  expect_only_complaint "spectrum isn't inside the note's 2nd" '' 's/0x10000004/0x100000c0/'
}

linker_still_notices_a_section_pinned_on_a_block() {
  prepare '' 's/0x20000300/0x20000014/'
  if try_link $inputs; then fail "it linked with a variable on rx"; fi
  grep -q 'section .pinned .* overlaps' err || fail "$(cat err)"
}

# The linker takes sections that start together for an overlay, so the script itself keeps .bss off.
bss_on_a_block_fails_the_link() {
  on_block=".bss is on RAM's block"
  expect_only_complaint "$on_block" '' 's/\.bss \. /.bss ALIGN(ADDR(.data) + SIZEOF(.data), 8) /'

  # Once any two start together, the linker misses every overlap. These touch the block, and then
  # overlap each end. .bss has the 3 bytes of ticks.
  overlay='s/^  \.pinned.*/& .twin 0x20000300 (NOLOAD) : { . += 4; }/'
  for address in 0x20000005 0x20000018; do
    prepare '' "$overlay; s/\.bss \. /.bss $address /"
    link $inputs
  done
  for address in 0x20000006 0x20000017; do
    expect_only_complaint "$on_block" '' "$overlay; s/\.bss \. /.bss $address /"
  done
}

# The script can't name any section but .bss.
section_that_starts_with_a_block_is_left_to_check() {
  prepare '' 's/0x20000300/0x20000008/'
  if try_link $inputs; then
    expect_exit 1 "$PROGRAM" --check firmware.elf note
    expect_line out 'Fault: head is on fixed bytes, from 0x20000008.'
  fi
}

# The script can't tell spectrum from two variables of that name, which together have its size.
namesakes_are_left_to_check() {
  echo 'static char spectrum[48] __attribute__((aligned(4))); char *other() { return spectrum; }' > other.c
  compile other.c
  prepare 's/spectrum\[100\]/spectrum[52]/' '1i INPUT(other.o) EXTERN(other)'
  link $inputs
  expect_exit 2 "$PROGRAM" --check firmware.elf note
  expect_text err 'spectrum names several symbols'
}

# The linker knows nothing of reservations. These touch a block, and then overlap each end of one.
buffer_on_a_reservation_fails_the_link() {
  plan 'reserve a 0x1000003f 1' 'reserve b 0x100000a4 1'
  link $inputs
  expect_reserved spectrum '2nd.$' 0x100000a3
  expect_reserved head RAM 0x20000008
}

# Takes a check, and starts it from the plan and the firmware as they should be.
run() {
  context="$1, with $bits bits"
  plan
  prepare
  "$1"
}

for width in 32 64; do
  use_bits $width

  # first.elf is from before the plan, so it has no spectrum and no blocks.
  context="the first link, with $bits bits"
  : > overlay.ld
  prepare '/spectrum/d'
  link $inputs
  mv firmware.elf first.elf

  run buffers_sit_as_planned
  run small_and_large_buffers_are_gathered
  run relinked_firmware_can_be_planned_again
  run buffer_that_is_not_as_planned_fails_the_link
  run linker_still_notices_a_section_pinned_on_a_block
  run bss_on_a_block_fails_the_link
  run section_that_starts_with_a_block_is_left_to_check
  run namesakes_are_left_to_check
  run buffer_on_a_reservation_fails_the_link
done

context='a full disk'
expect_exit 3 "$PROGRAM" --script /dev/full first.elf note
