#!/bin/sh
# Links thread-local variables in each way that changes what their offsets count from. Every byte is
# a reservation, so --check has to list each variable on just the bytes that ld's map gives it.
. "$(dirname "$0")/helpers.sh"

{
  printf 'region RAM 0x20000000 128\nregion CCM 0x10000000 128\nmodes run\n'
  for byte in $(seq 0 127); do
    for at in $((0x20000000 + byte)) $((0x10000000 + byte)); do echo "reserve at$at $at 1"; done
  done
} > note

zeroed='__thread char state[5] __attribute__((aligned(32)));
static __thread char count[3] __attribute__((used));
char flag[1] = {1};
void reset(void) {}'

# Takes more source, and the linker script's lines for the thread-local sections.
build() {
  printf '%s\n' "$zeroed" "$1" > firmware.c
  context=$1
  write_linker_script "$(ram RAM 0x20000000 128) $(ram CCM 0x10000000 128)" "$data" "$2"
  compile firmware.c
  link --no-warn-rwx-segments -Map map firmware.o
}

# Reads a name, an address and a size from each line.
expect_bytes() {
  while read -r name address size; do
    for at in $(seq $((address)) $((address + size - 1))); do
      if grep -q "at$at " note; then echo "Fault: $name is on the reservation at$at."; fi
    done
  done | sort > expected
  grep -q state expected
  expect_exit 1 "$PROGRAM" --check firmware.elf note
  grep '^Fault' out | grep -v flag | sort | diff expected - || fail "the faults aren't the map's"
}

tdata='.tdata : { *(.tdata*) }'
tbss='.tbss : { *(.tbss*) }'
for width in 32 64; do
  use_bits $width
  for source in '' '__thread char seed[6] = {1};'; do
    for lines in "$tdata > RAM AT > FLASH $tbss > RAM" "$tdata > FLASH $tbss > RAM" \
      "$tdata > RAM $tbss > CCM" "$tbss > RAM .tdata 0x20000060 : { *(.tdata*) } > RAM" \
      ".tdata : { . = ALIGN(4); *(.tdata*) } > RAM $tbss > RAM" \
      '.tls (COPY) : { . += 4; *(.tdata* .tbss*) } > RAM'; do
      build "$source" "$lines"
      awk '/^ \.t(bss|data)\./ { sub(/.*\./, "", $1); print $1, $2, $3 }' map | expect_bytes
    done
  done

  # These offsets count from an empty .tdata that ld has dropped, so each variable could be anywhere
  # in .tbss.
  build 'asm(".section .tdata, \"awT\"; .text");' "$tdata > FLASH $tbss > RAM"
  awk '/^\.tbss / { print "state", $2, $3; print "count", $2, $3 }' map | expect_bytes
done
