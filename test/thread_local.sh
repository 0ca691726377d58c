#!/bin/sh
# Links thread-local variables in each way that changes what their offsets count from. Every byte is
# a reservation, so --check has to list each variable on just the bytes that ld's map gives it.
set -eu

{
  printf 'region RAM 0x20000000 128\nregion CCM 0x10000000 128\nmodes run\n'
  for byte in $(seq 0 127); do
    for at in $((0x20000000 + byte)) $((0x10000000 + byte)); do echo "reserve at$at $at 1"; done
  done
} > note

zeroed='__thread char state[5] __attribute__((aligned(32)));
static __thread char count[3] __attribute__((used));
char flag[1] = {1};
void reset(void) {}'

# Takes more source, and the linker script's lines for the thread-local sections.
link() {
  printf '%s\n' "$zeroed" "$1" > firmware.c
  cat > firmware.ld <<END
MEMORY {
  FLASH (rx) : ORIGIN = 0x08000000, LENGTH = 64K
  RAM (rw)   : ORIGIN = 0x20000000, LENGTH = 128
  CCM (rw)   : ORIGIN = 0x10000000, LENGTH = 128
}
SECTIONS {
  .text : { *(.text*) } > FLASH
  .data : { *(.data*) } > RAM AT > FLASH
  $2
  /DISCARD/ : { *(.eh_frame) *(.note*) }
}
END
  cc $target -fno-pie -fdata-sections -c firmware.c
  ld -m $emulation -e reset --no-warn-rwx-segments -T firmware.ld -Map map firmware.o -o firmware.elf
}

# Reads a name, an address and a size from each line.
expect_bytes() {
  while read -r name address size; do
    for at in $(seq $((address)) $((address + size - 1))); do
      if grep -q "at$at " note; then echo "Fault: $name is on the reservation at$at."; fi
    done
  done | sort > expected
  grep -q state expected
  "$PROGRAM" --check firmware.elf note | grep '^Fault' | grep -v flag | sort | diff expected - \
    || { cat firmware.c firmware.ld; exit 1; }
}

tdata='.tdata : { *(.tdata*) }'
tbss='.tbss : { *(.tbss*) }'
for pair in '-m32 elf_i386' '-m64 elf_x86_64'; do
  target=${pair% *} emulation=${pair#* }
  for source in '' '__thread char seed[6] = {1};'; do
    for lines in "$tdata > RAM AT > FLASH $tbss > RAM" "$tdata > FLASH $tbss > RAM" \
      "$tdata > RAM $tbss > CCM" "$tbss > RAM .tdata 0x20000060 : { *(.tdata*) } > RAM" \
      ".tdata : { . = ALIGN(4); *(.tdata*) } > RAM $tbss > RAM" \
      '.tls (COPY) : { . += 4; *(.tdata* .tbss*) } > RAM'; do
      link "$source" "$lines"
      awk '/^ \.t(bss|data)\./ { sub(/.*\./, "", $1); print $1, $2, $3 }' map | expect_bytes
    done
  done

  # These offsets count from an empty .tdata that ld has dropped, so each variable could be anywhere
  # in .tbss.
  link 'asm(".section .tdata, \"awT\"; .text");' "$tdata > FLASH $tbss > RAM"
  awk '/^\.tbss / { print "state", $2, $3; print "count", $2, $3 }' map | expect_bytes
done
