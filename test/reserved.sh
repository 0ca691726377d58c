#!/bin/sh
# Links a block that has a hole, beside or over a reservation. Startup code zeroes the whole block.
set -eu

echo 'char rx[3], tx[3]; void reset(void) {}' > firmware.c
cc -m32 -fno-pie -fdata-sections -c firmware.c

fail() { echo "RAM at $origin, $mailbox: $*"; exit 1; }

link() { ld -m elf_i386 -e reset --fatal-warnings -T firmware.ld firmware.o -o "$1" 2> err; }

# Takes RAM's start. It has 16 bytes.
prepare() {
  origin=$1 mailbox=
  cat > firmware.ld <<END
MEMORY { RAM (rw) : ORIGIN = $origin, LENGTH = 16 }
SECTIONS {
  .text 0x08000000 : { *(.text*) }
  INCLUDE overlay.ld
  .bss (NOLOAD) : { *(.bss*) } > RAM
  /DISCARD/ : { *(.eh_frame) *(.note*) }
}
END
  printf '%s\n' "region RAM $origin 16" 'free RAM' 'modes run' \
    "buffer rx align 8" "buffer tx align 8" > note
  : > overlay.ld
  link first.elf || fail "$(cat err)"
}

# Takes the start and size of the mailbox.
plan() {
  mailbox="reserve mailbox $1 $2"
  { cat note; echo "$mailbox"; } > reserved
  "$PROGRAM" --script overlay.ld first.elf reserved > out
}

expect_no_link() {
  if link relinked.elf; then fail "it linked"; fi
  grep -qF "overlay: RAM's block is on the reservation" err || fail "$(cat err)"
}

prepare 0x20000000
plan 0x20000004 4
expect_no_link

# The block is RAM's first 11 bytes. Both the link and --check have to object exactly if the mailbox
# has one of them.
for start in 0 0x20000000 0xfffffff0; do
  prepare $start
  "$PROGRAM" --script overlay.ld first.elf note > out
  link unaware.elf || fail "$(cat err)"
  for offset in $(seq 0 15); do
    plan $((start + offset)) 1
    code=0
    "$PROGRAM" --check unaware.elf reserved > out || code=$?
    if [ $offset -lt 11 ]; then
      expect_no_link
      test $code = 1 && grep -qx "Fault: RAM's block is on the reservation mailbox." out \
        || fail "$(cat out)"
    else
      link relinked.elf && test $code = 0 || fail "$(cat err out)"
    fi
  done
done
