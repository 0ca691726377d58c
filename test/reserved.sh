#!/bin/sh
# Links a block that has a hole, beside or over a reservation. Startup code zeroes the whole block.
. "$(dirname "$0")/helpers.sh"
use_bits 32

echo 'char rx[3], tx[3]; void reset(void) {}' > firmware.c
compile firmware.c

# Takes RAM's start. It has 16 bytes. Links first.elf, which has no block.
prepare() {
  origin=$1 context="RAM at $1"
  write_linker_script "$(ram RAM "$origin" 16)" 'INCLUDE overlay.ld' "$bss"
  printf '%s\n' "region RAM $origin 16" 'free RAM' 'modes run' \
    "buffer rx align 8" "buffer tx align 8" > note
  : > overlay.ld
  link firmware.o
  mv firmware.elf first.elf
}

# Takes the start and size of the mailbox.
plan() {
  context="RAM at $origin, mailbox at $1"
  { cat note; echo "reserve mailbox $1 $2"; } > reserved
  expect_exit 0 "$PROGRAM" --script overlay.ld first.elf reserved
}

on_reservation="RAM's block is on the reservation"

prepare 0x20000000
plan 0x20000004 4
expect_no_link "$on_reservation" firmware.o

# The block is RAM's first 11 bytes. Both the link and --check have to object exactly if the mailbox
# has one of them.
for start in 0 0x20000000 0xfffffff0; do
  prepare $start
  expect_exit 0 "$PROGRAM" --script overlay.ld first.elf note
  link firmware.o
  mv firmware.elf unaware.elf
  for offset in $(seq 0 15); do
    plan $((start + offset)) 1
    if [ $offset -lt 11 ]; then
      expect_no_link "$on_reservation" firmware.o
      expect_exit 1 "$PROGRAM" --check unaware.elf reserved
      expect_line out "Fault: $on_reservation mailbox."
    else
      link firmware.o
      expect_exit 0 "$PROGRAM" --check unaware.elf reserved
    fi
  done
done
