#!/bin/sh
# Relinks firmwares whose note describes every variable of .bss. `_end = .;` follows .bss, and is
# where the heap starts, so it has to go on marking where .bss ends.
set -eu

cat > note <<'END'
region RAM 0x20000000 1K
region CCM 0x10000000 1K
free RAM
modes a b
buffer rx align 32 live a
buffer tx align 32 live b
END

buffers='char rx[64], tx[64]; char *reset(int which) { return which ? rx : tx; }'
others='char flag[4] = {1}, c[4] __attribute__((section(".ccm")));'
ccm='.ccm (NOLOAD) : { *(.ccm) } > CCM'
bss='.bss (NOLOAD) : { *(.bss*) } > RAM'

fail() { echo "$*"; cat firmware.ld; exit 1; }

compile() {
  echo "$2" > "$1.c"
  cc -m32 -fno-pie -fdata-sections -c "$1.c"
}

# Takes the lines before the INCLUDE and those after it. Links without a plan, and writes one.
plan() {
  cat > firmware.ld <<END
MEMORY {
  FLASH (rx) : ORIGIN = 0x08000000, LENGTH = 64K
  RAM (rw)   : ORIGIN = 0x20000000, LENGTH = 1K
  CCM (rw)   : ORIGIN = 0x10000000, LENGTH = 1K
}
ENTRY(reset)
SECTIONS {
  .text : { *(.text*) } > FLASH
  .data : { *(.data*) } > RAM AT > FLASH
  $1
  INCLUDE overlay.ld
  $2
  _end = .;
  /DISCARD/ : { *(.eh_frame) *(.note*) }
}
END
  : > overlay.ld
  link firmware.o || fail "$(cat err)"
  "$PROGRAM" --script overlay.ld firmware.elf note > out
}

link() { ld -m elf_i386 --fatal-warnings -T firmware.ld "$@" -o firmware.elf 2> err; }

address_of() { nm firmware.elf | awk -v name="$1" '$3 == name { print $1 }'; }

expect_end() { test "$(address_of _end)" = "$1" || fail "_end is at $(address_of _end), not $1"; }

compile firmware "$buffers"
plan '' "$bss"
link firmware.o || fail "$(cat err)"
expect_end 20000040

compile firmware "$buffers $others"
plan "$ccm" "$bss"
link firmware.o || fail "$(cat err)"
expect_end 20000060
