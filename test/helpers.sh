# What the scripts here share. Each one starts in an empty folder, with the built program's path in
# $PROGRAM.
set -eu

example=$(dirname "$0")/../example

# A script that tries many cases names the current one in $context.
fail() {
  echo "${context:+$context: }$*" >&2
  if [ -f firmware.ld ]; then cat firmware.ld >&2; fi
  exit 1
}

# Takes an exit code and a command. Saves what the command prints in the files out and err.
expect_exit() {
  expected_code=$1
  shift
  code=0
  "$@" > out 2> err || code=$?
  test "$code" = "$expected_code" \
    || fail "$*: expected exit code $expected_code, but got $code: $(cat out err)"
}

# These take a file, and a text or a whole line that it has to have.
expect_text() { grep -qF -- "$2" "$1" || fail "expected '$2' in $1, but got: $(cat "$1")"; }
expect_line() { grep -qxF -- "$2" "$1" || fail "expected '$2' in $1, but got: $(cat "$1")"; }

# Links the firmware in example/ as sensor.elf, with no plan. Takes more options for the compiler.
link_example() {
  cc -c -fno-toplevel-reorder "$@" "$example/sensor.c" -o sensor.o
  : > overlay.ld
  ld -T "$example/sensor.ld" sensor.o -o sensor.elf
}

# Takes 32 or 64, for the x86 firmwares that are built from then on.
use_bits() {
  bits=$1
  if [ "$bits" = 32 ]; then emulation=elf_i386; else emulation=elf_x86_64; fi
}

# Takes source files, and any more options for the compiler.
compile() { cc "-m$bits" -fno-pie -fdata-sections -c "$@"; }

# The usual lines for a linker script's SECTIONS.
data='.data : { *(.data*) } > RAM AT > FLASH'
bss='.bss (NOLOAD) : { *(.bss*) } > RAM'

# Takes a name, a start and a size, and prints a line for a linker script's MEMORY.
ram() { echo "$1 (rw) : ORIGIN = $2, LENGTH = $3"; }

# Writes firmware.ld. Takes the regions besides FLASH, and then each line that follows .text.
write_linker_script() {
  regions=$1
  shift
  cat > firmware.ld <<END
MEMORY {
  FLASH (rx) : ORIGIN = 0x08000000, LENGTH = 64K
  $regions
}
ENTRY(reset)
SECTIONS {
  .text : { *(.text*) } > FLASH
$(printf '  %s\n' "$@")
  /DISCARD/ : { *(.eh_frame) *(.note*) }
}
END
}

# These link firmware.elf by firmware.ld, and take ld's inputs and options. Its complaints go in err.
try_link() { ld -m "$emulation" --fatal-warnings -T firmware.ld "$@" -o firmware.elf 2> err; }
link() { try_link "$@" || fail "$(cat err)"; }

# Takes a complaint that overlay.ld has to make, and then ld's inputs and options.
expect_no_link() {
  complaint=$1
  shift
  if try_link "$@"; then fail "it linked, although $complaint"; fi
  expect_text err "overlay: $complaint"
}

address_of() { nm firmware.elf | awk -v name="$1" '$3 == name { print $1 }'; }

# Takes a symbol of firmware.elf, and its address in hex.
expect_at() {
  address_of "$1" | grep -qx "0*$2" || fail "$1 isn't at $2: $(nm -n firmware.elf)"
}
