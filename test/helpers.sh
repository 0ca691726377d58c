# What the scripts here share. Each one starts in an empty folder, with the built program's path in
# $PROGRAM.
set -eu

example=$(dirname "$0")/../example

# A script that tries many cases names the current one in $context.
fail() {
  echo "${context:+$context: }$*" >&2
  if [ -f firmware.ld ]; then cat firmware.ld >&2; fi
  exit 1
}

# Takes an exit code and a command. Saves what the command prints in the files out and err.
expect_exit() {
  expected_code=$1
  shift
  code=0
  "$@" > out 2> err || code=$?
  test "$code" = "$expected_code" \
    || fail "$*: expected exit code $expected_code, but got $code: $(cat out err)"
}

# These take a file, and a text or a whole line that it has to have.
expect_text() { grep -qF -- "$2" "$1" || fail "expected '$2' in $1, but got: $(cat "$1")"; }
expect_line() { grep -qxF -- "$2" "$1" || fail "expected '$2' in $1, but got: $(cat "$1")"; }

# Links the firmware in example/ as sensor.elf, with no plan. Takes more options for the compiler.
link_example() {
  cc -c -fno-toplevel-reorder "$@" "$example/sensor.c" -o sensor.o
  : > overlay.ld
  ld -T "$example/sensor.ld" sensor.o -o sensor.elf
}
