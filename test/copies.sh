#!/bin/sh
# Makes each kind of reduced copy that a build leaves beside its firmware. One that has lost the
# symbols or the layout has to be refused. Any other has to get the report that the whole file does.
set -eu

example=$(dirname "$0")/../example
cc -g -c -fno-toplevel-reorder "$example/sensor.c" -o sensor.o
: > overlay.ld
ld -T "$example/sensor.ld" sensor.o -o whole.elf
cat > note <<'END'
region FLASH 0x08000000 64K
region RAM 0x20000000 20K
free FLASH
free RAM
modes run
new a size 1 align 1 in FLASH
new b size 1K align 1 in RAM
END
"$PROGRAM" whole.elf note > expected

failures=0
for option in --strip-debug --strip-dwo --strip-unneeded --strip-all --discard-all \
  --compress-debug-sections --only-keep-debug --extract-symbol; do
  objcopy $option whole.elf copy.elf
  code=0
  "$PROGRAM" copy.elf note > out 2> err || code=$?
  case $option in
    --strip-unneeded | --strip-all | --only-keep-debug | --extract-symbol) test $code = 2 ;;
    *) test $code = 0 && cmp -s expected out ;;
  esac || {
    echo "$option: exit code $code, and $(grep -c . out) lines of report"
    failures=$((failures + 1))
  }
done
test $failures = 0
