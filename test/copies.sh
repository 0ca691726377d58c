#!/bin/sh
# Makes each kind of reduced copy that a build leaves beside its firmware. One that has lost the
# symbols or the layout has to be refused. Any other has to get the report that the whole file does.
. "$(dirname "$0")/helpers.sh"

link_example -g
cat > note <<'END'
region FLASH 0x08000000 64K
region RAM 0x20000000 20K
free FLASH
free RAM
modes run
new a size 1 align 1 in FLASH
new b size 1K align 1 in RAM
END
"$PROGRAM" sensor.elf note > expected

for option in --strip-unneeded --strip-all --only-keep-debug --extract-symbol; do
  context=$option
  objcopy $option sensor.elf copy.elf
  expect_exit 2 "$PROGRAM" copy.elf note
done

for option in --strip-debug --strip-dwo --discard-all --compress-debug-sections; do
  context=$option
  objcopy $option sensor.elf copy.elf
  expect_exit 0 "$PROGRAM" copy.elf note
  diff expected out || fail "the report has changed"
done
