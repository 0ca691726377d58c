#!/bin/sh
# Tests the output and exit codes of the built program, on the firmware in example/.
. "$(dirname "$0")/helpers.sh"

link_example
cp "$example/sensor.note" .

expect_exit 0 "$PROGRAM" sensor.elf sensor.note

sed 's/size 4K/size 5124/' sensor.note > large.note
expect_exit 1 "$PROGRAM" sensor.elf large.note
expect_text out 'The best plan is 4 bytes over'
expect_text out 'Mode measure needs the most memory, 16,388 bytes.'

# The initial contents of .data are loaded after the code, so a buffer can't go there.
printf 'region FLASH 0x08000000 256\nfree FLASH\nmodes run\nnew a size 1 align 1\n' > flash.note
expect_exit 1 "$PROGRAM" sensor.elf flash.note

sed 's/16K/15K/' sensor.note > small.note
expect_exit 2 "$PROGRAM" sensor.elf small.note
expect_text err 'section .stack is partly in RAM'

expect_exit 2 "$PROGRAM" sensor.o sensor.note
expect_text err "isn't linked"

ld -s -T "$example/sensor.ld" sensor.o -o stripped.elf
expect_exit 2 "$PROGRAM" stripped.elf sensor.note
expect_text err 'it has no symbols'

# This is the other half of a stripped file. It doesn't show that .data is loaded after the code.
objcopy --only-keep-debug sensor.elf sensor.debug
expect_exit 2 "$PROGRAM" sensor.debug flash.note
expect_text err 'it has symbols but no code'

expect_exit 3 sh -c '"$PROGRAM" sensor.elf sensor.note > /dev/full'

echo 'not firmware' > text
expect_exit 2 "$PROGRAM" text text
expect_text err "text: it isn't an ELF file"

expect_exit 2 "$PROGRAM" missing text
expect_text err 'no such file or folder'

expect_exit 0 "$PROGRAM" --help
expect_text out usage
