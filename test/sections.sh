#!/bin/sh
# Links 512 bytes in each way that a linker script can set them aside. However that's done, they
# have to be fixed, and the sections for debuggers mustn't add to them.
. "$(dirname "$0")/helpers.sh"

echo 'void reset(void) { for (;;) {} }' > reset.c
echo 'unsigned char pool[512] __attribute__((section(".pool")));' > variable.c
printf '.section .pool\npool: .skip 512\n.size pool, 512\n' > flagless.s
: > nothing.s
cc -g -c -Wa,--noexecstack reset.c variable.c flagless.s nothing.s

for address in 0 0x20000000; do
  printf 'region RAM %s 4K\nfree RAM\nmodes run\n' $address > note
  for type in '' '(NOLOAD)' '(COPY)' '(INFO)'; do
    for input in variable flagless nothing; do
      if [ $input = nothing ]; then body='. += 512;'; else body='*(.pool)'; fi
      cat > firmware.ld <<END
SECTIONS {
  .text 0x08000000 : { *(.text*) }
  .pool $address $type : { $body }
  /DISCARD/ : { *(.eh_frame) *(.note*) }
}
END
      ld -e reset -T firmware.ld reset.o $input.o -o firmware.elf
      context="$input in .pool $address $type"
      expect_exit 0 "$PROGRAM" firmware.elf note
      expect_text out 'with 512 fixed'
    done
  done
done
