#!/bin/sh
# Relinks firmwares whose note describes every variable of .bss. `_end = .;` follows .bss, and is
# where the heap starts, so it has to go on marking where .bss ends.
. "$(dirname "$0")/helpers.sh"
use_bits 32

cat > note <<'END'
region RAM 0x20000000 1K
region CCM 0x10000000 1K
free RAM
modes a b
buffer rx align 32 live a
buffer tx align 32 live b
END

buffers='char rx[64], tx[64]; char *reset(int which) { return which ? rx : tx; }'
others='char flag[4] = {1}, c[4] __attribute__((section(".ccm")));'
ccm='.ccm (NOLOAD) : { *(.ccm) } > CCM'

# Takes a name, and the source to compile as NAME.o.
make_object() {
  echo "$2" > "$1.c"
  compile "$1.c"
}

# Takes the lines before the INCLUDE and those after it. Links without a plan, and writes one.
plan() {
  write_linker_script "$(ram RAM 0x20000000 1K) $(ram CCM 0x10000000 1K)" \
    "$data" "$1" 'INCLUDE overlay.ld' "$2" '_end = .;'
  : > overlay.ld
  link firmware.o
  expect_exit 0 "$PROGRAM" --script overlay.ld firmware.elf note
}

make_object firmware "$buffers"
plan '' "$bss"
link firmware.o
expect_at _end 20000040

make_object firmware "$buffers $others"
plan "$ccm" "$bss"
link firmware.o
expect_at _end 20000060

# ld knows where it has put .bss, even one that it drops. No heap may begin below its region's block.
mark='bss_end = ABSOLUTE(ADDR(.bss) + SIZEOF(.bss));'
expect_end_of_bss() {
  end=$(address_of bss_end)
  expect_at _end "$end"
  case $end in
    2*) test $((0x$end)) -ge $((0x$(address_of __overlay_RAM_end))) || fail "the heap is on the block" ;;
  esac
}

# Any section may come before .bss, on either side of the INCLUDE. Nothing uses ticks, so only
# --gc-sections leaves .bss empty, and the plan can't foresee that.
make_object firmware "$buffers $others char ticks[3];"
for other in "$ccm" '.ccm : { *(.ccm) } > CCM AT > FLASH' '.ccm (NOLOAD) : { *(.ccm) } > RAM' \
  '.ccm 0x20000300 (COPY) : { *(.ccm) }' "$ccm .id : { LONG(1) } > FLASH"; do
  for line in "$bss" '.bss : { *(.bss.*) } > RAM' '.bss : { *(.bss .bss.* COMMON) } > CCM' \
    '.bss 0x20000200 : { *(.bss*) } > RAM' '.bss : ALIGN(256) { *(.bss*) } > RAM' \
    '.bss : { _sbss = .; *(.bss*) . = ALIGN(4); } > RAM'; do
    for side in before after; do
      if [ $side = before ]; then plan "$other" "$line $mark"; else plan '' "$other $line $mark"; fi
      for option in --no-gc-sections --gc-sections; do
        link $option firmware.o
        expect_end_of_bss
      done
    done
  done
done

# This .bss stays where it was, so the heap would begin on the block, or just below it.
for flag in 'char flag[4] = {1};' 'char flag[32] = {1};' 'char flag[33] = {1};'; do
  make_object firmware "$buffers $flag"
  plan '' '.bss ADDR(.data) + SIZEOF(.data) : { *(.bss*) } > RAM'
  expect_no_link ".bss is empty, and what follows it would be on RAM's block" firmware.o
done

# Nothing holds an empty .bss in place if the firmware is all in an archive, or if its assembler
# adds no plain .bss section, as Clang's doesn't. A variable does.
make_object firmware "$buffers"
make_object ticks 'char ticks[4];'
objcopy -R .bss ticks.o
objcopy -R .bss firmware.o bare.o
ar rc firmware.a firmware.o
plan '' "$bss"
for input in bare.o firmware.a; do
  expect_no_link '.bss is empty, and ld may drop it' $input
  link $input ticks.o
  expect_at _end 20000044
done

# Nor does anything if the script sends the plain .bss sections elsewhere, wherever it does so.
named='.bss (NOLOAD) : { *(.bss.*) } > RAM'
for other in '.zero : { *(.bss) } > CCM' '.zero : { firmware.o(.bss) } > RAM' '/DISCARD/ : { *(.bss) }'; do
  for side in before between after; do
    case $side in
      before) plan "$other" "$named" ;;
      between) plan '' "$other $named" ;;
      after) plan '' "$named $other" ;;
    esac
    expect_no_link '.bss is empty, and ld may drop it' firmware.o
    test "$(wc -l < err)" = 1 || fail "there's more than that complaint: $(cat err)"
    link firmware.o ticks.o
    expect_at ticks 20000040
  done
done

# --gc-sections still drops the unused variables of a library that has no -fdata-sections.
echo 'char unused[64];' > library.c
cc -m32 -c library.c
ar rc library.a library.o
plan '' "$bss"
link --gc-sections firmware.o --whole-archive library.a
expect_at _end 20000040

# A firmware with an empty .bss is safe, and can be planned again.
expect_exit 0 "$PROGRAM" --check firmware.elf note
expect_exit 0 "$PROGRAM" --script again.ld firmware.elf note
cmp overlay.ld again.ld
