#!/bin/sh
# Tries kinds of memory that a real linker writes in its own way, and that no buffer may land on: a
# (COPY) heap and stack, thread-local data, and the holes in an OVERLAY.
. "$(dirname "$0")/helpers.sh"
use_bits 64

cat > firmware.c <<'END'
__thread unsigned char last_error[64] = {1};
unsigned char rx[192];
unsigned char heap[512] __attribute__((section(".heap")));
void reset(void) { for (;;) {} }
END

cc -g -c firmware.c

# Takes the linker script's line for the heap. Arm's own scripts declare it and the stack as (COPY).
link_with_heap() {
  write_linker_script "$(ram RAM 0x20000000 2K)" '.tdata : { *(.tdata*) } > RAM AT > FLASH' \
    "$bss" "$1" '.stack 0x20000400 (COPY) : { . += 1K; } > RAM'
  link firmware.o
}

# Takes an exit code, more lines for the note, and a text that the program has to print.
check() {
  printf 'region RAM 0x20000000 2K\nfree RAM\nmodes run\n%b\n' "$2" > note
  context=$2
  expect_exit "$1" "$PROGRAM" firmware.elf note
  if [ "$1" = 2 ]; then expect_text err "$3"; else expect_text out "$3"; fi
}

# Only the 256 bytes between the heap and the stack are free.
link_with_heap '.heap (COPY) : { *(.heap) } > RAM'
check 0 'new a size 256 align 1' '  a       0x20000300'
check 1 'new a size 257 align 1' 'The best plan is 1 byte over'
check 2 'padding 0x20000100 4' "heap is there, so it isn't padding"

# A thread-local variable's value is its offset, 0, which mustn't be taken for its address.
check 2 'buffer last_error align 4' 'no variable named last_error'
check 2 'padding 0x20000000 4' '.tdata is there, and holds thread-local variables'

# Neither that variable nor the sections for debuggers take any memory at address 0.
check 0 'region ITCM 0 64\nfree ITCM\nnew a size 64 align 1 in ITCM' '  a       0x00000000'

# A chip's tightly coupled memory often begins at 0, and a heap there has no address to show for it.
link_with_heap '.heap 0 (COPY) : { *(.heap) }'
check 0 'region TCM 0 1K\nfree TCM\nnew a size 512 align 1 in TCM' '  a       0x00000200'

# A plan that's applied with OVERLAY leaves a hole before `samples`, in the middle of `page`.
cat > overlaid.c <<'END'
#define IN(name, bytes) __attribute__((section(name), aligned(bytes)))
unsigned char header[10] IN(".first", 4);
unsigned char samples[2016] IN(".second", 32);
unsigned char page[2048] IN(".other", 4);
END
cat > firmware.ld <<'END'
SECTIONS {
  OVERLAY 0x20000000 : AT(0x08000000) {
    .run { *(.first) *(.second) }
    .update { *(.other) }
  }
  /DISCARD/ : { *(.note*) }
}
END
cc -c overlaid.c
link -e 0 overlaid.o
buffers='modes update
buffer header align 4 live run
buffer samples align 32 live run
buffer page align 4 live update'
check 1 "$buffers" '0x2000000a-0x2000001f    22  .run, .update  no symbol'
check 0 "$buffers\npadding 0x2000000a 22" 'Everything fits. Sharing saves 2,026 bytes.'
