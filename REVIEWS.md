# Reviews

## 2027-01-06, at 76990ed
Three bugs, all in what happens when a firmware is linked with `--script`'s file. None was found in `--only` or in a plain run.

### What I tried
- 479 random firmwares from GNU ld 2.40, with three regions (two that touch, and one at address 0), new buffers, and buffers that change region. A separate byte-by-byte model judged the plain run and `--only` on each region, and tried every address for misses of up to 4 buffers. The 313 that fitted with `--script` were linked, checked and planned again. All were right.
- Linker scripts with `(COPY)` stacks and heaps, .tbss and orphan sections, `--gc-sections`, and edits to the source or the note between the plan and the link.
- Odd and repeated options, inputs from pipes, files cut short, CRLF, 64-bit extremes, and a FILE that's a link, a folder or one of the inputs. No panic, and no input was lost.
- 10,000 buffers take 7 s, 3,000 in 200 modes take 9 s, and 3,000 with 13,000 `padding` lines take 16 s.

Unless it says otherwise, each case below starts like this:
- The linker script is example/sensor.ld with 1K of RAM and no `.stack` line, and overlay.ld is empty.
- The source has `void reset(void) {}`, and is built by `cc -m32 -fno-pie -fdata-sections -c` and `ld -m elf_i386`.
- The note has `region RAM 0x20000000 1K`, `free RAM` and `modes a b`.

Then link, run `--script overlay.ld`, link again and run `--check`.

### Bugs, worst first
**1. A block is linked over a reservation, and the startup code wipes it. Nothing warns.** It takes a reservation that falls wholly in a hole of the block.
- Source: `char rx[200], tx[200];`
- Note: `buffer rx align 512`, `buffer tx align 512` and `reserve mailbox 0x200001f0 16`.
- Right answer: one of the three steps objects. A reservation is memory in use, and README.md has the startup code zero the whole block.
- Seen: "Everything fits", a clean link with the block at 0x20000000-0x200002c7, and "The firmware is safe." I ran a 64-bit build that sets the mailbox to 42 and then zeroes the block. It read back 42 without the script, and 0 with it.

**2. A firmware links with a buffer on an undescribed variable, outside rule 10's two limits.** NOTES.md and the ticket say that there are just those two, so each link below should fail, or keep the two apart. Each passes with `--fatal-warnings`. In none does a section of the user's start where another section does, or do two sizes add up. `--check` catches all four.

| | Input | Seen after the link | `--check` |
|-|-|-|-|
| A `(COPY)` stack | `char flag[4] = {1}, stack[256] __attribute__((section(".stack")));`. After .bss, `.stack (ORIGIN(RAM) + LENGTH(RAM) - 256) (COPY) : { *(.stack) } > RAM`. Plan `new fft size 640 align 256`, then add `char fft[640];`. | `fft`, at 0x20000100, covers the first 128 bytes of `stack`. The plan said "124 bytes spare". | Exit 1 |
| Thread-local variables | `char flag[4] = {1}, rx[64]; __thread int state[16];`. Before the INCLUDE, `.tbss : { *(.tbss*) } > RAM`, and start .bss at `ADDR(.tbss) + SIZEOF(.tbss)`. Plan `buffer rx align 32`. The first link is called safe. | `rx`, at 0x20000020, is on `state`, at 0x20000004-0x20000043. | Exit 1 |
| One namesake | `char flag[4] = {1}, rx[64], tx[64];`. Plan `buffer rx align 32 live a` and `buffer tx align 32 live b`. Then give `tx` an initializer, and add a file that uses a `static char tx[64];`. | The new static shares `rx`'s bytes, and the buffer, now in .data, isn't called missing. | Exit 2 |
| A section with the buffer's name | `char flag[4] = {1}, rx[64], ring[64] __attribute__((section(".bss.dma")));`. Plan `buffer rx align 32 live a` and `new dma size 64 align 32 live b`, and forget to add `dma`. | `ring` and `rx` are both at 0x20000020, and `dma` isn't called missing. | Exit 2 |

**3. `--script` says that an impossible firmware fits, once buffers that shared bytes are taken out of the note.**
- Source: `char rx[400], tx[400];`
- Plan and link with `buffer rx align 32 live a` and `buffer tx align 32 live b`. Then replace both lines with `new fft size 512 align 32`, and run `--script` on the relinked file.
- Right answer: no fit, with FILE untouched. `rx` and `tx` are now live always, so 1,312 bytes are needed of 1,024. README.md's "estimate" only excuses alignment holes.
- Seen: "leaves 112 bytes spare", "Everything fits", no warning and exit code 0. The working script is replaced, and with `fft` added, ld says that RAM "overflowed by 304 bytes".

### For the owner to decide
These follow the rules as they're written, but could hurt a user. I saw each one.

1. **Should `--check` fault two undescribed variables that share bytes?** It compares only buffers with other things.
   - In bug 2's `(COPY)` case, make `fft` 512 bytes and add `char ticks[4];`. The block pushes `ticks` onto `stack`, at 0x20000300. It links, and "The firmware is safe."
   - In bug 3, `--check` with neither buffer in the note calls the relinked firmware safe, although `rx` and `tx` are live always and have one address.
2. **Should `--script` refuse or warn of names like `buf.0`?** GCC numbers a function's statics, and renumbers them when one is added. I gave `receive` and `send` a `static char buf[128]` each, planned `buf.1` and `buf.0` in different modes, and then added `log_line` with a third. Its undescribed `buf` took over a name, and shares all its bytes with `send`'s. It links, and "The firmware is safe."
3. **Should `--check` fault a section that's on a reservation?** It looks only at symbols. A block pushed `.heap (NOLOAD) : { . += 256; }` 132 bytes into `reserve stack 0x20000300 256`, and the firmware was called safe.
4. **May a block land on unclaimed bytes without a `free` line?** Rule 7 limits only its size. Take `char flag[4] = {1}, rx[640];`, `buffer rx align 256`, no `free` line and a stack that only `_estack` marks. The relink moves `rx` 224 bytes up into that stack. `--script` gives just its usual warning of unclaimed bytes, and `--check` says safe.
5. **Should `--only` say that a waiting buffer is why it missed?** This is NOTES.md's open question at its worst. When two 800-byte buffers in different modes swap two 1K regions, `--only` says "no plan can fit" for both, so neither can be settled first. A plain run fits.
