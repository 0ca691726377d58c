# Reviews

## 2027-01-06, at 76990ed
Three bugs, all in what happens when a firmware is linked with `--script`'s file. None was found in `--only` or in a plain run.

### What I tried
- 479 random firmwares from GNU ld 2.40, with three regions (two that touch, and one at address 0), new buffers, and buffers that change region. A separate byte-by-byte model judged the plain run and `--only` on each region, and tried every address for misses of up to 4 buffers. The 313 that fitted with `--script` were linked, checked and planned again. All were right.
- Linker scripts with `(COPY)` stacks and heaps, .tbss and orphan sections, `--gc-sections`, and edits to the source or the note between the plan and the link.
- Odd and repeated options, inputs from pipes, files cut short, CRLF, 64-bit extremes, and a FILE that's a link, a folder or one of the inputs. No panic, and no input was lost.
- 10,000 buffers take 7 s, 3,000 in 200 modes take 9 s, and 3,000 with 13,000 `padding` lines take 16 s.

Unless it says otherwise, each case below starts like this:
- The linker script is example/sensor.ld with 1K of RAM and no `.stack` line, and overlay.ld is empty.
- The source has `void reset(void) {}`, and is built by `cc -m32 -fno-pie -fdata-sections -c` and `ld -m elf_i386`.
- The note has `region RAM 0x20000000 1K`, `free RAM` and `modes a b`.

Then link, run `--script overlay.ld`, link again and run `--check`.

### Bugs, worst first
**1. A block is linked over a reservation, and the startup code wipes it. Nothing warns.** It takes a reservation that falls wholly in a hole of the block.
- Source: `char rx[200], tx[200];`
- Note: `buffer rx align 512`, `buffer tx align 512` and `reserve mailbox 0x200001f0 16`.
- Right answer: one of the three steps objects. A reservation is memory in use, and README.md has the startup code zero the whole block.
- Seen: "Everything fits", a clean link with the block at 0x20000000-0x200002c7, and "The firmware is safe." I ran a 64-bit build that sets the mailbox to 42 and then zeroes the block. It read back 42 without the script, and 0 with it.

**2. A firmware links with a buffer on an undescribed variable, outside rule 10's two limits.** NOTES.md and the ticket say that there are just those two, so each link below should fail, or keep the two apart. Each passes with `--fatal-warnings`. In none does a section of the user's start where another section does, or do two sizes add up. `--check` catches all four.

| | Input | Seen after the link | `--check` |
|-|-|-|-|
| A `(COPY)` stack | `char flag[4] = {1}, stack[256] __attribute__((section(".stack")));`. After .bss, `.stack (ORIGIN(RAM) + LENGTH(RAM) - 256) (COPY) : { *(.stack) } > RAM`. Plan `new fft size 640 align 256`, then add `char fft[640];`. | `fft`, at 0x20000100, covers the first 128 bytes of `stack`. The plan said "124 bytes spare". | Exit 1 |
| Thread-local variables | `char flag[4] = {1}, rx[64]; __thread int state[16];`. Before the INCLUDE, `.tbss : { *(.tbss*) } > RAM`, and start .bss at `ADDR(.tbss) + SIZEOF(.tbss)`. Plan `buffer rx align 32`. The first link is called safe. | `rx`, at 0x20000020, is on `state`, at 0x20000004-0x20000043. | Exit 1 |
| One namesake | `char flag[4] = {1}, rx[64], tx[64];`. Plan `buffer rx align 32 live a` and `buffer tx align 32 live b`. Then give `tx` an initializer, and add a file that uses a `static char tx[64];`. | The new static shares `rx`'s bytes, and the buffer, now in .data, isn't called missing. | Exit 2 |
| A section with the buffer's name | `char flag[4] = {1}, rx[64], ring[64] __attribute__((section(".bss.dma")));`. Plan `buffer rx align 32 live a` and `new dma size 64 align 32 live b`, and forget to add `dma`. | `ring` and `rx` are both at 0x20000020, and `dma` isn't called missing. | Exit 2 |

**3. `--script` says that an impossible firmware fits, once buffers that shared bytes are taken out of the note.**
- Source: `char rx[400], tx[400];`
- Plan and link with `buffer rx align 32 live a` and `buffer tx align 32 live b`. Then replace both lines with `new fft size 512 align 32`, and run `--script` on the relinked file.
- Right answer: no fit, with FILE untouched. `rx` and `tx` are now live always, so 1,312 bytes are needed of 1,024. README.md's "estimate" only excuses alignment holes.
- Seen: "leaves 112 bytes spare", "Everything fits", no warning and exit code 0. The working script is replaced, and with `fft` added, ld says that RAM "overflowed by 304 bytes".

### For the owner to decide
These follow the rules as they're written, but could hurt a user. I saw each one.

1. **Should `--check` fault two undescribed variables that share bytes?** It compares only buffers with other things.
   - In bug 2's `(COPY)` case, make `fft` 512 bytes and add `char ticks[4];`. The block pushes `ticks` onto `stack`, at 0x20000300. It links, and "The firmware is safe."
   - In bug 3, `--check` with neither buffer in the note calls the relinked firmware safe, although `rx` and `tx` are live always and have one address.
2. **Should `--script` refuse or warn of names like `buf.0`?** GCC numbers a function's statics, and renumbers them when one is added. I gave `receive` and `send` a `static char buf[128]` each, planned `buf.1` and `buf.0` in different modes, and then added `log_line` with a third. Its undescribed `buf` took over a name, and shares all its bytes with `send`'s. It links, and "The firmware is safe."
3. **Should `--check` fault a section that's on a reservation?** It looks only at symbols. A block pushed `.heap (NOLOAD) : { . += 256; }` 132 bytes into `reserve stack 0x20000300 256`, and the firmware was called safe.
4. **May a block land on unclaimed bytes without a `free` line?** Rule 7 limits only its size. Take `char flag[4] = {1}, rx[640];`, `buffer rx align 256`, no `free` line and a stack that only `_estack` marks. The relink moves `rx` 224 bytes up into that stack. `--script` gives just its usual warning of unclaimed bytes, and `--check` says safe.
5. **Should `--only` say that a waiting buffer is why it missed?** This is NOTES.md's open question at its worst. When two 800-byte buffers in different modes swap two 1K regions, `--only` says "no plan can fit" for both, so neither can be settled first. A plain run fits.

## 2027-01-06, a second look, at 3e3e753
Four more bugs. The first two give a wrong result with no warning. None gave an unsafe address in a plain run. The code hasn't changed since the review above, so its bugs and questions stand, and I didn't repeat them or try `--only` again.

### What I tried
- `--check` on 3,000 random firmwares, 2,111 of them faulty, against a separate byte-by-byte model. Every line, its order and the exit code agreed.
- 244 planted fits of more than 8 buffers, with no byte to spare. All were found.
- Plans and checks of Arm (both byte orders), AArch64, RISC-V, MIPS and PowerPC files from lld. Linking them with the script is still untried, since the script is for GNU ld, and lld stops at its assertions.
- Relinking with LTO, C++ inline and weak variables, `PHDRS`, load images in RAM, `--just-symbols`, empty sections, 42 pairs of odd names, and 12 other options of ld.
- A closed or full output, 30 runs that write one FILE at once, and running through a link or without main.foreign.
- A 1.1 GB file takes 3 s. A miss of 8 buffers among 13,000 `padding` lines takes 24 s.
- The only panic came under `ulimit -f 1`, in the call to Go. FILE was untouched, and I don't count it.

Each case starts as those of the review above do. CCM is a second region of 1K at 0x10000000, in both the linker script and the note.

### Bugs, worst first
**1. The script moves the heap's start, `_end`, out of RAM when it leaves .bss empty. Nothing warns.** It takes a note that describes every variable of .bss.
- Linker script: add `_end = .;` after the .bss line.
- Source: `char rx[64], tx[64];`
- Note: `buffer rx align 32 live a` and `buffer tx align 32 live b`.
- Right answer: `_end` follows the block, at 0x20000040, since it marks the first unused byte of RAM. It does follow it if one variable stays in .bss.
- Seen: `_end` goes from 0x20000080 to 0x08000006, in flash. The link is clean, and "The firmware is safe."
- It also happens with a .data. Add `char flag[4] = {1}, c[4] __attribute__((section(".ccm")));`, and `.ccm (NOLOAD) : { *(.ccm) } > CCM` before the INCLUDE. `_end` then goes from 0x200000a0 to 0x10000004, in CCM.

**2. `--check` calls a firmware safe with a thread-local variable on the reserved stack.**
- Linker script: add `.tbss : { *(.tbss*) } > RAM` after the .bss line.
- Source: `char flag[4] = {1}; __thread int state[16];`, and `char fft[512];` after the plan.
- Note: `reserve stack 0x20000300 256` and `new fft size 512 align 256`.
- Right answer: `Fault: state is on the reservation stack.` and exit code 1, as an ordinary `state` there gets. README.md says that `--check` "finds any other variables that the linker has put on your reservations". Its proofs leave out thread-local variables, but unlike question 3's heap, these bytes have a symbol with a size.
- Seen: the block pushes `state` to 0x20000300-0x2000033f, and "The firmware is safe."
- Two other promises skip such variables too. With .tbss before the INCLUDE, and `char rx[64];` in place of `flag`, ld puts `rx` and `state` at one address. Given just `buffer rx align 32`, a plain run doesn't warn that it shares bytes, and `--script` doesn't refuse it. `--check` does find that one.

**3. A buffer is linked onto fixed bytes that the linker doesn't move.** These are two more cases outside rule 10's limits, beside bug 2 above. In each, a plain run keeps clear, and gives `fft` 0x20000120. With `--script`, "Everything fits", the link passes with `--fatal-warnings`, and only `--check` objects, with exit code 1. The link should fail, or keep the two apart.

| | Input | Seen after the link | Breaks |
|-|-|-|-|
| A boot ROM's variable | Link `char rom_state[16];` at 0x20000100 as rom.elf. Link `char flag[4] = {1};` with `--just-symbols=rom.elf`. Plan `new fft size 512 align 32`, then add `char fft[512];`. | `fft`, at 0x20000020, covers `rom_state`. | Rules 2 and 10 |
| The initial values of .data | `char settings[256] = {1};`. Put .text in RAM and .bss in CCM, and write `.data : AT(ADDR(.text) + SIZEOF(.text)) { *(.data*) } > CCM`. Plan `new fft size 256 align 32 in RAM`, then add `char fft[256];`. | `fft`, at 0x20000020, covers 230 of the load image's 256 bytes. | Rule 2 |

**4. A buffer that overrides a weak default gets a script that can't link, and the message is false.**
- Source: `char rx[256], tx[256];`, and in a second file, `__attribute__((weak)) char rx[64];`.
- Note: `buffer rx align 32 live a` and `buffer tx align 32 live b`.
- Right answer: it links. The firmware has one `rx`, is called safe, and is built as README.md asks.
- Seen: "Everything fits", and then, on the very same object files, "rx has changed size. It was planned with 256." It links with `--gc-sections`, which README.md doesn't ask for.

### For the owner to decide
These follow the rules as they're written, and I saw each one. The numbers go on from the review above.

6. **Should anything catch a section that the script takes out of flash?** README.md names this gap. Put `.fast : { *(.fast) } > RAM` after the INCLUDE, with `char flag[4] = {1}, rx[64], gain[4] __attribute__((section(".fast"))) = {42};`, and plan `rx`. The load address of `gain` goes from 0x0800000a to 0x20000060, so its 42 is no longer in flash, and `objcopy -O binary` writes 403 MB in place of 14 bytes. The link is clean, and "The firmware is safe."
7. **Should `--script` warn when it takes a buffer out of a section other than .bss?** Put `.noinit (NOLOAD) : { *(.bss.crash_log) } > RAM` after the INCLUDE, and plan `buffer crash_log align 32`. The block takes the log, although that line is still in the linker script, so the startup code would zero it on each reset. Nothing warns, and `--check` says safe.
8. **Should there be a way to say that a section isn't memory?** A logger may keep its strings off the chip in `.logstr 0 (INFO) : { *(.logstr) }`. If RAM starts at 0, they count as fixed, since they have symbols. With a 600-byte `msg` there and two 512-byte buffers, a good firmware gets "no plan can fit", a refusal from `--script` and two faults from `--check`. With 2,000 bytes, all three refuse it.
9. **Should a buffer that no code uses yet be kept once its `new` line becomes a `buffer` line?** README.md asks for that edit before planning again. With `--gc-sections`, the same object file that linked before then fails with "fft is missing. It has to be in .bss.fft", which is where it is.
