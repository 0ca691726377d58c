# Notes

## Rules that must always hold
1. Two buffers that can be live together never share a byte.
2. Whatever I haven't described is live always, and stays where it is. No buffer lands on a byte unless a described buffer had it, or my note calls it padding or free, and a `free` line never frees a byte of a section, a variable, a load image or a reservation. With `--script` the linker picks the bytes and may move undescribed variables, but a block is never larger than those usable bytes and the holes of an earlier block together.
3. Every buffer gets an address that is aligned as I asked, and lies wholly inside its region. In a 32-bit firmware, none of its bytes is above 0xffffffff. With `--only`, a buffer that goes in another region gets no address. It stays where it is, and no buffer lands on it.
4. If there's no fit, I get no addresses to use. I'm told how far over the best plan is, and which mode needs the most memory. With `--only`, just that region has to fit. The file of `--script` isn't touched.
5. The bytes that it says I save are really saved.
6. A damaged ELF file, or a note that doesn't match it, is refused and never guessed at. But an ELF file has no checksum, so damage that leaves a well-formed file, such as a changed size, is read as it stands.
7. `--check` exits with 0 exactly when none of its faults exists.
8. In a firmware that links with the script, no byte of a block is on a reservation. The firmware is sound only once it also passes `--check`: then every buffer is aligned, and shares no byte with an undescribed variable or a buffer that can be live with it.
9. In a firmware that links with the script, a symbol that follows .bss marks where .bss ends, in .bss's region, even if .bss is empty. The one exception is an empty .bss in a linker script that, after the INCLUDE, sends every object's plain `.bss` section elsewhere, and also uses the address of .bss or gives it an archive's empty section.

## Other rules
### What counts as memory
- A section is in memory if it's marked as allocated or writable, has an address other than 0, or holds a symbol that has a size. That takes in a linker script's `(COPY)` stack or heap. One at address 0 with none of those signs looks like debugging data, and has to be reserved.
- A section or a symbol that's wholly outside the regions is ignored, with a warning if it's a writable section.
- .tbss takes memory, even under another section. A buffer that the linker put there has to move, so a full firmware that works can be told that no plan can fit.
- A symbol with no size may be a mere label, or a variable written in assembly. It overlaps nothing, but padding over its address gets a warning. A fixed span that holds nothing else is listed under its name, unless the span is unclaimed.
- In a firmware that was linked with the script, `.overlay_block.REGION` doesn't count as a section unless it has contents or a variable, and `.overlay_buffer.NAME` has no initial contents. The firmware also has a local symbol `.startof..bss`, with no size, which a report may list.
- A linked firmware's block is what lies between the region's own two symbols. If one is missing or repeated, or they're out of order, there's no such block. In a region that ends a 32-bit chip's memory, an end of 0 means the top.

### What a note may say
- A described buffer has to have a size, and lie in a writable section. Without `in`, it has to lie wholly in one region. Functions and thread-local variables can't be described, and nor can either of two variables with one name and address, until one is renamed.
- Reservations and padding have to lie inside the regions. Padding can cover a described buffer only if another section lies over it.

### Plans and reports
- Without `--script`, undescribed variables don't move, since their alignment is unknown. So a relink that packs them closer could fit where a plain run finds no fit.
- Without `--script`, a buffer with initial contents, or one that already shares bytes with a variable that can be live with it, is planned anyway, with a warning. With `--script`, that's so only for one that shares bytes with another described buffer.
- Without `--script`, each buffer gets the lowest address that suits it in the first free span with room, and of the orders tried, one that occupies the fewest bytes is kept. So even two buffers may not save all that they could. The search doesn't try to leave buffers where they were.
- Without `--script`, "over" is how much longer the region's largest free span would have to be, even if a smaller span would need less. It can exceed a mode's shortfall, since a buffer can't be split around fixed bytes.
- The bytes saved count any that the firmware already shares.
- If modes tie for the most memory, the one declared first is named.
- Sizes and alignments are printed with commas.

### The options
- If `--only` is given twice, the last one counts.
- With `--only`, a buffer that's waiting to leave the region stays fixed even under a `padding` line.
- `--script` counts functions and symbols with no size as a buffer's namesakes, and the script's own symbols too, but not thread-local variables.
- `--script` leaves the holes of an earlier block out of its warning of unclaimed bytes.
- `--script` writes FILE whole or not at all, before it prints. If it can't, or if FILE is one of the two inputs, it prints no report and exits with 3.
- The script can't see whether a symbol follows .bss. So the link fails for an empty .bss that it can't keep, or that starts in a block or in the alignment gap before one, even if no symbol would suffer.
- For `--check`, a buffer on a reservation is on fixed bytes.
- If the ELF file doesn't show what the thread-local variables' offsets count from, `--check` gives each the whole of its section.
