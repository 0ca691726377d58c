# Notes

## Open questions
- **Can two modes be active at once?** Taken as no. A buffer whose contents outlast a change of mode has to list both modes, and two jobs that can run side by side need a mode of their own.
- **Is memory that no section or symbol covers free?** Taken as yes, or nothing could ever be added. A stack or a heap that the ELF file doesn't show has to be reserved in the note.
- **May undescribed variables move?** Taken as no, since their alignment is unknown. A relink that packs them closer could fit where this program finds no fit.

## Rules that must always hold
1. Two buffers that can be live together never share a byte.
2. Whatever I haven't described is live always: it stays where it is, and no buffer lands on it.
3. Every buffer gets an address that is aligned as I asked, and lies wholly inside its region.
4. If there's no fit, I get no addresses to use. I'm told how far over the best plan is, and which mode needs the most memory.
5. The bytes that it says I save are really saved.
6. A damaged ELF file, or a note that doesn't match it, is refused and never guessed at.
