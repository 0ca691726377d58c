// Works out which bytes are fixed: live always, and so of no use to a buffer.
import ./elf { Firmware, Section, Symbol }
import ./note { Note }
import ./problem { Region }
import ./spans { Span, covers }

pub spec fn is_fixed(firmware: Firmware, note: Note, described: [Symbol], address: i128) -> Bool {
  is_byte_in_other_use(firmware, note, described, address)
    or any region in note.regions { is_fixed_unclaimed(firmware, note, region, address) }
}

// The ELF file can't say what unclaimed bytes are for, so only a `free` line lets buffers use them.
pub spec fn is_fixed_unclaimed(
  firmware: Firmware,
  note: Note,
  region: Region,
  address: i128,
) -> Bool {
  region.span.has(address)
    and not is_claimed(firmware, note, address)
    and not note.free_regions.has(region)
}

spec fn is_claimed(firmware: Firmware, note: Note, address: i128) -> Bool {
  (any section in firmware.sections { section.span().has(address) })
    or (any symbol in firmware.symbols { symbol.span().has(address) })
    or (any image in firmware.load_images { image.span().has(address) })
    or (any reservation in note.reservations { reservation.span.has(address) })
    or (any padding in note.paddings { padding.span.has(address) })
}

// Whether a byte is in use by something other than the described symbols. A section's bytes count
// even where no symbol names them, since they may be a stack or a stripped variable.
spec fn is_byte_in_other_use(
  firmware: Firmware,
  note: Note,
  described: [Symbol],
  address: i128,
) -> Bool {
  (any reservation in note.reservations { reservation.span.has(address) })
    or (any image in firmware.load_images { image.span().has(address) })
    or (any symbol in firmware.symbols { symbol.span().has(address) and not described.has(symbol) })
    or (any section in firmware.sections { is_left_in(section, note, described, address) })
}

spec fn is_left_in(section: Section, note: Note, described: [Symbol], address: i128) -> Bool {
  section.span().has(address)
    and not (any symbol in described {
      symbol.section == section.index and symbol.span().has(address)
    })
    and not (any padding in note.paddings { padding.span.has(address) })
}

pub fn fixed_spans(
  firmware: Firmware,
  note: Note,
  described: [Symbol],
  undescribed: [Symbol],
) -> List<Span> {
  proved require firmware.is_rest(undescribed, described)
  claim every address: i128 {
    covers(result, address) == is_fixed(firmware, note, described, address)
  }

  note.reservations.map(reservation => reservation.span)
    + firmware.load_images.map(image => image.span())
    + undescribed.map(symbol => symbol.span())
    + firmware.sections.flat_map(section => spans_left_in(section, note, described))
    + note.regions.flat_map(region => fixed_unclaimed_spans(firmware, note, region))
}

pub fn fixed_unclaimed_spans(firmware: Firmware, note: Note, region: Region) -> List<Span> {
  claim every address: i128 {
    covers(result, address) == is_fixed_unclaimed(firmware, note, region, address)
  }

  if note.free_regions.has(region) { return [] }
  claimed = firmware.sections.map(section => section.span())
    + firmware.symbols.map(symbol => symbol.span())
    + firmware.load_images.map(image => image.span())
    + note.reservations.map(reservation => reservation.span)
    + note.paddings.map(padding => padding.span)
  spans.uncovered(region.span, claimed)
}

fn spans_left_in(section: Section, note: Note, described: [Symbol]) -> List<Span> {
  claim every address: i128 {
    covers(result, address) == is_left_in(section, note, described, address)
  }

  buffers = described.filter(symbol => symbol.section == section.index).map(symbol => symbol.span())
  spans.uncovered(section.span(), buffers + note.paddings.map(padding => padding.span))
}
