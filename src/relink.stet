// The names that the script gives its sections and symbols, and how to read a firmware that has
// them.
import ./elf { Firmware, Section }
import ./problem { Region }
import ./spans { Span }

const block_prefix = ".overlay_block."
const buffer_prefix = ".overlay_buffer."

pub fn block_section(region: Region) -> Text { block_prefix + region.name }
pub fn buffer_section(name: Str) -> Text { buffer_prefix + name }

// These two symbols mark a region's block in the linked firmware.
pub fn start_symbol(region: Region) -> Text { "__overlay_{region.name}_start" }
pub fn end_symbol(region: Region) -> Text { "__overlay_{region.name}_end" }

// Gives the script's sections their meaning, in a firmware that was linked with it. A block's
// section holds nothing, so it claims no bytes. A buffer's has no contents, though ld fills it with
// zeros.
pub fn read_back(firmware: Firmware) -> Firmware {
  sections = firmware.sections.filter(section => not is_block(section, firmware)).map(section => {
    Section {
      ..section,
      has_contents: section.has_contents and not section.name.starts_with(buffer_prefix),
    }
  })

  Firmware { ..firmware, sections }
}

fn is_block(section: Section, firmware: Firmware) -> Bool {
  section.name.starts_with(block_prefix)
    and not section.has_contents
    and not firmware.symbols.any(symbol => symbol.section == section.index and symbol.size > 0)
}

// Returns the region's block, in a firmware that was linked with the script.
pub fn linked_block(firmware: Firmware, region: Region) -> Span? {
  start = try address_of(firmware, start_symbol(region))
  end = try address_of(firmware, end_symbol(region))

  // The address after a 32-bit chip's last byte is written as 0.
  top = i128(1) << 32
  if firmware.is_32_bit and region.span.end == top and end == 0 and region.span.has(start) {
    return Span { start, end: top }
  }

  if start <= end { Span { start, end } } else { none }
}

fn address_of(firmware: Firmware, name: Str) -> u64? {
  [symbol] = firmware.symbols.filter(one => one.name == name) else return none
  symbol.address
}
