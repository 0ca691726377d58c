// Matches the note to the firmware, and refuses one that doesn't match.
import ./elf { Firmware, Symbol }
import ./note { Entry, Mistake, Note, Padding }
import ./problem { Buffer, BufferSize, Region }
import ./spans { Span, address_text }

// A buffer of the note, with its region and, unless it's new, its symbol.
pub data Located { buffer: Buffer, region: Region, symbol: Symbol? }

pub fn symbols_of(located: [Located]) -> List<Symbol> { located.filter_map(one => one.symbol) }

// Each entry has its buffer, and there are no others.
pub spec fn are_matched(
  firmware: Firmware,
  note: Note,
  entries: [Entry],
  located: [Located],
) -> Bool {
  located.size == entries.size
    and every i, one in located { is_match(firmware, note, entries[i], one) }
}

spec fn is_match(firmware: Firmware, note: Note, entry: Entry, one: Located) -> Bool {
  buffer = one.buffer
  buffer.name == entry.name
    and buffer.alignment == entry.alignment
    and buffer.liveness == entry.liveness
    and note.regions.has(one.region)
    and (if entry.region is some(region) { one.region == region })
    and match entry.source {
      :new(size) => buffer.size == size
        and buffer.old_start is none
        and one.symbol is none
        and (entry.region is not none or note.regions.size == 1)
        and every symbol in firmware.symbols { symbol.name != entry.name }
      :symbol(address) => one.symbol is some(symbol)
        and is_only_one(firmware, entry.name, address, symbol)
        and is_movable(firmware, symbol)
        and buffer.size == symbol.size
        and buffer.old_start == symbol.address
        and (entry.region is not none or one.region.span.contains(symbol.span()))
    }
}

spec fn is_only_one(firmware: Firmware, name: Text, address: u64?, symbol: Symbol) -> Bool {
  firmware.symbols.has(symbol) and every other in firmware.symbols {
    (other.name == name and (address is none or address == other.address)) == (other == symbol)
  }
}

spec fn is_movable(firmware: Firmware, symbol: Symbol) -> Bool {
  not symbol.is_function and any section in firmware.sections {
    symbol.section == section.index
      and section.is_writable
      and section.span().contains(symbol.span())
  }
}

// No variable is described twice, which would give it two addresses.
pub spec fn are_distinct(located: [Located]) -> Bool {
  every i, one in located {
    every j in 0..i { identity_of(located[j]) != identity_of(one) }
  }
}

fn identity_of(one: Located) -> (Text, u64?) { (one.buffer.name, one.buffer.old_start) }

pub spec fn are_addressable(firmware: Firmware, regions: [Region]) -> Bool {
  not firmware.is_32_bit or every region in regions { region.span.end <= 1 << 32 }
}

// Each symbol and each section is wholly inside the regions, or wholly outside.
pub spec fn is_in_bounds(firmware: Firmware, regions: [Region]) -> Bool {
  (every symbol in firmware.symbols { is_on_one_side(symbol.span(), regions) })
    and every section in firmware.sections { is_on_one_side(section.span(), regions) }
}

spec fn is_on_one_side(span: Span, regions: [Region]) -> Bool {
  (every region in regions { not region.span.overlaps(span) }) or every address: i128 {
    if span.has(address) {
      any region in regions { region.span.has(address) }
    }
  }
}

// A hole in one overlay may lie in another's described buffer, which is moved in any case.
pub spec fn may_be_padding(firmware: Firmware, described: [Symbol], span: Span) -> Bool {
  (every symbol in firmware.symbols {
    if symbol.span().overlaps(span) { described.has(symbol) and is_overlaid(firmware, symbol) }
  })
    and every section in firmware.sections {
      not (section.is_thread_local and section.span().overlaps(span))
    }
}

// Whether a section other than the symbol's own has some of its bytes.
fn is_overlaid(firmware: Firmware, symbol: Symbol) -> Bool {
  firmware.sections.any(one => symbol.section != one.index and one.span().overlaps(symbol.span()))
}

// Returns the note's buffers, in its order.
pub fn match_note(firmware: Firmware, note: Note) -> List<Located> {
  claim if succeeds {
    firmware.is_linked
      and are_addressable(firmware, note.regions)
      and is_in_bounds(firmware, note.regions)
  }

  claim if succeeds {
    are_matched(firmware, note, note.entries, result) and are_distinct(result)
  }

  claim if succeeds {
    every padding in note.paddings { may_be_padding(firmware, symbols_of(result), padding.span) }
  }

  if not firmware.is_linked {
    fail Mistake { line: none, message: "the ELF file isn't linked, so it has no addresses yet" }
  }

  check_addressable(firmware, note.regions)
  check_bounds(firmware, note.regions)
  located = locate_all(firmware, note)
  described = symbols_of(located)
  for padding in note.paddings { check_padding(padding, firmware, described) }
  located
}

fn check_addressable(firmware: Firmware, regions: [Region]) {
  claim fails == not are_addressable(firmware, regions)

  if not firmware.is_32_bit { return }
  region = regions.first_where(region => region.span.end > 0x1_0000_0000) else return
  message = "region {region.name} goes past 0xffffffff, but the ELF file is 32-bit"
  fail Mistake { line: none, message }
}

// Something that is only partly inside the regions shows that they're wrong for this firmware.
fn check_bounds(firmware: Firmware, regions: [Region]) {
  claim if succeeds { is_in_bounds(firmware, regions) }

  for symbol in firmware.symbols { check_span("symbol", symbol.name, symbol.span(), regions) }
  for section in firmware.sections { check_span("section", section.name, section.span(), regions) }
}

fn check_span(kind: Str, name: Str, span: Span, regions: [Region]) {
  claim if succeeds { is_on_one_side(span, regions) }

  region = regions.first_where(region => region.span.overlaps(span)) else return
  outside = spans.uncovered(span, regions.map(one => one.span)).first() else return
  message = "{kind} {name} is partly in {region.name}, but {outside.range_text()} is in no region"
  fail Mistake { line: none, message }
}

fn locate_all(firmware: Firmware, note: Note) -> List<Located> {
  claim if succeeds {
    are_matched(firmware, note, note.entries, result) and are_distinct(result)
  }

  by_name = firmware.symbols.group_by(symbol => symbol.name)
  var located = List<Located>(), seen = Set<(Text, u64?)>()
  for at, entry in note.entries {
    invariant are_matched(firmware, note, note.entries[..at], located)
    invariant are_distinct(located) and every one in located { seen.has(identity_of(one)) }

    namesakes = by_name.get(entry.name) else []
    prove every symbol in namesakes { firmware.symbols.has(symbol) and symbol.name == entry.name }
    prove every symbol in firmware.symbols {
      if symbol.name == entry.name { namesakes.has(symbol) }
    }

    one = match entry.source {
      :new(size) => locate_new(entry, size, namesakes, note.regions)
      :symbol(address) => {
        symbol = pick_symbol(entry, address, namesakes)
        check_movable(entry, symbol, firmware)
        locate_symbol(entry, symbol, note.regions)
      }
    }

    prove is_match(firmware, note, entry, one)
    if not seen.add(identity_of(one)) { fail entry.mistake("{entry.name} is described twice") }

    located.push(one)
  }

  located
}

fn locate_new(entry: Entry, size: BufferSize, namesakes: [Symbol], regions: [Region]) -> Located {
  if not namesakes.is_empty() {
    fail entry.mistake("{entry.name} is already in the ELF file")
  }

  if entry.region is none and regions.size > 1 {
    fail entry.mistake("say which region {entry.name} goes in")
  }

  Located { buffer: entry.buffer(size, none), region: entry.region else regions[0], symbol: none }
}

fn pick_symbol(entry: Entry, address: u64?, namesakes: [Symbol]) -> Symbol {
  claim if succeeds {
    namesakes.has(result) and every other in namesakes {
      (address is none or address == other.address) == (other == result)
    }
  }

  matches = namesakes.filter(symbol => address is none or address == symbol.address)
  if matches.size > 1 {
    labels = matches.map(symbol => "{symbol.name}@{address_text(symbol.address)}").join(", ")
    fail entry.mistake("{entry.name} names several symbols: {labels}")
  }

  place = if address is some(wanted) { " at {address_text(wanted)}" } else { "" }
  matches.first() else fail entry.mistake("the ELF file has no variable named {entry.name}{place}")
}

fn check_movable(entry: Entry, symbol: Symbol, firmware: Firmware) {
  claim if succeeds { is_movable(firmware, symbol) }

  if symbol.is_function { fail entry.mistake("{entry.name} is a function") }

  section = firmware.section_of(symbol)
    else fail entry.mistake("{entry.name} is in no section, so it can't be moved")

  if not section.is_writable {
    fail entry.mistake("{entry.name} is in {section.name}, which isn't writable")
  }

  if not section.span().contains(symbol.span()) {
    fail entry.mistake("{entry.name} isn't inside its section, {section.name}")
  }
}

fn locate_symbol(entry: Entry, symbol: Symbol, regions: [Region]) -> Located {
  size =
    BufferSize.of(symbol.size) else fail entry.mistake("{entry.name} has no size in the ELF file")
  home = regions.first_where(region => region.span.contains(symbol.span()))
  region = entry.region
    else home
    else fail entry.mistake(
      "{entry.name} is at {symbol.span().range_text()}, which no one region holds"
    )

  Located { buffer: entry.buffer(size, symbol.address), region, symbol }
}

fn check_padding(padding: Padding, firmware: Firmware, described: [Symbol]) {
  claim fails == not may_be_padding(firmware, described, padding.span)

  for symbol in firmware.symbols {
    if not symbol.span().overlaps(padding.span) { continue }
    if described.has(symbol) and is_overlaid(firmware, symbol) { continue }
    fail Mistake { line: padding.line, message: "{symbol.name} is there, so it isn't padding" }
  }

  for section in firmware.sections {
    if section.is_thread_local and section.span().overlaps(padding.span) {
      message = "{section.name} is there, and holds thread-local variables, so it isn't padding"
      fail Mistake { line: padding.line, message }
    }
  }
}
