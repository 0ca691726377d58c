// Checks the note against the firmware, and works out what has to be planned in each region.
import ./elf { Firmware, Symbol }
import ./note { Entry, Mistake, Note }
import ./problem { Buffer, BufferSize, Problem, Region }
import ./spans { Span, address_text }

// A buffer of the note, with its region and, unless it's new, its symbol.
pub data Located { buffer: Buffer, region: Region, symbol: Symbol? }

pub data Survey {
  modes: problem.Modes,
  regions: List<Region>,
  located: List<Located>,
  fixed: List<Span>,
}

pub fn Survey.new(firmware: Firmware, note: Note) -> Survey {
  if not firmware.is_linked {
    fail Mistake { line: none, message: "the ELF file isn't linked, so it has no addresses yet" }
  }

  check_bounds(firmware, note.regions)
  located = locate_all(firmware, note)
  fixed = fixed_spans(firmware, Set.of(located.filter_map(one => one.symbol)))
  Survey { modes: note.modes, regions: note.regions, located, fixed }
}

pub fn Survey.problem_in(self, region: Region) -> Problem {
  buffers = @located.filter(one => one.region == region).map(one => one.buffer)
  Problem { region, modes: @modes, fixed: @fixed, buffers }
}

// Returns all that the firmware holds in memory, apart from the described symbols. A section's
// bytes count even where no symbol names them, since they may be a stack or a stripped variable.
fn fixed_spans(firmware: Firmware, described: Set<Symbol>) -> List<Span> {
  var fixed = firmware.load_images.map(image => image.span())
  for symbol in firmware.symbols {
    if not described.has(symbol) { fixed.push(symbol.span()) }
  }

  for section in firmware.sections {
    movable = described.filter(symbol => symbol.section == section.index)
    fixed.append(spans.uncovered(section.span(), movable.map(symbol => symbol.span())))
  }

  fixed
}

// Something that is only partly inside the regions shows that they're wrong for this firmware.
fn check_bounds(firmware: Firmware, regions: [Region]) {
  for symbol in firmware.symbols { check_span("symbol", symbol.name, symbol.span(), regions) }
  for section in firmware.sections { check_span("section", section.name, section.span(), regions) }
}

fn check_span(kind: Str, name: Str, span: Span, regions: [Region]) {
  region = regions.first_where(region => region.span.overlaps(span)) else return
  outside = spans.uncovered(span, regions.map(one => one.span)).first() else return
  message = "{kind} {name} is partly in {region.name}, but {outside.range_text()} is in no region"
  fail Mistake { line: none, message }
}

fn locate_all(firmware: Firmware, note: Note) -> List<Located> {
  by_name = firmware.symbols.group_by(symbol => symbol.name)
  var located = List<Located>(), seen = Set<(Text, u64?)>()
  for entry in note.entries {
    namesakes = by_name.get(entry.name) else []
    one = match entry.source {
      :new(size) => locate_new(entry, size, namesakes, note.regions)
      :symbol(address) => {
        symbol = pick_symbol(entry, address, namesakes)
        check_movable(entry, symbol, firmware)
        locate_symbol(entry, symbol, note.regions)
      }
    }

    if not seen.add((entry.name, one.buffer.old_start)) {
      fail entry.mistake("{entry.name} is described twice")
    }

    located.push(one)
  }

  located
}

fn locate_new(entry: Entry, size: BufferSize, namesakes: [Symbol], regions: [Region]) -> Located {
  if not namesakes.is_empty() {
    fail entry.mistake("{entry.name} is already in the ELF file")
  }

  if entry.region is none and regions.size > 1 {
    fail entry.mistake("say which region {entry.name} goes in")
  }

  Located { buffer: entry.buffer(size, none), region: entry.region else regions[0], symbol: none }
}

fn pick_symbol(entry: Entry, address: u64?, namesakes: [Symbol]) -> Symbol {
  matches = namesakes.filter(symbol => address is none or address == symbol.address)
  if matches.size > 1 {
    labels = matches.map(symbol => "{symbol.name}@{address_text(symbol.address)}").join(", ")
    fail entry.mistake("{entry.name} names several symbols: {labels}")
  }

  place = if address is some(wanted) { " at {address_text(wanted)}" } else { "" }
  matches.first() else fail entry.mistake("the ELF file has no variable named {entry.name}{place}")
}

fn check_movable(entry: Entry, symbol: Symbol, firmware: Firmware) {
  section = firmware.section_of(symbol)
    else fail entry.mistake("{entry.name} is in no section, so it can't be moved")

  if not section.is_writable {
    fail entry.mistake("{entry.name} is in {section.name}, which isn't writable")
  }

  if not section.span().contains(symbol.span()) {
    fail entry.mistake("{entry.name} isn't inside its section, {section.name}")
  }
}

fn locate_symbol(entry: Entry, symbol: Symbol, regions: [Region]) -> Located {
  size =
    BufferSize.of(symbol.size) else fail entry.mistake("{entry.name} has no size in the ELF file")
  home = regions.first_where(region => region.span.contains(symbol.span()))
  region = entry.region
    else home
    else fail entry.mistake(
      "{entry.name} is at {symbol.span().range_text()}, which no one region holds"
    )

  Located { buffer: entry.buffer(size, symbol.address), region, symbol }
}
