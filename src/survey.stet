// Checks the note against the firmware, and works out what has to be planned in each region.
import ./elf { Firmware, Section, Symbol }
import ./note { Entry, Mistake, Note, Padding }
import ./problem { Buffer, BufferSize, Problem, Region }
import ./spans { Span, address_text, covers }

// A buffer of the note, with its region and, unless it's new, its symbol.
pub data Located { buffer: Buffer, region: Region, symbol: Symbol? }

pub type Survey {
  pub readonly firmware: Firmware,
  pub readonly note: Note,
  pub readonly located: List<Located>,
  fixed: List<Span>,
}
  claim are_matched(@firmware, @note, @note.entries, @located)
  claim are_distinct(@located)
  claim are_addressable(@firmware, @note.regions)
  claim every address: i128 {
    covers(@fixed, address) == is_fixed(@firmware, @note, symbols_of(@located), address)
  }

// Each entry has its buffer, and there are no others.
pub spec fn are_matched(
  firmware: Firmware,
  note: Note,
  entries: [Entry],
  located: [Located],
) -> Bool {
  located.size == entries.size
    and every i, one in located { is_match(firmware, note, entries[i], one) }
}

spec fn is_match(firmware: Firmware, note: Note, entry: Entry, one: Located) -> Bool {
  buffer = one.buffer
  buffer.name == entry.name
    and buffer.alignment == entry.alignment
    and buffer.liveness == entry.liveness
    and note.regions.has(one.region)
    and (if entry.region is some(region) { one.region == region })
    and match entry.source {
      :new(size) => buffer.size == size
        and buffer.old_start is none
        and one.symbol is none
        and (entry.region is not none or note.regions.size == 1)
        and every symbol in firmware.symbols { symbol.name != entry.name }
      :symbol(address) => one.symbol is some(symbol)
        and is_only_one(firmware, entry.name, address, symbol)
        and is_movable(firmware, symbol)
        and buffer.size == symbol.size
        and buffer.old_start == symbol.address
        and (entry.region is not none or one.region.span.contains(symbol.span()))
    }
}

spec fn is_only_one(firmware: Firmware, name: Text, address: u64?, symbol: Symbol) -> Bool {
  firmware.symbols.has(symbol) and every other in firmware.symbols {
    (other.name == name and (address is none or address == other.address)) == (other == symbol)
  }
}

spec fn is_movable(firmware: Firmware, symbol: Symbol) -> Bool {
  not symbol.is_function and any section in firmware.sections {
    symbol.section == section.index
      and section.is_writable
      and section.span().contains(symbol.span())
  }
}

// No variable is described twice, which would give it two addresses.
spec fn are_distinct(located: [Located]) -> Bool {
  every i, one in located {
    every j in 0..i { identity_of(located[j]) != identity_of(one) }
  }
}

fn identity_of(one: Located) -> (Text, u64?) { (one.buffer.name, one.buffer.old_start) }

spec fn is_fixed(firmware: Firmware, note: Note, described: [Symbol], address: i128) -> Bool {
  is_undescribed(firmware, note, described, address)
    or any region in note.regions { is_fixed_unclaimed(firmware, note, region, address) }
}

// The ELF file can't say what unclaimed bytes are for, so only a `free` line lets buffers use them.
spec fn is_fixed_unclaimed(firmware: Firmware, note: Note, region: Region, address: i128) -> Bool {
  region.span.has(address)
    and not is_claimed(firmware, note, address)
    and not note.free_regions.has(region)
}

spec fn is_claimed(firmware: Firmware, note: Note, address: i128) -> Bool {
  (any section in firmware.sections { section.span().has(address) })
    or (any symbol in firmware.symbols { symbol.span().has(address) })
    or (any image in firmware.load_images { image.span().has(address) })
    or (any reservation in note.reservations { reservation.span.has(address) })
    or (any padding in note.paddings { padding.span.has(address) })
}

// Whether a byte is in use by something other than the described symbols. A section's bytes count
// even where no symbol names them, since they may be a stack or a stripped variable.
spec fn is_undescribed(firmware: Firmware, note: Note, described: [Symbol], address: i128) -> Bool {
  (any reservation in note.reservations { reservation.span.has(address) })
    or (any image in firmware.load_images { image.span().has(address) })
    or (any symbol in firmware.symbols { symbol.span().has(address) and not described.has(symbol) })
    or (any section in firmware.sections { is_left_in(section, note, described, address) })
}

spec fn is_left_in(section: Section, note: Note, described: [Symbol], address: i128) -> Bool {
  section.span().has(address)
    and not (any symbol in described {
      symbol.section == section.index and symbol.span().has(address)
    })
    and not (any padding in note.paddings { padding.span.has(address) })
}

spec fn are_addressable(firmware: Firmware, regions: [Region]) -> Bool {
  not firmware.is_32_bit or every region in regions { region.span.end <= 1 << 32 }
}

// Each symbol and each section is wholly inside the regions, or wholly outside.
spec fn is_in_bounds(firmware: Firmware, regions: [Region]) -> Bool {
  (every symbol in firmware.symbols { is_on_one_side(symbol.span(), regions) })
    and every section in firmware.sections { is_on_one_side(section.span(), regions) }
}

spec fn is_on_one_side(span: Span, regions: [Region]) -> Bool {
  (every region in regions { not region.span.overlaps(span) }) or every address: i128 {
    if span.has(address) {
      any region in regions { region.span.has(address) }
    }
  }
}

// A hole in one overlay may lie in another's described buffer, which is moved in any case.
spec fn may_be_padding(firmware: Firmware, described: [Symbol], span: Span) -> Bool {
  (every symbol in firmware.symbols {
    if symbol.span().overlaps(span) { described.has(symbol) and is_overlaid(firmware, symbol) }
  })
    and every section in firmware.sections {
      not (section.is_thread_local and section.span().overlaps(span))
    }
}

// Whether a section other than the symbol's own has some of its bytes.
fn is_overlaid(firmware: Firmware, symbol: Symbol) -> Bool {
  firmware.sections.any(one => symbol.section != one.index and one.span().overlaps(symbol.span()))
}

pub fn Survey.new(firmware: Firmware, note: Note) -> Survey {
  claim if succeeds { result.firmware == firmware and result.note == note }
  claim if succeeds { firmware.is_linked and is_in_bounds(firmware, note.regions) }
  claim if succeeds {
    every padding in note.paddings {
      may_be_padding(firmware, symbols_of(result.located), padding.span)
    }
  }

  if not firmware.is_linked {
    fail Mistake { line: none, message: "the ELF file isn't linked, so it has no addresses yet" }
  }

  check_addressable(firmware, note.regions)
  check_bounds(firmware, note.regions)
  located = locate_all(firmware, note)
  described = symbols_of(located)
  for padding in note.paddings { check_padding(padding, firmware, described) }
  Survey { firmware, note, located, fixed: fixed_spans(firmware, note, described) }
}

pub spec fn Survey.is_fixed(self, address: i128) -> Bool {
  is_fixed(@firmware, @note, symbols_of(@located), address)
}

pub spec fn Survey.is_fixed_unclaimed(self, region: Region, address: i128) -> Bool {
  is_fixed_unclaimed(@firmware, @note, region, address)
}

// Returns the one region that --only names, or else all of them, in the note's order.
pub fn Survey.planned_regions(self, only: Region?) -> List<Region> {
  if only is some(region) { [region] } else { @note.regions }
}

// Whether the byte belongs to a buffer that --only leaves where it is.
pub spec fn Survey.is_waiting(self, only: Region?, address: i128) -> Bool {
  only is some(region) and any one in @located {
    one.region != region and one.symbol is some(symbol) and symbol.span().has(address)
  }
}

// Returns the symbols of the buffers that --only leaves where they are.
fn Survey.waiting_symbols(self, only: Region?) -> List<Symbol> {
  region = only else return []
  symbols_of(@located.filter(one => one.region != region))
}

// Returns what has to be planned in each of the planned regions.
pub fn Survey.problems(self, only: Region? = none) -> List<Problem> {
  claim result.size == @planned_regions(only).size
  claim every i, problem in result { @is_problem_in(@planned_regions(only)[i], problem, only) }

  @planned_regions(only).map(region => @problem_in(region, only))
}

pub spec fn Survey.is_problem_in(self, region: Region, problem: Problem, only: Region?) -> Bool {
  problem.region == region
    and problem.modes == @note.modes
    and (every one in @located { problem.buffers.has(one.buffer) == (one.region == region) })
    and (every buffer in problem.buffers {
      any one in @located { one.buffer == buffer }
    })
    and (every i, buffer in problem.buffers {
      every j in 0..i { problem.buffers[j] != buffer }
    })
    and every address: i128 {
      covers(problem.fixed, address) == (@is_fixed(address) or @is_waiting(only, address))
    }
}

fn Survey.problem_in(self, region: Region, only: Region? = none) -> Problem {
  claim @is_problem_in(region, result, only)

  buffers = @located.filter(one => one.region == region).map(one => one.buffer)
  Problem { region, modes: @note.modes, fixed: @fixed + @waiting_spans(only), buffers }
}

fn Survey.waiting_spans(self, only: Region?) -> List<Span> {
  claim every address: i128 { covers(result, address) == @is_waiting(only, address) }

  @waiting_symbols(only).map(symbol => symbol.span())
}

// Returns the symbols that no plan moves: the undescribed ones, and any that wait for --only.
pub fn Survey.unmoved_symbols(self, only: Region?) -> List<Symbol> {
  moved = Set.of(symbols_of(@located)).difference(Set.of(@waiting_symbols(only)))
  @firmware.symbols.filter(symbol => not moved.has(symbol))
}

pub fn Survey.undescribed_symbols(self) -> List<Symbol> { @unmoved_symbols(none) }

// Whether it's in a region and in a writable section, and is neither a buffer nor a function.
pub spec fn Survey.is_undescribed_variable(self, symbol: Symbol) -> Bool {
  not symbol.is_function
    and (every one in @located { one.symbol != symbol })
    and (any region in @note.regions { region.span.overlaps(symbol.span()) })
    and any section in @firmware.sections {
      symbol.section == section.index and section.is_writable
    }
}

pub fn Survey.undescribed_variables(self) -> List<Symbol> {
  claim every symbol in result { @firmware.symbols.has(symbol) }
  claim every symbol in @firmware.symbols { result.has(symbol) == @is_undescribed_variable(symbol) }

  writable = Set.of(@firmware.sections.filter(one => one.is_writable).map(one => one.index))
  @undescribed_symbols().filter(symbol => {
    not symbol.is_function
      and symbol.section is some(index)
      and writable.has(index)
      and @note.regions.any(region => region.span.overlaps(symbol.span()))
  })
}

pub spec fn Survey.has_only_buffers_in(self, span: Span) -> Bool {
  every symbol in @firmware.symbols {
    if symbol.span().overlaps(span) {
      any one in @located { one.symbol == symbol }
    }
  }
}

// Returns the undescribed symbols that have a byte in the span.
pub fn Survey.undescribed_in(self, span: Span) -> List<Symbol> {
  claim result.is_empty() == @has_only_buffers_in(span)

  @firmware.symbols.filter(symbol => {
    symbol.span().overlaps(span) and not @located.any(one => one.symbol == symbol)
  })
}

// Returns the span's lowest fixed byte.
pub fn Survey.first_fixed_in(self, span: Span) -> i128? {
  claim if result is some(first) { span.has(first) and @is_fixed(first) }
  claim every address: i128 {
    if span.has(address) and @is_fixed(address) { result is some(first) and first <= address }
  }

  @fixed.filter(fixed => fixed.overlaps(span)).map(fixed => max(fixed.start, span.start)).min()
}

// Returns the runs of the region's unclaimed bytes, unless the note calls it free.
pub fn Survey.fixed_unclaimed_in(self, region: Region) -> List<Span> {
  claim every address: i128 {
    covers(result, address) == @is_fixed_unclaimed(region, address)
  }

  fixed_unclaimed_spans(@firmware, @note, region)
}

fn symbols_of(located: [Located]) -> List<Symbol> { located.filter_map(one => one.symbol) }

fn fixed_spans(firmware: Firmware, note: Note, described: [Symbol]) -> List<Span> {
  claim every address: i128 {
    covers(result, address) == is_fixed(firmware, note, described, address)
  }

  movable = Set.of(described)
  note.reservations.map(reservation => reservation.span)
    + firmware.load_images.map(image => image.span())
    + firmware.symbols.filter(symbol => not movable.has(symbol)).map(symbol => symbol.span())
    + firmware.sections.flat_map(section => spans_left_in(section, note, described))
    + note.regions.flat_map(region => fixed_unclaimed_spans(firmware, note, region))
}

fn fixed_unclaimed_spans(firmware: Firmware, note: Note, region: Region) -> List<Span> {
  claim every address: i128 {
    covers(result, address) == is_fixed_unclaimed(firmware, note, region, address)
  }

  if note.free_regions.has(region) { return [] }
  claimed = firmware.sections.map(section => section.span())
    + firmware.symbols.map(symbol => symbol.span())
    + firmware.load_images.map(image => image.span())
    + note.reservations.map(reservation => reservation.span)
    + note.paddings.map(padding => padding.span)
  spans.uncovered(region.span, claimed)
}

fn spans_left_in(section: Section, note: Note, described: [Symbol]) -> List<Span> {
  claim every address: i128 {
    covers(result, address) == is_left_in(section, note, described, address)
  }

  buffers = described.filter(symbol => symbol.section == section.index).map(symbol => symbol.span())
  spans.uncovered(section.span(), buffers + note.paddings.map(padding => padding.span))
}

fn check_padding(padding: Padding, firmware: Firmware, described: [Symbol]) {
  claim fails == not may_be_padding(firmware, described, padding.span)

  for symbol in firmware.symbols {
    if not symbol.span().overlaps(padding.span) { continue }
    if described.has(symbol) and is_overlaid(firmware, symbol) { continue }
    fail Mistake { line: padding.line, message: "{symbol.name} is there, so it isn't padding" }
  }

  for section in firmware.sections {
    if section.is_thread_local and section.span().overlaps(padding.span) {
      message = "{section.name} is there, and holds thread-local variables, so it isn't padding"
      fail Mistake { line: padding.line, message }
    }
  }
}

fn check_addressable(firmware: Firmware, regions: [Region]) {
  claim fails == not are_addressable(firmware, regions)

  if not firmware.is_32_bit { return }
  region = regions.first_where(region => region.span.end > 0x1_0000_0000) else return
  message = "region {region.name} goes past 0xffffffff, but the ELF file is 32-bit"
  fail Mistake { line: none, message }
}

// Something that is only partly inside the regions shows that they're wrong for this firmware.
fn check_bounds(firmware: Firmware, regions: [Region]) {
  claim if succeeds { is_in_bounds(firmware, regions) }

  for symbol in firmware.symbols { check_span("symbol", symbol.name, symbol.span(), regions) }
  for section in firmware.sections { check_span("section", section.name, section.span(), regions) }
}

fn check_span(kind: Str, name: Str, span: Span, regions: [Region]) {
  claim if succeeds { is_on_one_side(span, regions) }

  region = regions.first_where(region => region.span.overlaps(span)) else return
  outside = spans.uncovered(span, regions.map(one => one.span)).first() else return
  message = "{kind} {name} is partly in {region.name}, but {outside.range_text()} is in no region"
  fail Mistake { line: none, message }
}

fn locate_all(firmware: Firmware, note: Note) -> List<Located> {
  claim if succeeds {
    are_matched(firmware, note, note.entries, result) and are_distinct(result)
  }

  by_name = firmware.symbols.group_by(symbol => symbol.name)
  var located = List<Located>(), seen = Set<(Text, u64?)>()
  for at, entry in note.entries {
    invariant are_matched(firmware, note, note.entries[..at], located)
    invariant are_distinct(located) and every one in located { seen.has(identity_of(one)) }

    namesakes = by_name.get(entry.name) else []
    prove every symbol in namesakes { firmware.symbols.has(symbol) and symbol.name == entry.name }
    prove every symbol in firmware.symbols {
      if symbol.name == entry.name { namesakes.has(symbol) }
    }

    one = match entry.source {
      :new(size) => locate_new(entry, size, namesakes, note.regions)
      :symbol(address) => {
        symbol = pick_symbol(entry, address, namesakes)
        check_movable(entry, symbol, firmware)
        locate_symbol(entry, symbol, note.regions)
      }
    }

    prove is_match(firmware, note, entry, one)
    if not seen.add(identity_of(one)) { fail entry.mistake("{entry.name} is described twice") }

    located.push(one)
  }

  located
}

fn locate_new(entry: Entry, size: BufferSize, namesakes: [Symbol], regions: [Region]) -> Located {
  if not namesakes.is_empty() {
    fail entry.mistake("{entry.name} is already in the ELF file")
  }

  if entry.region is none and regions.size > 1 {
    fail entry.mistake("say which region {entry.name} goes in")
  }

  Located { buffer: entry.buffer(size, none), region: entry.region else regions[0], symbol: none }
}

fn pick_symbol(entry: Entry, address: u64?, namesakes: [Symbol]) -> Symbol {
  claim if succeeds {
    namesakes.has(result) and every other in namesakes {
      (address is none or address == other.address) == (other == result)
    }
  }

  matches = namesakes.filter(symbol => address is none or address == symbol.address)
  if matches.size > 1 {
    labels = matches.map(symbol => "{symbol.name}@{address_text(symbol.address)}").join(", ")
    fail entry.mistake("{entry.name} names several symbols: {labels}")
  }

  place = if address is some(wanted) { " at {address_text(wanted)}" } else { "" }
  matches.first() else fail entry.mistake("the ELF file has no variable named {entry.name}{place}")
}

fn check_movable(entry: Entry, symbol: Symbol, firmware: Firmware) {
  claim if succeeds { is_movable(firmware, symbol) }

  if symbol.is_function { fail entry.mistake("{entry.name} is a function") }

  section = firmware.section_of(symbol)
    else fail entry.mistake("{entry.name} is in no section, so it can't be moved")

  if not section.is_writable {
    fail entry.mistake("{entry.name} is in {section.name}, which isn't writable")
  }

  if not section.span().contains(symbol.span()) {
    fail entry.mistake("{entry.name} isn't inside its section, {section.name}")
  }
}

fn locate_symbol(entry: Entry, symbol: Symbol, regions: [Region]) -> Located {
  size =
    BufferSize.of(symbol.size) else fail entry.mistake("{entry.name} has no size in the ELF file")
  home = regions.first_where(region => region.span.contains(symbol.span()))
  region = entry.region
    else home
    else fail entry.mistake(
      "{entry.name} is at {symbol.span().range_text()}, which no one region holds"
    )

  Located { buffer: entry.buffer(size, symbol.address), region, symbol }
}
