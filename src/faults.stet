// Judges a firmware's addresses as they are, for --check.
import ./elf { Firmware, Symbol }
import ./figures
import ./matching { Located }
import ./note { Note, Reservation }
import ./problem { Alignment, Region }
import ./spans { Span }
import ./survey { Survey }
import ./relink { linked_block }

pub type Fault =
  | misaligned(buffer: Text, alignment: Alignment)
  | outside(buffer: Text, region: Text)
  | on_fixed(buffer: Text, from: i128)
  | buffer_clash(buffer: Text, earlier: Text, mode: Text)
  | on_reservation(symbol: Text, reservation: Text)
  | block_on_reservation(region: Text, reservation: Text)
  | undescribed_clash(variable: Text, earlier: Text)

// No buffer has a fault, nothing else is on a reservation, and no two undescribed variables clash.
pub spec fn is_safe(survey: Survey) -> Bool {
  are_buffers_safe(survey, survey.located.size)
    and every reservation in survey.note.reservations { is_left_alone(reservation.span, survey) }
    and are_undescribed_apart(survey)
}

spec fn is_left_alone(span: Span, survey: Survey) -> Bool {
  survey.has_only_buffers_in(span)
    and has_no_block_in(survey, span)
    and every variable in survey.firmware.thread_locals { not variable.span().overlaps(span) }
}

// Startup code zeroes every byte of a block, whether or not a buffer has it.
spec fn has_no_block_in(survey: Survey, span: Span) -> Bool {
  every region in survey.note.regions {
    if linked_block(survey.firmware, region) is some(block) {
      every address: i128 { not (block.has(address) and span.has(address)) }
    }
  }
}

// Two names for a byte of one section are aliases, and do no harm.
spec fn are_undescribed_apart(survey: Survey) -> Bool {
  every a in survey.firmware.symbols {
    every b in survey.firmware.symbols {
      if is_undescribed_variable(survey, a) and is_undescribed_variable(survey, b) {
        a.section == b.section or not a.span().overlaps(b.span())
      }
    }
  }
}

// Whether it's in a region and in a writable section, and is neither a buffer nor a function.
spec fn is_undescribed_variable(survey: Survey, symbol: Symbol) -> Bool {
  not symbol.is_function
    and (every one in survey.located { one.symbol != symbol })
    and (any region in survey.note.regions { region.span.overlaps(symbol.span()) })
    and any section in survey.firmware.sections {
      symbol.section == section.index and section.is_writable
    }
}

spec fn are_buffers_safe(survey: Survey, count: Int) -> Bool {
  every i, one in survey.located {
    if i < count {
      sits_well(one, survey)
        and every j in 0..i { are_apart(one, survey.located[j], survey.note.modes) }
    }
  }
}

spec fn sits_well(one: Located, survey: Survey) -> Bool {
  one.symbol is some(symbol)
    and symbol.address % one.buffer.alignment == 0
    and one.region.span.start <= symbol.address
    and symbol.address + symbol.size <= one.region.span.end
    and every address: i128 { not (has(one, address) and survey.is_fixed(address)) }
}

spec fn are_apart(a: Located, b: Located, modes: [Text]) -> Bool {
  (every address: i128 { not (has(a, address) and has(b, address)) }) or every mode in modes {
    not (a.buffer.is_live_in(mode) and b.buffer.is_live_in(mode))
  }
}

spec fn has(one: Located, address: i128) -> Bool {
  one.symbol is some(symbol) and symbol.address <= address < symbol.address + symbol.size
}

// Matches the note to a firmware that has its new buffers by now.
pub fn survey_as_built(firmware: Firmware, note: Note) -> Survey {
  claim if succeeds {
    result.firmware == firmware and result.note == note.as_built()
  }

  claim if succeeds {
    every at, entry in note.entries {
      result.located[at].symbol is some(symbol)
        and symbol.name == entry.name
        and if entry.source is :new(size) { symbol.size == size }
    }
  }

  survey = Survey(firmware, note.as_built())
  for at, entry in note.entries {
    size = survey.located[at].buffer.size
    if entry.source is :new(wanted) and size != wanted {
      sizes = "{figures.bytes(size)} in the ELF file, not {figures.count(wanted)}"
      fail entry.mistake("{entry.name} has {sizes}")
    }
  }

  survey
}

// Lists the faults in the order that they're printed.
pub fn all(survey: Survey) -> List<Fault> {
  claim result.is_empty() == is_safe(survey)

  var faults = List<Fault>()
  for at, one in survey.located {
    invariant faults.is_empty() == are_buffers_safe(survey, at)

    faults.append(faults_of(one, survey))
    faults.append(
      survey.located[..at].filter_map(earlier => buffer_clash(one, earlier, survey.note.modes))
    )
  }

  faults
    + survey.note.reservations.flat_map(reservation => trespassers(reservation, survey))
    + undescribed_clashes(survey)
}

fn span_of(one: Located) -> Span {
  (one.symbol else panic("a survey as built has no new buffers")).span()
}

fn faults_of(one: Located, survey: Survey) -> List<Fault> {
  claim result.is_empty() == sits_well(one, survey)

  (buffer, span) = (one.buffer, span_of(one))
  var faults = List<Fault>()
  if span.start % buffer.alignment != 0 { faults.push(:misaligned(buffer.name, buffer.alignment)) }
  if not one.region.span.contains(span) { faults.push(:outside(buffer.name, one.region.name)) }
  if survey.first_fixed_in(span) is some(from) { faults.push(:on_fixed(buffer.name, from)) }
  faults
}

fn buffer_clash(one: Located, earlier: Located, modes: [Text]) -> Fault? {
  claim (result is none) == are_apart(one, earlier, modes)

  if not span_of(one).overlaps(span_of(earlier)) { return none }
  mode =
    try modes.first_where(mode => one.buffer.is_live_in(mode) and earlier.buffer.is_live_in(mode))
  Fault.buffer_clash(one.buffer.name, earlier.buffer.name, mode)
}

fn trespassers(reservation: Reservation, survey: Survey) -> List<Fault> {
  claim result.is_empty() == is_left_alone(reservation.span, survey)

  thread_locals = survey.firmware.thread_locals.filter(one => one.span().overlaps(reservation.span))
  symbols = in_order(survey.undescribed_in(reservation.span) + thread_locals)
  regions = regions_with_blocks_in(survey, reservation.span)
  symbols.map(symbol => Fault.on_reservation(symbol.name, reservation.name))
    + regions.map(region => Fault.block_on_reservation(region.name, reservation.name))
}

fn regions_with_blocks_in(survey: Survey, span: Span) -> List<Region> {
  claim result.is_empty() == has_no_block_in(survey, span)

  survey.note.regions.filter(region => {
    linked_block(survey.firmware, region) is some(block) and block.overlaps(span)
  })
}

fn in_order(symbols: [Symbol]) -> List<Symbol> {
  symbols.sorted_by(symbol => (symbol.address, symbol.name[..]))
}

fn undescribed_clashes(survey: Survey) -> List<Fault> {
  claim result.is_empty() == are_undescribed_apart(survey)

  clashes_going_up(in_order(undescribed_variables(survey)))
}

fn undescribed_variables(survey: Survey) -> List<Symbol> {
  claim every symbol in result { survey.firmware.symbols.has(symbol) }
  claim every symbol in survey.firmware.symbols {
    result.has(symbol) == is_undescribed_variable(survey, symbol)
  }

  writable = Set.of(survey.firmware.sections.filter(one => one.is_writable).map(one => one.index))
  survey.undescribed.filter(symbol => {
    not symbol.is_function
      and symbol.section is some(index)
      and writable.has(index)
      and survey.note.regions.any(region => region.span.overlaps(symbol.span()))
  })
}

// Goes up through memory, and compares each variable with just the earlier ones that reach it.
fn clashes_going_up(variables: [Symbol]) -> List<Fault> {
  proved require every i, one in variables {
    every j in 0..i { variables[j].address <= one.address }
  }

  claim result.is_empty() == has_no_undescribed_clash(variables, variables.size)

  var faults = List<Fault>(), reaching = List<Symbol>()
  for at, one in variables {
    invariant faults.is_empty() == has_no_undescribed_clash(variables, at)
    invariant every earlier in reaching { variables[..at].has(earlier) }
    invariant every j in 0..at {
      reaching.has(variables[j]) or variables[j].span().end <= variables[at - 1].address
    }

    reaching.retain(earlier => earlier.span().end > one.address)
    if reaching.first_where(earlier => is_undescribed_clash(one, earlier)) is some(first) {
      faults.push(:undescribed_clash(one.name, first.name))
    }

    reaching.push(one)
  }

  faults
}

fn is_undescribed_clash(a: Symbol, b: Symbol) -> Bool {
  a.section != b.section and a.span().overlaps(b.span())
}

spec fn has_no_undescribed_clash(variables: [Symbol], count: Int) -> Bool {
  every i, one in variables {
    if i < count {
      every j in 0..i { not is_undescribed_clash(one, variables[j]) }
    }
  }
}

// The harm that a firmware called safe must never do: in any mode, a byte that a live buffer uses
// belongs to no reservation, no undescribed symbol and no other live buffer.
pub proof fn a_byte_has_one_owner(survey: Survey, mode: Text, address: i128, i: Size, j: Size) {
  require is_safe(survey), survey.note.modes.has(mode)
  require i < survey.located.size, j < survey.located.size
  require survey.located[i].buffer.is_live_in(mode), has(survey.located[i], address)
  claim every reservation in survey.note.reservations { not reservation.span.has(address) }
  claim every symbol in survey.firmware.symbols {
    if symbol.span().has(address) {
      any one in survey.located { one.symbol == symbol }
    }
  }

  claim if survey.located[j].buffer.is_live_in(mode) and has(survey.located[j], address) { i == j }

  prove not survey.is_fixed(address)
}

// Nor may variables of two writable sections have one byte of a region, unless both are buffers.
pub proof fn only_buffers_share(survey: Survey, address: i128, a: Symbol, b: Symbol) {
  require is_safe(survey), any region in survey.note.regions { region.span.has(address) }
  require writes_to(survey.firmware, a, address), writes_to(survey.firmware, b, address)
  require a.section != b.section
  claim any one in survey.located { one.symbol == a }

  prove any region in survey.note.regions {
    region.span.overlaps(a.span()) and region.span.overlaps(b.span())
  }

  prove if every one in survey.located { one.symbol != a } {
    survey.is_fixed(address) and is_undescribed_variable(survey, a)
  }
}

spec fn writes_to(firmware: Firmware, symbol: Symbol, address: i128) -> Bool {
  firmware.symbols.has(symbol)
    and symbol.span().has(address)
    and not symbol.is_function
    and any section in firmware.sections { section.index == symbol.section and section.is_writable }
}
