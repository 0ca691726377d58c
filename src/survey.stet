// Checks the note against the firmware, and works out what has to be planned in each region.
import ./elf { Firmware, Symbol }
import ./fixed_bytes
import ./matching { Located, symbols_of }
import ./note { Note }
import ./problem { Problem, Region }
import ./spans { Span, covers }

pub type Survey {
  pub readonly firmware: Firmware,
  pub readonly note: Note,
  pub readonly located: List<Located>,
  fixed: List<Span>,
}
  claim matching.are_matched(@firmware, @note, @note.entries, @located)
  claim matching.are_distinct(@located)
  claim matching.are_addressable(@firmware, @note.regions)
  claim every address: i128 {
    covers(@fixed, address) == fixed_bytes.is_fixed(@firmware, @note, symbols_of(@located), address)
  }

pub fn Survey.new(firmware: Firmware, note: Note) -> Survey {
  claim if succeeds { result.firmware == firmware and result.note == note }
  claim if succeeds {
    firmware.is_linked and matching.is_in_bounds(firmware, note.regions)
  }

  claim if succeeds {
    every padding in note.paddings {
      matching.may_be_padding(firmware, symbols_of(result.located), padding.span)
    }
  }

  located = matching.match_note(firmware, note)
  described = symbols_of(located)
  Survey { firmware, note, located, fixed: fixed_bytes.fixed_spans(firmware, note, described) }
}

pub spec fn Survey.is_fixed(self, address: i128) -> Bool {
  fixed_bytes.is_fixed(@firmware, @note, symbols_of(@located), address)
}

pub spec fn Survey.is_fixed_unclaimed(self, region: Region, address: i128) -> Bool {
  fixed_bytes.is_fixed_unclaimed(@firmware, @note, region, address)
}

// Returns the one region that --only names, or else all of them, in the note's order.
pub fn Survey.planned_regions(self, only: Region?) -> List<Region> {
  if only is some(region) { [region] } else { @note.regions }
}

// Whether the byte belongs to a buffer that --only leaves where it is.
pub spec fn Survey.is_waiting(self, only: Region?, address: i128) -> Bool {
  only is some(region) and any one in @located {
    one.region != region and one.symbol is some(symbol) and symbol.span().has(address)
  }
}

// Returns the symbols of the buffers that --only leaves where they are.
fn Survey.waiting_symbols(self, only: Region?) -> List<Symbol> {
  region = only else return []
  symbols_of(@located.filter(one => one.region != region))
}

// Returns what has to be planned in each of the planned regions.
pub fn Survey.problems(self, only: Region? = none) -> List<Problem> {
  claim result.size == @planned_regions(only).size
  claim every i, problem in result { @is_problem_in(@planned_regions(only)[i], problem, only) }

  @planned_regions(only).map(region => @problem_in(region, only))
}

pub spec fn Survey.is_problem_in(self, region: Region, problem: Problem, only: Region?) -> Bool {
  problem.region == region
    and problem.modes == @note.modes
    and (every one in @located { problem.buffers.has(one.buffer) == (one.region == region) })
    and (every buffer in problem.buffers {
      any one in @located { one.buffer == buffer }
    })
    and (every i, buffer in problem.buffers {
      every j in 0..i { problem.buffers[j] != buffer }
    })
    and every address: i128 {
      covers(problem.fixed, address) == (@is_fixed(address) or @is_waiting(only, address))
    }
}

fn Survey.problem_in(self, region: Region, only: Region? = none) -> Problem {
  claim @is_problem_in(region, result, only)

  buffers = @located.filter(one => one.region == region).map(one => one.buffer)
  Problem { region, modes: @note.modes, fixed: @fixed + @waiting_spans(only), buffers }
}

fn Survey.waiting_spans(self, only: Region?) -> List<Span> {
  claim every address: i128 { covers(result, address) == @is_waiting(only, address) }

  @waiting_symbols(only).map(symbol => symbol.span())
}

// Returns the symbols that no plan moves: the undescribed ones, and any that wait for --only.
pub fn Survey.unmoved_symbols(self, only: Region?) -> List<Symbol> {
  moved = Set.of(symbols_of(@located)).difference(Set.of(@waiting_symbols(only)))
  @firmware.symbols.filter(symbol => not moved.has(symbol))
}

pub fn Survey.undescribed_symbols(self) -> List<Symbol> { @unmoved_symbols(none) }

// Whether it's in a region and in a writable section, and is neither a buffer nor a function.
pub spec fn Survey.is_undescribed_variable(self, symbol: Symbol) -> Bool {
  not symbol.is_function
    and (every one in @located { one.symbol != symbol })
    and (any region in @note.regions { region.span.overlaps(symbol.span()) })
    and any section in @firmware.sections {
      symbol.section == section.index and section.is_writable
    }
}

pub fn Survey.undescribed_variables(self) -> List<Symbol> {
  claim every symbol in result { @firmware.symbols.has(symbol) }
  claim every symbol in @firmware.symbols { result.has(symbol) == @is_undescribed_variable(symbol) }

  writable = Set.of(@firmware.sections.filter(one => one.is_writable).map(one => one.index))
  @undescribed_symbols().filter(symbol => {
    not symbol.is_function
      and symbol.section is some(index)
      and writable.has(index)
      and @note.regions.any(region => region.span.overlaps(symbol.span()))
  })
}

pub spec fn Survey.has_only_buffers_in(self, span: Span) -> Bool {
  every symbol in @firmware.symbols {
    if symbol.span().overlaps(span) {
      any one in @located { one.symbol == symbol }
    }
  }
}

// Returns the undescribed symbols that have a byte in the span.
pub fn Survey.undescribed_in(self, span: Span) -> List<Symbol> {
  claim result.is_empty() == @has_only_buffers_in(span)

  @firmware.symbols.filter(symbol => {
    symbol.span().overlaps(span) and not @located.any(one => one.symbol == symbol)
  })
}

// Returns the span's lowest fixed byte.
pub fn Survey.first_fixed_in(self, span: Span) -> i128? {
  claim if result is some(first) { span.has(first) and @is_fixed(first) }
  claim every address: i128 {
    if span.has(address) and @is_fixed(address) { result is some(first) and first <= address }
  }

  @fixed.filter(fixed => fixed.overlaps(span)).map(fixed => max(fixed.start, span.start)).min()
}

// Returns the runs of the region's unclaimed bytes, unless the note calls it free.
pub fn Survey.fixed_unclaimed_in(self, region: Region) -> List<Span> {
  claim every address: i128 {
    covers(result, address) == @is_fixed_unclaimed(region, address)
  }

  fixed_bytes.fixed_unclaimed_spans(@firmware, @note, region)
}
