// What has to be planned in each region. `only` is the region of --only, or none to plan them all.
// With it, a buffer that goes in another region is waiting: it stays where it is, and counts as
// fixed.
part of survey

// Returns the one region that --only names, or else all of them, in the note's order.
pub fn Survey.planned_regions(self, only: Region?) -> List<Region> {
  if only is some(region) { [region] } else { @note.regions }
}

// Whether the byte belongs to a buffer that --only leaves where it is.
pub spec fn Survey.is_waiting(self, only: Region?, address: i128) -> Bool {
  only is some(region) and any one in @located {
    one.region != region and one.symbol is some(symbol) and symbol.span().has(address)
  }
}

pub spec fn Survey.is_problem_in(self, region: Region, problem: Problem, only: Region?) -> Bool {
  problem.region == region
    and problem.modes == @note.modes
    and (every one in @located { problem.buffers.has(one.buffer) == (one.region == region) })
    and (every buffer in problem.buffers {
      any one in @located { one.buffer == buffer }
    })
    and (every i, buffer in problem.buffers {
      every j in 0..i { problem.buffers[j] != buffer }
    })
    and every address: i128 {
      covers(problem.fixed, address) == (@is_fixed(address) or @is_waiting(only, address))
    }
}

// Returns what has to be planned in each of the planned regions.
pub fn Survey.problems(self, only: Region? = none) -> List<Problem> {
  claim result.size == @planned_regions(only).size
  claim every i, problem in result { @is_problem_in(@planned_regions(only)[i], problem, only) }

  @planned_regions(only).map(region => @problem_in(region, only))
}

fn Survey.problem_in(self, region: Region, only: Region?) -> Problem {
  claim @is_problem_in(region, result, only)

  buffers = @located.filter(one => one.region == region).map(one => one.buffer)
  Problem { region, modes: @note.modes, fixed: @fixed + @waiting_spans(only), buffers }
}

fn Survey.waiting_spans(self, only: Region?) -> List<Span> {
  claim every address: i128 { covers(result, address) == @is_waiting(only, address) }

  region = only else return []
  symbols_of(@located.filter(one => one.region != region)).map(symbol => symbol.span())
}

// Returns the symbols that no plan moves: the undescribed ones, and any that wait for --only.
pub fn Survey.unmoved_symbols(self, only: Region?) -> List<Symbol> {
  region = only else return @undescribed
  @firmware.symbols_except(symbols_of(@located.filter(one => one.region == region)))
}
