// Gathers each region's buffers into one block, whose address the linker picks, for --script.
import ./elf { Firmware }
import ./plan { Plan }
import ./problem { Alignment, Buffer, Problem, Region }
import ./search
import ./spans { Span }
import ./survey { Survey }

// What a region's block would take. The problem's fixed bytes only count here, since they may move.
pub data Estimate { problem: Problem, size: i128, alignment: Alignment }

// A block that fits. Its plan counts addresses from the start of the block.
pub data Block { estimate: Estimate, plan: Plan }

pub type Verdict = fits(List<Block>) | no_fit(List<Estimate>)

pub fn Estimate.spare(self) -> i128 { @problem.region.span.size() - @problem.fixed_size() - @size }

// These two symbols mark a region's block in the linked firmware.
pub fn start_symbol(region: Region) -> Text { "__overlay_{region.name}_start" }
pub fn end_symbol(region: Region) -> Text { "__overlay_{region.name}_end" }

// Returns the unclaimed bytes in the block of an earlier link, which would otherwise be fixed.
pub fn old_holes(found: Survey, region: Region) -> List<Span> {
  block = old_block(found.firmware, region) else return []
  spans.uncovered(block, spans.uncovered(block, found.fixed_unclaimed_in(region)))
}

fn old_block(firmware: Firmware, region: Region) -> Span? {
  start = try address_of(firmware, start_symbol(region))
  end = try address_of(firmware, end_symbol(region))
  if start <= end { Span { start, end } } else { none }
}

fn address_of(firmware: Firmware, name: Str) -> u64? {
  [symbol] = firmware.symbols.filter(one => one.name == name) else return none
  symbol.address
}

pub fn gather(found: Survey) -> Verdict {
  gather_regions(found.problems().map(problem => without_old_holes(problem, found)))
}

fn without_old_holes(problem: Problem, found: Survey) -> Problem {
  free = problem.free_spans() + old_holes(found, problem.region)
  Problem { ..problem, fixed: spans.uncovered(problem.region.span, free) }
}

fn gather_regions(problems: [Problem]) -> Verdict {
  var blocks = List<Block>(), misses = List<Estimate>()
  for problem in problems {
    alignment = problem.buffers.map(buffer => buffer.alignment).max() else continue
    offsets = search.tightest_offsets(problem)
    estimate = Estimate { problem, size: end_of(problem.buffers, offsets), alignment }
    if estimate.spare() < 0 {
      misses.push(estimate)
    } else {
      blocks.push(checked(estimate, offsets))
    }
  }

  if misses.is_empty() { :fits(blocks) } else { :no_fit(misses) }
}

fn end_of(buffers: [Buffer], offsets: [i128]) -> i128 {
  var end: i128 = 0
  for index, buffer in buffers { end = max(end, offsets[index] + buffer.size) }
  end
}

fn checked(estimate: Estimate, offsets: [i128]) -> Block {
  region = Region {
    name: estimate.problem.region.name,
    span: Span { start: 0, end: estimate.size },
  }

  inside = Problem { ..estimate.problem, region, fixed: [] }
  plan = Plan.checked(inside, offsets.map(offset => u64(offset)))
    else panic("the search proposed an unsafe block")
  Block { estimate, plan }
}

// How many fewer bytes the blocks take than their buffers would, end to end.
pub fn bytes_saved(blocks: [Block]) -> i128 {
  unshared = blocks.sum(block => block.estimate.problem.buffers.sum(buffer => i128(buffer.size)))
  max(unshared - blocks.sum(block => block.estimate.size), 0)
}
