// Gathers each region's buffers into one block, whose address the linker picks, for --script.
import ./plan { Plan }
import ./problem { Alignment, Buffer, Problem, Region }
import ./search
import ./spans { Span, covers }
import ./survey { Survey }
import ./relink { linked_block }

// What a region's block would take. The problem's fixed bytes only count here, since they may move.
pub data Estimate { problem: Problem, size: i128, alignment: Alignment }

// A block that fits. Its plan counts addresses from the start of the block.
pub data Block { estimate: Estimate, plan: Plan }

pub type Verdict = fits(List<Block>) | no_fit(List<Estimate>)

pub fn Estimate.spare(self) -> i128 { @problem.region.span.size() - @problem.fixed_size() - @size }

// The plan has the region's buffers, and lies in a block that's no larger than the room for it.
spec fn is_sound(block: Block) -> Bool {
  (estimate, inside) = (block.estimate, block.plan.problem)
  inside.buffers == estimate.problem.buffers
    and inside.region.span.start == 0
    and inside.region.span.end == estimate.size
    and is_largest(estimate.alignment, inside.buffers)
    and estimate.size <= room_in(estimate.problem)
}

spec fn is_largest(alignment: Alignment, buffers: [Buffer]) -> Bool {
  (any buffer in buffers { buffer.alignment == alignment })
    and every buffer in buffers { buffer.alignment <= alignment }
}

spec fn room_in(problem: Problem) -> Int {
  span = problem.region.span
  span.end - span.start - spans.count_covered(problem.fixed, span.start, span.end)
}

// The problem has just its region's buffers, and of the fixed bytes it leaves out only unclaimed
// ones.
spec fn is_problem_of(survey: Survey, problem: Problem) -> Bool {
  survey.note.regions.has(problem.region)
    and (every one in survey.located {
      problem.buffers.has(one.buffer) == (one.region == problem.region)
    })
    and every address: i128 {
      if problem.region.span.has(address) {
        covers(problem.fixed, address)
          == (survey.is_fixed(address) and not is_old_hole(survey, problem.region, address))
      }
    }
}

spec fn is_old_hole(survey: Survey, region: Region, address: i128) -> Bool {
  linked_block(survey.firmware, region) is some(block)
    and block.has(address)
    and survey.is_fixed_unclaimed(region, address)
}

// Returns the unclaimed bytes in the block of an earlier link, which would otherwise be fixed.
pub fn old_holes(survey: Survey, region: Region) -> List<Span> {
  claim every address: i128 {
    covers(result, address) == is_old_hole(survey, region, address)
  }

  block = linked_block(survey.firmware, region) else return []
  spans.uncovered(block, spans.uncovered(block, survey.fixed_unclaimed_in(region)))
}

pub fn gather(survey: Survey) -> Verdict {
  claim if result is :fits(blocks) {
    (every block in blocks {
      is_sound(block) and is_problem_of(survey, block.estimate.problem)
    })
      and every one in survey.located {
        any block in blocks { block.estimate.problem.region == one.region }
      }
  }

  claim if result is :no_fit(misses) {
    misses.size > 0 and every miss in misses {
      is_problem_of(survey, miss.problem) and miss.size > room_in(miss.problem)
    }
  }

  problems = survey.problems().map(problem => without_old_holes(problem, survey))
  prove every p, problem in problems {
    problem.region == survey.note.regions[p] and is_problem_of(survey, problem)
  }

  prove every one in survey.located { survey.note.regions.has(one.region) }
  prove every one in survey.located {
    any problem in problems {
      problem.region == one.region and problem.buffers.has(one.buffer)
    }
  }

  gather_regions(problems)
}

fn without_old_holes(problem: Problem, survey: Survey) -> Problem {
  claim result.region == problem.region
  claim if survey.note.regions.has(problem.region)
      and survey.is_problem_in(problem.region, problem, none) {
    is_problem_of(survey, result)
  }

  free = problem.free_spans() + old_holes(survey, problem.region)
  Problem { ..problem, fixed: spans.uncovered(problem.region.span, free) }
}

fn gather_regions(problems: [Problem]) -> Verdict {
  claim if result is :fits(blocks) {
    (every block in blocks { is_sound(block) and problems.has(block.estimate.problem) })
      and every problem in problems {
        problem.buffers.is_empty() or any block in blocks { block.estimate.problem == problem }
      }
  }

  claim if result is :no_fit(misses) {
    misses.size > 0 and every miss in misses {
      problems.has(miss.problem) and miss.size > room_in(miss.problem)
    }
  }

  var blocks = List<Block>(), misses = List<Estimate>()
  for problem in problems {
    alignment = problem.buffers.map(buffer => buffer.alignment).max() else continue
    offsets = search.tightest_offsets(problem)
    estimate = Estimate { problem, size: end_of(problem.buffers, offsets), alignment }
    if estimate.spare() < 0 {
      misses.push(estimate)
    } else {
      blocks.push(checked(estimate, offsets))
    }
  }

  if misses.is_empty() { :fits(blocks) } else { :no_fit(misses) }
}

fn end_of(buffers: [Buffer], offsets: [i128]) -> i128 {
  var end: i128 = 0
  for index, buffer in buffers { end = max(end, offsets[index] + buffer.size) }
  end
}

fn checked(estimate: Estimate, offsets: [i128]) -> Block {
  region = Region {
    name: estimate.problem.region.name,
    span: Span { start: 0, end: estimate.size },
  }

  inside = Problem { ..estimate.problem, region, fixed: [] }
  plan = Plan.checked(inside, offsets.map(offset => u64(offset)))
    else panic("the search proposed an unsafe block")
  Block { estimate, plan }
}

// How many fewer bytes the blocks take than their buffers would, end to end.
pub fn bytes_saved(blocks: [Block]) -> i128 {
  unshared = blocks.sum(block => block.estimate.problem.buffers.sum(buffer => i128(buffer.size)))
  max(unshared - blocks.sum(block => block.estimate.size), 0)
}

// Wherever the linker starts a block, so long as that's aligned, each buffer in it is aligned.
pub proof fn each_buffer_is_aligned(block: Block, start: u64, index: Size) {
  require is_sound(block), start % block.estimate.alignment == 0, index < block.plan.starts.size
  claim (start + block.plan.starts[index]) % block.plan.problem.buffers[index].alignment == 0
}

// In any mode, a live buffer's byte is inside the block, and belongs to no other live buffer.
pub proof fn a_byte_has_one_owner(block: Block, mode: Text, offset: i128, i: Size, j: Size) {
  spec buffers = block.estimate.problem.buffers

  require is_sound(block), i < buffers.size, j < buffers.size
  require buffers[i].is_live_in(mode), block.plan.puts(i, offset)

  claim 0 <= offset < block.estimate.size
  claim if buffers[j].is_live_in(mode) and block.plan.puts(j, offset) { i == j }
}
