// A plan that is safe to use. The search only proposes addresses, and this module decides.
part proofs/plan

import ./problem { Buffer, Problem }
import ./spans { Span, covers }

// `starts` has an address for each of the problem's buffers, in the same order.
pub type Plan { pub readonly problem: Problem, pub readonly starts: List<u64> }
  claim is_safe(@problem, @starts)

spec fn is_safe(problem: Problem, starts: [u64]) -> Bool {
  starts.size == problem.buffers.size and every i, buffer in problem.buffers {
    sits_well(problem, buffer, starts[i])
      and every j in 0..i { are_apart(buffer, starts[i], problem.buffers[j], starts[j]) }
  }
}

spec fn sits_well(problem: Problem, buffer: Buffer, start: u64) -> Bool {
  start % buffer.alignment == 0
    and problem.region.span.start <= start
    and start + buffer.size <= problem.region.span.end
    and every span in problem.fixed { not span.overlaps(Span.at(start, buffer.size)) }
}

spec fn are_apart(a: Buffer, a_start: u64, b: Buffer, b_start: u64) -> Bool {
  a_start + a.size <= b_start or b_start + b.size <= a_start or not a.is_live_with(b)
}

// Returns none if the addresses break any rule.
pub fn Plan.checked(problem: Problem, starts: [u64]) -> Plan? {
  claim (result is not none) == is_safe(problem, starts)
  claim if result is some(plan) { plan.problem == problem and plan.starts == starts }

  if starts.size != problem.buffers.size { return none }
  for i, buffer in problem.buffers {
    span = Span.at(starts[i], buffer.size)
    if starts[i] % buffer.alignment != 0 or not problem.region.span.contains(span) { return none }
    if problem.fixed.any(fixed => fixed.overlaps(span)) { return none }
    for j in 0..i {
      other = problem.buffers[j]
      if span.overlaps(Span.at(starts[j], other.size)) and buffer.is_live_with(other) {
        return none
      }
    }
  }

  Plan { problem, starts: copy starts }
}

pub fn Plan.span_of(self, index: Size) -> Span {
  require index < @starts.size

  Span.at(@starts[index], @problem.buffers[index].size)
}

// Whether the buffer with this index has the byte at `address`.
pub spec fn Plan.puts(self, index: Int, address: Int) -> Bool {
  0 <= index < @starts.size
    and @starts[index] <= address < @starts[index] + @problem.buffers[index].size
}

// The harm that a plan must never do, told from the memory's side: in any mode, a byte that a live
// buffer uses is in the region, and belongs to nothing else.
pub proof fn a_byte_has_one_owner(plan: Plan, mode: Text, address: i128, owner: Size, other: Size) {
  require owner < plan.starts.size, other < plan.starts.size
  require plan.problem.buffers[owner].is_live_in(mode), plan.span_of(owner).has(address)
  claim plan.problem.region.span.has(address) and not covers(plan.problem.fixed, address)
  claim if plan.problem.buffers[other].is_live_in(mode) and plan.span_of(other).has(address) {
    other == owner
  }
}

pub fn Plan.spans(self) -> List<Span> { List.filled_by(@starts.size, index => @span_of(index)) }

spec fn Plan.is_occupied(self, address: Int) -> Bool {
  any i in 0..@starts.size { @puts(i, address) }
}

// Counts the region's bytes one by one, so it's plain that a shared byte counts once.
pub spec fn Plan.count_occupied(self) -> Int {
  range_list(@problem.region.span.start, @problem.region.span.end)
    .count(address => @is_occupied(address))
}

// How many fewer bytes the buffers take than they would with no sharing.
pub fn Plan.bytes_saved(self) -> i128 {
  claim result == @problem.buffers.sum(buffer => buffer.size) - @count_occupied()

  prove every address: i128 { covers(@spans(), address) == @is_occupied(address) }
  @problem.buffers.sum(buffer => i128(buffer.size)) - spans.covered_size(@spans())
}

pub fn Plan.free_spans(self) -> List<Span> {
  spec region = @problem.region.span
  claim result.sum(span => span.size())
    == region.size()
      - spans.count_covered(@problem.fixed, region.start, region.end)
      - @count_occupied()

  taken = @problem.fixed + @spans()
  proof count_both(self, taken, region.end)
  spans.uncovered(@problem.region.span, taken)
}

// The saving is real: that many more bytes are left free than if no buffer shared any.
pub proof fn saved_bytes_are_free(plan: Plan) {
  spec room = plan.problem.region.span.size() - plan.problem.fixed_size()
  spec left_unshared = room - plan.problem.buffers.sum(buffer => buffer.size)
  claim plan.free_spans().sum(span => span.size()) == left_unshared + plan.bytes_saved()
}

// A mode's total is no overestimate. If it's more than the region has, then no plan exists.
pub proof fn no_plan_beats_a_total(plan: Plan, mode: Text) {
  claim plan.problem.fixed_size() + plan.problem.need_in(mode) <= plan.problem.region.span.size()

  count_each_buffer(plan, mode, plan.starts.size)
}
