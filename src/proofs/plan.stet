// The counting steps behind plan.stet's claims. Each adds one byte or one buffer at a time.
part of plan

// Counts the bytes below `end` that are fixed, or used in this mode by the first `count` buffers.
spec fn count_in_use(plan: Plan, mode: Text, count: Int, end: Int) -> Int {
  range_list(plan.problem.region.span.start, end).count(at => is_in_use(plan, mode, count, at))
}

spec fn is_in_use(plan: Plan, mode: Text, count: Int, address: Int) -> Bool {
  covers(plan.problem.fixed, address) or any i, buffer in plan.problem.buffers {
    i < count and plan.puts(i, address) and buffer.is_live_in(mode)
  }
}

proof fn count_each_buffer(plan: Plan, mode: Text, count: Int) {
  require 0 <= count <= plan.starts.size

  spec region = plan.problem.region.span
  claim count_in_use(plan, mode, count, region.end)
    == spans.count_covered(plan.problem.fixed, region.start, region.end)
      + plan.problem.buffers[..count].sum(buffer => if buffer.is_live_in(mode) {
        buffer.size
      } else {
        0
      })

  if count > 0 {
    count_each_buffer(plan, mode, count - 1)
    count_each_byte(plan, mode, count - 1, region.end)
  }
}

proof fn count_each_byte(plan: Plan, mode: Text, index: Int, end: Int) {
  require 0 <= index < plan.starts.size

  spec buffer = plan.problem.buffers[index]
  spec added = if buffer.is_live_in(mode) {
    max(0, min(end - plan.starts[index], buffer.size))
  } else {
    0
  }

  claim count_in_use(plan, mode, index + 1, end) == count_in_use(plan, mode, index, end) + added

  decreases end - plan.problem.region.span.start

  if end > plan.problem.region.span.start { count_each_byte(plan, mode, index, end - 1) }
}

proof fn count_both(plan: Plan, taken: [Span], end: Int) {
  spec start = plan.problem.region.span.start

  require every address in start..end {
    covers(taken, address) == (covers(plan.problem.fixed, address) or plan.is_occupied(address))
  }

  claim spans.count_covered(taken, start, end)
    == spans.count_covered(plan.problem.fixed, start, end)
      + range_list(start, end).count(address => plan.is_occupied(address))

  decreases end - start

  if end > start { count_both(plan, taken, end - 1) }
}
