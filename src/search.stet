// Looks for an order in which first-fit coloring gives a good plan. If a fit exists then some order
// finds one, since first-fit moves no buffer up when it takes them in the order of that fit.
import random
import ./coloring { Coloring, Gaps }
import ./conflicts { Conflicts }
import ./plan { Plan }
import ./problem { Buffer, Problem }
import ./spans { Span }

// Up to this many buffers, every order is tried.
const max_exhaustive_buffers = 8

// With more, the effort is counted in steps and not in time, so that every run gives the same plan.
const max_rounds = 30_000
const max_steps = 400_000_000

// `over` is how many bytes the best plan runs past the end of the largest free span.
type Outcome = fits(Plan) | over(i128)

pub data Miss { problem: Problem, over: i128 } where over > 0
pub type Verdict = fits(List<Plan>) | no_fit(List<Miss>)

// If one region has no fit then no plan is given, because another region's plan may use the bytes
// of a buffer that was to move there.
pub fn plan_regions(problems: [Problem]) -> Verdict {
  claim if result is :fits(plans) {
    plans.size == problems.size and every i, plan in plans { plan.problem == problems[i] }
  }

  // The misses are exactly the regions where the search found no fit, each with its own figure.
  claim if result is :no_fit(misses) {
    misses.size > 0
      and misses.map(miss => miss.problem) == problems.filter(one => best_plan(one) is :over(_))
      and every miss in misses { best_plan(miss.problem) is :over(over) and over == miss.over }
  }

  var plans = List<Plan>(), misses = List<Miss>()
  for problem in problems {
    match best_plan(problem) {
      :fits(plan) => plans.push(plan)
      :over(over) => misses.push(Miss { problem, over })
    }
  }

  if misses.is_empty() { :fits(plans) } else { :no_fit(misses) }
}

// Whether a miss shows that there's no fit.
pub fn tries_every_order(problem: Problem) -> Bool {
  problem.buffers.size <= max_exhaustive_buffers
}

fn best_plan(problem: Problem) -> Outcome {
  claim if result is :fits(plan) { plan.problem == problem }
  claim if result is :over(bytes) { bytes > 0 }

  // Filling the largest gap first gathers the buffers where they can share the most. If that fails,
  // it goes last and takes the overflow, which then says how much longer it has to be.
  gaps = usable_gaps(problem)
  var best = search(problem, gaps, present_order(problem.buffers, gaps))
  if best.over > 0 and gaps.size > 1 {
    reversed = gaps.reversed()
    best = search(problem, reversed, present_order(problem.buffers, reversed))
  }

  if best.over > 0 { return :over(best.over) }

  starts = best.starts.map(start => u64(start))
  :fits(Plan.checked(problem, starts) else panic("the search proposed an unsafe plan"))
}

// Packs the buffers upward from 0, ending as low as it can. With a gap of no bytes, all that they
// take is overflow, which is what the search cuts first.
pub fn tightest_offsets(problem: Problem) -> List<i128> {
  search(problem, [Span.at(0, 0)], present_order(problem.buffers, [problem.region.span])).starts
}

// Returns the largest free span, and then the others that are long enough for some buffer.
fn usable_gaps(problem: Problem) -> Gaps {
  free = problem.free_spans().sorted_by(span => -span.size())
  largest = free.first() else return [Span.at(problem.region.span.end, 0)]
  smallest = problem.buffers.map(buffer => buffer.size).min() else return [largest]
  [largest] + free[1..].filter(span => span.size() >= smallest)
}

type Search {
  buffers: [Buffer],
  gaps: read Gaps,
  graph: Conflicts,
  ideal: (i128, i128),  // No coloring has a lower cost than this.
  order: List<Size>,    // This is the order that gave `best`.
  best: Coloring,
}

fn cost(colors: Coloring) -> (i128, i128) { (colors.over, colors.used) }

fn search(problem: Problem, gaps: Gaps, take order: List<Size>) -> Coloring {
  buffers = problem.buffers
  need = problem.need_in(problem.busiest_mode())
  ideal = (max(need - gaps.sum(gap => gap.size()), 0), need)
  graph = Conflicts(buffers)
  best = coloring.first_fit(buffers, graph, gaps, order)
  var state = Search { buffers, gaps, graph, ideal, order, best }

  if tries_every_order(problem) {
    var permuted = indexes(buffers)
    state.try_every_order(edit permuted, 0)
  } else {
    state.try_hardest_first(problem.modes)
    state.try_small_changes()
  }

  state.best
}

fn indexes(buffers: [Buffer]) -> List<Size> { List.filled_by(buffers.size, index => Size(index)) }

// The order of the firmware as it is, with new buffers last. Starting here means that a layout that
// already works is never reported as not fitting.
fn present_order(buffers: [Buffer], gaps: Gaps) -> List<Size> {
  indexes(buffers).sorted_by(index => {
    start = buffers[index].old_start else return (gaps.size, u64(0))
    (gaps.find_where(gap => gap.has(start)) else gaps.size, start)
  })
}

fn Search.is_done(self) -> Bool { cost(@best) == @ideal }

// A tie replaces the best order too, so that small changes can drift across a plateau.
fn Search.try_order(edit self, order: [Size]) {
  if @is_done() { return }
  colors = coloring.first_fit(@buffers, @graph, @gaps, order)
  if cost(colors) <= cost(@best) { (@best, @order) = (colors, copy order) }
}

// Tries every order that keeps the first `settled` buffers where they are.
fn Search.try_every_order(edit self, edit order: List<Size>, settled: Size) {
  if settled == order.size { return @try_order(order) }
  for next in settled..order.size {
    if @is_done() { return }
    order.swap(settled, next)
    @try_every_order(edit order, settled + 1)
    order.swap(settled, next)
  }
}

// Tries several views of which buffers are the hardest to place.
fn Search.try_hardest_first(edit self, modes: [Text]) {
  buffers = @buffers
  mode_counts = buffers.map(buffer => modes.count(mode => buffer.is_live_in(mode)))
  by_size = indexes(buffers).sorted_by(index => -i128(buffers[index].size))
  by_alignment = by_size.sorted_by(index => -i128(buffers[index].alignment))
  for order in [by_size, by_alignment] {
    @try_order(order)
    @try_order(order.sorted_by(index => -mode_counts[index]))
  }
}

// Moves some buffers to another place in the best order, again and again. Moving one buffer closes
// small holes. Moving all those with the same modes changes which modes lie over which, and that
// seldom pays until the last of them has moved.
fn Search.try_small_changes(edit self) {
  buffers = @buffers
  var rng = random.new(1)
  for round in 0..min(max_rounds, max_steps / (buffers.size * (buffers.size + @gaps.size))) {
    if @is_done() { return }
    chosen = rng.below(buffers.size)
    var moved = List<Size>(), rest = List<Size>()
    for index in @order {
      is_alike = round % 2 == 0 and buffers[index].liveness == buffers[chosen].liveness
      if index == chosen or is_alike { moved.push(index) } else { rest.push(index) }
    }

    at = rng.below(rest.size + 1)
    @try_order(rest[..at] + moved + rest[at..])
  }
}
