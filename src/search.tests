import ./samples { Sketch, buffer, buffers_of, can_fit, problem_in }

fn saving(outcome: Outcome) -> i128? {
  :fits(plan) = outcome else return none
  plan.bytes_saved()
}

test "nothing to place always fits" {
  expect saving(best_plan(problem_in(Span.at(0, 8), [], fixed: [Span.at(0, 8)]))) == 0
}

test "a region with no free byte is over by all that the busiest mode needs" {
  buffers = [buffer(5, "run"), buffer(3, "boot")]
  expect best_plan(problem_in(Span.at(0, 8), buffers, fixed: [Span.at(0, 8)])) is :over(5)
}

test "buffers share, even if each could have a gap to itself" {
  buffers = [buffer(10, "run"), buffer(4, "boot")]
  expect saving(best_plan(problem_in(Span.at(0, 15), buffers, fixed: [Span.at(4, 1)]))) == 4
}

test "of the orders that fit, one that saves the most is kept" {
  // In this order they fit too, but share nothing.
  buffers = [buffer(2, "run"), buffer(4, "run boot"), buffer(4, "boot")]
  expect saving(best_plan(problem_in(Span.at(0, 16), buffers))) == 2
}

test "a buffer isn't raised above its first fit, even where that would save more" {
  problem = problem_in(Span.at(0x1004, 10), [buffer(6, "run"), buffer(3, "boot", alignment: 8)])
  expect saving(best_plan(problem)) == 2
  expect Plan.checked(problem, [0x1008, 0x1008])?.bytes_saved() == 3
}

test "a near miss below the stack is reported as one" {
  buffers = [buffer(4096, "run"), buffer(4100, "run")]
  fixed = [Span.at(8192, 4), Span.at(8200, 1024)]
  expect best_plan(problem_in(Span.at(0, 9224), buffers, fixed)) is :over(4)
}

test "three buffers that meet in pairs need more than any one mode does" {
  buffers = [buffer(4, "boot run"), buffer(4, "run update"), buffer(4, "update boot")]
  expect best_plan(problem_in(Span.at(0, 8), buffers)) is :over(4)
}

test "the top of a 64-bit address space can be filled, but not passed" {
  top = Span.at(u64.max_value() - 15, 16)
  expect saving(best_plan(problem_in(top, [buffer(16, "run", alignment: 16)]))) == 0
  expect best_plan(problem_in(top, [buffer(u64.max_value(), "", alignment: 1 << 63)])) is :over(_)
}

type FewSketches = List<Sketch> where it.size <= 4
type Offset = Int where 3 <= it < 19

fn bytes_in(start: Int, end: Int) -> List<Int> { List.filled_by(end - start, i => start + i) }

test "a few buffers fit exactly when the model says that they can" (
  sketches: FewSketches,
  a: Offset,
  b: Offset,
) {
  problem = problem_in(Span.at(3, 16), buffers_of(sketches), [Span.at(a, 1), Span.at(b, 1)])
  free = bytes_in(3, 19).filter(byte => byte != a and byte != b)
  expect (best_plan(problem) is :fits(_)) == can_fit(sketches, free, [])
}

test "a few buffers are over by the least that would make them fit" (sketches: FewSketches) {
  problem = problem_in(Span.at(0, 9), buffers_of(sketches), [Span.at(3, 1)])
  :over(over) = best_plan(problem) else return
  expect can_fit(sketches, [0, 1, 2] + bytes_in(4, 9 + Int(over)), [])
  expect not can_fit(sketches, [0, 1, 2] + bytes_in(4, 8 + Int(over)), [])
}

// Fits of 5, 6, 7 and 8 buffers that the search for larger problems misses. Each has the region's
// size, and the buffers with addresses that show it.
fn hard_fits() -> List<(u64, List<(Buffer, u64)>)> {
  [
    (
      45,
      [
        (buffer(16, "", 4), 0),
        (buffer(1, "run update sleep", 8), 16),
        (buffer(2, "run update sleep", 8), 32),
        (buffer(11, "run", 2), 34),
        (buffer(15, "", 1), 17),
      ],
    ),
    (
      73,
      [
        (buffer(20, "boot run", 8), 40),
        (buffer(6, "boot update sleep", 2), 14),
        (buffer(20, "boot", 2), 20),
        (buffer(13, "boot", 16), 0),
        (buffer(13, "boot run sleep", 2), 60),
        (buffer(22, "update", 2), 20),
      ],
    ),
    (
      101,
      [
        (buffer(20, "run sleep", 1), 19),
        (buffer(17, "boot run update", 1), 39),
        (buffer(22, "run", 8), 56),
        (buffer(19, "run sleep", 16), 0),
        (buffer(21, "boot run", 4), 80),
        (buffer(15, "boot update", 4), 56),
        (buffer(1, "update sleep", 2), 72),
      ],
    ),
    (
      76,
      [
        (buffer(23, "run", 16), 32),
        (buffer(12, "run update sleep", 8), 0),
        (buffer(18, "boot sleep", 2), 22),
        (buffer(10, "run update sleep", 2), 66),
        (buffer(10, "boot run", 4), 12),
        (buffer(8, "boot run update", 1), 58),
        (buffer(24, "sleep", 8), 40),
        (buffer(18, "boot update", 8), 40),
      ],
    ),
  ]
}

test "a hard fit of up to 8 buffers is found, whichever the note lists first" {
  (size, listed) = hard_fits()[each(0..4)]
  first = each(0..listed.size)
  placed = listed[first..] + listed[..first]
  problem = problem_in(Span.at(0, size), placed.map(one => one.0))
  expect Plan.checked(problem, placed.map(one => one.1)) is not none
  expect best_plan(problem) is :fits(_)
}

// Drops buffers at random addresses where they're safe, and fixes every byte that none landed on.
fn planted_fit(seed: Int, count: Int) -> Problem {
  var rng = random.new(seed), buffers = List<Buffer>(), taken = List<Span>()
  while buffers.size < count {
    modes = ["boot", "run", "update", "boot run", "run update", "update boot"][rng.below(6)]
    one = buffer(u64(1 + rng.below(12)), modes, u64(1 << rng.below(4)))
    span = Span.at(rng.below(64).round_up(Int(one.alignment)), one.size)
    if every at, other in buffers { not taken[at].overlaps(span) or not other.is_live_with(one) } {
      buffers.push(one)
      taken.push(span)
    }
  }

  problem_in(Span.at(0, 80), buffers, spans.uncovered(Span.at(0, 80), taken))
}

test "a fit of 5 to 8 buffers is found among scattered free spans" {
  expect best_plan(planted_fit(each(0..40), each(5..=8))) is :fits(_)
}

// Cuts each of several blocks into buffers in a different way for each group of modes, so that a
// fit with no byte to spare is known to exist. Returns the buffers at their places in that fit.
fn perfect_fit(seed: Int, block_count: Int) -> List<Buffer> {
  groupings = ["boot,run update sleep", "boot run,update,sleep", "run,sleep boot,update"]
  var rng = random.new(seed), buffers = List<Buffer>()
  for block in 0..block_count {
    for modes in groupings[rng.below(3)].split(',') {
      cut = u64(4 * (1 + rng.below(63)))
      start = u64(block * 256)
      buffers.push(Buffer { ..buffer(cut, modes, 4), old_start: start })
      buffers.push(Buffer { ..buffer(256 - cut, modes, 4), old_start: start + cut })
    }
  }

  rng.shuffle(edit buffers)
  buffers
}

test "a layout that already works is found again, however tight it is" {
  walls = List.filled_by(20, block => Span.at(block * 512 + 256, 256))
  buffers = perfect_fit(each(0..5), 20).map(one => {
    start = one.old_start else panic("each has a place")
    Buffer { ..one, old_start: start + start / 256 * 256 }
  })

  expect best_plan(problem_in(Span.at(0, 20 * 512), buffers, walls)) is :fits(_)
}

test "a tight fit of dozens of new buffers is found" {
  buffers = perfect_fit(each(0..60), 8).map(one => Buffer { ..one, old_start: none })
  expect best_plan(problem_in(Span.at(0, 8 * 256), buffers)) is :fits(_)
}

fn block_size(buffers: [Buffer]) -> i128? {
  offsets = tightest_offsets(problem_in(Span.at(0, 1 << 20), buffers))
  List.filled_by(buffers.size, at => offsets[at] + buffers[at].size).max()
}

test "a block is no larger than a hard fit of up to 8 buffers" {
  (size, placed) = hard_fits()[each(0..4)]
  expect block_size(placed.map(one => one.0)) is some(found) and found <= size
}

test "a tight block is found for dozens of new buffers, and found again for hundreds" {
  seed = each(0..10)
  expect block_size(perfect_fit(seed, 8).map(one => Buffer { ..one, old_start: none })) == 8 * 256
  expect block_size(perfect_fit(seed, 60)) == 60 * 256
}
