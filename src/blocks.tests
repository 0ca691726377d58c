import random
import ./samples { Sketch, buffer, buffers_of, can_fit, problem_in }

fn block_of(buffers: [Buffer]) -> Block {
  :fits(blocks) =
    gather_regions([problem_in(Span.at(0x1003, 1 << 20), buffers)]) else panic("it fits")
  blocks[0]
}

test "a block has its largest alignment, and ends at its last occupied byte" {
  block = block_of([buffer(10, "run", 32), buffer(40, "", 32), buffer(8, "update", 4)])
  expect (block.estimate.size, block.estimate.alignment) == (72, 32)
  expect block.plan.starts[..2] == [0, 32]
  expect bytes_saved([block]) == 0
}

test "one block's holes are set against another's saving" {
  holed = block_of([buffer(1, "", 4), buffer(1, "", 4)])
  shared = block_of([buffer(5, "run"), buffer(5, "boot")])
  expect [bytes_saved([shared]), bytes_saved([holed, shared])] == [5, 2]
}

test "a block fits exactly if it's no larger than all the free bytes, however they're scattered" {
  size: u64 = each(11, 12, 13)
  fixed = [Span.at(3, 2), Span.at(4, 2), Span.at(10, 1), Span.at(99, 8)]
  verdict = gather_regions([problem_in(Span.at(0, 16), [buffer(size, "run", 64)], fixed)])
  expect (verdict is :fits(_)) == (size <= 12)
}

test "a block can fill a 64-bit address space, or be far over it" {
  whole = Span { start: 0, end: i128(1) << 64 }
  half = buffer(1 << 63, "", 1 << 63)
  expect gather_regions([problem_in(whole, [half, half])]) is :fits(_)
  expect gather_regions([problem_in(whole, [half, half, half, half])]) is :no_fit(misses)
    and misses[0].spare() == -whole.size()
}

type FewSketches = List<Sketch> where 1 <= it.size <= 4

test "a few buffers can't fit in a byte less than their block" (sketches: FewSketches) {
  size = Int(block_of(buffers_of(sketches)).estimate.size)
  expect not can_fit(sketches, List.filled_by(size - 1, byte => byte), [])
}

// Tries every aligned offset below `limit` for each buffer that has none yet.
fn fits_in(limit: i128, buffers: [Buffer], placed: [Span]) -> Bool {
  one = buffers.get(placed.size) else return true
  for offset in 0..=Int(limit - one.size) by Int(one.alignment) {
    span = Span.at(offset, one.size)
    is_clear = every at, other in placed {
      not other.overlaps(span) or not buffers[at].is_live_with(one)
    }

    if is_clear and fits_in(limit, buffers, placed + [span]) { return true }
  }

  false
}

test "5 to 8 buffers can't fit in a byte less than their block" {
  var rng = random.new(each(0..10))
  buffers = List.filled_by(each(5..=8), _ => {
    modes = ["boot", "run", "update", "boot run", "run update", "update boot"][rng.below(6)]
    buffer(u64(1 + rng.below(5)), modes, u64(1 << rng.below(3)))
  })

  expect not fits_in(block_of(buffers).estimate.size - 1, buffers, [])
}
