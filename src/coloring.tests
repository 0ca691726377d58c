import ./plan { Plan }
import ./samples { Sketch, buffer, buffers_of, problem_in }

fn in_given_order(buffers: [Buffer], gaps: Gaps) -> Coloring {
  first_fit(buffers, Conflicts(buffers), gaps, List.filled_by(buffers.size, index => Size(index)))
}

test "two small buffers of one mode lie over a large one of another" {
  buffers = [buffer(8, "update"), buffer(4, "run"), buffer(4, "run"), buffer(2, "")]
  expect in_given_order(buffers, [Span.at(100, 10)])
    == Coloring { starts: [100, 100, 104, 108], over: 0, used: 10 }
}

test "a later buffer fills the hole that alignment left" {
  buffers = [buffer(4, "run", alignment: 8), buffer(7, "run")]
  expect in_given_order(buffers, [Span.at(1, 11)]).starts == [8, 1]
}

test "what fits in no gap runs past the end of the last" {
  buffers = [buffer(4, "run"), buffer(4, "run"), buffer(5, "run")]
  expect in_given_order(buffers, [Span.at(50, 6), Span.at(10, 6)])
    == Coloring { starts: [50, 10, 14], over: 3, used: 13 }
}

test "a coloring is safe if the last gap grows by `over`, and by no less" (sketches: List<Sketch>) {
  buffers = buffers_of(sketches)
  coloring = in_given_order(buffers, [Span.at(3, 9), Span.at(15, 5)])
  starts = coloring.starts.map(start => u64(start))
  fixed = [Span.at(12, 3)]
  grown = problem_in(Span { start: 3, end: 20 + coloring.over }, buffers, fixed)
  expect Plan.checked(grown, starts) is not none
  if coloring.over > 0 {
    short = problem_in(Span { start: 3, end: 19 + coloring.over }, buffers, fixed)
    expect Plan.checked(short, starts) is none
  }
}
