import ./samples { buffer, problem_in }

fn sample() -> Problem {
  buffers = [buffer(8, "update"), buffer(5, "run"), buffer(3, "run boot"), buffer(2, "")]
  problem_in(Span.at(100, 40), buffers, fixed: [Span.at(120, 4), Span.at(122, 4), Span.at(90, 11)])
}

test "a mode needs its own buffers and those that are always live" {
  expect sample().modes.map(mode => sample().need_in(mode)) == [5, 10, 10, 2]
}

test "the first of the busiest modes is named" { expect sample().busiest_mode() == "run" }

test "a fixed byte counts once, and only inside the region" { expect sample().fixed_size() == 7 }
