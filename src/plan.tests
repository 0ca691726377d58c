import ./samples { buffer, problem_in }

// The region is 100..140, of which 120..124 is fixed.
fn radio() -> Problem {
  buffers = [buffer(8, "send", alignment: 4), buffer(8, "receive"), buffer(2, "")]
  problem_in(Span.at(100, 40), buffers, fixed: [Span.at(120, 4)])
}

test "buffers of different modes may share, and the shared bytes count as saved" {
  plan = Plan.checked(radio(), [100, 102, 138]) else panic("the plan is safe")
  expect plan.bytes_saved() == 6
  expect plan.free_spans() == [Span.at(110, 10), Span.at(124, 14)]
}

test "an address that breaks a rule is refused" {
  expect Plan.checked(radio(), [100, 100, 107]) is none  // It shares with a live buffer.
  expect Plan.checked(radio(), [102, 100, 138]) is none  // It isn't aligned.
  expect Plan.checked(radio(), [100, 99, 138]) is none   // It's below the region.
  expect Plan.checked(radio(), [100, 100, 139]) is none  // It ends above the region.
  expect Plan.checked(radio(), [100, 113, 138]) is none  // It's on a fixed byte.
  expect Plan.checked(radio(), [100, 100]) is none       // One is missing.
}

test "one common mode is enough to keep two buffers apart" {
  both = problem_in(Span.at(0, 16), [buffer(8, "boot run"), buffer(8, "update run")])
  expect Plan.checked(both, [0, 7]) is none
  expect Plan.checked(both, [0, 8]) is not none
}
