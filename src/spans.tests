type Small = u64 where it <= 24

fn spans_of(pairs: [(Small, Small)]) -> List<Span> {
  pairs.map(((start, size)) => Span.at(start, size))
}

test "spans that only touch don't overlap, and nor does an empty one" {
  expect Span.at(0, 5).overlaps(Span.at(4, 4))
  expect not Span.at(0, 4).overlaps(Span.at(4, 4))
  expect not Span.at(0, 4).overlaps(Span.at(2, 0))
}

test "a byte is in one uncovered part exactly when nothing covers it" (
  start: Small,
  size: Small,
  pairs: List<(Small, Small)>,
) {
  taken = spans_of(pairs)
  parts = uncovered(Span.at(start, size), taken)
  for address in 0..50 {
    is_free = Int(start) <= address < Int(start + size) and not taken.any(span => span.has(address))
    expect parts.count(part => part.has(address)) == if is_free { 1 } else { 0 }
  }

  for i in 1..parts.size { expect parts[i - 1].end < parts[i].start }
  expect parts.all(part => part.size() > 0)
}

test "each covered byte is counted once" (pairs: List<(Small, Small)>) {
  spans = spans_of(pairs)
  var count = 0
  for address in 0..50 {
    if spans.any(span => span.has(address)) { count += 1 }
  }

  expect covered_size(spans) == count
}

test "a span may end past the last 64-bit address" {
  top = Span.at(u64.max_value(), u64.max_value())
  expect covered_size([top, Span.at(0, 1)]) == i128(u64.max_value()) + 1
}

test "an address has 8 digits, or more if it needs them" {
  expect Span.at(0xffff_fff0, 17).range_text() == "0xfffffff0-0x0000000100000000"
}
