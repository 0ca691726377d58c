// The counting steps behind spans.stet's claims.
part of spans

// Carries a count on over a run of addresses that are all covered, or all not.
proof fn count_run(spans: [Span], start: Int, middle: Int, end: Int, is_covered: Bool) {
  require start <= middle <= end
  require every address in middle..end { covers(spans, address) == is_covered }
  claim count_covered(spans, start, end)
    == count_covered(spans, start, middle) + if is_covered { end - middle } else { 0 }

  decreases end - middle

  if middle < end { count_run(spans, start, middle, end - 1, is_covered) }
}

// Any two ranges that hold all the spans give the same count.
proof fn count_anywhere(spans: [Span], start: Int, end: Int, other_start: Int, other_end: Int) {
  require start <= end, other_start <= other_end
  require every span in spans {
    max(start, other_start) <= span.start and span.end <= min(end, other_end)
  }

  claim count_covered(spans, start, end) == count_covered(spans, other_start, other_end)

  (low, high) = (min(start, other_start), max(end, other_end))
  count_wider(spans, low, start, end, high)
  count_wider(spans, low, other_start, other_end, high)
}

proof fn count_wider(spans: [Span], low: Int, start: Int, end: Int, high: Int) {
  require low <= start <= end <= high
  require every span in spans { start <= span.start and span.end <= end }
  claim count_covered(spans, low, high) == count_covered(spans, start, end)

  count_run(spans, low, low, start, false)  // Nothing is covered below the range,
  range_list_join(low, start, end)          // so the count begins there,
  count_run(spans, low, end, high, false)   // and nothing above it adds any.
}
