// Runs of addresses. They're i128s, so that no sum of an ELF file's 64-bit numbers can overflow.
part proofs/spans

// The bytes from `start` up to, but not including, `end`.
pub data Span { start: i128, end: i128 } where 0 <= start <= end

pub fn Span.at(start: i128, size: u64) -> Span {
  require start >= 0

  Span { start, end: start + size }
}

pub fn Span.size(self) -> i128 { @end - @start }

pub fn Span.has(self, address: i128) -> Bool { @start <= address < @end }

pub fn Span.contains(self, other: Span) -> Bool { @start <= other.start and other.end <= @end }

pub fn Span.overlaps(self, other: Span) -> Bool {
  claim result == any address: i128 { @has(address) and other.has(address) }

  first = max(@start, other.start)
  @has(first) and other.has(first)
}

// Shows the first byte and the last, as a datasheet does.
pub fn Span.range_text(self) -> Text {
  require @start < @end

  "{address_text(@start)}-{address_text(@end - 1)}"
}

pub fn address_text(address: i128) -> Text {
  require address >= 0

  (high, low) = (Int(address >> 32), Int(address & 0xffff_ffff))
  if high == 0 { "0x{low.hex(8)}" } else { "0x{high.hex(8)}{low.hex(8)}" }
}

pub spec fn covers(spans: [Span], address: Int) -> Bool {
  any span in spans { span.start <= address < span.end }
}

// Goes through the addresses from `start` up to `end` one by one, and counts those that are
// covered.
pub spec fn count_covered(spans: [Span], start: Int, end: Int) -> Int {
  range_list(start, end).count(address => covers(spans, address))
}

// Returns the parts of `whole` that none of `taken` covers, lowest first. The spans in `taken` may
// be in any order, overlap each other, or lie outside `whole`.
pub fn uncovered(whole: Span, taken: [Span]) -> List<Span> {
  claim every address: i128 {
    covers(result, address) == (whole.has(address) and not covers(taken, address))
  }

  claim result.sum(part => part.size())
    == whole.size() - count_covered(taken, whole.start, whole.end)

  inside = taken.filter(span => span.overlaps(whole)).sorted_by(span => span.start)
  var parts = List<Span>(), next = whole.start
  for at, span in inside {
    invariant parts.sum(part => part.size())
        + count_covered(taken, whole.start, min(next, whole.end))
      == min(next, whole.end) - whole.start
    invariant every done in inside[..at] { done.end <= next }
    invariant every address: i128 {
      covers(parts, address)
        == (whole.has(address) and address < next and not covers(inside, address))
    }

    spec reached = min(next, whole.end)
    spec resumed = max(reached, span.start)
    proof count_run(taken, whole.start, reached, resumed, false)
    proof count_run(taken, whole.start, resumed, max(resumed, min(span.end, whole.end)), true)
    if next < span.start { parts.push(Span { start: next, end: span.start }) }
    next = max(next, span.end)
  }

  proof count_run(taken, whole.start, min(next, whole.end), whole.end, false)
  if next < whole.end { parts.push(Span { start: next, end: whole.end }) }
  parts
}

// Counts the bytes that lie in at least one of the spans.
pub fn covered_size(spans: [Span]) -> i128 {
  claim every start: i128, end: i128 {
    if start <= end and every span in spans { start <= span.start and span.end <= end } {
      result == count_covered(spans, start, end)
    }
  }

  prove every start: i128, end: i128 {
    if start <= end and every span in spans { start <= span.start and span.end <= end } {
      count_covered(spans, start, end)
        == count_covered(spans, 0, spans.map(span => span.end).max() else 0)
    }
  } by {
    count_anywhere(spans, start, end, 0, spans.map(span => span.end).max() else 0)
  }

  end = spans.map(span => span.end).max() else return 0
  end - uncovered(Span { start: 0, end }, spans).sum(part => part.size())
}
