// Colors the conflict graph. A buffer's color is a run of addresses as long as the buffer, and
// neighbors get runs that don't overlap.
import bitset { BitSet }
import ./conflicts { Conflicts }
import ./problem { Buffer }
import ./spans { Span }

// The free spans, in the order that they're tried.
pub type Gaps = List<Span> where it.size > 0

pub data Coloring {
  starts: List<i128>,  // There's one for each buffer.
  over: i128,          // How far the buffers run past the end of the last gap.
  used: i128,          // How many bytes hold a buffer.
}

type Occupant { index: Size, span: Span }

// Takes the buffers in `order`, and gives each the lowest address in the first gap that has room.
// The last gap is treated as endless, so there's always a coloring, and `over` says if it fits.
pub fn first_fit(buffers: [Buffer], graph: Conflicts, gaps: Gaps, order: [Size]) -> Coloring {
  var starts = List.filled(buffers.size, i128(0)), over: i128 = 0
  var occupants = List.filled(gaps.size, List<Occupant>())  // Each list is sorted by address.
  for index in order {
    buffer = buffers[index]
    for at, gap in gaps {
      is_last = at == gaps.size - 1
      if buffer.size > gap.size() and not is_last { continue }
      span = lowest_span(buffer, graph.neighbors_of(index), gap.start, occupants[at])
      if span.end > gap.end and not is_last { continue }

      position = occupants[at].partition_point(occupant => occupant.span.start <= span.start)
      occupants[at].insert(position, Occupant { index, span })
      starts[index] = span.start
      over = max(over, span.end - gap.end)
      break
    }
  }

  used = occupants.sum(in_gap => spans.covered_size(in_gap.map(occupant => occupant.span)))
  Coloring { starts, over, used }
}

fn lowest_span(buffer: Buffer, neighbors: BitSet, from: i128, occupants: [Occupant]) -> Span {
  var span = aligned_span(buffer, from)
  for occupant in occupants {
    if occupant.span.start >= span.end { break }
    if occupant.span.end > span.start and neighbors.has(occupant.index) {
      span = aligned_span(buffer, occupant.span.end)
    }
  }

  span
}

fn aligned_span(buffer: Buffer, from: i128) -> Span {
  mask = i128(buffer.alignment) - 1
  Span.at((from + mask) & ~mask, buffer.size)
}
