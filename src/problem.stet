// What has to be planned in one region. No buffer leaves its region, so each is planned alone.
import ./spans { Span }

pub type BufferSize = u64 where it > 0
pub type Alignment = u64 where it.is_power_of_two()
pub type Modes = List<Text> where it.size > 0
pub type Liveness = always | during(Modes)

pub data Region { name: Text, span: Span }

pub data Buffer {
  name: Text,
  size: BufferSize,
  alignment: Alignment,
  liveness: Liveness,
  old_start: u64? = none,  // This is none for a buffer that isn't in the firmware yet.
}

pub data Problem {
  region: Region,
  modes: Modes,       // All of the firmware's modes. It's in just one at a time.
  fixed: List<Span>,  // These bytes are live always, and stay where they are.
  buffers: List<Buffer>,
}

pub fn Buffer.is_live_in(self, mode: Str) -> Bool {
  match @liveness {
    :always => true
    :during(modes) => modes.has(mode)
  }
}

pub fn Buffer.is_live_with(self, other: Buffer) -> Bool {
  claim result == any mode: Text { @is_live_in(mode) and other.is_live_in(mode) }

  match (@liveness, other.liveness) {
    (:during(modes), _) => modes.any(mode => other.is_live_in(mode))
    (:always, _) => true
  }
}

pub fn Problem.free_spans(self) -> List<Span> { spans.uncovered(@region.span, @fixed) }

pub fn Problem.fixed_size(self) -> i128 {
  claim result == spans.count_covered(@fixed, @region.span.start, @region.span.end)

  @region.span.size() - @free_spans().sum(span => span.size())
}

// The bytes that a mode's buffers need, with no padding. No plan can give them fewer.
pub fn Problem.need_in(self, mode: Str) -> i128 {
  claim result == @buffers.filter(buffer => buffer.is_live_in(mode)).sum(buffer => buffer.size)

  @buffers.sum(buffer => if buffer.is_live_in(mode) { i128(buffer.size) } else { 0 })
}

// Returns the mode that needs the most memory. The first one wins a tie.
pub fn Problem.busiest_mode(self) -> Text {
  claim @modes.has(result)
  claim every mode in @modes { @need_in(mode) <= @need_in(result) }

  var busiest = @modes[0], most = @need_in(busiest)
  for mode in @modes {
    need = @need_in(mode)
    if need > most { (busiest, most) = (mode, need) }
  }

  busiest
}
