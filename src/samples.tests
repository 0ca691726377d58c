// Short ways for tests to write down a problem.
import ./problem { Alignment, Buffer, BufferSize, Liveness, Problem, Region }
import ./spans { Span }

// `modes` is a list of words, and an empty one means that the buffer is live always.
pub fn buffer(size: BufferSize, modes: Str, alignment: Alignment = 1) -> Buffer {
  names = modes.words().map(word => copy word)
  liveness: Liveness = if names.is_empty() { :always } else { :during(names) }
  Buffer { name: "buffer", size, alignment, liveness }
}

pub fn problem_in(span: Span, buffers: [Buffer], fixed: [Span] = []) -> Problem {
  modes = Mode.all.map(mode => copy mode.name)
  Problem { region: Region { name: "RAM", span }, modes, fixed: copy fixed, buffers: copy buffers }
}

// A generated buffer. Its ranges are small, so that buffers often compete for a place.
pub type SmallSize = u64 where 1 <= it <= 8
pub type SmallAlignment = u64 where it == 1 or it == 2 or it == 4 or it == 8
pub type Mode = boot | run | update | sleep
pub type FewModes = List<Mode> where it.size <= 3
pub data Sketch { size: SmallSize, alignment: SmallAlignment, modes: FewModes }

pub fn buffers_of(sketches: [Sketch]) -> List<Buffer> {
  sketches.map(one => buffer(one.size, one.modes.map(mode => mode.name).join(" "), one.alignment))
}

pub fn Sketch.is_live_in(self, mode: Mode) -> Bool { @modes.is_empty() or @modes.has(mode) }

// The model tries every address for every buffer, and marks the bytes that each mode has taken.
pub fn can_fit(sketches: [Sketch], free: [Int], taken: [(Mode, Int)]) -> Bool {
  sketch = sketches.first() else return true
  modes = Mode.all.filter(mode => sketch.is_live_in(mode))
  for start in free {
    bytes = List.filled_by(Int(sketch.size), offset => start + offset)
    if start % Int(sketch.alignment) != 0 or not bytes.all(byte => free.has(byte)) { continue }
    wanted = modes.flat_map(mode => bytes.map(byte => (mode, byte)))
    if wanted.any(cell => taken.has(cell)) { continue }
    if can_fit(sketches[1..], free, wanted + taken) { return true }
  }

  false
}
