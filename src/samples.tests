// Short ways for tests to write down a problem.
import ./problem { Alignment, Buffer, BufferSize, Liveness, Problem, Region }
import ./spans { Span }

// `modes` is a list of words, and an empty one means that the buffer is live always.
pub fn buffer(size: BufferSize, modes: Str, alignment: Alignment = 1) -> Buffer {
  names = modes.words().map(word => copy word)
  liveness: Liveness = if names.is_empty() { :always } else { :during(names) }
  Buffer { name: "buffer", size, alignment, liveness }
}

pub fn problem_in(span: Span, buffers: [Buffer], fixed: [Span] = []) -> Problem {
  Problem { region: Region { name: "RAM", span }, fixed: copy fixed, buffers: copy buffers }
}
