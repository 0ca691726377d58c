import ./samples { Mode, Sketch, buffers_of }

test "two buffers are neighbors exactly when some mode needs both" (sketches: List<Sketch>) {
  graph = Conflicts(buffers_of(sketches))
  for i, a in sketches {
    for j, b in sketches {
      are_needed_together = Mode.all.any(mode => {
        (a.modes.is_empty() or a.modes.has(mode)) and (b.modes.is_empty() or b.modes.has(mode))
      })

      expect graph.neighbors_of(i).has(j) == (i != j and are_needed_together)
    }
  }
}
