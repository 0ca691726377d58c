// The graph of buffers that are needed together. A node is a buffer's index.
import bitset { BitSet }
import ./problem { Buffer }

pub type Conflicts { neighbors: List<BitSet> }

// The buffers of each mode form a clique, so the graph is a union of those.
pub fn Conflicts.new(buffers: [Buffer]) -> Conflicts {
  var everyone = BitSet(), always_live = BitSet(), by_mode = Map<Text, BitSet>()
  for index, buffer in buffers {
    everyone.add(index)
    match buffer.liveness {
      :always => _ = always_live.add(index)
      :during(modes) => for mode in modes { by_mode.get_or_insert(mode, BitSet()).add(index) }
    }
  }

  var neighbors = List<BitSet>()
  for index, buffer in buffers {
    var row = always_live
    match buffer.liveness {
      :always => row.add_all(everyone)
      :during(modes) => for mode in modes {
        row.add_all(by_mode.get(mode) else panic("every buffer's modes were added above"))
      }
    }

    row.remove(index)
    neighbors.push(row)
  }

  Conflicts { neighbors }
}

pub fn Conflicts.neighbors_of(self, index: Size) -> read BitSet { @neighbors[index] }
