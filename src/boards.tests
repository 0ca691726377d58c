// Generated firmwares and their notes, with a model of the memory that lists every byte.
import random
import ./elf { Firmware, LoadImage }
import ./firmwares { firmware_of, section, symbol }
import ./samples { Mode, Sketch }

// What a generated run of bytes is.
pub table Role | is_in_section: Bool | is_fixed: Bool | is_buffer: Bool {
  described    | true                | false          | true
  moved        | true                | false          | true  // The note sends it to the next region.
  new          | false               | false          | true
  undescribed  | true                | true           | false
  unnamed      | true                | true           | false
  padding      | true                | false          | false
  reserved     | false               | true           | false
  load_image   | false               | true           | false
  absolute     | false               | true           | false  // A symbol that has a size and no section.
  bare_padding | false               | false          | false
  label        | false               | false          | false  // Unclaimed bytes, which begin at a symbol with no size.
}

// A region, which holds one section, then what's in no section, and then some unclaimed bytes.
pub data Bank { items: Items, slack: Slack, is_free: Bool }
pub type Items = List<(Role, Sketch)> where it.size <= 12
pub type Slack = u64 where 1 <= it <= 24
pub type Banks = List<Bank> where 1 <= it.size <= 3

// Generated lists are mostly short. These have several buffers competing in each of three regions.
pub fn crowded_banks(seed: Int, are_all_free: Bool) -> Banks {
  var rng = random.new(seed)
  buffers = Role.all.filter(role => role.is_buffer)
  roles = Role.all + buffers + buffers
  List.filled_by(3, _ => {
    items = List.filled_by(4 + rng.below(7), _ => {
      modes = List.filled_by(rng.below(4), _ => Mode.all[rng.below(Mode.all.size)])
      sketch = Sketch { size: u64(1 + rng.below(8)), alignment: u64(1 << rng.below(4)), modes }
      (roles[rng.below(roles.size)], sketch)
    })

    Bank { items, slack: u64(1 + rng.below(24)), is_free: are_all_free or rng.below(2) == 0 }
  })
}

// A buffer that the report has to place.
pub data Wanted { name: Text, sketch: Sketch, was: u64? }

pub data Ram {
  name: Text,
  start: u64,
  end: u64,
  free: List<u64>,
  unclaimed: List<u64>,  // A `free` line moves these to `free`.
  wanted: List<Wanted>,
}

pub data Board { firmware: Firmware, note: Text, rams: List<Ram> }

// Each region starts where the last one ends, so a buffer that strays lands in another.
pub fn Board.new(banks: Banks) -> Board {
  firmware = firmware_of([], [])
  rams = List.filled_by(banks.size, at => {
    Ram { name: "RAM{at}", start: 0, end: 0, free: [], unclaimed: [], wanted: [] }
  })

  var board = Board { firmware, note: "modes boot run update sleep\n", rams }, end: u64 = 0x1003
  for at, bank in banks {
    start = end
    for index, (role, sketch) in bank.items.sorted_by(item => not item.0.is_in_section) {
      board.add(at, "v{at}_{index}", role, sketch, end)
      if role is not :new { end += sketch.size }
    }

    section_size = bank.items.filter(item => item.0.is_in_section).sum(item => u64(item.1.size))
    board.firmware.sections.push(section(u32(at + 1), ".bss", start, section_size))
    board.rams[at].unclaimed.append(addresses(end, bank.slack))
    end += bank.slack
    (board.rams[at].start, board.rams[at].end) = (start, end)
    board.note.add("region RAM{at} {start} {end - start}\n")
    if bank.is_free {
      board.note = "free RAM{at}\n" + board.note
      edit ram = board.rams[at]
      (ram.free, ram.unclaimed) = ((ram.free + ram.unclaimed).sorted(), [])
    }
  }

  board
}

fn Board.add(edit self, home: Size, name: Str, role: Role, sketch: Sketch, start: u64) {
  size = sketch.size
  target = if role is :moved { (home + 1) % @rams.size } else { home }
  needs = "align {sketch.alignment} live {live_text(sketch)}"
  place = if role is :moved or @rams.size > 1 { " in RAM{target}" } else { "" }
  match role {
    :described => @note.add("buffer {name} {needs}\n")
    :moved => @note.add("buffer {name} {needs}{place}\n")
    :new => @note.add("new {name} size {size} {needs}{place}\n")
    :padding | :bare_padding => @note.add("padding {start} {size}\n")
    :reserved => @note.add("reserve {name} {start} {size}\n")
    :load_image => @firmware.load_images.push(LoadImage { address: start, size })
    :absolute => @firmware.symbols.push(symbol(name, start, size, none))
    :label => @firmware.symbols.push(symbol(name, start, 0, none))
    :undescribed | :unnamed => {}
  }

  if role is :described | :moved | :undescribed {
    @firmware.symbols.push(symbol(name, start, size, u32(home + 1)))
  }

  was: u64? = if role is :new { none } else { start }
  if role.is_buffer { @rams[target].wanted.push(Wanted { name, sketch, was }) }
  if role is :label {
    @rams[home].unclaimed.append(addresses(start, size))
  } else if was is not none and not role.is_fixed {
    @rams[home].free.append(addresses(start, size))
  }
}

// What --only sees: one region, less the bytes of the buffers that go in the others.
pub fn Board.only(self, at: Size) -> Board {
  var ram = @rams[at]
  for other in @rams.filter(one => one.name != ram.name) {
    for one in other.wanted {
      was = one.was else continue
      ram.free.retain(byte => not addresses(was, one.sketch.size).has(byte))
    }
  }

  Board { ..self, rams: [ram] }
}

pub fn addresses(start: u64, size: u64) -> List<u64> {
  List.filled_by(Int(size), offset => start + u64(offset))
}

pub fn live_text(sketch: Sketch) -> Text {
  if sketch.modes.is_empty() { return "always" }
  Mode.all.filter(mode => sketch.modes.has(mode)).map(mode => mode.name).join(",")
}

pub fn Ram.fixed_size(self) -> Int { Int(@end - @start) - @free.size }

pub fn Ram.need_in(self, mode: Mode) -> Int {
  @wanted.filter(one => one.sketch.is_live_in(mode)).sum(one => Int(one.sketch.size))
}
