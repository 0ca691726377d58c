// Compares the faults with a model that lists every byte of a small, crowded firmware.
import random
import ./boards { addresses, live_text }
import ./firmwares { in_bss, section, symbol }
import ./samples { Mode, Sketch }

// A `plain` variable has a section to itself, and the `pooled` ones are all in one.
table Kind | can_clash: Bool {
  plain    | true
  pooled   | true
  function | false
  constant | false
  absolute | false
}

// One with no region is undescribed.
data Variable { name: Text, start: u64, sketch: Sketch, region: Text?, kind: Kind }

fn Variable.bytes(self) -> List<u64> { addresses(@start, @sketch.size) }

// LOW and HIGH are the two halves of the first 64 bytes.
fn region_at(byte: u64) -> Text {
  if byte < 32 { "LOW" } else { "HIGH" }
}

fn random_variable(edit rng: random.Rng, number: Int, is_buffer: Bool) -> Variable {
  modes = List.filled_by(rng.below(3), _ => Mode.all[rng.below(Mode.all.size)])
  sketch = Sketch { size: u64(1 + rng.below(8)), alignment: u64(1 << rng.below(3)), modes }
  start = u64(if rng.below(4) == 0 { rng.below(56) } else { 4 * rng.below(14) })
  home = region_at(if rng.below(6) == 0 { 63 - start } else { start })
  name = "v{rng.below(10)}_{number}"
  if is_buffer {
    return Variable { name, start, sketch, region: home, kind: :plain }
  }

  kind = if rng.below(3) == 0 { Kind.plain } else { Kind.all[rng.below(Kind.all.size)] }
  beyond: u64 = if rng.below(5) == 0 { 64 } else { 0 }
  Variable { name, start: start + beyond, sketch, region: none, kind }
}

fn firmware_holding(variables: [Variable]) -> Firmware {
  var firmware = in_bss(variables.map(one => (one.start, u64(one.sketch.size))), [])
  pool = u32(variables.size + 1)
  firmware.sections.push(section(pool, ".pool", 0, 0))
  for at, one in variables {
    var made = symbol(one.name, one.start, one.sketch.size, u32(at + 1))
    match one.kind {
      :plain => {}
      :pooled => made.section = pool
      :function => made.is_function = true
      :constant => firmware.sections[at].is_writable = false
      :absolute => made.section = none
    }

    firmware.symbols.push(made)
  }

  for address in addresses(0, 64) {
    firmware.symbols.extend([symbol("label", address, 0, none), symbol("label", address, 0, pool)])
  }

  firmware
}

// A block that two symbols mark. It may lie anywhere, even outside its region.
data Marked { region: Text, start: u64, size: u64 }

fn Marked.symbols(self) -> List<Symbol> {
  [
    symbol("__overlay_{@region}_start", @start, 0, none),
    symbol("__overlay_{@region}_end", @start + @size, 0, none),
  ]
}

fn model(variables: [Variable], marked: [Marked], reserved: [List<u64>]) -> List<Fault> {
  buffers = variables.filter(one => one.region is not none)
  others = variables.filter(one => one.region is none).sorted_by(one => one.name[..])
  fixed = others.flat_map(one => one.bytes()) + reserved.flat_map(bytes => copy bytes)
  var expected = List<Fault>()
  for at, one in buffers {
    (bytes, region) = (one.bytes(), one.region else panic("it's a buffer"))
    if one.start % one.sketch.alignment != 0 {
      expected.push(:misaligned(one.name, one.sketch.alignment))
    }

    if bytes.any(byte => region_at(byte) != region) { expected.push(:outside(one.name, region)) }
    if bytes.first_where(byte => fixed.has(byte)) is some(byte) {
      expected.push(:on_fixed(one.name, byte))
    }

    for earlier in buffers[..at].filter(other => other.bytes().any(byte => bytes.has(byte))) {
      both =
        Mode.all.filter(mode => one.sketch.is_live_in(mode) and earlier.sketch.is_live_in(mode))
      if both.first() is some(mode) {
        expected.push(:buffer_clash(one.name, earlier.name, mode.name))
      }
    }
  }

  for at, bytes in reserved {
    for start in addresses(0, 64) {
      for one in others.filter(other => other.start == start) {
        if one.bytes().any(byte => bytes.has(byte)) {
          expected.push(:on_reservation(one.name, "r{at}"))
        }
      }
    }

    for block in marked {
      if addresses(block.start, block.size).any(byte => bytes.has(byte)) {
        expected.push(:block_on_reservation(block.region, "r{at}"))
      }
    }
  }

  expected + clashes_among(others.filter(one => one.kind.can_clash))
}

fn clashes_among(by_name: [Variable]) -> List<Fault> {
  ordered = by_name.sorted_by(one => one.start)
  var expected = List<Fault>()
  for at, one in ordered {
    for earlier in ordered[..at] {
      if one.kind is :pooled and earlier.kind is :pooled { continue }
      if one.bytes().any(byte => byte < 64 and earlier.bytes().has(byte)) {
        expected.push(:undescribed_clash(one.name, earlier.name))
        break
      }
    }
  }

  expected
}

test "the faults are those that a look at each byte finds" {
  var rng = random.new(each(0..600)), lines = "region LOW 0 32\nregion HIGH 32 32\n"
  lines.add("modes boot run update sleep\n")
  (most, buffers_in_six) = each((10, 4), (24, 1))
  variables = List.filled_by(1 + rng.below(most), number => {
    is_buffer = rng.below(6) < buffers_in_six
    random_variable(edit rng, number, is_buffer)
  })

  for one in variables {
    region = one.region else continue
    subject = if rng.below(2) == 0 {
      "buffer {one.name}"
    } else {
      "new {one.name} size {one.sketch.size}"
    }

    lines.add("{subject} align {one.sketch.alignment} live {live_text(one.sketch)} in {region}\n")
  }

  reserved =
    List.filled_by(rng.below(3), _ => addresses(u64(rng.below(48)), u64(1 + rng.below(16))))
  for at, bytes in reserved { lines.add("reserve r{at} {bytes[0]} {bytes.size}\n") }

  marked = ["LOW", "HIGH"].filter(_ => rng.below(2) == 0).map(region => {
    Marked { region, start: u64(rng.below(48)), size: u64(rng.below(24)) }
  })

  var firmware = firmware_holding(variables)
  firmware.symbols.append(marked.flat_map(block => block.symbols()))
  expect all(survey_as_built(firmware, note.parse(lines))) == model(variables, marked, reserved)
}

test "a buffer on another section's unnamed bytes is on fixed bytes, unless they're padding" {
  firmware = in_bss([(0, 8), (6, 4)], [symbol("rx", 0, 8, 1)])
  lines = "region RAM 0 16\nmodes run\nbuffer rx align 4\n"
  expect all(survey_as_built(firmware, note.parse(lines))) == [Fault.on_fixed("rx", 6)]
  expect all(survey_as_built(firmware, note.parse(lines + "padding 6 2"))).is_empty()
}

test "a block that ends a 32-bit chip's memory is found, although ld gives its end as 0" {
  marks = [
    symbol("__overlay_RAM_start", 0xffff_fff8, 0, none),
    symbol("__overlay_RAM_end", 0, 0, none),
  ]
  lines = "region RAM 0xfffffff0 16\nmodes run\nreserve mailbox 0xffffffff 1"
  expect all(survey_as_built(in_bss([], marks), note.parse(lines)))
    == [Fault.block_on_reservation("RAM", "mailbox")]
}
