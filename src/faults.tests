// Compares the faults with a model that lists every byte of a small, crowded firmware.
import random
import ./boards { addresses, live_text }
import ./elf_files { in_bss, symbol }
import ./samples { Mode, Sketch }

// Each variable has a section to itself. One with no region is undescribed.
data Variable { name: Text, start: u64, sketch: Sketch, region: Text? }

fn Variable.bytes(self) -> List<u64> { addresses(@start, @sketch.size) }

// LOW and HIGH are the two halves of the first 64 bytes.
fn region_at(byte: u64) -> Text {
  if byte < 32 { "LOW" } else { "HIGH" }
}

fn random_variable(edit rng: random.Rng, number: Int) -> Variable {
  modes = List.filled_by(rng.below(3), _ => Mode.all[rng.below(Mode.all.size)])
  sketch = Sketch { size: u64(1 + rng.below(8)), alignment: u64(1 << rng.below(3)), modes }
  start = u64(if rng.below(4) == 0 { rng.below(56) } else { 4 * rng.below(14) })
  home = region_at(if rng.below(6) == 0 { 63 - start } else { start })
  region: Text? = if rng.below(3) == 0 { none } else { home }
  Variable { name: "v{rng.below(10)}_{number}", start, sketch, region }
}

fn model(variables: [Variable], reserved: [List<u64>]) -> List<Fault> {
  buffers = variables.filter(one => one.region is not none)
  others = variables.filter(one => one.region is none).sorted_by(one => one.name[..])
  fixed = others.flat_map(one => one.bytes()) + reserved.flat_map(bytes => copy bytes)
  var expected = List<Fault>()
  for at, one in buffers {
    (bytes, region) = (one.bytes(), one.region else panic("it's a buffer"))
    if one.start % one.sketch.alignment != 0 {
      expected.push(:misaligned(one.name, one.sketch.alignment))
    }

    if bytes.any(byte => region_at(byte) != region) { expected.push(:outside(one.name, region)) }
    if bytes.first_where(byte => fixed.has(byte)) is some(byte) {
      expected.push(:on_fixed(one.name, byte))
    }

    for earlier in buffers[..at].filter(other => other.bytes().any(byte => bytes.has(byte))) {
      both =
        Mode.all.filter(mode => one.sketch.is_live_in(mode) and earlier.sketch.is_live_in(mode))
      if both.first() is some(mode) { expected.push(:clash(one.name, earlier.name, mode.name)) }
    }
  }

  for at, bytes in reserved {
    for start in addresses(0, 64) {
      for one in others.filter(other => other.start == start) {
        if one.bytes().any(byte => bytes.has(byte)) {
          expected.push(:on_reservation(one.name, "r{at}"))
        }
      }
    }
  }

  expected
}

test "the faults are those that a look at each byte finds" {
  var rng = random.new(each(0..600)), lines = "region LOW 0 32\nregion HIGH 32 32\n"
  lines.add("modes boot run update sleep\n")
  variables = List.filled_by(1 + rng.below(10), number => random_variable(edit rng, number))
  for one in variables {
    region = one.region else continue
    subject = if rng.below(2) == 0 {
      "buffer {one.name}"
    } else {
      "new {one.name} size {one.sketch.size}"
    }

    lines.add("{subject} align {one.sketch.alignment} live {live_text(one.sketch)} in {region}\n")
  }

  reserved =
    List.filled_by(rng.below(3), _ => addresses(u64(rng.below(48)), u64(1 + rng.below(16))))
  for at, bytes in reserved { lines.add("reserve r{at} {bytes[0]} {bytes.size}\n") }

  symbols = List.filled_by(variables.size, at => {
    symbol(variables[at].name, variables[at].start, variables[at].sketch.size, u32(at + 1))
  })

  sections = symbols.map(one => (one.address, one.size))
  labels = addresses(0, 64).map(address => symbol("label", address, 0, none))
  found = survey_as_built(in_bss(sections, symbols + labels), note.parse(lines))
  expect all(found) == model(variables, reserved)
}

test "a buffer on another section's unnamed bytes is on fixed bytes, unless they're padding" {
  firmware = in_bss([(0, 8), (6, 4)], [symbol("rx", 0, 8, 1)])
  lines = "region RAM 0 16\nmodes run\nbuffer rx align 4\n"
  expect all(survey_as_built(firmware, note.parse(lines))) == [Fault.on_fixed("rx", 6)]
  expect all(survey_as_built(firmware, note.parse(lines + "padding 6 2"))).is_empty()
}
