import ./elf { LoadImage, Section }
import ./firmwares { radio, radio_with, section, symbol }
import ./problem { Buffer }

const preamble = "region RAM 0x2000 4K\nmodes run update\n"

fn first_problem(firmware: Firmware, lines: Str) -> Problem {
  survey = Survey(firmware, note.parse(preamble + lines))
  survey.problems()[0]
}

fn refusal(firmware: Firmware, lines: Str) -> Text? {
  _ = first_problem(firmware, lines) catch mistake { return mistake.message }
  none
}

test "only what is described comes free" {
  expect first_problem(radio(), "").free_spans().is_empty()
  ram = first_problem(radio(), "buffer page align 8 live update\nnew fft size 16 align 2")
  expect ram.free_spans() == [Span.at(0x2700, 0x800)]
  expect ram.buffers == [
    Buffer {
      name: "page",
      size: 0x800,
      alignment: 8,
      liveness: :during(["update"]),
      old_start: 0x2700,
    },
    Buffer { name: "fft", size: 16, alignment: 2, liveness: :always },
  ]
}

test "a buffer's bytes stay fixed where something else has them too" {
  firmware = each(
    radio_with([symbol("alias", 0x2100, 0x10, 3)]),
    radio_with([symbol("absolute", 0x2100, 0x10, none)]),
    radio_with(sections: [section(4, ".overlay", 0x2100, 0x10)]),
    Firmware { ..radio(), load_images: [LoadImage { address: 0x2100, size: 0x10 }] },
  )

  expect first_problem(firmware, "buffer rx align 4").free_spans() == [Span.at(0x2110, 0x3f0)]
}

test "a free line frees memory outside every section, unless it's reserved" {
  var firmware = radio()
  firmware.sections[2].size -= 0x100
  expect first_problem(firmware, "free RAM").free_spans() == [Span.at(0x2f00, 0x100)]
  expect first_problem(firmware, "free RAM\nreserve stack 0x2f40 0xc0").free_spans()
    == [Span.at(0x2f00, 0x40)]
}

test "a section's unnamed bytes come free only where the note calls them padding" {
  expect first_problem(radio(), "padding 0x2f00 3").free_spans() == [Span.at(0x2f00, 3)]
  expect refusal(radio(), "padding 0x2eff 3") == "page is there, so it isn't padding"
}

test "padding may cover a buffer only if it's described, and another section lies over it" {
  overlaid = radio_with(sections: [section(4, ".ovl", 0x2100, 8)])
  (rx, padding) = ("buffer rx align 4\n", "padding 0x2100 8")
  expect first_problem(overlaid, rx + padding).free_spans() == [Span.at(0x2100, 0x400)]
  expect refusal(overlaid, padding) == "rx is there, so it isn't padding"
  expect refusal(radio(), rx + padding) == "rx is there, so it isn't padding"
}

test "a buffer stays in its region unless the note moves it" {
  lines = "region CCM 0x8000 1K\nbuffer rx align 4\nbuffer tx align 4 in CCM"
  survey = Survey(radio(), note.parse(preamble + lines))
  names = survey.problems().map(problem => problem.buffers.map(one => one.name))
  expect names == [["rx"], ["tx"]]
  expect survey.problems()[0].free_spans() == [Span.at(0x2100, 0x600)]
}

test "an address picks one of two symbols with the same name" {
  firmware = radio_with([symbol("rx", 0x2f00, 8, 3)])
  expect refusal(firmware, "buffer rx align 4")
    == "rx names several symbols: rx@0x00002100, rx@0x00002f00"
  expect first_problem(firmware, "buffer rx@0x2f00 align 4").free_spans() == [Span.at(0x2f00, 8)]
}

table Mismatch | lines: Str                                    | message: Str {
  unknown      | "buffer rz align 4"                           | "the ELF file has no variable named rz"
  elsewhere    | "buffer rx@0x1 align 4"                       | "the ELF file has no variable named rx at 0x00000001"
  twice        | "buffer rx align 4\nbuffer rx@0x2100 align 4" | "rx is described twice"
  new_twice    | "new a size 1 align 1\nnew a size 2 align 1"  | "a is described twice"
  not_new      | "new rx size 4 align 4"                       | "rx is already in the ELF file"
  no_region    | "region CCM 0 4\nnew a size 4 align 4"        | "say which region a goes in"
  constant     | "buffer font align 4"                         | "font is in .text, which isn't writable"
  label        | "buffer _end align 4"                         | "_end has no size in the ELF file"
}

test "a note that doesn't match the firmware is refused" {
  mismatch = each(Mismatch.all)
  expect refusal(radio(), mismatch.lines) == mismatch.message
}

test "a symbol that can't be trusted or moved is refused" {
  expect refusal(radio_with([symbol("a", 0x2f00, 4, none)]), "buffer a align 4")
    == "a is in no section, so it can't be moved"
  expect refusal(radio_with([symbol("a", 0x20fe, 4, 2)]), "buffer a align 4")
    == "a isn't inside its section, .data"
  expect refusal(Firmware { ..radio(), is_linked: false }, "")
    == "the ELF file isn't linked, so it has no addresses yet"
}

test "a function in RAM is neither a buffer nor padding" {
  firmware = radio_with([Symbol { ..symbol("handler", 0x2f00, 8, 3), is_function: true }])
  expect refusal(firmware, "buffer handler align 4") == "handler is a function"
  expect refusal(firmware, "padding 0x2f00 8") == "handler is there, so it isn't padding"
}

test "addresses and sizes are checked against the regions" {
  expect refusal(radio_with([symbol("a", 0x2fff, 2, 3)]), "")
    == "symbol a is partly in RAM, but 0x00003000-0x00003000 is in no region"

  var firmware = radio_with([symbol("a", 0x2ff0, 0x20, 3)])
  firmware.sections[2].size += 0x20
  expect refusal(firmware, "region MORE 0x3000 0x10")
    == "section .bss is partly in RAM, but 0x00003010-0x0000301f is in no region"

  // A section may run on into the next region, but a buffer has to have just one.
  expect refusal(firmware, "region MORE 0x3000 0x20") is none
  expect refusal(firmware, "region MORE 0x3000 0x20\nbuffer a align 4")
    == "a is at 0x00002ff0-0x0000300f, which no one region holds"
}

test "a thread-local section isn't padding, although no symbol shows its variables" {
  tbss = Section { ..section(4, ".tbss", 0x2f10, 0x10), is_thread_local: true }
  firmware = radio_with(sections: [tbss])
  expect refusal(firmware, each("padding 0x2f00 0x11", "padding 0x2f1f 1"))
    == ".tbss is there, and holds thread-local variables, so it isn't padding"
  expect refusal(firmware, "padding 0x2f00 0x10\npadding 0x2f20 1") is none
}
