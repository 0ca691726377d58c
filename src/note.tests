const preamble = "region RAM 0x2000 4K\nmodes boot run update\n"

fn refusal(text: Str) -> Mistake? {
  _ = parse(text) catch mistake { return mistake }
  none
}

test "buffers, regions and modes are read, in any order" {
  note = parse(
    "\u{feff}new fft in RAM live update,boot size 1K align 0x20 # Soon.\r\n\n"
      + "buffer rx@0x2100 align 4\n{preamble}"
  )

  ram = Region { name: "RAM", span: Span.at(0x2000, 4096) }
  expect note.regions == [ram] and note.modes == ["boot", "run", "update"]
  expect note.entries == [
    Entry {
      line: 1,
      name: "fft",
      source: :new(1024),
      alignment: 32,
      liveness: :during(["boot", "update"]),
      region: ram,
    },
    Entry {
      line: 3,
      name: "rx",
      source: :symbol(0x2100),
      alignment: 4,
      liveness: :always,
      region: none,
    },
  ]
}

test "a free line names one region, and may come anywhere or twice" {
  ccm = "region CCM 0x8000 8\n"
  note = parse(preamble + each("free CCM\n{ccm}", "{ccm}free CCM", "free CCM\n{ccm}free CCM"))
  expect note.regions.map(region => note.free_regions.has(region)) == [false, true]
}

test "a comment runs from the first # to the end of its line" {
  expect parse(preamble + "buffer rx align 4 # live run # for now").entries[0].liveness == :always
}

test "a region may end with the last 64-bit address" {
  expect refusal(preamble + "region TOP 0xfffffffffffffff0 16") is none
}

test "a number reads back in either base" (number: u64) {
  expect parse_quantity("{number}") == number and parse_quantity("0x{number.hex(1)}") == number
}

test "numbers that are unclear or too large are refused" {
  expect parse_quantity("2M") == 2_097_152
  expect parse_quantity(each("", "K", "0x", "-1", "010", "4k", "4KK", "1.5K")) is none
  expect parse_quantity(each("18446744073709551616", "0x40000000000000K")) is none
}

table Slip       | line: Str                              | message: Str {
  keyword        | "bufer rx"                             | "a line can't begin with bufer"
  short_region   | "region CCM 0"                         | "expected region NAME START SIZE"
  same_region    | "region RAM 0 1"                       | "there's already a region named RAM"
  overlap        | "region CCM 0x2fff 1"                  | "CCM overlaps RAM"
  too_high       | "region CCM 0xffffffffffffffff 2"      | "it ends past the last 64-bit address"
  short_reserve  | "reserve 0x2000 4"                     | "expected reserve NAME START SIZE"
  stray_reserve  | "reserve stack 0x2ff0 32"              | "0x00003000-0x0000300f is in no region"
  short_padding  | "padding 0x2000"                       | "expected padding START SIZE"
  stray_padding  | "padding 0x1fff 2"                     | "0x00001fff-0x00001fff is in no region"
  short_free     | "free"                                 | "expected free REGION"
  long_free      | "free RAM RAM"                         | "expected free REGION"
  unknown_free   | "free ram"                             | "there's no region named ram"
  bad_number     | "region CCM 010 4"                     | "expected a 64-bit number such as 512, 0x200 or 4K, but found 010"
  no_modes       | "modes"                                | "expected modes NAME..."
  same_mode      | "modes run"                            | "there's already a mode named run"
  always_mode    | "modes always"                         | "a mode can't be named always"
  comma_mode     | "modes a,b"                            | "a mode can't be named a,b"
  no_name        | "buffer"                               | "expected a name after buffer"
  no_align       | "buffer rx live run"                   | "rx needs an align"
  zero_align     | "buffer rx align 0"                    | "0 isn't a power of two"
  odd_align      | "buffer rx align 12"                   | "12 isn't a power of two"
  no_size        | "new fft align 4"                      | "fft needs a size"
  zero_size      | "new fft size 0 align 4"               | "a size can't be 0"
  no_value       | "buffer rx align"                      | "expected a value after align"
  twice          | "buffer rx align 4 live run live boot" | "live is given twice"
  spaced_modes   | "buffer rx align 4 live run boot"      | "expected size, align, live or in, but found boot"
  empty_mode     | "buffer rx align 4 live run,"          | "expected a mode on each side of a comma"
  unknown_mode   | "buffer rx align 4 live run,rnu"       | "there's no mode named rnu"
  unknown_third  | "buffer rx align 4 live boot,run,rnu"  | "there's no mode named rnu"
  unknown_region | "buffer rx align 4 in CCM"             | "there's no region named CCM"
  resized        | "buffer rx size 4 align 4"             | "only a new buffer takes a size, since the ELF file gives the others"
}

test "a slip is reported with its line" {
  slip = each(Slip.all)
  expect refusal(preamble + slip.line) == Mistake { line: 3, message: slip.message }
}

test "a note needs a region and a mode" {
  expect refusal("") == Mistake { line: none, message: "the note has no region line" }
  expect refusal("region RAM 0 1") == Mistake { line: none, message: "the note has no modes line" }
}
