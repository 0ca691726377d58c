// Reads the developer's note of regions, modes and buffers. README.md describes its lines.
import ./problem { Alignment, Buffer, BufferSize, Liveness, Modes, Region }
import ./spans { Span }

pub type Source =
  | symbol(address: u64?)  // The address picks one of several symbols with the same name.
  | new(size: BufferSize)

pub data Entry {
  line: Int,
  name: Text,
  source: Source,
  alignment: Alignment,
  liveness: Liveness,
  region: Region?,
}

// Memory that's in use although the ELF file doesn't show it, such as a stack.
pub data Reservation { name: Text, span: Span }

// Bytes that the developer knows to hold nothing.
pub data Padding { line: Int, span: Span }

pub type Note {
  pub readonly regions: List<Region>,
  pub readonly modes: Modes,
  pub readonly entries: List<Entry>,
  pub readonly reservations: List<Reservation>,
  pub readonly paddings: List<Padding>,
  pub readonly free_regions: List<Region>,  // Buffers may use the unclaimed bytes of these.
}
  claim @regions.size > 0 and are_separate(@regions)
  claim every entry in @entries { names_only(entry, @regions, @modes) }

// Regions are planned one at a time, which is only safe if no two have a byte in common.
pub spec fn are_separate(regions: [Region]) -> Bool {
  every i, later in regions {
    every j in 0..i {
      regions[j].name != later.name and not regions[j].span.overlaps(later.span)
    }
  }
}

// A buffer in an unknown region would never be planned, and one in an unknown mode never counted.
spec fn names_only(entry: Entry, regions: [Region], modes: [Text]) -> Bool {
  (if entry.region is some(region) { regions.has(region) })
    and (if entry.liveness is :during(wanted) {
      every mode in wanted { modes.has(mode) }
    })
}

// Something that's wrong with the note, or that doesn't match the firmware.
pub data Mistake { line: Int?, message: Text }

pub fn Entry.mistake(self, take message: Text) -> Mistake { Mistake { line: @line, message } }

pub fn Entry.buffer(self, size: BufferSize, old_start: u64?) -> Buffer {
  Buffer { name: @name, size, alignment: @alignment, liveness: @liveness, old_start }
}

// The same note, with each `new` line read as a `buffer` line.
pub fn Note.as_built(self) -> Note {
  Note { ..self, entries: @entries.map(entry => entry.as_built()) }
}

pub fn Entry.as_built(self) -> Entry {
  if @source is :new(_) { Entry { ..self, source: :symbol(none) } } else { self }
}

type Line { number: Int, keyword: Str, operands: List<Str> }

pub fn parse(text: Str) -> Note {
  lines = lines_of(text)

  // Regions and modes are read first, so that the lines can be in any order.
  var regions = List<Region>(), names = List<Text>()
  for line in lines {
    match line.keyword {
      "region" => regions.push(line.region(regions))
      "modes" => line.add_modes(edit names)
      "buffer" | "new" | "reserve" | "padding" | "free" => {}
      else => fail line.mistake("a line can't begin with {line.keyword}")
    }
  }

  if regions.is_empty() {
    fail Mistake { line: none, message: "the note has no region line" }
  }

  modes = Modes.of(names) else fail Mistake { line: none, message: "the note has no modes line" }

  var entries = List<Entry>(), reservations = List<Reservation>(), paddings = List<Padding>()
  var free_regions = List<Region>()
  for line in lines {
    match line.keyword {
      "buffer" | "new" => entries.push(line.entry(regions, modes))
      "reserve" => reservations.push(line.reservation(regions))
      "padding" => paddings.push(line.padding(regions))
      "free" => free_regions.push(line.free_region(regions))
      else => {}
    }
  }

  Note { regions, modes, entries, reservations, paddings, free_regions }
}

fn lines_of(text: Str) -> List<Line> {
  var lines = List<Line>()
  for index, line in text.trim_prefix("\u{feff}").lines() {
    words = line.cut('#').0.words().list()
    keyword = words.first() else continue
    lines.push(Line { number: index + 1, keyword, operands: copy words[1..] })
  }

  lines
}

fn Line.mistake(self, take message: Text) -> Mistake { Mistake { line: @number, message } }

fn Line.region(self, earlier: [Region]) -> Region {
  claim if succeeds {
    every other in earlier {
      other.name != result.name and not other.span.overlaps(result.span)
    }
  }

  [name, start, size] = @operands else fail @mistake("expected region NAME START SIZE")
  span = @span(start, size)
  for other in earlier {
    if other.name == name { fail @mistake("there's already a region named {name}") }
    if other.span.overlaps(span) { fail @mistake("{name} overlaps {other.name}") }
  }

  Region { name, span }
}

fn Line.add_modes(self, edit modes: List<Text>) {
  if @operands.is_empty() { fail @mistake("expected modes NAME...") }
  for name in @operands {
    if name == "always" or name.has(',') { fail @mistake("a mode can't be named {name}") }
    if modes.has(name) { fail @mistake("there's already a mode named {name}") }
    modes.push(name)
  }
}

fn Line.reservation(self, regions: [Region]) -> Reservation {
  [name, start, size] = @operands else fail @mistake("expected reserve NAME START SIZE")
  Reservation { name, span: @span_inside(regions, start, size) }
}

fn Line.padding(self, regions: [Region]) -> Padding {
  [start, size] = @operands else fail @mistake("expected padding START SIZE")
  Padding { line: @number, span: @span_inside(regions, start, size) }
}

fn Line.free_region(self, regions: [Region]) -> Region {
  [name] = @operands else fail @mistake("expected free REGION")
  @region_named(name, regions)
}

fn Line.region_named(self, name: Str, regions: [Region]) -> Region {
  regions.first_where(known => known.name == name)
    else fail @mistake("there's no region named {name}")
}

// A mistyped address would otherwise leave the memory that was meant unprotected.
fn Line.span_inside(self, regions: [Region], start: Str, size: Str) -> Span {
  span = @span(start, size)
  outside = spans.uncovered(span, regions.map(region => region.span)).first() else return span
  fail @mistake("{outside.range_text()} is in no region")
}

fn Line.entry(self, regions: [Region], modes: [Text]) -> Entry {
  claim if succeeds { names_only(result, regions, modes) }

  label = @operands.first() else fail @mistake("expected a name after {@keyword}")
  options = @options()
  var name = label, source = Source.symbol(none)
  if @keyword == "new" {
    source = :new(@size(options.get("size") else fail @mistake("{name} needs a size")))
  } else if options.has("size") {
    fail @mistake("only a new buffer takes a size, since the ELF file gives the others")
  } else if label.cut_text("@0x") is (before, some(digits)) {
    (name, source) = (before, :symbol(@quantity("0x{digits}")))
  }

  align = options.get("align") else fail @mistake("{name} needs an align")
  alignment = Alignment.of(@quantity(align)) else fail @mistake("{align} isn't a power of two")
  liveness = @liveness(options.get("live") else "always", modes)

  var region: Region? = none
  if options.get("in") is some(wanted) { region = @region_named(wanted, regions) }

  Entry { line: @number, name, source, alignment, liveness, region }
}

// Reads the pairs of words that follow a buffer's name.
fn Line.options(self) -> Map<Text, Text> {
  var options = Map<Text, Text>()
  for at in 1..@operands.size by 2 {
    key = @operands[at]
    if key is not "size" | "align" | "live" | "in" {
      fail @mistake("expected size, align, live or in, but found {key}")
    }

    if options.has(key) { fail @mistake("{key} is given twice") }
    options[key] = @operands.get(at + 1) else fail @mistake("expected a value after {key}")
  }

  options
}

// The modes come out in the order that they were declared, so equal sets compare as equal.
fn Line.liveness(self, word: Str, modes: [Text]) -> Liveness {
  if word == "always" { return :always }
  names = word.split(',').list()
  for name in names {
    if name.is_empty() { fail @mistake("expected a mode on each side of a comma") }
    if not modes.has(name) { fail @mistake("there's no mode named {name}") }
  }

  :during(modes.filter(mode => names.has(mode)))
}

fn Line.span(self, start: Str, size: Str) -> Span {
  span = Span.at(@quantity(start), @size(size))
  if span.end > i128(u64.max_value()) + 1 { fail @mistake("it ends past the last 64-bit address") }
  span
}

fn Line.size(self, word: Str) -> BufferSize {
  BufferSize.of(@quantity(word)) else fail @mistake("a size can't be 0")
}

fn Line.quantity(self, word: Str) -> u64 {
  parse_quantity(word)
    else fail @mistake("expected a 64-bit number such as 512, 0x200 or 4K, but found {word}")
}

// A leading zero is refused, because a linker script would read that number as octal.
fn parse_quantity(word: Str) -> u64? {
  (digits, unit) = split_unit(word)
  if digits.strip_prefix("0x") is some(hex) {
    return (try hex.bytes.parse_digits_u64(16)).checked_mul(unit)
  }

  if digits.size > 1 and digits.starts_with("0") { return none }
  (try digits.bytes.parse_digits_u64(10)).checked_mul(unit)
}

fn split_unit(word: Str) -> (Str, u64) {
  if word.strip_suffix("K") is some(digits) { return (digits, 1 << 10) }
  if word.strip_suffix("M") is some(digits) { return (digits, 1 << 20) }
  (word, 1)
}
