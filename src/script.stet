// Words the blocks as text for GNU ld, to be included in SECTIONS.
//
// One section takes up a whole block, and holds nothing. Each buffer then has a section of its own
// at an address in there, which is marked INFO so that it takes no more memory. If those were
// ordinary sections, ld would reject the overlaps, unless two happened to start together. And if
// two did, it would stop checking any section for overlaps, even one that's pinned on top of the
// block.
import ./blocks { Block }
import ./note { Reservation }
import ./problem { Alignment, Buffer, Region }
import ./spans { Span, address_text }
import ./relink { block_section, buffer_section, end_symbol, start_symbol }

const heading = """
  /* Written by overlay --script. Compile with -fdata-sections, and INCLUDE this in SECTIONS, ahead
     of .bss. Then run overlay --check. */

  """

// This symbol keeps the location counter, which a block in another region mustn't carry off.
const saved_dot = "__overlay_dot"

// ld defines this symbol. It stands in for ADDR(.bss), which would have ld make .bss even if
// nothing goes there, and so defeat keep_bss's test.
const bss_symbol = ".startof..bss"
const bss_start = "ABSOLUTE(\"{bss_symbol}\")"

// The blocks may take all of .bss. ld would then drop it without moving the location counter there,
// and a following `_end = .;` would mark the end of whichever section came before.
//
// But ld keeps an empty section if KEEP names one of its inputs, and GNU as gives each object a
// plain .bss, which -fdata-sections leaves empty. This names those, outside archives, without
// taking them: they're writable, so ONLY_IF_RO has ld use the second .overlay_keep, whose ALIGNOF
// is 0. If there are none, ld uses the first, and only a variable can keep .bss. The same goes if
// they're sent to another section. ld then never makes .bss, so its ALIGNOF is 0.
const keep_bss = """

  .overlay_keep : ONLY_IF_RO \{
    KEEP(:*(.bss))
    ASSERT(SIZEOF(.bss) != 0 || (ALIGNOF(.overlay_keep) == 0 && ALIGNOF(.bss) != 0),
      "overlay: .bss is empty, and ld may drop it and misplace a symbol after it, such as _end. Leave a variable in .bss.");
  }
  .overlay_keep : \{ }

  """

// Returns the symbols that the script may add to a firmware.
pub fn own_symbols(regions: [Region]) -> List<Text> {
  regions.flat_map(region => [start_symbol(region), end_symbol(region)]) + [saved_dot, bss_symbol]
}

pub fn text(planned: [Block], reservations: [Reservation]) -> Text {
  if planned.is_empty() { return heading }
  heading + planned.map(block => block_text(block, reservations)).join("") + keep_bss
}

fn block_text(block: Block, reservations: [Reservation]) -> Text {
  region = block.estimate.problem.region
  (start, end) = (start_symbol(region), end_symbol(region))
  var lines = """

    {saved_dot} = ABSOLUTE(.);
    {block_section(region)} (NOLOAD) : ALIGN({block.estimate.alignment}) \{
      {start} = .;
      . += {block.estimate.size};
      {end} = .;
    } > "{region.name}"

    """

  reserved = reservations.map(one => one.span).filter(span => span.overlaps(region.span))
  (first, last) = ("ABSOLUTE({start})", "ABSOLUTE({start}) + {block.estimate.size - 1}")
  lines.add(assertions("{region.name}'s block", reservation_rules(first, last, reserved)))
  for index, buffer in block.plan.problem.buffers {
    lines.add(buffer_text(buffer, block.plan.starts[index], region, reserved))
  }

  lines.add(bss_assertion(region) + empty_bss_assertion(region, block.estimate.alignment))
  was_here = lies_in(saved_dot, saved_dot, region.span)
  lines + "\n. = {was_here} ? MAX({saved_dot}, ABSOLUTE({end})) : {saved_dot};\n"
}

// A .bss that's told to start where .data ends can start together with the block, which ld allows.
fn bss_assertion(region: Region) -> Text {
  (first, size) = (bss_start, "SIZEOF(.bss)")
  is_below = "{first} + {size} <= ABSOLUTE({start_symbol(region)})"
  is_above = "{first} >= ABSOLUTE({end_symbol(region)})"
  fault = ".bss is on {region.name}'s block. Let the linker pick its address"
  "\n" + assertion(if_bss_is_made(region, "{size} == 0 || {is_below} || {is_above}"), fault)
}

// If such a .bss is empty, it's the heap after it that would be on the block.
fn empty_bss_assertion(region: Region, alignment: Alignment) -> Text {
  (heap, start) = (bss_start, "ABSOLUTE({start_symbol(region)})")
  is_below = "ALIGN({heap}, {alignment}) < {start}"
  is_above = "{heap} >= ABSOLUTE({end_symbol(region)})"
  fault = ".bss is empty, and what follows it would be on {region.name}'s block"
  assertion(
    if_bss_is_made(region, "SIZEOF(.bss) != 0 || {is_below} || {is_above}"),
    "{fault}. Let the linker pick its address",
  )
}

// Without a .bss there's no bss_symbol, and keep_bss gives the reason. But ld only defines that
// symbol if it has met it in an early pass, when no section is made yet and the block has no size.
fn if_bss_is_made(region: Region, rule: Str) -> Text {
  "SIZEOF({block_section(region)}) != 0 && ALIGNOF(.bss) == 0 ? 1 :\n  {rule}"
}

fn assertion(rule: Str, fault: Str) -> Text { "ASSERT({rule},\n  \"overlay: {fault}.\")\n" }

fn assertions(subject: Str, rules: [(Text, Text)]) -> Text {
  rules.map(((rule, fault)) => assertion(rule, "{subject} {fault}")).join("")
}

fn buffer_text(buffer: Buffer, offset: u64, region: Region, reserved: [Span]) -> Text {
  (name, section) = (buffer.name, buffer_section(buffer.name))
  address = "ABSOLUTE({start_symbol(region)}) + {offset}"

  // Some targets keep small or large variables apart. No code may use a new buffer yet, so it's
  // kept from --gc-sections. Keeping the others could bring back a namesake that was thrown away.
  inputs = "*(.bss.{name} .sbss.{name} .lbss.{name})"
  kept = if buffer.old_start is none { "KEEP({inputs})" } else { inputs }

  // Without ABSOLUTE, ld would do its arithmetic on an offset in the section.
  (first, size) = ("ABSOLUTE(ADDR({section}))", "SIZEOF({section})")
  last = "{first} + {buffer.size - 1}"

  // If the compiler asks for more alignment than the address has, ld pads the section's start.
  is_padded = "{first} % ALIGNOF({section}) != 0"
  var rules: List<(Text, Text)> = [
    ("{size} != 0", "is missing. It has to be in .bss.{name}, as -fdata-sections puts it"),
    (
      "{size} == {buffer.size} || {size} == 0 || {is_padded}",
      "has changed size. It was planned with {buffer.size}",
    ),
    (
      "{first} == {address} && {first} % MAX({buffer.alignment}, ALIGNOF({section})) == 0",
      "can't sit at offset {offset}. The compiler may align it more than the note does",
    ),
    (lies_in(first, last, region.span), "isn't inside the note's {region.name}"),
  ]
  rules.append(reservation_rules(first, last, reserved))
  "\n{section} {address} (INFO) : \{ {kept} }\n" + assertions(name, rules)
}

fn reservation_rules(first: Str, last: Str, reserved: [Span]) -> List<(Text, Text)> {
  reserved.map(span => {
    is_clear = "{last} < {address_text(span.start)} || {first} > {address_text(span.end - 1)}"
    (is_clear, "is on the reservation at {span.range_text()}")
  })
}

fn lies_in(first: Str, last: Str, span: Span) -> Text {
  "{first} >= {address_text(span.start)} && {last} <= {address_text(span.end - 1)}"
}
