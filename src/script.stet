// Words the blocks as text for GNU ld, to be included in SECTIONS.
//
// One section takes up a whole block, and holds nothing. Each buffer then has a section of its own
// at an address in there, which is marked INFO so that it takes no more memory. If those were
// ordinary sections, ld would reject the overlaps, unless two happened to start together. And if
// two did, it would stop checking any section for overlaps, even one that's pinned on top of the
// block.
part bss_guard

import ./blocks { Block }
import ./note { Reservation }
import ./problem { Buffer, Region }
import ./relink { block_section, buffer_section, end_symbol, start_symbol }
import ./spans { Span, address_text }

const heading = """
  /* Written by overlay --script. Compile with -fdata-sections, and INCLUDE this in SECTIONS, ahead
     of .bss. Then run overlay --check. */

  """

// This symbol holds the location counter while a block is laid out.
const saved_dot = "__overlay_dot"

// Returns the symbols that the script may add to a firmware.
pub fn own_symbols(regions: [Region]) -> List<Text> {
  regions.flat_map(region => [start_symbol(region), end_symbol(region)]) + [saved_dot, bss_symbol]
}

pub fn text(planned: [Block], reservations: [Reservation]) -> Text {
  if planned.is_empty() { return heading }
  heading + planned.map(block => block_text(block, reservations)).join("") + keep_bss
}

fn block_text(block: Block, reservations: [Reservation]) -> Text {
  region = block.estimate.problem.region
  (start, end) = (start_symbol(region), end_symbol(region))
  var lines = """
    {block_section(region)} (NOLOAD) : ALIGN({block.estimate.alignment}) \{
      {start} = .;
      . += {block.estimate.size};
      {end} = .;
    } > "{region.name}"

    """

  reserved = reservations.map(one => one.span).filter(span => span.overlaps(region.span))
  (first, last) = ("ABSOLUTE({start})", "ABSOLUTE({start}) + {block.estimate.size - 1}")
  lines.add(assertions("{region.name}'s block", reservation_rules(first, last, reserved)))
  for index, buffer in block.plan.problem.buffers {
    lines.add(buffer_text(buffer, block.plan.starts[index], region, reserved))
  }

  restoring_location_counter(region, lines + keep_bss_off(block))
}

// A block's sections move ld's location counter, and the next section may start from that, as
// `.bss . :` does. So the counter is saved before them. If it was in the block's region, it then
// moves past the block. Otherwise it goes back, so that the block can't carry it to another region.
fn restoring_location_counter(region: Region, sections: Str) -> Text {
  was_here = lies_in(saved_dot, saved_dot, region.span)
  past_block = "MAX({saved_dot}, ABSOLUTE({end_symbol(region)}))"
  "\n{saved_dot} = ABSOLUTE(.);\n{sections}\n. = {was_here} ? {past_block} : {saved_dot};\n"
}

fn buffer_text(buffer: Buffer, offset: u64, region: Region, reserved: [Span]) -> Text {
  (name, section) = (buffer.name, buffer_section(buffer.name))
  address = "ABSOLUTE({start_symbol(region)}) + {offset}"

  // Some targets keep small or large variables apart. No code may use a new buffer yet, so it's
  // kept from --gc-sections. Keeping the others could bring back a namesake that was thrown away.
  inputs = "*(.bss.{name} .sbss.{name} .lbss.{name})"
  kept = if buffer.old_start is none { "KEEP({inputs})" } else { inputs }

  // Without ABSOLUTE, ld would do its arithmetic on an offset in the section.
  (first, size) = ("ABSOLUTE(ADDR({section}))", "SIZEOF({section})")
  last = "{first} + {buffer.size - 1}"

  // If the compiler asks for more alignment than the address has, ld pads the section's start.
  is_padded = "{first} % ALIGNOF({section}) != 0"
  var rules: List<(Text, Text)> = [
    ("{size} != 0", "is missing. It has to be in .bss.{name}, as -fdata-sections puts it"),
    (
      "{size} == {buffer.size} || {size} == 0 || {is_padded}",
      "has changed size. It was planned with {buffer.size}",
    ),
    (
      "{first} == {address} && {first} % MAX({buffer.alignment}, ALIGNOF({section})) == 0",
      "can't sit at offset {offset}. The compiler may align it more than the note does",
    ),
    (lies_in(first, last, region.span), "isn't inside the note's {region.name}"),
  ]
  rules.append(reservation_rules(first, last, reserved))
  "\n{section} {address} (INFO) : \{ {kept} }\n" + assertions(name, rules)
}

fn reservation_rules(first: Str, last: Str, reserved: [Span]) -> List<(Text, Text)> {
  reserved.map(span => {
    is_clear = "{last} < {address_text(span.start)} || {first} > {address_text(span.end - 1)}"
    (is_clear, "is on the reservation at {span.range_text()}")
  })
}

fn lies_in(first: Str, last: Str, span: Span) -> Text {
  "{first} >= {address_text(span.start)} && {last} <= {address_text(span.end - 1)}"
}

// Each rule comes with what to say of the subject if it's broken.
fn assertions(subject: Str, rules: [(Text, Text)]) -> Text {
  rules.map(((rule, fault)) => "ASSERT({rule},\n  \"overlay: {subject} {fault}.\")\n").join("")
}
