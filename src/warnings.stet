// Things that don't stop a plan, but that the developer should know before using one.
import ./elf { Firmware, Section, Symbol }
import ./figures
import ./matching { Located }
import ./problem { Region }
import ./spans { Span }
import ./survey { Survey }

// `only` limits just the warnings of unclaimed bytes. `freed` has any unclaimed bytes that count as
// free without a `free` line.
pub fn all(survey: Survey, only: Region? = none, freed: [Span] = []) -> List<Text> {
  var warnings = survey.firmware.sections.filter_map(section => outside_regions(section, survey))
  for index, one in survey.located {
    symbol = one.symbol else continue
    if lost_contents(symbol, survey.firmware) is some(warning) { warnings.push(warning) }
    if clashing_name(one, survey.located[..index], survey.undescribed) is some(other) {
      warnings.push(
        "{symbol.name} already shares bytes with {other}, and both can be live at once."
      )
    }
  }

  warnings
    + labels_in_padding(survey)
    + survey.planned_regions(only).filter_map(region => unclaimed_bytes(region, survey, freed))
}

fn unclaimed_bytes(region: Region, survey: Survey, freed: [Span]) -> Text? {
  if not survey.located.any(one => one.region == region) { return none }
  unclaimed = survey.fixed_unclaimed_in(region).flat_map(span => spans.uncovered(span, freed))
  size = unclaimed.sum(span => span.size())
  if size == 0 { return none }
  advice = "Reserve any stack or heap there, then add \"free {region.name}\"."
  "{region.name} has {figures.bytes(size)} unclaimed. {advice}"
}

// Refusing these would rule out true padding, which often begins at a label such as _edata.
fn labels_in_padding(survey: Survey) -> List<Text> {
  labels = survey.firmware.labels()
  var warnings = List<Text>()
  for padding in survey.note.paddings {
    for label in labels.filter(one => padding.span.has(one.address)) {
      subject = "the padding on line {padding.line}"
      warnings.push("{subject} covers {label.name}, which has no size and may be a variable.")
    }
  }

  warnings
}

// This is the only sign of a mistyped region, if all the buffers are new.
fn outside_regions(section: Section, survey: Survey) -> Text? {
  if not section.is_writable or section.size == 0 { return none }
  if survey.note.regions.any(region => region.span.overlaps(section.span())) { return none }
  "section {section.name}, at {section.span().range_text()}, is in no region."
}

fn lost_contents(symbol: Symbol, firmware: Firmware) -> Text? {
  section = try firmware.section_of(symbol)
  if not section.has_contents { return none }
  "{symbol.name} has initial contents in {section.name}, which moving or sharing it loses."
}

// Finds an alias, which a plan would part from its buffer, or an overlay that's already unsafe.
fn clashing_name(one: Located, earlier: [Located], undescribed: [Symbol]) -> Text? {
  span = (try one.symbol).span()
  for other in earlier {
    symbol = other.symbol else continue
    if symbol.span().overlaps(span) and other.buffer.is_live_with(one.buffer) { return symbol.name }
  }

  undescribed.first_where(symbol => symbol.span().overlaps(span))?.name
}
