// Words the outcome for the developer.
import printf
import unicode
import ./blocks { Estimate }
import ./faults { Fault }
import ./figures { bytes, count }
import ./plan { Plan }
import ./problem { Liveness, Problem, Region }
import ./search { Verdict }
import ./spans { Span, address_text }
import ./survey { Survey }
import ./warnings

// A longer list of names would bury the table.
const max_names = 3

pub fn text(survey: Survey, only: Region?, verdict: Verdict) -> Text {
  (sections, saving): (List<Text>, i128?) = match verdict {
    :fits(plans) =>
      (plans.map(plan => plan_section(survey, only, plan)), plans.sum(plan => plan.bytes_saved()))
    :no_fit(misses) =>
      (misses.map(miss => miss_section(survey, only, miss.problem, miss.over)), none)
  }

  concluded(sections, warnings.all(survey, only), saving)
}

pub fn blocks_text(survey: Survey, verdict: blocks.Verdict) -> Text {
  (lines, saving): (List<Text>, i128?) = match verdict {
    :fits(planned) =>
      (planned.map(block => block_line(block.estimate)), blocks.bytes_saved(planned))
    :no_fit(misses) => (misses.map(miss => block_line(miss)), none)
  }

  freed = survey.note.regions.flat_map(region => blocks.old_holes(survey, region))
  cautions = warnings.all(survey, freed: freed)
  concluded(if lines.is_empty() { [] } else { [lines.join("")] }, cautions, saving)
}

fn block_line(estimate: Estimate) -> Text {
  (problem, spare) = (estimate.problem, estimate.spare())
  block = "{problem.region.name}: a block of {bytes(estimate.size)}, aligned to {count(estimate.alignment)}"
  if spare >= 0 { return "{block}, leaves {bytes(spare)} spare.\n" }

  mode = problem.busiest_mode()
  may_fit = spare_in(problem, mode) >= 0 and not search.tries_every_order(problem)
  outlook = if may_fit { " A fit may exist." } else { "" }
  "{block}, is {bytes(-spare)} over. {busiest_text(problem, mode)}{outlook}\n"
}

fn busiest_text(problem: Problem, mode: Str) -> Text {
  "Mode {mode} needs the most memory, {bytes(total_in(problem, mode))}."
}

// Adds the warnings and the last line. There's a saving only if everything fits.
fn concluded(take sections: List<Text>, cautions: [Text], saving: i128?) -> Text {
  if not cautions.is_empty() {
    sections.push(cautions.map(warning => "Warning: {warning}\n").join(""))
  }

  sections.push(match saving {
    some(saved) => "Everything fits. Sharing saves {bytes(saved)}.\n"
    none => "No fit was found, so no addresses are proposed.\n"
  })

  // Names come from the user's files, and may hold anything.
  sections.join("\n").split('\n').map(line => printf.replace_control_chars(line)).join("\n")
}

pub fn check_text(listed: [Fault]) -> Text {
  lines = listed.map(fault => "Fault: {printf.replace_control_chars(fault_text(fault))}.\n")
  lines.join("")
    + if listed.is_empty() { "The firmware is safe.\n" } else { "The firmware isn't safe.\n" }
}

fn fault_text(fault: Fault) -> Text {
  match fault {
    :misaligned(buffer, alignment) => "{buffer} isn't aligned to {count(alignment)}"
    :outside(buffer, region) => "{buffer} isn't inside {region}"
    :on_fixed(buffer, from) => "{buffer} is on fixed bytes, from {address_text(from)}"
    :buffer_clash(buffer, earlier, mode) =>
      "{buffer} shares bytes with {earlier}, and both are live in {mode}"
    :on_reservation(symbol, reservation) => "{symbol} is on the reservation {reservation}"
    :block_on_reservation(region, reservation) =>
      "{region}'s block is on the reservation {reservation}"
    :undescribed_clash(variable, earlier) =>
      "{variable} shares bytes with {earlier}, and neither is described"
  }
}

fn plan_section(survey: Survey, only: Region?, plan: Plan) -> Text {
  if plan.problem.buffers.is_empty() {
    return heading(plan.problem) + "  It has no buffers to place.\n"
  }

  room = match plan.free_spans().max_by(span => span.size()) {
    some(span) => "The largest free span is {bytes(span.size())}, at {address_text(span.start)}."
    none => "No byte is left free."
  }

  summary = "Sharing saves {bytes(plan.bytes_saved())}. {room}\n"
  tables = [buffer_table(plan), fixed_table(survey, only, plan.problem), mode_table(plan.problem)]
  heading(plan.problem) + indented(tables + [summary])
}

fn miss_section(survey: Survey, only: Region?, problem: Problem, over: i128) -> Text {
  mode = problem.busiest_mode()
  excess = -spare_in(problem, mode)
  outlook = if excess > 0 {
    "That's {bytes(excess)} more than {problem.region.name} has, so no plan can fit."
  } else if search.tries_every_order(problem) {
    "Each mode's total would fit, but not around the fixed bytes, alignments and other modes."
  } else {
    "Each mode's total would fit. There are too many buffers to try every order, so a fit may exist."
  }

  summary = """
    The best plan is {bytes(over)} over: the largest free span would have to be that much longer.
    {busiest_text(problem, mode)}
    {outlook}
    """

  heading(problem) + indented([fixed_table(survey, only, problem), mode_table(problem), summary])
}

fn heading(problem: Problem) -> Text {
  region = problem.region
  sizes = "{bytes(region.span.size())}, with {count(problem.fixed_size())} fixed"
  "{region.name} {region.span.range_text()}: {sizes}\n"
}

fn buffer_table(plan: Plan) -> Text {
  buffers = plan.problem.buffers
  placed = plan.spans()
  by_address = List.filled_by(buffers.size, index => index).sorted_by(index => plan.starts[index])
  var rows: List<List<Text>> = [
    ["buffer", "address", "size", "align", "was", "live", "shares with"],
  ]
  for index in by_address {
    buffer = buffers[index]
    sharers = by_address.filter(other => other != index and placed[other].overlaps(placed[index]))
    rows.push([
      buffer.name,
      address_text(plan.starts[index]),
      count(buffer.size),
      count(buffer.alignment),
      if buffer.old_start is some(start) { address_text(start) } else { "new" },
      liveness_text(buffer.liveness),
      name_list(sharers, other => buffers[other].name) else "-",
    ])
  }

  unicode.format_table(rows, [:left, :left, :right, :right])
}

// Shows what the buffers had to fit around, with the largest occupants of each span first, since
// those are the most worth describing. It's empty if nothing is fixed.
fn fixed_table(survey: Survey, only: Region?, problem: Problem) -> Text {
  reserved = survey.note.reservations.map(one => Named { name: one.name, span: one.span })
  symbols = survey.unmoved_symbols(only).map(one => Named { name: one.name, span: one.span() })
  sections = survey.firmware.sections.map(one => Named { name: one.name, span: one.span() })
  labels =
    survey.firmware.labels().map(one => Named { name: one.name, span: Span.at(one.address, 1) })
  occupants = (reserved + symbols).sorted_by(one => -one.span.size())

  unclaimed = survey.fixed_unclaimed_in(problem.region)
  var runs = unclaimed.map(span => (span, copy "unclaimed"))
  for span in spans.uncovered(problem.region.span, problem.free_spans() + unclaimed) {
    runs.push((span, names_in(span, occupants) else names_in(span, labels) else "no symbol"))
  }

  var rows: List<List<Text>> = [["fixed", "size", "section", "holds"]]
  for (span, holds) in runs.sorted_by(run => run.0.start) {
    rows.push([span.range_text(), count(span.size()), names_in(span, sections) else "-", holds])
  }

  if rows.size == 1 { "" } else { unicode.format_table(rows, [:left, :right]) }
}

type Named { name: Text, span: Span }

fn names_in(span: Span, candidates: [Named]) -> Text? {
  name_list(candidates.filter(one => one.span.overlaps(span)), one => one.name)
}

fn name_list<T>(items: [T], name_of: fn(T) -> Text) -> Text? {
  if items.is_empty() { return none }
  names = items.first_items(max_names).map(item => name_of(item)).join(", ")
  if items.size > max_names { "{names} and {items.size - max_names} more" } else { names }
}

fn liveness_text(liveness: Liveness) -> Text {
  match liveness {
    :always => "always"
    :during(modes) => modes.join(",")
  }
}

fn total_in(problem: Problem, mode: Str) -> i128 { problem.fixed_size() + problem.need_in(mode) }

fn spare_in(problem: Problem, mode: Str) -> i128 {
  problem.region.span.size() - total_in(problem, mode)
}

fn mode_table(problem: Problem) -> Text {
  var rows: List<List<Text>> = [["mode", "buffers", "with fixed", "spare"]]
  for mode in problem.modes {
    figures = [problem.need_in(mode), total_in(problem, mode), spare_in(problem, mode)]
    rows.push([mode] + figures.map(figure => count(figure)))
  }

  unicode.format_table(rows, [:left, :right, :right, :right])
}

// Puts a blank line before each paragraph.
fn indented(paragraphs: [Text]) -> Text {
  var joined = ""
  for paragraph in paragraphs {
    if not paragraph.is_empty() { joined.add("\n") }
    for line in paragraph.lines() { joined.add("  {line}\n") }
  }

  joined
}
