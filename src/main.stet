// overlay [--only REGION | --script FILE | --check] ELF NOTE
//
// Exits with 0 if everything fits or is safe, 1 if not, 2 for bad input and 3 if output was lost.
import cli
import io
import system
import ./blocks
import ./elf { Elf, Firmware }
import ./faults
import ./layout
import ./note { Mistake, Note }
import ./problem { Region }
import ./report
import ./script
import ./script_refusals
import ./survey { Survey }
import ./relink

// Plans which of a firmware's buffers can share memory.
data Options {
  elf: cli.File,      // the linked firmware, with its symbols
  note: cli.File,     // the memory regions, and each buffer's modes and alignment
  only: Text?,        // plan just the buffers that go in REGION
  script: cli.File?,  // gather the buffers into blocks, and write their linker script to FILE
  check: Bool,        // judge the addresses as they are
}
  where only is none or (script is none and not check),
    "--only can't be combined with --script or --check",
    script is none or not check, "--script and --check can't be combined"

Options is cli.Cli {
  elf as "ELF", note as "NOTE", only as "--only REGION", script as "--script FILE"
}

type BadInput { message: Text }
type NotSaved { message: Text }

fn read_firmware(file: cli.File) -> Firmware {
  contents = io.read(file.path()) catch e { fail BadInput { message: e.unquoted() } }
  firmware = Elf.read(contents) catch e { fail BadInput { message: "{file}: {e.message}" } }
  relink.read_back(firmware)
}

fn read_survey(options: Options) -> Survey {
  firmware = read_firmware(options.elf)
  text = io.read_text(options.note.path()) catch e { fail BadInput { message: e.unquoted() } }
  survey_for(options, firmware, note.parse(text)) catch Mistake { line, message } {
    place = if line is some(number) { "{options.note}:{number}: " } else { "" }
    fail BadInput { message: place + message }
  }
}

fn survey_for(options: Options, firmware: Firmware, wanted: Note) -> Survey {
  if options.check { return faults.survey_as_built(firmware, wanted) }
  survey = Survey(firmware, wanted)
  if options.script is not none { script_refusals.check(survey) }
  survey
}

fn chosen_region(options: Options, wanted: Note) -> Region? {
  claim fails
    == (options.only is some(name) and every region in wanted.regions { region.name != name })
  claim if succeeds { result?.name == options.only }
  claim if succeeds and result is some(region) { wanted.regions.has(region) }

  name = try options.only
  wanted.regions.first_where(region => region.name == name)
    else fail BadInput { message: "{options.note} has no region named {name}" }
}

fn report_error(exit_code: u8, message: Str) -> u8 {
  io.report(exit_code, "overlay: {system.unquoted_line(message)}")
}

fn print_report(text: Str, is_good: Bool) -> u8 {
  io.write_stdout(text) catch e {
    return report_error(3, "the report is incomplete: {e.unquoted()}")
  }

  if is_good { 0 } else { 1 }
}

fn run_plan(survey: Survey, only: Region?) -> u8 {
  proved require if only is some(region) { survey.note.regions.has(region) }

  verdict = layout.plan_firmware(survey, only)
  print_report(report.text(survey, only, verdict), verdict is :fits(_))
}

fn run_script(survey: Survey, file: Path, inputs: [Path]) -> u8 {
  claim before io.save_or_print(_, _) { blocks.gather returned :fits(_) }

  verdict = blocks.gather(survey)
  if verdict is :fits(planned) {
    save_script(file, script.text(planned, survey.note.reservations), inputs) catch e {
      return report_error(3, "the script wasn't written: {e.message}")
    }
  }

  print_report(report.blocks_text(survey, verdict), verdict is :fits(_))
}

fn save_script(file: Path, text: Str, inputs: [Path]) {
  {
    if inputs.any(input => io.is_same_file(file, input)) {
      fail NotSaved { message: "it would replace one of the inputs" }
    }

    io.save_or_print(file, add => add(text))
  } catch io.Error(e) {
    fail NotSaved { message: e.unquoted() }
  }
}

fn run_check(survey: Survey) -> u8 {
  claim result == 3 or result == if faults.is_safe(survey) { 0 } else { 1 }

  listed = faults.all(survey)
  print_report(report.check_text(listed), listed.is_empty())
}

fn main() -> u8 {
  options = cli.read<Options>("overlay") catch e { return cli.report(e) }
  survey = read_survey(options) catch e { return report_error(2, e.message) }
  if options.script is some(file) {
    return run_script(survey, file.path(), [options.elf.path(), options.note.path()])
  }

  if options.check { return run_check(survey) }
  only = chosen_region(options, survey.note) catch e { return report_error(2, e.message) }
  run_plan(survey, only)
}
