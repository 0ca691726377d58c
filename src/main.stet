// overlay ELF NOTE
//
// Exits with 0 if everything fits, 1 if no fit was found, 2 for bad input and 3 if output was lost.
import cli
import io
import system
import ./elf { Elf, Firmware }
import ./layout
import ./note { Mistake }
import ./report
import ./survey { Survey }

// Plans which of a firmware's buffers can share memory.
data Options {
  elf: cli.File,   // the linked firmware, with its symbols
  note: cli.File,  // the memory regions, and each buffer's modes and alignment
}

Options is cli.Cli { elf as "ELF", note as "NOTE" }

type BadInput { message: Text }

fn read_firmware(file: cli.File) -> Firmware {
  contents = io.read(file.path()) catch e { fail BadInput { message: e.unquoted() } }
  Elf.read(contents) catch e { fail BadInput { message: "{file}: {e.message}" } }
}

fn read_survey(options: Options) -> Survey {
  firmware = read_firmware(options.elf)
  text = io.read_text(options.note.path()) catch e { fail BadInput { message: e.unquoted() } }
  Survey(firmware, note.parse(text)) catch Mistake { line, message } {
    place = if line is some(number) { "{options.note}:{number}: " } else { "" }
    fail BadInput { message: place + message }
  }
}

fn report_error(exit_code: u8, message: Str) -> u8 {
  io.report(exit_code, "overlay: {system.unquoted_line(message)}")
}

fn main() -> u8 {
  options = cli.read<Options>("overlay") catch e { return cli.report(e) }
  found = read_survey(options) catch e { return report_error(2, e.message) }
  verdict = layout.plan_firmware(found)
  io.write_stdout(report.text(found, verdict)) catch e {
    return report_error(3, "the report is incomplete: {e.unquoted()}")
  }

  if verdict is :fits(_) { 0 } else { 1 }
}
