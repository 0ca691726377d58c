// Runs the real main, with the real Go code, on a fake machine. A file of tests gets that machine
// by `with main`.
import system { FakeDisk, FakeEnv, FakeLog, FakeStdout }
import ./elf_files { elf_file }

with Env = FakeEnv.new(),
  Fs, Disk, FileInfo, FileControl = FakeDisk.new(),
  Log = FakeLog.new(),
  Stdout, Console = FakeStdout.new()

pub fn run_on(file: [u8], text: [u8], options: Str = "") -> u8 {
  Fs.files["radio.elf"] = copy file
  Fs.files["radio.note"] = copy text
  Env.arguments = options.words().map(word => copy word) + ["radio.elf", "radio.note"]
  main()
}

// Runs --script, and checks that its file is replaced only if everything fits.
pub fn run_script_on(firmware: Firmware, text: Str) -> u8 {
  Fs.files["overlay.ld"] = copy "earlier".bytes
  code = run_on(elf_file(firmware), text, "--script overlay.ld")
  expect (Fs.files.get("overlay.ld") is some(saved) and saved == "earlier".bytes) == (code != 0)
  code
}

// The report's lines about one region, with single spaces between their words.
pub fn part_for(region: Str) -> Text? {
  printed = Stdout.out.utf8_lossy()
  lines = printed.lines()
  start = try lines.find_where(line => line.starts_with("{region} "))
  rest = lines[start + 1..]
  size = try rest.find_where(line => not line.is_empty() and not line.starts_with(" "))
  lines[start..start + 1 + size].map(line => line.words().list().join(" ")).join("\n") + "\n"
}
