// These tests run the real main, with the real Go code, on generated ELF files.
import system { FakeDisk, FakeEnv, FakeLog, FakeStdout }
import ./elf_files { Flavor, elf_file, radio, section, symbol }
import ./samples { Mode, Sketch }

with Env = FakeEnv.new(),
  Fs, Disk = FakeDisk.new(),
  Log = FakeLog.new(),
  Stdout, Console = FakeStdout.new()

const radio_note = """
  region RAM 0x2000 4K
  modes run update
  buffer rx align 4 live run
  buffer tx align 4 live run
  buffer page align 256 live update

  """

fn run_on(file: [u8], text: Str) -> u8 {
  Fs.files["radio.elf"] = copy file
  Fs.files["radio.note"] = copy text.bytes
  Env.arguments = ["radio.elf", "radio.note"]
  main()
}

test "sharing makes room for one more buffer" {
  file = elf_file(radio(), each(Flavor.all))
  expect run_on(file, radio_note + "new fft size 1K align 32 live run") == 0
  expect Stdout.out == """
    RAM 0x00002000-0x00002fff: 4,096 bytes, with 512 fixed

      buffer  address      size  align  was         live    shares with
      rx      0x00002100  1,024      4  0x00002100  run     page
      page    0x00002100  2,048    256  0x00002700  update  rx, tx, fft
      tx      0x00002500    512      4  0x00002500  run     page
      fft     0x00002700  1,024     32  new         run     page

      fixed                  size  section  holds
      0x00002000-0x000020ff   256  .data    settings
      0x00002f00-0x00002fff   256  .bss     no symbol

      mode    buffers  with fixed  spare
      run       2,560       3,072  1,024
      update    2,048       2,560  1,536

      Sharing saves 2,048 bytes. The largest free span is 1,024 bytes, at 0x00002b00.

    Everything fits. Sharing saves 2,048 bytes.

    """
}

test "no fit says how far over it is and names the busiest mode" {
  expect run_on(elf_file(radio()), radio_note + "new fft size 1540 align 4 live update") == 1
  expect Stdout.out == """
    RAM 0x00002000-0x00002fff: 4,096 bytes, with 512 fixed

      fixed                  size  section  holds
      0x00002000-0x000020ff   256  .data    settings
      0x00002f00-0x00002fff   256  .bss     no symbol

      mode    buffers  with fixed  spare
      run       1,536       2,048  2,048
      update    3,588       4,100     -4

      The best plan is 4 bytes over: the largest free span would have to be that much longer.
      Mode update needs the most memory, 4,100 bytes.
      That's 4 bytes more than RAM has, so no plan can fit.

    No fit was found, so no addresses are proposed.

    """
}

test "a miss that no mode's total explains isn't called impossible" {
  // The only aligned address is 0x2800, which is 0x700 bytes below the stack.
  extra = "modes idle\nnew fft size 0x701 align 2K live idle"
  expect run_on(elf_file(radio()), radio_note + extra) == 1
  expect Stdout.out.contains("The best plan is 1 byte over")
  expect Stdout.out.contains("Each mode's total would fit")
}

test "if one region has no fit, no addresses are given for the others" {
  expect run_on(elf_file(radio()), radio_note + "region CCM 0x8000 8\nnew a size 9 align 1 in CCM")
    == 1
  expect Stdout.out.starts_with("CCM ") and not Stdout.out.contains("rx")
}

test "a fixed span names its largest occupants" {
  lines = "region RAM 0x2000 4K\nmodes run\nreserve stack 0x2f00 0x80\nnew a size 1 align 1"
  expect run_on(elf_file(radio()), lines) == 1
  expect Stdout.out.contains("0x00002000-0x00002fff  4,096  .data, .bss  page, rx, tx and 2 more\n")
}

test "warnings come just before the verdict" {
  expect run_on(elf_file(radio()), radio_note + "buffer settings align 4") == 0
  expect Stdout.out.ends_with(
    "moving or sharing it loses.\n\nEverything fits. Sharing saves 1,536 bytes.\n"
  )
}

test "a mistake in the note is reported with its line" {
  expect run_on(elf_file(radio()), radio_note + "buffer rz align 4") == 2
  expect Log.lines == ["overlay: radio.note:6: the ELF file has no variable named rz"]
  expect Stdout.out == ""
}

test "a file that isn't ELF is refused" {
  expect run_on("hello", radio_note) == 2
  expect Log.lines == ["overlay: radio.elf: it isn't an ELF file"]
}

test "a name can't send control codes to the terminal" {
  expect run_on(elf_file(radio()), radio_note + "region \u{1b}[2J 0 1") == 0
  expect Stdout.out.contains("\u{fffd}[2J") and not Stdout.out.has(0x1b)
}

test "a damaged byte anywhere in the ELF file gives a report or a refusal" {
  file = elf_file(radio(), each(Flavor.little32, Flavor.big64))
  for at in 0..file.size {
    var damaged = copy file
    damaged[at] ^= 0xff
    (Stdout.out, Log.lines) = ("", [])
    code = run_on(damaged, radio_note)
    expect (code, Stdout.out.is_empty(), Log.lines.size) is (0 | 1, false, 0) | (2, true, 1)
  }
}

// What a generated run of bytes is. All but the new buffers lie one after another in .bss.
type Role = described | undescribed | unnamed | new
type Items = List<(Role, Sketch)> where it.size <= 12
type Slack = u64 where 1 <= it <= 24

const ram_start: u64 = 0x1003

// Returns the ELF file, the note and the end of the region.
fn inputs_for(items: [(Role, Sketch)], slack: u64) -> (List<u8>, Text, u64) {
  var symbols = List<elf.Symbol>(), text = "modes boot run update sleep\n", end = ram_start
  for index, (role, sketch) in items {
    modes = sketch.modes.map(mode => mode.name).join(",")
    rest = "align {sketch.alignment} live {if modes.is_empty() { "always" } else { modes }}\n"
    if role is :new { text.add("new v{index} size {sketch.size} {rest}") }
    if role is :described { text.add("buffer v{index} {rest}") }
    if role is :described | :undescribed { symbols.push(symbol("v{index}", end, sketch.size, 1)) }
    if role is not :new { end += sketch.size }
  }

  text.add("region RAM {ram_start} {end - ram_start + slack}\n")
  sections = [section(1, ".bss", ram_start, end - ram_start)]
  (elf_file(Firmware { is_linked: true, sections, symbols, load_images: [] }), text, end + slack)
}

fn printed_address(name: Str) -> u64? {
  row = try Stdout.out.lines().first_where(line => line.starts_with("  {name} "))
  (try (try row.words().get(1)).strip_prefix("0x")).parse_digits_u64(16)
}

test "the printed addresses keep every rule, byte by byte" (items: Items, slack: Slack) {
  (file, text, ram_end) = inputs_for(items, slack)
  code = run_on(file, text)
  if code == 1 {
    expect Stdout.out.contains(" over: ") and Stdout.out.contains(" needs the most memory")
    expect not Stdout.out.contains("shares with")
    return
  }

  expect code == 0
  var owned = Set<(Mode, u64)>(), used = Set<u64>(), total = 0, old_start = ram_start
  for index, (role, sketch) in items {
    is_buffer = role is :described | :new
    start = if is_buffer { printed_address("v{index}") else panic("no row") } else { old_start }
    if role is not :new { old_start += sketch.size }
    expect ram_start <= start and start + sketch.size <= ram_end
    expect not is_buffer or start % sketch.alignment == 0
    modes =
      Mode.all.filter(mode => not is_buffer or sketch.modes.is_empty() or sketch.modes.has(mode))
    for address in start..start + sketch.size {
      for mode in modes { expect owned.add((mode, address)) }
      used.add(address)
      total += 1
    }
  }

  expect Stdout.out.contains("Everything fits. Sharing saves {total - used.size} byte")
}
