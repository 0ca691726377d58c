// Examples of --script. The scripts in test/ link with the file that it writes.
import ../elf_files { elf_file }
import ../firmwares {
  crc_in_rx, firmware_of, in_bss, relinked, scattered, section, small_ram, symbol,
}
import ../main { run_on, run_script_on }

with main

const scattered_note = """
  region RAM 0x20000000 5120
  modes boot measure update
  buffer self_test align 4 live boot in RAM
  buffer samples align 32 live measure in RAM
  buffer page align 256 live update in RAM

  """

const replanned_note = """
  region RAM 0x20000000 100
  modes run update
  buffer header align 32 live run in RAM
  buffer frame align 32 in RAM
  buffer key align 4 live update in RAM

  """

test "a block can use the room that lies between undescribed variables" {
  extra = "new spectrum size 2559 align 32 live measure in RAM"
  expect run_script_on(scattered(), scattered_note + extra) == 0
  expect Stdout.out == """
    RAM: a block of 3,583 bytes, aligned to 256, leaves 1 byte spare.

    Warning: RAM has 1,024 bytes unclaimed. Reserve any stack or heap there, then add "free RAM".

    Everything fits. Sharing saves 2,560 bytes.

    """
}

test "if a block is over, only such blocks are listed" {
  extra = """
    new scratch size 64 align 8 in CCM
    new image size 2312 align 4 live update in RAM
    reserve stack 0x20001100 768
    free CCM
    free RAM
    """

  expect run_script_on(scattered(), "region CCM 0x10000000 1024\n" + scattered_note + extra) == 1
  expect Stdout.out == """
    RAM: a block of 3,848 bytes, aligned to 256, is 8 bytes over. Mode update needs the most memory, 5,128 bytes.

    No fit was found, so no addresses are proposed.

    """
}

test "each region with buffers gets a line, and the saving is never negative" {
  symbols = [
    symbol("header", 0x2000_0000, 10, 1),
    symbol("pad", 0x2000_000a, 22, 1),
    symbol("frame", 0x2000_0020, 40, 1),
    symbol("key", 0x2000_0048, 8, 1),
  ]
  lines = """
    region CCM 0x10000000 72
    region SDRAM 0x60000000 4096
    region RAM 0x20000000 256
    modes run update
    buffer header align 32 live run in CCM
    buffer frame align 32 in CCM
    buffer key align 4 live update in RAM
    new nonce size 6 align 2 live run in RAM
    free CCM
    """

  expect run_script_on(in_bss([(0x2000_0000, 256)], symbols), lines) == 0
  expect Stdout.out == """
    CCM: a block of 72 bytes, aligned to 32, leaves 0 bytes spare.
    RAM: a block of 8 bytes, aligned to 4, leaves 50 bytes spare.

    Everything fits. Sharing saves 0 bytes.

    """
}

test "a note with no buffers gets a script with no blocks" {
  expect run_script_on(scattered(), "region RAM 0x20000000 5120\nmodes run") == 0
  expect Stdout.out == "Everything fits. Sharing saves 0 bytes.\n"
}

test "a block may fit only if it has over 8 buffers, and each mode's total would" {
  (count, room) = (each(8, 9), each(7..=10))
  var lines = "region R 0 {room}\nfree R\nmodes idle run\n"
  for at in 0..count { lines.add("new v{at} size 1 align 2 live run\n") }
  expect run_script_on(firmware_of([], []), lines) == 1
  size = 2 * count - 1
  outlook = if count == 9 and room >= 9 { " A fit may exist." } else { "" }
  expect Stdout.out.starts_with(
    "R: a block of {size} bytes, aligned to 2, is {size - room} bytes over. "
      + "Mode run needs the most memory, {count} bytes.{outlook}\n\n"
  )
}

test "a block of nine that's over only by its holes says that a fit may exist" {
  var lines = "region RAM 0x20000000 144\nfree RAM\nmodes idle run\n"
  for at in 0..9 { lines.add("new slot{at} size 12 align 16 live run\n") }
  firmware = in_bss([(0x2000_0000, 16)], [symbol("ticks", 0x2000_0000, 16, 1)])
  expect run_script_on(firmware, lines) == 1
  expect Stdout.out == """
    RAM: a block of 140 bytes, aligned to 16, is 12 bytes over. Mode run needs the most memory, 124 bytes. A fit may exist.

    No fit was found, so no addresses are proposed.

    """
}

test "--script and --check can't be combined" {
  expect run_on(elf_file(scattered()), scattered_note, "--check --script overlay.ld") == 2
  expect Stdout.out == "" and not Fs.files.has("overlay.ld")
}

test "a script that can't be written, or would replace an input, exits with 3" {
  (file, target) = (elf_file(scattered()), each("missing/overlay.ld", "radio.elf", "radio.note"))
  expect run_on(file, scattered_note, "--script {target}") == 3
  expect Stdout.out == "" and Log.lines[0].starts_with("overlay: the script wasn't written: ")
  expect Fs.files.get("radio.elf") == file and Fs.files.get("radio.note") == scattered_note.bytes
}

test "a script that would replace the note says so, and leaves the note as it was" {
  lines = small_ram + "buffer tx align 4 live b"
  expect run_on(elf_file(crc_in_rx()), lines, "--script radio.note") == 3
  expect Log.lines == ["overlay: the script wasn't written: it would replace one of the inputs"]
  expect Stdout.out == "" and Fs.files.get("radio.note") == lines.bytes
}

test "--script refuses one of two variables with the same name" {
  symbols = [
    symbol("packet", 0x2000_0000, 256, 1),
    symbol("packet", 0x2000_0100, 256, 1),
    symbol("page", 0x2000_0200, 512, 1),
  ]
  lines = """
    region RAM 0x20000000 1024
    modes run update
    buffer packet@0x20000000 align 4 live run in RAM
    buffer page align 4 live update in RAM
    """

  expect run_script_on(in_bss([(0x2000_0000, 1024)], symbols), lines) == 2
  expect Log.lines
    == ["overlay: radio.note:3: another symbol is named packet too, so rename one of them"]
  expect Stdout.out == ""
}

test "--script refuses a buffer with initial contents" {
  sections = [section(1, ".data", 0x2000_0000, 64), section(2, ".bss", 0x2000_0040, 64)]
  symbols = [symbol("sine_table", 0x2000_0000, 64, 1), symbol("page", 0x2000_0040, 64, 2)]
  lines = """
    region RAM 0x20000000 128
    modes run update
    buffer sine_table align 4 live run in RAM
    buffer page align 4 live update in RAM
    """

  expect run_script_on(firmware_of(sections, symbols), lines) == 2
  expect Log.lines
    == ["overlay: radio.note:3: sine_table has initial contents in .data, which a block would lose"]
  expect Stdout.out == ""
}

test "--script refuses a buffer whose last byte is an undescribed variable" {
  lines = small_ram + "buffer tx align 4 live b\nbuffer rx align 4 live a"
  expect run_script_on(crc_in_rx(), lines) == 2
  expect Log.lines == ["overlay: radio.note:5: rx shares bytes with crc, which isn't described"]
  expect Stdout.out == ""
}

test "--script refuses a function's numbered static, which the other runs accept" {
  symbols = [symbol("buf.12", 0x2000_0000, 64, 1), symbol("tx", 0x2000_0040, 32, 1)]
  firmware = in_bss([(0x2000_0000, 96)], symbols)
  lines = small_ram + "buffer tx align 32 live b\nbuffer buf.12 align 32 live a"
  expect run_script_on(firmware, lines) == 2
  expect Log.lines
    == ["overlay: radio.note:5: the compiler may renumber buf.12, so move it out of its function"]
  expect Stdout.out == ""
  expect run_on(elf_file(firmware), lines, each("", "--only RAM", "--check")) == 0
}

test "--script accepts other dots and digits, and a numbered static that isn't described" {
  symbols = [
    symbol("receive.buf", 0x2000_0000, 48, 1),
    symbol("count.0", 0x2000_0060, 4, 1),
    symbol("tx2", 0x2000_0030, 32, 1),
    symbol("log.2nd", 0x2000_0050, 16, 1),
  ]
  lines = """
    buffer receive.buf align 4 live a
    buffer tx2 align 4 live b
    buffer log.2nd align 4 live b
    """

  expect run_script_on(in_bss([(0x2000_0000, 100)], symbols), small_ram + lines) == 0
  expect Stdout.out == """
    RAM: a block of 48 bytes, aligned to 4, leaves 972 bytes spare.

    Everything fits. Sharing saves 48 bytes.

    """
}

test "the holes in an earlier block are free for the next" {
  expect run_script_on(relinked(), replanned_note) == 0
  expect Stdout.out == """
    RAM: a block of 72 bytes, aligned to 32, leaves 0 bytes spare.

    Warning: RAM has 4 bytes unclaimed. Reserve any stack or heap there, then add "free RAM".

    Everything fits. Sharing saves 0 bytes.

    """
}

test "without --script, those holes are unclaimed like any others" {
  expect run_on(elf_file(relinked()), replanned_note) == 0
  expect Stdout.out.contains("Warning: RAM has 20 bytes unclaimed.")
}

test "what's reserved or undescribed in an earlier block stays fixed" {
  var firmware = relinked(), lines = copy replanned_note
  if each(true, false) {
    lines.add("reserve mailbox 0x20000010 1")
  } else {
    firmware.symbols.push(symbol("mailbox", 0x2000_0010, 1, none))
  }

  expect run_script_on(firmware, lines) == 1
  expect Stdout.out.contains("is 1 byte over. Mode update needs the most memory, 85 bytes.\n")
}

test "there's no earlier block unless its two symbols mark one" {
  var firmware = relinked()
  match each(0..5) {
    0 => _ = firmware.symbols.remove(4)
    1 => _ = firmware.symbols.remove(5)
    2 => firmware.symbols[4].address += 0x50
    3 => firmware.symbols[5].name = "__overlay_CCM_end"
    else => firmware.symbols.push(symbol("__overlay_RAM_end", 0x2000_0064, 0, 4))
  }

  expect run_script_on(firmware, replanned_note) == 1
  expect Stdout.out.contains("is 16 bytes over.") and Stdout.out.contains("20 bytes unclaimed.")
}
