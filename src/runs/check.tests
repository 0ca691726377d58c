// Examples of --check.
import ../elf { Section, Symbol }
import ../elf_files { elf_file }
import ../firmwares {
  crc_in_rx, firmware_of, in_bss, relinked, section, small_ram, symbol, thread_local,
}
import ../main { run_on }

with main

const relinked_note = """
  region RAM 0x20000000 256
  modes run update
  buffer header align 32 live run in RAM
  buffer frame align 32 in RAM
  reserve stack 0x20000060 64

  """

test "--check passes a safe firmware, and gives no warnings" {
  key = each("new key size 16 align 4 live update in RAM", "buffer key align 4 live update")
  expect run_on(elf_file(relinked()), relinked_note + key, "--check") == 0
  expect Stdout.out == "The firmware is safe.\n"
}

test "--check lists each kind of fault, in order" {
  sections: List<(u64, u64)> = [
    (0x2000_0000, 64),
    (0x2000_0020, 64),
    (0x2000_0028, 64),
    (0x2000_0064, 28),
  ]
  symbols = [
    symbol("rx", 0x2000_0000, 64, 1),
    symbol("page", 0x2000_0020, 64, 2),
    symbol("tx", 0x2000_0028, 64, 3),
    symbol("log", 0x2000_0070, 16, 4),
    symbol("ticks", 0x2000_0064, 12, 4),
  ]
  lines = """
    region RAM 0x20000000 256
    region CCM 0x10000000 256
    modes boot update run
    buffer rx align 4 live run in RAM
    buffer page align 32 live boot,update in RAM
    buffer tx align 32 live run,update in CCM
    reserve stack 0x2000006c 148
    """

  expect run_on(elf_file(in_bss(sections, symbols)), lines, "--check") == 1
  expect Stdout.out == """
    Fault: tx isn't aligned to 32.
    Fault: tx isn't inside CCM.
    Fault: tx is on fixed bytes, from 0x20000064.
    Fault: tx shares bytes with rx, and both are live in run.
    Fault: tx shares bytes with page, and both are live in update.
    Fault: ticks is on the reservation stack.
    Fault: log is on the reservation stack.
    The firmware isn't safe.

    """
}

test "--check faults variables that a block has pushed onto the stack" {
  sections: List<(u64, u64)> = [(0x2000_0100, 528), (0x2000_0310, 32), (0x2000_0320, 64)]
  symbols = [
    symbol("fft", 0x2000_0100, 528, 1),
    symbol("errors", 0x2000_0324, 12, 2),
    symbol("ticks", 0x2000_0320, 4, 2),
    symbol("uptime", 0x2000_0310, 16, 2),
    symbol("stack", 0x2000_0320, 64, 3),
  ]
  lines = small_ram + "buffer fft align 256 live a"
  expect run_on(elf_file(in_bss(sections, symbols)), lines, "--check") == 1
  expect Stdout.out == """
    Fault: ticks shares bytes with stack, and neither is described.
    Fault: errors shares bytes with stack, and neither is described.
    The firmware isn't safe.

    """
}

test "--check faults buffers that still share bytes once they're out of the note" {
  symbols = [
    symbol("tx", 0x2000_0000, 64, 1),
    symbol("page", 0x2000_0020, 32, 2),
    symbol("rx", 0x2000_0000, 64, 3),
  ]
  firmware = in_bss(symbols.map(one => (one.address, one.size)), symbols)
  expect run_on(elf_file(firmware), small_ram, "--check") == 1
  expect Stdout.out == """
    Fault: tx shares bytes with rx, and neither is described.
    Fault: page shares bytes with rx, and neither is described.
    The firmware isn't safe.

    """
}

test "--check faults no aliases, functions, constants, thread-locals or variables in no region" {
  sections = [
    section(1, ".bss", 0x2000_0000, 96),
    section(2, ".ram_a", 0x2000_0100, 32),
    section(3, ".ram_b", 0x2000_0100, 32),
    Section { ..section(4, ".table", 0x2000_0200, 16), is_writable: false },
    section(5, ".work", 0x2000_0200, 16),
    section(6, ".ccm_a", 0x1000_0000, 16),
    section(7, ".ccm_b", 0x1000_0000, 16),
    thread_local(8, ".tbss", 0x2000_0000, 8),
  ]
  symbols = [
    symbol("buf.0", 0x2000_0020, 64, 1),
    symbol("config", 0x2000_0000, 32, 1),
    symbol("settings", 0x2000_0000, 32, 1),
    symbol("baud", 0x2000_0004, 4, 1),
    Symbol { ..symbol("erase", 0x2000_0100, 32, 2), is_function: true },
    Symbol { ..symbol("filter", 0x2000_0100, 32, 3), is_function: true },
    symbol("sine", 0x2000_0200, 16, 4),
    symbol("sums", 0x2000_0200, 16, 5),
    symbol("left", 0x1000_0000, 16, 6),
    symbol("right", 0x1000_0000, 16, 7),
    symbol("state", 0x2000_0000, 8, 8),
  ]
  lines = small_ram + "buffer buf.0 align 32 live a\nreserve stack 0x20000300 256"
  expect run_on(elf_file(firmware_of(sections, symbols)), lines, "--check") == 0
  expect Stdout.out == "The firmware is safe.\n"
}

test "--check faults a reservation in a block's hole, but not one that touches the block" {
  symbols = [
    symbol("tx", 0x2000_0000, 100, 1),
    symbol("rx", 0x2000_0200, 100, 2),
    symbol("__overlay_RAM_start", 0x2000_0000, 0, 1),
    symbol("__overlay_RAM_end", 0x2000_0264, 0, 2),
  ]
  lines = """
    buffer rx align 512
    buffer tx align 512
    reserve mailbox 0x200001f0 16
    reserve heap 0x20000264 64
    """

  firmware = in_bss([(0x2000_0000, 100), (0x2000_0200, 100)], symbols)
  expect run_on(elf_file(firmware), small_ram + lines, "--check") == 1
  expect Stdout.out
    == "Fault: RAM's block is on the reservation mailbox.\nThe firmware isn't safe.\n"
}

test "--check faults just the thread-local variable that's on a reservation" {
  sections = [
    section(1, ".bss", 0x2000_0000, 64),
    thread_local(2, ".tdata", 0x2000_0300, 8),
    thread_local(3, ".tbss", 0x2000_0308, 72),
  ]
  symbols = [
    symbol("rx", 0x2000_0000, 64, 1),
    symbol("seed", 0x2000_0300, 8, 2),
    symbol("last_error", 0x2000_0308, 8, 3),
    symbol("state", 0x2000_0310, 64, 3),
  ]
  lines = small_ram + "buffer rx align 32 live a\nreserve stack 0x20000310 240"
  expect run_on(elf_file(firmware_of(sections, symbols)), lines, "--check") == 1
  expect Stdout.out == "Fault: state is on the reservation stack.\nThe firmware isn't safe.\n"
}

test "a reservation lists thread-local variables among its symbols, then blocks, and clashes come last" {
  symbols = [
    symbol("rx", 0x2000_0100, 64, 1),
    symbol("crash", 0x2000_0150, 16, 2),
    symbol("ticks", 0x2000_0140, 8, 3),
    symbol("queue", 0x2000_0000, 16, 4),
    symbol("boot_args", 0x2000_000c, 8, 5),
    symbol("state", 0x2000_0148, 8, 6),
  ]
  marks = [
    symbol("__overlay_RAM_start", 0x2000_0100, 0, 1),
    symbol("__overlay_RAM_end", 0x2000_0140, 0, 1),
  ]
  var firmware = in_bss(symbols.map(one => (one.address, one.size)), symbols[..] + marks)
  firmware.sections[5].is_thread_local = true
  lines = "buffer rx align 32 live a\nreserve heap 0x2000013f 64\nreserve vectors 0x20000000 4"
  expect run_on(elf_file(firmware), small_ram + lines, "--check") == 1
  expect Stdout.out == """
    Fault: rx is on fixed bytes, from 0x2000013f.
    Fault: ticks is on the reservation heap.
    Fault: state is on the reservation heap.
    Fault: crash is on the reservation heap.
    Fault: RAM's block is on the reservation heap.
    Fault: queue is on the reservation vectors.
    Fault: boot_args shares bytes with queue, and neither is described.
    The firmware isn't safe.

    """
}

table NotBuilt | line: Str                   | message: Str {
  smaller      | "new key size 17 align 4"   | "key has 16 bytes in the ELF file, not 17"
  larger       | "new key size 15 align 4"   | "key has 16 bytes in the ELF file, not 15"
  missing      | "new nonce size 16 align 4" | "the ELF file has no variable named nonce"
  twice        | "new frame size 40 align 4" | "frame is described twice"
}

test "--check refuses a new buffer that wasn't built as its line says" {
  wrong = each(NotBuilt.all)
  expect run_on(elf_file(relinked()), relinked_note + wrong.line, "--check") == 2
  expect Log.lines == ["overlay: radio.note:6: {wrong.message}"]
  expect Stdout.out == ""
}

test "--check gives both sizes of a new buffer that was built smaller" {
  expect run_on(elf_file(crc_in_rx()), small_ram + "new tx size 48 align 4 live b", "--check") == 2
  expect Log.lines == ["overlay: radio.note:4: tx has 32 bytes in the ELF file, not 48"]
  expect Stdout.out == ""
}

test "a name can't add a line to what --check prints" {
  firmware = in_bss([(0x2000, 4)], [symbol("a\nb\u{1b}", 0x2000, 4, 1)])
  lines = "region RAM 0x2000 4\nmodes run\nreserve stack 0x2000 4"
  expect run_on(elf_file(firmware), lines, "--check") == 1
  expect Stdout.out
    == "Fault: a\u{fffd}b\u{fffd} is on the reservation stack.\nThe firmware isn't safe.\n"
}
