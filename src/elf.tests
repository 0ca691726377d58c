// These tests call the real Go code, in its sandbox.
import ./elf_files { Binding, Flavor, elf_file }
import ./firmwares { firmware_of, radio, section, symbol, thread_local }

test "a file of either width and byte order reads back, whether or not its symbols are global" {
  var firmware = radio()
  firmware.symbols.push(symbol("uart", 0x4000_0000, 16, none))
  firmware.load_images.push(LoadImage { address: 0x500, size: 0x100 })
  firmware.is_linked = each(true, false)
  flavor = each(Flavor.all)
  firmware.is_32_bit = flavor.word_size == 4
  expect Elf.read(elf_file(firmware, flavor, each(Binding.all))) == firmware
}

test "a 64-bit address keeps its top bit" {
  firmware = Firmware {
    ..radio(),
    is_32_bit: false,
    symbols: [symbol("high", u64.max_value() - 8, 8, 3)],
  }

  expect Elf.read(elf_file(firmware, :big64)) == firmware
}

test "a Thumb function's low bit isn't part of its address" {
  handler = Symbol { ..symbol("handler", 0x2001, 8, 2), is_function: true }
  expect Elf.read(elf_file(Firmware { ..radio(), symbols: [handler] })).symbols
    == [Symbol { ..handler, address: 0x2000 }]
}

// Where some fields lie in a little32 file. Its segments follow the header, and then its symbols.
const file_kind_at = 16
const machine_at = 18
const segment_kind_at = 52
const segment_run_address_at = 60
const segment_memory_size_at = 72
const first_symbol_kind_at = 80  // This holds if it has no segments.

fn read_patched(firmware: Firmware, at: Size, byte: u8) -> Firmware {
  var file = elf_file(firmware)
  file[at] = byte
  Elf.read(file)
}

test "only Arm and MIPS drop a function's low bit" {
  handler = Symbol { ..symbol("handler", 0x2001, 8, 2), is_function: true }
  firmware = Firmware { ..radio(), symbols: [handler] }
  (mips, x86) = (u8(8), u8(3))
  expect read_patched(firmware, machine_at, mips).symbols[0].address == 0x2000
  expect read_patched(firmware, machine_at, x86).symbols[0].address == 0x2001
}

test "a position-independent file counts as linked" {
  expect read_patched(radio(), file_kind_at, 3).is_linked
}

table SymbolKind | code: u8 | is_read: Bool {
  untyped        | 0        | true
  variable       | 1        | true
  section_name   | 3        | false
  file_name      | 4        | false
  common         | 5        | true
  thread_local   | 6        | false
}

test "a symbol is read only if its value is the address of something" {
  kind = each(SymbolKind.all)
  info = u8(each(Binding.all).code << 4) | kind.code
  firmware = Firmware { ..radio(), symbols: [symbol("a", 0x2000, 4, 2)] }
  expect read_patched(firmware, first_symbol_kind_at, info).symbols
    == if kind.is_read { firmware.symbols } else { [] }
}

test "thread-local variables are read apart from the symbols, with their addresses" {
  sections = [
    thread_local(1, ".tdata", 0x3000, 8),
    thread_local(2, ".tbss", each(0, 0x3008, 0xffff_fff0), 16),
  ]
  symbols = [symbol("seed", 0x3004, 4, 1), symbol("state", sections[1].address + 4, 12, 2)]
  file = elf_file(firmware_of(sections, symbols), each(Flavor.all), each(Binding.all))
  firmware = Elf.read(file)
  expect firmware.symbols.is_empty() and firmware.thread_locals == symbols
}

test "a load image is the stored bytes of a segment that runs elsewhere" {
  firmware = Firmware { ..radio(), load_images: [LoadImage { address: 0x500, size: 0x10 }] }
  expect read_patched(firmware, segment_memory_size_at, 0xff) == firmware
  expect read_patched(firmware, segment_run_address_at, 0).load_images.is_empty()
  expect read_patched(firmware, segment_kind_at, 4).load_images.is_empty()  // 4 is a note.
}

test "undefined symbols and those of sections outside memory are left out" {
  symbols = [symbol("undefined", 0x2000, 4, 0), symbol("debug", 0x2000, 4, 5)]
  expect Elf.read(elf_file(Firmware { ..radio(), symbols })).symbols.is_empty()
}

test "a name that isn't UTF-8 doesn't stop the file from being read" {
  file = elf_file(radio()).replace("font", [0xff, 'o', 'n', 't'])
  expect Elf.read(file).symbols[0].name == "\u{fffd}ont"
}

test "other files are refused" {
  expect Elf.read(each("", ":10010000")) fails glue.LibraryError { message: "it isn't an ELF file" }
  lost = Firmware { ..radio(), symbols: [symbol("lost", 0, 4, 99)] }
  expect Elf.read(elf_file(lost)) fails glue.LibraryError {
    message: `it's damaged: the section of "lost" doesn't exist`,
  }
}

test "a file that's cut short anywhere is refused" {
  file = elf_file(radio())
  for size in 4..file.size {
    expect Elf.read(file[..size]) fails glue.LibraryError { message: "it's cut short" }
  }
}

test "a file whose header for .bss has been wiped is refused" {
  var file = elf_file(radio())
  start = file.size - 3 * 40  // Only the headers of the symbols and their names come after it.
  for at in start..start + 40 { file[at] = 0 }
  expect Elf.read(file) fails glue.LibraryError {
    message: "it's damaged: the header of section 3 is blank",
  }
}

table Code         | size: u64 | has_contents: Bool {
  whole            | 16        | true
  empty            | 0         | true
  not_loaded       | 16        | false
  empty_not_loaded | 0         | false
}

test "a file has lost its code only if it lists some, and no section of it is whole" {
  var kinds = List<Code>(), sections: List<Section> = [section(1, ".data", 0x2000, 16)]
  for at in 0..each(0..=3) {
    kind = each(Code.all)
    kinds.push(kind)
    text = section(u32(at + 2), ".text", u64(at * 16), kind.size)
    sections.push(Section { ..text, has_contents: kind.has_contents })
  }

  firmware = firmware_of(sections, [symbol("a", 0x2000, 4, 1)])
  if kinds.is_empty() or kinds.has(:whole) {
    expect Elf.read(elf_file(firmware)) == firmware
  } else {
    expect Elf.read(elf_file(firmware)) fails glue.LibraryError {
      message: "it has symbols but no code, so use the file that the linker wrote",
    }
  }
}
