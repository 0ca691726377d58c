// These tests call the real Go code, in its sandbox.
import ./elf_files { Flavor, elf_file, radio, symbol }

test "a file of either width and byte order reads back" {
  var firmware = radio()
  firmware.symbols.push(symbol("uart", 0x4000_0000, 16, none))
  firmware.load_images.push(LoadImage { address: 0x500, size: 0x100 })
  firmware.is_linked = each(true, false)
  expect Elf.read(elf_file(firmware, each(Flavor.all))) == firmware
}

test "a 64-bit address keeps its top bit" {
  firmware = Firmware { ..radio(), symbols: [symbol("high", u64.max_value() - 8, 8, 3)] }
  expect Elf.read(elf_file(firmware, :big64)) == firmware
}

test "a Thumb function's low bit isn't part of its address" {
  handler = Symbol { ..symbol("handler", 0x2001, 8, 2), is_function: true }
  expect Elf.read(elf_file(Firmware { ..radio(), symbols: [handler] })).symbols
    == [Symbol { ..handler, address: 0x2000 }]
}

test "undefined symbols and those of sections outside memory are left out" {
  symbols = [symbol("undefined", 0x2000, 4, 0), symbol("debug", 0x2000, 4, 5)]
  expect Elf.read(elf_file(Firmware { ..radio(), symbols })).symbols.is_empty()
}

test "a name that isn't UTF-8 doesn't stop the file from being read" {
  file = elf_file(radio()).replace("font", [0xff, 'o', 'n', 't'])
  expect Elf.read(file).symbols[0].name == "\u{fffd}ont"
}

test "other files are refused" {
  expect Elf.read(each("", ":10010000")) fails glue.LibraryError { message: "it isn't an ELF file" }
  lost = Firmware { ..radio(), symbols: [symbol("lost", 0, 4, 99)] }
  expect Elf.read(elf_file(lost)) fails glue.LibraryError {
    message: `it's damaged: the section of "lost" doesn't exist`,
  }
}

test "a file that's cut short anywhere is refused" {
  file = elf_file(radio())
  for size in 4..file.size {
    expect Elf.read(file[..size]) fails glue.LibraryError { message: "it's cut short" }
  }
}
