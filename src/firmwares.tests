// Firmwares for tests, and short ways to write one down.
import ./elf { Firmware, Section, Symbol }

pub fn section(index: u32, name: Str, address: u64, size: u64) -> Section {
  is_writable = name is not ".text" | ".ramfunc"
  Section { index, name, address, size, is_writable, has_contents: name != ".bss" }
}

pub fn thread_local(index: u32, name: Str, address: u64, size: u64) -> Section {
  Section {
    ..section(index, name, address, size),
    has_contents: name != ".tbss",
    is_thread_local: true,
  }
}

pub fn symbol(name: Str, address: u64, size: u64, section: u32?) -> Symbol {
  Symbol { name, address, size, section }
}

// A linked 32-bit firmware that has nothing else.
pub fn firmware_of(sections: [Section], symbols: [Symbol]) -> Firmware {
  Firmware {
    is_linked: true,
    is_32_bit: true,
    sections: copy sections,
    symbols: copy symbols,
    load_images: [],
  }
}

// A firmware whose sections are all like .bss. They're given as starts and sizes, and numbered
// from 1.
pub fn in_bss(spans: [(u64, u64)], symbols: [Symbol]) -> Firmware {
  sections =
    List.filled_by(spans.size, at => section(u32(at + 1), ".bss", spans[at].0, spans[at].1))
  firmware_of(sections, symbols)
}

// A firmware whose 4K of RAM, at 0x2000, is full. Its last 0x100 bytes are a stack with no symbol.
pub fn radio() -> Firmware {
  sections = [
    section(1, ".text", 0x100, 0x400),
    section(2, ".data", 0x2000, 0x100),
    section(3, ".bss", 0x2100, 0xf00),
  ]
  symbols = [
    symbol("font", 0x400, 0x100, 1),
    symbol("settings", 0x2000, 0x100, 2),
    symbol("rx", 0x2100, 0x400, 3),
    symbol("tx", 0x2500, 0x200, 3),
    symbol("page", 0x2700, 0x800, 3),
    symbol("_end", 0x3000, 0, 3),
  ]
  firmware_of(sections, symbols)
}

pub const radio_note = """
  region RAM 0x2000 4K
  modes run update
  buffer rx align 4 live run
  buffer tx align 4 live run
  buffer page align 256 live update

  """

// The radio, with more symbols or sections after its own.
pub fn radio_with(symbols: [Symbol] = [], sections: [Section] = []) -> Firmware {
  firmware_of(radio().sections + sections, radio().symbols + symbols)
}

// A firmware from a vendor's linker script. Its stack starts at _estack, the top of its 4K of RAM,
// and the last 1K is in no section.
pub fn vendor() -> Firmware {
  sections = [
    section(1, ".text", 0x0800_0000, 16),
    section(2, ".bss", 0x2000_0000, 0x800),
    Section { ..section(3, "._user_heap_stack", 0x2000_0800, 0x400), has_contents: false },
  ]
  symbols = [
    symbol("rx", 0x2000_0000, 0x400, 2),
    symbol("page", 0x2000_0400, 0x400, 2),
    symbol("_estack", 0x2000_1000, 0, 1),
  ]
  firmware_of(sections, symbols)
}

// The same, with nothing in RAM but its two buffers.
pub fn bare_vendor() -> Firmware {
  whole = vendor()
  Firmware { ..whole, sections: copy whole.sections[..2], symbols: copy whole.symbols[..2] }
}

// A firmware with a block of 72 bytes, in which the 16 before `frame` are a hole.
pub fn relinked() -> Firmware {
  sections: List<(u64, u64)> = [
    (0x2000_0000, 10),
    (0x2000_0020, 40),
    (0x2000_0000, 16),
    (0x2000_0048, 24),
  ]
  symbols = [
    symbol("header", 0x2000_0000, 10, 1),
    symbol("frame", 0x2000_0020, 40, 2),
    symbol("key", 0x2000_0000, 16, 3),
    symbol("ticks", 0x2000_0048, 24, 4),
    symbol("__overlay_RAM_start", 0x2000_0000, 0, 1),
    symbol("__overlay_RAM_end", 0x2000_0048, 0, 2),
  ]
  in_bss(sections, symbols)
}

// Its buffers have undescribed variables between them.
pub fn scattered() -> Firmware {
  symbols = [
    symbol("self_test", 0x2000_0000, 1024, 1),
    symbol("ticks", 0x2000_0400, 256, 1),
    symbol("samples", 0x2000_0500, 1024, 1),
    symbol("state", 0x2000_0900, 256, 1),
    symbol("page", 0x2000_0a00, 1536, 1),
  ]
  in_bss([(0x2000_0000, 4096)], symbols)
}

// Its .bss fills the first 112 bytes of RAM, and its .ccm the first 72 of CCM.
pub fn two_banks() -> Firmware {
  ccm = Section { ..section(2, ".ccm", 0x1000_0000, 72), has_contents: false }
  symbols = [
    symbol("log", 0x2000_0000, 16, 1),
    symbol("rx", 0x2000_0010, 64, 1),
    symbol("tx", 0x2000_0050, 32, 1),
    symbol("state", 0x1000_0000, 8, 2),
    symbol("fft", 0x1000_0008, 40, 2),
    symbol("page", 0x1000_0030, 24, 2),
  ]
  firmware_of([section(1, ".bss", 0x2000_0000, 112), ccm], symbols)
}

// The last byte of `rx` is also the variable `crc`.
pub fn crc_in_rx() -> Firmware {
  symbols = [
    symbol("rx", 0x2000_0000, 64, 1),
    symbol("crc", 0x2000_003f, 1, 1),
    symbol("tx", 0x2000_0040, 32, 1),
  ]
  in_bss([(0x2000_0000, 96)], symbols)
}

// The start of a note, for a firmware that a test writes down itself.
pub const small_ram = "region RAM 0x20000000 1024\nfree RAM\nmodes a b\n"
