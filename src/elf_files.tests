// Generates small ELF files for tests.
import ./elf { Firmware, Section, Symbol }

pub table Flavor | word_size: Int | is_big_endian: Bool {
  little32       | 4              | false
  big32          | 4              | true
  little64       | 8              | false
  big64          | 8              | true
}

// A `static` variable or function is local.
pub table Binding | code: u64 {
  local           | 0
  global          | 1
  weak            | 2
}

type Writer { flavor: Flavor, bytes: List<u8> = [] }

fn Writer.put(edit self, size: Int, numbers: [u64]) {
  for number in numbers {
    low_first = number.le_bytes()[..size].list()
    @bytes.append(if @flavor.is_big_endian { low_first.reversed() } else { low_first })
  }
}

fn Writer.words(edit self, numbers: [u64]) { @put(@flavor.word_size, numbers) }

fn Writer.is_wide(self) -> Bool { @flavor.word_size == 8 }

// Adds a name to a string table, and returns its offset.
fn add_name(edit names: List<u8>, name: Str) -> u64 {
  offset = u64(names.size)
  names.append(concat([name, [0]]))
  offset
}

// A symbol in a thread-local section is written as its offset from the first such section.
fn kind_and_value(symbol: Symbol, firmware: Firmware) -> (u64, u64) {
  if firmware.section_of(symbol)?.is_thread_local == true
      and firmware.sections.first_where(one => one.is_thread_local) is some(first) {
    return (6, symbol.address -% first.address)
  }

  (if symbol.is_function { 2 } else { 1 }, symbol.address)
}

fn Writer.symbol(edit self, name: u64, symbol: Symbol, firmware: Firmware, binding: Binding) {
  (kind, value) = kind_and_value(symbol, firmware)
  section = u64(symbol.section else 0xfff1)  // This number means that the address is absolute.
  @put(4, [name])
  if not @is_wide() { @words([value, symbol.size]) }
  @put(1, [(binding.code << 4) | kind, 0])
  @put(2, [section])
  if @is_wide() { @words([value, symbol.size]) }
}

data Header {
  name: u64 = 0,
  kind: u64 = 0,
  flags: u64 = 0,
  address: u64 = 0,
  offset: u64 = 0,
  size: u64 = 0,
  link: u64 = 0,
}

fn Writer.section_header(edit self, header: Header) {
  @put(4, [header.name, header.kind])
  @words([header.flags, header.address, header.offset, header.size])
  @put(4, [header.link, 0])
  @words([1, 0])
}

fn header_of(name: u64, section: Section) -> Header {
  kind: u64 = if section.has_contents { 1 } else { 8 }
  var flags: u64 = if section.is_writable { 3 } else { 2 }
  if section.name is ".text" | ".ramfunc" { flags |= 4 }  // This marks it as code.
  if section.is_thread_local { flags |= 0x400 }
  Header { name, kind, flags, address: section.address, size: section.size }
}

// The sections have to be numbered from 1. The file has their headers, but not their contents.
// Its width is the flavor's.
pub fn elf_file(
  firmware: Firmware,
  flavor: Flavor = :little32,
  binding: Binding = :global,
) -> List<u8> {
  var body = Writer { flavor }, names: List<u8> = [0]
  (header_size, segment_size, section_size): (u64, u64, u64) = if body.is_wide() {
    (64, 56, 64)
  } else {
    (52, 32, 40)
  }

  for image in firmware.load_images {
    body.put(4, [1])
    if body.is_wide() { body.put(4, [6]) }
    body.words([0, image.address ^ 1, image.address, image.size, image.size])
    if not body.is_wide() { body.put(4, [6]) }
    body.words([1])
  }

  var headers: List<Header> = [Header {}]
  for section in firmware.sections {
    headers.push(header_of(add_name(edit names, section.name), section))
  }

  symbols_at = header_size + u64(body.bytes.size)
  body.symbol(0, Symbol { name: "", address: 0, size: 0, section: 0 }, firmware, :local)
  for symbol in firmware.symbols {
    body.symbol(add_name(edit names, symbol.name), symbol, firmware, binding)
  }

  names_at = header_size + u64(body.bytes.size)
  names_index = u64(headers.size + 1)
  headers.push(Header {
    kind: 2,
    offset: symbols_at,
    size: names_at - symbols_at,
    link: names_index,
  })

  headers.push(Header { kind: 3, offset: names_at, size: u64(names.size) })
  body.bytes.append(names)

  headers_at = header_size + u64(body.bytes.size)
  for header in headers { body.section_header(header) }

  var file = Writer { flavor, bytes: concat([[0x7f], "ELF"]) }
  file.put(1, [u64(flavor.word_size / 4), if flavor.is_big_endian { 2 } else { 1 }, 1])
  file.bytes.grow_to(16, 0)
  file.put(2, [if firmware.is_linked { 2 } else { 1 }, 40])  // Machine 40 is Arm.
  file.put(4, [1])
  file.words([0, header_size, headers_at])
  file.put(4, [0])
  file.put(2, [header_size, segment_size, u64(firmware.load_images.size)])
  file.put(2, [section_size, u64(headers.size), names_index])
  file.bytes + body.bytes
}

pub fn section(index: u32, name: Str, address: u64, size: u64) -> Section {
  is_writable = name is not ".text" | ".ramfunc"
  Section { index, name, address, size, is_writable, has_contents: name != ".bss" }
}

pub fn thread_local(index: u32, name: Str, address: u64, size: u64) -> Section {
  Section {
    ..section(index, name, address, size),
    has_contents: name != ".tbss",
    is_thread_local: true,
  }
}

pub fn symbol(name: Str, address: u64, size: u64, section: u32?) -> Symbol {
  Symbol { name, address, size, section }
}

// A firmware whose 4K of RAM, at 0x2000, is full. Its last 0x100 bytes are a stack with no symbol.
pub fn radio() -> Firmware {
  sections = [
    section(1, ".text", 0x100, 0x400),
    section(2, ".data", 0x2000, 0x100),
    section(3, ".bss", 0x2100, 0xf00),
  ]
  symbols = [
    symbol("font", 0x400, 0x100, 1),
    symbol("settings", 0x2000, 0x100, 2),
    symbol("rx", 0x2100, 0x400, 3),
    symbol("tx", 0x2500, 0x200, 3),
    symbol("page", 0x2700, 0x800, 3),
    symbol("_end", 0x3000, 0, 3),
  ]
  Firmware { is_linked: true, is_32_bit: true, sections, symbols, load_images: [] }
}

// A firmware from a vendor's linker script. Its stack starts at _estack, the top of its 4K of RAM,
// and the last 1K is in no section.
pub fn vendor() -> Firmware {
  sections = [
    section(1, ".text", 0x0800_0000, 16),
    section(2, ".bss", 0x2000_0000, 0x800),
    Section { ..section(3, "._user_heap_stack", 0x2000_0800, 0x400), has_contents: false },
  ]
  symbols = [
    symbol("rx", 0x2000_0000, 0x400, 2),
    symbol("page", 0x2000_0400, 0x400, 2),
    symbol("_estack", 0x2000_1000, 0, 1),
  ]
  Firmware { is_linked: true, is_32_bit: true, sections, symbols, load_images: [] }
}

// The same, with nothing in RAM but its two buffers.
pub fn bare_vendor() -> Firmware {
  whole = vendor()
  Firmware { ..whole, sections: copy whole.sections[..2], symbols: copy whole.symbols[..2] }
}

// A firmware whose sections are all like .bss. They're given as starts and sizes, and numbered
// from 1.
pub fn in_bss(sections: [(u64, u64)], symbols: [Symbol]) -> Firmware {
  Firmware {
    is_linked: true,
    is_32_bit: true,
    sections: List.filled_by(
      sections.size,
      at => section(u32(at + 1), ".bss", sections[at].0, sections[at].1),
    ),
    symbols: copy symbols,
    load_images: [],
  }
}

// A firmware with a block of 72 bytes, in which the 16 before `frame` are a hole.
pub fn relinked() -> Firmware {
  sections: List<(u64, u64)> = [
    (0x2000_0000, 10),
    (0x2000_0020, 40),
    (0x2000_0000, 16),
    (0x2000_0048, 24),
  ]
  symbols = [
    symbol("header", 0x2000_0000, 10, 1),
    symbol("frame", 0x2000_0020, 40, 2),
    symbol("key", 0x2000_0000, 16, 3),
    symbol("ticks", 0x2000_0048, 24, 4),
    symbol("__overlay_RAM_start", 0x2000_0000, 0, 1),
    symbol("__overlay_RAM_end", 0x2000_0048, 0, 2),
  ]
  in_bss(sections, symbols)
}
