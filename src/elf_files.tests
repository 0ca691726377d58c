// Generates small ELF files for tests.
import ./elf { Firmware, Section, Symbol }

pub table Flavor | word_size: Int | is_big_endian: Bool {
  little32       | 4              | false
  big32          | 4              | true
  little64       | 8              | false
  big64          | 8              | true
}

// A `static` variable or function is local.
pub table Binding | code: u64 {
  local           | 0
  global          | 1
  weak            | 2
}

type Writer { flavor: Flavor, bytes: List<u8> = [] }

fn Writer.put(edit self, size: Int, numbers: [u64]) {
  for number in numbers {
    low_first = number.le_bytes()[..size].list()
    @bytes.append(if @flavor.is_big_endian { low_first.reversed() } else { low_first })
  }
}

fn Writer.words(edit self, numbers: [u64]) { @put(@flavor.word_size, numbers) }

fn Writer.is_wide(self) -> Bool { @flavor.word_size == 8 }

// Adds a name to a string table, and returns its offset.
fn add_name(edit names: List<u8>, name: Str) -> u64 {
  offset = u64(names.size)
  names.append(concat([name, [0]]))
  offset
}

// A symbol in a thread-local section is written as its offset from the first such section.
fn kind_and_value(symbol: Symbol, firmware: Firmware) -> (u64, u64) {
  if firmware.section_of(symbol)?.is_thread_local == true
      and firmware.sections.first_where(one => one.is_thread_local) is some(first) {
    return (6, symbol.address -% first.address)
  }

  (if symbol.is_function { 2 } else { 1 }, symbol.address)
}

fn Writer.symbol(edit self, name: u64, symbol: Symbol, firmware: Firmware, binding: Binding) {
  (kind, value) = kind_and_value(symbol, firmware)
  section = u64(symbol.section else 0xfff1)  // This number means that the address is absolute.
  @put(4, [name])
  if not @is_wide() { @words([value, symbol.size]) }
  @put(1, [(binding.code << 4) | kind, 0])
  @put(2, [section])
  if @is_wide() { @words([value, symbol.size]) }
}

data Header {
  name: u64 = 0,
  kind: u64 = 0,
  flags: u64 = 0,
  address: u64 = 0,
  offset: u64 = 0,
  size: u64 = 0,
  link: u64 = 0,
}

fn Writer.section_header(edit self, header: Header) {
  @put(4, [header.name, header.kind])
  @words([header.flags, header.address, header.offset, header.size])
  @put(4, [header.link, 0])
  @words([1, 0])
}

fn header_of(name: u64, section: Section) -> Header {
  kind: u64 = if section.has_contents { 1 } else { 8 }
  var flags: u64 = if section.is_writable { 3 } else { 2 }
  if section.name is ".text" | ".ramfunc" { flags |= 4 }  // This marks it as code.
  if section.is_thread_local { flags |= 0x400 }
  Header { name, kind, flags, address: section.address, size: section.size }
}

// The sections have to be numbered from 1. The file has their headers, but not their contents.
// Its width is the flavor's.
pub fn elf_file(
  firmware: Firmware,
  flavor: Flavor = :little32,
  binding: Binding = :global,
) -> List<u8> {
  var body = Writer { flavor }, names: List<u8> = [0]
  (header_size, segment_size, section_size): (u64, u64, u64) = if body.is_wide() {
    (64, 56, 64)
  } else {
    (52, 32, 40)
  }

  for image in firmware.load_images {
    body.put(4, [1])
    if body.is_wide() { body.put(4, [6]) }
    body.words([0, image.address ^ 1, image.address, image.size, image.size])
    if not body.is_wide() { body.put(4, [6]) }
    body.words([1])
  }

  var headers: List<Header> = [Header {}]
  for section in firmware.sections {
    headers.push(header_of(add_name(edit names, section.name), section))
  }

  symbols_at = header_size + u64(body.bytes.size)
  body.symbol(0, Symbol { name: "", address: 0, size: 0, section: 0 }, firmware, :local)
  for symbol in firmware.symbols {
    body.symbol(add_name(edit names, symbol.name), symbol, firmware, binding)
  }

  names_at = header_size + u64(body.bytes.size)
  names_index = u64(headers.size + 1)
  headers.push(Header {
    kind: 2,
    offset: symbols_at,
    size: names_at - symbols_at,
    link: names_index,
  })

  headers.push(Header { kind: 3, offset: names_at, size: u64(names.size) })
  body.bytes.append(names)

  headers_at = header_size + u64(body.bytes.size)
  for header in headers { body.section_header(header) }

  var file = Writer { flavor, bytes: concat([[0x7f], "ELF"]) }
  file.put(1, [u64(flavor.word_size / 4), if flavor.is_big_endian { 2 } else { 1 }, 1])
  file.bytes.grow_to(16, 0)
  file.put(2, [if firmware.is_linked { 2 } else { 1 }, 40])  // Machine 40 is Arm.
  file.put(4, [1])
  file.words([0, header_size, headers_at])
  file.put(4, [0])
  file.put(2, [header_size, segment_size, u64(firmware.load_images.size)])
  file.put(2, [section_size, u64(headers.size), names_index])
  file.bytes + body.bytes
}
