// Reads an ELF file with Go's debug/elf. elf.go answers the port, in a sandbox that gets the file's
// bytes and none of the user's folders.
//
// Besides translating, the Go side makes decisions that no proof covers: which sections and symbols
// take up memory (findMemory, readSymbols), whether the file is damaged or has lost its code
// (checkHeaders, hasLostItsCode), and where the thread-local variables are (placeThreadLocals).
import glue
import ./spans { Span }

// A section that takes up memory when the firmware runs.
pub data Section {
  index: u32,  // Its number in the file, by which symbols refer to it.
  name: Text,
  address: u64,
  size: u64,
  is_writable: Bool,
  has_contents: Bool,  // The file gives its bytes, as it does for .data and doesn't for .bss.
  is_thread_local: Bool = false,
}

// A variable, a function or a label. One with an absolute address has no section.
pub data Symbol { name: Text, address: u64, size: u64, section: u32?, is_function: Bool = false }

// Bytes that are loaded at one address, and copied to another when the firmware starts.
pub data LoadImage { address: u64, size: u64 }

pub data Firmware {
  is_linked: Bool,
  is_32_bit: Bool,
  sections: List<Section>,
  symbols: List<Symbol>,
  load_images: List<LoadImage>,
  // These aren't in `symbols`. Each has its bytes in its section.
  thread_locals: List<Symbol> = [],
}

pub port Elf {
  read(file: [u8]) readonly -> Firmware fails glue.LibraryError
}

pub fn Section.span(self) -> Span { Span.at(@address, @size) }
pub fn Symbol.span(self) -> Span { Span.at(@address, @size) }
pub fn LoadImage.span(self) -> Span { Span.at(@address, @size) }

// The symbols with no size. Most just mark an address, but a variable from assembly looks the same.
pub fn Firmware.labels(self) -> List<Symbol> { @symbols.filter(symbol => symbol.size == 0) }

// Whether `rest` has each symbol that isn't among `others`, and no more.
pub spec fn Firmware.is_rest(self, rest: [Symbol], others: [Symbol]) -> Bool {
  (every symbol in rest { @symbols.has(symbol) and not others.has(symbol) })
    and every symbol in @symbols { rest.has(symbol) or others.has(symbol) }
}

pub fn Firmware.symbols_except(self, others: [Symbol]) -> List<Symbol> {
  claim @is_rest(result, others)

  left_out = Set.of(others)
  @symbols.filter(symbol => not left_out.has(symbol))
}

pub fn Firmware.section_of(self, symbol: Symbol) -> read Section? {
  @sections.first_where(section => symbol.section == section.index)
}
