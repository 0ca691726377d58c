// The Go side of elf.stet. stet adds its types and a main function to this package.
package main

import (
	"bytes"
	"debug/elf"
	"errors"
	"fmt"
	"io"
	"slices"
	"strings"
)

func Read(file []byte) (firmware Firmware, err error) {
	// debug/elf's documentation warns that a malformed file can make it panic.
	defer func() {
		if cause := recover(); cause != nil {
			err = fmt.Errorf("debug/elf gave up: %v", cause)
		}
	}()

	if !bytes.HasPrefix(file, []byte(elf.ELFMAG)) {
		return Firmware{}, errors.New("it isn't an ELF file")
	}
	parsed, err := elf.NewFile(bytes.NewReader(file))
	if err != nil {
		return Firmware{}, explain(err)
	}
	if err := checkHeaders(parsed); err != nil {
		return Firmware{}, explain(err)
	}
	symbols, threadLocals, err := readSymbols(parsed)
	if err != nil {
		return Firmware{}, explain(err)
	}
	if hasLostItsCode(parsed) {
		return Firmware{}, errors.New("it has symbols but no code, so use the file that the linker wrote")
	}
	inMemory := findMemory(parsed, symbols)
	return Firmware{
		IsLinked:     parsed.Type == elf.ET_EXEC || parsed.Type == elf.ET_DYN,
		Is32Bit:      parsed.Class == elf.ELFCLASS32,
		Sections:     sectionsInMemory(parsed, inMemory),
		Symbols:      symbolsInMemory(symbols, inMemory),
		LoadImages:   loadImages(parsed),
		ThreadLocals: placeThreadLocals(parsed, threadLocalsInMemory(threadLocals, inMemory)),
	}, nil
}

func explain(err error) error {
	switch {
	case errors.Is(err, elf.ErrNoSymbols):
		return errors.New("it has no symbols, so use the file from before it was stripped")
	case errors.Is(err, io.EOF), errors.Is(err, io.ErrUnexpectedEOF):
		return errors.New("it's cut short")
	}
	return fmt.Errorf("it's damaged: %s", asText(err.Error()))
}

// A linker leaves only the first header blank. Any other once told of memory that may be in use.
func checkHeaders(file *elf.File) error {
	for index, section := range file.Sections {
		if index > 0 && section.Type == elf.SHT_NULL {
			return fmt.Errorf("the header of section %d is blank", index)
		}
	}
	return nil
}

// A copy that's made for a debugger still lists the sections of code, but has emptied them all. It
// no longer shows which other sections have contents, or where those are loaded.
func hasLostItsCode(file *elf.File) bool {
	listsCode := false
	for _, section := range file.Sections {
		if section.Flags&elf.SHF_EXECINSTR != 0 {
			if section.Type != elf.SHT_NOBITS && section.Size > 0 {
				return false
			}
			listsCode = true
		}
	}
	return listsCode
}

// Says, for each section, whether it takes up memory. A linker script's (COPY) sections have no
// ALLOC flag, and Arm's scripts keep the stack and the heap in them. So any sign of memory will do.
// Sections that are only for tools, such as .debug_info, show none.
func findMemory(file *elf.File, symbols []Symbol) []bool {
	inMemory := make([]bool, len(file.Sections))
	for index, section := range file.Sections {
		inMemory[index] = section.Flags&(elf.SHF_ALLOC|elf.SHF_WRITE) != 0 || section.Addr != 0
	}
	for _, symbol := range symbols {
		if symbol.Section == nil || symbol.Size == 0 {
			continue
		}
		kind := file.Sections[*symbol.Section].Type
		if kind == elf.SHT_PROGBITS || kind == elf.SHT_NOBITS {
			inMemory[*symbol.Section] = true
		}
	}
	return inMemory
}

func sectionsInMemory(file *elf.File, inMemory []bool) (sections []Section) {
	for index, section := range file.Sections {
		if inMemory[index] {
			sections = append(sections, Section{
				Index:         uint32(index),
				Name:          asText(section.Name),
				Address:       section.Addr,
				Size:          section.Size,
				IsWritable:    section.Flags&elf.SHF_WRITE != 0,
				HasContents:   section.Type != elf.SHT_NOBITS,
				IsThreadLocal: section.Flags&elf.SHF_TLS != 0,
			})
		}
	}
	return sections
}

func symbolsInMemory(symbols []Symbol, inMemory []bool) []Symbol {
	return slices.DeleteFunc(symbols, func(symbol Symbol) bool {
		return symbol.Section != nil && !inMemory[*symbol.Section]
	})
}

func threadLocalsInMemory(variables []threadLocal, inMemory []bool) []threadLocal {
	return slices.DeleteFunc(variables, func(variable threadLocal) bool {
		return !inMemory[variable.section]
	})
}

// The file gives a thread-local variable only an offset. placeThreadLocals finds its address.
type threadLocal struct {
	name         string
	offset, size uint64
	section      uint32
}

func (variable threadLocal) placedAt(address, size uint64) Symbol {
	return Symbol{Name: variable.name, Address: address, Size: size, Section: &variable.section}
}

func readSymbols(file *elf.File) (symbols []Symbol, threadLocals []threadLocal, err error) {
	all, err := file.Symbols()
	if err != nil {
		return nil, nil, err
	}
	for _, symbol := range all {
		kind := elf.ST_TYPE(symbol.Info)
		isData := kind == elf.STT_OBJECT || kind == elf.STT_NOTYPE || kind == elf.STT_COMMON
		isFunction := kind == elf.STT_FUNC
		isThreadLocal := kind == elf.STT_TLS
		if !(isData || isFunction || isThreadLocal) || symbol.Section == elf.SHN_UNDEF {
			continue
		}

		// On these processors, a function's low bit only says which instruction set it uses.
		address := symbol.Value
		if isFunction && (file.Machine == elf.EM_ARM || file.Machine == elf.EM_MIPS) {
			address &^= 1
		}

		var section *uint32
		if symbol.Section < elf.SHN_LORESERVE {
			index := uint32(symbol.Section)
			if int(index) >= len(file.Sections) {
				return nil, nil, fmt.Errorf("the section of %q doesn't exist", symbol.Name)
			}
			section = &index
		}
		name := asText(symbol.Name)
		if !isThreadLocal {
			symbols = append(symbols, Symbol{
				Name:       name,
				Address:    address,
				Size:       symbol.Size,
				Section:    section,
				IsFunction: isFunction,
			})
		} else if section != nil && symbol.Size > 0 {
			threadLocals = append(threadLocals, threadLocal{
				name:    name,
				offset:  symbol.Value,
				size:    symbol.Size,
				section: *section,
			})
		}
	}
	return symbols, threadLocals, nil
}

// Turns the variables' offsets into addresses. They count from the first thread-local section that
// had any input, which neither the sections nor the TLS segment always show. So this takes the first
// that puts each variable inside its own section.
func placeThreadLocals(file *elf.File, variables []threadLocal) []Symbol {
	for _, first := range file.Sections {
		if first.Flags&elf.SHF_TLS != 0 {
			if placed, ok := countFrom(file, first.Addr, variables); ok {
				return placed
			}
		}
	}

	// ld has dropped that section, since it was empty, so a variable may be anywhere in its own.
	var placed []Symbol
	for _, variable := range variables {
		home := file.Sections[variable.section]
		placed = append(placed, variable.placedAt(home.Addr, home.Size))
	}
	return placed
}

func countFrom(file *elf.File, base uint64, variables []threadLocal) (placed []Symbol, ok bool) {
	for _, variable := range variables {
		// An offset wraps around if its section lies below the first.
		address := base + variable.offset
		if file.Class == elf.ELFCLASS32 {
			address = uint64(uint32(address))
		}
		home := file.Sections[variable.section]
		if address < home.Addr || variable.size > home.Size ||
			address-home.Addr > home.Size-variable.size {
			return nil, false
		}
		placed = append(placed, variable.placedAt(address, variable.size))
	}
	return placed, true
}

func loadImages(file *elf.File) (images []LoadImage) {
	for _, segment := range file.Progs {
		if segment.Type == elf.PT_LOAD && segment.Paddr != segment.Vaddr {
			images = append(images, LoadImage{Address: segment.Paddr, Size: segment.Filesz})
		}
	}
	return images
}

// A name in an ELF file can be any bytes, but Stet's Text has to be UTF-8.
func asText(name string) string { return strings.ToValidUTF8(name, "\uFFFD") }
