import ./elf_files { radio, section, symbol }

test "only a block's section that holds nothing is left out of a relinked firmware" {
  block = Section { ..section(4, ".overlay_block.RAM", 0x3000, 8), has_contents: each(true, false) }

  inside = symbol("inside", 0x3000, each(0, 1), 4)
  firmware = Firmware {
    ..radio(),
    sections: radio().sections + [block],
    symbols: radio().symbols + [inside],
  }

  is_left_out = not block.has_contents and inside.size == 0
  expect read_back(firmware)
    == if is_left_out { Firmware { ..firmware, sections: radio().sections } } else { firmware }
}
