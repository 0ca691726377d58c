import ./firmwares { radio_with, section, symbol }

test "only a block's section that holds nothing is left out of a relinked firmware" {
  block = Section { ..section(4, ".overlay_block.RAM", 0x3000, 8), has_contents: each(true, false) }
  inside = symbol("inside", 0x3000, each(0, 1), 4)
  firmware = radio_with([inside], [block])
  is_left_out = not block.has_contents and inside.size == 0
  expect read_back(firmware) == if is_left_out { radio_with([inside]) } else { firmware }
}
