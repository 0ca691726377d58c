import ./firmwares { radio, radio_with, section, symbol }
import ./note

fn warnings_for(firmware: Firmware, lines: Str) -> List<Text> {
  all(Survey(firmware, note.parse("region RAM 0x2000 4K\nmodes run update\n{lines}")))
}

test "a buffer with initial contents is pointed out" {
  expect warnings_for(radio(), "buffer rx align 4\nbuffer settings align 4 live run")
    == ["settings has initial contents in .data, which moving or sharing it loses."]
}

test "bytes that are already shared are pointed out, unless that's safe" {
  firmware = radio_with([symbol("twin", 0x24ff, 1, 3)])
  rx = "buffer rx align 4 live run\n"
  expect warnings_for(firmware, rx)
    == ["rx already shares bytes with twin, and both can be live at once."]
  expect warnings_for(firmware, rx + "buffer twin align 1 live run,update")
    == ["twin already shares bytes with rx, and both can be live at once."]
  expect warnings_for(firmware, rx + "buffer twin align 1 live update").is_empty()
  expect warnings_for(firmware, rx + "buffer tx align 4\nbuffer twin align 1").size == 1
}

test "writable memory outside the regions is pointed out" {
  firmware = radio_with(sections: [section(4, ".ccm", 0x8000, 16)])
  expect warnings_for(firmware, "") == ["section .ccm, at 0x00008000-0x0000800f, is in no region."]
  expect warnings_for(firmware, "region CCM 0x8000 16").is_empty()
}

test "unclaimed bytes are pointed out last, in the note's order of the regions that have buffers" {
  lines = """
    region HIGH 0x9000 1
    region IDLE 0xa000 8
    region LOW 0x8000 1K
    new a size 1 align 1 in LOW
    buffer settings align 4 in HIGH
    """

  expect warnings_for(radio(), lines) == [
    "settings has initial contents in .data, which moving or sharing it loses.",
    `HIGH has 1 byte unclaimed. Reserve any stack or heap there, then add "free HIGH".`,
    `LOW has 1,024 bytes unclaimed. Reserve any stack or heap there, then add "free LOW".`,
  ]
}
