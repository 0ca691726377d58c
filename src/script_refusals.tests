import ./firmwares { radio_with, symbol }

fn refusal(extra: [Symbol], lines: Str) -> Text? {
  firmware = radio_with(extra)
  survey = Survey(firmware, note.parse("region RAM 0x2000 4K\nmodes run update\n{lines}")) catch _ {
    panic("a plain run accepts it")
  }

  check(survey) catch mistake { return mistake.message }
  none
}

test "a buffer's namesake is refused, wherever and whatever it is" {
  namesake = each(symbol("rx", 0x2f00, 8, 3), symbol("rx", 0x2f00, 0, 3), Symbol {
    ..symbol("rx", 0x100, 8, 1),
    is_function: true,
  })

  expect refusal([namesake], "buffer rx@0x2100 align 4")
    == "another symbol is named rx too, so rename one of them"
  expect refusal([namesake], "buffer tx align 4") is none
}

test "a buffer can't be named like one of the script's symbols" {
  name = each("__overlay_RAM_start", "__overlay_RAM_end", "__overlay_dot", ".startof..bss")
  expect refusal([], "new {name} size 4 align 4")
    == "another symbol is named {name} too, so rename one of them"
}

test "a buffer may overlap a label or another buffer, but no undescribed variable" {
  rx = "buffer rx align 4\n"
  twin = symbol("twin", each(0x2100, 0x24ff), 1, 3)
  expect refusal([twin], rx) == "rx shares bytes with twin, which isn't described"
  expect refusal([twin], rx + "buffer twin align 1") is none
  expect refusal([Symbol { ..twin, size: 0 }], rx) is none
}

test "a name may have only letters, digits, _, . and $, even that of a region with no buffers" {
  char = Char.of(u32(each(0x21..0x100))) else panic("it's a character")
  if char == '#' { return }  // It starts a comment.
  is_good = "abcdefghijklmnopqrstuvwxyzABCDEFGHIJKLMNOPQRSTUVWXYZ0123456789_.$".contains("{char}")
  line = each("new a{char} size 4 align 4", "region a{char} 0 4")
  message = refusal([], line)
  expect (message is none) == is_good
  expect is_good or message is some(text) and text.contains(" a{char} can only have ")
}

test "a buffer is refused exactly if a compiler could have numbered its name" {
  var name = ""
  for _ in 0..each(1..=4) { name.add(each("a", ".", "0", "9")) }
  stem = name.trim_end_chars(digits)
  is_numbered = stem != name and stem.ends_with(".")
  message = if each(true, false) {
    refusal([], "new {name} size 4 align 4")
  } else {
    refusal([symbol(name, 0x2f00, 4, 3)], "buffer {name} align 4")
  }

  expect message == if is_numbered { renumbering(name) } else { none }
  expect refusal([symbol(name, 0x2f00, 4, 3)], "region {name} 0 4") is none
}

const digits = ascii_set("0123456789")

fn renumbering(name: Str) -> Text? {
  "the compiler may renumber {name}, so move it out of its function"
}

test "a numbered static gets that advice even if it has a namesake, or a long number" {
  name = each("buf.0", "buf.123456789012345678901234567890")
  twins = [symbol(name, 0x2f00, 4, 3), symbol(name, 0x2f04, 4, 3)]
  expect refusal(twins, "buffer {name}@0x2f00 align 4") == renumbering(name)
}
