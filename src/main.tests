// Bad and damaged input, which every kind of run reads alike. Each kind has its own tests in runs/.
import ./elf_files { Flavor, elf_file }
import ./firmwares { radio, radio_note }

with main

test "a note that isn't text is refused" {
  expect run_on(elf_file(radio()), concat([radio_note, "# ", [0xff]])) == 2
  expect Stdout.out == ""
    and Log.lines.size == 1
    and Log.lines[0].starts_with("overlay: radio.note: ")
}

test "a mistake in the note is reported with its line" {
  expect run_on(elf_file(radio()), radio_note + "buffer rz align 4") == 2
  expect Log.lines == ["overlay: radio.note:6: the ELF file has no variable named rz"]
  expect Stdout.out == ""
}

test "a file that isn't ELF is refused" {
  expect run_on("hello", radio_note) == 2
  expect Log.lines == ["overlay: radio.elf: it isn't an ELF file"]
}

test "a name can't send control codes to the terminal" {
  expect run_on(elf_file(radio()), radio_note + "region \u{1b}[2J 0 1") == 0
  expect Stdout.out.contains("\u{fffd}[2J") and not Stdout.out.has(0x1b)
}

test "a damaged byte anywhere in the ELF file gives a report or a refusal" {
  file = elf_file(radio(), each(Flavor.little32, Flavor.big64))
  for at in 0..file.size {
    var damaged = copy file
    damaged[at] ^= 0xff
    (Stdout.out, Log.lines) = ("", [])
    code = run_on(damaged, radio_note + "free RAM")
    expect (code, Stdout.out.is_empty(), Log.lines.size) is (0 | 1, false, 0) | (2, true, 1)
  }
}

test "a wiped block anywhere in the ELF file never makes room in a full RAM" {
  file = elf_file(radio(), each(Flavor.all))
  lines = "region RAM 0x2000 4K\nfree RAM\nmodes run\nnew a size 1 align 1"
  for start in 0..file.size {
    var damaged = copy file
    for at in start..min(start + 64, file.size) { damaged[at] = 0 }
    expect run_on(damaged, lines) is 1 | 2
  }
}
