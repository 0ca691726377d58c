// Examples of a run with no options.
import random
import ../boards { addresses }
import ../elf { LoadImage, Section }
import ../elf_files { Binding, Flavor, elf_file }
import ../firmwares {
  bare_vendor, firmware_of, in_bss, radio, radio_note, radio_with, section, symbol, vendor,
}
import ../main { part_for, run_on }
import ../samples { Mode, Sketch }

with main

const vendor_buffers = """
  modes run update
  buffer rx align 4 live run in RAM
  buffer page align 4 live update in RAM

  """

const vendor_note = "region RAM 0x20000000 4096\n" + vendor_buffers

test "sharing makes room for one more buffer" {
  file = elf_file(radio(), each(Flavor.all))
  expect run_on(file, radio_note + "new fft size 1K align 32 live run") == 0
  expect Stdout.out == """
    RAM 0x00002000-0x00002fff: 4,096 bytes, with 512 fixed

      buffer  address      size  align  was         live    shares with
      rx      0x00002100  1,024      4  0x00002100  run     page
      page    0x00002100  2,048    256  0x00002700  update  rx, tx, fft
      tx      0x00002500    512      4  0x00002500  run     page
      fft     0x00002700  1,024     32  new         run     page

      fixed                  size  section  holds
      0x00002000-0x000020ff   256  .data    settings
      0x00002f00-0x00002fff   256  .bss     no symbol

      mode    buffers  with fixed  spare
      run       2,560       3,072  1,024
      update    2,048       2,560  1,536

      Sharing saves 2,048 bytes. The largest free span is 1,024 bytes, at 0x00002b00.

    Everything fits. Sharing saves 2,048 bytes.

    """
}

test "no fit says how far over it is and names the busiest mode" {
  expect run_on(elf_file(radio()), radio_note + "new fft size 1540 align 4 live update") == 1
  expect Stdout.out == """
    RAM 0x00002000-0x00002fff: 4,096 bytes, with 512 fixed

      fixed                  size  section  holds
      0x00002000-0x000020ff   256  .data    settings
      0x00002f00-0x00002fff   256  .bss     no symbol

      mode    buffers  with fixed  spare
      run       1,536       2,048  2,048
      update    3,588       4,100     -4

      The best plan is 4 bytes over: the largest free span would have to be that much longer.
      Mode update needs the most memory, 4,100 bytes.
      That's 4 bytes more than RAM has, so no plan can fit.

    No fit was found, so no addresses are proposed.

    """
}

test "no buffer lands on a stack that only _estack marks" {
  extra = "new spectrum size 2048 align 4 live run in RAM"
  expect run_on(elf_file(vendor()), vendor_note + extra) == 1
  expect Stdout.out == """
    RAM 0x20000000-0x20000fff: 4,096 bytes, with 2,048 fixed

      fixed                   size  section            holds
      0x20000800-0x20000bff  1,024  ._user_heap_stack  no symbol
      0x20000c00-0x20000fff  1,024  -                  unclaimed

      mode    buffers  with fixed   spare
      run       3,072       5,120  -1,024
      update    1,024       3,072   1,024

      The best plan is 1,024 bytes over: the largest free span would have to be that much longer.
      Mode run needs the most memory, 5,120 bytes.
      That's 1,024 bytes more than RAM has, so no plan can fit.

    Warning: RAM has 1,024 bytes unclaimed. Reserve any stack or heap there, then add "free RAM".

    No fit was found, so no addresses are proposed.

    """
}

test "a free line gives buffers the unclaimed bytes, and no others" {
  extra = """
    new spectrum size 1024 align 4 live run in RAM
    new log size 512 align 4 in RAM
    reserve stack 0x20000e00 512
    free RAM
    """

  expect run_on(elf_file(vendor()), each("", "free RAM\n") + vendor_note + extra) == 0
  expect Stdout.out == """
    RAM 0x20000000-0x20000fff: 4,096 bytes, with 1,536 fixed

      buffer    address      size  align  was         live    shares with
      rx        0x20000000  1,024      4  0x20000000  run     page
      page      0x20000000  1,024      4  0x20000400  update  rx
      spectrum  0x20000400  1,024      4  new         run     -
      log       0x20000c00    512      4  new         always  -

      fixed                   size  section            holds
      0x20000800-0x20000bff  1,024  ._user_heap_stack  no symbol
      0x20000e00-0x20000fff    512  -                  stack

      mode    buffers  with fixed  spare
      run       2,560       4,096      0
      update    1,536       3,072  1,024

      Sharing saves 1,024 bytes. No byte is left free.

    Everything fits. Sharing saves 1,024 bytes.

    """
}

test "padding needs no free line, and one region's frees nothing in another" {
  extra = """
    region TOP 0xffffff00 256
    new spectrum size 1024 align 4 live run in RAM
    new log size 256 align 4 in RAM
    new trace size 256 align 4 in TOP
    padding 0x20000c00 256
    free TOP
    """

  expect run_on(elf_file(vendor()), vendor_note + extra) == 0
  expect Stdout.out == """
    RAM 0x20000000-0x20000fff: 4,096 bytes, with 1,792 fixed

      buffer    address      size  align  was         live    shares with
      rx        0x20000000  1,024      4  0x20000000  run     page
      page      0x20000000  1,024      4  0x20000400  update  rx
      spectrum  0x20000400  1,024      4  new         run     -
      log       0x20000c00    256      4  new         always  -

      fixed                   size  section            holds
      0x20000800-0x20000bff  1,024  ._user_heap_stack  no symbol
      0x20000d00-0x20000fff    768  -                  unclaimed

      mode    buffers  with fixed  spare
      run       2,304       4,096      0
      update    1,280       3,072  1,024

      Sharing saves 1,024 bytes. No byte is left free.

    TOP 0xffffff00-0xffffffff: 256 bytes, with 0 fixed

      buffer  address     size  align  was  live    shares with
      trace   0xffffff00   256      4  new  always  -

      mode    buffers  with fixed  spare
      run         256         256      0
      update      256         256      0

      Sharing saves 0 bytes. No byte is left free.

    Warning: RAM has 768 bytes unclaimed. Reserve any stack or heap there, then add "free RAM".

    Everything fits. Sharing saves 1,024 bytes.

    """
}

test "a free line for an unknown region is refused" {
  expect run_on(elf_file(vendor()), vendor_note + "free SRAM") == 2
  expect Log.lines == ["overlay: radio.note:5: there's no region named SRAM"]
  expect Stdout.out == ""
}

test "a region that a 32-bit chip can't have is refused" {
  lines = """
    region RAM 0x20000000 4096
    region SDRAM 0xc00000000 8388608
    modes run update
    new log size 512 align 4 in SDRAM
    """

  expect run_on(elf_file(vendor()), each("free SDRAM\n", "") + lines) == 2
  expect Log.lines == ["overlay: region SDRAM goes past 0xffffffff, but the ELF file is 32-bit"]
  expect Stdout.out == ""
}

test "a region is accepted exactly if the file can address its last byte, even with no buffers" {
  flavor = each(Flavor.all)
  last: u64 = each(0xffff_fffe, 0xffff_ffff, 0x1_0000_0000, 0x1_0000_0001, u64.max_value())
  size: u64 = each(1, 2, 256)
  extra =
    "region TOP {last - size + 1} {size}\nfree TOP\n" + each("new a size 1 align 1 in TOP", "")
  is_good = flavor.word_size == 8 or last <= 0xffff_ffff
  expect run_on(elf_file(radio(), flavor), radio_note + extra) == if is_good { 0 } else { 2 }
  expect Log.lines.any(line => line.contains("TOP")) != is_good
}

test "a static buffer is planned like any other" {
  file = elf_file(bare_vendor(), binding: each(Binding.all))
  expect run_on(file, "region RAM 0x20000000 2048\n" + vendor_buffers) == 0
  expect Stdout.out == """
    RAM 0x20000000-0x200007ff: 2,048 bytes, with 0 fixed

      buffer  address      size  align  was         live    shares with
      rx      0x20000000  1,024      4  0x20000000  run     page
      page    0x20000000  1,024      4  0x20000400  update  rx

      mode    buffers  with fixed  spare
      run       1,024       1,024  1,024
      update    1,024       1,024  1,024

      Sharing saves 1,024 bytes. The largest free span is 1,024 bytes, at 0x20000400.

    Everything fits. Sharing saves 1,024 bytes.

    """
}

test "a note in any order, with comments and units, picks one of two statics by its address" {
  symbols = [
    symbol("packet", 0x2000_0000, 256, 1),
    symbol("packet", 0x2000_0100, 1024, 1),
    symbol("page", 0x2000_0500, 1024, 1),
  ]
  lines = """
    # The radio's packet, and not the console's.
    buffer packet@0x20000100 live run align 0x20
    new trace size 1K align 1K live always  # Soon.

    buffer page align 256 live update
    modes run update
    region RAM 0x20000000 3K
    free RAM
    """

  expect run_on(elf_file(in_bss([(0x2000_0000, 2304)], symbols), binding: :local), lines) == 0
  expect Stdout.out == """
    RAM 0x20000000-0x20000bff: 3,072 bytes, with 256 fixed

      buffer  address      size  align  was         live    shares with
      packet  0x20000100  1,024     32  0x20000100  run     page
      page    0x20000100  1,024    256  0x20000500  update  packet
      trace   0x20000800  1,024  1,024  new         always  -

      fixed                  size  section  holds
      0x20000000-0x200000ff   256  .bss     packet

      mode    buffers  with fixed  spare
      run       2,048       2,304    768
      update    2,048       2,304    768

      Sharing saves 1,024 bytes. The largest free span is 768 bytes, at 0x20000500.

    Everything fits. Sharing saves 1,024 bytes.

    """
}

test "padding can't free a static variable" {
  lines = """
    region RAM 0x20000000 2048
    modes run update
    new log size 512 align 4 in RAM
    padding 0x20000400 512
    """

  expect run_on(elf_file(bare_vendor(), binding: each(Binding.all)), lines) == 2
  expect Log.lines == ["overlay: radio.note:4: page is there, so it isn't padding"]
  expect Stdout.out == ""
}

test "a (NOLOAD) section of code beside .text is accepted, and fixed" {
  var firmware = bare_vendor()
  ramfunc = section(3, ".ramfunc", 0x2000_0800, 0x100)
  firmware.sections.push(Section { ..ramfunc, has_contents: false })
  expect run_on(elf_file(firmware), "region RAM 0x20000000 2304\n" + vendor_buffers) == 0
  expect Stdout.out == """
    RAM 0x20000000-0x200008ff: 2,304 bytes, with 256 fixed

      buffer  address      size  align  was         live    shares with
      rx      0x20000000  1,024      4  0x20000000  run     page
      page    0x20000000  1,024      4  0x20000400  update  rx

      fixed                  size  section   holds
      0x20000800-0x200008ff   256  .ramfunc  no symbol

      mode    buffers  with fixed  spare
      run       1,024       1,280  1,024
      update    1,024       1,280  1,024

      Sharing saves 1,024 bytes. The largest free span is 1,024 bytes, at 0x20000400.

    Everything fits. Sharing saves 1,024 bytes.

    """
}

test "a miss that no mode's total explains isn't called impossible" {
  // The only aligned address is 0x2800, which is 0x700 bytes below the stack.
  extra = "modes idle\nnew fft size 0x701 align 2K live idle"
  expect run_on(elf_file(radio()), radio_note + extra) == 1
  expect Stdout.out.contains("The best plan is 1 byte over")
  expect Stdout.out.contains("Each mode's total would fit")
}

test "a load image stays fixed in a free region, and the first of three tied modes is named" {
  symbols = [symbol("rx", 0x2000_0000, 16, 1), symbol("tx", 0x2000_0010, 16, 1)]
  var firmware = in_bss([(0x2000_0000, 32)], symbols)
  firmware.load_images.push(LoadImage { address: 0x2000_0020, size: 16 })
  lines = """
    region RAM 0x20000000 48
    free RAM
    modes boot run update
    buffer rx align 4 live boot,run
    buffer tx align 4 live run,update
    new page size 16 align 4 live update,boot
    """

  expect run_on(elf_file(firmware), lines) == 1
  expect Stdout.out == """
    RAM 0x20000000-0x2000002f: 48 bytes, with 16 fixed

      fixed                  size  section  holds
      0x20000020-0x2000002f    16  -        no symbol

      mode    buffers  with fixed  spare
      boot         32          48      0
      run          32          48      0
      update       32          48      0

      The best plan is 16 bytes over: the largest free span would have to be that much longer.
      Mode boot needs the most memory, 48 bytes.
      Each mode's total would fit, but not around the fixed bytes, alignments and other modes.

    No fit was found, so no addresses are proposed.

    """
}

test "a fit that the search missed isn't called impossible" {
  // These fit at 96, 0, 44, 0, 24, 68, 24, 72 and 48.
  lines = """
    region R 0 99
    free R
    modes a b c d
    new v0 size 3 align 4 live a,b
    new v1 size 18 align 16 live a
    new v2 size 24 align 4 live d
    new v3 size 24 align 1 live b,c,d
    new v4 size 19 align 4 live a,d
    new v5 size 24 align 2 live d
    new v6 size 24 align 8 live b,c
    new v7 size 21 align 8 live a,b,c
    new v8 size 23 align 16 live a,b,c
    """

  expect run_on(elf_file(radio()), lines) == 1
  expect Stdout.out.contains("a fit may exist") and not Stdout.out.contains("but not around")
}

// The complete search finds the least room for 8 buffers. Then some more are added that can't need
// any, since each is one byte long and has a mode to itself.
test "where a fit exists, the report gives one or says that there may be one" {
  set_time_limit(120s)
  var rng = random.new(each(0..40)), lines = "modes a b c d\nfree R\n"
  for at in 0..8 {
    live = ["a", "b", "d", "a,b", "a,d", "b,c", "c,d", "a,b,c", "b,c,d"][rng.below(9)]
    lines.add("new v{at} size {1 + rng.below(24)} align {1 << rng.below(5)} live {live}\n")
  }

  file = elf_file(radio())
  expect run_on(file, lines + "region R 0x8000 1") == 1
  expect not Stdout.out.contains("a fit may exist")
  over = Stdout.out.utf8_lossy().cut_text("The best plan is ").1?.cut(' ').0.to_int()
  lines.add("region R 0x8000 {1 + (over else panic("it says how far over it is"))}\n")
  for at in 0..1 + rng.below(3) {
    lines.add("modes idle{at}\nnew w{at} size 1 align 1 live idle{at}\n")
  }

  code = run_on(file, lines)
  expect code == 0 or (code == 1 and Stdout.out.contains("a fit may exist"))
}

test "if one region has no fit, no addresses are given for the others" {
  extra = "region CCM 0x8000 8\nfree CCM\nnew a size 9 align 1 in CCM"
  expect run_on(elf_file(radio()), radio_note + extra) == 1
  expect Stdout.out.starts_with("CCM ") and not Stdout.out.contains("rx")
}

test "every region with no fit is reported, with its own figures" {
  extra = """
    region CCM 0x8000 8
    region DMA 0x9000 8
    free CCM
    free DMA
    new a size 9 align 1 live update in CCM
    new b size 11 align 1 live run in DMA
    """

  expect run_on(elf_file(radio()), radio_note + extra) == 1
  expect part_for("RAM") is none
  expect part_for("CCM") is some(ccm)
    and ccm.contains("1 byte over")
    and ccm.contains("Mode update")
  expect part_for("DMA") is some(dma) and dma.contains("3 bytes over") and dma.contains("Mode run")
}

test "the last line adds up what every region saves" {
  extra = """
    region CCM 0x8000 8
    free CCM
    new a size 5 align 1 live update in CCM
    new b size 7 align 1 live run in CCM
    """

  expect run_on(elf_file(radio()), radio_note + extra) == 0
  expect part_for("RAM") is some(ram) and ram.contains("Sharing saves 1,536 bytes.")
  expect part_for("CCM") is some(ccm) and ccm.contains("Sharing saves 5 bytes.")
  expect Stdout.out.ends_with("\nEverything fits. Sharing saves 1,541 bytes.\n")
}

test "a fixed span names its largest occupants" {
  lines = "region RAM 0x2000 4K\nmodes run\nreserve stack 0x2f00 0x80\nnew a size 1 align 1"
  expect run_on(elf_file(radio()), lines) == 1
  expect Stdout.out.contains("0x00002000-0x00002fff  4,096  .data, .bss  page, rx, tx and 2 more\n")
}

test "a variable with no size isn't shown as empty bytes, or taken for padding in silence" {
  firmware = radio_with([symbol("ticks", 0x2f00, 0, 3)])
  expect run_on(elf_file(firmware), radio_note) == 0
  expect Stdout.out.contains("0x00002f00-0x00002fff   256  .bss     ticks\n")

  expect run_on(elf_file(firmware), radio_note + "padding 0x2f00 8") == 0
  expect Stdout.out.contains(
    "\nWarning: the padding on line 6 covers ticks, which has no size and may be a variable.\n"
  )
}

test "padding never takes a symbol's place unless the developer is told, whatever its size" {
  (address, size) = (u64(each(0x2f0c..0x2f16)), u64(each(0, 1, 3)))
  home: u32? = if each(true, false) { 3 } else { none }
  ticks = symbol("ticks", address, size, home)
  file = elf_file(radio_with([ticks]))
  expect run_on(file, radio_note) == 0 and not Stdout.out.contains("no symbol")

  Stdout.out = ""
  _ = run_on(file, radio_note + "padding 0x2f10 4")
  warnings = Stdout.out.utf8_lossy().lines().filter(line => line.starts_with("Warning: "))
  is_told =
    Log.lines.any(line => line.contains("ticks")) or warnings.any(line => line.contains("ticks"))
  expect is_told == ([address] + addresses(address, size)).any(byte => 0x2f10 <= byte < 0x2f14)
}

test "warnings come just before the verdict" {
  expect run_on(elf_file(radio()), radio_note + "buffer settings align 4") == 0
  expect Stdout.out.ends_with(
    "moving or sharing it loses.\n\nEverything fits. Sharing saves 1,536 bytes.\n"
  )
}

test "the warnings go from sections to buffers to padding, and none stops a plan" {
  sections = [
    section(1, ".text", 0x0800_0000, 16),
    section(2, ".data", 0x2000_0000, 16),
    section(3, ".bss", 0x2000_0010, 96),
    Section { ..section(4, ".ccm", 0x1000_0000, 16), has_contents: false },
  ]
  symbols = [
    symbol("gains", 0x2000_0000, 16, 2),
    symbol("rx", 0x2000_0010, 32, 3),
    symbol("tx", 0x2000_0030, 32, 3),
    symbol("header", 0x2000_0030, 8, 3),
    symbol("ticks", 0x2000_0050, 0, 3),
  ]
  lines = """
    region RAM 0x20000000 112
    modes run update
    buffer gains align 256 in RAM
    buffer rx align 16 live run in RAM
    buffer tx align 16 live update in RAM
    padding 0x20000050 4
    """

  expect run_on(elf_file(firmware_of(sections, symbols)), lines) == 0
  expect Stdout.out == """
    RAM 0x20000000-0x2000006f: 112 bytes, with 36 fixed

      buffer  address     size  align  was         live    shares with
      gains   0x20000000    16    256  0x20000000  always  -
      rx      0x20000010    32     16  0x20000010  run     tx
      tx      0x20000010    32     16  0x20000030  update  rx

      fixed                  size  section  holds
      0x20000030-0x20000037     8  .bss     header
      0x20000054-0x2000006f    28  .bss     no symbol

      mode    buffers  with fixed  spare
      run          48          84     28
      update       48          84     28

      Sharing saves 32 bytes. The largest free span is 28 bytes, at 0x20000038.

    Warning: section .ccm, at 0x10000000-0x1000000f, is in no region.
    Warning: gains has initial contents in .data, which moving or sharing it loses.
    Warning: tx already shares bytes with header, and both can be live at once.
    Warning: the padding on line 6 covers ticks, which has no size and may be a variable.

    Everything fits. Sharing saves 32 bytes.

    """
}

test "every warning is printed, even if there's no fit" {
  firmware = radio_with(sections: [section(4, ".ccm", 0x8000, 16)])
  extra = "buffer settings align 4\nnew fft size 4K align 4"
  expect run_on(elf_file(firmware), radio_note + extra) == 1
  expect Stdout.out.contains("\nWarning: section .ccm")
    and Stdout.out.contains("\nWarning: settings")
}

// Each mode has a section at the same address, as the linker's OVERLAY makes them.
test "overlays that the linker has made still fit, once their holes are called padding" (
  sketches: List<(Mode, Sketch)>,
) {
  var firmware = firmware_of([], [])
  var lines = "modes boot run update sleep\n", longest: u64 = 1
  for mode in Mode.all {
    index = u32(firmware.sections.size + 1)
    var end: u64 = 0
    for at, (home, sketch) in sketches {
      if home != mode { continue }
      start = u64(Int(end).round_up(Int(sketch.alignment)))
      if start > end { lines.add("padding {0x2000 + end} {start - end}\n") }
      lines.add("buffer v{at} align {sketch.alignment} live {mode.name}\n")
      firmware.symbols.push(symbol("v{at}", 0x2000 + start, sketch.size, index))
      end = start + sketch.size
    }

    firmware.sections.push(section(index, ".bss", 0x2000, end))
    longest = max(longest, end)
  }

  expect run_on(elf_file(firmware), lines + "region RAM 0x2000 {longest}") == 0
}
