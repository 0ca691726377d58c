// Examples of --only.
import ../elf_files { elf_file }
import ../firmwares { in_bss, radio_note, radio_with, section, symbol, two_banks }
import ../main { part_for, run_on }

with main

// These lines make notes for two_banks().
const full_banks = "region RAM 0x20000000 112\nregion CCM 0x10000000 72\nmodes listen send\n"
const roomy_banks = "region RAM 0x20000000 124\nregion CCM 0x10000000 80\nmodes listen send\n"
const ram_buffers = "buffer rx align 4 live listen in RAM\nbuffer tx align 4 live send in RAM\n"
const ccm_buffers = "buffer fft align 8 live listen in CCM\nbuffer page align 8 live send in CCM\n"

// Each of these is too large for its region.
const trace_line = "new trace size 80 align 4 live send in RAM\n"
const window_line = "new window size 32 align 8 live listen in CCM\n"

fn run_only(region: Str, text: Str) -> u8 { run_on(elf_file(two_banks()), text, "--only {region}") }

test "--only gives a region's plan, although another has no fit" {
  expect run_only("RAM", full_banks + ram_buffers + ccm_buffers + window_line) == 0
  expect Stdout.out == """
    RAM 0x20000000-0x2000006f: 112 bytes, with 16 fixed

      buffer  address     size  align  was         live    shares with
      rx      0x20000010    64      4  0x20000010  listen  tx
      tx      0x20000010    32      4  0x20000050  send    rx

      fixed                  size  section  holds
      0x20000000-0x2000000f    16  .bss     log

      mode    buffers  with fixed  spare
      listen       64          80     32
      send         32          48     64

      Sharing saves 32 bytes. The largest free span is 32 bytes, at 0x20000050.

    Everything fits. Sharing saves 32 bytes.

    """
}

test "--only reports its own region's miss, and no other" {
  expect run_only("CCM", full_banks + ram_buffers + ccm_buffers + window_line + trace_line) == 1
  expect Stdout.out == """
    CCM 0x10000000-0x10000047: 72 bytes, with 8 fixed

      fixed                  size  section  holds
      0x10000000-0x10000007     8  .ccm     state

      mode    buffers  with fixed  spare
      listen       72          80     -8
      send         24          32     40

      The best plan is 8 bytes over: the largest free span would have to be that much longer.
      Mode listen needs the most memory, 80 bytes.
      That's 8 bytes more than CCM has, so no plan can fit.

    No fit was found, so no addresses are proposed.

    """
}

test "--only counts just its region's saving and unclaimed bytes" {
  buffers = (ram_buffers + ccm_buffers).replace(" in RAM", "").replace(" in CCM", "")
  expect run_only("CCM", roomy_banks + buffers) == 0
  expect Stdout.out == """
    CCM 0x10000000-0x1000004f: 80 bytes, with 16 fixed

      buffer  address     size  align  was         live    shares with
      fft     0x10000008    40      8  0x10000008  listen  page
      page    0x10000008    24      8  0x10000030  send    fft

      fixed                  size  section  holds
      0x10000000-0x10000007     8  .ccm     state
      0x10000048-0x1000004f     8  -        unclaimed

      mode    buffers  with fixed  spare
      listen       40          56     24
      send         24          40     40

      Sharing saves 24 bytes. The largest free span is 24 bytes, at 0x10000030.

    Warning: CCM has 8 bytes unclaimed. Reserve any stack or heap there, then add "free CCM".

    Everything fits. Sharing saves 24 bytes.

    """
}

test "with --only, a region with no buffers fits" {
  expect run_only("CCM", roomy_banks + ram_buffers + trace_line) == 0
  expect Stdout.out == """
    CCM 0x10000000-0x1000004f: 80 bytes, with 80 fixed
      It has no buffers to place.

    Everything fits. Sharing saves 0 bytes.

    """
}

// The second way, tx is waiting to leave RAM.
test "--only plans a buffer that moves in, and keeps off one that stays" {
  buffers = """
    buffer rx align 4 live listen in RAM
    buffer page align 32 live send in RAM
    buffer fft align 8 live listen in CCM

    """

  expect run_only("RAM", full_banks + buffers + each("", "buffer tx align 4 live send in CCM")) == 0
  expect Stdout.out == """
    RAM 0x20000000-0x2000006f: 112 bytes, with 48 fixed

      buffer  address     size  align  was         live    shares with
      rx      0x20000010    64      4  0x20000010  listen  page
      page    0x20000020    24     32  0x10000030  send    rx

      fixed                  size  section  holds
      0x20000000-0x2000000f    16  .bss     log
      0x20000050-0x2000006f    32  .bss     tx

      mode    buffers  with fixed  spare
      listen       64         112      0
      send         24          72     40

      Sharing saves 24 bytes. No byte is left free.

    Everything fits. Sharing saves 24 bytes.

    """
}

test "the bytes of a buffer that's waiting to leave make no room, even in a free region" {
  buffers = """
    buffer rx align 4 live listen,send
    buffer tx align 4 live send in CCM
    new ack size 32 align 4 live send in RAM
    free RAM
    """

  expect run_only("RAM", full_banks + buffers) == 1
  expect part_for("RAM") is some(ram)
    and ram.contains("\n0x20000050-0x2000006f 32 .bss tx\n")
    and ram.contains("32 bytes over")
}

test "a waiting buffer keeps the bytes that it shares with a planned one, or with padding" {
  symbols = [symbol("rx", 0x2000, 4, 1), symbol("tx", 0x2000, 8, 2)]
  lines = """
    region RAM 0x2000 12
    region CCM 0x8000 1
    free RAM
    modes listen send
    buffer rx align 4 live listen
    buffer tx align 4 live send in CCM
    padding 0x2004 4
    """

  expect run_on(elf_file(in_bss([(0x2000, 8), (0x2000, 8)], symbols)), lines, "--only RAM") == 0
  expect part_for("RAM") is some(ram)
    and ram.contains("\nrx 0x00002008 ")
    and ram.contains("\n0x00002000-0x00002007 8 .bss, .bss tx\n")
}

test "a waiting buffer that lies in two regions keeps its bytes in each" {
  lines = """
    region LOW 0x2000 8
    region HIGH 0x2008 8
    region CCM 0x8000 1
    free LOW
    free HIGH
    modes run
    buffer wide align 1 in CCM
    new a size 4 align 1 in LOW
    new b size 4 align 1 in HIGH
    """

  file = elf_file(in_bss([(0x2004, 8)], [symbol("wide", 0x2004, 8, 1)]))
  (region, row) = each(("LOW", "\na 0x00002000 "), ("HIGH", "\nb 0x0000200c "))
  expect run_on(file, lines, "--only {region}") == 0
  expect part_for(region) is some(part) and part.contains(row) and part.contains("with 4 fixed")
}

test "--only keeps every other warning, whichever region it's about" {
  twins = [
    symbol("twin", 0x2100, 4, 3),
    symbol("alias", 0x2500, 4, 3),
    symbol("ticks", 0x2f00, 0, 3),
  ]
  file = elf_file(radio_with(twins, [section(4, ".ccm", 0x8000, 16)]))
  extra = """
    region DMA 0x9000 8
    buffer settings align 4
    buffer twin align 4 live update in DMA
    padding 0x2f00 8
    free DMA
    """

  expect run_on(file, radio_note + extra, each("", "--only RAM", "--only DMA")) == 0
  expect Stdout.out.contains("""


    Warning: section .ccm, at 0x00008000-0x0000800f, is in no region.
    Warning: tx already shares bytes with alias, and both can be live at once.
    Warning: settings has initial contents in .data, which moving or sharing it loses.
    Warning: the padding on line 9 covers ticks, which has no size and may be a variable.

    Everything fits.
    """)
}

test "--only refuses a region that the note doesn't have" {
  region = each("DTCM", "ram")
  expect run_only(region, full_banks + ram_buffers + ccm_buffers) == 2
  expect Log.lines == ["overlay: radio.note has no region named {region}"]
  expect Stdout.out == ""
}

test "--only refuses a note that doesn't match in another region" {
  expect run_only("RAM", full_banks + ram_buffers + "buffer ghost align 8 live listen in CCM") == 2
  expect Log.lines == ["overlay: radio.note:6: the ELF file has no variable named ghost"]
  expect Stdout.out == ""
}

test "--only can't be combined with --script or --check" {
  others = each("--script out.ld", "--check", "--check --script out.ld")
  expect run_only("RAM {others}", full_banks + ram_buffers + ccm_buffers) == 2
  expect Log.lines[0].contains("--only can't be combined")
  expect Stdout.out == "" and not Fs.files.has("out.ld")
}

test "the last --only counts" {
  expect run_only("RAM --only CCM", full_banks + ram_buffers + ccm_buffers) == 0
  expect part_for("RAM") is none and part_for("CCM") is not none
}

test "an earlier --only doesn't plan its region, so a buffer that goes there still waits" {
  symbols = [
    symbol("tx", 0x2000_0000, 32, 1),
    symbol("rx", 0x2000_0020, 64, 1),
    symbol("log", 0x2000_0060, 16, 1),
  ]
  lines = """
    region RAM 0x20000000 112
    modes listen send
    buffer rx align 4 live listen in RAM
    new ack size 24 align 4 live send in RAM
    region CCM 0x10000000 64
    buffer tx align 4 live send in CCM
    """

  file = elf_file(in_bss([(0x2000_0000, 112)], symbols))
  expect run_on(file, lines, "--only CCM --only RAM") == 0
  expect Stdout.out == """
    RAM 0x20000000-0x2000006f: 112 bytes, with 48 fixed

      buffer  address     size  align  was         live    shares with
      rx      0x20000020    64      4  0x20000020  listen  ack
      ack     0x20000020    24      4  new         send    rx

      fixed                  size  section  holds
      0x20000000-0x2000001f    32  .bss     tx
      0x20000060-0x2000006f    16  .bss     log

      mode    buffers  with fixed  spare
      listen       64         112      0
      send         24          72     40

      Sharing saves 24 bytes. No byte is left free.

    Everything fits. Sharing saves 24 bytes.

    """
}
