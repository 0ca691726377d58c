// Checks what a plain run, --only and --script print for generated firmwares, against a model that
// lists every byte.
import ../boards { Banks, Board, Ram, addresses, crowded_banks, live_text }
import ../elf_files { elf_file }
import ../main { part_for, run_on, run_script_on }
import ../samples { Mode, Sketch, can_fit }

with main

test "the printed report keeps every rule, byte by byte" (banks: Banks) {
  check_report(Board(banks))
}

test "the printed report on three crowded regions keeps every rule, byte by byte" {
  check_report(Board(crowded_banks(each(0..150), each(true, false))))
}

test "--only's report keeps every rule, and names no other region" (banks: Banks) {
  check_each_region(Board(banks))
}

test "--only's report on each of three crowded regions keeps every rule, and names no other" {
  check_each_region(Board(crowded_banks(each(0..100), each(true, false))))
}

test "the saved script and the printed blocks keep every rule, byte by byte" (banks: Banks) {
  check_blocks(Board(banks))
}

test "the script and the blocks of three crowded regions keep every rule, byte by byte" {
  check_blocks(Board(crowded_banks(each(0..100), each(true, false))))
}

fn check_report(board: Board, options: Str = "") {
  code = run_on(elf_file(board.firmware), board.note, options)
  expect code is 0 | 1
  var saved = 0
  for ram in board.rams {
    part = part_for(ram.name)
    expect code == 1 or part is not none
    is_miss = code == 1 and part is not none
    expect model_fits(ram) != is_miss
    text = part else continue
    check_totals(ram, text)
    if not ram.wanted.is_empty() { check_fixed_rows(ram, text) }
    if is_miss {
      check_miss(ram, text)
    } else if not ram.wanted.is_empty() {
      saved += check_plan(ram, text)
    }
  }

  check_warnings(board)
  if code == 0 {
    expect Stdout.out.ends_with("\nEverything fits. Sharing saves {bytes_text(saved)}.\n")
  } else {
    expect Stdout.out.contains(" over: ") and not Stdout.out.contains("shares with")
    expect Stdout.out.ends_with("\nNo fit was found, so no addresses are proposed.\n")
  }
}

fn check_each_region(board: Board) {
  for at, ram in board.rams {
    Stdout.out = ""
    check_report(board.only(at), "--only {ram.name}")
    printed = Stdout.out.utf8_lossy()
    for other in board.rams.filter(one => one.name != ram.name) {
      expect not printed.contains(other.name)
      expect other.wanted.all(one => not printed.contains("\n  {one.name} "))
    }
  }
}

// Returns none if there are too many buffers to try every address.
fn model_fits(ram: Ram) -> Bool? {
  if Mode.all.any(mode => ram.need_in(mode) > ram.free.size) { return false }
  if ram.wanted.size > 4 { return none }
  can_fit(ram.wanted.map(one => one.sketch), ram.free.map(byte => Int(byte)), [])
}

fn check_totals(ram: Ram, part: Str) {
  size = Int(ram.end - ram.start)
  range = "{hex(ram.start)}-{hex(ram.end - 1)}"
  expect part.starts_with("{ram.name} {range}: {bytes_text(size)}, with {ram.fixed_size()} fixed\n")
  for mode in Mode.all {
    total = ram.fixed_size() + ram.need_in(mode)
    row = "\n{mode.name} {ram.need_in(mode)} {total} {size - total}\n"
    expect part.contains(row) == not ram.wanted.is_empty()
  }
}

fn check_fixed_rows(ram: Ram, part: Str) {
  bytes = addresses(ram.start, ram.end - ram.start)
  runs = bytes
    .chunks_by(byte => (ram.free.has(byte), ram.unclaimed.has(byte)))
    .filter(run => not ram.free.has(run[0]))
  rows = part.lines().filter(line => line.starts_with("0x"))
  expect rows.size == runs.size
  for at, run in runs {
    place = "{hex(run[0])}-{hex(run[run.size - 1])} {run.size} "
    expect rows[at].starts_with(place)
    expect (rows[at] == "{place}- unclaimed") == ram.unclaimed.has(run[0])
  }
}

fn check_miss(ram: Ram, part: Str) {
  most = Mode.all.map(mode => ram.need_in(mode)).max() else 0
  busiest = Mode.all.first_where(mode => ram.need_in(mode) == most) else panic("one has the most")
  total = bytes_text(ram.fixed_size() + most)
  expect part.contains("\nMode {busiest.name} needs the most memory, {total}.\n")

  excess = most - ram.free.size
  expect part.contains("no plan can fit") == (excess > 0)
  expect excess <= 0 or part.contains("That's {bytes_text(excess)} more than {ram.name} has")
  over = part.cut_text("The best plan is ").1?.cut(' ').0.to_int()
  expect over is some(count) and count >= max(excess, 1)
}

// Reads each buffer's address from the report, and returns how many bytes sharing saved.
fn check_plan(ram: Ram, part: Str) -> Int {
  var placed = List<(Sketch, u64)>()
  for one in ram.wanted {
    sketch = one.sketch
    row = part.lines().first_where(line => line.starts_with("{one.name} ")) else panic("no row")
    [_, address, ..] = row.words().list() else panic("no address")
    start = address.trim_prefix("0x").parse_digits_u64(16) else panic("no address")
    was = one.was.map(at => hex(at)) else "new"
    expect row.contains(" {address} {sketch.size} {sketch.alignment} {was} {live_text(sketch)} ")
    placed.push((sketch, start))
  }

  used = check_owners(placed)
  expect used.all(byte => ram.free.has(byte))
  saved = ram.wanted.sum(one => Int(one.sketch.size)) - used.size
  room = room_text(ram.free.filter(byte => not used.has(byte)))
  expect part.contains("\nSharing saves {bytes_text(saved)}. {room}\n")
  saved
}

fn room_text(left: [u64]) -> Text {
  var run = 0, longest = 0, start: u64 = 0
  for at, byte in left {
    run = if at > 0 and left[at - 1] + 1 == byte { run + 1 } else { 1 }
    if run > longest { (longest, start) = (run, byte + 1 - u64(run)) }
  }

  if longest == 0 { return "No byte is left free." }
  "The largest free span is {bytes_text(longest)}, at {hex(start)}."
}

fn check_blocks(board: Board) {
  code = run_script_on(board.firmware, board.note)
  expect code is 0 | 1
  printed = Stdout.out.utf8_lossy()
  var saved = 0, expected = ""
  for ram in board.rams {
    alignment = ram.wanted.map(one => one.sketch.alignment).max() else continue
    size = printed.cut_text("{ram.name}: a block of ").1?.cut(' ').0.to_int()
    if ram.wanted.size <= 4 {
      room = List.filled_by(ram.free.size, byte => byte)
      fits = Mode.all.all(mode => ram.need_in(mode) <= room.size)
        and can_fit(ram.wanted.map(one => one.sketch), room, [])
      expect fits == (code == 0 or size is none)
    }

    if code == 1 and size is none { continue }
    taken = size else panic("each block that fits is listed")
    expected.add("{ram.name}: a block of {bytes_text(taken)}, aligned to {alignment}, ")
    if code == 1 {
      expected.add("is {bytes_text(taken - ram.free.size)} over.\n")
    } else {
      expected.add("leaves {bytes_text(ram.free.size - taken)} spare.\n")
      check_block(ram, taken, alignment)
      saved += ram.wanted.sum(one => Int(one.sketch.size)) - taken
    }
  }

  listed = printed.lines().filter(line => line.starts_with("RAM"))
  expect listed.map(line => "{line.cut_text(" Mode ").0}\n").join("") == expected
  check_warnings(board)
  expect code == 1
    or printed.ends_with("Everything fits. Sharing saves {bytes_text(max(saved, 0))}.\n")
}

// Reads each buffer's offset from the script.
fn check_block(ram: Ram, size: Int, alignment: u64) {
  saved = (Fs.files.get("overlay.ld") else panic("it was saved")).utf8_lossy()
  start = "__overlay_{ram.name}_start"
  expect saved.contains("ALIGN({alignment}) \{\n  {start} = .;\n  . += {size};\n")
  var placed = List<(Sketch, u64)>()
  for one in ram.wanted {
    after = saved.cut_text("\n.overlay_buffer.{one.name} ABSOLUTE({start}) + ").1
    offset = after?.cut(' ').0.to_u64() else panic("each buffer has a section")
    placed.push((one.sketch, offset))
  }

  expect check_owners(placed).keys().max() == u64(size - 1)
}

// Checks that each buffer is aligned at its start, and gives it its bytes in each of its modes. No
// byte may get two owners. Returns the bytes that any buffer has.
fn check_owners(placed: [(Sketch, u64)]) -> Set<u64> {
  var owned = Set<(Mode, u64)>(), used = Set<u64>()
  for (sketch, start) in placed {
    expect start % sketch.alignment == 0
    for byte in addresses(start, sketch.size) {
      for mode in Mode.all {
        expect not sketch.is_live_in(mode) or owned.add((mode, byte))
      }

      used.add(byte)
    }
  }

  used
}

fn check_warnings(board: Board) {
  warned = board.rams.filter(ram => not ram.wanted.is_empty() and not ram.unclaimed.is_empty())
  expected = warned.map(ram => {
    "Warning: {ram.name} has {bytes_text(ram.unclaimed.size)} unclaimed. "
      + "Reserve any stack or heap there, then add \"free {ram.name}\"."
  })

  printed = Stdout.out.utf8_lossy()
  expect printed.lines().filter(line => line.starts_with("Warning: ")).join("\n")
    == expected.join("\n")
}

fn bytes_text(count: Int) -> Text { count.with_noun("byte", "bytes") }

fn hex(address: u64) -> Text { "0x{address.hex(8)}" }
