// Judges a firmware's addresses as they are, for --check.
import ./elf { Firmware }
import ./figures
import ./note { Note, Reservation }
import ./problem { Alignment }
import ./spans { Span }
import ./survey { Located, Survey }

pub type Fault =
  | misaligned(buffer: Text, alignment: Alignment)
  | outside(buffer: Text, region: Text)
  | on_fixed(buffer: Text, from: i128)
  | clash(buffer: Text, earlier: Text, mode: Text)
  | on_reservation(symbol: Text, reservation: Text)

// Matches the note to a firmware that has its new buffers by now.
pub fn survey_as_built(firmware: Firmware, note: Note) -> Survey {
  found = Survey(firmware, note.as_built())
  for at, entry in note.entries {
    size = found.located[at].buffer.size
    if entry.source is :new(wanted) and size != wanted {
      sizes = "{figures.bytes(size)} in the ELF file, not {figures.count(wanted)}"
      fail entry.mistake("{entry.name} has {sizes}")
    }
  }

  found
}

// Lists the faults in the order that they're printed.
pub fn all(found: Survey) -> List<Fault> {
  var faults = List<Fault>()
  for at, one in found.located {
    faults.append(faults_of(one, found))
    faults.append(found.located[..at].filter_map(earlier => clash(one, earlier, found.note.modes)))
  }

  faults + found.note.reservations.flat_map(reservation => trespassers(reservation, found))
}

fn span_of(one: Located) -> Span {
  (one.symbol else panic("a survey as built has no new buffers")).span()
}

fn faults_of(one: Located, found: Survey) -> List<Fault> {
  (buffer, span) = (one.buffer, span_of(one))
  var faults = List<Fault>()
  if span.start % buffer.alignment != 0 { faults.push(:misaligned(buffer.name, buffer.alignment)) }
  if not one.region.span.contains(span) { faults.push(:outside(buffer.name, one.region.name)) }
  if found.first_fixed_in(span) is some(from) { faults.push(:on_fixed(buffer.name, from)) }
  faults
}

fn clash(one: Located, earlier: Located, modes: [Text]) -> Fault? {
  if not span_of(one).overlaps(span_of(earlier)) { return none }
  mode =
    try modes.first_where(mode => one.buffer.is_live_in(mode) and earlier.buffer.is_live_in(mode))
  Fault.clash(one.buffer.name, earlier.buffer.name, mode)
}

fn trespassers(reservation: Reservation, found: Survey) -> List<Fault> {
  found.undescribed_in(reservation.span)
    .sorted_by(symbol => (symbol.address, symbol.name[..]))
    .map(symbol => Fault.on_reservation(symbol.name, reservation.name))
}
