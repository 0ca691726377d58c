// A firmware and a note that matches it. Every kind of run starts from one of these.
part survey_problems

import ./elf { Firmware, Symbol }
import ./fixed_bytes
import ./matching { Located, symbols_of }
import ./note { Note }
import ./problem { Problem, Region }
import ./spans { Span, covers }

pub type Survey {
  pub readonly firmware: Firmware,
  pub readonly note: Note,
  pub readonly located: List<Located>,
  pub readonly undescribed: List<Symbol>,  // The symbols that aren't buffers of the note.
  fixed: List<Span>,
}
  claim matching.are_matched(@firmware, @note, @note.entries, @located)
  claim matching.are_distinct(@located)
  claim matching.are_addressable(@firmware, @note.regions)
  claim @firmware.is_rest(@undescribed, symbols_of(@located))
  claim every address: i128 {
    covers(@fixed, address) == fixed_bytes.is_fixed(@firmware, @note, symbols_of(@located), address)
  }

pub fn Survey.new(firmware: Firmware, note: Note) -> Survey {
  claim if succeeds { result.firmware == firmware and result.note == note }
  claim if succeeds {
    firmware.is_linked and matching.is_in_bounds(firmware, note.regions)
  }

  claim if succeeds {
    every padding in note.paddings {
      matching.may_be_padding(firmware, symbols_of(result.located), padding.span)
    }
  }

  located = matching.match_note(firmware, note)
  described = symbols_of(located)
  undescribed = firmware.symbols_except(described)
  fixed = fixed_bytes.fixed_spans(firmware, note, described, undescribed)
  Survey { firmware, note, located, undescribed, fixed }
}

pub spec fn Survey.is_fixed(self, address: i128) -> Bool {
  fixed_bytes.is_fixed(@firmware, @note, symbols_of(@located), address)
}

pub spec fn Survey.is_fixed_unclaimed(self, region: Region, address: i128) -> Bool {
  fixed_bytes.is_fixed_unclaimed(@firmware, @note, region, address)
}

pub spec fn Survey.has_only_buffers_in(self, span: Span) -> Bool {
  every symbol in @firmware.symbols {
    if symbol.span().overlaps(span) {
      any one in @located { one.symbol == symbol }
    }
  }
}

// Returns the undescribed symbols that have a byte in the span.
pub fn Survey.undescribed_in(self, span: Span) -> List<Symbol> {
  claim result.is_empty() == @has_only_buffers_in(span)

  @undescribed.filter(symbol => symbol.span().overlaps(span))
}

// Returns the span's lowest fixed byte.
pub fn Survey.first_fixed_in(self, span: Span) -> i128? {
  claim if result is some(first) { span.has(first) and @is_fixed(first) }
  claim every address: i128 {
    if span.has(address) and @is_fixed(address) { result is some(first) and first <= address }
  }

  @fixed.filter(fixed => fixed.overlaps(span)).map(fixed => max(fixed.start, span.start)).min()
}

// Returns the runs of the region's unclaimed bytes, unless the note calls it free.
pub fn Survey.fixed_unclaimed_in(self, region: Region) -> List<Span> {
  claim every address: i128 {
    covers(result, address) == @is_fixed_unclaimed(region, address)
  }

  fixed_bytes.fixed_unclaimed_spans(@firmware, @note, region)
}
