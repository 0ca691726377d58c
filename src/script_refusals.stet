// Refuses a note for --script if the script couldn't name its buffers and regions, or couldn't move
// a buffer into a block without harm.
import ./elf { Symbol }
import ./note { Entry, Mistake }
import ./script
import ./survey { Survey }

pub fn check(survey: Survey) {
  regions = survey.note.regions
  if regions.first_where(region => not is_plain(region.name)) is some(region) {
    fail Mistake { line: none, message: "the name of region {region.name} {plain_rule}" }
  }

  by_name = survey.firmware.symbols.group_by(symbol => symbol.name)
  own_symbols = script.own_symbols(regions)
  for at, entry in survey.note.entries {
    if is_numbered(entry.name) {
      fail entry.mistake("the compiler may renumber {entry.name}, so move it out of its function")
    }

    if not is_plain(entry.name) { fail entry.mistake("the name {entry.name} {plain_rule}") }
    if (by_name.get(entry.name) else []).size > 1 or own_symbols.has(entry.name) {
      fail entry.mistake("another symbol is named {entry.name} too, so rename one of them")
    }

    if survey.located[at].symbol is some(symbol) { check_safe_in_block(entry, symbol, survey) }
  }
}

const plain_rule = "can only have ASCII letters, digits, _, . and $ in a linker script"

fn is_plain(name: Str) -> Bool {
  name.bytes.all(byte => byte is 'a'..='z' | 'A'..='Z' | '0'..='9' | '_' | '.' | '$')
}

// GCC names a function's static like buf.0, and may give that name to another in the next build.
fn is_numbered(name: Str) -> Bool {
  (_, some(suffix)) = name.cut_last('.') else return false
  not suffix.is_empty() and suffix.bytes.all(byte => byte.is_digit())
}

fn check_safe_in_block(entry: Entry, symbol: Symbol, survey: Survey) {
  if survey.firmware.section_of(symbol) is some(section) and section.has_contents {
    fail entry.mistake(
      "{entry.name} has initial contents in {section.name}, which a block would lose"
    )
  }

  if survey.undescribed_in(symbol.span()).first() is some(other) {
    fail entry.mistake("{entry.name} shares bytes with {other.name}, which isn't described")
  }
}
