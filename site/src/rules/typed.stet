// How the text in a field is read and written. Every field ignores the spaces around its text, and
// these are the only ways in which they differ:
// - A decimal may have a comma for its point, which is all that some phones' keypads have.
// - A landing, the common floor and a floor's own residents may be blank.
// - Only a floor's own residents may be in any script's digits, such as the full-width ones of a
//   Chinese keyboard.
import unicode
import ./block { Residents }
import ./landings { Landing }

// What a field asks for.
pub table Kind   | is_whole: Bool | may_be_blank: Bool {
  decimal        | false          | false
  whole          | true           | false
  whole_or_blank | true           | true
}

// Each of the readers gives none for text that it refuses.
pub fn read_decimal(text: Str) -> F64? { unicode.trim(text).replace(",", ".").to_float() }

pub fn read_whole(text: Str) -> Int? { unicode.trim(text).to_int() }

pub fn text_or_blank(number: Int?) -> Text { number.map(it => "{it}") else "" }

// A floor's number, or none for a blank.
pub data FloorOrBlank { floor: Landing? }

pub fn read_floor(text: Str) -> FloorOrBlank? {
  if unicode.trim(text) == "" { return FloorOrBlank { floor: none } }
  FloorOrBlank { floor: try Landing.of(try read_whole(text)) }
}

// A floor's own number of residents, or none for a blank. Its field is tied to this, since one
// that's tied to an optional can't tell a blank from text that's invalid.
pub data ResidentsOrBlank { residents: Residents? }

pub ResidentsOrBlank is Shown {
  fn text(self) -> Text { text_or_blank(@residents) }
}

pub ResidentsOrBlank is FromText {
  fn read(text: Str) -> ResidentsOrBlank? {
    plain = with_plain_digits(unicode.trim(text))
    if plain == "" { return ResidentsOrBlank { residents: none } }
    ResidentsOrBlank { residents: try Residents.of(try plain.to_int()) }
  }
}

fn with_plain_digits(text: Str) -> Text {
  var plain = ""
  for c in text.chars {
    if unicode.is_default_ignorable(c) { continue }
    if unicode.digit_value(c) is some(digit) { plain.add("{digit}") } else { plain.push_char(c) }
  }

  plain
}
