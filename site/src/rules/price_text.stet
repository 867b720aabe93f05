// What the text in a house's price field asks for. A field that's tied to a number would read all
// of this but the dollar sign.
import unicode
import ./money { Dollars }

pub type Reading = blank | price(Dollars) | mistyped

pub fn read_price(typed: Str) -> Reading {
  text = respelled(typed)
  if text.is_empty() { return :blank }
  number = whole_number(text.strip_prefix("$") else text) else return :mistyped
  :price(Dollars.of(number) else return :mistyped)
}

// Any keyboard's digits and minus will do. Pasted text may have unseen marks of its direction.
fn respelled(typed: Str) -> Text {
  var text = ""
  for char in typed.chars {
    match char {
      '\u{61c}' | '\u{200e}' | '\u{200f}' => continue
      '\u{2212}' | '\u{ff0d}' => text.push('-')
      else => text.add(if unicode.digit_value(char) is some(digit) { "{digit}" } else { "{char}" })
    }
  }

  unicode.trim(text)
}

fn whole_number(text: Str) -> Int? {
  digits = text.strip_prefix("+") else text
  if digits.has(',') and not is_grouped(digits) { return none }
  text.replace(",", "").to_int()
}

// Commas go as in 1,234,567, or in India's 12,34,567. Any other might be a decimal mark.
fn is_grouped(digits: Str) -> Bool {
  sizes = digits.split(',').list().map(group => group.size)
  later = sizes[1..]
  digits[0] is '1'..='9'
    and sizes[0] <= 3
    and later.is_sorted()
    and later[0] >= 2
    and later.last() == 3
}
