// Which names a Swiss spreadsheet could take for a truth value or an amount, though the csv library
// doesn't.
import unicode

// In German, French and Italian. The library knows the English ones.
const truth_words: List<Text> = ["wahr", "falsch", "vrai", "faux", "vero", "falso"]

const currencies: List<Text> = ["CHF", "Fr.", "EUR", "€"]

pub fn is_truth_word(name: Str) -> Bool { truth_words.any(word => name.equals_no_case_ascii(word)) }

// A spreadsheet writes an amount with no-break spaces.
fn is_gap(char: Char) -> Bool { char is ' ' | '\u{a0}' | '\u{202f}' }

fn without_sign(text: Str) -> Str { text.strip_prefix("-") else text.trim_prefix("+") }

fn is_digits(text: Str) -> Bool { text.bytes.all(byte => byte.is_digit()) }

fn is_whole_part(text: Str) -> Bool {
  groups = unicode.split_where(text, char => is_gap(char) or char is '\'' | '’' | '.' | ',')
  is_in_thousands = 1 <= groups[0].size <= 3 and groups[1..].all(group => group.size == 3)
  (groups.size == 1 or is_in_thousands) and groups.all(group => is_digits(group))
}

// Such as -5, 1'000.50, 1.000,50 or 5.-, which is five francs and no centimes.
fn is_number(text: Str) -> Bool {
  text.bytes.any(byte => byte.is_digit()) and [".", ","].any(point => {
    (whole, after) = without_sign(text).cut_text(point)
    fraction = after else ""
    (is_digits(fraction) or fraction is "-" | "–") and is_whole_part(whole)
  })
}

// Such a name is a number with a currency on one side, or with apostrophes between its thousands.
pub fn could_be_amount(name: Str) -> Bool {
  unsigned = without_sign(name)
  for currency in currencies {
    if (unsigned.strip_prefix(currency) else name.strip_suffix(currency)) is some(rest) {
      return is_number(unicode.trim_where(rest, is_gap))
    }
  }

  unsigned.get(0) is some('0'..='9') and (name.has('\'') or name.contains("’")) and is_number(name)
}

// A quick test, which every ASCII name that starts with a currency passes.
pub inline fn may_start_with_currency(name: [u8]) -> Bool {
  name.starts_with("CHF") or name.starts_with("Fr.") or name.starts_with("EUR")
}
