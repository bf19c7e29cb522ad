// Which names with words in them a spreadsheet could take for a date or a time.
import unicode

// In English, German, French and Italian.
const months: List<Text> = """
  january february march april may june july august september october november december
  januar februar märz mrz april mai juni juli august september oktober november dezember
  janvier février mars avril mai juin juillet août septembre octobre novembre décembre
  gennaio febbraio marzo aprile maggio giugno luglio agosto settembre ottobre novembre dicembre
  """.words()
  .map(month => "{month}")

fn is_month(word: Str) -> Bool {
  word.char_count() >= 3 and months.any(month => month.starts_with(word))
}

// Such a name has a digit, and no words but a month, a final am or pm, or both.
pub fn could_be_date(name: Str) -> Bool {
  if not name.bytes.any(byte => byte.is_digit()) { return false }

  lower = unicode.lower(name)
  var words = unicode.split_where(lower, char => not unicode.is_letter(char))
  words.retain(word => not word.is_empty())
  match words {
    ["am" | "pm"] => lower.ends_with("m")
    [month, "am" | "pm"] => is_month(month) and lower.ends_with("m")
    [month] => is_month(month)
    else => false
  }
}

// Numbers the first three letters, whatever their case.
inline fn stem_of(name: [u8]) -> Int {
  (Int(name[0] & 31) << 10) | (Int(name[1] & 31) << 5) | Int(name[2] & 31)
}

fn month_stems() -> List<Bool> {
  var stems = List.filled(1 << 15, false)
  for month in months { stems[stem_of(month)] = true }
  stems
}

const is_month_stem: List<Bool> = month_stems()

// A quick test, which every ASCII name that starts with a month passes.
pub inline fn may_start_with_month(name: [u8]) -> Bool {
  require name.size >= 3

  is_month_stem[stem_of(name)]
}
