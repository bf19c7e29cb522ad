// When two ids or names are the same. They're compared by their keys, and printed as written.
import unicode

// The combining marks start with this byte. Text whose bytes are all lower is in normal form.
pub const first_combining: u8 = 0xcc

inline fn is_zero_width(code: u32) -> Bool { code is 0x200b..=0x200d | 0x2060 | 0xfeff }

inline fn is_direction_mark(code: u32) -> Bool {
  code is 0x61c | 0x200e | 0x200f | 0x202a..=0x202e | 0x2066..=0x2069
}

const soft_hyphen: u32 = 0xad

inline fn is_invisible(code: u32) -> Bool {
  code == soft_hyphen or is_zero_width(code) or is_direction_mark(code)
}

// Unicode's space separators, other than the ordinary space.
inline fn is_odd_space(code: u32) -> Bool {
  code is 0xa0 | 0x1680 | 0x2000..=0x200a | 0x202f | 0x205f | 0x3000
}

// The ordinary space, the tab and the line breaks.
inline fn is_padding(code: u32) -> Bool { code is 0x9..=0xd | 0x20 | 0x85 | 0x2028 | 0x2029 }

spec fn as_seen(codes: [Int]) -> [Int] {
  codes
    .filter(code => not is_invisible(u32.wrap(code)))
    .map(code => if is_odd_space(u32.wrap(code)) { 0x20 } else { code })
}

spec fn unpadded(codes: [Int]) -> [Int] {
  decreases codes.size

  if codes.is_empty() { return [] }
  if is_padding(u32.wrap(codes[0])) { return unpadded(codes[1..]) }
  if is_padding(u32.wrap(codes[codes.size - 1])) { return unpadded(codes[..codes.size - 1]) }
  codes
}

// Two names are the same exactly when they have the same key.
pub spec fn key_spec(name: [u8]) -> List<u8> {
  opaque

  unicode.nfc_spec(unicode.utf8_of_chars(unpadded(as_seen(utf8_chars(name)))))
}

inline fn is_kept(code: u32) -> Bool {
  code < 0xa0 or not (is_invisible(code) or is_odd_space(code))
}

fn has_nothing_left(name: Str) -> Bool {
  name.chars.all(char => is_padding(u32(char)) or not is_kept(u32(char)))
}

// A key leaves out more than these. Soft hyphens and direction marks aren't spaces, and can affect
// how a name is shown, so they're printed even at its ends.
fn is_any_space(char: Char) -> Bool { char.is_space() or is_zero_width(u32(char)) }

// An id or a name as it was written, without the spaces around it. It's empty if its key is.
pub inline fn as_printed(cell: Str) -> Str {
  if cell.bytes.first() is some('!'..='~') and cell.bytes.last() is some('!'..='~') { return cell }
  if has_nothing_left(cell) { "" } else { unicode.trim_where(cell, is_any_space) }
}

pub fn key_of(name: Str) -> Text {
  claim result.bytes == key_spec(name)

  if is_as_seen(name) { return normal_form(name) }
  var seen = ""
  seen.reserve(name.size)
  for char in name.chars {
    invariant utf8_chars(seen) + as_seen(utf8_chars(_rest)) == as_seen(utf8_chars(name))

    push_as_seen(edit seen, char)
  }

  normal_form(seen)
}

inline fn push_as_seen(edit seen: Text, char: Char) {
  claim utf8_chars(seen) == utf8_chars(old seen) + as_seen([Int(char)])

  if is_invisible(u32(char)) { return }
  shown = if is_odd_space(u32(char)) { ' ' } else { char }
  proof utf8_push(seen, Int(shown))
  seen.push_char(shown)
}

inline fn is_as_seen(name: Str) -> Bool {
  claim if result { as_seen(utf8_chars(name)) == utf8_chars(name) }

  // Counting is quick, and settles it for most names.
  proof low_bytes_are_kept(name)
  if name.bytes.count(byte => byte == 0xc2 or byte >= 0xd8) == 0 { return true }
  for char in name.chars {
    invariant if as_seen(utf8_chars(_rest)) == utf8_chars(_rest) {
      as_seen(utf8_chars(name)) == utf8_chars(name)
    }

    if not is_kept(u32(char)) { return false }
  }

  true
}

proof fn low_bytes_are_kept(text: [u8]) {
  require is_utf8(text)
  decreases text.size

  claim if every i, byte in text {
    byte < 0xd8 and not is_latin_blank(byte, text.get(i + 1) else 0)
  } {
    every code in utf8_chars(text) {
      is_kept(u32.wrap(code)) and 0 <= code < 0x600 and code != 0x85
    }
  }

  if text.size > 0 { low_bytes_are_kept(text[utf8_width(text[0])..]) }
}

inline fn normal_form(seen: Str) -> Text {
  claim result.bytes == unicode.nfc_spec(unicode.utf8_of_chars(unpadded(utf8_chars(seen))))

  trimmed = without_padding(seen)
  proof unicode.utf8_round_trips_text(trimmed)
  unicode.nfc(trimmed)
}

inline fn without_padding(text: Str) -> Str {
  claim utf8_chars(result) == unpadded(utf8_chars(text))

  var rest = text
  loop {
    invariant unpadded(utf8_chars(rest)) == unpadded(utf8_chars(text))

    var later = rest, earlier = rest
    (some(first), some(last)) = (later.next_char(), earlier.next_back()) else return rest
    proof utf8_chars_cut(rest, earlier.size)
    prove utf8_chars(rest) == [Int(first)] + utf8_chars(later)
    prove utf8_chars(rest) == utf8_chars(earlier) + [Int(last)]
    rest = if is_padding(u32(first)) {
      later
    } else if is_padding(u32(last)) {
      earlier
    } else {
      return rest
    }
  }
}

// The two bytes of U+0085, the no-break space or the soft hyphen.
inline fn is_latin_blank(first: u8, second: u8) -> Bool {
  first == 0xc2 and second is 0x85 | 0xa0 | 0xad
}

// A name with no padding is its own key, unless this is true of two bytes in a row.
pub inline fn may_change(first: u8, second: u8) -> Bool {
  first >= first_combining or is_latin_blank(first, second)
}

pub spec fn looks_like_a_key(name: [u8]) -> Bool {
  (name.is_empty() or (name[0] > ' ' and name[name.size - 1] > ' '))
    and every i, byte in name { not may_change(byte, name.get(i + 1) else 0) }
}

pub proof fn is_own_key(name: [u8]) {
  require is_utf8(name), looks_like_a_key(name)

  claim key_spec(name) == name

  spec codes = utf8_chars(name)
  low_bytes_are_kept(name)
  prove as_seen(codes) == codes
  if name.size > 0 {
    utf8_rest(name)
    prove codes[0] > 0x20
    ends_above_space(name)
  }

  prove unpadded(codes) == codes
  unicode.utf8_round_trips_text(name)
}

proof fn ends_above_space(text: [u8]) {
  require is_utf8(text), text.size > 0, text[text.size - 1] > ' '
  decreases text.size

  claim utf8_chars(text).last() is some(code) and code > 0x20

  if utf8_width(text[0]) < text.size { ends_above_space(text[utf8_width(text[0])..]) }
}
