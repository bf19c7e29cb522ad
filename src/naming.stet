// When two ids or names are the same. They're compared by their keys, and printed as written.
import unicode

// Soft hyphens, direction marks and characters with no width.
inline fn is_invisible(code: u32) -> Bool {
  code is 0xad | 0x61c | 0x200b..=0x200f | 0x202a..=0x202e | 0x2060 | 0x2066..=0x2069 | 0xfeff
}

// Unicode's space separators, other than the ordinary space.
inline fn is_odd_space(code: u32) -> Bool {
  code is 0xa0 | 0x1680 | 0x2000..=0x200a | 0x202f | 0x205f | 0x3000
}

// The ordinary space, the tab and the line breaks.
inline fn is_padding(code: u32) -> Bool { code is 0x9..=0xd | 0x20 | 0x85 | 0x2028 | 0x2029 }

spec fn as_seen(codes: [Int]) -> [Int] {
  codes
    .filter(code => not is_invisible(u32.wrap(code)))
    .map(code => if is_odd_space(u32.wrap(code)) { 0x20 } else { code })
}

spec fn unpadded(codes: [Int]) -> [Int] {
  decreases codes.size

  if codes.is_empty() { return [] }
  if is_padding(u32.wrap(codes[0])) { return unpadded(codes[1..]) }
  if is_padding(u32.wrap(codes[codes.size - 1])) { return unpadded(codes[..codes.size - 1]) }
  codes
}

// Two names are the same exactly when this is.
pub spec fn key_spec(name: [u8]) -> List<u8> {
  opaque

  unicode.nfc_spec(unicode.utf8_of_chars(unpadded(as_seen(utf8_chars(name)))))
}
