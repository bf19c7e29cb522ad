import ./fixtures { compared_form }

test "just the characters that README.md gives are left out, or count as spaces" {
  for code in List.filled_by(0x3100, low => u32(low)) + [0xfefe, 0xfeff, 0xff00, 0x1_200b] {
    char = Char.of(code) else panic("none is a surrogate")
    name = "{char}a{char}b{char}"
    expect key_of(name) == unicode.nfc(compared_form(name))
    expect has_nothing_left("{char}") == (compared_form("{char}") == "")
  }
}

test "two spaces inside a name aren't one" { expect key_of("a\u{a0}\u{2009}b") == "a  b" }
