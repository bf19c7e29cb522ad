test "the separator is guessed if several give the header its columns, or none does" {
  text = each("a;b;x,a,b\n1;2;3\n4;5;6\n", "a;b;x,a,b\n1,2,3\n4,5,6\n", "a|c\n1|2\n")
  expect sure_separator(text, ["a", "b"]) is none
  expect separator_of(text, ["a", "b"]) == csv.guess_separator(text)
}

test "blank rows don't sway that guess" {
  expect separator_of("a;b;x,a,b,c\n \n1;2;3\n4;5;6\n", ["a", "b"]) == ';'
  expect separator_of("\t\t\t\n".repeat(30) + "a;c\n1;2\n", ["a", "b"]) == ';'
}
