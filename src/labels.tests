import random

fn is_usual(id: Str) -> Bool {
  is_usual_id(concat([id, "-1a ".repeat(window_size)])[..window_size], id.size)
}

fn expect_library_labels(scenario: Str, ids: [Text]) {
  var labels = Labels(scenario, :as_needed)
  for id in ids {
    if id.is_empty() { continue }
    var sheet = sheet_for_starts(scenario, format_for(id))
    wanted = row_start(edit sheet, scenario, id, :as_needed)
    expect labels.for_id(id) == wanted
    if labels.usual_start is some(start) and is_usual(id) {
      expect wanted == RowPart { bytes: concat([start, id, ","]), quoting: :as_needed }
    }
  }
}

test "any id gets the library's label" (scenario: Text, ids: List<Text>) {
  expect_library_labels(scenario, ids)
}

test "so does every short id that might pass for a usual one" {
  chars = "aEe019-./_"
  var ids = List<Text>()
  for size in 1..=3 {
    for number in 0..10.pow(size) {
      id = List.filled_by(size, i => "{Char(chars[number / 10.pow(i) % 10])}").join("")
      ids.extend([id, id + "5", id + "0"])
    }
  }

  for first in 0..128 { ids.extend(["{Char(u8(first))}5", "{Char(u8(first))}-5"]) }
  expect_library_labels("flood 1", ids)
}

test "a leading 0 counts after an apostrophe too" {
  expect_library_labels("flood 1", ["007", "'123", "'007", "''123", "''007"])
}

// The first id of a shape decides the label of the others, so each comes first once.
test "so does every short id of signs and digits, in either order" {
  set_time_limit(120s)
  chars = "'01-+=., e\""
  var ids = List<Text>()
  for size in 1..=4 {
    for number in 0..chars.size.pow(size) {
      ids.push(
        List.filled_by(size, i => "{Char(chars[number / chars.size.pow(i) % chars.size])}").join("")
      )
    }
  }

  expect_library_labels("flood 1", if each(false, true) { ids.reversed() } else { ids })
}

test "so do longer ids that differ in their digits" (seed: u32) {
  var rng = random.new(seed)
  parts: List<Text> = [
    "#", "#", "##", "####", "####-##-##", "###########", "-", "-", ".", "/", "_", " ", ":", ",",
    "+", "%", "\"", "=", "e", "E", "x", "é", "ID", "id", "INV", "true", "Jan", "CHF", "sep", "inf",
    "am", "'", "'", "\t", "\n", ";", "@", "(", "'#", "'###", "’###", "Fr.", "EUR", "€", "Wahr",
  ]
  for _ in 0..20 {
    shape = List.filled_by(1 + rng.below(5), _ => copy parts[rng.below(parts.size)]).join("")
    ids = List.filled_by(8, _ => {
      shape.bytes
        .map(byte => if byte == '#' { "0012345699"[rng.below(10)] } else { byte })
        .utf8_lossy()
    })

    expect_library_labels("flood 1", ids)
  }
}

test "the usual ids take the short way" {
  expect ["INV-0012", "K1987.12/3", "7", "12345678901"].all(id => is_usual(id))
  expect Labels("flood 1", :as_needed).usual_start?.utf8_lossy() == "flood 1,"
}
