import ./fixtures { compared_form }

fn has_repeat_among(names: [Text]) -> Bool {
  var ids = Ids()
  for name in names { ids.push(name) }
  has_repeat(ids)
}

test "a repeat is found exactly when a set would find one" (names: List<Text>) {
  expect has_repeat_among(names) == (Set.of(names.map(compared_form)).size < names.size)
}

test "an id of any length is compared in full" {
  stem = "x".repeat(each(0..20))
  expect not has_repeat_among(["a{stem}", "b{stem}", "{stem}c", "{stem}d", "{stem}"])
  expect has_repeat_among(["{stem}a", "b", "{stem}a"])
}

test "different ids with the same bucket and tag aren't a repeat" {
  (first, second) = ("167395", "378816")
  expect bucket_of(hash_of(first)) == bucket_of(hash_of(second))
  expect tag_of(hash_of(first)) == tag_of(hash_of(second))
  expect not has_repeat_among([first, second])
  expect has_repeat_among([first, second, first])
}

test "a repeat is found across sections" {
  var names = List.filled_by(section_size + 2, i => "INV-{i}")
  expect not has_repeat_among(names)
  names[section_size + 1] = "INV-7"
  expect has_repeat_among(names)
}

test "an accent that's typed two ways is a repeat, wherever a vector ends" {
  (stem, filler) =
    ("x".repeat(each(0, 13, 14, 15, 16, 30, 60, 61, 62, 63, 64, 100)), "y".repeat(70))
  expect has_repeat_among(["{stem}\u{e0}", "{stem}a\u{300}", filler])
  expect not has_repeat_among(["{stem}a", "{stem}a\u{300}", "{stem}a\u{301}", filler])
}

test "a repeat is found in any round" {
  var names = List.filled_by(2 * section_size + 2, i => "u\u{308}{i}")
  expect not has_repeat_among(names)
  names[each(8, section_size, 2 * section_size + 1)] = "\u{fc}7"
  expect has_repeat_among(names)
}

test "each round goes at most twice as far as the last" {
  expect [0, 1, 2, 3, 6].map(done => next_stop(done, 11)) == [1, 2, 3, 6, 11]
}
