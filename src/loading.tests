import random
import system { FakeDisk }
import unicode
import ./collections/policies { Policy }
import ./fixtures {
  are_two_names, blanks, cluttered, contents, file_with_stray_quotes, pairs_of_spellings,
  pasted_name, random_works_file, works_file, works_header,
}
import ./input

with Fs, Disk, FileInfo, FileControl = FakeDisk.new()

fn rows_with(ids: [Text]) -> Text { ids.map(id => "{id},1000,paper,crate,0,0,0,,60").join("\n") }

fn file_with(ids: [Text]) -> Text { works_file(rows_with(ids)) }

fn from_saved(text: Str, piece_size: Size, policies: Policies? = none) -> Inventory? {
  io.save("works.csv", text)
  some(from_file("works.csv", piece_size, policies)) catch GaveUp(_) { none }
}

fn from_held(text: Str, piece_size: Size, policies: Policies? = none) -> Inventory? {
  some(from_text(text, piece_size, policies)) catch GaveUp(_) { none }
}

fn plainly(text: Str) -> Inventory? {
  some(Inventory.of(input.read_works(text))) catch _ { none }
}

fn has_quoted_line_break(text: Str) -> Bool {
  ["two\nlines", "\"\na\"", "a\nb"].any(cell => text.contains(cell))
}

test "generated files give the plain reader's works, however they're cut" (seed: u32) {
  var rng = random.new(seed)
  text = random_works_file(edit rng, rng.below(100))
  piece_size = 50 + rng.below(3000)
  plain = plainly(text).map(contents)
  expect from_held(text, piece_size).map(contents) == plain

  loaded = from_saved(text, piece_size).map(contents)
  expect loaded == plain or (loaded is none and has_quoted_line_break(text))
}

test "no row is lost or read twice, wherever the cuts fall" {
  text = file_with(["a", "é", "c"]) + each("", "\n")
  piece_size: Size = each(1..=200)
  expect from_saved(text, piece_size).map(contents) == plainly(text).map(contents)
  expect from_held(text, piece_size).map(contents) == plainly(text).map(contents)
}

test "a row that's hidden inside quotes is never read as a work" {
  text = file_with(["\"a\n{rows_with(["b", "c"])}\nd\"", "e"])
  piece_size: Size = each(1..=220)
  expect from_held(text, piece_size)?.works.size == 2
  if from_saved(text, piece_size) is some(inventory) { expect inventory.works.size == 2 }
}

test "an id that's repeated in another piece is noticed" {
  text = file_with(["a", "b", "c", "d", " a"])
  io.save("works.csv", text)
  expect from_file("works.csv", 40) fails :repeated_id
  expect from_text(text, 40) fails :repeated_id
}

test "a file whose rows are too long to cut blindly can be read as a text" {
  text = file_with(["a".repeat(each(2 * overlap, head_size)), "b"])
  expect from_saved(text, 1000) is none
  expect from_held(text, 1000).map(contents) == plainly(text).map(contents)
}

// The ids that each of the three readers finds, or none if it refuses the file.
fn ids_read(cells: [Text]) -> List<List<Text>?> {
  text = file_with(cells.map(cell => "\"{cell}\""))
  [plainly(text), from_held(text, 1000), from_saved(text, 1000)].map(
    found => found.map(inventory => contents(inventory).0)
  )
}

test "no kind of space around an id is part of it, and any inside it is" {
  for blank in blanks {
    id = "é{blank}1"
    expect ids_read(["{blank} {id}{blank}", "{blank}a", "b{blank}"])
      .all(ids => ids == [id, "a", "b"])
    expect ids_read([id, id + blank]).all(ids => ids is none)
    expect ids_read([blank]).all(ids => ids is none)
  }
}

test "no work is lost to stray quotes, however the file is cut" (seed: u32) {
  var rng = random.new(seed)
  (text, _) = file_with_stray_quotes(edit rng, works_header, rows_with(["#"]), 1 + rng.below(150))
  piece_size = 50 + rng.below(3000)
  expect from_text(text, piece_size) fails :not_scanned
  expect from_saved(text, piece_size) is none
}

test "a note of several lines is refused only if both of its ends could be parts of rows" {
  (separator, before) = (each(",", ";", "\t", "|"), each(0, 1, 4, 9))
  after = 9 - before
  var names = works_header.split(',').list()
  names.insert(before, "note")

  // The other separators and the middle line don't count.
  others = ",;\t|".replace(separator, "").repeat(9)
  for in_first in max(after - 1, 0)..=after + 1 {
    for in_last in max(before - 1, 0)..=before + 1 {
      lines = [separator.repeat(in_first) + others, separator.repeat(9), separator.repeat(in_last)]
      note = "\"{lines.join("\r\n")}{others}\""
      var cells = "a,1000,paper,crate,0,0,0,,60".split(',').list()
      cells.insert(before, note)
      text = "{names.join(separator)}\n{cells.join(separator)}\n"
      wanted = if in_first >= after and in_last >= before { none } else { some(1) }
      expect [plainly(text), from_held(text, 1000), from_saved(text, 1000)].all(
        found => found?.works.size == wanted
      )
    }
  }
}

test "two ids are one work exactly when they're equivalent, and are kept as written" {
  form = each("#", "#-12345678", "1234567#", "12345678-#-12345678", "1234567812345678#")
  for (first, second, are_same) in pairs_of_spellings() {
    ids: List<Text> = [form.replace("#", first), "other", form.replace("#", second)]
    expect ids_read(ids).all(found => found == if are_same { none } else { some(ids) })
  }
}

test "each work gets the plain reader's policy, however the file is cut" (seed: u32) {
  var rng = random.new(seed)

  // The titles serve as policies, and now and then one isn't listed.
  text = random_works_file(edit rng, rng.below(150)).replace("title", "Policy")
  names: List<Text> = ["Zu\u{308}rich", "two\nlines", "Lake, \"dawn\"; 1|2"]
  policies = some(Policies(names.first_items(2 + rng.below(5)).map(name => Policy { name })))
  piece_size = 50 + rng.below(9000)
  plain = some(input.read_works(text, policies: policies).policy_numbers) catch _ { none }
  expect from_held(text, piece_size, policies)?.policy_numbers == plain

  loaded = from_saved(text, piece_size, policies)?.policy_numbers
  expect loaded == plain or (loaded is none and has_quoted_line_break(text))
}

test "with policies, even a file of no works needs their column" {
  expect from_text(file_with([]), policies: Policies([])) fails :not_scanned
}

test "every reader takes two pasted ids exactly when README.md calls them two" (seed: u32) {
  var rng = random.new(seed)
  for _ in 0..5 {
    // An id is looked at in vectors only if enough bytes follow its start.
    (stem, filler) = ("x".repeat(rng.below(2) * rng.below(70)), "y".repeat(1 + 70 * rng.below(2)))
    ids: List<Text> = [stem + pasted_name(edit rng), stem + pasted_name(edit rng), filler]
    printed = ids.map(id => "{unicode.trim_where(id, char => "{char}".is_blank())}")
    wanted = if are_two_names(ids[0], ids[1]) { some(printed) } else { none }
    expect ids_read(ids).all(found => found == wanted)
  }
}

test "clutter changes no work, however the file is cut" (seed: u32) {
  var rng = random.new(seed)
  tidy = file_with(List.filled_by(1 + rng.below(100), i => "INV-{i}"))
  (text, piece_size) = (cluttered(edit rng, tidy), 10 + rng.below(10.pow(1 + rng.below(3))))
  wanted = contents(Inventory.of(input.read_works(tidy)))
  expect from_held(text, piece_size).map(contents) == wanted
  expect from_saved(text, piece_size).map(contents) == wanted
}
