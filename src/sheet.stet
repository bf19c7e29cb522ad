// Finds the table in a CSV file, whatever else a spreadsheet has saved around it.
import csv { Separator }

const separators: List<Separator> = [',', ';', '\t', '|']

pub fn heading(written: Str) -> Text { written.trim().lower_ascii() }

fn has_columns(text: Str, separator: Separator, needed: [Text]) -> Bool {
  var header = csv.reader(text, separator)
  (header.next() catch _ { false })
    and needed.all(name => header.row.any(cell => heading(cell) == name))
}

// The separator that gives the header every column that's needed, if just one does. Nothing after
// the header matters.
pub fn sure_separator(text: Str, needed: [Text]) -> Separator? {
  fitting = separators.filter(separator => has_columns(text, separator, needed))
  if fitting.size == 1 { fitting[0] } else { none }
}

pub fn separator_of(text: Str, needed: [Text]) -> Separator {
  sure_separator(text, needed) else csv.guess_separator(text)
}
