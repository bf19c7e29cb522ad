fn ids_of(names: [Text]) -> Ids {
  var ids = Ids()
  for name in names { ids.push(name) }
  ids
}

test "any id is found at its position" (names: List<Text>) {
  ids = ids_of(names)
  expect List.filled_by(ids.size, position => "{ids.at(position)}") == names
}

test "ids are found on both sides of a mark" {
  names = List.filled_by(3 * ids_per_mark + 1, i => "é".repeat(i))
  ids = ids_of(names)
  for position, name in names { expect ids.at(position) == name }
}

test "appended ids follow the earlier ones" {
  names = List.filled_by(3 * ids_per_mark, i => "{i}")
  (cut, resume) = (each(0, 1, ids_per_mark), 2 * ids_per_mark + 3)
  var ids = ids_of(names[..cut])
  ids.append(ids_of(names[cut..resume]))
  for name in names[resume..] { ids.push(name) }
  for position, name in names { expect ids.at(position) == name }
}
