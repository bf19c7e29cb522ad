fn treaty(attachment: Amount, limit: LayerLimit?, share_percent: Percent) -> Treaty {
  Treaty { reinsurer: "Re", attachment, limit, share_percent }
}

fn cover_of(treaties: [Treaty]) -> Cover {
  var cover = Cover()
  for each_treaty in treaties { cover.add(each_treaty) }
  cover
}

fn paid(treaties: [Treaty], claims: Amount) -> List<Amount> {
  cover_of(treaties).recoveries(claims).map(recovery => recovery.amount)
}

test "a layer pays between its attachment and its limit" {
  layer = [treaty(100, 50, 100)]
  expect paid(layer, 100) == [0]
  expect paid(layer, 100.01) == [0.01]
  expect paid(layer, 150) == [50]
  expect paid(layer, 900) == [50]
}

test "layers stack in any order, and reinsurers can share one" {
  tower = [treaty(300, none, 50), treaty(100, 200, 60), treaty(0, 10, 100), treaty(100, 200, 40)]
  expect paid(tower, 1000) == [10, 120, 80, 350]
}

test "the insurer keeps an odd centime" {
  half = treaty(0, none, 50)
  expect paid([half, Treaty { ..half, reinsurer: "Other Re" }], 0.03) == [0.01, 0.01]
}

test "the largest amounts fit" {
  expect paid([treaty(0, none, 100)], max_amount) == [max_amount]
  expect paid([treaty(max_amount, max_amount, 100)], max_amount) == [0]
}

test "a franc can't be covered twice" {
  expect cover_of([treaty(100, 50, 60), treaty(100, 50, 40.01)]) fails :oversubscribed
  expect cover_of([treaty(100, 50, 10), treaty(149.99, 50, 10)]) fails :overlap
  expect cover_of([treaty(100, 50, 10), treaty(50, 50.01, 10)]) fails :overlap
  expect cover_of([treaty(100, 50, 10), treaty(100, 60, 10)]) fails :overlap
  expect cover_of([treaty(100, none, 10), treaty(5000, 1, 10)]) fails :overlap
}

test "a repeated treaty is called that, whatever its share" {
  repeated = treaty(100, 50, each(0, 40, 100))
  expect cover_of([repeated, treaty(0, 10, 5), repeated]) fails :repeated
}
