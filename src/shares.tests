import ./fixtures { paid_in_full }
import ./money { max_amount }
import ./reinsurance { Treaty }

test "the reinsurers pay the same part of every claim" {
  var cover = Cover()
  cover.add(Treaty { reinsurer: "Re", attachment: 750, limit: none, share_percent: 100 })
  expect Cession(cover, 1000).divide(120, 100, 300)
    == Shares { owner: 20, insurer: 75, reinsurers: 25 }
}

test "no centime is lost when the parts don't come out even" {
  divided =
    Cession { claims: 3, ceded: 1 }.divide_all([1, 1, 0, 1].map(n => paid_in_full(Francs(n))))
  expect divided.map(shares => shares.reinsurers) == [0.33, 0.33, 0, 0.34]
  expect divided.map(shares => shares.insurer) == [0.67, 0.67, 0, 0.66]
}

test "with no claims, the owner bears it all" {
  expect Cession(Cover(), 0).divide(80, 0, 0) == Shares { owner: 80, insurer: 0, reinsurers: 0 }
}

test "the largest amounts fit" {
  cession = Cession { claims: max_amount, ceded: max_amount - 0.01 }
  expect cession.divide(max_amount, max_amount, 0)
    == Shares { owner: 0, insurer: 0.01, reinsurers: max_amount - 0.01 }
}

test "a scenario's losses can be divided a run at a time" {
  cession = Cession { claims: 3, ceded: 1 }
  settlements = [1, 1, 0, 1].map(n => paid_in_full(Francs(n)))
  expect cession.divide_all(settlements[..1]) + cession.divide_all(settlements[1..], 1)
    == cession.divide_all(settlements)
}
