// What the reinsurers pay toward the total of one scenario's claims.
import csv
import ./money { Amount, Francs, Percent, max_amount, whole }
import ./naming

pub type LayerLimit = Amount where it > 0

// The reinsurer pays its share of the claims above `attachment`, of which it counts at most
// `limit`.
pub data Treaty { reinsurer: Text, attachment: Amount, limit: LayerLimit?, share_percent: Percent }

pub Treaty is csv.Csv

// It doesn't matter how the reinsurer's name was typed.
pub spec fn Treaty.is_same_as(self, other: Treaty) -> Bool {
  naming.key_spec(@reinsurer) == naming.key_spec(other.reinsurer)
    and @attachment == other.attachment
    and @limit == other.limit
    and @share_percent == other.share_percent
}

// What tells a layer's treaties apart: the reinsurer's key, the limit and the share.
type TreatyKey = (List<u8>, LayerLimit?, Percent)

pub data Recovery { treaty: Treaty, amount: Amount }

// The treaties that share one band of the claims.
type Layer { bottom: Amount, top: Francs, treaties: List<Treaty>, keys: Set<TreatyKey> }
  where bottom < top
  claim every treaty in @treaties { treaty.attachment == @bottom and treaty.top() == @top }
  claim @treaties.sum(treaty => treaty.share_percent.units) <= whole
  claim every treaty: Treaty { @treaties.count(held => held.is_same_as(treaty)) <= 1 }
  claim every treaty in @treaties {
    @keys.has((naming.key_spec(treaty.reinsurer), treaty.limit, treaty.share_percent))
  }

// All of the insurer's treaties. No franc of the claims is covered more than once.
pub type Cover { layers: List<Layer> = [] }
  claim every j in 0..@layers.size {
    every i in 0..j { @layers[i].top <= @layers[j].bottom }
  }

pub table Conflict | message: Str {
  overlap          | "this layer overlaps another"
  repeated         | "this treaty is listed twice"
  oversubscribed   | "the shares of this layer add up to more than 100%"
}

// No scenario's claims are more than `max_amount`, so that stands for no limit.
fn Treaty.top(self) -> Francs { @attachment + (@limit else max_amount) }

fn Treaty.key(self) -> TreatyKey {
  (naming.key_of(@reinsurer).into_bytes(), @limit, @share_percent)
}

fn Treaty.recovery(self, claims: Amount) -> Amount {
  counted = min(claims, @top()) - min(claims, @attachment)
  counted.mul_div(@share_percent.units, whole, :floor) else panic("a share is at most the whole")
}

// How many times the cover has this treaty.
pub spec fn Cover.count_of(self, treaty: Treaty) -> Int {
  @layers.sum(layer => layer.treaties.count(held => held == treaty))
}

pub fn Cover.new() -> Cover {
  claim every treaty: Treaty { result.count_of(treaty) == 0 }

  Cover {}
}

pub fn Cover.add(edit self, treaty: Treaty) fails Conflict {
  claim every other: Treaty {
    @count_of(other) == (old self).count_of(other) + Int(succeeds and other == treaty)
  }

  (bottom, top) = (treaty.attachment, treaty.top())
  at = @layers.find_where(layer => layer.top > bottom) else @layers.size
  if at == @layers.size or top <= @layers[at].bottom {
    @layers.insert(at, Layer { bottom, top, treaties: [treaty], keys: Set.of([treaty.key()]) })
    return
  }

  @layers[at].add(treaty)
}

fn Layer.add(edit self, treaty: Treaty) fails Conflict {
  claim @treaties == if succeeds { old @treaties + [treaty] } else { old @treaties }

  if treaty.attachment != @bottom or treaty.top() != @top { fail Conflict.overlap }
  key = treaty.key()
  if @keys.has(key) { fail Conflict.repeated }
  taken = @treaties.sum(other => other.share_percent.units)
  if taken + treaty.share_percent.units > whole { fail Conflict.oversubscribed }
  @treaties.push(treaty)
  @keys.add(key)
}

// The part of the claims that falls in the treaty's layer, times its share, in 1/10,000 centimes.
pub spec fn owed(treaty: Treaty, claims: Amount) -> Int {
  excess = max(claims.units - treaty.attachment.units, 0)
  counted = if treaty.limit is some(limit) { min(excess, limit.units) } else { excess }
  counted * treaty.share_percent.units
}

// Lists what each treaty pays, from the lowest layer up.
pub fn Cover.recoveries(self, claims: Amount) -> List<Recovery> {
  claim result.sum(recovery => recovery.amount.units) <= claims.units
  claim every recovery in result {
    recovery.amount.units == owed(recovery.treaty, claims) / 10_000
  }

  // No treaty is left out, or pays twice.
  claim every treaty: Treaty {
    result.count(recovery => recovery.treaty.is_same_as(treaty)) <= 1
  }

  claim result.size == @layers.sum(layer => layer.treaties.size)
  claim every treaty: Treaty {
    result.count(recovery => recovery.treaty == treaty) == @count_of(treaty)
  }

  var recoveries = List<Recovery>()
  for i, layer in @layers {
    invariant recoveries.sum(recovery => recovery.amount.units)
      <= if i == 0 { 0 } else { min(claims.units, @layers[i - 1].top.units) }
    invariant every treaty: Treaty {
      recoveries.count(recovery => recovery.treaty.is_same_as(treaty))
        <= Int(i > 0 and treaty.attachment < @layers[i - 1].top)
    }

    recoveries.append(layer.recoveries(claims))
  }

  recoveries
}

fn Layer.recoveries(self, claims: Amount) -> List<Recovery> {
  spec counted = min(claims.units, @top.units) - min(claims.units, @bottom.units)
  claim result.sum(recovery => recovery.amount.units) <= counted
  claim every recovery in result {
    recovery.amount.units == owed(recovery.treaty, claims) / 10_000
  }

  claim result.map(recovery => recovery.treaty) == @treaties
  claim result.size == @treaties.size
  claim every treaty: Treaty {
    result.count(recovery => recovery.treaty == treaty) == @treaties.count(held => held == treaty)
  }

  var recoveries = List<Recovery>()
  for i, treaty in @treaties {
    invariant recoveries.sum(recovery => recovery.amount.units) * whole
      <= counted * @treaties[..i].sum(done => done.share_percent.units)

    recoveries.push(Recovery { treaty, amount: treaty.recovery(claims) })
  }

  recoveries
}
