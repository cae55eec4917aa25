// A tariff is a charge's bands, once they're known not to overlap or leave a gap.
import ./formula { Formula }
import ./money { Amount }

pub data Band { first: Amount, last: Amount, formula: Formula, line: Int } where first <= last

pub fn Band.covers(self, amount: Int) -> Bool { @first <= amount <= @last }

pub type Flaw = overlap(amount: Int, line: Int, other_line: Int) | gap(first: Int, last: Int)

pub type Tariff { pub readonly bands: List<Band> }
  // The bands are in order, and no amount is in two of them.
  claim every i in 0..@bands.size, j in 0..i { @bands[j].last < @bands[i].first }

pub spec fn Tariff.covers(self, minimum: Int, limit: Int) -> Bool {
  every amount in minimum..=limit {
    any band in @bands { band.first <= amount <= band.last }
  }
}

// Whether an amount needs a band: it can be withdrawn, or is between two that have or need one.
spec fn needs_band(amount: Int, bands: [Band], minimum: Int, limit: Int) -> Bool {
  (minimum <= amount or bands.any(band => band.first <= amount))
    and (amount <= limit or bands.any(band => amount <= band.last))
}

spec fn is_real(flaw: Flaw, bands: [Band], minimum: Int, limit: Int) -> Bool {
  match flaw {
    :overlap(amount, line, other_line) => bands.count(band => band.first <= amount <= band.last)
        >= 2
      and bands.any(band => band.line == line and band.first <= amount <= band.last)
      and bands.any(band => band.line == other_line and band.first <= amount <= band.last)
      and (line != other_line or bands.count(band => band.line == line) >= 2)
    :gap(first, last) => first <= last
      and bands.all(band => band.last < first or last < band.first)
      and needs_band(first, bands, minimum, limit)
      and needs_band(last, bands, minimum, limit)
  }
}

// Fails with the lowest flaw. Bands may go outside `minimum..=limit`, and have to meet there too.
pub fn Tariff.new(bands: [Band], minimum: Amount, limit: Amount) -> Tariff fails Flaw {
  claim if succeeds {
    is_permutation(result.bands, bands) and result.covers(minimum, limit)
  }

  // Bands are accepted only if they leave no gap, even outside `minimum..=limit`.
  claim if succeeds {
    every i in 1..result.bands.size { result.bands[i - 1].last + 1 == result.bands[i].first }
  }

  // Sound bands are never refused.
  claim if fails Flaw(flaw) { is_real(flaw, bands, minimum, limit) }

  sorted = bands.sorted_by(band => band.first)
  var next: Int = if sorted.first() is some(lowest) { min(lowest.first, minimum) } else { minimum }
  for at, band in sorted {
    invariant if at > 0 { next == sorted[at - 1].last + 1 }
    invariant every amount in minimum..next {
      any j in 0..at { sorted[j].covers(amount) }
    }

    if band.first > next { fail Flaw.gap(next, band.first - 1) }
    if band.first < next {
      fail Flaw.overlap(band.first, sorted[at - 1].line, band.line)
    }

    next = band.last + 1
  }

  if next <= limit { fail Flaw.gap(next, limit) }
  Tariff { bands: sorted }
}

pub fn Tariff.formula_at(self, amount: Int) -> Formula {
  proved require @covers(amount, amount)
  claim never panics
  claim any band in @bands { band.first <= amount <= band.last and band.formula == result }

  at = @bands.partition_point(band => band.last < amount)
  if @bands.get(at) is some(band) and band.covers(amount) { return band.formula }
  panic("the bands cover every amount that's priced")
}
