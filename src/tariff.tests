// Each band charges its own line number, so that a test can tell which one was used.
fn bands_of(ranges: [(Amount, Amount)]) -> List<Band> {
  var bands = List<Band>()
  for at, (a, b) in ranges {
    formula = Formula { flat: money.Money(at + 1) }
    bands.push(Band { first: min(a, b), last: max(a, b), formula, line: at + 1 })
  }

  bands
}

test "bands may come in any order, and include both of their ends" {
  tariff = Tariff(bands_of([(11, 20), (1, 10)]), 1, 20)
  expect [1, 10, 11, 20].map(amount => tariff.formula_at(amount).flat) == [2, 2, 1, 1]
}

expect Tariff(bands_of([(1, 10), (10, 20)]), 1, 20) fails Flaw.overlap(10, 1, 2)
expect Tariff(bands_of([(1, 20), (5, 6)]), 1, 20) fails Flaw.overlap(5, 1, 2)
expect Tariff(bands_of([(1, 10), (12, 20)]), 1, 20) fails Flaw.gap(11, 11)
expect Tariff(bands_of([(5, 20)]), 2, 20) fails Flaw.gap(2, 4)
expect Tariff(bands_of([(1, 19)]), 1, 20) fails Flaw.gap(20, 20)
expect Tariff(bands_of([]), 1, 20) fails Flaw.gap(1, 20)

test "a flaw above the limit still counts" {
  expect Tariff(bands_of([(1, 30), (30, 40)]), 1, 20) fails Flaw.overlap(30, 1, 2)
  expect Tariff(bands_of([(1, 30), (35, 40)]), 1, 20) fails Flaw.gap(31, 34)
}

test "three small bands are accepted just when each amount is in exactly one" {
  var ranges = List<(Amount, Amount)>()
  for first in 1..=5 {
    for last in first..=5 { ranges.push((first, last)) }
  }

  for a in ranges {
    for b in ranges {
      for c in ranges {
        bands = bands_of([a, b, c])
        is_sound = [1, 2, 3, 4, 5].all(n => bands.count(band => band.first <= n <= band.last) == 1)
        tariff = Tariff(bands, 1, 5) catch _ {
          expect not is_sound
          continue
        }

        expect is_sound
        for band in bands {
          for amount in band.first..=band.last { expect tariff.formula_at(amount) == band.formula }
        }
      }
    }
  }
}
