// Rounds a total to an average per withdrawal, so that the fee still equals its parts.
import ./equation { Equation }

// `total / count` to the nearest whole number, with a half going away from zero.
spec fn nearest(total: Int, count: Int) -> Int {
  require count >= 1

  if total >= 0 { (2 * total + count) / (2 * count) } else { -((count - 2 * total) / (2 * count)) }
}

spec fn distance(a: Int, b: Int) -> Int { max(a - b, b - a) }

spec fn is_within_a_kobo(average: Int, total: Int, count: Int) -> Bool {
  (average - 1) * count < total < (average + 1) * count
}

// The average of `count` withdrawals. Each figure is the nearest kobo, unless the parts would then
// miss the fee. In that case, the parts that were closest to rounding the other way do so.
pub fn average(total: Equation, count: Int) -> Equation {
  require count >= 1
  claim result.fee == nearest(total.fee, count)

  // The parts move from the nearest kobo by no more in all than it takes to add up to the fee.
  spec missing = nearest(total.fee, count)
    - nearest(total.tax, count)
    - nearest(total.costs, count)
    - nearest(total.agent, count)
    - nearest(total.supervisor, count)
    - nearest(total.margin, count)
  claim distance(result.tax, nearest(total.tax, count))
      + distance(result.costs, nearest(total.costs, count))
      + distance(result.agent, nearest(total.agent, count))
      + distance(result.supervisor, nearest(total.supervisor, count))
      + distance(result.margin, nearest(total.margin, count))
    == distance(missing, 0)

  claim is_within_a_kobo(result.fee, total.fee, count)
    and is_within_a_kobo(result.tax, total.tax, count)
    and is_within_a_kobo(result.costs, total.costs, count)
    and is_within_a_kobo(result.agent, total.agent, count)
    and is_within_a_kobo(result.supervisor, total.supervisor, count)
    and is_within_a_kobo(result.margin, total.margin, count)

  fee = divide(total.fee, count)
  parts = [
    divide(total.margin, count),  // This comes first, so that it gives way in a tie.
    divide(total.supervisor, count),
    divide(total.agent, count),
    divide(total.costs, count),
    divide(total.tax, count),
  ]

  [margin, supervisor, agent, costs, tax] = balanced(parts, fee, count)
  Equation(tax.kobo, costs.kobo, agent.kobo, supervisor.kobo, margin.kobo)
}

// `remainder` is what's left of the total once each withdrawal has had `kobo`. It may be negative.
data Quotient { kobo: i128, remainder: i128 }

fn divide(total: i128, count: Int) -> Quotient {
  require count >= 1
  claim result.kobo == nearest(total, count)
  claim result.kobo * count + result.remainder == total and 2 * result.remainder.abs() <= count

  kobo = total.div_round(count, :half_up) else never
  Quotient { kobo, remainder: total - kobo * count }
}

// Rounds parts the other way until they add up to the fee, starting with the closest to doing so.
fn balanced(rounded: [Quotient; 5], fee: Quotient, count: Int) -> [Quotient; 5] {
  spec missing = fee.kobo - rounded.sum(part => part.kobo)
  proved require count >= 1 and 2 * distance(fee.remainder, 0) <= count
  proved require every part in rounded { -count < part.remainder < count }
  proved require rounded.sum(part => part.remainder) == missing * count + fee.remainder
  claim terminates
  claim result.sum(part => part.kobo) == fee.kobo
  claim every at in 0..5 { result[at].has_moved_from(rounded[at], missing, count) }

  var parts = rounded
  var left = fee.kobo - parts.sum(part => part.kobo)
  while left != 0 {
    invariant every at in 0..5 { parts[at].has_moved_from(rounded[at], missing, count) }
    invariant min(missing, 0) <= left <= max(missing, 0)
    invariant parts.sum(part => part.kobo) + left == fee.kobo
    invariant parts.sum(part => part.remainder) == left * count + fee.remainder
    decreases left.abs()

    step = left.sign()
    closest = parts.find_max_by(part => step * part.remainder) else never

    // The remainders lean the way that the parts have to go, so the closest stays within a kobo.
    prove if left > 0 {
      parts.sum(part => part.remainder) > 0
    } else {
      parts.sum(part => part.remainder) < 0
    }

    prove if left > 0 { parts[closest].remainder > 0 } else { parts[closest].remainder < 0 }
    parts[closest].kobo += step
    parts[closest].remainder -= step * count
    left -= step
  }

  parts
}

spec fn Quotient.has_moved_from(self, was: Quotient, direction: Int, count: Int) -> Bool {
  @kobo * count + @remainder == was.kobo * count + was.remainder
    and -count < @remainder < count
    and if direction > 0 { @kobo >= was.kobo } else { @kobo <= was.kobo }
}
