// Groups the amounts that have a problem into unbroken ranges.
import ./money { Money }

// A run of amounts where some figure is too high. Whoever calls `find` chooses the figure. `peak`
// is its highest value in the range, and `worst` is the lowest amount that has that value.
pub data Range { first: Int, last: Int, worst: Int, peak: Money }

// Whether `worst` and `peak` are right, if `kobo_at` gives the figure at each amount.
pub spec fn Range.shows_worst(self, kobo_at: fn(Int) -> Int) -> Bool {
  @first <= @worst <= @last and kobo_at(@worst) == @peak.units and every amount in @first..=@last {
    if amount < @worst { kobo_at(amount) < @peak.units } else { kobo_at(amount) <= @peak.units }
  }
}

pub spec fn is_reported(ranges: [Range], amount: Int) -> Bool {
  any range in ranges { range.first <= amount <= range.last }
}

// Each range runs upward, and they're in order, with at least one amount between any two.
pub spec fn are_apart(ranges: [Range]) -> Bool {
  (every range in ranges { range.first <= range.last })
    and every i in 0..ranges.size, j in 0..i { ranges[j].last + 1 < ranges[i].first }
}

// Returns the ranges of `first..=last` in which the figure is more than `tolerance`.
pub fn find(
  first: Int,
  last: Int,
  tolerance: Money,
  figure_at: pure fn(Int) -> Money,
) -> List<Range> {
  // The figure was worked out at every amount, so callers' proofs can use the claims of
  // `figure_at`.
  claim every amount in first..=last { measure(figure_at, amount) returns _ }
  claim every amount in first..=last {
    if figure_at(amount) > tolerance { is_reported(result, amount) }
  }

  claim every range in result {
    first <= range.first <= range.worst <= range.last <= last
      and range.peak == figure_at(range.worst)
  }

  claim every range in result, amount in range.first..=range.last {
    tolerance < figure_at(amount) <= range.peak
  }

  claim every range in result, amount in range.first..range.worst { figure_at(amount) < range.peak }
  claim are_apart(result)

  // No range could be made longer.
  claim every range in result {
    (range.first == first or figure_at(range.first - 1) <= tolerance)
      and (range.last == last or figure_at(range.last + 1) <= tolerance)
  }

  var found = List<Range>()
  for amount in first..last + 1 {
    figure = measure(figure_at, amount)
    if figure <= tolerance { continue }
    if edit found.last() is some(open) and open.last == amount - 1 {
      open.last = amount
      if figure > open.peak {
        open.worst = amount
        open.peak = figure
      }
    } else {
      found.push(Range { first: amount, last: amount, worst: amount, peak: figure })
    }
  }

  found
}

// A claim can say that a named function returns, but can't say that of a callback.
fn measure(figure_at: pure fn(Int) -> Money, amount: Int) -> Money { figure_at(amount) }

pub fn count_amounts(ranges: [Range]) -> Int {
  // No amount is counted twice or missed.
  claim every first: Int, last: Int {
    if are_apart(ranges) and ranges.all(range => first <= range.first and range.last <= last) {
      result == range_list(first, last + 1).count(amount => is_reported(ranges, amount))
    }
  } by {
    sizes_add_up(ranges, first, last + 1)
  }

  ranges.sum(range => range.last - range.first + 1)
}

proof fn sizes_add_up(ranges: [Range], start: Int, end: Int) {
  require are_apart(ranges), ranges.all(range => start <= range.first and range.last < end)
  claim ranges.sum(range => range.last - range.first + 1)
    == range_list(start, end).count(amount => is_reported(ranges, amount))

  if ranges.last() is some(top) {
    lower = ranges[..ranges.size - 1]
    sizes_add_up(lower, start, top.first)

    // That covers the amounts below the top range. All of its own are reported, and none above it.
    prove range_list(top.first, top.last + 1).count(amount => is_reported(ranges, amount))
      == top.last - top.first + 1
    prove range_list(top.last + 1, end).count(amount => is_reported(ranges, amount)) == 0
  }
}

// Returns the `count` ranges whose peaks are highest, in the order of their amounts.
pub fn worst_few(ranges: [Range], count: Size) -> List<Range> {
  claim result.size == min(count, ranges.size)
  claim every range in result { result.count_of(range) <= ranges.count_of(range) }
  claim every i in 0..result.size, j in 0..i { result[j].first <= result[i].first }

  // Nothing that's left out is worse than anything that's kept.
  claim every range in ranges, kept in result { result.has(range) or range.peak <= kept.peak }

  ranges.sorted_by(range => -range.peak).first_items(count).sorted_by(range => range.first)
}
