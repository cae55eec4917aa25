// Finds the cheapest way to make each total out of two parts, given the cost of every part.
//
// Trying every pair takes time in the square of the limit. But suppose that a `stride` is moved
// from one part to the other. Unless one of the parts is at a *corner*, where the cost curves
// upward or there's no room to go lower, that move costs nothing extra in one direction or the
// other, and can be repeated. So only pairs with a part at a corner have to be tried.
//
// That holds for any stride. One that matches the period of the rounding leaves few corners.
// Where several charges are rounded there may be no such stride, and half of all parts may be
// corners. So each corner is tried on a block of totals at once, in loops that use vectors.
import ./money { Money }

// Any two of these add up within 64 bits, so those loops need no test for overflow.
pub type Cost = Money where -46_000_000_000_000_000 <= it <= 46_000_000_000_000_000

fn is_corner(costs: [Cost], stride: Int, at: Int) -> Bool {
  require stride >= 1, 0 <= at < costs.size

  at < stride
    or (stride < costs.size - at and costs[at - stride] + costs[at + stride] > costs[at] * 2)
}

// For each `total` that's an index of `costs`, gives a `part` for which
// `costs[part] + costs[total - part]` is least.
pub fn cheapest_parts(costs: [Cost], stride: Int) -> List<Int> {
  require stride >= 1
  claim result.size == costs.size
  claim every total in 0..costs.size { is_cheapest(costs, total, result[total]) }

  corners = find_corners(costs, stride)
  stride_used: ProofOnly<Int> = proof_only(stride)
  var parts = List.filled(costs.size, 0)
  parts.parallel_chunks(block_size, (first, edit block) => {
    search_block(costs, stride_used, corners, first, edit block)
  })

  parts
}

pub spec fn is_cheapest(costs: [Cost], total: Int, part: Int) -> Bool {
  0 <= part <= total < costs.size and every other in 0..=total {
    costs[part] + costs[total - part] <= costs[other] + costs[total - other]
  }
}

spec fn lists_corners(corners: [Int], costs: [Cost], stride: Int) -> Bool {
  corners.all(at => at >= 0)
    and (every i in 0..corners.size, j in 0..i { corners[j] < corners[i] })
    and every at in 0..costs.size { corners.has(at) or is_concave(costs, stride, at) }
}

spec fn is_concave(costs: [Cost], stride: Int, at: Int) -> Bool {
  1 <= stride <= at
    and (at + stride >= costs.size or costs[at - stride] + costs[at + stride] <= costs[at] * 2)
}

fn find_corners(costs: [Cost], stride: Int) -> List<Int> {
  require stride >= 1
  claim lists_corners(result, costs, stride)

  var corners = List<Int>()
  for at in 0..costs.size {
    if is_corner(costs, stride, at) { corners.push(at) }
  }

  corners
}

// Whether no split of `total` that has a part at a corner costs less than `least`.
spec fn bounds_corners(least: Money, costs: [Cost], stride: Int, total: Int) -> Bool {
  0 <= total < costs.size and every part in 0..=total {
    is_concave(costs, stride, part) or least <= costs[part] + costs[total - part]
  }
}

// If the last move down to `part` cost nothing extra, nor does any further one, until a corner.
proof fn slides_down(least: Money, costs: [Cost], stride: Int, total: Int, part: Int) {
  require stride >= 1,
    0 <= part,
    part + stride <= total,
    bounds_corners(least, costs, stride, total)
  require costs[part] + costs[total - part] <= costs[part + stride] + costs[total - part - stride]
  claim least <= costs[part] + costs[total - part]
  decreases part

  if is_concave(costs, stride, part) and is_concave(costs, stride, total - part) {
    slides_down(least, costs, stride, total, part - stride)
  }
}

proof fn corners_are_enough(least: Money, costs: [Cost], stride: Int, total: Int, part: Int) {
  require 0 <= part <= total, bounds_corners(least, costs, stride, total)
  claim least <= costs[part] + costs[total - part]

  rest = total - part
  if is_concave(costs, stride, part) and is_concave(costs, stride, rest) {
    if costs[part - stride] + costs[rest + stride] <= costs[part] + costs[rest] {
      slides_down(least, costs, stride, total, part - stride)
    } else {
      // Both parts are concave, so if moving one way costs extra, moving the other way saves.
      slides_down(least, costs, stride, total, rest - stride)
    }
  }
}

// Small enough for a block's figures to stay in the processor's fastest cache.
const block_size = 512

// Finds a cheapest part for each total from `first` on.
simd fn search_block(
  costs: [Cost],
  stride: ProofOnly<Int>,
  corners: [Int],
  first: Size,
  edit parts: [Int],
) {
  proved require first + parts.size <= costs.size, lists_corners(corners, costs, stride)
  claim every at in 0..parts.size { is_cheapest(costs, first + at, parts[at]) }

  end = first + parts.size
  var least: List<Money> = costs[first..end].map(rest => costs[0] + rest)
  parts.fill(0)
  for done, part in corners {
    invariant every at in 0..parts.size {
      0 <= parts[at] <= first + at and least[at] == costs[parts[at]] + costs[first + at - parts[at]]
    }

    invariant every at in 0..parts.size, tried in corners[..done] {
      tried > first + at or least[at] <= costs[tried] + costs[first + at - tried]
    }

    if part >= end { break }
    skip = max(part - first, 0)
    rests = costs[first + skip - part..end - part]

    // Most corners improve on nothing, and it's much quicker only to look.
    if is_any_cheaper(costs[part], rests, least[skip..]) {
      keep_cheaper(part, costs[part], rests, edit least[skip..], edit parts[skip..])
    }
  }

  prove every at in 0..parts.size, other in 0..=first + at {
    least[at] <= costs[other] + costs[first + at - other]
  } by {
    corners_are_enough(least[at], costs, stride, first + at, other)
  }
}

inline fn is_any_cheaper(own: Cost, rests: [Cost], least: [Money]) -> Bool {
  require rests.size == least.size
  claim result or every at in 0..least.size { least[at] <= own + rests[at] }

  var cheaper = 0
  for at in 0..least.size { cheaper += Int(own + rests[at] < least[at]) }
  cheaper > 0
}

inline fn keep_cheaper(
  part: Int,
  own: Cost,
  rests: [Cost],
  edit least: [Money],
  edit parts: [Int],
) {
  require rests.size == least.size, parts.size == least.size
  claim every at in 0..least.size {
    if own + rests[at] < (old least)[at] {
      least[at] == own + rests[at] and parts[at] == part
    } else {
      least[at] == (old least)[at] and parts[at] == (old parts)[at]
    }
  }

  for at in 0..least.size {
    cost = own + rests[at]
    if cost < least[at] {
      least[at] = cost
      parts[at] = part
    }
  }
}

// Looks for a stride that has few corners. A poor choice costs time, but can't change an answer.
pub fn choose_stride(costs: [Cost]) -> Int {
  claim result >= 1

  var best = 1, fewest = estimate_corners(costs, 1, 1, costs.size), stride = 2

  // Every position below the stride is a corner, so no longer one could do better.
  while stride < fewest {
    // A sample rules most strides out. Its spacing is odd, so as not to keep step with rounding.
    spacing = (fewest / 128) | 1
    goal = fewest * 3 / 4
    if estimate_corners(costs, stride, spacing, goal) < goal {
      count = estimate_corners(costs, stride, 1, fewest)
      if count < fewest {
        best = stride
        fewest = count
      }
    }

    stride += 1
  }

  best
}

// The count is exact if `spacing` is 1, except that it stops once it has reached `enough`.
fn estimate_corners(costs: [Cost], stride: Int, spacing: Int, enough: Int) -> Int {
  var count = 0, at = 0
  while at < costs.size and count < enough {
    if is_corner(costs, stride, at) { count += spacing }
    at += spacing
  }

  count
}
