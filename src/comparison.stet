// What would change if proposed prices replaced the current ones.
import ./audit
import ./best_splits { BestSplits }
import ./findings { Findings, Splits }
import ./meaning { size_of }
import ./money { Amount, Money, Price }
import ./problems { Problem, Splitter, Tolerances }
import ./ranges { Range, are_apart, is_reported }
import ./schedule { Party, Schedule, Stakeholder }

// The amounts in `first..=last` are the ones that both schedules cover.
pub type Comparison {
  pub readonly current: Schedule,
  pub readonly proposed: Schedule,
  pub readonly first: Amount,
  pub readonly last: Amount,
}
  claim @first == max(@current.minimum, @proposed.minimum)
  claim @last == min(@current.limit, @proposed.limit)
  claim @first <= @last

pub spec fn covers(prices: Schedule, amount: Int) -> Bool {
  prices.minimum <= amount <= prices.limit
}

pub spec fn Comparison.compares(self, amount: Int) -> Bool {
  covers(@current, amount) and covers(@proposed, amount)
}

// Returns none if the schedules share no amount.
pub fn Comparison.of(current: Schedule, proposed: Schedule) -> Comparison? {
  claim (result is none) == (current.limit < proposed.minimum or proposed.limit < current.minimum)
  claim if result is some(both) { both.current == current and both.proposed == proposed }

  first = max(current.minimum, proposed.minimum)
  last = min(current.limit, proposed.limit)
  if first <= last { Comparison { current, proposed, first, last } } else { none }
}

// Amounts that just one of the schedules covers.
pub data Stretch { first: Int, last: Int, is_proposed: Bool }

// The lower stretch comes first.
pub fn Comparison.unshared(self) -> List<Stretch> {
  claim every amount: Int {
    result.any(stretch => stretch.first <= amount <= stretch.last)
      == (covers(@current, amount) != covers(@proposed, amount))
  }

  claim every stretch in result, amount in stretch.first..=stretch.last {
    stretch.is_proposed == covers(@proposed, amount)
  }

  claim every i in 1..result.size { result[i - 1].last < result[i].first }

  below = Stretch {
    first: min(@current.minimum, @proposed.minimum),
    last: @first - 1,
    is_proposed: @proposed.minimum < @first,
  }

  above = Stretch {
    first: @last + 1,
    last: max(@current.limit, @proposed.limit),
    is_proposed: @proposed.limit > @last,
  }

  [below, above].filter(stretch => stretch.first <= stretch.last)
}

// How much more the customer pays, or how much less anyone else keeps, in kobo.
spec fn Comparison.worse_by(self, who: Stakeholder, amount: Int) -> Int {
  match who {
    :customer => @proposed.fee_on(amount) - @current.fee_on(amount)
    :company => @current.kept_on(amount, :company) - @proposed.kept_on(amount, :company)
    :agent => @current.kept_on(amount, :agent) - @proposed.kept_on(amount, :agent)
    :supervisor => @current.kept_on(amount, :supervisor) - @proposed.kept_on(amount, :supervisor)
  }
}

// Finds where the customer would pay more, or anyone else keep less. A peak is the difference.
pub fn Comparison.worse_for(self, who: Stakeholder) -> List<Range> {
  claim every amount: Int {
    is_reported(result, amount) == (@compares(amount) and @worse_by(who, amount) > 0)
  }

  claim every range in result { range.shows_worst(amount => @worse_by(who, amount)) }
  claim are_apart(result)

  ranges.find(@first, @last, 0, amount => {
    @current.price(amount).stake_of(who) - @proposed.price(amount).stake_of(who)
  })
}

// How much larger a problem has become, in kobo.
spec fn Comparison.increase(self, problem: Problem, amount: Int) -> Int {
  size_of(@proposed, problem, amount) - size_of(@current, problem, amount)
}

pub spec fn Comparison.is_new_or_worse(
  self,
  problem: Problem,
  tolerance: Int,
  amount: Int,
) -> Bool {
  size_of(@proposed, problem, amount) > tolerance and @increase(problem, amount) > 0
}

pub spec fn Comparison.is_no_worse(self, tolerances: Tolerances) -> Bool {
  every problem: Problem, amount: Int {
    not @is_new_or_worse(problem, tolerances.of(problem), amount)
  }
}

// Whether `found` has just the amounts where a warning is new or worse, with the right examples.
spec fn Comparison.is_listed_by(self, found: [Range], problem: Problem, tolerance: Int) -> Bool {
  (every amount: Int {
    is_reported(found, amount) == @is_new_or_worse(problem, tolerance, amount)
  })
    and (every range in found { range.shows_worst(amount => @increase(problem, amount)) })
    and are_apart(found)
}

// Whether the split that's shown for each range is allowed, and is the best under the new prices.
spec fn Comparison.is_shown_by(self, splits: Splits, splitter: Splitter) -> Bool {
  every range in splits.ranges {
    part = splits.parts.of(range.worst)
    @proposed.minimum <= part <= range.worst - @proposed.minimum
      and meaning.kobo_gained(@proposed, splitter, range.worst, part)
        == size_of(@proposed, :split(splitter), range.worst)
  }
}

// Finds the warnings on the proposed prices that are new or worse, on compared amounts or not.
// The figure that's measured is how much larger the loss, jump or gain has become.
pub fn Comparison.new_or_worse(self, tolerances: Tolerances = Tolerances {}) -> Findings {
  claim every problem: Problem {
    @is_listed_by(result.of(problem), problem, tolerances.of(problem))
  }

  claim every splitter: Splitter { @is_shown_by(result.splits(splitter), splitter) }
  claim result.is_empty() == @is_no_worse(tolerances)

  found = Findings {
    company_losses: @worse_losses(:company),
    agent_losses: @worse_losses(:agent),
    supervisor_losses: @worse_losses(:supervisor),
    jumps: @worse_jumps(tolerances.jump),
    customer_splits: @worse_splits(:customer, tolerances.gain),
    agent_splits: @worse_splits(:agent, tolerances.gain),
  }

  // If anything is listed, its example shows that something is worse.
  prove every problem: Problem {
    if found.of(problem).first() is some(range) {
      @is_new_or_worse(problem, tolerances.of(problem), range.worst)
    }
  }

  found
}

// The tolerance decides whether there's a warning now. What there was counts, however small.
fn growth(was: Money, now: Money, tolerance: Money) -> Money {
  if now > tolerance { now - was } else { 0 }
}

fn Comparison.worse_losses(self, party: Party) -> List<Range> {
  claim @is_listed_by(result, :loss(party), 0)

  ranges.find(@proposed.minimum, @proposed.limit, 0, amount => {
    growth(audit.loss_at(@current, party, amount), audit.loss_at(@proposed, party, amount), 0)
  })
}

fn Comparison.worse_jumps(self, tolerance: Price) -> List<Range> {
  claim @is_listed_by(result, :jump, tolerance.units)

  ranges.find(@proposed.minimum, @proposed.limit, 0, amount => {
    growth(audit.jump_at(@current, amount), audit.jump_at(@proposed, amount), tolerance)
  })
}

fn Comparison.worse_splits(self, splitter: Splitter, tolerance: Price) -> Splits {
  claim @is_listed_by(result.ranges, :split(splitter), tolerance.units)
  claim @is_shown_by(result, splitter)

  now = BestSplits(@proposed, splitter, @proposed.limit)

  // The search is slow, and the current limit may be far higher, so it stops at the last warning.
  last = now.beyond(tolerance).last()?.last else 0
  was = BestSplits(@current, splitter, last)
  found = ranges.find(@proposed.minimum, last, 0, amount => {
    growth(was.best_gain_at(amount), now.best_gain_at(amount), tolerance)
  })

  Splits { ranges: found, parts: now.parts }
}

// Leaving the prices as they are makes nothing worse.
pub proof fn same_prices_pass(prices: Comparison, tolerances: Tolerances) {
  require prices.current == prices.proposed
  claim prices.is_no_worse(tolerances)
}

// Nothing is listed that check wouldn't warn of, and whatever it warns of only now is listed.
pub proof fn agrees_with_check(
  prices: Comparison,
  tolerances: Tolerances,
  problem: Problem,
  amount: Int,
) {
  claim if audit.examine(prices.current, tolerances) returns before {
    if audit.examine(prices.proposed, tolerances) returns after {
      is_listed = prices.is_new_or_worse(problem, tolerances.of(problem), amount)
      if is_reported(after.of(problem), amount) {
        is_listed or is_reported(before.of(problem), amount)
      } else {
        not is_listed
      }
    }
  }

  audit.warns_by_size(prices.current, tolerances, problem, amount)
  audit.warns_by_size(prices.proposed, tolerances, problem, amount)
}
