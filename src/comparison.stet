// What would change if proposed prices replaced the current ones.
import ./audit { BestSplits, Findings, Splits, Splitter, Tolerances }
import ./money { Amount, Money, Price }
import ./ranges { Range }
import ./schedule { Breakdown, Party, Schedule }

// The amounts in `first..=last` are the ones that both schedules cover.
pub type Comparison {
  pub readonly current: Schedule,
  pub readonly proposed: Schedule,
  pub readonly first: Amount,
  pub readonly last: Amount,
}
  claim @first == max(@current.minimum, @proposed.minimum)
  claim @last == min(@current.limit, @proposed.limit)
  claim @first <= @last

// Returns none if the schedules share no amount.
pub fn Comparison.of(current: Schedule, proposed: Schedule) -> Comparison? {
  first = max(current.minimum, proposed.minimum)
  last = min(current.limit, proposed.limit)
  if first <= last { Comparison { current, proposed, first, last } } else { none }
}

// Amounts that just one of the schedules covers.
pub data Stretch { first: Int, last: Int, is_proposed: Bool }

// The lower stretch comes first.
pub fn Comparison.unshared(self) -> List<Stretch> {
  below = Stretch {
    first: min(@current.minimum, @proposed.minimum),
    last: @first - 1,
    is_proposed: @proposed.minimum < @first,
  }

  above = Stretch {
    first: @last + 1,
    last: max(@current.limit, @proposed.limit),
    is_proposed: @proposed.limit > @last,
  }

  [below, above].filter(stretch => stretch.first <= stretch.last)
}

pub type Stakeholder = customer | company | agent | supervisor

// Finds where the customer would pay more, or anyone else keep less. The harm is the difference.
pub fn Comparison.worse_for(self, who: Stakeholder) -> List<Range> {
  ranges.find(@first, @last, 0, amount => {
    stake(who, @current.price(amount)) - stake(who, @proposed.price(amount))
  })
}

fn stake(who: Stakeholder, withdrawal: Breakdown) -> Money {
  match who {
    :customer => -withdrawal.fee
    :company => withdrawal.margin
    :agent => withdrawal.agent
    :supervisor => withdrawal.supervisor
  }
}

// Finds the warnings on the proposed prices that are new or worse, on compared amounts or not.
// Each range's harm is how much larger the loss, jump or gain has become.
pub fn Comparison.new_or_worse(self, tolerances: Tolerances = Tolerances {}) -> Findings {
  Findings {
    company_losses: @worse_losses(:company),
    agent_losses: @worse_losses(:agent),
    supervisor_losses: @worse_losses(:supervisor),
    jumps: @worse_jumps(tolerances.jump),
    customer_splits: @worse_splits(:customer, tolerances.gain),
    agent_splits: @worse_splits(:agent, tolerances.gain),
  }
}

// The tolerance decides whether there's a warning now. What there was counts, however small.
fn growth(was: Money, now: Money, tolerance: Money) -> Money {
  if now > tolerance { now - was } else { 0 }
}

fn Comparison.worse_losses(self, party: Party) -> List<Range> {
  ranges.find(@proposed.minimum, @proposed.limit, 0, amount => {
    growth(audit.loss_at(@current, party, amount), audit.loss_at(@proposed, party, amount), 0)
  })
}

fn Comparison.worse_jumps(self, tolerance: Price) -> List<Range> {
  ranges.find(@proposed.minimum, @proposed.limit, 0, amount => {
    growth(audit.jump_at(@current, amount), audit.jump_at(@proposed, amount), tolerance)
  })
}

fn Comparison.worse_splits(self, splitter: Splitter, tolerance: Price) -> Splits {
  now = BestSplits(@proposed, splitter, @proposed.limit)

  // The search is slow, and the current limit may be far higher, so it stops at the last warning.
  last = now.beyond(tolerance).last()?.last else 0
  was = BestSplits(@current, splitter, last)
  found = ranges.find(@proposed.minimum, last, 0, amount => {
    growth(was.gain_at(amount), now.gain_at(amount), tolerance)
  })

  now.with_ranges(found)
}
