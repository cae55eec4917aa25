// What would change if proposed prices replaced the current ones.
import ./money { Amount, Money }
import ./ranges { Range }
import ./schedule { Breakdown, Schedule }

// The amounts in `first..=last` are the ones that both schedules cover.
pub type Comparison {
  pub readonly current: Schedule,
  pub readonly proposed: Schedule,
  pub readonly first: Amount,
  pub readonly last: Amount,
}
  claim @first == max(@current.minimum, @proposed.minimum)
  claim @last == min(@current.limit, @proposed.limit)
  claim @first <= @last

// Returns none if the schedules share no amount.
pub fn Comparison.of(current: Schedule, proposed: Schedule) -> Comparison? {
  first = max(current.minimum, proposed.minimum)
  last = min(current.limit, proposed.limit)
  if first <= last { Comparison { current, proposed, first, last } } else { none }
}

// Amounts that just one of the schedules covers.
pub data Stretch { first: Int, last: Int, is_proposed: Bool }

// The lower stretch comes first.
pub fn Comparison.unshared(self) -> List<Stretch> {
  below = Stretch {
    first: min(@current.minimum, @proposed.minimum),
    last: @first - 1,
    is_proposed: @proposed.minimum < @first,
  }

  above = Stretch {
    first: @last + 1,
    last: max(@current.limit, @proposed.limit),
    is_proposed: @proposed.limit > @last,
  }

  [below, above].filter(stretch => stretch.first <= stretch.last)
}

pub type Stakeholder = customer | company | agent | supervisor

// Finds where the customer would pay more, or anyone else keep less. The harm is the difference.
pub fn Comparison.worse_for(self, who: Stakeholder) -> List<Range> {
  ranges.find(@first, @last, 0, amount => {
    stake(who, @current.price(amount)) - stake(who, @proposed.price(amount))
  })
}

fn stake(who: Stakeholder, withdrawal: Breakdown) -> Money {
  match who {
    :customer => -withdrawal.fee
    :company => withdrawal.margin
    :agent => withdrawal.agent
    :supervisor => withdrawal.supervisor
  }
}
