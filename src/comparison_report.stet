// What `compare` prints, in the order in which it's printed.
import ./audit
import ./averages { average }
import ./best_splits
import ./comparison { Comparison }
import ./equation { Equation }
import ./findings { Findings }
import ./money { Money, show, show_amount, show_range }
import ./problems { Problem, Tolerances }
import ./report { section, show_breakdown, show_equation }
import ./schedule { Schedule, Stakeholder }
import ./totals { Totals }

// Everything but the totals and their averages.
pub fn of_schedules(
  prices: Comparison,
  found: Findings,
  tolerances: Tolerances,
  shows_all: Bool,
) -> Text {
  var text = coverage(prices)
  add_worse_off(edit text, prices, shows_all)
  add_new_or_worse(edit text, prices.proposed, found, tolerances, shows_all)
  text
}

fn coverage(prices: Comparison) -> Text {
  var text = "Compared every whole-naira amount from {show_range(prices.first, prices.last)}.\n"
  for stretch in prices.unshared() {
    which = if stretch.is_proposed { "new" } else { "old" }
    text += "Only the {which} schedule covers {show_range(stretch.first, stretch.last)}.\n"
  }

  text
}

fn add_worse_off(edit text: Text, prices: Comparison, shows_all: Bool) {
  for who in Stakeholder.all {
    text += section("Worse for the {who.name}", prices.worse_for(who), shows_all, range => {
      "at {show_amount(range.worst)} by {show(range.peak)}\n"
        + "    old: {show_breakdown(prices.current.price(range.worst))}\n"
        + "    new: {show_breakdown(prices.proposed.price(range.worst))}"
    })
  }
}

// `found` is from `Comparison.new_or_worse`, which measures how much each problem has grown.
fn add_new_or_worse(
  edit text: Text,
  proposed: Schedule,
  found: Findings,
  tolerances: Tolerances,
  shows_all: Bool,
) {
  for listed in report.warnings(found, tolerances) {
    text += section("{listed.title} (new or worse)", listed.ranges, shows_all, range => {
      now = size_now(proposed, found, listed.problem, range.worst)
      was = now - range.peak
      report.example(proposed, found, listed.problem, range.worst, size: now)
        + "\n    was {show(was)}, now {show(now)}"
    })
  }
}

fn size_now(proposed: Schedule, found: Findings, problem: Problem, amount: Int) -> Money {
  match problem {
    :loss(party) => audit.loss_at(proposed, party, amount)
    :jump => audit.jump_at(proposed, amount)
    :split(splitter) => {
      part = found.splits(splitter).parts.of(amount)
      best_splits.gain_of_one_split(proposed, splitter, amount, part)
    }
  }
}

pub fn withdrawal_totals(found: Totals) -> Text {
  var text = "\nTotals for {found.counted.with_noun("withdrawal")}\n"
    + old_new_and_change(found.current.total, found.proposed.total)
    + "  At a loss for the company: was {found.current.at_a_loss.with_commas()}, "
    + "now {found.proposed.at_a_loss.with_commas()}\n"

  if found.left_out > 0 {
    text += "  Left out: {found.left_out.with_noun("withdrawal")} outside the compared amounts\n"
  }

  text
}

pub fn withdrawal_averages(found: Totals) -> Text {
  if found.counted == 0 { return "\nAverage per withdrawal: none\n" }

  was = average(found.current.total, found.counted)
  now = average(found.proposed.total, found.counted)
  "\nAverage per withdrawal\n" + old_new_and_change(was, now)
}

fn old_new_and_change(was: Equation, now: Equation) -> Text {
  "  old: {show_equation(was)}\n"
    + "  new: {show_equation(now)}\n"
    + "  change: {show_equation(was.change_to(now))}\n"
}
