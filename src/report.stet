// All that the command prints on standard output.
import unicode
import ./audit
import ./best_splits
import ./comparison { Comparison, Stakeholder }
import ./findings { Findings }
import ./money { Money, show, show_amount, show_kobo, show_range }
import ./problems { Splitter, Tolerances }
import ./ranges { Range }
import ./schedule { Breakdown, Party, Schedule }
import ./totals { Sums, Totals }

const ranges_in_brief = 5

fn equation(parts: Breakdown) -> Text { equation_of_sums(Sums.of(parts)) }

fn equation_of_sums(sums: Sums) -> Text {
  "fee {show_kobo(sums.fee)} = tax {show_kobo(sums.tax)} + costs {show_kobo(sums.costs)}"
    + " + agent {show_kobo(sums.agent)} + supervisor {show_kobo(sums.supervisor)}"
    + " + margin {show_kobo(sums.margin)}"
}

// Lists each charge on one withdrawal, and then what everyone is left with.
pub fn explanation(prices: Schedule, amount: Int) -> Text {
  var rows = List<List<Text>>()
  parts = prices.itemize(amount, (charge, sum) => {
    rows.push(["  {charge.title}", show(sum), "paid by the {charge.payer.name}"])
  })

  rows.insert(0, ["  fee", show(parts.fee), "paid by the customer"])
  "Withdrawing {show_amount(amount)}\n"
    + unicode.format_table(rows, [:left, :right])
    + "  {equation(parts)}\n"
}

// Unless `shows_all` is set, each kind of warning is cut down to its worst few ranges.
pub fn examination(
  prices: Schedule,
  found: Findings,
  tolerances: Tolerances,
  shows_all: Bool,
) -> Text {
  var text = "Examined every whole-naira amount from {show_range(prices.minimum, prices.limit)}.\n"
  add_warnings(edit text, prices, found, tolerances, Listing { shows_all, is_comparison: false })
  text
}

// `found` has the warnings that are new or worse.
pub fn changes(
  prices: Comparison,
  found: Findings,
  tolerances: Tolerances,
  shows_all: Bool,
) -> Text {
  var text = differences(prices, shows_all)
  listing = Listing { shows_all, is_comparison: true }
  add_warnings(edit text, prices.proposed, found, tolerances, listing)
  text
}

data Listing { shows_all: Bool, is_comparison: Bool }

fn add_warnings(
  edit text: Text,
  prices: Schedule,
  found: Findings,
  tolerances: Tolerances,
  listing: Listing,
) {
  for party in Party.all {
    text += listing.section(
      "Losses for the {party.name}",
      found.losses(party),
      amount => audit.loss_at(prices, party, amount),
      range => loss(prices, party, range),
    )
  }

  text += listing.section(
    "Jumps of more than {show(tolerances.jump)} for one more naira",
    found.jumps,
    amount => audit.jump_at(prices, amount),
    range => jump(prices, range.worst),
  )

  beyond = if tolerances.gain > 0 { ", by over {show(tolerances.gain)}" } else { "" }
  for splitter in Splitter.all {
    splits = found.splits(splitter)
    text += listing.section(
      "{wording(splitter).title}{beyond}",
      splits.ranges,
      amount => best_splits.gain_of_one_split(prices, splitter, amount, splits.parts.of(amount)),
      range => split(prices, splitter, range, splits.parts.of(range.worst)),
    )
  }
}

// In a comparison, a range's harm is just the increase, and `size_at` gives the whole figure.
fn Listing.section(
  self,
  title: Str,
  found: [Range],
  size_at: fn(Int) -> Money,
  example: fn(Range) -> Text,
) -> Text {
  if not @is_comparison { return section(title, found, @shows_all, example) }

  section("{title} (new or worse)", found, @shows_all, range => {
    now = size_at(range.worst)
    example(Range { ..range, harm: now }) + "\n    was {show(now - range.harm)}, now {show(now)}"
  })
}

fn loss(prices: Schedule, party: Party, range: Range) -> Text {
  "at {show_amount(range.worst)} the {party.name} loses {show(range.harm)}\n"
    + "    {equation(prices.price(range.worst))}"
}

// Says which amounts were compared, and where each stakeholder would be worse off.
fn differences(prices: Comparison, shows_all: Bool) -> Text {
  var text = "Compared every whole-naira amount from {show_range(prices.first, prices.last)}.\n"
  for stretch in prices.unshared() {
    which = if stretch.is_proposed { "new" } else { "old" }
    text += "Only the {which} schedule covers {show_range(stretch.first, stretch.last)}.\n"
  }

  for who in Stakeholder.all {
    text += section("Worse for the {who.name}", prices.worse_for(who), shows_all, range => {
      "at {show_amount(range.worst)} by {show(range.harm)}\n"
        + "    old: {equation(prices.current.price(range.worst))}\n"
        + "    new: {equation(prices.proposed.price(range.worst))}"
    })
  }

  text
}

pub fn withdrawal_totals(found: Totals) -> Text {
  var text = "\nTotals for {found.counted.with_noun("withdrawal")}\n"
    + old_new_and_change(found.current.sums, found.proposed.sums)
    + "  At a loss for the company: was {found.current.at_a_loss.with_commas()}, "
    + "now {found.proposed.at_a_loss.with_commas()}\n"

  if found.left_out > 0 {
    text += "  Left out: {found.left_out.with_noun("withdrawal")} outside the compared amounts\n"
  }

  text
}

pub fn averages(found: Totals) -> Text {
  if found.counted == 0 { return "\nAverage per withdrawal: none\n" }

  was = found.current.sums.average(found.counted)
  now = found.proposed.sums.average(found.counted)
  "\nAverage per withdrawal\n" + old_new_and_change(was, now)
}

fn old_new_and_change(was: Sums, now: Sums) -> Text {
  "  old: {equation_of_sums(was)}\n"
    + "  new: {equation_of_sums(now)}\n"
    + "  change: {equation_of_sums(was.change_to(now))}\n"
}

data SplitWording { title: Text, gain: Text, figures: Text }

fn wording(splitter: Splitter) -> SplitWording {
  match splitter {
    :customer => SplitWording {
      title: "Splits that cost the customer less",
      gain: "saves",
      figures: "the fees are",
    }
    :agent => SplitWording {
      title: "Splits that earn the agent more",
      gain: "earns an extra",
      figures: "the agent keeps",
    }
  }
}

fn split(prices: Schedule, splitter: Splitter, range: Range, part: Int) -> Text {
  larger = max(part, range.worst - part)
  smaller = range.worst - larger
  first = at_stake(splitter, prices.price(larger))
  second = at_stake(splitter, prices.price(smaller))
  whole = at_stake(splitter, prices.price(range.worst))

  words = wording(splitter)
  "{show_amount(range.worst)} as {show_amount(larger)} + {show_amount(smaller)} "
    + "{words.gain} {show(range.harm)}\n"
    + "    {words.figures} {show(first)} + {show(second)} = {show(first + second)}, "
    + "against {show(whole)} for one withdrawal"
}

fn at_stake(splitter: Splitter, withdrawal: Breakdown) -> Money {
  match splitter {
    :customer => withdrawal.fee
    :agent => withdrawal.agent
  }
}

fn jump(prices: Schedule, amount: Int) -> Text {
  before = prices.price(amount - 1)
  after = prices.price(amount)
  "from {show_range(amount - 1, amount)} the fee {change(before.fee, after.fee)}\n"
    + "    agent {change(before.agent, after.agent)}, "
    + "supervisor {change(before.supervisor, after.supervisor)}, "
    + "margin {change(before.margin, after.margin)}"
}

fn change(before: Money, after: Money) -> Text {
  if before == after { "stays at {show(after)}" } else { "goes {show(before)} → {show(after)}" }
}

fn section(title: Str, found: [Range], shows_all: Bool, example: fn(Range) -> Text) -> Text {
  if found.is_empty() { return "\n{title}: none\n" }

  amounts = ranges.count_amounts(found)
  var text = "\n{title}: {amounts.with_noun("amount")} in {found.size.with_noun("range")}\n"
  shown = if shows_all { copy found } else { ranges.worst_few(found, ranges_in_brief) }
  for range in shown {
    text += "  {show_range(range.first, range.last)}: {example(range)}\n"
  }

  if shown.size < found.size {
    text += "  Not shown: {(found.size - shown.size).with_noun("range")}, no worse than these."
      + " Add --all to list every range.\n"
  }

  text
}
