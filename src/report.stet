// What `explain` and `check` print, and the pieces that `compare` shares with them.
import unicode
import ./equation { Equation }
import ./findings { Findings }
import ./money { Money, show, show_amount, show_kobo, show_range }
import ./problems { Problem, Splitter, Tolerances }
import ./ranges { Range }
import ./schedule { Breakdown, Party, Schedule }

const ranges_in_brief = 5

// Lists each charge on one withdrawal, and then what everyone is left with.
pub fn explanation(prices: Schedule, amount: Int) -> Text {
  var rows = List<List<Text>>()
  parts = prices.itemize(amount, (charge, sum) => {
    rows.push(["  {charge.title}", show(sum), "paid by the {charge.payer.name}"])
  })

  rows.insert(0, ["  fee", show(parts.fee), "paid by the customer"])
  "Withdrawing {show_amount(amount)}\n"
    + unicode.format_table(rows, [:left, :right])
    + "  {show_breakdown(parts)}\n"
}

pub fn examination(
  prices: Schedule,
  found: Findings,
  tolerances: Tolerances,
  shows_all: Bool,
) -> Text {
  var text = "Examined every whole-naira amount from {show_range(prices.minimum, prices.limit)}.\n"
  for listed in warnings(found, tolerances) {
    text += section(listed.title, listed.ranges, shows_all, range => {
      example(prices, found, listed.problem, range.worst, size: range.peak)
    })
  }

  text
}

// Unless `shows_all` is set, this is cut down to its worst few ranges.
pub fn section(title: Str, found: [Range], shows_all: Bool, describe: fn(Range) -> Text) -> Text {
  if found.is_empty() { return "\n{title}: none\n" }

  amounts = ranges.count_amounts(found)
  var text = "\n{title}: {amounts.with_noun("amount")} in {found.size.with_noun("range")}\n"
  shown = if shows_all { copy found } else { ranges.worst_few(found, ranges_in_brief) }
  for range in shown {
    text += "  {show_range(range.first, range.last)}: {describe(range)}\n"
  }

  if shown.size < found.size {
    text += "  Not shown: {(found.size - shown.size).with_noun("range")}, no worse than these."
      + " Add --all to list every range.\n"
  }

  text
}

pub fn show_breakdown(parts: Breakdown) -> Text { show_equation(Equation.of(parts)) }

pub fn show_equation(kobo: Equation) -> Text {
  "fee {show_kobo(kobo.fee)} = tax {show_kobo(kobo.tax)} + costs {show_kobo(kobo.costs)}"
    + " + agent {show_kobo(kobo.agent)} + supervisor {show_kobo(kobo.supervisor)}"
    + " + margin {show_kobo(kobo.margin)}"
}

// All the ranges that have one problem.
pub data Warnings { problem: Problem, title: Text, ranges: [Range] }

// These are in the order in which they're printed.
pub fn warnings(found: Findings, tolerances: Tolerances) -> List<Warnings> {
  var all = List<Warnings>()
  for party in Party.all {
    title = "Losses for the {party.name}"
    all.push(Warnings { problem: :loss(party), title, ranges: found.losses(party) })
  }

  jumps = "Jumps of more than {show(tolerances.jump)} for one more naira"
  all.push(Warnings { problem: :jump, title: jumps, ranges: found.jumps })

  beyond = if tolerances.gain > 0 { ", by over {show(tolerances.gain)}" } else { "" }
  for splitter in Splitter.all {
    title = "{wording(splitter).title}{beyond}"
    all.push(Warnings { problem: :split(splitter), title, ranges: found.splits(splitter).ranges })
  }

  all
}

// Demonstrates a problem at one amount, where it comes to `size`.
pub fn example(
  prices: Schedule,
  found: Findings,
  problem: Problem,
  amount: Int,
  size: Money,
) -> Text {
  match problem {
    :loss(party) => loss_example(prices, party, amount, size)
    :jump => jump_example(prices, amount)
    :split(splitter) =>
      split_example(prices, splitter, amount, found.splits(splitter).parts.of(amount), size)
  }
}

fn loss_example(prices: Schedule, party: Party, amount: Int, loss: Money) -> Text {
  "at {show_amount(amount)} the {party.name} loses {show(loss)}\n"
    + "    {show_breakdown(prices.price(amount))}"
}

fn jump_example(prices: Schedule, amount: Int) -> Text {
  before = prices.price(amount - 1)
  after = prices.price(amount)
  "from {show_range(amount - 1, amount)} the fee {movement(before.fee, after.fee)}\n"
    + "    agent {movement(before.agent, after.agent)}, "
    + "supervisor {movement(before.supervisor, after.supervisor)}, "
    + "margin {movement(before.margin, after.margin)}"
}

fn movement(before: Money, after: Money) -> Text {
  if before == after { "stays at {show(after)}" } else { "goes {show(before)} → {show(after)}" }
}

fn split_example(
  prices: Schedule,
  splitter: Splitter,
  amount: Int,
  part: Int,
  gain: Money,
) -> Text {
  larger = max(part, amount - part)
  smaller = amount - larger
  words = wording(splitter)
  who = splitter.stakeholder
  first = prices.price(larger).stake_of(who) * words.sign
  second = prices.price(smaller).stake_of(who) * words.sign
  whole = prices.price(amount).stake_of(who) * words.sign

  "{show_amount(amount)} as {show_amount(larger)} + {show_amount(smaller)} "
    + "{words.gain} {show(gain)}\n"
    + "    {words.figures} {show(first)} + {show(second)} = {show(first + second)}, "
    + "against {show(whole)} for one withdrawal"
}

// `sign` turns a stake into the figure that's shown, since a fee is written without a minus.
data SplitWording { title: Text, gain: Text, figures: Text, sign: Int }

fn wording(splitter: Splitter) -> SplitWording {
  match splitter {
    :customer => SplitWording {
      title: "Splits that cost the customer less",
      gain: "saves",
      figures: "the fees are",
      sign: -1,
    }
    :agent => SplitWording {
      title: "Splits that earn the agent more",
      gain: "earns an extra",
      figures: "the agent keeps",
      sign: 1,
    }
  }
}
