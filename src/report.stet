// All that the command prints on standard output.
import unicode
import ./money { show, show_amount }
import ./schedule { Breakdown, Schedule }

fn equation(parts: Breakdown) -> Text {
  "fee {show(parts.fee)} = tax {show(parts.tax)} + costs {show(parts.costs)}"
    + " + agent {show(parts.agent)} + supervisor {show(parts.supervisor)}"
    + " + margin {show(parts.margin)}"
}

// Lists each charge on one withdrawal, and then what everyone is left with.
pub fn explanation(prices: Schedule, amount: Int) -> Text {
  var rows = List<List<Text>>()
  parts = prices.itemize(amount, (charge, sum) => {
    rows.push(["  {charge.title}", show(sum), "paid by the {charge.payer.name}"])
  })

  rows.insert(0, ["  fee", show(parts.fee), "paid by the customer"])
  "Withdrawing {show_amount(amount)}\n"
    + unicode.format_table(rows, [:left, :right])
    + "  {equation(parts)}\n"
}
