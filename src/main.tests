// These tests run the real main on a simulated machine.
import server/scenarios { CommandResult, run_command }

const example: [u8] = embed "../examples/withdrawals.fees"

// Runs the command on a machine whose file `prices` holds this schedule.
fn run_on(prices: [u8], arguments: Str, check: fn(CommandResult)) {
  scenarios.run(main, autostart: false, () => {
    scenarios.write_file("prices", prices)
    check(run_command(arguments))
  })
}

fn refused(message: Str) -> CommandResult {
  CommandResult { exit_code: 2, stderr: "fee-audit: {message}\n" }
}

test "explain lists every charge" with scenarios {
  stdout = """
    Withdrawing ₦10,000
      fee                    ₦150.00  paid by the customer
      tax VAT                 ₦10.47  paid by the company
      cost switch             ₦50.00  paid by the company
      cost transfer levy      ₦50.00  paid by the company
      cost cash handling      ₦20.00  paid by the agent
      commission agent        ₦30.00  paid by the company
      commission supervisor   ₦15.00  paid by the company
      fee ₦150.00 = tax ₦10.47 + costs ₦120.00 + agent ₦10.00 + supervisor ₦15.00 + margin -₦5.47

    """
  run_on(example, "explain prices 10,000", got => { expect got == CommandResult { stdout } })
}

test "explain refuses an amount that the schedule doesn't price" with scenarios {
  amount = each("99", "100001", "500.50", "lots")
  run_on(example, "explain prices {amount}", got => {
    expect got == refused("\"{amount}\" isn't a whole amount from ₦100 to ₦100,000")
  })
}

test "a missing file is refused" with scenarios {
  run_on(example, "explain other 100", got => {
    expect got == refused("other: no such file or folder")
  })
}
