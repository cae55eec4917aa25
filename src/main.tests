// Runs the real main on a simulated machine. This has the schedules and helpers that the tests in
// commands/ share, and then the tests of how a command line is read.
import server/scenarios { CommandResult, run_command }

pub const example: [u8] = embed "../examples/withdrawals.fees"

pub const flat_fee = "minimum: 100\nlimit: 1,000\nfee: 50\ncommission agent: 20\n"

pub const thousands = "minimum: 1,000\nlimit: 1,999\nfee: 100\ncommission agent: 30\n"

pub const two_included_taxes = """
  minimum: 100
  limit: 150
  fee: 100
  tax VAT: 7.5% included in fee
  tax state levy: 5% included in fee
  cost switch: 28.50
  commission agent: 60
  """

pub const nothing_new = """
  Losses for the company (new or worse): none

  Losses for the agent (new or worse): none

  Losses for the supervisor (new or worse): none

  Jumps of more than ₦5.00 for one more naira (new or worse): none

  Splits that cost the customer less (new or worse): none

  Splits that earn the agent more (new or worse): none
  """

// Runs the command on a machine that has just these files, each a name and its contents.
pub fn run_with(files: [(Str, [u8])], arguments: Str, check: fn(CommandResult)) {
  scenarios.run(main, autostart: false, files: files, () => check(run_command(arguments)))
}

// Runs the command on a machine whose file `prices` holds this schedule.
pub fn run_on(prices: [u8], arguments: Str, check: fn(CommandResult)) {
  run_with([("prices", prices)], arguments, check)
}

// Compares the schedules in old.fees and new.fees, on a machine whose file day.txt holds `day`.
pub fn run_compare_on(
  day: Str,
  current: Str,
  proposed: Str,
  options: Str,
  check: fn(CommandResult),
) {
  run_with(
    [("day.txt", day), ("old.fees", current), ("new.fees", proposed)],
    "compare old.fees new.fees {options}",
    check,
  )
}

pub fn run_compare(current: Str, proposed: Str, options: Str, check: fn(CommandResult)) {
  run_compare_on("", current, proposed, options, check)
}

pub fn refused(message: Str) -> CommandResult {
  CommandResult { exit_code: 2, stderr: "fee-audit: {message}\n" }
}

type Argument = file(is_joined: Bool) | all | jump(u8) | gain(u8)

test "any option but --withdrawals may be repeated, and its last value counts" with scenarios {
  options = "--withdrawals day.txt --jump 1 --jump 2 --gain 3 --gain 4 --average --average"
  run_compare_on("100", flat_fee, flat_fee, options, got => {
    expect got.stdout.contains("more than ₦2.00") and got.stdout.contains("by over ₦4.00")
  })
}

test "every file that's named is in the totals, unless the command is refused" (
  arguments: List<Argument>,
) with scenarios {
  words = arguments.map(argument => match argument {
    :file(is_joined) => if is_joined { "--withdrawals=day.txt" } else { "--withdrawals day.txt" }
    :all => "--all"
    :jump(naira) => "--jump {naira}"
    :gain(naira) => "--gain {naira}"
  })

  files = arguments.count(argument => argument is :file(_))
  run_compare_on("100", flat_fee, flat_fee, words.join(" "), got => {
    if files > 1 and got.exit_code == 2 {
      expect got.stdout == "" and got.stderr.contains("--withdrawals")
    } else {
      expect got.exit_code == 0
      expect got.stdout.contains("Totals for {files} withdrawal") == (files > 0)
    }
  })
}

test "a schedule whose name is --withdrawals isn't taken for the option" with scenarios {
  run_with([("--withdrawals", flat_fee)], "compare -- --withdrawals --withdrawals", got => {
    expect got.exit_code == 0
  })
}
