import cli
import io
import system
import ./audit
import ./comparison { Comparison }
import ./comparison_report
import ./meaning
import ./mistakes { Mistake, mistake }
import ./money { Amount, Price }
import ./problems { Tolerances }
import ./report
import ./schedule { Schedule }
import ./schedule_text
import ./totals
import ./withdrawals

// Audits the fees on cash withdrawals.
type Command =
  | check(schedule: cli.File, WarningOptions)  // examine every amount up to the schedule's limit
  | explain(schedule: cli.File, amount: Text)  // show where the fee on one amount goes
  // show what new prices make worse
  | compare(old: cli.File, new: cli.File, WarningOptions, TotalsOptions)

data WarningOptions {
  all: Bool,  // list every range, and not just the worst few
  // report a change of more than this for one more naira
  jump: PriceOption = PriceOption(problems.default_jump),
  gain: PriceOption = PriceOption(0),  // report a split that gains more than this
}

fn WarningOptions.tolerances(self) -> Tolerances {
  Tolerances { jump: @jump.price, gain: @gain.price }
}

data TotalsOptions {
  withdrawals: cli.File?,  // add up the real withdrawals in this file, one amount on each line
  average: Bool,           // show what their totals come to per withdrawal
} where not average or withdrawals is not none, "--average needs --withdrawals FILE"

// A sum on the command line, which is written as in a schedule.
data PriceOption { price: Price }

fn PriceOption.new(price: Price) -> PriceOption { PriceOption { price } }

PriceOption is Shown {
  fn text(self) -> Text { money.show(@price) }
}

PriceOption is FromText {
  misfit = "must be a sum from 0 to 1,000,000,000 naira, such as 50 or 1,250.75"
  fn read(text: Str) -> PriceOption? { PriceOption(try money.read_price(text)) }
}

Command is cli.Cli
WarningOptions is cli.Cli { jump as "--jump NAIRA", gain as "--gain NAIRA" }
TotalsOptions is cli.Cli { withdrawals as "--withdrawals FILE" }

data Outcome { output: Text, exit_code: u8 = 0 }

const exit_warned: u8 = 1
const exit_refused: u8 = 2
const exit_output_lost: u8 = 3

fn load(file: cli.File) -> Schedule {
  text = io.read_text(file.path()) catch e { mistake(e.unquoted().text()) }
  schedule_text.read(text) catch e { mistake("{file.text()}: {e.message}") }
}

fn check(prices: Schedule, options: WarningOptions) -> Outcome {
  // A schedule passes just when it has no loss, and no jump or split beyond what the options allow.
  spec allowed = Tolerances { jump: options.jump.price, gain: options.gain.price }
  claim result.exit_code == if meaning.is_sound(prices, allowed) { 0 } else { 1 }

  tolerances = options.tolerances()
  found = audit.examine(prices, tolerances)
  Outcome {
    output: report.examination(prices, found, tolerances, options.all),
    exit_code: if found.is_empty() { 0 } else { exit_warned },
  }
}

fn explain(prices: Schedule, text: Str) -> Outcome {
  if money.read_amount(text) is some(amount) and prices.minimum <= amount <= prices.limit {
    return Outcome { output: report.explanation(prices, amount) }
  }

  mistake("\"{text}\" isn't a whole amount from {money.show_range(prices.minimum, prices.limit)}")
}

// The old schedule is read first, so its mistake is the one that's reported.
fn load_both(old_file: cli.File, new_file: cli.File) -> Comparison {
  current = load(old_file)
  proposed = load(new_file)
  Comparison.of(current, proposed) else mistake(
    "the schedules share no amount: "
      + "{old_file.text()} covers {money.show_range(current.minimum, current.limit)}, and "
      + "{new_file.text()} covers {money.show_range(proposed.minimum, proposed.limit)}"
  )
}

// An average can only be asked for along with the amounts that it's of.
data Withdrawals { amounts: List<Amount>, shows_average: Bool }

fn load_withdrawals(options: TotalsOptions) -> Withdrawals? {
  file = try options.withdrawals
  contents = io.read(file.path()) catch e { mistake(e.unquoted().text()) }
  amounts = withdrawals.read(contents) catch e { mistake("{file.text()}: {e.message}") }
  Withdrawals { amounts, shows_average: options.average }
}

fn compare(prices: Comparison, options: WarningOptions, to_add_up: Withdrawals?) -> Outcome {
  // The verdict goes by the warnings alone, and so not by the withdrawals or who is worse off.
  spec allowed = Tolerances { jump: options.jump.price, gain: options.gain.price }
  claim result.exit_code == if prices.is_no_worse(allowed) { 0 } else { 1 }

  tolerances = options.tolerances()
  found = prices.new_or_worse(tolerances)
  var output = comparison_report.of_schedules(prices, found, tolerances, options.all)
  if to_add_up is some(listed) {
    added_up = totals.add_up(prices, listed.amounts)
    output += comparison_report.withdrawal_totals(added_up)
    if listed.shows_average { output += comparison_report.withdrawal_averages(added_up) }
  }

  Outcome { output, exit_code: if found.is_empty() { 0 } else { exit_warned } }
}

fn run(command: Command) -> Outcome fails Mistake {
  match command {
    :check(file, options) => check(load(file), options)
    :explain(file, amount) => explain(load(file), amount)
    :compare(old_file, new_file, options, totals_options) => {
      prices = load_both(old_file, new_file)
      compare(prices, options, load_withdrawals(totals_options))
    }
  }
}

// cli keeps just the last use of an option. A list would keep them all, but its line in the help
// would say that it can be repeated.
fn count_uses(option: Str) -> Int {
  var count = 0
  for argument in Env.args() {
    if argument == "--" { break }
    if argument.cut('=').0 == option { count += 1 }
  }

  count
}

fn read_command() -> Command {
  command = cli.read<Command>("fee-audit")
  if count_uses("--withdrawals") > 1 {
    fail cli.invalid(
      "fee-audit",
      "--withdrawals can be given only once, so join the files into one",
    )
  }

  command
}

fn main() -> u8 {
  command = read_command() catch e { return cli.report(e) }
  outcome = run(command) catch e {
    return io.report(exit_refused, "fee-audit: {system.unquoted_line(e.message)}")
  }

  io.with_stdout(add => add(outcome.output)) catch e {
    return io.report(exit_output_lost, "fee-audit: the output is incomplete: {e}")
  }

  outcome.exit_code
}
