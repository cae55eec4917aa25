// All that's refused with exit code 2: command lines, then schedules, then withdrawals.
import server/scenarios
import ../main {
  example, flat_fee, refused, run_compare, run_compare_on, run_on, run_with, thousands,
}

const hash_in_quotes = `a "#" can't follow a quote that isn't closed: `
  + "leave it out of the name, or close the quote before the comment"

const hash_before_digit = `a "#" can't come just before a digit: write ₦ for naira, `
  + "leave it out of a name, or put a space after it to begin a comment"

test "check takes no withdrawals" with scenarios {
  run_on(flat_fee, "check prices --withdrawals prices", got => {
    expect got.exit_code == 2 and got.stdout == ""
  })
}

test "check and explain take no --average" with scenarios {
  run_on(flat_fee, "{each("check prices", "explain prices 100")} --average", got => {
    expect got.exit_code == 2 and got.stdout == "" and got.stderr.contains("--average")
  })
}

test "--average without --withdrawals is refused before any file is read" with scenarios {
  run_on(flat_fee, "compare {each("missing.fees absent.fees", "prices prices")} --average", got => {
    expect got == refused("--average needs --withdrawals FILE (see --help)")
  })
}

test "a second --withdrawals is refused before any file is read" with scenarios {
  schedules = each("prices prices", "missing.fees absent.fees")
  run_with(
    [("prices", thousands), ("monday.txt", "1,000\n1,200\n"), ("tuesday.txt", "1,500\n")],
    "compare {schedules} --withdrawals monday.txt --withdrawals tuesday.txt",
    got => {
      expect got
        == refused("--withdrawals can be given only once, so join the files into one (see --help)")
    },
  )
}

test "explain refuses an amount that the schedule doesn't price" with scenarios {
  amount = each("99", "100001", "500.50", "lots")
  run_on(example, "explain prices {amount}", got => {
    expect got == refused("\"{amount}\" isn't a whole amount from ₦100 to ₦100,000")
  })
}

test "a missing file is refused" with scenarios {
  run_on(example, "explain other 100", got => {
    expect got == refused("other: no such file or folder")
  })
}

test "overlapping or missing bands stop the audit" with scenarios {
  (first, message) = each(
    (50, "prices: lines 3 and 4: two bands of fee both cover ₦50"),
    (52, "prices: line 2: no band of fee covers ₦51"),
  )

  prices = "limit: 99\nfee\nup to 50: 1\nfrom {first}: 2\ncommission agent: 0"
  run_on(prices, "check prices", got => { expect got == refused(message) })
}

test "a charge's bands that overlap are refused, even if they're out of order" with scenarios {
  prices = """
    limit: 20,000
    fee: 100
    cost levy
      from 10,000: 50
      up to 10,000: 0
    commission agent: 30
    """
  run_on(prices, "check prices", got => {
    expect got == refused("prices: lines 4 and 5: two bands of cost levy both cover ₦10,000")
  })
}

test "bands that are written beside a charge's name don't get past the audit" with scenarios {
  levy = each("cost levy from 50: 2", "cost levy up to 50: 1\ncost levy from 50: 2")
  run_on("limit: 99\nfee: 9\ncommission agent: 0\n{levy}", "check prices", got => {
    expect got == refused(
      "prices: line 4: bands and figures go after the colon or on the lines below. "
        + `If a name has a digit, put it in quotes, as in cost "3G data"`
    )
  })
}

test "a minimum or a limit below the fee or a charge is refused" with scenarios {
  (prices, line, name) = each(
    (
      "limit: 5,000\nfee: 2% of amount\ncost switch: 0.5% of amount\n  minimum: 20\n"
        + "commission agent: 50% of fee\n",
      4,
      "minimum",
    ),
    (
      "fee\n  up to 5,000: 100\n  from 5,001: 2% of amount\n  limit: 2,500\n"
        + "cost switch: 1.5% of amount\ncommission agent: 50% of fee\n",
      4,
      "limit",
    ),
    ("limit: 5,000\nfee: 100\ncommission agent: 50\n\nminimum: 100\n", 5, "minimum"),
    ("limit: 5,000\nfee: 2% of amount\n  limit: 50\ncommission agent: 0\n", 3, "limit"),
    ("limit: 5,000\ncost switch\n  minimum: 0.50\n", 3, "minimum"),
  )

  run_on(prices, each("check prices", "explain prices 100"), got => {
    expect got == refused(
      "prices: line {line}: the {name} has to come before the fee and every charge, "
        + `so move it to the top. A charge's own bounds are written "min" and "cap"`
    )
  })
}

test "a # in a name doesn't hide who pays" with scenarios {
  (name, message) = each(
    (`"POS #2"`, hash_in_quotes),
    (`"POS #B"`, hash_in_quotes),
    ("“POS #B”", hash_in_quotes),
    ("POS #2", hash_before_digit),
  )

  prices = "{thousands}cost {name} paid by agent\n  up to 1,500: 50\n  from 1,501: 50\n"
  run_on(prices, "check prices", got => { expect got == refused("prices: line 5: {message}") })
}

test "one charge isn't taken twice under two forms of its name" with scenarios {
  (charges, line, title) = each(
    ("tax stamp duty: 50\ncost stamp duty: 50\n", 6, "cost stamp duty"),
    ("cost cash back: 50\ncost switch: 5\ncost Cashback paid by agent: 50\n", 7, "cost Cashback"),
    ("cost switch: 40\ncost “switch”: 40\n", 6, "cost “switch”"),
    ("cost switch: 40\ncost “switch”\u{200b}: 40\n", 6, "cost “switch”\u{200b}"),
  )

  run_on(thousands + charges, each("check prices", "explain prices 1,000"), got => {
    expect got == refused("prices: line {line}: {title} is already on line 5")
  })
}

test "compare refuses what check would, in the old schedule first" with scenarios {
  gap = "limit: 5,000\nfee\n  up to 2,000: 50\n  from 2,002: 80\ncommission agent: 20\n"
  (current, proposed, file) =
    each((gap, flat_fee, "old.fees"), (flat_fee, gap, "new.fees"), (gap, "nonsense", "old.fees"))

  run_compare(current, proposed, "", got => {
    expect got == refused("{file}: line 2: no band of fee covers ₦2,001")
  })
}

test "schedules that share no amount are refused" with scenarios {
  run_compare(flat_fee, "minimum: 1,001\nlimit: 2,000\nfee: 5\ncommission agent: 0", "", got => {
    expect got == refused(
      "the schedules share no amount: old.fees covers ₦100 to ₦1,000, and "
        + "new.fees covers ₦1,001 to ₦2,000"
    )
  })
}

test "the schedules are refused before the withdrawals are" with scenarios {
  (proposed, message) = each(
    ("", "new.fees: there's no limit"),
    ("limit: 99\nfee: 5\ncommission agent: 0", "the schedules share no amount"),
  )

  run_compare_on("abc", flat_fee, proposed, "--withdrawals {each("day.txt", "night.txt")}", got => {
    expect got.exit_code == 2 and got.stdout == "" and got.stderr.contains(message)
  })
}

test "schedules that share no amount are refused before a missing file is" with scenarios {
  current = "limit: 1,000\nfee: 50\ncommission agent: 20\n"
  proposed = "minimum: 1,001\nlimit: 2,000\nfee: 50\ncommission agent: 20\n"
  run_compare(current, proposed, "--withdrawals missing.txt", got => {
    expect got == refused(
      "the schedules share no amount: old.fees covers ₦1 to ₦1,000, and "
        + "new.fees covers ₦1,001 to ₦2,000"
    )
  })
}

test "withdrawals that are missing or have a bad line are refused" with scenarios {
  (file, message) = each(
    ("day.txt", `line 4: "250.50" isn't a whole number of naira from 1 to 1,000,000,000`),
    ("night.txt", "no such file or folder"),
  )

  run_compare_on(
    "# Monday\n500\n\n250.50\nabc\n",
    flat_fee,
    flat_fee,
    "--withdrawals {file}",
    got => { expect got == refused("{file}: {message}") },
  )
}

test "a # that's typed for ₦ doesn't hide a withdrawal" with scenarios {
  run_compare_on("1,000\n#1,500\n", thousands, thousands, "--withdrawals day.txt", got => {
    expect got == refused("day.txt: line 2: {hash_before_digit}")
  })
}
