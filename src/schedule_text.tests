import sim

const sample = """
  # Every part of the format, with the charges out of order.
  minimum: 100
  limit: 50,000

  commission supervisor paid by agent: 10% of agent commission
  commission agent: 50% of net fee, round down to 1
  cost bank levy
    up to 9,999: 0
    from 10,000: 50  # The law sets this.
  fee:
    5,001 to 50,000 :  10 + 1% of amount, min 100, cap 400
    up to 5,000: 80
  tax VAT: 10% of fee
  """

test "a schedule is priced as it's written, whatever the order of its charges and bands" {
  parsed = read(each(sample, "\u{feff}" + sample.replace("\n", "\r\n").replace("  ", "\t")))
  expect parsed.minimum == 100 and parsed.limit == 50_000
  expect [5000, 5001, 20_000, 50_000].map(amount => parsed.price(amount).fee) == [80, 100, 210, 400]

  parts = parsed.price(20_000)
  expect [parts.tax, parts.costs, parts.agent, parts.supervisor, parts.margin]
    == [21, 50, 62.10, 6.90, 70]
}

fn complaint(text: Str) -> Text {
  _ = read(text) catch e { return e.message }
  "accepted"
}

fn complaint_with(original: Str, replacement: Str) -> Text {
  expect sample.contains(original)
  complaint(sample.replace(original, replacement))
}

test "overlapping or missing bands are refused, in the fee or in any charge" {
  expect complaint_with("5,001", "5,000") == "lines 11 and 12: two bands of fee both cover ₦5,000"
  expect complaint_with("5,001", "5,002") == "line 10: no band of fee covers ₦5,001"
  expect complaint_with("limit: 50,000", "limit: 60,000")
    == "line 10: no band of fee covers ₦50,001 to ₦60,000"
  expect complaint_with("up to 9,999: 0", "")
    == "line 7: no band of cost bank levy covers ₦100 to ₦9,999"
  expect complaint_with("fee:", "fee: 5") == "lines 10 and 12: two bands of fee both cover ₦1"
  expect complaint_with(": 10% of fee", "") == "line 13: no band of tax VAT covers ₦100 to ₦50,000"
}

test "a percentage can't be of a figure that depends on it" {
  expect complaint_with("1% of amount", "1% of fee")
    == `line 11: here, 1% has to be followed by "of amount"`
  expect complaint_with("10% of fee", "10% of fee after tax").starts_with("line 13: here, 10%")
  expect complaint_with("9,999: 0", "9,999: 1% of net fee").starts_with("line 8: here, 1%")
  expect complaint_with("of net fee", "of agent commission").starts_with("line 6: here, 50%")
}

test "a line that makes no sense is refused by its number" {
  expect complaint("limit: 5\nlimit: 6") == "line 2: the limit is given twice"
  expect complaint("limit:") == `line 1: expected an amount, as in "limit: 5,000"`
  expect complaint("limit: 0").starts_with(`line 1: "0" isn't a whole number of naira`)
  expect complaint("fees: 5").starts_with(`line 1: "fees" isn't one of: minimum, limit, fee`)
  expect complaint("from 1: 5") == `line 1: a band has to follow a heading, such as "fee"`
  expect complaint("fee\n9 to 1: 5") == "line 2: the band ends before it begins"
  expect complaint("fee\n1 to 9").starts_with("line 2: expected a colon and a charge")
  expect complaint("cost a: 1\ncost a paid by agent: 2") == "line 2: cost a is already on line 1"
  expect complaint("cost a paid by bank: 1") == `line 1: "bank" isn't company, agent or supervisor`
  expect complaint("tax paid by agent: 1") == "line 1: tax can't be paid by the agent"
  expect complaint("fee paid by company: 1") == "line 1: fee can't be paid by the company"
  expect complaint("commission agent paid by agent: 1")
    == "line 1: commission agent can't be paid by the agent"
}

test "a charge isn't counted twice because its name was typed in two ways" {
  name = each("Café levy", "CAFÉ LEVY", "cafe\u{301} levy", "café\u{a0}levy", `" café levy"`)
  expect complaint("cost café levy: 1\ncost {name}: 1").ends_with(" is already on line 1")
}

// What a name may have between its letters: spaces, punctuation and invisible characters.
const fillers: List<Char> = (
  " \t\u{a0}\u{2009}\u{3000}"
    + "-_.,;!?'`´/&*()[]‘’“”«»–—…"
    + "\u{0}\u{7f}\u{ad}\u{34f}\u{200b}\u{200d}\u{200e}\u{2060}\u{2800}\u{3164}\u{fe0f}\u{feff}"
).char_list()

// Each row has the ways to type one letter. No two rows are the same letter.
const letters: List<List<Text>> = [
  ["e", "E"],
  ["é", "É", "e\u{301}", "E\u{200b}\u{301}"],
  ["ẹ́", "Ẹ́", "é\u{323}", "e\u{323}\u{301}", "E\u{301}\u{323}"],
  ["ɗ", "Ɗ"],
  ["ß", "ẞ", "SS", "s-s"],
  ["1"],
  ["2"],
  ["₦"],
  ["+"],
]

// Types the letters that `name` numbers, in any of their ways, and with anything between them.
fn any_heading(name: [Int]) -> Text {
  var typed = ""
  for letter in name {
    typed += sim.one_of(letters[letter])
    for _ in 0..Sim.below(3) { typed.push_char(sim.one_of(fillers)) }
  }

  if Sim.below(2) == 0 { "tax \"{typed}\"" } else { "cost \"{typed}\" paid by agent" }
}

test "names clash just when they have the same letters, however they're typed" (size: u8) {
  name = List.filled_by(1 + size % 4, _ => Sim.below(letters.size))
  at = Sim.below(name.size)
  for letter in 0..letters.size {
    var other = copy name
    other[at] = letter
    verdict = complaint(
      "limit: 5\n{any_heading(name)}: 1\nfee: 1\ncommission agent: 0\n{any_heading(other)}: 2"
    )

    if other == name {
      expect verdict.starts_with("line 5: ") and verdict.ends_with(" is already on line 2")
    } else {
      expect verdict == "accepted"
    }
  }
}

fn complaint_about(one: Str, other: Str) -> Text {
  complaint("limit: 5\nfee: 1\ncommission agent: 0\n{one}: 1\n{other}: 2")
}

test "no one filler makes a name new" {
  (one, other) = each(("cost ab", "cost a_b"), ("tax ab", "cost _ab"), ("cost", "cost _"))
  for filler in fillers {
    expect complaint_about(one, other.replace("_", "{filler}")).ends_with(" is already on line 4")
  }
}

test "one tax and one cost may have no name" {
  expect complaint_about(each("tax", `tax ""`), each("cost", `cost " "`, "cost -")) == "accepted"
  expect complaint_about("tax", "tax") == "line 5: tax is already on line 4"
  expect complaint_about("tax -", "cost -") == "line 5: cost - is already on line 4"
}

test "a name isn't confused with a keyword" {
  title = each("cost fee", "cost tax", "cost agent", "tax commission agent")
  expect complaint_about("tax", "{title} paid by company") == "accepted"
  expect complaint_about("cost", "fee") == "line 5: fee is already on line 2"
  expect complaint_about("commission supervisor", "commission agent")
    == "line 5: commission agent is already on line 3"
}

test "only the company pays a tax, and nobody pays their own commission" {
  (title, payers) = each(
    ("tax VAT", "company"),
    ("cost switch", "company agent supervisor"),
    ("commission agent", "company supervisor"),
    ("commission supervisor", "company agent"),
  )

  payer = each(Party.all).name
  expect complaint("{title} paid by {payer}: 1").starts_with(
    if payers.contains(payer) { "there's no limit" } else { "line 1: {title} can't be paid by" }
  )
}

test "a payer that's miswritten isn't taken for part of a name, which would bill the company" {
  title = each(
    "cost cash Paid by agent",
    "cost cash (paid by agent)",
    "cost cash paid-by agent",
    "cost cash\u{a0}paid\u{a0}by\u{a0}agent",
    "cost cash paid by",
  )

  expect complaint("{title}: 1")
    == `line 1: write the payer just as in "cost cash handling paid by agent"`
}

test "a name that mentions the agent or the supervisor has to say who pays" {
  title = each("cost cash payed by agent", "cost cash (Supervisor)", "tax agents' levy")
  plain = "limit: 5\nfee: 1\ncommission agent: 0\n{title}"
  expect complaint("{plain}: 1")
    == `line 4: the name mentions an agent or a supervisor, so add "paid by" and who pays`
  expect complaint("{plain} paid by company: 1") == "accepted"
}

fn expect_paid_or_refused(words: Str, payer: Party) {
  parsed = read("limit: 5\nfee: 1\ncommission agent: 0\ncost cash{words}: 1") catch _ { return }
  expect parsed.charges.all(charge => charge.kind is not :cost or charge.payer == payer)
}

test "no slip of a key moves a cost to another payer" (payer: Party, key: Char) {
  words = " paid by {payer.name}"
  for at in 0..words.size {
    expect_paid_or_refused("{words[..at]}{words[at + 1..]}", payer)
    expect_paid_or_refused("{words[..at]}{key}{words[at + 1..]}", payer)
    expect_paid_or_refused("{words[..at]}{key}{words[at..]}", payer)
  }
}

type Wording = Text where not it.has(':')  // A colon would end the heading.

test "no other wording moves a cost to another payer" (payer: Party, lead: Wording) {
  name = each(payer.name, payer.name.upper_ascii())
  tail = each("", ")", "s", " pays")
  expect_paid_or_refused("{lead}{name}{tail}", payer)
}

expect complaint("limit: 5\nfee: 1\ncommission agent: 0\ncost prepaid by card: 1") == "accepted"

// With its bands below it, a heading that has lost its end still makes sense.
test "nothing in a name in quotes moves a cost to another payer" (before: Wording, after: Wording) {
  (open, close) = each((`"`, `"`), ("“", "”"), ("”", "”"), ("„", "“"))
  for code in 0..128 {
    name = "{before}{Char(u8(code))}{after}"

    // Any of these would end the name.
    if name.chars.any(key => key is '"' | '“' | '”' | '„' | '\n') { continue }
    expect_paid_or_refused(" {open}{name}{close} paid by agent\nfrom 1", :agent)
  }
}

test "a number in a name needs quotes, whatever sign is before it" (number: Amount) {
  top = "limit: 5\nfee: 1\ncommission agent: 0\ncost POS{each("", " ")}"
  for code in 0..128 {
    expect complaint("{top}{Char(u8(code))}{number} paid by agent\nfrom 1: 1").starts_with("line ")
  }
}

// All that a schedule's figures can set, or none if it's refused.
fn terms_of(text: Str) -> (Int, Int, Tariff, List<Tariff>)? {
  parsed = read(text) catch _ { return none }
  (parsed.minimum, parsed.limit, parsed.fee, parsed.charges.map(charge => charge.tariff))
}

test "no figure is ignored, wherever it's written" (one: Amount, other: Amount) {
  phrase = each(
    "N",
    "from N",
    "up to N",
    "1 to N",
    "above ₦N",
    "(N+)",
    "over Nk",
    ">=N",
    "cap N",
    ", cap N",
    "+ N",
    "N%",
    `"A" from N "B"`,
    `"from N`,
  )

  plain = "limit: 9\nfee: 5\ntax: 1\ncost bank levy paid by agent\nfrom 1: 2\ncommission agent: 3"
  for at in 0..=plain.size {
    marked = "{plain[..at]} {phrase} {plain[at..]}"
    terms = terms_of(marked.replace("N", one.with_commas())) else continue
    expect one == other or terms_of(marked.replace("N", other.with_commas())) != terms
  }
}

test "no line below the fee or a charge changes which amounts are examined" (amount: Amount) {
  (top, examined) = each(("", none), ("limit: 9", (1, 9)), ("minimum: 2\nlimit: 9", (2, 9)))
  label = each("minimum", "limit", "min", "cap", "from 1", "tax")
  indent = each("", "  ", "\n# Amounts\n")
  lines = ["cost switch", "  from 1: 2", "fee", "  from 1: 5", "commission agent: 3"]
  for at in 1..=lines.size {
    above = lines[..at].join("\n")
    below = lines[at..].join("\n")
    parsed = read("{top}\n{above}\n{indent}{label}: {amount}\n{below}") catch _ { continue }
    expect (parsed.minimum, parsed.limit) == examined
  }
}

test "a name in quotes may have digits" {
  parsed = read(sample + "\ncost \"9mobile SMS\" paid by agent: 4")
  expect parsed.charges.any(charge => charge.title == "cost 9mobile SMS" and charge.payer is :agent)
}

test "a comment can't hide a charge that an editor shows on the next line" {
  expect complaint("limit: 5\nfee: 1\ncommission agent: 0\n# The levy\rcost levy: 50\n")
    == "line 4: this holds an unusual line break: save the file with LF or CR LF line endings"
}

test "a stray CR that has nothing after it does no harm" {
  expect complaint(sample.replace("\n", "\r\r\n") + "\r") == "accepted"
}

test "no line is lost, whatever ends the one before it" {
  lines = ["limit: 9", "minimum: 2", "fee: 5", "tax", "from 1: 1", "cost: 2", "commission agent: 3"]
  comment = each("", " # Why")

  // These are all the line breaks that Unicode has.
  ending = each("\n", "\r\n", "\r", "\u{b}", "\u{c}", "\u{85}", "\u{2028}", "\u{2029}")
  at = each(1..lines.size)
  terms = terms_of(lines[..at].join("\n") + comment + ending + lines[at..].join("\n"))
  expect terms == terms_of(lines.join("\n")) or (terms is none and not ending.has('\n'))
}

test "a schedule needs a limit, a fee and the agent's commission" {
  expect complaint("").starts_with("there's no limit")
  expect complaint("limit: 5\nminimum: 6") == "the minimum is above the limit"
  expect complaint("limit: 5\ncommission agent: 0") == `there's no "fee"`
  expect complaint("limit: 5\nfee: 1").starts_with(`there's no "commission agent"`)
  expect complaint("limit: 5\nfee: 1\ncommission agent: 0\ncost to bank: 1") == "accepted"
}

test "a damaged schedule is refused, or else can be priced" (position: u16, new_byte: u8?) {
  var input = copy sample.bytes
  index = Int(position) % input.size
  if new_byte is some(byte) { input[index] = byte } else { input.truncate(index) }
  parsed = read(input.utf8_lossy()) catch _ { return }
  expect parsed.price(parsed.minimum).fee >= 0 and parsed.price(parsed.limit).fee >= 0
}
