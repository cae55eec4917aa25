// Reads a formula as staff write it, as in `10 + 1.5% of amount, round up to 5, min 50, cap 500`.
import ./formula { Base, Formula, Rounding, Step }
import ./mistakes { mistake }
import ./money { Price }

// `text` has single spaces between its words. `bases` are the figures that it may refer to.
pub fn read(text: Str, bases: [Base]) -> Formula {
  claim if succeeds { result.base is :amount or bases.has(result.base) }

  // So a charge is at least its min, whatever its cap.
  claim if succeeds and result.cap is some(cap) { result.minimum <= cap }

  var formula = Formula {}, given = Set<Text>()
  (terms, rest) = text.cut_text(", ")
  for term in terms.split('+') {
    part = read_term(edit formula, term.trim(), bases)
    if not given.add(part) { mistake("the {part} is given twice") }
  }

  if rest is some(clauses) {
    for clause in clauses.split_text(", ") {
      part = read_clause(edit formula, clause)
      if not given.add(part) { mistake("the {part} is given twice") }
    }
  }

  if formula.cap is some(cap) and cap < formula.minimum { mistake("the min is above the cap") }
  formula
}

// Returns the name of the part that it has set.
fn read_term(edit formula: Formula, term: Str, bases: [Base]) -> Text {
  if not term.has('%') {
    formula.flat = read_price(term)
    return "flat part"
  }

  (rate, phrase) = term.cut(' ')
  formula.rate = money.read_percent(rate)
    else mistake("\"{rate}\" isn't a percentage from 0% to 100%, with at most 4 decimal places")
  formula.base = bases.first_where(base => base.phrase == phrase) else {
    choices = bases.map(base => "\"{base.phrase}\"").join(" or ")
    mistake("here, {rate} has to be followed by {choices}")
  }

  "percentage"
}

// Returns the name of the part that it has set.
fn read_clause(edit formula: Formula, clause: Str) -> Text {
  match clause.words().list() {
    ["min", price] => {
      formula.minimum = read_price(price)
      "min"
    }
    ["cap", price] => {
      formula.cap = read_price(price)
      "cap"
    }
    ["round", "up", "to", step] => set_rounding(edit formula, :up, step)
    ["round", "down", "to", step] => set_rounding(edit formula, :down, step)
    ["round", "to", "nearest", step] => set_rounding(edit formula, :nearest, step)
    else => mistake(
      "\"{clause}\" isn't one of: min N, cap N, round up to N, round down to N, round to nearest N"
    )
  }
}

fn set_rounding(edit formula: Formula, rounding: Rounding, step: Str) -> Text {
  formula.rounding = rounding
  formula.step = Step.of(read_price(step)) else mistake("can't round to a multiple of 0")
  "rounding"
}

fn read_price(text: Str) -> Price {
  money.read_price(text)
    else mistake("\"{text}\" isn't a sum from 0 to 1,000,000,000 naira, such as 50 or 1,250.75")
}
