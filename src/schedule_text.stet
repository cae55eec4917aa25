// Reads a schedule file, whose format README.md describes.
import ./formula { Base }
import ./formula_text
import ./line_text { read_amount }
import ./mistakes { Mistake, mistake }
import ./money { Amount, show_amount }
import ./names { Name }
import ./schedule { Charge, Kind, Party, Schedule }
import ./tariff { Band, Tariff }

// `kind` is none for the fee itself. Only a tax or a cost can have a name.
type Heading { kind: Kind?, name: Name = names.absent(), payer: Party = :company }
  claim if @kind is some(kind) { schedule.may_pay(kind, @payer) }

type Section { heading: Heading, line: Int, bands: List<Band> = [] }
  claim every band in @bands { @heading.allows(band.formula.base) }

type Draft { minimum: Amount? = none, limit: Amount? = none, sections: List<Section> = [] }
  // Nothing that's read after the fee or a charge changes which amounts are examined.
  claim every method {
    if not (old @sections).is_empty() {
      not @sections.is_empty() and @minimum == old @minimum and @limit == old @limit
    }
  }

fn Heading.allows(self, base: Base) -> Bool {
  if @kind is some(kind) { schedule.can_use(kind, base) } else { base is :amount }
}

// The heading as reports and messages show it, without its payer.
fn Heading.title(self) -> Text {
  match @kind {
    none => "fee"
    some(:tax) => @name.after("tax")
    some(:cost) => @name.after("cost")
    some(:agent_commission) => "commission agent"
    some(:supervisor_commission) => "commission supervisor"
  }
}

// Fails with the first mistake.
pub fn read(text: Str) -> Schedule fails Mistake {
  var draft = Draft {}
  for index, line in text.lines() {
    draft.add_line(line, index + 1) catch e { mistake("line {index + 1}: {e.message}") }
  }

  draft.finish()
}

fn Draft.add_line(edit self, text: Str, line: Int) {
  content = line_text.read(text)
  if content.is_empty() { return }
  (label, after) = content.cut(':')
  value = (after else "").trim()
  match label.words().list() {
    [name] if name is "minimum" | "limit" and not @sections.is_empty() => mistake(
      "the {name} has to come before the fee and every charge, so move it to the top. "
        + `A charge's own bounds are written "min" and "cap"`
    )
    ["minimum"] => set_once(edit @minimum, "minimum", value)
    ["limit"] => set_once(edit @limit, "limit", value)
    ["up", "to", last] => @add_band(1, read_amount(last), value, line)
    ["from", first] => @add_band(read_amount(first), money.max_naira, value, line)
    [first, "to", last] if first != "tax" and first != "cost" => {
      @add_band(read_amount(first), read_amount(last), value, line)
    }
    else => {
      @add_section(read_heading(label.trim()), line)
      if not value.is_empty() { @add_band(1, money.max_naira, value, line) }
    }
  }
}

fn set_once(edit setting: Amount?, name: Str, value: Str) {
  if setting is not none { mistake("the {name} is given twice") }
  if value.is_empty() { mistake("expected an amount, as in \"{name}: 5,000\"") }
  setting = read_amount(value)
}

fn read_heading(label: Str) -> Heading {
  (written, paid_by) = label.cut_text(" paid by ")
  heading = match written.cut(' ') {
    ("fee", none) => Heading { kind: none }
    ("tax", name) => Heading { kind: :tax, name: names.read(name) }
    ("cost", name) => Heading { kind: :cost, name: names.read(name) }
    ("commission", some("agent")) => Heading { kind: :agent_commission }
    ("commission", some("supervisor")) => Heading { kind: :supervisor_commission }
    else => mistake(
      "\"{label}\" isn't one of: minimum, limit, fee, tax NAME, cost NAME, commission agent, "
        + "commission supervisor, up to N, N to N, from N"
    )
  }

  if paid_by is some(party) { return heading.with_payer(party) }
  if heading.name.needs_payer() {
    mistake(`the name mentions an agent or a supervisor, so add "paid by" and who pays`)
  }

  heading
}

fn Heading.with_payer(self, party: Str) -> Heading {
  payer = Party.from_name(party) else mistake("\"{party}\" isn't company, agent or supervisor")
  if @kind is some(kind) and schedule.may_pay(kind, payer) { return Heading { ..self, payer } }
  mistake("{@title()} can't be paid by the {party}")
}

fn Draft.add_section(edit self, heading: Heading, line: Int) {
  if @sections.first_where(section => heading.repeats(section.heading)) is some(earlier) {
    mistake("{heading.title()} is already on line {earlier.line}")
  }

  @sections.push(Section { heading, line })
}

fn Heading.repeats(self, other: Heading) -> Bool {
  names.clash(@name, @kind, other.name, other.kind)
}

fn Draft.add_band(edit self, first: Amount, last: Amount, text: Str, line: Int) {
  edit section = @sections.last() else mistake("a band has to follow a heading, such as \"fee\"")
  if first > last { mistake("the band ends before it begins") }
  if text.is_empty() {
    mistake("expected a colon and a charge, as in \"up to 5,000: 100\"")
  }

  bases = Base.all.filter(base => section.heading.allows(base))
  section.bands.push(Band { first, last, formula: formula_text.read(text, bases), line })
}

fn Draft.finish(self) -> Schedule {
  claim if succeeds {
    result.minimum == (@minimum else 1) and result.limit == @limit
  }

  limit = @limit else mistake("there's no limit: add a line such as \"limit: 100,000\"")
  minimum = @minimum else 1
  if minimum > limit { mistake("the minimum is above the limit") }

  var fee: Tariff? = none, charges = List<Charge>()
  for section in @sections {
    heading = section.heading
    checked = section.tariff(minimum, limit)
    match heading.kind {
      none => fee = checked
      some(kind) =>
        charges.push(Charge { kind, title: heading.title(), payer: heading.payer, tariff: checked })
    }
  }

  if not charges.any(charge => charge.kind is :agent_commission) {
    mistake("there's no \"commission agent\": if agents aren't paid, add \"commission agent: 0\"")
  }

  Schedule(minimum, limit, fee else mistake("there's no \"fee\""), charges)
}

fn Section.tariff(self, minimum: Amount, limit: Amount) -> Tariff {
  title = @heading.title()
  Tariff(@bands, minimum, limit) catch flaw {
    mistake(match flaw {
      :overlap(amount, one, other) => "lines {min(one, other)} and {max(one, other)}: "
        + "two bands of {title} both cover {show_amount(amount)}"
      :gap(first, last) => "line {@line}: no band of {title} covers {money.show_range(first, last)}"
    })
  }
}
