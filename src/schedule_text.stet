// Reads a schedule file, whose format README.md describes.
import unicode
import ./formula { Base }
import ./formula_text
import ./line_text { read_amount }
import ./mistakes { Mistake, mistake }
import ./money { Amount, show_amount }
import ./schedule { Charge, Kind, Party, Schedule }
import ./tariff { Band, Tariff }

// `kind` is none for the fee itself.
type Heading { kind: Kind?, title: Text, payer: Party = :company }
  claim if @kind is some(kind) { schedule.may_pay(kind, @payer) }

// `key` is the same for all the ways to type the heading's name.
type Section { heading: Heading, key: Text, line: Int, bands: List<Band> = [] }
  claim every band in @bands { @heading.allows(band.formula.base) }

type Draft { minimum: Amount? = none, limit: Amount? = none, sections: List<Section> = [] }
  // Nothing that's read after the fee or a charge changes which amounts are examined.
  claim every method {
    if not (old @sections).is_empty() {
      not @sections.is_empty() and @minimum == old @minimum and @limit == old @limit
    }
  }

fn Heading.allows(self, base: Base) -> Bool {
  if @kind is some(kind) { schedule.can_use(kind, base) } else { base is :amount }
}

// Only a tax or a cost can have a name, which follows its keyword.
fn Heading.name(self) -> Str {
  if @kind is some(:tax | :cost) { unicode.trim(@title.cut(' ').1 else "") } else { "" }
}

// Names that differ only in case, fillers or how an accent was typed have the same key.
fn key_of(name: Str) -> Text {
  var kept = ""
  for character in name.chars {
    if not is_filler(character) { kept.push_char(character) }
  }

  unicode.name_key(kept)
}

// Whether this is a space, punctuation or invisible.
fn is_filler(character: Char) -> Bool {
  category = unicode.category(character)
  character.is_space()
    or category.label.starts_with("P")
    or category is :control | :format
    or unicode.is_default_ignorable(character)
    // Unicode counts these as symbols, but two are typed as quotes, and the last is blank.
    or character is '`' | '´' | '\u{2800}'
}

// Taxes and costs share their names, but there may be one heading of each kind that has none.
fn Section.repeats(self, other: Section) -> Bool {
  @key == other.key
    and (@heading.kind == other.heading.kind
      or not (@heading.name().is_empty() or other.heading.name().is_empty()))
}

// Fails with the first mistake.
pub fn read(text: Str) -> Schedule fails Mistake {
  var draft = Draft {}
  for index, line in text.lines() {
    draft.add_line(line, index + 1) catch e { mistake("line {index + 1}: {e.message}") }
  }

  draft.finish()
}

fn Draft.add_line(edit self, text: Str, line: Int) {
  content = line_text.read(text)
  if content.is_empty() { return }
  (label, after) = content.cut(':')
  value = (after else "").trim()
  match label.words().list() {
    [name] if name is "minimum" | "limit" and not @sections.is_empty() => mistake(
      "the {name} has to come before the fee and every charge, so move it to the top. "
        + `A charge's own bounds are written "min" and "cap"`
    )
    ["minimum"] => set_once(edit @minimum, "minimum", value)
    ["limit"] => set_once(edit @limit, "limit", value)
    ["up", "to", last] => @add_band(1, read_amount(last), value, line)
    ["from", first] => @add_band(read_amount(first), money.max_naira, value, line)
    [first, "to", last] if first != "tax" and first != "cost" => {
      @add_band(read_amount(first), read_amount(last), value, line)
    }
    else => {
      @add_section(read_heading(label.trim()), line)
      if not value.is_empty() { @add_band(1, money.max_naira, value, line) }
    }
  }
}

fn set_once(edit setting: Amount?, name: Str, value: Str) {
  if setting is not none { mistake("the {name} is given twice") }
  if value.is_empty() { mistake("expected an amount, as in \"{name}: 5,000\"") }
  setting = read_amount(value)
}

fn read_heading(label: Str) -> Heading {
  (written, paid_by) = label.cut_text(" paid by ")
  kind: Kind? = match written.words().list() {
    ["fee"] => none
    ["tax", ..] => :tax
    ["cost", ..] => :cost
    ["commission", "agent"] => :agent_commission
    ["commission", "supervisor"] => :supervisor_commission
    else => mistake(
      "\"{label}\" isn't one of: minimum, limit, fee, tax NAME, cost NAME, commission agent, "
        + "commission supervisor, up to N, N to N, from N"
    )
  }

  title = read_title(written)
  if mentions_payer(title) {
    mistake(`write the payer just as in "cost cash handling paid by agent"`)
  }

  // However a payer is worded, the company isn't assumed to pay where another party is named.
  if paid_by is none and kind is some(:tax | :cost) and mentions_other_party(title) {
    mistake(`the name mentions an agent or a supervisor, so add "paid by" and who pays`)
  }

  name = paid_by else return Heading { kind, title }
  payer = Party.from_name(name) else mistake("\"{name}\" isn't company, agent or supervisor")
  if kind is some(known) and schedule.may_pay(known, payer) {
    return Heading { kind, title, payer }
  }

  mistake("{title} can't be paid by the {name}")
}

// A band or a cap would be ignored if it passed for part of a name, so digits need quotes there.
fn read_title(written: Str) -> Text {
  if written.split('"').list() is [keyword, name, ""] and keyword is "tax " | "cost " {
    return keyword + name
  }

  if written.bytes.any(byte => byte.is_digit()) {
    mistake(
      "bands and figures go after the colon or on the lines below. "
        + `If a name has a digit, put it in quotes, as in cost "3G data"`
    )
  }

  written
}

// A miswritten "paid by" would pass for part of a name, even if what follows it is no known party.
fn mentions_payer(title: Str) -> Bool {
  letters = title.lower_ascii().bytes.map(byte => if byte.is_letter() { byte } else { ' ' })
  words = letters.words().list()
  any at in 1..words.size { words[at - 1] == "paid" and words[at] == "by" }
}

fn mentions_other_party(title: Str) -> Bool {
  Party.all.any(party => party is not :company and title.lower_ascii().contains(party.name))
}

fn Draft.add_section(edit self, heading: Heading, line: Int) {
  section = Section { heading, key: key_of(heading.name()), line }
  if @sections.first_where(other => section.repeats(other)) is some(earlier) {
    mistake("{heading.title} is already on line {earlier.line}")
  }

  @sections.push(section)
}

fn Draft.add_band(edit self, first: Amount, last: Amount, text: Str, line: Int) {
  edit section = @sections.last() else mistake("a band has to follow a heading, such as \"fee\"")
  if first > last { mistake("the band ends before it begins") }
  if text.is_empty() {
    mistake("expected a colon and a charge, as in \"up to 5,000: 100\"")
  }

  bases = Base.all.filter(base => section.heading.allows(base))
  section.bands.push(Band { first, last, formula: formula_text.read(text, bases), line })
}

fn Draft.finish(self) -> Schedule {
  claim if succeeds {
    result.minimum == (@minimum else 1) and result.limit == @limit
  }

  limit = @limit else mistake("there's no limit: add a line such as \"limit: 100,000\"")
  minimum = @minimum else 1
  if minimum > limit { mistake("the minimum is above the limit") }

  var fee: Tariff? = none, charges = List<Charge>()
  for section in @sections {
    Heading { kind, title, payer } = section.heading
    checked = section.tariff(minimum, limit)
    match kind {
      none => fee = checked
      some(known) => charges.push(Charge { kind: known, title, payer, tariff: checked })
    }
  }

  if not charges.any(charge => charge.kind is :agent_commission) {
    mistake("there's no \"commission agent\": if agents aren't paid, add \"commission agent: 0\"")
  }

  Schedule(minimum, limit, fee else mistake("there's no \"fee\""), charges)
}

fn Section.tariff(self, minimum: Amount, limit: Amount) -> Tariff {
  title = @heading.title
  Tariff(@bands, minimum, limit) catch flaw {
    mistake(match flaw {
      :overlap(amount, one, other) => "lines {min(one, other)} and {max(one, other)}: "
        + "two bands of {title} both cover {show_amount(amount)}"
      :gap(first, last) => "line {@line}: no band of {title} covers {money.show_range(first, last)}"
    })
  }
}
