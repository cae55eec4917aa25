// The rules for the name of a tax or a cost.
import unicode
import ./mistakes { mistake }
import ./schedule { Kind, Party }

// `text` is as it was typed, less its quotes. `key` is the same for all the ways to type it.
pub type Name { text: Text?, key: Text }

// This is for a heading that's just a keyword.
pub fn absent() -> Name { Name { text: none, key: "" } }

// `written` is what follows the keyword, if anything does.
pub fn read(written: Str?) -> Name {
  text = unquoted(written else return absent())
  if has_paid_by(text) {
    mistake(`write the payer just as in "cost cash handling paid by agent"`)
  }

  Name { text, key: key_of(text) }
}

// A band or a cap would be ignored if it passed for part of a name, so digits need quotes there.
fn unquoted(written: Str) -> Text {
  if written.split('"').list() is ["", text, ""] { return text }
  if written.bytes.any(byte => byte.is_digit()) {
    mistake(
      "bands and figures go after the colon or on the lines below. "
        + `If a name has a digit, put it in quotes, as in cost "3G data"`
    )
  }

  written
}

// A miswritten "paid by" would pass for part of a name, even if what follows it is no known party.
fn has_paid_by(text: Str) -> Bool {
  letters = text.lower_ascii().bytes.map(byte => if byte.is_letter() { byte } else { ' ' })
  words = letters.words().list()
  any at in 1..words.size { words[at - 1] == "paid" and words[at] == "by" }
}

// However a payer is worded, the company isn't assumed to pay where another party is named.
pub fn Name.needs_payer(self) -> Bool {
  text = @text else return false
  Party.all.any(party => party is not :company and text.lower_ascii().contains(party.name))
}

// Taxes and costs share their names, but there may be one heading of each kind that has none.
pub fn clash(one: Name, one_kind: Kind?, other: Name, other_kind: Kind?) -> Bool {
  one.key == other.key and (one_kind == other_kind or not (one.is_blank() or other.is_blank()))
}

fn Name.is_blank(self) -> Bool { unicode.trim(@text else "").is_empty() }

// Names that differ only in case, fillers or how an accent was typed have the same key.
fn key_of(name: Str) -> Text {
  var kept = ""
  for character in name.chars {
    if not is_filler(character) { kept.push_char(character) }
  }

  unicode.name_key(kept)
}

// Whether this is a space, punctuation or invisible.
fn is_filler(character: Char) -> Bool {
  category = unicode.category(character)
  character.is_space()
    or category.label.starts_with("P")
    or category is :control | :format
    or unicode.is_default_ignorable(character)
    // Unicode counts these as symbols, but two are typed as quotes, and the last is blank.
    or character is '`' | '´' | '\u{2800}'
}

// Gives a title such as "cost switch".
pub fn Name.after(self, keyword: Str) -> Text {
  if @text is some(text) { "{keyword} {text}" } else { keyword }
}
