// The rules for lines, comments and amounts, which a schedule and a file of withdrawals share.
import unicode
import ./mistakes { mistake }
import ./money { Amount }

// Returns what a line says, without its comment, and with single spaces between its words.
pub fn read(text: Str) -> Text {
  if unicode.trim(text).chars.any(is_unusual_break) {
    mistake("this holds an unusual line break: save the file with LF or CR LF line endings")
  }

  (content, comment) = text.cut('#')
  if comment is some(remark) { check_comment(content, remark) }
  content.words().list().join(" ")
}

// Editors differ on whether these end a line, so it's unclear where a comment before one ends.
fn is_unusual_break(character: Char) -> Bool {
  character is '\r' | '\u{b}' | '\u{c}' | '\u{85}' | '\u{2028}' | '\u{2029}'
}

// Refuses a # that may be part of a name or stand for ₦, since all that follows it would be lost.
fn check_comment(content: Str, remark: Str) {
  if has_open_quote(content) {
    mistake(
      `a "#" can't follow a quote that isn't closed: `
        + "leave it out of the name, or close the quote before the comment"
    )
  }

  if remark.chars.first() is some(next) and unicode.is_digit(next) {
    mistake(
      `a "#" can't come just before a digit: write ₦ for naira, `
        + "leave it out of a name, or put a space after it to begin a comment"
    )
  }
}

// Editors often curl a quote the wrong way, so any curly one closes any other.
fn has_open_quote(text: Str) -> Bool {
  text.count(`"`) % 2 == 1 or (text.count("“") + text.count("”") + text.count("„")) % 2 == 1
}

pub fn read_amount(text: Str) -> Amount {
  money.read_amount(text)
    else mistake("\"{text}\" isn't a whole number of naira from 1 to 1,000,000,000")
}
