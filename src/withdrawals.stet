// Reads a file of real withdrawals, which has an amount on each line.
import ./line_text
import ./mistakes { Mistake, mistake }
import ./money { Amount }

// Fails with the first bad line. It takes bytes, so that a line that isn't UTF-8 has a number too.
pub fn read(contents: [u8]) -> List<Amount> fails Mistake {
  var amounts = List<Amount>()
  for index, line in (contents.strip_prefix("\u{feff}") else contents).lines() {
    found = read_line(line) catch e { mistake("line {index + 1}: {e.message}") }
    if found is some(amount) { amounts.push(amount) }
  }

  amounts
}

// Returns none for a blank line or a comment.
fn read_line(line: [u8]) -> Amount? {
  content = line_text.read(line.utf8() else mistake("this isn't UTF-8 text"))
  if content.is_empty() { none } else { line_text.read_amount(content) }
}
