// A design file's comments: where one starts, and the two kinds that can hide something else.
import scan { Scanner }

const marker = "//"
const blanks = ascii_set(" \t")

// Only some editors end a line at these, so there's no telling whether what follows one is meant to
// be part of the comment.
const other_line_breaks: List<Char> = ['\u{b}', '\u{c}', '\u{85}', '\u{2028}', '\u{2029}']

// Returns what comes before a line's comment, and the comment without its marker.
fn split(line: Str) -> (Str, Str?) { line.cut_text(marker) }

// Returns a scanner that skips comments.
pub fn scanner(text: Str) -> Scanner { scan.new(text, scan.Comments { line: marker }) }

// Returns whether the line has a comment, and nothing before it but an indent.
pub fn is_whole_line(line: Str) -> Bool { line.trim_start().starts_with(marker) }

pub data HiddenBreak { position: scan.Position, character: Char }

// Returns the first character in a comment that may look like a line break.
pub fn find_hidden_break(lines: [Str]) -> HiddenBreak? {
  for at, line in lines {
    (code, some(comment)) = split(line) else continue
    characters = comment.char_list()
    offset = characters.find_where(character => other_line_breaks.has(character)) else continue
    column = code.char_count() + marker.size + offset + 1
    return HiddenBreak {
      position: scan.Position { line: at + 1, column },
      character: characters[offset],
    }
  }

  none
}

// Returns the offset of the first comment that looks like Python's division, as in `x // 10`.
pub fn find_division(formula: Str) -> Size? {
  var line_start: Size = 0
  for line in formula.split('\n') {
    (terms, comment) = split(line)
    if not terms.is_blank() and comment?.trim_chars(blanks).get(0) is some('0'..='9') {
      return line_start + terms.size
    }

    line_start += line.size + 1
  }

  none
}
