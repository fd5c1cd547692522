// The words of a design file: its keywords, names, numbers and colors.
import scan { Scanner }

// `start` is the word's offset, for error messages.
pub data Word { text: Text, start: Size }

// What a word may have. This is wider than any right word, so that a misspelled one is reported
// whole.
pub const in_statement = ascii_set_where(c => c.is_letter() or c.is_digit() or "#._-".has(c))

// A formula's words are narrower, since a hyphen there is a minus sign, and there are no colors.
pub const in_formula = ascii_set_where(c => c.is_letter() or c.is_digit() or "._".has(c))

// The word is empty if something else comes next.
pub fn read(edit input: Scanner, characters: AsciiSet) -> Word {
  _ = input.skip_to_token()
  start = input.offset()
  Word { text: input.eat_word(characters), start }
}

pub fn Word.error(self, input: Scanner, message: Str) -> scan.ParseError {
  input.error_at(@start, message)
}

pub fn Word.taken(self, input: Scanner) -> scan.ParseError {
  @error(input, "the name {@text} is taken")
}

pub fn Word.unknown(self, input: Scanner, kind: Str) -> scan.ParseError {
  @error(input, "no {kind} named {@text} is declared above")
}
