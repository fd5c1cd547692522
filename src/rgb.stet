// Colors with whole channel values. Nothing finer leaves the module that grows the scales, so the
// colors that are measured are the ones that are written.
import codec

// An opaque sRGB color.
pub data Rgb { red: u8, green: u8, blue: u8 }

pub const black = Rgb { red: 0, green: 0, blue: 0 }
pub const white = Rgb { red: 255, green: 255, blue: 255 }

// Reads #rrggbb or #rgb. Other CSS notations can name colors that would have to be rounded, which
// a pinned color mustn't be.
pub fn parse(text: Str) -> Rgb? {
  claim if result is some(color) { is_written_as(color, text) }

  digits = try text.strip_prefix("#")
  pairs = if digits.size == 3 { digits.bytes.flat_map(d => [d, d]) } else { copy digits.bytes }
  [red, green, blue] = try codec.from_hex(pairs) else return none
  Rgb { red, green, blue }
}

spec fn is_written_as(color: Rgb, text: [u8]) -> Bool {
  if text.size == 4 {
    return is_long_form(color, [text[0], text[1], text[1], text[2], text[2], text[3], text[3]])
  }

  is_long_form(color, text)
}

// Says that some text is this color as #rrggbb.
spec fn is_long_form(color: Rgb, text: [u8]) -> Bool {
  text.size == 7
    and text[0] == '#'
    and spells(text[1], text[2], color.red)
    and spells(text[3], text[4], color.green)
    and spells(text[5], text[6], color.blue)
}

// Says that two characters are this channel in hexadecimal.
spec fn spells(high: u8, low: u8, channel: u8) -> Bool {
  high.to_digit(16) is some(sixteens)
    and low.to_digit(16) is some(ones)
    and Int(sixteens) * 16 + ones == channel
}

// How the outputs write a color and a channel.
pub spec fn long_form(color: Rgb) -> [u8] {
  claim is_long_form(color, result)

  "#".bytes + digits_of(color.red) + digits_of(color.green) + digits_of(color.blue)
}

pub spec fn digits_of(channel: u8) -> [u8] {
  claim result.size == 2 and spells(result[0], result[1], channel)

  [digit_for(channel / 16), digit_for(channel % 16)]
}

spec fn digit_for(value: u8) -> u8 {
  require value < 16

  if value < 10 { '0' + value } else { 'a' + (value - 10) }
}

const hex_digits = "0123456789abcdef"

pub fn channel_hex(channel: u8) -> Text {
  claim result.size == 2 and spells(result[0], result[1], channel)
  claim result.bytes == digits_of(channel)

  var text = ""
  text.push(hex_digits[channel / 16])
  text.push(hex_digits[channel % 16])
  text
}

// Returns the color as #rrggbb.
pub fn Rgb.hex(self) -> Text {
  claim is_long_form(self, result) and result.bytes == long_form(self)

  "#{channel_hex(@red)}{channel_hex(@green)}{channel_hex(@blue)}"
}

expect parse("#2457D6") == Rgb { red: 0x24, green: 0x57, blue: 0xd6 }
expect parse("#f80") == Rgb { red: 0xff, green: 0x88, blue: 0x00 }
expect Rgb { red: 0, green: 10, blue: 255 }.hex() == "#000aff"

test "only opaque hexadecimal colors are read" {
  expect parse(each("", "#", "fff", "#ff", "#ffff", "#ffffff80", "#ggg", "#+1+1+1", "red")) is none
}

test "a color reads back from its text" (color: Rgb) { expect parse(color.hex()) == color }
