import random
import tasks
import ./design { Gap, Role }
import ./random_designs { Need, PlainGap, ThemePlan, random_design }
import ./sample_formulas { random_formula }

const start = """
  color blue = #2457d6
  themes light, dark
  let contrast = abs(fg.g - bg.g)
  role page = pin #fff
  role text = blue
  """

const usual_first = "expected a theme's name and a colon, since the usual value comes first"
const use_point = "write the contrast with a decimal point, not a comma"
const use_slash = "divide with /, or put the comment on its own line"

// Describes the mistake in lines that come after the five of `start`.
fn complaint(lines: Str) -> Text { complaint_about_file("{start}\n{lines}") }

fn complaint_about_file(text: Str) -> Text {
  _ = parse(text) catch e {
    position = e.position else return e.message
    return "{position.line}:{position.column}: {e.message}"
  }

  "accepted"
}

test "a role has a usual wish, and exceptions for themes" {
  read = parse("{start}\nrole link = blue 30, dark: pin blue\nrole mark = pin blue 0")
  [blue] = read.scales else panic("expected one scale")
  [light, dark] = read.briefs else panic("expected two themes")
  expect (light.name, dark.name) == ("light", "dark")
  expect light.roles.map(role => role.wish)
    == [:pinned(rgb.white), :near(blue, 41), :near(blue, 30), :pinned(rgb.black)]
  expect dark.roles[2] == Role { name: "link", wish: :pinned(blue.house) }
}

test "a pair statement pairs each foreground with each background" {
  read = parse(
    "{start}\nrole on = blue\nrole on-top = blue\npair text, on on page, on-top = 3, dark: 4.5"
  )
  expect read.briefs[1].pairings.map(pairing => (pairing.foreground, pairing.background))
    == [(1, 0), (1, 3), (2, 0), (2, 3)]
  expect read.briefs[0].pairings.all(pairing => pairing.needed == 3.0)
  expect read.briefs[1].pairings.all(pairing => pairing.needed == 4.5)
}

test "a gap statement keeps each left role from each right one, where it isn't none" {
  read = parse(
    "{start}\nrole a = blue\nrole b = blue\ngap a, b from\n  page, text = 5 darker, dark: none"
  )
  expect read.briefs[0].gaps.map(gap => (gap.role, gap.other)) == [(2, 0), (2, 1), (3, 0), (3, 1)]
  expect read.briefs[0].gaps.all(gap => gap.needed == 5 and gap.direction == :darker)
  expect read.briefs[1].gaps.is_empty()
}

test "the words of a gap can still be names" {
  word = each("gap", "from", "darker", "lighter", "apart", "none")
  read = parse("""
    let contrast = 1
    color {word} = #777
    themes {word}, plain
    role {word} = {word}
    role a = {word} 10
    gap {word} from a = none, {word}: 1 lighter
    gap a from {word} = {word}: none, plain: 100 apart
    """)
  expect read.briefs[0].gaps == [Gap { role: 0, other: 1, needed: 1, direction: :lighter }]
  expect read.briefs[1].gaps == [Gap { role: 1, other: 0, needed: 100, direction: :apart }]
}

test "a system statement names the usual theme, and a theme for any settings in any order" {
  expect parse(start).system is none
  expect parse("{start}\nsystem dark").system == SystemThemes { usual: "dark", by_setting: Map() }

  read = parse("{start}\nsystem light, dark-contrast: dark,\n  contrast : light,dark:dark")
  expect read.system == SystemThemes {
    usual: "light",
    by_setting: Map.of_pairs([(:dark, "dark"), (:contrast, "light"), (:dark_contrast, "dark")]),
  }
}

test "the words of a system statement can still be names" {
  word = each("system", "dark", "contrast", "dark-contrast")
  read = parse("""
    let system = 1
    let contrast = system
    color {word} = #777
    themes {word}
    system {word}, contrast: {word}
    role {word} = {word}: {word}
    """)
  expect read.system == SystemThemes { usual: word, by_setting: Map.of_pairs([(:contrast, word)]) }
}

test "each theme gets just the wishes, pairings and gaps that the file gives it" (seed: u64) {
  sample = random_design(seed)
  briefs = parse(sample.text).briefs
  expect briefs.all(brief => brief.roles.map(role => role.name) == sample.roles)
  expect sample.themes == briefs.map(brief => ThemePlan {
    name: brief.name,
    wishes: brief.roles.map(role => role.wish),
    needs: brief.pairings.map(pairing => Need {
      foreground: sample.roles[pairing.foreground],
      background: sample.roles[pairing.background],
      needed: pairing.needed,
    }),
    gaps: brief.gaps.map(gap => PlainGap {
      role: sample.roles[gap.role],
      other: sample.roles[gap.other],
      needed: gap.needed,
      direction: gap.direction.name,
    }),
  })
}

test "a design can list its own shades" {
  expect parse("shades 90, 10\n{start}").scales[0].shades.map(shade => shade.tone) == [10, 41, 90]
}

test "comments, continued lines, CR LF and a byte-order mark change nothing" {
  spread =
    "\u{feff}// Ours\n{start} // ink\nrole link = blue 30, // usually\n\n// but\n\tdark: blue 70\n"
  expect parse(spread.replace("\n", "\r\n")) == parse("{start}\nrole link = blue 30, dark: blue 70")
}

test "a comment that ends with a lone CR doesn't swallow the next line" {
  expect parse("{start} // ink\rpair text on page = 7") == parse("{start}\npair text on page = 7")
}

// Besides LF and CR, Unicode ends a line at each of these.
const line_breaks: List<Text> = ["000B", "000C", "0085", "2028", "2029"]

fn looks_like_break(code: Str) -> Text {
  "a comment can't have U+{code}, which may look like a line break"
}

test "anywhere in any comment, a line break is refused and other characters are ignored" (
  seed: u64,
) {
  var rng = random.new(seed)
  text = "// é\n{random_design(seed).text}\n\t// last"
  codes = line_breaks + ["0009", "000E", "001C", "0084", "00A0", "0185", "2027", "202A", "1F3A8"]
  for slashes in 0..text.size {
    if not text.bytes[slashes..].starts_with("//") { continue }
    comment = text[slashes + 2..].cut('\n').0.char_list()
    code = codes[rng.below(codes.size)]
    character = Char.of(u32(code.parse_digits(16) else panic("not hex"))) else panic("not a Char")
    at = slashes + 2 + comment[..rng.below(comment.size + 1)].sum(skipped => skipped.utf8_size())
    changed = "{text[..at]}{character}{text[at..]}"
    if line_breaks.has(code) {
      place = scan.position(text, at)
      expect complaint_about_file(changed)
        == "{place.line}:{place.column}: {looks_like_break(code)}"
    } else {
      expect parse(changed) == parse(text)
    }
  }
}

test "a line break in a comment is reported in its turn, and not as the mistake that it causes" {
  message = looks_like_break("0085")
  expect complaint("// a\u{85}role a = blue\npair a on page = 3") == "6:5: {message}"
  expect complaint("pair text on // a\u{85} page = 3") == "6:18: {message}"
  expect complaint("role a = red\n// a\u{85}") == "6:10: no color named red is declared above"
  expect complaint_about_file("\u{feff}//\u{85}themes a") == "1:3: {message}"
  expect complaint_about_file("\r\r\n//\u{85}\u{c}") == "3:3: {message}"
  expect complaint("\u{c}\nrole a = blue\u{c} // a new page") == "accepted"
}

test "a mistake is reported with its line and column" {
  expect complaint("colour red = #f00")
    == "6:1: expected shades, color, let, themes, role, pair, gap or system"
  expect complaint("shades 10") == "6:1: list the shades once, above the colors"
  expect complaint("color blue = #00f") == "6:7: the name blue is taken"
  expect complaint("color red = #ff000080") == "6:13: expected a color such as #2457d6"
  expect complaint("themes sepia") == "6:1: the themes are already listed"
  expect complaint("role text = blue") == "6:6: the name text is taken"
  expect complaint("role a_b = blue") == "6:6: expected a lower-case name such as button-label"
  expect complaint("role a = red") == "6:10: no color named red is declared above"
  expect complaint("role a = #f00") == "6:10: write pin before an exact color"
  expect complaint("role a = blue 101") == "6:15: expected a tone from 0 to 100"
  expect complaint("role a = blue 5 dark: blue") == "6:17: expected the end of the statement"
  expect complaint("role a = blue, blue") == "6:16: {usual_first}"
  expect complaint("role a = dark: blue") == "6:20: light has no value"
  expect complaint("role a = dark: blue, dark: blue") == "6:22: dark already has a value"
  expect complaint("role a = blue,\n\n  drak: blue") == "8:3: no theme named drak is declared above"
  expect complaint("pair text page = 3") == "6:11: expected on"
  expect complaint("pair text on card = 3") == "6:14: no role named card is declared above"
  expect complaint("pair text, card on page = 3") == "6:12: no role named card is declared above"
  expect complaint("pair text on text = 3") == "6:14: text can't sit on itself"
  expect complaint("pair text on page = {each("nan", "-3", "1e999", "")}")
    == "6:21: expected a contrast such as 4.5"
  expect complaint("let x =\n  1 + y") == "7:7: y isn't defined above"
}

test "a mistake in a gap is reported with its line and column" {
  expect complaint("gap text on page = 5 darker") == "6:10: expected from"
  expect complaint("gap card from page = none") == "6:5: no role named card is declared above"
  expect complaint("gap text from card = none") == "6:15: no role named card is declared above"
  expect complaint("gap text from page, text = none") == "6:21: text can't differ from itself"

  gap = "gap text from page"
  for number in ["0", "101", "-5", "+5", "2.5", "5.0", "2,5", "1e1", "99999999999999999999", ""] {
    expect complaint("{gap} = {"{number} darker".trim()}")
      == "6:22: expected a whole number from 1 to 100, or none"
  }

  for direction in ["", "dark", "Darker", "none", ", dark: 5 lighter"] {
    expect complaint("{gap} = 5 {direction}") == "6:24: expected darker, lighter or apart"
  }

  expect complaint("{gap} = none darker") == "6:27: expected the end of the statement"
  expect complaint("{gap} = dark: 5 apart") == "6:35: light has no value"
  expect complaint("{gap} = dark: 5 apart, none") == "6:37: {usual_first}"
}

test "a mistake in a system statement is reported with its line and column" {
  expect complaint("system dusk") == "6:8: no theme named dusk is declared above"
  expect complaint("system light, dark: dusk") == "6:21: no theme named dusk is declared above"
  expect complaint_about_file("system a\nthemes a") == "1:8: no theme named a is declared above"
  expect complaint("system light, {each("light: dark", "dark_contrast: dark", "Dark: dark", "")}")
    == "6:15: expected dark, contrast or dark-contrast"
  expect complaint("system light, dark: dark,\n  dark: dark") == "7:3: dark already has a theme"
  expect complaint("system light, dark") == "6:19: expected `:`"
  expect complaint("system light, dark:") == "6:20: expected a lower-case name such as button-label"
  expect complaint("system light dark: dark") == "6:14: expected the end of the statement"
  expect complaint("system light\nsystem light") == "7:1: there's already a system statement"

  for rest in ["", "dark: dark", "contrast: dark, light", ", dark: dark"] {
    expect complaint("system {rest}") == "6:8: expected the usual theme, which comes first"
  }
}

test "any contrast of any design is refused if it has a decimal comma" (seed: u64) {
  text = random_design(seed).text

  // A sample's only numbers with a fraction are its contrasts.
  for at, byte in text.bytes {
    if byte == '.' and text[at - 1].is_digit() {
      expect complaint_about_file("{text[..at]},{text[at + 1..]}") != "accepted"
    }
  }
}

test "only the first value may lack a theme's name, however the values are spaced" {
  (head, value) = each(
    ("pair text on page", "4"),
    ("pair text on page", "4.5"),
    ("gap text from page", "5 darker"),
    ("gap text from page", "none"),
    ("role a", "blue"),
    ("role a", "blue 40"),
    ("role a", "pin #111"),
  )
  labels = [each("", "light: "), each("", "dark: "), each("", "print:")]
  separator = each(",", ", ", " ,", " , ", ",\n  ", "\n\t,", ", // 1,2\n\n  ")

  var text = "{start.replace("light, dark", "light, dark, print")}\n{head} = {labels[0]}{value}"
  var first_mistake: Text? = none
  for label in labels[1..] {
    text.add(separator)
    if label.is_empty() and first_mistake is none {
      place = scan.position(text, text.size)
      advice = if head.starts_with("pair") and separator == "," { use_point } else { usual_first }
      first_mistake = "{place.line}:{place.column}: {advice}"
    }

    text.add("{label}{value}")
  }

  expect complaint_about_file(text) == (first_mistake else "accepted")
}

test "a decimal point is advised just where a contrast has a comma between two digits" {
  pair = "pair text on page"
  expect complaint("{pair} = 4,5") == "6:23: {use_point}"
  expect complaint("{pair} = 7, dark: 4,5") == "6:32: {use_point}"
  expect complaint("{pair} = dark: 4,5, light: 7") == "6:29: {use_point}"
  expect complaint("{pair} = dark: 7, 4,5") == "6:30: {use_point}"
  expect complaint("{pair} = 4,5 dark: 7") == "6:23: {use_point}"
  expect complaint("{pair} = 4,5:1") == "6:23: {use_point}"
  expect complaint("{pair} = dark: 7, 4.5 // not 4,5") == "6:30: {usual_first}"
  expect complaint("{pair} = dark: 7, 3,light: 4") == "6:30: {usual_first}"
  expect complaint("{pair} = dark: 4,\n  7") == "7:3: {usual_first}"
  expect complaint("{pair} = dark: 4,.5") == "6:29: {usual_first}"
  expect complaint("{pair} = 4,") == "6:23: {usual_first}"
  expect complaint("{pair} = ,5") == "6:21: expected a contrast such as 4.5"
  expect complaint("role a = dark: blue 4,5") == "6:23: {usual_first}"
  expect complaint("role card = dark: pin #111111, pin #eeeeee") == "6:32: {usual_first}"
}

test "a comma between digits still separates shades, and a formula's arguments" {
  expect parse("shades 10,90\n{start}\nlet x = max(4,5)")
    == parse("shades 10, 90\n{start}\nlet x = max(4, 5)")
}

test "no formula loses a number to //, and any other // in it starts a comment" (seed: u64) {
  var rng = random.new(seed)
  lines = random_formula(edit rng).lines().map(line => "let {line}")
  text = "themes only\nrole page = pin #fff\n{lines.join("\n")}\n"
  for at, byte in text.bytes {
    line_start = (text[..at].find_last('\n') else -1) + 1
    is_in_formula = text[line_start..at].starts_with("let") and text[line_start..at].contains("= ")
    if byte != ' ' or not is_in_formula { continue }

    // After a division sign the space is kept, since `///` starts a comment at its first slash.
    (head, tail) = (text[..if text[at - 1] == '/' { at + 1 } else { at }], text[at..])
    gap = ["", " ", "\t", " \t "][rng.below(4)]
    place = scan.position(text, head.size)
    refusal = "{place.line}:{place.column}: {use_slash}"
    expect complaint_about_file("{head}//{gap}{rng.below(100)}{tail}") == refusal
    expect complaint_about_file("{head}//{gap}{rng.below(100)}\n{tail}") == refusal
    expect parse("{head}//{gap}by 10 // 10\n  //{gap}10\n{tail}") == parse(text)
  }
}

test "// before a digit is refused on any line of a formula, and nowhere else" {
  expect complaint("let x = 1 + // é\n\n  // 3\n\t(fg.r // 2)") == "9:8: {use_slash}"
  expect complaint("let x =\r  fg.r // 2") == "7:8: {use_slash}"
  expect complaint("let x = fg.r //{each("", " x", " (2)", " -2", " .5", "/ 2")}") == "accepted"
  expect complaint("let x = fg.r //\n  + 2") == "accepted"
  expect complaint("let f(a) // 1 = 2\n  = // 2 parts\n  a + 1") == "accepted"
  expect complaint("role let = blue 40 // 10\npair let on page = 12 // 10") == "accepted"
}

test "a design needs themes, roles and a formula" {
  expect complaint_about_file("") == "there are no roles"
  expect complaint_about_file("role a = pin #000") == "1:1: list the themes above the roles"
  expect complaint_about_file("themes a, a") == "1:11: the name a is taken"
  expect complaint_about_file("themes a\nrole a = pin #000")
    == "there's no formula: add `let contrast = …`"
}

test "a damaged file is read or refused, with no panic or hang" (position: u16, new_byte: u8?) {
  var bytes = concat([
    "shades 5, 95\n{start}\nlet f(x, y) = if x < 1 then -x^2 else min(x, y)\n",
    "role link = blue 3,\n  dark: pin blue // note\npair text, link on page = 4.5, dark: 7\n",
    "gap link from text, page = 15 apart, dark: none\n",
    "system light, dark: dark, dark-contrast: dark\n",
  ])
  at = Int(position) % bytes.size
  if new_byte is some(byte) { bytes[at] = byte } else { bytes.truncate(at) }
  _ = tasks.isolated(
    limits: tasks.Limits { cpu: :total(1s), memory: 1 << 28 },
    () => complaint_about_file(bytes.utf8_lossy()),
  )
}
