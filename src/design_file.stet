// Reads a design file, whose format README.md describes.
import scan { Scanner }
import ./comments
import ./declarations { Declarations, GapStatement, Pair, PerTheme, Request, Spacing }
import ./design { Design, Direction, Scale, SystemSetting, SystemThemes, Width, is_name }
import ./formula { Definitions }
import ./rgb { Rgb }
import ./scale { Tone }
import ./words { Word, in_statement }

// `position` is none if the mistake is something that the whole file lacks.
pub data Mistake { position: scan.Position? = none, message: Text }

pub fn parse(text: Str) -> Design {
  // Two themes or roles with one name would be told apart differently by each kind of output.
  claim if succeeds {
    are_distinct(result.briefs.map(brief => brief.name))
      and every brief in result.briefs { are_distinct(brief.roles.map(role => role.name)) }
  }

  // system.css compares themes role by role, by position.
  claim if succeeds {
    every brief in result.briefs {
      brief.roles.map(role => role.name) == result.briefs[0].roles.map(role => role.name)
    }
  }

  // An editor shows a lone CR as a line break, so it mustn't let a comment hide the next line.
  plain = text.trim_prefix("\u{feff}").replace("\r\n", "\n").replace("\r", "\n")
  lines = plain.lines()
  var draft = Draft { definitions: Definitions.new() }
  first_mistake = draft.read_lines(lines)

  // A line break that's hidden on that mistake's line, or above it, may be the real cause.
  refuse_breaks_in_comments(lines[..first_mistake?.position?.line else lines.size])
  if first_mistake is some(mistake) { fail mistake }
  draft.finish()
}

spec fn are_distinct(names: [Text]) -> Bool {
  every j in 0..names.size {
    every i in 0..j { names[i] != names[j] }
  }
}

type Statement { first_line: Int, text: Text }

// A statement is a line together with the indented lines below it.
fn statements(lines: [Str]) -> List<Statement> {
  var found = List<Statement>(), previous_line = 0
  for at, line in lines {
    if line.is_blank() or comments.is_whole_line(line) { continue }
    number = at + 1
    if line[0].is_space() and not found.is_empty() {
      found[found.size - 1].text.add("\n".repeat(number - previous_line) + line)
    } else {
      found.push(Statement { first_line: number, text: line })
    }

    previous_line = number
  }

  found
}

fn refuse_breaks_in_comments(lines: [Str]) {
  hidden = comments.find_hidden_break(lines) else return
  name = "U+{Int(hidden.character).hex(4).upper_ascii()}"
  fail Mistake {
    position: hidden.position,
    message: "a comment can't have {name}, which may look like a line break",
  }
}

// What has been read so far.
type Draft {
  definitions: Definitions,
  tones: List<Tone>? = none,
  declared: Declarations = Declarations {},
}

// Reads statements until one has a mistake, and returns that.
fn Draft.read_lines(edit self, lines: [Str]) -> Mistake? {
  for statement in statements(lines) {
    var input = comments.scanner(statement.text)
    @read_statement(edit input) catch e {
      position = scan.Position { line: statement.first_line + e.line - 1, column: e.column }
      return Mistake { position, message: e.message }
    }
  }

  none
}

fn Draft.read_statement(edit self, edit input: Scanner) {
  keyword = words.read(edit input, in_statement)
  match keyword.text {
    "shades" => {
      if @tones is not none or not @declared.scales.is_empty() {
        fail keyword.error(input, "list the shades once, above the colors")
      }

      @tones = read_list(edit input, read_tone)
    }
    "color" => @read_color(edit input)
    "let" => @definitions.read(edit input)
    "themes" => {
      if not @declared.themes.is_empty() {
        fail keyword.error(input, "the themes are already listed")
      }

      @read_themes(edit input)
    }
    "role" => {
      if @declared.themes.is_empty() {
        fail keyword.error(input, "list the themes above the roles")
      }

      @read_role(edit input)
    }
    "pair" => @read_pair(edit input)
    "gap" => @read_gap(edit input)
    "system" => {
      if @declared.system is not none {
        fail keyword.error(input, "there's already a system statement")
      }

      @read_system(edit input)
    }
    else =>
      fail keyword.error(input, "expected shades, color, let, themes, role, pair, gap or system")
  }

  if input.skip_to_token() is not none { fail input.error("expected the end of the statement") }
}

// color brand = #2457d6
fn Draft.read_color(edit self, edit input: Scanner) {
  name = read_name(edit input)
  if @declared.scales.has(name.text) or name.text == "pin" { fail name.taken(input) }
  input.expect_token("=")
  house = read_hex(edit input)
  shades = scale.grow(house, @tones else scale.usual_tones)
  @declared.scales[name.text] = Scale { name: name.text, house, shades }
}

// themes light, dark
fn Draft.read_themes(edit self, edit input: Scanner) {
  for name in read_list(edit input, read_name) {
    if @declared.themes.has(name.text) { fail name.taken(input) }
    @declared.themes.add(name.text)
  }
}

// role page = gray 98, dark: gray 10
fn Draft.read_role(edit self, edit input: Scanner) {
  name = read_name(edit input)
  if @declared.roles.has(name.text) { fail name.taken(input) }
  requests = @read_for_each_theme(edit input, (edit rest) => @read_request(edit rest))
  @declared.roles[name.text] = requests
}

// One of: brand, brand 40, pin brand, pin brand 40, pin #ffffff
fn Draft.read_request(self, edit input: Scanner) -> Request {
  is_pinned = input.eat_keyword("pin", in_statement)
  if input.skip_to_token() == '#' {
    if not is_pinned { fail input.error("write pin before an exact color") }
    return :pin_exact(read_hex(edit input))
  }

  name = read_name(edit input)
  named = @declared.scales.get(name.text) else fail name.unknown(input, "color")
  has_tone = input.skip_to_token() is some(next) and next != ','
  tone: Tone? = if has_tone { read_tone(edit input) } else { none }
  if is_pinned { :pin_shade(named, tone) } else { :prefer(named, tone) }
}

// pair text, link on page, card = 4.5, high-contrast: 7
fn Draft.read_pair(edit self, edit input: Scanner) {
  (foregrounds, backgrounds) = @read_sides(edit input, "sit", "on")
  needs = @read_for_each_theme(edit input, read_contrast) catch e {
    advice = "write the contrast with a decimal point, not a comma"
    fail decimal_comma_at(input, e.offset, advice) else e
  }

  @declared.pairs.push(Pair { foregrounds, backgrounds, needs })
}

// gap hover, pressed from button = 5 darker, dark: 5 lighter, high-contrast: none
fn Draft.read_gap(edit self, edit input: Scanner) {
  (roles, others) = @read_sides(edit input, "differ", "from")
  spacings = @read_for_each_theme(edit input, read_spacing)
  @declared.gaps.push(GapStatement { roles, others, spacings })
}

// system light, dark: night, contrast: bold, dark-contrast: bold-night
fn Draft.read_system(edit self, edit input: Scanner) {
  var ahead = copy input
  first = words.read(edit ahead, in_statement)
  if first.text.is_empty() or ahead.eat_token(":") {
    fail first.error(input, "expected the usual theme, which comes first")
  }

  usual = @read_theme(edit input)
  var by_setting = Map<SystemSetting, Text>()
  while input.eat_token(",") {
    label = words.read(edit input, in_statement)
    setting = SystemSetting.all.first_where(known => known.word == label.text)
      else fail label.error(input, "expected dark, contrast or dark-contrast")
    if by_setting.has(setting) { fail label.error(input, "{label.text} already has a theme") }
    input.expect_token(":")
    by_setting[setting] = @read_theme(edit input)
  }

  @declared.system = SystemThemes { usual, by_setting }
}

fn Draft.read_theme(self, edit input: Scanner) -> Text {
  name = read_name(edit input)
  if not @declared.themes.has(name.text) { fail name.unknown(input, "theme") }
  name.text
}

// Reads two lists of roles with `keyword` between them. `verb` is for the message about a role
// that's in both.
fn Draft.read_sides(
  self,
  edit input: Scanner,
  verb: Str,
  keyword: Str,
) -> (List<Text>, List<Text>) {
  lefts = read_list(edit input, read_name)
  if not input.eat_keyword(keyword, in_statement) { fail input.error("expected {keyword}") }
  rights = read_list(edit input, read_name)

  for left in lefts {
    if not @declared.roles.has(left.text) { fail left.unknown(input, "role") }
    for right in rights {
      if not @declared.roles.has(right.text) { fail right.unknown(input, "role") }
      if left.text == right.text {
        fail right.error(input, "{right.text} can't {verb} {keyword} itself")
      }
    }
  }

  (lefts.map(word => word.text), rights.map(word => word.text))
}

// Reads `= usual, theme: exception, …`, which has to give every theme a value. The usual value can
// only come first, so that the 5 in `dark: 4,5` can't pass for one.
fn Draft.read_for_each_theme<T: Copy + Owned>(
  self,
  edit input: Scanner,
  read_value: fn(edit Scanner) -> T fails scan.ParseError,
) -> PerTheme<T> {
  input.expect_token("=")
  var usual: T? = none, exceptions = Map<Text, T>()
  loop {
    var ahead = copy input
    label = words.read(edit ahead, in_statement)
    if ahead.eat_token(":") {
      if not @declared.themes.has(label.text) { fail label.unknown(input, "theme") }
      if exceptions.has(label.text) { fail label.error(input, "{label.text} already has a value") }
      input = ahead
      exceptions[label.text] = read_value(edit input)
    } else {
      if usual is not none or not exceptions.is_empty() {
        fail label.error(
          input,
          "expected a theme's name and a colon, since the usual value comes first",
        )
      }

      usual = read_value(edit input)
    }

    if not input.eat_token(",") { break }
  }

  for theme in @declared.themes {
    if usual is none and not exceptions.has(theme) { fail input.error("{theme} has no value") }
  }

  PerTheme { usual, exceptions }
}

fn Draft.finish(take self) -> Design {
  claim if succeeds {
    result.briefs.map(brief => brief.name) == (old @declared).themes.keys()
      and every brief in result.briefs { (old @declared).are_kept_by(brief) }
      and identical(result.system, (old @declared).system)
  }

  if @declared.roles.is_empty() { fail Mistake { message: "there are no roles" } }
  supplied = (take @definitions).finish()
    else fail Mistake { message: "there's no formula: add `let contrast = …`" }
  @declared.design(supplied)
}

fn read_name(edit input: Scanner) -> Word {
  word = words.read(edit input, in_statement)
  if not is_name(word.text) {
    fail word.error(input, "expected a lower-case name such as button-label")
  }

  word
}

fn read_hex(edit input: Scanner) -> Rgb {
  word = words.read(edit input, in_statement)
  rgb.parse(word.text) else fail word.error(input, "expected a color such as #2457d6")
}

fn read_tone(edit input: Scanner) -> Tone {
  word = words.read(edit input, in_statement)
  if word.text.parse_digits(10) is some(number) and Tone.of(number) is some(tone) { return tone }
  fail word.error(input, "expected a tone from 0 to 100")
}

fn read_contrast(edit input: Scanner) -> F64 {
  word = words.read(edit input, in_statement)
  formula.parse_number(word.text) else fail word.error(input, "expected a contrast such as 4.5")
}

// One of: 5 darker, 5 lighter, 5 apart, none
fn read_spacing(edit input: Scanner) -> Spacing {
  if input.eat_keyword("none", in_statement) { return :free }

  advice = "expected a whole number from 1 to 100, or none"
  number = words.read(edit input, in_statement)
  width = parse_width(number.text) else fail number.error(input, advice)
  direction = read_direction(edit input) catch e {
    fail decimal_comma_at(input, number.start, advice) else e
  }

  :at_least(width, direction)
}

fn parse_width(text: Str) -> Width? { Width.of(try text.parse_digits(10)) }

fn read_direction(edit input: Scanner) -> Direction {
  word = words.read(edit input, in_statement)
  Direction.from_name(word.text) else fail word.error(input, "expected darker, lighter or apart")
}

// A comma always ends a value, so a decimal comma shows up as some other mistake, whose message
// would mislead. This returns a better one if the word at `start` touches a comma between digits.
fn decimal_comma_at(input: Scanner, start: Size, advice: Str) -> scan.ParseError? {
  touches_comma = [start - 1, input.text.skip(start, in_statement)].any(at => {
    input.text.bytes.slice(at - 1, at + 2) is some(['0'..='9', ',', '0'..='9'])
  })

  if touches_comma { input.error_at(start, advice) } else { none }
}

// Reads one or more items with commas between them.
fn read_list<T: Owned>(
  edit input: Scanner,
  read_item: fn(edit Scanner) -> T fails scan.ParseError,
) -> List<T> {
  var items: List<T> = [read_item(edit input)]
  while input.eat_token(",") { items.push(read_item(edit input)) }
  items
}
