import ./sample_designs { design_of, plenty }

// Night changes the page, the text and the link. Bold changes the text and the border.
const site = """
  themes light, night, bold, bold-night, twin, broken
  role page = pin #fff, night: pin #000, bold-night: pin #000
  role text = pin #333, night: pin #ccc, bold: pin #000, bold-night: pin #fff
  role link = pin #06f, night: pin #69f
  role border = pin #777, bold: pin #000
  role logo = pin blue
  pair text on page = 7, broken: 22
  """

fn cascade_of(lines: [Str]) -> Cascade? {
  given = design_of(lines)
  plan(given.system, given.briefs.map(brief => theme.make(brief, plenty)))
}

// Lists each block as its setting, its theme and its roles.
fn blocks_for(statement: Str) -> List<Text> {
  planned = cascade_of([site, statement]) else panic("the usual theme was withheld")
  planned.blocks.map(block => {
    roles = block.roles.map(at => block.made.brief.roles[at].name).join(" ")
    "{block.setting.word}: {block.made.brief.name}: {roles}"
  })
}

test "a block leaves out the colors that the usual theme gives" {
  expect blocks_for("system light, dark: night") == ["dark: night: page text link"]
  expect blocks_for("system light, contrast: bold") == ["contrast: bold: text border"]
  expect blocks_for("system night, dark-contrast: bold-night")
    == ["dark-contrast: bold-night: text link"]
}

test "a bold theme's black text never ends up on a night theme's black page" {
  expect blocks_for("system light, contrast: bold, dark: night")
    == ["dark: night: page text link", "contrast: bold: page text link border"]
}

test "only the last block puts colors back" {
  expect blocks_for("system light, dark-contrast: bold-night, contrast: bold, dark: night") == [
    "dark: night: page text link",
    "contrast: bold: text border",
    "dark-contrast: bold-night: page text link border",
  ]
}

test "a theme with the usual colors gets a block only if it has to undo another" {
  expect blocks_for("system light").is_empty()
  expect blocks_for("system light, dark: light, contrast: twin").is_empty()
  expect blocks_for("system light, dark: twin, contrast: bold") == ["contrast: bold: text border"]
  expect blocks_for("system light, dark: night, contrast: twin")
    == ["dark: night: page text link", "contrast: twin: page text link"]
}

test "a withheld theme's setting is as good as not named" {
  (named, withheld) = each(
    ("contrast: bold, dark-contrast: bold-night", "dark"),
    ("dark: night, dark-contrast: bold-night", "contrast"),
    ("dark: night, contrast: bold", "dark-contrast"),
  )
  expect blocks_for("system light, {named}, {withheld}: broken")
    == blocks_for("system light, {named}")
}

test "there's no cascade without a statement, or without the usual theme" {
  expect cascade_of([site]) is none
  expect cascade_of([site, "system broken, dark: night"]) is none
}
