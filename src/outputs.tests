// These tests go from the text of a random design to its files, and read those back.
import json
import ./design { Wish }
import ./design_file
import ./random_designs { SystemPlan, ThemePlan, model_contrast, random_design, random_system }
import ./rgb { Rgb }
import ./sample_designs { plenty, preamble }

// A color that a file gives for a role in a theme.
type Reading { theme: Text, role: Text, color: Rgb }

fn files_of(text: Str, effort: Size) -> List<File> {
  given = design_file.parse(text)
  verdicts = given.briefs.map(brief => theme.make(brief, effort))
  files_for(given.scales, verdicts, cascade.plan(given.system, verdicts))
}

// Returns what's between the first `open` and the `close` after it.
fn between(text: Str, open: Str, close: Str) -> Text {
  (_, some(rest)) = text.cut_text(open) else panic("there's no {open} in {text}")
  (inside, some(_)) = rest.cut_text(close) else panic("there's no {close} in {rest}")
  inside
}

// Returns what follows each `marker`, up to the next.
fn after_each(text: Str, marker: Str) -> List<Str> { copy text.split_text(marker).list()[1..] }

fn color_of(channels: [Str], radix: Int) -> Rgb {
  [red, green, blue] = channels.map(
    digits => u8(digits.parse_digits(radix) else panic("not a number"))
  ) else panic("not three channels")
  Rgb { red, green, blue }
}

fn from_hex(digits: Str) -> Rgb { color_of([digits[..2], digits[2..4], digits[4..]], 16) }

fn from_style(html: Str, property: Str) -> Rgb {
  color_of(between(html, "\"{property}: rgb(", ")\"").split_text(", ").list(), 10)
}

fn read_rule(name: Str, rule: Str) -> List<Reading> {
  after_each(between(rule, "\{", "}"), "  --color-").map(line => {
    Reading { theme: name, role: line.cut(':').0, color: from_hex(between(line, ": #", ";")) }
  })
}

fn read_sheets(files: [File]) -> List<Reading> {
  files
    .filter(file => file.path.starts_with("css/"))
    .flat_map(
      file => read_rule(between(file.path, "/", ".css"), between(file.contents + "$", ":root", "$"))
    )
}

fn read_combined_sheet(files: [File]) -> List<Reading> {
  files
    .filter(file => file.path == "themes.css")
    .flat_map(
      file => after_each(file.contents, "[data-theme=\"")
        .flat_map(rule => read_rule(rule.cut('"').0, rule))
    )
}

fn read_android(files: [File]) -> List<Reading> {
  files.filter(file => file.path.starts_with("android/")).flat_map(file => {
    after_each(file.contents, "<color name=\"theme_").map(element => Reading {
      theme: between(file.path, "/", "/theme_colors.xml"),
      role: element.cut('"').0.replace("_", "-"),
      color: from_hex(between(element, ">#", "</color>")),
    })
  })
}

fn read_apple(files: [File]) -> List<Reading> {
  files.filter(file => file.path.ends_with(".colorset/Contents.json")).map(file => {
    [_, _, name, folder, _] = file.path.split('/').list() else panic("{file.path} is misplaced")
    tree = json.parse(file.contents)
    components = tree.at("colors").item(0).at("color").at("components")
    digits: List<Text> =
      ["red", "green", "blue"].map(channel => components.at(channel).text().trim_prefix("0x"))
    Reading { theme: name, role: folder.trim_suffix(".colorset"), color: from_hex(digits.join("")) }
  })
}

// Returns the swatch page's section for each theme, with the theme's name.
fn sections(files: [File]) -> List<(Text, Text)> {
  page = files.first_where(file => file.path == "swatches.html") else panic("there's no page")
  all = after_each(page.contents, "<section>")
  all[..all.size - 1].map(section => (between(section, "<h2>", "</h2>"), "{section}"))
}

fn read_tiles(files: [File], color_in: fn(Str) -> Rgb) -> List<Reading> {
  sections(files).filter(((_, html)) => html.contains("tiles roles")).flat_map(((name, html)) => {
    after_each(between(html, "tiles roles", "</ul>"), "<li>").map(tile => Reading {
      theme: name,
      role: between(tile, "<b>", "</b>"),
      color: color_in(tile),
    })
  })
}

type GapTile { names: Text, colors: List<Rgb>, note: Text }

fn read_gap_tiles(section: Str) -> List<GapTile> {
  if not section.contains("tiles gaps") { return [] }
  after_each(between(section, "tiles gaps", "</ul>"), "<li>").map(tile => GapTile {
    names: between(tile, "<b>", "</b>"),
    colors: after_each(tile, "rgb(")
      .map(rest => color_of(rest.cut(')').0.split_text(", ").list(), 10)),
    note: between(tile, "<small>", "</small>"),
  })
}

test "every file gives the same color for a role, and so does each pairing's and gap's sample" (
  seed: u64,
) {
  sample = random_design(seed)
  files = files_of(sample.text, each(0, plenty))
  expect Set.of(files.map(file => file.path)).size == files.size

  readings = read_sheets(files)
  expect read_combined_sheet(files) == readings
  expect read_android(files) == readings
  expect read_apple(files) == readings
  expect read_tiles(files, tile => from_style(tile, "background")) == readings
  expect read_tiles(files, tile => from_hex(between(tile, "<code>#", "</code>"))) == readings

  shown = sections(files)
  expect shown.map(((name, _)) => name) == sample.themes.map(plan => plan.name)
  for at, plan in sample.themes {
    html = shown[at].1
    own = readings.filter(reading => reading.theme == plan.name)
    if own.is_empty() {
      expect html.contains("This theme is withheld") and not html.contains("rgb(")
      expect not files.any(file => file.path.split('/').has(plan.name))
      continue
    }

    expect own.map(reading => reading.role) == sample.roles
    colors = Map.of(own, reading => (reading.role, reading.color))
    samples = after_each(between(html, "tiles pairings", "</ul>"), "<li>").map(tile => {
      (between(tile, "<b>", "</b>"), from_style(tile, "color"), from_style(tile, "background"))
    })

    expect samples == plan.needs.map(need => {
      ("{need.foreground} on {need.background}", colors[need.foreground], colors[need.background])
    })

    expect read_gap_tiles(html) == plan.gaps.map(gap => GapTile {
      names: "{gap.role} from {gap.other}",
      colors: [colors[gap.role], colors[gap.other]],
      note: "{gap.model_width(colors)} {gap.direction}, needs {gap.needed}",
    })
  }
}

// Tries every choice of colors, and returns those that meet the plan, each with its distance.
fn workable(roles: [Text], plan: ThemePlan) -> List<(Int, List<Rgb>)> {
  var choices: List<(Int, List<Rgb>)> = [(0, [])]
  for wish in plan.wishes {
    choices = choices.flat_map(((distance, colors)) => {
      candidates(wish).map(((moved, color)) => (distance + moved * moved, colors + [color]))
    })
  }

  choices.filter(((_, colors)) => {
    color = Map.of_pairs(List.filled_by(roles.size, at => (roles[at], colors[at])))
    plan.gaps.all(gap => gap.model_width(color) >= gap.needed) and plan.needs.all(need => {
      model_contrast(color[need.foreground], color[need.background]) >= need.needed
    })
  })
}

fn candidates(wish: Wish) -> List<(Int, Rgb)> {
  match wish {
    :pinned(color) => [(0, color)]
    :near(scale, tone) => scale.shades.map(shade => (shade.tone - tone, shade.color))
  }
}

test "the files have the closest colors that keep the design, for each theme that has any" (
  seed: u64,
) {
  sample = random_design(seed)
  readings = read_sheets(files_of(sample.text, plenty))
  for plan in sample.themes {
    colors = readings.filter(reading => reading.theme == plan.name).map(reading => reading.color)
    choices = workable(sample.roles, plan)
    match choices.map(choice => choice.0).min() {
      some(least) => expect choices.has((least, colors))
      none => expect colors.is_empty()
    }
  }
}

test "the random designs have plenty of themes of each kind, written and withheld" {
  pages =
    List.filled_by(100, seed => sections(files_of(random_design(u64(seed)).text, plenty))).join([])
  expect pages.count(((_, html)) => html.contains("withheld")) >= 20
  expect pages.count(((_, html)) => html.contains("moved from")) >= 20
  expect pages.count(((_, html)) => html.contains("tiles gaps")) >= 20
  expect pages.count(((_, html)) => html.contains("can be at most")) >= 20
}

// Returns the colors that a browser ends up with, if just these media features are true.
fn browse(sheet: Str, features: [Str]) -> Map<Text, Rgb> {
  var seen = Map<Text, Rgb>()
  for at, rule in sheet.split_text("@media ").list() {
    if at == 0 or rule.cut('{').0.trim().split_text(" and ").all(needed => features.has(needed)) {
      for reading in read_rule("", rule) { seen[reading.role] = reading.color }
    }
  }

  seen
}

// Tries system.css on each kind of visitor, and compares what they see with the themes' own sheets.
fn check_system_sheet(files: [File], asked: SystemPlan) {
  var own = Map<Text, Map<Text, Rgb>>()
  for reading in read_sheets(files) {
    own.get_or_insert(reading.theme, Map()).put(reading.role, reading.color)
  }

  found = files.first_where(file => file.path == "system.css")
  expect (found is none) == not own.has(asked.usual)
  sheet = found?.contents else return

  dark = "(prefers-color-scheme: dark)"
  more = "(prefers-contrast: more)"
  visitors: List<(List<Str>, List<Str>)> = [
    ([], []),
    ([dark], ["dark"]),
    ([more], ["contrast"]),
    ([dark, more], ["dark-contrast", "contrast", "dark"]),
  ]
  for (features, best_first) in visitors {
    names: List<Text> = best_first.filter_map(setting => asked.themes.get(setting))
    expected = names.first_where(name => own.has(name)) else asked.usual
    expect browse(sheet, features) == own[expected]
  }

  // No block is empty, and a usual color is repeated only where someone would miss it.
  expect not sheet.contains("\{\n  }")
  lines = sheet.lines()
  for at, line in lines {
    if line.starts_with("    ") and lines.has(line[2..]) {
      shorter = lines[..at].join("\n") + "\n" + lines[at + 1..].join("\n")
      expect browse(shorter, [dark, more]) != browse(sheet, [dark, more])
    }
  }
}

test "a system statement gives each visitor one whole theme, and changes no other file" (
  seed: u64,
) {
  sample = random_design(seed)
  asked = random_system(seed, sample.themes.map(plan => plan.name))
  files = files_of("{sample.text}\n{asked.statement}", plenty)
  check_system_sheet(files, asked)
  expect files.filter(file => file.path != "system.css") == files_of(sample.text, plenty)
}

test "each visitor gets one whole theme, however four share colors or are named or withheld" {
  var text = "{preamble}\nthemes usual, a, b, c, broken\n"
  for n in 0..24 {
    (a, b, c) = (n % 2, n / 2 % 3, n / 6)
    text.add("role r{n} = pin #000, a: pin #00{a}, b: pin #00{b}, c: pin #00{c}\n")
  }

  var asked = SystemPlan { statement: "system usual", usual: "usual", themes: Map() }
  for (setting, own) in [("dark", "a"), ("contrast", "b"), ("dark-contrast", "c")] {
    name = each("", "usual", "broken", own)
    if name.is_empty() { continue }
    asked.statement.add(", {setting}: {name}")
    asked.themes[setting] = name
  }

  files = files_of("{text}pair r0 on r1 = 1, broken: 22\n{asked.statement}", plenty)
  check_system_sheet(files, asked)
}
