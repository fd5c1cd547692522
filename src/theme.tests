import colors
import random
import ./design_file
import ./sample_designs { design_of, palette, plenty, theme_of, verdict_of }
import ./scale { Tone }

fn hexes(lines: [Str]) -> List<Text> { theme_of(lines).colors.map(color => color.hex()) }
fn tones_of(lines: [Str]) -> List<Tone> { theme_of(lines).colors.map(tone_of) }

test "a role that meets its pairings keeps its preferred shade" {
  expect hexes(["role page = gray 100", "role link = blue", "pair link on page = 4.5"])
    == ["#ffffff", "#2457d6"]
}

test "a role moves just far enough, judged by its rounded color" {
  // #777777 on white is 4.478, which would pass for 4.5 if the contrast were rounded.
  roles = ["role page = pin #fff", "role text = gray 50"]
  expect hexes(roles + ["pair text on page = 4.47"]) == ["#ffffff", "#777777"]
  expect hexes(roles + ["pair text on page = 4.5"]) == ["#ffffff", "#6a6a6a"]
}

test "a contrast that's exactly what's needed is enough" {
  expect hexes(["role page = gray 90", "role text = blue", "pair text on page = 21"])
    == ["#ffffff", "#000000"]
}

test "a label crosses to the dark side of a pinned button that's too light for it" {
  expect hexes(["role button = pin #fc0", "role label = gray 100", "pair label on button = 7"])
    == ["#ffcc00", "#3b3b3b"]
}

test "two pinned colors with too little contrast are withheld, not changed" {
  lines = ["role page = pin #fff", "role text = pin #777", "pair text on page = 4.5"]
  :withheld(_, found) = verdict_of(lines) else panic("it was made")
  expect found is [:out_of_reach(Pairing { foreground: 1, background: 0, .. }, some(best))]
    and best.is_near(4.478, 0.001)
}

test "a conflict holds only the pairings that cause it" {
  lines = [
    "role page = pin #fff",
    "role banner = pin #000",
    "role text = gray",
    "role link = blue",
    "pair text on page = 7",
    "pair link on page, banner = 7",
  ]
  :withheld(_, found) = verdict_of(lines) else panic("it was made")
  expect found is [
    :conflict(
      [
        :pairing(Pairing { foreground: 3, background: 0, .. }),
        :pairing(Pairing { foreground: 3, background: 1, .. }),
      ],
      true,
    ),
  ]
}

test "the formula is told which color is on top" {
  brief = design_file.parse("""
    let contrast = fg.g - bg.g
    color gray = #777
    themes only
    role page = pin #777
    role text = gray 0
    pair text on page = 130
    """).briefs[0]
  expect make(brief, plenty) is :made(made) and made.colors[1].hex() == "#f9f9f9"
}

test "a formula that gives no number meets no pairing" {
  brief = design_file.parse("""
    let contrast = fg.g / bg.g
    themes only
    role page = pin #000
    role text = pin #fff
    pair text on page = 0
    """).briefs[0]
  expect make(brief, plenty) is :withheld(_, [:out_of_reach(_, none)])
}

test "a role moves just far enough for a gap, and a tie passes" {
  roles = ["role button = pin gray 50", "role hover = blue 45"]
  expect tones_of(roles + ["gap hover from button = 5 darker"]) == [50, 45]
  expect tones_of(roles + ["gap hover from button = 6 darker"]) == [50, 41]
  expect tones_of(roles + ["gap hover from button = 5 lighter"]) == [50, 55]
  expect tones_of(roles + ["gap hover from button = 10 apart"]) == [50, 40]
}

test "both roles of a gap may move, even to the ends of their scales" {
  roles = ["role button = gray 50", "role hover = blue 50"]
  expect tones_of(roles + ["gap hover from button = 10 darker"]) == [55, 45]
  expect tones_of(roles + ["gap hover from button = 100 lighter"]) == [0, 100]
}

test "a gap that can't be met alone has the most that it could be, with its sign" {
  (page, card, spacing, most) = each(
    ("pin #fefefe", "pin #f7f7f7", "3 darker", 2),
    ("pin #fefefe", "pin #f7f7f7", "3 apart", 2),
    ("pin #fefefe", "pin #f7f7f7", "1 lighter", -2),
    ("pin gray 30", "blue", "80 darker", 30),
    ("pin gray 30", "blue", "80 lighter", 70),
    ("pin gray 30", "blue", "80 apart", 70),
  )
  verdict =
    verdict_of(["role page = {page}", "role card = {card}", "gap card from page = {spacing}"])
  expect verdict is :withheld(_, [:too_narrow(_, found)]) and found == most
}

test "a gap doesn't cost a pairing its contrast" {
  lines = [
    "role text = pin gray 20",
    "role hint = gray 60",
    "role page = pin #fff",
    "pair text, hint on page = 7",
  ]
  expect tones_of(lines + ["gap hint from text = 20 apart"]) == [20, 0, 100]
  expect verdict_of(lines + ["gap hint from text = 20 lighter"])
    is :withheld(_, [:conflict([:pairing(Pairing { foreground: 1, .. }), :gap(_)], true)])
}

// The model: WCAG 2 written out by hand, and a search of every choice of shades for three roles.
fn wcag(a: Rgb, b: Rgb) -> F64 {
  [x, y] = [a, b].map(color => {
    [red, green, blue] = [color.red, color.green, color.blue].map(channel => {
      colors.srgb_to_linear(F64(channel) / 255.0)
    }) else panic("three channels")

    0.2126 * red + 0.7152 * green + 0.0722 * blue + 0.05
  }) else panic("two colors")

  max(x, y) / min(x, y)
}

type Need = Int where 1 <= it <= 8

test "a theme is the closest that meets its pairings, and is withheld only if none does" (
  page: Rgb,
  house: Rgb,
  tones: [Tone; 2],
  needs: [Need; 3],
) {
  given = design_of([
    "color ours = {house.hex()}",
    "themes only",
    "role page = pin {page.hex()}",
    "role button = ours {tones[0]}",
    "role label = gray {tones[1]}",
    "pair button on page = {needs[0]}",
    "pair label on button = {needs[1]}",
    "pair label on page = {needs[2]}",
  ])

  var workable = List<(Int, List<Rgb>)>()
  for button in given.scales[2].shades {
    for label in given.scales[0].shades {
      if wcag(button.color, page) >= F64(needs[0])
          and wcag(label.color, button.color) >= F64(needs[1])
          and wcag(label.color, page) >= F64(needs[2]) {
        distance = (button.tone - tones[0]).pow(2) + (label.tone - tones[1]).pow(2)
        workable.push((distance, [page, button.color, label.color]))
      }
    }
  }

  match make(given.briefs[0], plenty) {
    :made(made) => expect workable.map(choice => choice.0).min() is some(least)
      and workable.has((least, made.colors))
    :withheld(_, found) => expect workable.is_empty() and not found.is_empty()
  }
}

// Returns a design of the usual shape, with texts on a few surfaces. Some are also on a card, with
// a chip whose three or four roles all sit on each other.
fn design_with_chip(seed: u64) -> List<Text> {
  var rng = random.new(seed), lines = List<Text>()
  surfaces = List.filled_by(rng.between(4, 7), at => "surface-{at}")
  for surface in surfaces { lines.push("role {surface} = gray {rng.between(85, 100)}") }
  for at in 0..rng.between(6, 15) {
    below = rng.sample(surfaces, rng.between(2, surfaces.size)).join(", ")
    lines.push("role text-{at} = blue {rng.between(30, 70)}")
    lines.push("pair text-{at} on {below} = {[3.0, 4.5][rng.below(2)]}")
  }

  lines.push("role card = gray {rng.between(85, 100)}")
  for at in 0..rng.between(1, 3) { lines.push("pair text-{at} on card = 3") }

  chip = List.filled_by(rng.between(3, 4), at => "chip-{at}")
  for at, role in chip {
    lines.push("role {role} = blue {rng.below(101)}")
    for below in chip[..at] {
      lines.push("pair {role} on {below} = {[1.5, 3.0, 4.0, 4.5, 7.0][rng.below(5)]}")
    }
  }

  outer = rng.sample(chip, 1 + rng.below(chip.size)).join(", ")
  lines + ["pair {outer} on card = {[1.1, 1.5, 2.0][rng.below(3)]}"]
}

test "the usual effort makes a theme with one tight group, or finds the pairings at fault" (
  seed: u64,
) {
  set_time_limit(120s)
  lines = design_with_chip(seed)
  expect verdict_of(lines.map(line => line[..]), usual_effort) is not :withheld(_, [:undecided(_)])
}

// Returns the product's palette with other house colors, and with some gaps that may go either way.
fn palette_variant(seed: u64) -> Text {
  var rng = random.new(seed)
  lines: List<Text> = palette.lines().map(line => {
    if line.starts_with("color ") { return "{line.cut('#').0}#{rng.below(1 << 24).hex(6)}" }
    if rng.below(2) == 0 { return line }
    line.replace("darker", "apart").replace("lighter", "apart")
  })

  lines.join("\n")
}

test "the usual effort is enough to be sure of the closest shades for palettes with gaps" {
  set_time_limit(120s)
  for brief in design_file.parse(palette_variant(u64(each(0..30)))).briefs {
    expect make(brief, usual_effort) is :made(made) and made.is_closest
  }
}
