// Random designs. What each theme should get is chosen first, and the file is then written from
// that, in any of the ways that README.md allows. So a test knows what the file means without
// reading it.
import colors
import random { Rng }
import ./design { Scale, Wish }
import ./rgb { Rgb }
import ./scale { Tone }

pub data RandomDesign { text: Text, roles: List<Text>, themes: List<ThemePlan> }

pub data ThemePlan {
  name: Text,
  wishes: List<Wish> = [],
  needs: List<Need> = [],
  gaps: List<PlainGap> = [],
}

pub data Need { foreground: Text, background: Text, needed: F64 }
pub data PlainGap { role: Text, other: Text, needed: Int, direction: Text }

// `themes` is by the setting's word.
pub data SystemPlan { statement: Text, usual: Text, themes: Map<Text, Text> }

// Some of these begin with another, or with a keyword, and each may name any kind of thing.
const names: List<Text> = [
  "a", "a-b", "a2", "dark", "dark-", "on", "pin-up", "pair", "red", "gap", "from", "none", "darker",
]

// It matters which color is on top.
const formula_line = "let contrast = abs(fg.g - bg.g) + fg.r / 8"

pub fn model_contrast(fg: Rgb, bg: Rgb) -> F64 {
  F64((Int(fg.green) - bg.green).abs()) + F64(fg.red) / 8.0
}

// The CIE's lightness, worked out without src/scale.stet.
fn model_tone(color: Rgb) -> Int {
  light =
    [color.red, color.green, color.blue].map(value => colors.srgb_to_linear(F64(value) / 255.0))
  y = 0.2126 * light[0] + 0.7152 * light[1] + 0.0722 * light[2]
  curved = if y > 216.0 / 24_389.0 { y.cbrt() } else { y * 841.0 / 108.0 + 4.0 / 29.0 }
  tone = (116.0 * curved - 16.0).round().to_int() else panic("not a number")
  if color == rgb.black or color == rgb.white { tone } else { tone.clamp(1, 99) }
}

pub fn PlainGap.model_width(self, color: Map<Text, Rgb>) -> Int {
  above = model_tone(color[@role]) - model_tone(color[@other])
  match @direction {
    "darker" => -above
    "lighter" => above
    else => max(above, -above)
  }
}

pub fn random_design(seed: u64) -> RandomDesign {
  var rng = random.new(seed)
  tones: List<Tone> = List.filled_by(2 + rng.below(3), _ => rng.below(11) * 10)
  var lines: List<Text> = ["shades {listed(edit rng, tones.map(tone => "{tone}"))}"]
  var scales = List<Scale>()
  for name in some_of(edit rng, names, 3) {
    (written, house) = random_color(edit rng)
    lines.push("color {name} = {written}")
    scales.push(Scale { name, house, shades: scale.grow(house, tones) })
  }

  var themes = some_of(edit rng, names, 3).map(name => ThemePlan { name })
  lines.push("themes {listed(edit rng, themes.map(plan => plan.name))}")

  roles = some_of(edit rng, names, 4)
  for count, role in roles {
    (written, wishes) =
      for_each_theme(edit rng, themes, (edit source) => random_wish(edit source, scales))
    lines.push("role {role} = {written}")
    for at, wish in wishes { themes[at].wishes.push(wish) }
    if count > 0 {
      for _ in 0..rng.below(3) {
        lines.push(random_pair(edit rng, roles[..count + 1], edit themes))
      }

      while rng.below(3) == 0 {
        lines.push(random_gap(edit rng, roles[..count + 1], edit themes))
      }
    }
  }

  lines.insert(rng.below(lines.size + 1), formula_line)
  endings = ["\n", "\r\n", "\n\n", " // pair a on b = 1\n", "\n  // role a = pin #000\n"]
  text = lines.map(line => line + endings[rng.below(endings.size)]).join("")
  RandomDesign { text: if rng.below(2) == 0 { text } else { text.trim_end() }, roles, themes }
}

pub fn random_system(seed: u64, themes: [Text]) -> SystemPlan {
  var rng = random.new(~seed)
  usual = themes[rng.below(themes.size)]
  settings = some_of(edit rng, ["dark", "contrast", "dark-contrast"], 3)
  named = Map.of_pairs(settings.map(setting => (setting, themes[rng.below(themes.size)])))
  parts = [usual] + named.map((setting, name) => "{setting}: {name}")
  SystemPlan { statement: "system {listed(edit rng, parts)}", usual, themes: named }
}

fn random_color(edit rng: Rng) -> (Text, Rgb) {
  is_short = rng.below(3) == 0
  values = List.filled_by(3, _ => rng.below(if is_short { 16 } else { 256 }))
  digits = values.map(value => value.hex(if is_short { 1 } else { 2 })).join("")
  channels = values.map(value => u8(if is_short { value * 17 } else { value }))
  color = Rgb { red: channels[0], green: channels[1], blue: channels[2] }
  ("#{if rng.below(2) == 0 { digits } else { digits.upper_ascii() }}", color)
}

fn random_wish(edit rng: Rng, scales: [Scale]) -> (Text, Wish) {
  chosen = scales[rng.below(scales.size)]
  tone: Tone = rng.below(101)
  (written, color) = random_color(edit rng)
  match rng.below(7) {
    0 => ("pin {written}", :pinned(color))
    1 => ("pin {chosen.name}", :pinned(chosen.house))
    2 => ("pin {chosen.name} {tone}", :pinned(scale.shade(chosen.house, tone)))
    3 => (chosen.name, :near(chosen, scale.tone_of(chosen.house)))
    else => ("{chosen.name} {tone}", :near(chosen, tone))
  }
}

fn random_pair(edit rng: Rng, roles: [Text], edit themes: List<ThemePlan>) -> Text {
  foregrounds = some_of(edit rng, roles, roles.size - 1)
  backgrounds = some_of(edit rng, roles.filter(role => not foregrounds.has(role)), 3)
  (written, needs) = for_each_theme(edit rng, themes, (edit source) => {
    needed = F64(source.below(400)) / 4.0
    ("{needed}", needed)
  })

  for at, needed in needs {
    for foreground in foregrounds {
      for background in backgrounds {
        themes[at].needs.push(Need { foreground, background, needed })
      }
    }
  }

  "pair {listed(edit rng, foregrounds)} on {listed(edit rng, backgrounds)} = {written}"
}

fn random_gap(edit rng: Rng, roles: [Text], edit themes: List<ThemePlan>) -> Text {
  lefts = some_of(edit rng, roles, roles.size - 1)
  rights = some_of(edit rng, roles.filter(role => not lefts.has(role)), 3)
  (written, spacings) = for_each_theme(edit rng, themes, (edit source) => {
    needed = 1 + source.below([10, 30, 100][source.below(3)])
    word: Text = ["darker", "lighter", "apart", "none"][source.below(4)]
    (if word == "none" { "none" } else { "{needed} {word}" }, (needed, word))
  })

  for at, (needed, direction) in spacings {
    if direction == "none" { continue }
    for role in lefts {
      for other in rights {
        themes[at].gaps.push(PlainGap { role, other, needed, direction })
      }
    }
  }

  "gap {listed(edit rng, lefts)} from {listed(edit rng, rights)} = {written}"
}

// Returns a usual value followed by exceptions in any order, and the value that each theme has.
fn for_each_theme<T: Copy + Owned>(
  edit rng: Rng,
  themes: [ThemePlan],
  draw: fn(edit Rng) -> (Text, T),
) -> (Text, List<T>) {
  (usual_text, usual) = draw(edit rng)
  var parts = List<Text>(), values = List<T>()
  for plan in themes {
    if rng.below(2) == 0 {
      values.push(usual)
    } else {
      (written, exception) = draw(edit rng)
      parts.push("{plan.name}: {written}")
      values.push(exception)
    }
  }

  rng.shuffle(edit parts)
  if parts.size < themes.size or rng.below(2) == 0 { parts.insert(0, usual_text) }
  (listed(edit rng, parts), values)
}

// Returns at least one of the choices, in any order.
fn some_of(edit rng: Rng, choices: [Text], most: Int) -> List<Text> {
  var chosen = copy choices
  rng.shuffle(edit chosen)
  chosen.truncate(1 + max(rng.below(most), rng.below(most)))
  chosen
}

fn listed(edit rng: Rng, items: [Text]) -> Text {
  separators = [", ", ",", " ,\n\t", ", // a, b\n\n  "]
  items.join(separators[rng.below(separators.size)])
}
