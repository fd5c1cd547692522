import math

const every_tone: List<Tone> = List.filled_by(101, tone => tone)

fn color(text: Str) -> Rgb { rgb.parse(text) else panic("not a color") }

fn hue_in_degrees(of: Rgb) -> F64 {
  (_, a, b) = colors.rgb(of.red, of.green, of.blue).to_oklab()
  b.atan2(a) * 180.0 / math.pi
}

fn expect_even_scale(house: Rgb) {
  shades = grow(house, every_tone)
  expect shades[0].color == rgb.black and shades[100].color == rgb.white
  expect shades[tone_of(house)].color == house

  var previous = -1.0
  for found in shades {
    measured = lightness(Light.of(found.color).luminance())
    expect measured > previous
    expect tone_of(found.color) == found.tone
    expect measured.is_near(F64(found.tone), if found.color == house { 1.0 } else { 0.3 })
    previous = measured
  }
}

test "a scale rises evenly from black to white through the house color" (house: Rgb) {
  expect_even_scale(house)
}

test "the scales of colors on the edges of sRGB rise evenly from black to white" {
  edges: [u8; 4] = [0, 1, 254, 255]
  expect_even_scale(Rgb {
    red: edges[each(0..4)],
    green: edges[each(0..4)],
    blue: edges[each(0..4)],
  })
}

test "grays match the CIE's lightness" {
  expect grow(rgb.black, [10, 50, 90]).map(found => found.color.hex())
    == ["#000000", "#1b1b1b", "#777777", "#e2e2e2"]
}

test "any color has a whole tone, and only black and white are at the ends" {
  expect ["#000", "#000001", "#0f62fe", "#f7f7f7", "#fefefe", "#fff"].map(
    text => tone_of(color(text))
  ) == [0, 1, 47, 97, 99, 100]
}

test "a scale has each tone once and in order, with the house color's among them" {
  expect grow(color("#2457d6"), [90, 10, 90]).map(found => found.tone) == [10, 41, 90]
  expect grow(color("#2457d6"), []) == [Shade { tone: 41, color: color("#2457d6") }]
}

test "shades keep the house color's hue" {
  house = color(each("#2457d6", "#0000ff", "#d92d20", "#ffcc00", "#12805c"))
  expect hue_in_degrees(shade(house, each(20..=90))).is_near(hue_in_degrees(house), 2.0)
}
