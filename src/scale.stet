// Grows a scale of shades from one house color.
//
// A shade is named by its tone, which is CIE lightness: 0 is black and 100 is white. Shades of one
// tone give off the same amount of light whatever their color, so they have nearly the same
// contrast. Hue and colorfulness are kept in Oklab, where a blue stays blue as it gets lighter.
import colors
import ./rgb { Rgb }

pub type Tone = Int where 0 <= it <= 100
pub data Shade { tone: Tone, color: Rgb }

// The tones of a design that doesn't list its own. There's an extra one near white for pages.
pub const usual_tones: List<Tone> = [
  0, 5, 10, 15, 20, 25, 30, 35, 40, 45, 50, 55, 60, 65, 70, 75, 80, 85, 90, 95, 98, 100,
]

// Returns the shades at these tones, and the house color itself, from darkest to lightest.
pub fn grow(house: Rgb, tones: [Tone]) -> List<Shade> {
  own_tone = tone_of(house)
  var shades = List<Shade>()
  for tone in 0..=100 {
    if tone == own_tone or tones.has(tone) {
      shades.push(Shade { tone, color: shade(house, tone) })
    }
  }

  shades
}

// Returns the place of a house color in its own scale. The two ends are kept for pure black and
// white, which the highest contrasts need.
pub fn tone_of(house: Rgb) -> Tone {
  if house == rgb.black { return 0 }
  if house == rgb.white { return 100 }
  lightness(Light.of(house).luminance()).round().to_int_clamped(1, 99)
}

pub fn shade(house: Rgb, tone: Tone) -> Rgb {
  own_tone = tone_of(house)
  if tone == own_tone { return house }
  if tone == 0 { return rgb.black }
  if tone == 100 { return rgb.white }

  luminance = luminance_at(tone)
  if house.red == house.green == house.blue { return Light.tinted(0.0, 0.0, luminance).rounded() }

  // A darker shade is the house color in less light. A lighter one also fades toward white.
  (house_lightness, a, b) = colors.rgb(house.red, house.green, house.blue).to_oklab()
  var strength = 1.0 / house_lightness
  if tone > own_tone {
    toward_white = F64(tone - own_tone) / F64(100 - own_tone)
    strength *= (1.0 - toward_white.powi(2)) * (Light.of(house).luminance() / luminance).cbrt()
  }

  most_colorful(a * strength, b * strength, luminance).rounded()
}

// Returns the light with as much of this tint as a screen can show at this luminance. Cutting off
// the channels instead would change both the hue and the tone.
fn most_colorful(a: F64, b: F64, luminance: F64) -> Light {
  full = Light.tinted(a, b, luminance)
  if full.fits_screen() { return full }

  var fits = 0.0, too_much = 1.0
  for _ in 0..24 {
    share = (fits + too_much) / 2.0
    if Light.tinted(a * share, b * share, luminance).fits_screen() {
      fits = share
    } else {
      too_much = share
    }
  }

  Light.tinted(a * fits, b * fits, luminance)
}

// The CIE's curve, which is a straight line near black, and its inverse.
const dark_slope = 24_389.0 / 27.0

fn lightness(luminance: F64) -> F64 {
  if luminance * dark_slope <= 8.0 {
    luminance * dark_slope
  } else {
    116.0 * luminance.cbrt() - 16.0
  }
}

fn luminance_at(tone: Tone) -> F64 {
  if tone <= 8 { F64(tone) / dark_slope } else { ((F64(tone) + 16.0) / 116.0).powi(3) }
}

// Linear sRGB. A screen can show channels from 0 to 1.
type Light { red: F64, green: F64, blue: F64 }

fn Light.of(color: Rgb) -> Light {
  Light { red: decoded(color.red), green: decoded(color.green), blue: decoded(color.blue) }
}

// Returns the light of this luminance whose Oklab coordinates are in the proportion 1 : a : b.
// `colors.oklab` won't do here, since it hides whether a screen can show the color.
fn Light.tinted(a: F64, b: F64, luminance: F64) -> Light {
  long = (1.0 + 0.3963377774 * a + 0.2158037573 * b).powi(3)
  medium = (1.0 - 0.1055613458 * a - 0.0638541728 * b).powi(3)
  short = (1.0 - 0.0894841775 * a - 1.2914855480 * b).powi(3)
  mix = Light {
    red: 4.0767416621 * long - 3.3077115913 * medium + 0.2309699292 * short,
    green: -1.2684380046 * long + 2.6097574011 * medium - 0.3413193965 * short,
    blue: -0.0041960863 * long - 0.7034186147 * medium + 1.7076147010 * short,
  }

  gain = luminance / mix.luminance()
  Light { red: mix.red * gain, green: mix.green * gain, blue: mix.blue * gain }
}

fn Light.luminance(self) -> F64 { 0.2126 * @red + 0.7152 * @green + 0.0722 * @blue }

// The margin lets in a color on the edge of sRGB that arithmetic has put just outside. It's far
// less than one channel value.
fn Light.fits_screen(self) -> Bool {
  [@red, @green, @blue].all(channel => -1e-6 <= channel <= 1.0 + 1e-6)
}

fn Light.rounded(self) -> Rgb {
  Rgb { red: encoded(@red), green: encoded(@green), blue: encoded(@blue) }
}

fn decoded(channel: u8) -> F64 { colors.srgb_to_linear(F64(channel) / 255.0) }

fn encoded(light: F64) -> u8 {
  u8((colors.linear_to_srgb(light) * 255.0).round().to_int(0, 255) else panic("outside sRGB"))
}
