// What a design team asks for, once their file has been read.
import ./formula { Formula }
import ./rgb { Rgb }
import ./scale { Shade, Tone }

pub data Design { scales: List<Scale>, briefs: List<Brief>, system: SystemThemes? }

// Names go into style sheets, XML and file names as they are. With no capitals or underscores, two
// of them stay distinct on Android, and on a disk that ignores case.
pub type Name = Text where is_name(it)

pub fn is_name(text: Str) -> Bool {
  text.get(0) is some('a'..='z') and text.bytes.all(c => c is 'a'..='z' | '0'..='9' | '-')
}

// The names of the themes that follow a visitor's system settings.
pub data SystemThemes { usual: Text, by_setting: Map<SystemSetting, Text> }

// Where a visitor has several of these, the later one wins.
pub table SystemSetting | word: Str {
  dark                  | "dark"
  contrast              | "contrast"
  dark_contrast         | "dark-contrast"
}

// A house color and its shades.
pub data Scale { name: Text, house: Rgb, shades: List<Shade> } where not shades.is_empty()

// All that's asked of one theme.
pub data Brief {
  name: Name,
  formula: Formula,
  roles: List<Role>,
  pairings: List<Pairing>,
  gaps: List<Gap>,
}
  where every pairing in pairings {
    pairing.foreground < roles.size
      and pairing.background < roles.size
      and pairing.foreground != pairing.background
  },
    every gap in gaps {
      gap.role < roles.size and gap.other < roles.size and gap.role != gap.other
    }

pub data Role { name: Name, wish: Wish }

pub type Wish =
  | pinned(Rgb)                     // exactly this color
  | near(scale: Scale, tone: Tone)  // any shade of this scale, and the nearer this tone the better

// One role that sits on another. Both are positions in the brief's roles.
pub data Pairing { foreground: Size, background: Size, needed: F64 }

// One role whose tone has to differ from another's. Both are positions in the brief's roles.
pub data Gap { role: Size, other: Size, needed: Width, direction: Direction }

pub type Width = Int where 1 <= it <= 100  // in tones

pub table Direction | wording: Str {
  darker            | "darker than"
  lighter           | "lighter than"
  apart             | "apart from"
}

// Returns how far `own` is from `other` in this direction, which is negative on the wrong side.
pub fn Direction.distance(self, own: Tone, other: Tone) -> Int {
  match self {
    :darker => other - own
    :lighter => own - other
    :apart => (own - other).abs()
  }
}

pub fn Gap.measure(self, own: Rgb, other: Rgb) -> Int {
  @direction.distance(scale.tone_of(own), scale.tone_of(other))
}

// Anything that's asked of two roles together.
pub type Demand = pairing(Pairing) | gap(Gap)

// The pairings come first, since a conflict is reported in this order.
pub fn Brief.demands(self) -> List<Demand> {
  @pairings.map(pairing => Demand.pairing(pairing)) + @gaps.map(gap => Demand.gap(gap))
}
