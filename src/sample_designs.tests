// Designs for tests.
import ./design { Design }
import ./design_file
import ./theme { Theme, Verdict }

// The usual start for a design: WCAG 2's formula, and two house colors.
pub const preamble = """
  let linear(c) = if c / 255 <= 0.04045 then c / 255 / 12.92 else ((c / 255 + 0.055) / 1.055) ^ 2.4
  let luminance(r, g, b) = 0.2126 * linear(r) + 0.7152 * linear(g) + 0.0722 * linear(b)
  let above = luminance(fg.r, fg.g, fg.b) + 0.05
  let below = luminance(bg.r, bg.g, bg.b) + 0.05
  let contrast = max(above, below) / min(above, below)
  color gray = #777777
  color blue = #2457d6
  """

// Another start for a design: a simple formula, and five grays whose channels are 0, 59, 119, 185
// and 255.
pub const few_grays = """
  let contrast = abs(fg.g - bg.g)
  shades 0, 25, 50, 75, 100
  color gray = #777
  """

pub const palette: Str = embed "../examples/product.design"

// An effort that no search in these tests uses up.
pub const plenty = 1_000_000

// Returns the text of a design file. The first of the lines is its eighth.
pub fn with_preamble(lines: [Str]) -> Text { "{preamble}\n{lines.join("\n")}" }

pub fn design_of(lines: [Str]) -> Design { design_file.parse(with_preamble(lines)) }

// Gives the lines one theme, named "only", and returns what becomes of it.
pub fn verdict_of(lines: [Str], effort: Size = plenty) -> Verdict {
  theme.make(design_of(["themes only"] + lines).briefs[0], effort)
}

// Gives the lines one theme, which has to be made.
pub fn theme_of(lines: [Str], name: Str = "only") -> Theme {
  brief = design_of(["themes {name}"] + lines).briefs[0]
  :made(made) = theme.make(brief, plenty) else panic("it was withheld")
  made
}
