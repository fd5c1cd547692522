// Designs for tests, under WCAG 2's formula.
import ./design { Design }
import ./design_file
import ./theme { Theme }

pub const preamble = """
  let linear(c) = if c / 255 <= 0.04045 then c / 255 / 12.92 else ((c / 255 + 0.055) / 1.055) ^ 2.4
  let luminance(r, g, b) = 0.2126 * linear(r) + 0.7152 * linear(g) + 0.0722 * linear(b)
  let above = luminance(fg.r, fg.g, fg.b) + 0.05
  let below = luminance(bg.r, bg.g, bg.b) + 0.05
  let contrast = max(above, below) / min(above, below)
  color gray = #777777
  color blue = #2457d6
  """

pub const palette: Str = embed "../examples/product.design"

pub const plenty = 1_000_000

pub fn design_of(lines: [Str]) -> Design { design_file.parse("{preamble}\n{lines.join("\n")}") }

// Makes the first theme of a design.
pub fn theme_of(lines: [Str]) -> Theme {
  :made(made) = theme.make(design_of(lines).briefs[0], plenty) else panic("it was withheld")
  made
}
