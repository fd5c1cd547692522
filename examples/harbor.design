// Harbor's house colors, in three themes.
color navy = #2457d6
color slate = #64748b
color sun = #ffcc00
color coral = #d92d20
color kelp = #12805c

// The contrast ratio of WCAG 2, from 1 to 21.
let linear(c) = if c / 255 <= 0.04045 then c / 255 / 12.92 else ((c / 255 + 0.055) / 1.055) ^ 2.4
let luminance(r, g, b) = 0.2126 * linear(r) + 0.7152 * linear(g) + 0.0722 * linear(b)
let above = luminance(fg.r, fg.g, fg.b) + 0.05
let below = luminance(bg.r, bg.g, bg.b) + 0.05
let contrast = max(above, below) / min(above, below)

themes light, dark, high-contrast
system light, dark: dark, contrast: high-contrast

role page = pin slate 98, dark: pin slate 5, high-contrast: pin #ffffff
role card = slate 100, dark: slate 15
role border = slate 70, dark: slate 40
role text = slate 10, dark: slate 95, high-contrast: slate 0
role muted-text = slate 55, dark: slate 60
role link = navy, dark: navy 65
role error = coral, dark: coral 65
role success = kelp, dark: kelp 65
role button = navy
role button-hover = navy
role button-label = navy 100
role badge = pin sun
role badge-label = sun 30

pair text on page, card = 7, high-contrast: 15
pair muted-text, link, error, success on page, card = 4.5, high-contrast: 7
pair border, button, button-hover on page, card = 3, high-contrast: 4.5
pair button-label on button, button-hover = 4.5, high-contrast: 7
pair badge-label on badge = 4.5, high-contrast: 10

gap button-hover from button = 5 darker, dark: 5 lighter
gap muted-text from text = 10 apart, high-contrast: none
