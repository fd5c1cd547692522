// What the page has to show of a theme. Keep this apart from the code that writes the page.
part of swatches

pub spec fn is_shown(made: Theme, html: [u8]) -> Bool {
  any section: Text { html.contains(section) and is_section(section, made) }
}

// After the theme's name, each role has a tile in its color, and each pairing a sample in its two.
// This doesn't say where the section ends.
spec fn is_section(html: [u8], made: Theme) -> Bool {
  html.starts_with("<section>\n<h2>{made.brief.name}</h2>")
    and (every at, role in made.brief.roles {
      html.contains(tile_start(made.colors[at], role.name))
    })
    and every pairing in made.brief.pairings { html.contains(sample_start(made, pairing)) }
}

spec fn tile_start(color: Rgb, name: Str) -> [u8] {
  "<li><div class=\"chip\" style=\"background: ".bytes
    + painted(color)
    + "\"></div>\n<b>{name}</b><code>".bytes
    + rgb.long_form(color)
    + "</code>".bytes
}

spec fn sample_start(made: Theme, pairing: Pairing) -> [u8] {
  (above, below) = (pairing.foreground, pairing.background)
  if max(above, below) >= made.colors.size { return [] }
  text_on_color(made.colors[above], made.colors[below])
    + "<b>{made.brief.roles[above].name} on {made.brief.roles[below].name}</b>".bytes
}

spec fn text_on_color(text: Rgb, ground: Rgb) -> [u8] {
  "<li><div class=\"chip sample\" style=\"background: ".bytes
    + painted(ground)
    + "\">\n<span style=\"color: ".bytes
    + painted(text)
    + "\">The quick brown fox</span></div>\n".bytes
}

spec fn painted(color: Rgb) -> [u8] { "rgb({color.red}, {color.green}, {color.blue})".bytes }
