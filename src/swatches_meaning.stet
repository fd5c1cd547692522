// What the page has to show of a theme. Keep this apart from the code that writes the page.
part of swatches

pub spec fn is_shown(made: Theme, html: [u8]) -> Bool {
  any section: Text { html.contains(section) and is_section(section, made) }
}

// After the theme's name, each role has a tile in its color, and each pairing and each gap is shown
// in its two. This doesn't say where the section ends.
spec fn is_section(html: [u8], made: Theme) -> Bool {
  html.starts_with("<section>\n<h2>{made.brief.name}</h2>")
    and (every at, role in made.brief.roles {
      html.contains(tile_start(made.colors[at], role.name))
    })
    and (every pairing in made.brief.pairings { html.contains(sample_start(made, pairing)) })
    and every gap in made.brief.gaps { html.contains(gap_tile_start(made, gap)) }
}

spec fn tile_start(color: Rgb, name: Str) -> [u8] {
  "<li><div class=\"chip\" style=\"background: ".bytes
    + painted(color)
    + "\"></div>\n<b>{name}</b><code>".bytes
    + rgb.long_form(color)
    + "</code>".bytes
}

spec fn sample_start(made: Theme, pairing: Pairing) -> [u8] {
  (above, below) = (pairing.foreground, pairing.background)
  if max(above, below) >= made.colors.size { return [] }
  text_on_color(made.colors[above], made.colors[below])
    + "<b>{made.brief.roles[above].name} on {made.brief.roles[below].name}</b>".bytes
}

spec fn text_on_color(text: Rgb, ground: Rgb) -> [u8] {
  "<li><div class=\"chip sample\" style=\"background: ".bytes
    + painted(ground)
    + "\">\n<span style=\"color: ".bytes
    + painted(text)
    + "\">The quick brown fox</span></div>\n".bytes
}

spec fn gap_tile_start(made: Theme, gap: Gap) -> [u8] {
  if max(gap.role, gap.other) >= made.colors.size { return [] }
  side_by_side(made.colors[gap.role], made.colors[gap.other])
    + "<b>{made.brief.roles[gap.role].name} from {made.brief.roles[gap.other].name}</b>".bytes
}

spec fn side_by_side(left: Rgb, right: Rgb) -> [u8] {
  "<li><div class=\"chip\" style=\"display: flex; overflow: hidden; outline: 1px solid #8886".bytes
    + "\">\n".bytes
    + filled_half(left)
    + "\n".bytes
    + filled_half(right)
    + "</div>\n".bytes
}

spec fn filled_half(color: Rgb) -> [u8] {
  "<div style=\"flex: 1; background: ".bytes + painted(color) + "\"></div>".bytes
}

spec fn painted(color: Rgb) -> [u8] { "rgb({color.red}, {color.green}, {color.blue})".bytes }
