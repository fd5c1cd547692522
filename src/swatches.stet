// The page on which people look over the themes and the scales.
part swatches_meaning

import markup
import ./design { Brief, Gap, Name, Pairing, Scale, is_name }
import ./exports { File }
import ./report
import ./rgb { Rgb }
import ./theme { Theme, Trouble, Verdict }

const style: Html = embed "swatch_style.html"

pub fn page(scales: [Scale], verdicts: [Verdict]) -> File {
  claim result.path == "swatches.html"
  claim every verdict in verdicts {
    if verdict is :made(made) { is_shown(made, result.contents) }
  }

  var html: Html = """
    <!doctype html>
    <html lang="en">
    <meta charset="utf-8">
    <meta name="viewport" content="width=device-width, initial-scale=1">
    <title>Color themes</title>
    {style}
    <h1>Color themes</h1>

    """
  for done, verdict in verdicts {
    invariant every earlier in verdicts[..done] {
      if earlier is :made(made) { is_shown(made, html.text()) }
    }

    append(edit html, match verdict {
      :made(made) => theme_section(made)
      :withheld(brief, troubles) => withheld_section(brief, troubles)
    })
  }

  append(edit html, "<section>\n<h2>Scales</h2>\n{scales.map(scale_row)}</section>\n</html>\n")
  File { path: "swatches.html", contents: html.into_text() }
}

fn theme_section(made: Theme) -> Html {
  claim is_section(result.text(), made)

  var html = section_start(made.brief.name)
  append(edit html, "<h3>Roles</h3>\n<ul class=\"tiles roles\">\n")
  for at, role in made.brief.roles {
    append(edit html, tile(made.colors[at], role.name, report.origin(made, at)))
  }

  append(edit html, "</ul>\n<h3>Pairings</h3>\n<ul class=\"tiles pairings\">\n")
  for pairing in made.brief.pairings { append(edit html, sample(made, pairing)) }
  append(edit html, "</ul>\n")
  if not made.brief.gaps.is_empty() { append(edit html, gap_list(made)) }
  append(edit html, "</section>\n")
  html
}

fn gap_list(made: Theme) -> Html {
  claim every gap in made.brief.gaps { result.text().bytes.contains(gap_tile_start(made, gap)) }

  var html: Html = "<h3>Gaps</h3>\n<ul class=\"tiles gaps\">\n"
  for gap in made.brief.gaps { append(edit html, gap_tile(made, gap)) }
  append(edit html, "</ul>\n")
  html
}

fn section_start(name: Name) -> Html {
  claim result.text() == "<section>\n<h2>{name}</h2>\n"

  "<section>\n<h2>{name}</h2>\n"
}

// This is `Html.add`, with the claims that the page's proof needs.
fn append(edit html: Html, more: Html) {
  claim html.text().bytes == (old html).text().bytes + more.text().bytes
  claim html.text().bytes.contains(more.text())

  html.add(more)
}

fn withheld_section(brief: Brief, troubles: [Trouble]) -> Html {
  reasons: List<Html> = report.reasons(brief, troubles).map(reason => "<li>{reason}</li>\n")
  """
    <section>
    <h2>{brief.name}</h2>
    <div class="withheld"><p>This theme is withheld.</p><ul>
    {reasons}</ul></div>
    </section>

    """
}

fn scale_row(scale: Scale) -> Html {
  tiles = scale.shades.map(shade => {
    tile(shade.color, "{shade.tone}", if shade.color == scale.house { "house color" } else { "" })
  })

  "<h3>{scale.name}</h3>\n<ul class=\"tiles scale\">\n{tiles}</ul>\n"
}

fn tile(color: Rgb, name: Str, note: Str) -> Html {
  claim if is_name(name) { result.text().bytes.starts_with(tile_start(color, name)) }

  """
    <li><div class="chip" style="background: rgb({color.red}, {color.green}, {color.blue})"></div>
    <b>{name}</b><code>{color.hex()}</code><small>{note}</small></li>

    """
}

fn sample(made: Theme, pairing: Pairing) -> Html {
  claim result.text().bytes.starts_with(sample_start(made, pairing))

  fg = made.colors[pairing.foreground]
  bg = made.colors[pairing.background]
  contrast = made.brief.formula.contrast(fg, bg) else panic("a theme's pairings have contrasts")
  needed = pairing.needed.without_exponent()
  roles = made.brief.roles
  var html = sample_chip(fg, bg)
  html.add(caption(roles[pairing.foreground].name, roles[pairing.background].name))
  html.add("\n<small>{report.contrast(contrast)}, needs {needed}</small></li>\n")
  html
}

fn sample_chip(fg: Rgb, bg: Rgb) -> Html {
  claim result.text().bytes == text_on_color(fg, bg)

  """
    <li><div class="chip sample" style="background: rgb({bg.red}, {bg.green}, {bg.blue})">
    <span style="color: rgb({fg.red}, {fg.green}, {fg.blue})">The quick brown fox</span></div>

    """
}

fn caption(above: Name, below: Name) -> Html {
  claim result.text() == "<b>{above} on {below}</b>"

  "<b>{above} on {below}</b>"
}

fn gap_tile(made: Theme, gap: Gap) -> Html {
  claim result.text().bytes.starts_with(gap_tile_start(made, gap))

  own = made.colors[gap.role]
  other = made.colors[gap.other]
  direction = gap.direction.name
  roles = made.brief.roles
  var html = gap_chip(own, other)
  html.add(gap_caption(roles[gap.role].name, roles[gap.other].name))
  html.add("\n<small>{gap.measure(own, other)} {direction}, needs {gap.needed}</small></li>\n")
  html
}

// These styles aren't in swatch_style.html, since a page with no gaps has to stay as it was.
fn gap_chip(left: Rgb, right: Rgb) -> Html {
  claim result.text().bytes == side_by_side(left, right)

  """
    <li><div class="chip" style="display: flex; overflow: hidden; outline: 1px solid #8886">
    {half(left)}
    {half(right)}</div>

    """
}

fn half(color: Rgb) -> Html {
  claim result.text().bytes == filled_half(color)

  "<div style=\"flex: 1; background: rgb({color.red}, {color.green}, {color.blue})\"></div>"
}

fn gap_caption(role: Name, other: Name) -> Html {
  claim result.text() == "<b>{role} from {other}</b>"

  "<b>{role} from {other}</b>"
}
