// The page on which people look over the themes and the scales.
//
// The proof that it shows the right colors is built up from small pieces, each of which claims to
// have the bytes that swatches_meaning.stet asks for.
part swatches_meaning

import markup
import ./design { Brief, Gap, Pairing, Scale, is_name }
import ./exports { File }
import ./report
import ./rgb { Rgb }
import ./theme { Theme, Trouble, Verdict }

const style: Html = embed "swatch_style.html"

pub fn page(scales: [Scale], verdicts: [Verdict]) -> File {
  claim result.path == "swatches.html"
  claim every verdict in verdicts {
    if verdict is :made(made) { is_shown(made, result.contents) }
  }

  var html: Html = """
    <!doctype html>
    <html lang="en">
    <meta charset="utf-8">
    <meta name="viewport" content="width=device-width, initial-scale=1">
    <title>Color themes</title>
    {style}
    <h1>Color themes</h1>

    """
  for done, verdict in verdicts {
    invariant every earlier in verdicts[..done] {
      if earlier is :made(made) { is_shown(made, html.text()) }
    }

    html.add(match verdict {
      :made(made) => theme_section(made)
      :withheld(brief, troubles) => withheld_section(brief, troubles)
    })
  }

  html.add("<section>\n<h2>Scales</h2>\n{scales.map(scale_row)}</section>\n</html>\n")
  File { path: "swatches.html", contents: html.into_text() }
}

fn theme_section(made: Theme) -> Html {
  claim is_section(result.text(), made)

  var html: Html = "<section>\n<h2>{made.brief.name}</h2>\n"
  html.add("<h3>Roles</h3>\n<ul class=\"tiles roles\">\n")
  for at, role in made.brief.roles {
    html.add(tile(made.colors[at], role.name, report.origin(made, at)))
  }

  html.add("</ul>\n<h3>Pairings</h3>\n<ul class=\"tiles pairings\">\n")
  for pairing in made.brief.pairings { html.add(sample(made, pairing)) }
  html.add("</ul>\n")
  if not made.brief.gaps.is_empty() { html.add(gap_list(made)) }
  html.add("</section>\n")
  html
}

fn gap_list(made: Theme) -> Html {
  claim every gap in made.brief.gaps { result.text().bytes.contains(gap_tile_start(made, gap)) }

  var html: Html = "<h3>Gaps</h3>\n<ul class=\"tiles gaps\">\n"
  for gap in made.brief.gaps { html.add(gap_tile(made, gap)) }
  html.add("</ul>\n")
  html
}

fn withheld_section(brief: Brief, troubles: [Trouble]) -> Html {
  reasons: List<Html> = report.reasons(brief, troubles).map(reason => "<li>{reason}</li>\n")
  """
    <section>
    <h2>{brief.name}</h2>
    <div class="withheld"><p>This theme is withheld.</p><ul>
    {reasons}</ul></div>
    </section>

    """
}

fn scale_row(scale: Scale) -> Html {
  tiles = scale.shades.map(shade => {
    tile(shade.color, "{shade.tone}", if shade.color == scale.house { "house color" } else { "" })
  })

  "<h3>{scale.name}</h3>\n<ul class=\"tiles scale\">\n{tiles}</ul>\n"
}

fn tile(color: Rgb, name: Str, note: Str) -> Html {
  claim if is_name(name) { result.text().bytes.starts_with(tile_start(color, name)) }

  """
    <li><div class="chip" style="background: rgb({color.red}, {color.green}, {color.blue})"></div>
    <b>{name}</b><code>{color.hex()}</code><small>{note}</small></li>

    """
}

fn sample(made: Theme, pairing: Pairing) -> Html {
  claim result.text().bytes.starts_with(sample_start(made, pairing))

  fg = made.colors[pairing.foreground]
  bg = made.colors[pairing.background]
  contrast = made.brief.formula.contrast(fg, bg) else panic("a theme's pairings have contrasts")
  needed = pairing.needed.without_exponent()
  above = made.brief.roles[pairing.foreground].name
  below = made.brief.roles[pairing.background].name
  var html = sample_chip(fg, bg)
  html.add("<b>{above} on {below}</b>")
  html.add("\n<small>{report.contrast(contrast)}, needs {needed}</small></li>\n")
  html
}

fn sample_chip(fg: Rgb, bg: Rgb) -> Html {
  claim result.text().bytes == text_on_color(fg, bg)

  """
    <li><div class="chip sample" style="background: rgb({bg.red}, {bg.green}, {bg.blue})">
    <span style="color: rgb({fg.red}, {fg.green}, {fg.blue})">The quick brown fox</span></div>

    """
}

fn gap_tile(made: Theme, gap: Gap) -> Html {
  claim result.text().bytes.starts_with(gap_tile_start(made, gap))

  own = made.colors[gap.role]
  other = made.colors[gap.other]
  direction = gap.direction.name
  roles = made.brief.roles
  var html = gap_chip(own, other)
  html.add("<b>{roles[gap.role].name} from {roles[gap.other].name}</b>")
  html.add("\n<small>{gap.measure(own, other)} {direction}, needs {gap.needed}</small></li>\n")
  html
}

// These styles are inline, and not in swatch_style.html, so that only a page with gaps has them.
fn gap_chip(left: Rgb, right: Rgb) -> Html {
  claim result.text().bytes == side_by_side(left, right)

  """
    <li><div class="chip" style="display: flex; overflow: hidden; outline: 1px solid #8886">
    {half(left)}
    {half(right)}</div>

    """
}

// This has its own function and claim because the prover can't match both colors in one string.
fn half(color: Rgb) -> Html {
  claim result.text().bytes == filled_half(color)

  "<div style=\"flex: 1; background: rgb({color.red}, {color.green}, {color.blue})\"></div>"
}
