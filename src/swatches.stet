// The page on which people look over the themes and the scales.
import markup
import ./design { Brief, Pairing, Scale }
import ./exports { File }
import ./report
import ./rgb { Rgb }
import ./theme { Theme, Trouble, Verdict }

const style: Html = embed "swatch_style.html"

pub fn page(scales: [Scale], verdicts: [Verdict]) -> File {
  themes = verdicts.map(verdict => match verdict {
    :made(made) => theme_section(made)
    :withheld(brief, troubles) => withheld_section(brief, troubles)
  })

  html: Html = """
    <!doctype html>
    <html lang="en">
    <meta charset="utf-8">
    <meta name="viewport" content="width=device-width, initial-scale=1">
    <title>Color themes</title>
    {style}
    <h1>Color themes</h1>
    {themes}<section>
    <h2>Scales</h2>
    {scales.map(scale_row)}</section>
    </html>

    """
  File { path: "swatches.html", contents: html.into_text() }
}

fn theme_section(made: Theme) -> Html {
  roles = List.filled_by(made.colors.size, at => {
    tile(made.colors[at], made.brief.roles[at].name, report.origin(made, at))
  })

  """
    <section>
    <h2>{made.brief.name}</h2>
    <h3>Roles</h3>
    <ul class="tiles roles">
    {roles}</ul>
    <h3>Pairings</h3>
    <ul class="tiles pairings">
    {made.brief.pairings.map(pairing => sample(made, pairing))}</ul>
    </section>

    """
}

fn withheld_section(brief: Brief, troubles: [Trouble]) -> Html {
  reasons: List<Html> = troubles.map(found => "<li>{report.trouble(brief, found)}</li>\n")
  """
    <section>
    <h2>{brief.name}</h2>
    <div class="withheld"><p>This theme is withheld.</p><ul>
    {reasons}</ul></div>
    </section>

    """
}

fn scale_row(scale: Scale) -> Html {
  tiles = scale.shades.map(shade => {
    tile(shade.color, "{shade.tone}", if shade.color == scale.house { "house color" } else { "" })
  })

  "<h3>{scale.name}</h3>\n<ul class=\"tiles scale\">\n{tiles}</ul>\n"
}

fn tile(color: Rgb, name: Str, note: Str) -> Html {
  """
    <li><div class="chip" style="background: rgb({color.red}, {color.green}, {color.blue})"></div>
    <b>{name}</b><code>{color.hex()}</code><small>{note}</small></li>

    """
}

fn sample(made: Theme, pairing: Pairing) -> Html {
  fg = made.colors[pairing.foreground]
  bg = made.colors[pairing.background]
  contrast = made.brief.formula.contrast(fg, bg) else panic("a theme's pairings have contrasts")
  """
    <li><div class="chip sample" style="background: rgb({bg.red}, {bg.green}, {bg.blue})">
    <span style="color: rgb({fg.red}, {fg.green}, {fg.blue})">The quick brown fox</span></div>
    <b>{report.pairing_name(made.brief, pairing)}</b>
    <small>{report.contrast(contrast)}, needs {pairing.needed.without_exponent()}</small></li>

    """
}
