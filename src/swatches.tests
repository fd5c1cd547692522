import ./sample_designs { design_of, plenty }

test "the page shows roles, pairings, scales, and why a theme is withheld" {
  given = design_of([
    "themes light, dim",
    "role page = pin #fff, dim: pin #777",
    "role link = blue",
    "pair link on page = 6",
  ])
  html = page(given.scales, given.briefs.map(brief => theme.make(brief, plenty))).contents
  [_, light, dim, scales] = html.split_text("<section>").list() else panic("expected 3 sections")

  expect light.contains(`rgb(36, 87, 214)"></div>` + "\n<b>link</b><code>#2457d6</code>")
  expect light.contains(`<span style="color: rgb(36, 87, 214)">`)
  expect light.contains("<b>link on page</b>\n<small>6.15, needs 6</small>")
  expect dim.contains("link on page needs 6, but the most that it can have is 4.68")
  expect not dim.contains("rgb(")
  expect scales.contains("<b>41</b><code>#2457d6</code><small>house color</small>")
}

test "a gap is shown as its two colors, with what it has and needs, in the themes that have it" {
  given = design_of([
    "themes light, plain",
    "role page = pin #fff",
    "role card = pin #f7f7f7",
    "gap card from page = 2 darker, plain: none",
  ])
  html = page(given.scales, given.briefs.map(brief => theme.make(brief, plenty))).contents
  [_, light, plain, _] = html.split_text("<section>").list() else panic("expected 3 sections")

  expect light.contains("""
    <div style="flex: 1; background: rgb(247, 247, 247)"></div>
    <div style="flex: 1; background: rgb(255, 255, 255)"></div></div>
    <b>card from page</b>
    <small>3 darker, needs 2</small></li>
    """)
  expect light.contains("<h3>Gaps</h3>") and not plain.lower_ascii().contains("gap")
}
