import ./sample_designs { design_of, plenty }

test "the page shows roles, pairings, scales, and why a theme is withheld" {
  given = design_of([
    "themes light, dim",
    "role page = pin #fff, dim: pin #777",
    "role link = blue",
    "pair link on page = 6",
  ])
  html = page(given.scales, given.briefs.map(brief => theme.make(brief, plenty))).contents
  [_, light, dim, scales] = html.split_text("<section>").list() else panic("expected 3 sections")

  expect light.contains(`rgb(36, 87, 214)"></div>` + "\n<b>link</b><code>#2457d6</code>")
  expect light.contains(`<span style="color: rgb(36, 87, 214)">`)
  expect light.contains("<b>link on page</b>\n<small>6.15, needs 6</small>")
  expect dim.contains("link on page needs 6, but the most that it can have is 4.68")
  expect not dim.contains("rgb(")
  expect scales.contains("<b>41</b><code>#2457d6</code><small>house color</small>")
}
