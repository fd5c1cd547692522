import ./sample_designs { design_of, theme_of }

fn refusal(lines: [Str], effort: Size) -> Text {
  verdict = theme.make(design_of(["themes only"] + lines).briefs[0], effort)
  :withheld(brief, troubles) = verdict else return "made"
  withheld(brief, troubles)
}

expect [4.499, 21.0, 4.35, 0.0000001].map(value => contrast(value))
  == ["4.49", "21", "4.35", "0.00"]

// A formula with a sign, as APCA has, can give a negative contrast.
expect [-0.001, -63.066, -9.999, -4.5].map(value => contrast(value))
  == ["-0.01", "-63.07", "-10.00", "-4.5"]

test "a contrast is never shown as more than it is" (numerator: i32, denominator: u16) {
  value = F64(numerator) / (F64(denominator) + 1.0)
  expect contrast(value).to_float() is some(shown) and value - 0.010001 < shown <= value
}

test "only a role that passed up a nearer shade is reported as moved" {
  only = theme_of([
    "themes only",
    "role page = pin #fff",
    "role text = gray 50",
    "role link = blue 31",
    "pair text, link on page = 4.5",
  ])
  expect made(only) == "only: 3 roles, 2 pairings met\n  text is gray 45, moved from 50\n"
  expect origin(only, 0) == "pinned" and origin(only, 2) == "blue 30"
}

test "each separate trouble is named" {
  lines = [
    "role page = pin #fff",
    "role banner = pin #000",
    "role badge = pin #777",
    "role link = blue",
    "role text = gray",
    "pair text on badge, page = 7",
    "pair link on page, banner = 7",
  ]
  expect refusal(lines, 1000) == """
    only: withheld
      text on badge needs 7, but the most that it can have is 4.68
      these can't all be met: link on page needs 7; link on banner needs 7

    """
}

test "a gap that's declared twice counts twice, and the wider one is met too" {
  only = theme_of([
    "themes only",
    "role page = pin #fff",
    "role card = gray 100",
    "gap card, card from page = 5 darker",
    "gap card from page = 10 darker",
  ])
  expect made(only)
    == "only: 2 roles, 0 pairings and 3 gaps met\n  card is gray 90, moved from 100\n"
}

test "each gap that can't be met is named, and no other" {
  lines = [
    "role page = pin #fff",
    "role card = pin #f7f7f7",
    "role a = gray",
    "role b = blue",
    "gap card from page = 1 lighter",
    "gap card from page = 4 apart",
    "gap a from b, page = 5 darker",
    "gap a from b = 5 apart",
    "gap a from b = 5 lighter",
  ]
  expect refusal(lines, 1000) == """
    only: withheld
      card must be 1 lighter than page, but can be at most -3
      card must be 4 apart from page, but can be at most 3
      these can't all be met: a must be 5 darker than b; a must be 5 lighter than b

    """
}

test "a pairing for which the formula gives no number says so" {
  brief = design_of(["themes only", "role a = gray", "role b = gray"]).briefs[0]
  expect trouble(brief, :out_of_reach(Pairing { foreground: 1, background: 0, needed: 3.0 }, none))
    == "b on a needs 3, but the formula gives no number for it"
}

test "a search that ran out of effort says so, and where" {
  lines = [
    "role a = gray",
    "role b = gray",
    "role c = gray",
    "role d = gray",
    "role e = gray",
    "role f = gray",
    "role aside = blue",
    "pair a on b, c, d, e, f = 2",
    "pair b on c, d, e, f = 2",
    "pair c on d, e, f = 2",
    "pair d on e, f = 2",
    "pair e on f = 2",
  ]
  expect refusal(lines, 0)
    == "only: withheld\n  no shades were found for a, b, c, d, e, f: a higher --effort searches longer\n"
  expect refusal(lines, 1_000_000).contains("these can't all be met")
}
