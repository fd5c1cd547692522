import random
import ./design_file
import ./sample_designs { design_of, plenty, theme_of, verdict_of }
import ./theme { Verdict }

fn refusal(verdict: Verdict) -> Text {
  :withheld(brief, troubles) = verdict else return "made"
  withheld(brief, troubles)
}

expect [4.499, 21.0, 4.35, 0.0000001].map(value => contrast(value))
  == ["4.49", "21", "4.35", "0.00"]

// A formula with a sign, as APCA has, can give a negative contrast.
expect [-0.001, -63.066, -9.999, -4.5].map(value => contrast(value))
  == ["-0.01", "-63.07", "-10.00", "-4.5"]

test "a contrast is never shown as more than it is" (numerator: i32, denominator: u16) {
  value = F64(numerator) / (F64(denominator) + 1.0)
  expect contrast(value).to_float() is some(shown) and value - 0.010001 < shown <= value
}

test "only a role that passed up a nearer shade is reported as moved" {
  only = theme_of([
    "role page = pin #fff",
    "role text = gray 50",
    "role link = blue 31",
    "pair text, link on page = 4.5",
  ])
  expect made(only) == "only: 3 roles, 2 pairings met\n  text is gray 45, moved from 50\n"
  expect origin(only, 0) == "pinned" and origin(only, 2) == "blue 30"
}

test "each separate trouble is named" {
  lines = [
    "role page = pin #fff",
    "role banner = pin #000",
    "role badge = pin #777",
    "role link = blue",
    "role text = gray",
    "pair text on badge, page = 7",
    "pair link on page, banner = 7",
  ]
  expect refusal(verdict_of(lines, effort: 1000)) == """
    only: withheld
      text on badge needs 7, but the most that it can have is 4.68
      these can't all be met: link on page needs 7; link on banner needs 7

    """
}

test "a gap that's declared twice counts twice, and the wider one is met too" {
  only = theme_of([
    "role page = pin #fff",
    "role card = gray 100",
    "gap card, card from page = 5 darker",
    "gap card from page = 10 darker",
  ])
  expect made(only)
    == "only: 2 roles, 0 pairings and 3 gaps met\n  card is gray 90, moved from 100\n"
}

test "each gap that can't be met is named, and no other" {
  lines = [
    "role page = pin #fff",
    "role card = pin #f7f7f7",
    "role a = gray",
    "role b = blue",
    "gap card from page = 1 lighter",
    "gap card from page = 4 apart",
    "gap a from b, page = 5 darker",
    "gap a from b = 5 apart",
    "gap a from b = 5 lighter",
  ]
  expect refusal(verdict_of(lines, effort: 1000)) == """
    only: withheld
      card must be 1 lighter than page, but can be at most -3
      card must be 4 apart from page, but can be at most 3
      these can't all be met: a must be 5 darker than b; a must be 5 lighter than b

    """
}

test "a pairing for which the formula gives no number says so" {
  brief = design_of(["themes only", "role a = gray", "role b = gray"]).briefs[0]
  expect trouble(brief, :out_of_reach(Pairing { foreground: 1, background: 0, needed: 3.0 }, none))
    == "b on a needs 3, but the formula gives no number for it"
}

test "a search that ran out of effort says so, and where" {
  lines = [
    "role a = gray",
    "role b = gray",
    "role c = gray",
    "role d = gray",
    "role e = gray",
    "role f = gray",
    "role aside = blue",
    "pair a on b, c, d, e, f = 2",
    "pair b on c, d, e, f = 2",
    "pair c on d, e, f = 2",
    "pair d on e, f = 2",
    "pair e on f = 2",
  ]
  expect refusal(verdict_of(lines, effort: 0))
    == "only: withheld\n  no shades were found for a, b, c, d, e, f: a higher --effort searches longer\n"
  expect refusal(verdict_of(lines)).contains("these can't all be met")
}

// Returns a theme with a few knots of roles that compete for five grays. Some share a page.
fn knotted_brief(seed: u64) -> Brief {
  var rng = random.new(seed)
  var lines: List<Text> = [
    "let contrast = abs(fg.g - bg.g)",
    "shades 0, 25, 50, 75, 100",
    "color gray = #777",
    "themes only",
    "role page = {["gray 100", "pin #fff"][rng.below(2)]}",
  ]
  for knot in 0..rng.between(2, 3) {
    roles = List.filled_by(rng.between(4, 7), at => "r{knot}-{at}")
    for at, role in roles {
      lines.push("role {role} = gray {rng.below(101)}")
      if rng.below(4) == 0 { lines.push("pair {role} on page = 50") }
      for other in roles[..at] {
        match rng.below(8) {
          0 => {}
          1..=4 => lines.push("gap {role} from {other} = {[25, 25, 50][rng.below(3)]} apart")
          else => lines.push("pair {role} on {other} = {[50, 50, 100][rng.below(3)]}")
        }
      }
    }
  }

  design_file.parse(lines.join("\n")).briefs[0]
}

// A theme that's made is proved to meet all that's asked of it, so this needs no model.
fn can_work_with(brief: Brief, is_kept: fn(Demand) -> Bool) -> Bool {
  pairings = brief.pairings.filter(pairing => is_kept(:pairing(pairing)))
  gaps = brief.gaps.filter(gap => is_kept(:gap(gap)))
  theme.make(Brief { ..brief, pairings, gaps }, plenty) is :made(_)
}

// Returns what follows `start` on each line of a report that has it.
fn lines_after(text: Str, start: Str) -> List<Text> {
  text.lines().filter_map(line => line.cut_text(start).1.map(rest => "{rest}"))
}

test "at any effort, a theme can work without what its report names" (seed: u64) {
  set_time_limit(120s)
  brief = knotted_brief(seed)
  for effort in [0, 1, 3, 10, 30, plenty] {
    :withheld(_, troubles) = theme.make(brief, effort) else continue
    text = withheld(brief, troubles)
    listed = lines_after(text, "can't all be met: ").flat_map(line => line.split_text("; ").list())
    unplaced = lines_after(text, "no shades were found for ")
      .flat_map(line => line.cut(':').0.split_text(", ").list())

    expect can_work_with(brief, demand => {
      wording = need(brief, demand)
      not listed.has(wording)
        and not text.contains("  {wording}, but")
        and not wording.words().any(word => unplaced.has(word))
    })
  }
}

test "at any effort, a conflict needs all that it lists, or the report says to search longer" (
  seed: u64,
) {
  set_time_limit(120s)
  brief = knotted_brief(seed)
  for effort in [0, 1, 3, 10, 30, plenty] {
    :withheld(_, troubles) = theme.make(brief, effort) else continue
    lines = withheld(brief, troubles).lines().map(line => "{line}")
    for at, line in lines {
      (_, some(listed)) = line.cut_text("can't all be met: ") else continue
      if lines.get(at + 1) is some(next) and next.starts_with("  some of those") {
        expect next.ends_with("a higher --effort searches longer") and effort < plenty
        continue
      }

      wordings = listed.split_text("; ").list()
      for spared in wordings {
        expect can_work_with(brief, demand => {
          need(brief, demand) != spared and wordings.has(need(brief, demand))
        })
      }
    }
  }
}
