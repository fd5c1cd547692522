// What the command finds with the usual effort, and what it says when the effort runs out.
import server/scenarios { CommandResult }
import ./main { run_design, run_text, white_page, with_tool, written }
import ./sample_designs { few_grays, palette }

test "if the effort runs out before any answer, that theme alone is withheld" with scenarios {
  tangled = """
    {few_grays}
    themes easy, hard
    role a = gray 75
    role b = gray 75
    role c = gray 50
    role d = gray 25
    pair a on b, d = 0, hard: 100
    pair a on c = 0, hard: 50
    pair b on c = 0, hard: 100
    pair b on d = 0, hard: 50
    pair c on d = 0, hard: 100
    """
  with_tool(() => {
    expect run_text(tangled).exit_code == 0
    expect written("css/hard.css") is not none

    reason = "no shades were found for a, b, c, d: a higher --effort searches longer"
    expect run_text(tangled, "--effort 0") == CommandResult {
      exit_code: 1,
      stdout: "easy: 4 roles, 6 pairings met\n",
      stderr: "hard: withheld\n  {reason}\n",
    }

    expect written("css/easy.css") is not none
    expect written("css/hard.css") is none
    expect written("swatches.html") is some(page) and page.contains(reason)
  })
}

test "if the effort runs out after an answer, the theme is written with a warning" with scenarios {
  tangled = """
    {few_grays}
    themes only
    role a = gray 100
    role b = gray 75
    role c = gray 100
    role d = gray 100
    pair a on b, c = 50
    pair a on d = 100
    pair b, d on c = 100
    """
  with_tool(() => {
    expect run_text(tangled, "--effort 0") == CommandResult {
      stdout: """
        only: 4 roles, 5 pairings met
          a is gray 50, moved from 100
          c is gray 25, moved from 100
          closer shades may exist: a higher --effort searches longer

        """,
    }

    expect written("css/only.css") is some(sheet)
      and sheet.contains(
        "a: #777777;\n  --color-b: #b9b9b9;\n  --color-c: #3b3b3b;\n  --color-d: #ffffff"
      )
    expect run_text(tangled) == CommandResult {
      stdout: """
        only: 4 roles, 5 pairings met
          a is gray 75, moved from 100
          b is gray 50, moved from 75
          d is gray 25, moved from 100

        """,
    }
  })
}

// Ten roles that get along, and a card on which a chip's three roles compete.
const busy_page = """
  themes only
  role page = gray 95
  role panel = gray 95
  role menu = gray 95
  role footer = gray 95
  role text = blue
  role title = blue
  role note = blue
  role hint = blue
  role quote = blue
  role code = blue
  role card = gray 90
  role chip = blue 90
  role label = gray 10
  role link = blue
  pair text, title, note, hint, quote, code on page, panel, menu, footer = 3
  pair text, title on card = 3
  """

test "a theme that can work is written, though many roles surround the tight spot" with scenarios {
  with_tool(() => {
    chip =
      "pair label, link on chip = 4\npair link on label = 4\npair chip, label, link on card = 2"
    ended = run_design([busy_page, chip])
    expect (ended.exit_code, ended.stderr) == (0, "")
  })
}

test "the many roles around a tight spot that can't work aren't blamed" with scenarios {
  with_tool(() => {
    chip = "pair label, link on chip = 7\npair link on label = 3.5\npair chip on card = 1.1"
    needs = "label on chip needs 7; link on chip needs 7; link on label needs 3.5"
    expect run_design([busy_page, chip]) == CommandResult {
      exit_code: 1,
      stderr: "only: withheld\n  these can't all be met: {needs}\n",
    }
  })
}

// Series s1, s2 and so on, which all have to be told apart.
fn chart(count: Int, pairing: Str) -> Text {
  series = List.filled_by(count, at => "s{at + 1}")
  var lines: List<Text> = series.map(role => "role {role} = gray")
  lines.push("pair {series.join(", ")} on {pairing}")
  for at in 1..count {
    lines.push("gap {series[at]} from {series[..at].join(", ")} = 10 apart")
  }

  lines.join("\n")
}

// No three colors have 4.7 on each other.
const badge = """
  role badge = gray
  role badge-edge = gray
  role badge-label = gray
  pair badge-label on badge, badge-edge = 4.7
  pair badge-edge on badge = 4.7
  """

const badge_conflict = "these can't all be met: "
  + "badge-label on badge needs 4.7; badge-label on badge-edge needs 4.7; "
  + "badge-edge on badge needs 4.7"

// Checks that the last run withheld its theme for these reasons, and that the page gives them too.
fn expect_withheld(ended: CommandResult, reasons: [Text]) {
  stderr = "light: withheld\n" + reasons.map(reason => "  {reason}\n").join("")
  expect ended == CommandResult { exit_code: 1, stderr }

  items = reasons.map(reason => "<li>{reason.replace("'", "&#39;")}</li>\n").join("")
  expect written("swatches.html") is some(page) and page.contains("<ul>\n{items}</ul>")
}

fn no_shades_for(roles_named: Str) -> Text {
  "no shades were found for {roles_named}: a higher --effort searches longer"
}

test "a chart that uses up the effort doesn't hide a badge that can't work" with scenarios {
  set_time_limit(120s)
  effort = each("", "--effort 0")
  with_tool(() => {
    expect_withheld(run_design([white_page, chart(9, "page = 1.5"), badge], effort), [
      badge_conflict,
      no_shades_for("s1, s2, s3, s4, s5, s6, s7, s8, s9"),
    ])
  })
}

test "a chart doesn't hide a badge that can't work, even on a page that may move" with scenarios {
  set_time_limit(120s)
  with_tool(() => {
    page = "themes light\nrole page = gray 100"
    expect_withheld(run_design([page, chart(9, "page = 1.5"), badge, "pair badge on page = 1.5"]), [
      badge_conflict,
      no_shades_for("page, s1, s2, s3, s4, s5, s6, s7, s8, s9, badge"),
    ])
  })
}

test "a badge that can't work doesn't hide a chart that can't either" with scenarios {
  set_time_limit(120s)
  with_tool(() => {
    expect_withheld(run_design([white_page, badge, chart(10, "page = 1.5")]), [
      badge_conflict,
      no_shades_for("s1, s2, s3, s4, s5, s6, s7, s8, s9, s10"),
    ])
  })
}

test "a conflict that may have an innocent pairing says so" with scenarios {
  set_time_limit(120s)
  with_tool(() => {
    ended = run_design([white_page, "role card = gray 95", chart(8, "page, card = 3")])
    conflict = ended.stderr.lines()[1].trim()
    expect conflict.starts_with("these can't all be met: ") and conflict.contains("s8 on page")
    expect_withheld(ended, [
      conflict,
      "some of those may not be at fault: a higher --effort searches longer",
    ])
  })
}

test "the usual effort finds the closest shades for a product's palette" with scenarios {
  with_tool(() => {
    expect run_text(palette) == CommandResult {
      stdout: """
        light: 23 roles, 60 pairings and 10 gaps met
          text-secondary is gray 30, moved from 35
          text-hint is gray 40, moved from 55
          border is gray 55, moved from 70
          link is brand 40, moved from 47
          link-hover is brand 30, moved from 35
          accent is teal 40, moved from 58
          error is red 40, moved from 47
          warning is amber 40, moved from 50
          success is green 40, moved from 58
        dark: 23 roles, 60 pairings and 8 gaps met
          text-hint is gray 65, moved from 55
          border is gray 48, moved from 40
          button is brand 70, moved from 47
          button-hover is brand 65, moved from 40
          button-pressed is brand 65, moved from 30
          button-label is brand 20, moved from 100
        high-contrast: 23 roles, 60 pairings and 9 gaps met
          text-secondary is gray 30, moved from 35
          text-hint is gray 30, moved from 55
          border is gray 45, moved from 70
          link is brand 30, moved from 47
          link-hover is brand 20, moved from 35
          focus is brand 45, moved from 47
          button is brand 35, moved from 47
          button-hover is brand 30, moved from 40
          button-pressed is brand 25, moved from 30
          accent is teal 30, moved from 58
          error is red 30, moved from 47
          warning is amber 30, moved from 50
          success is green 30, moved from 58
        high-contrast-dark: 23 roles, 60 pairings and 9 gaps met
          card is gray 5, moved from 10
          raised is gray 10, moved from 15
          row-hover is gray 15, moved from 20
          text-hint is gray 75, moved from 60
          border is gray 55, moved from 50
          link is brand 75, moved from 70
          link-hover is brand 85, moved from 80
          accent is teal 75, moved from 70
          error is red 75, moved from 70
          success is green 75, moved from 70

        """,
    }
  })
}
