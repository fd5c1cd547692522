// These tests run the real main on a simulated machine.
import sim
import server/scenarios {
  CommandResult, check_all_or_nothing, check_concurrent, read_file, run_command, start_command,
  write_file,
}
import ./sample_designs { palette, with_preamble }

// Runs a scene on a machine that has the command, and no files yet.
fn with_tool(scene: fn()) { scenarios.run(main, autostart: false, scene) }

// Runs the command on a design file with just this text.
fn run_text(text: Str, flags: Str = "") -> CommandResult {
  write_file("team.design", text)
  run_command("team.design out {flags}")
}

// Runs the command on these lines, which come after WCAG's formula and the colors gray and blue.
fn run_design(lines: [Str], flags: Str = "") -> CommandResult {
  run_text(with_preamble(lines), flags)
}

// Returns a file of the folder that those runs write.
fn written(path: Str) -> Text? { read_file("out/color-themes/{path}") }

const white_page = "themes light\nrole page = pin #ffffff"

const page_and_link = """
  themes light, dark
  role page = pin #fff, dark: pin #333
  role link = blue
  """

// Both themes of the first work, but the dark theme of the second can't.
const good = "{page_and_link}\npair link on page = 4.5"
const strict = "{page_and_link}\npair link on page = 15"

test "each theme is reported, with the roles that moved" with scenarios {
  with_tool(() => {
    expect run_design([good]) == CommandResult {
      stdout: """
        light: 2 roles, 1 pairing met
        dark: 2 roles, 1 pairing met
          link is blue 65, moved from 41

        """,
    }
  })
}

test "a withheld theme names its roles, and the exit code is 1" with scenarios {
  with_tool(() => {
    expect run_design([strict]) == CommandResult {
      exit_code: 1,
      stdout: "light: 2 roles, 1 pairing met\n  link is blue 15, moved from 41\n",
      stderr: "dark: withheld\n  link on page needs 15, but the most that it can have is 12.63\n",
    }
  })
}

test "it's named even if nobody reads the rest of the report" with scenarios {
  with_tool(() => {
    write_file("strict", with_preamble([strict]))
    tool = start_command("strict out")
    tool.close_output()
    expect tool.wait_for_exit(1m) == 141
    expect tool.stderr().contains("dark: withheld\n  link on page needs 15")
  })
}

test "and even if the files can't be written" with scenarios {
  with_tool(() => {
    write_file("out", "not a folder")
    ended = run_design([strict])
    expect ended.exit_code == 3 and ended.stderr.starts_with("dark: withheld\n")
  })
}

// Five grays, whose channels are 0, 59, 119, 185 and 255.
const few_grays = """
  let contrast = abs(fg.g - bg.g)
  shades 0, 25, 50, 75, 100
  color gray = #777
  """

test "if the effort runs out before any answer, that theme alone is withheld" with scenarios {
  tangled = """
    {few_grays}
    themes easy, hard
    role a = gray 75
    role b = gray 75
    role c = gray 50
    role d = gray 25
    pair a on b, d = 0, hard: 100
    pair a on c = 0, hard: 50
    pair b on c = 0, hard: 100
    pair b on d = 0, hard: 50
    pair c on d = 0, hard: 100
    """
  with_tool(() => {
    expect run_text(tangled).exit_code == 0
    expect written("css/hard.css") is not none

    reason = "no shades were found for a, b, c, d: a higher --effort searches longer"
    expect run_text(tangled, "--effort 0") == CommandResult {
      exit_code: 1,
      stdout: "easy: 4 roles, 6 pairings met\n",
      stderr: "hard: withheld\n  {reason}\n",
    }

    expect written("css/easy.css") is not none
    expect written("css/hard.css") is none
    expect written("swatches.html") is some(page) and page.contains(reason)
  })
}

test "if it runs out after an answer, the theme is written with a warning" with scenarios {
  tangled = """
    {few_grays}
    themes only
    role a = gray 100
    role b = gray 75
    role c = gray 100
    role d = gray 100
    pair a on b, c = 50
    pair a on d = 100
    pair b, d on c = 100
    """
  with_tool(() => {
    expect run_text(tangled, "--effort 0") == CommandResult {
      stdout: """
        only: 4 roles, 5 pairings met
          a is gray 50, moved from 100
          c is gray 25, moved from 100
          closer shades may exist: a higher --effort searches longer

        """,
    }

    expect written("css/only.css") is some(sheet)
      and sheet.contains(
        "a: #777777;\n  --color-b: #b9b9b9;\n  --color-c: #3b3b3b;\n  --color-d: #ffffff"
      )
    expect run_text(tangled) == CommandResult {
      stdout: """
        only: 4 roles, 5 pairings met
          a is gray 75, moved from 100
          b is gray 50, moved from 75
          d is gray 25, moved from 100

        """,
    }
  })
}

// Ten roles that get along, and a card on which a chip's three roles compete.
const busy_page = """
  themes only
  role page = gray 95
  role panel = gray 95
  role menu = gray 95
  role footer = gray 95
  role text = blue
  role title = blue
  role note = blue
  role hint = blue
  role quote = blue
  role code = blue
  role card = gray 90
  role chip = blue 90
  role label = gray 10
  role link = blue
  pair text, title, note, hint, quote, code on page, panel, menu, footer = 3
  pair text, title on card = 3
  """

test "a theme that can work is written, though many roles surround the tight spot" with scenarios {
  with_tool(() => {
    chip =
      "pair label, link on chip = 4\npair link on label = 4\npair chip, label, link on card = 2"
    ended = run_design([busy_page, chip])
    expect (ended.exit_code, ended.stderr) == (0, "")
  })
}

test "and if that spot can't work, the roles around it aren't blamed" with scenarios {
  with_tool(() => {
    chip = "pair label, link on chip = 7\npair link on label = 3.5\npair chip on card = 1.1"
    needs = "label on chip needs 7; link on chip needs 7; link on label needs 3.5"
    expect run_design([busy_page, chip]) == CommandResult {
      exit_code: 1,
      stderr: "only: withheld\n  these can't all be met: {needs}\n",
    }
  })
}

// Series s1, s2 and so on, which all have to be told apart.
fn chart(count: Int, pairing: Str) -> Text {
  series = List.filled_by(count, at => "s{at + 1}")
  var lines: List<Text> = series.map(role => "role {role} = gray")
  lines.push("pair {series.join(", ")} on {pairing}")
  for at in 1..count {
    lines.push("gap {series[at]} from {series[..at].join(", ")} = 10 apart")
  }

  lines.join("\n")
}

// No three colors have 4.7 on each other.
const badge = """
  role badge = gray
  role badge-edge = gray
  role badge-label = gray
  pair badge-label on badge, badge-edge = 4.7
  pair badge-edge on badge = 4.7
  """

const badge_conflict = "these can't all be met: "
  + "badge-label on badge needs 4.7; badge-label on badge-edge needs 4.7; "
  + "badge-edge on badge needs 4.7"

// Checks that the last run withheld its theme for these reasons, and that the page gives them too.
fn expect_withheld(ended: CommandResult, reasons: [Text]) {
  stderr = "light: withheld\n" + reasons.map(reason => "  {reason}\n").join("")
  expect ended == CommandResult { exit_code: 1, stderr }

  items = reasons.map(reason => "<li>{reason.replace("'", "&#39;")}</li>\n").join("")
  expect written("swatches.html") is some(page) and page.contains("<ul>\n{items}</ul>")
}

fn no_shades_for(roles_named: Str) -> Text {
  "no shades were found for {roles_named}: a higher --effort searches longer"
}

test "a chart that uses up the effort doesn't hide a badge that can't work" with scenarios {
  set_time_limit(120s)
  effort = each("", "--effort 0")
  with_tool(() => {
    expect_withheld(run_design([white_page, chart(9, "page = 1.5"), badge], effort), [
      badge_conflict,
      no_shades_for("s1, s2, s3, s4, s5, s6, s7, s8, s9"),
    ])
  })
}

test "that holds even if they share a page that may move" with scenarios {
  set_time_limit(120s)
  with_tool(() => {
    page = "themes light\nrole page = gray 100"
    expect_withheld(run_design([page, chart(9, "page = 1.5"), badge, "pair badge on page = 1.5"]), [
      badge_conflict,
      no_shades_for("page, s1, s2, s3, s4, s5, s6, s7, s8, s9, badge"),
    ])
  })
}

test "nor does the badge hide a chart that can't work" with scenarios {
  set_time_limit(120s)
  with_tool(() => {
    expect_withheld(run_design([white_page, badge, chart(10, "page = 1.5")]), [
      badge_conflict,
      no_shades_for("s1, s2, s3, s4, s5, s6, s7, s8, s9, s10"),
    ])
  })
}

test "a conflict that may have an innocent pairing says so" with scenarios {
  set_time_limit(120s)
  with_tool(() => {
    ended = run_design([white_page, "role card = gray 95", chart(8, "page, card = 3")])
    conflict = ended.stderr.lines()[1].trim()
    expect conflict.starts_with("these can't all be met: ") and conflict.contains("s8 on page")
    expect_withheld(ended, [
      conflict,
      "some of those may not be at fault: a higher --effort searches longer",
    ])
  })
}

test "gaps are met with the pairings, and counted in the themes that have any" with scenarios {
  with_tool(() => {
    ended = run_design([
      "themes light, dark, plain",
      "role page = pin #ffffff, dark: pin #000000",
      "role link = gray 50",
      "role link-hover = gray 35, dark: gray 65",
      "pair link, link-hover on page = 7",
      "gap link-hover from link = 10 darker, dark: 10 lighter, plain: none",
    ])
    expect ended == CommandResult {
      stdout: """
        light: 3 roles, 2 pairings and 1 gap met
          link is gray 35, moved from 50
          link-hover is gray 25, moved from 35
        dark: 3 roles, 2 pairings and 1 gap met
          link is gray 65, moved from 50
          link-hover is gray 75, moved from 65
        plain: 3 roles, 2 pairings met
          link is gray 35, moved from 50

        """,
    }
  })
}

test "a chain of gaps spreads its roles both ways" with scenarios {
  with_tool(() => {
    ended = run_design([
      "themes light",
      "role button = gray 50",
      "role hover = gray 50",
      "role pressed = gray 50",
      "gap hover, pressed from button = 5 darker",
      "gap pressed from hover =",
      "  5 darker",
    ])
    expect ended == CommandResult {
      stdout: """
        light: 3 roles, 0 pairings and 3 gaps met
          button is gray 55, moved from 50
          pressed is gray 45, moved from 50

        """,
    }
  })
}

test "a role that must be apart from a pin takes the side that its pairing allows" with scenarios {
  with_tool(() => {
    ended = run_design([
      "color brand = #0f62fe",
      "themes light, dark",
      "role label = pin #ffffff, dark: pin #000000",
      "role button = pin brand",
      "role hover = gray 45",
      "pair label on hover = 4.5",
      "gap hover from button = 7 apart",
    ])
    expect ended == CommandResult {
      stdout: """
        light: 3 roles, 1 pairing and 1 gap met
          hover is gray 40, moved from 45
        dark: 3 roles, 1 pairing and 1 gap met
          hover is gray 55, moved from 45

        """,
    }
  })
}

test "two pins that are too close for their gap are withheld, not changed" with scenarios {
  with_tool(() => {
    ended = run_design([
      "themes light, strict",
      "role page = pin #ffffff",
      "role card = pin #f7f7f7",
      "role text = gray 10",
      "pair text on page, card = 7",
      "gap card from page = 3 darker, strict: 4 darker",
    ])
    expect ended == CommandResult {
      exit_code: 1,
      stdout: "light: 3 roles, 2 pairings and 1 gap met\n",
      stderr: "strict: withheld\n  card must be 4 darker than page, but can be at most 3\n",
    }
  })
}

test "a conflict lists its pairings and then its gaps, whichever is declared first" with scenarios {
  pair = "pair text, hint on page = 4.5, high-contrast: 7"
  gap = "gap hint from text = 20 lighter"
  demands = each("{pair}\n{gap}", "{gap}\n{pair}")
  with_tool(() => {
    ended = run_design([
      "themes light, high-contrast",
      "role page = pin #ffffff",
      "role text = pin gray 20",
      "role hint = gray 60",
      demands,
    ])
    needs = "hint on page needs 7; hint must be 20 lighter than text"
    expect ended == CommandResult {
      exit_code: 1,
      stdout: "light: 3 roles, 2 pairings and 1 gap met\n  hint is gray 45, moved from 60\n",
      stderr: "high-contrast: withheld\n  these can't all be met: {needs}\n",
    }
  })
}

test "gaps that run in a circle are a conflict" with scenarios {
  with_tool(() => {
    ended = run_design([
      "themes light, circle",
      "role a = gray 30",
      "role b = gray 40",
      "role c = gray 50",
      "gap a from b = 1 darker",
      "gap b from c = 1 darker",
      "gap c from a = none, circle: 1 darker",
    ])
    needs = "a must be 1 darker than b; b must be 1 darker than c; c must be 1 darker than a"
    expect ended == CommandResult {
      exit_code: 1,
      stdout: "light: 3 roles, 0 pairings and 2 gaps met\n",
      stderr: "circle: withheld\n  these can't all be met: {needs}\n",
    }
  })
}

test "a gap that isn't whole is a mistake" with scenarios {
  with_tool(() => {
    ended = run_design([
      "themes light",
      "role button = gray 50",
      "role hover = gray 40",
      "gap hover from button = 2.5 darker",
    ])
    expect ended == CommandResult {
      exit_code: 2,
      stderr: "rolecolors: line 11, column 25: expected a whole number from 1 to 100, or none\n",
    }
  })
}

const day_and_night = """
  themes light, night
  role page = pin #ffffff, night: pin #000000
  role text = gray 0, night: gray 100
  role logo = pin #2457d6
  """

test "system.css is the usual theme's sheet, and then what a setting changes" with scenarios {
  with_tool(() => {
    ended = run_design([day_and_night, "pair text on page = 7", "system light, dark: night"])
    expect ended == CommandResult {
      stdout: """
        light: 3 roles, 1 pairing met
        night: 3 roles, 1 pairing met
        system.css: 3 colors from light, 2 from night

        """,
    }

    usual = written("css/light.css") else panic("light wasn't written")
    expect written("system.css") == usual + """
      @media (prefers-color-scheme: dark) \{
        :root \{
          --color-page: #000000;
          --color-text: #ffffff;
        }
      }

      """
  })
}

test "a block has a role that only moved for its contrast" with scenarios {
  with_tool(() => {
    ended = run_design([
      "themes light, bold",
      "system light, contrast: bold",
      "role page = pin #ffffff",
      "role text = gray 45",
      "role logo = pin #2457d6",
      "pair text on page = 4.5, bold: 7",
    ])
    expect ended == CommandResult {
      stdout: """
        light: 3 roles, 1 pairing met
        bold: 3 roles, 1 pairing met
          text is gray 35, moved from 45
        system.css: 3 colors from light, 1 from bold

        """,
    }
  })
}

test "the blocks have a fixed order, whatever the statement's" with scenarios {
  with_tool(() => {
    ended = run_design([
      "themes light, night, bold, bold-night",
      "role page = pin #fafafa, night: pin #111111, bold: pin #ffffff, bold-night: pin #000000",
      "role text = gray 15, night: gray 90, bold: gray 0, bold-night: gray 100",
      "role logo = pin #2457d6, bold-night: pin #8fb0ff",
      "pair text on page = 7",
      "system light, dark-contrast: bold-night,",
      "  contrast: bold, dark: night",
    ])
    expect ended == CommandResult {
      stdout: """
        light: 3 roles, 1 pairing met
        night: 3 roles, 1 pairing met
        bold: 3 roles, 1 pairing met
        bold-night: 3 roles, 1 pairing met
        system.css: 3 colors from light, 2 from night, 2 from bold, 3 from bold-night

        """,
    }

    sheet = written("system.css") else panic("there's no system.css")
    expect sheet.lines().filter(line => line.starts_with("@")) == [
      "@media (prefers-color-scheme: dark) \{",
      "@media (prefers-contrast: more) \{",
      "@media (prefers-color-scheme: dark) and (prefers-contrast: more) \{",
    ]
  })
}

test "an empty block is neither written nor counted" with scenarios {
  with_tool(() => {
    ended = run_design([
      "themes system, contrast",
      "role page = pin #ffffff",
      "role system = gray 10",
      "role logo = pin #2457d6",
      "pair system on page = 4.5, contrast: 7",
      "system system, contrast: contrast",
    ])
    expect ended == CommandResult {
      stdout: """
        system: 3 roles, 1 pairing met
        contrast: 3 roles, 1 pairing met
        system.css: 3 colors from system

        """,
    }

    expect written("system.css") is some(sheet) and written("css/system.css") == sheet
    expect run_design(["themes only", "role page = blue", "system only"]).stdout
      == "only: 1 role, 0 pairings met\nsystem.css: 1 color from only\n"
  })
}

test "a withheld theme has no block, and a withheld usual one leaves no system.css" with scenarios {
  with_tool(() => {
    statement = "system light, dark: night"
    reason = "withheld\n  text on page needs 22, but the most that it can have is 21\n"
    expect run_design([day_and_night, "pair text on page = 7, night: 22", statement])
      == CommandResult {
        exit_code: 1,
        stdout: "light: 3 roles, 1 pairing met\nsystem.css: 3 colors from light\n",
        stderr: "night: {reason}",
      }

    expect written("system.css") is some(sheet) and written("css/light.css") == sheet

    expect run_design([day_and_night, "pair text on page = 22, night: 7", statement])
      == CommandResult {
        exit_code: 1,
        stdout: "night: 3 roles, 1 pairing met\n",
        stderr: "light: {reason}",
      }

    expect written("system.css") is none
  })
}

test "an unknown theme or setting is a mistake" with scenarios {
  (exception, message) = each(
    ("dark: dusk", "column 21: no theme named dusk is declared above"),
    ("night: night", "column 15: expected dark, contrast or dark-contrast"),
  )
  with_tool(() => {
    expect run_design([day_and_night, "system light, {exception}"])
      == CommandResult { exit_code: 2, stderr: "rolecolors: line 12, {message}\n" }
  })
}

test "a system.css that was pasted together by hand isn't overwritten" with scenarios {
  with_tool(() => {
    _ = run_design([day_and_night])
    write_file("out/color-themes/system.css", "mine")
    expect run_design([day_and_night, "system light, dark: night"]).exit_code == 3
    expect written("system.css") == "mine"
  })
}

test "the usual effort finds the closest shades for a product's palette" with scenarios {
  with_tool(() => {
    expect run_text(palette) == CommandResult {
      stdout: """
        light: 23 roles, 60 pairings and 10 gaps met
          text-secondary is gray 30, moved from 35
          text-hint is gray 40, moved from 55
          border is gray 55, moved from 70
          link is brand 40, moved from 47
          link-hover is brand 30, moved from 35
          accent is teal 40, moved from 58
          error is red 40, moved from 47
          warning is amber 40, moved from 50
          success is green 40, moved from 58
        dark: 23 roles, 60 pairings and 8 gaps met
          text-hint is gray 65, moved from 55
          border is gray 48, moved from 40
          button is brand 70, moved from 47
          button-hover is brand 65, moved from 40
          button-pressed is brand 65, moved from 30
          button-label is brand 20, moved from 100
        high-contrast: 23 roles, 60 pairings and 9 gaps met
          text-secondary is gray 30, moved from 35
          text-hint is gray 30, moved from 55
          border is gray 45, moved from 70
          link is brand 30, moved from 47
          link-hover is brand 20, moved from 35
          focus is brand 45, moved from 47
          button is brand 35, moved from 47
          button-hover is brand 30, moved from 40
          button-pressed is brand 25, moved from 30
          accent is teal 30, moved from 58
          error is red 30, moved from 47
          warning is amber 30, moved from 50
          success is green 30, moved from 58
        high-contrast-dark: 23 roles, 60 pairings and 9 gaps met
          card is gray 5, moved from 10
          raised is gray 10, moved from 15
          row-hover is gray 15, moved from 20
          text-hint is gray 75, moved from 60
          border is gray 55, moved from 50
          link is brand 75, moved from 70
          link-hover is brand 85, moved from 80
          accent is teal 75, moved from 70
          error is red 75, moved from 70
          success is green 75, moved from 70

        """,
    }
  })
}

test "a design that can't be read ends with 2" with scenarios {
  with_tool(() => {
    expect run_text("themes light\nrole page = grey") == CommandResult {
      exit_code: 2,
      stderr: "rolecolors: line 2, column 13: no color named grey is declared above\n",
    }

    expect run_text("")
      == CommandResult { exit_code: 2, stderr: "rolecolors: there are no roles\n" }
    expect run_command("absent out")
      == CommandResult { exit_code: 2, stderr: "rolecolors: \"absent\": no such file or folder\n" }
    expect run_design([good], "--effort -1").exit_code == 2
  })
}

test "a theme that's now withheld leaves nothing of an earlier run behind" with scenarios {
  with_tool(() => {
    expect run_design([good]).exit_code == 0
    expect written("css/dark.css") is not none

    expect run_design([strict]).exit_code == 1
    expect written("css/dark.css") is none
    expect written("themes.css") is some(sheet)
      and sheet.contains("light")
      and not sheet.contains("dark")
  })
}

test "a mistake in the design leaves the earlier files alone" with scenarios {
  with_tool(() => {
    _ = run_design([good])
    expect run_text("rol").exit_code == 2
    expect written("css/dark.css") is not none
  })
}

// In dark, the text has a contrast of 4.24. The pair is on line 11.
fn dim_design(needs: Str) -> Text {
  """
    themes light, dark
    role page = pin #ffffff, dark: pin #000000
    role text = pin #000000, dark: pin #707070
    pair text on page = {needs}
    """
}

test "a decimal comma is a mistake, and doesn't lower a contrast" with scenarios {
  with_tool(() => {
    _ = run_design([good])
    earlier = written("themes.css") else panic("the first run wrote nothing")
    expect run_design([dim_design("light: 7, dark: 4,5")]) == CommandResult {
      exit_code: 2,
      stderr: "rolecolors: line 11, column 39: write the contrast with a decimal point, not a comma\n",
    }

    expect written("themes.css") == earlier
  })
}

test "a decimal point is read, and a comma before a theme's name needs no space" with scenarios {
  with_tool(() => {
    expect run_design([dim_design("light: 7, dark: 4.5")]) == CommandResult {
      exit_code: 1,
      stdout: "light: 2 roles, 1 pairing met\n",
      stderr: "dark: withheld\n  text on page needs 4.5, but the most that it can have is 4.24\n",
    }

    expect run_design([dim_design("21,light: 7,dark: 4")])
      == CommandResult { stdout: "light: 2 roles, 1 pairing met\ndark: 2 roles, 1 pairing met\n" }
  })
}

// The formula begins on line 2.
fn pale_text_design(formula: Str) -> Text {
  """
    color gray = #777777
    {formula}
    themes light
    role page = pin #ffffff
    role text = gray 95
    pair text on page = 12 // 12 points
    """
}

test "a division that's written // is a mistake, and isn't dropped" with scenarios {
  with_tool(() => {
    expect run_text(pale_text_design("let contrast = abs(fg.r - bg.r) // 10")) == CommandResult {
      exit_code: 2,
      stderr: "rolecolors: line 2, column 33: divide with /, or put the comment on its own line\n",
    }
  })
}

test "other comments may have numbers, even in a formula" with scenarios {
  with_tool(() => {
    formula = """
      // 10 steps of red make one point
      let contrast = abs(fg.r - bg.r) // how far apart, out of 255
        // 10 to a point
        / 10
      """
    expect run_text(pale_text_design(formula)) == CommandResult {
      stdout: "light: 2 roles, 1 pairing met\n  text is gray 55, moved from 95\n",
    }
  })
}

test "a line separator in a comment is a mistake, and doesn't hide a pairing" with scenarios {
  with_tool(() => {
    hidden = "// body text\u{2028}pair text on page = 4.5"
    expect run_design([white_page, "role text = gray 95", hidden]) == CommandResult {
      exit_code: 2,
      stderr: "rolecolors: line 11, column 13: a comment can't have U+2028, which may look like a line break\n",
    }
  })
}

test "someone else's file is never destroyed" with scenarios {
  path = each("out/color-themes/notes.txt", "out/color-themes/css/extra.css")
  has_run_before = each(false, true)
  with_tool(() => {
    if has_run_before { _ = run_design([good]) }
    write_file(path, "mine")
    expect run_design([good]) == CommandResult {
      exit_code: 3,
      stderr: "rolecolors: nothing was written, since it would destroy {path}: move that file first\n",
    }

    expect read_file(path) == "mine"
  })
}

test "nor is one that's added while a run is under way" with scenarios {
  set_time_limit(120s)
  can_swap = each(true, false)
  last_operation = 400
  operation = each(1..=last_operation)
  with_tool(() => {
    scenarios.main_host().edit_disk(disk => { disk.supports_swaps = can_swap })
    write_file("small", with_preamble([white_page]))
    _ = run_command("small out")
    (ended, added) = sim.pause_at_file_operation(
      operation,
      1m,
      () => run_command("small out"),
      _ => write_file("out/color-themes/notes.txt", "mine"),
    )

    if operation == last_operation { expect added is none }  // So no operation was left out.
    if added is not none { expect written("notes.txt") == "mine" }
    if ended.stderr.contains("destroy") {
      expect ended.stderr.contains(" out/color-themes/notes.txt:")
    }
  })
}

test "one that a crash left in the scratch folder is named, and not removed" with scenarios {
  with_tool(() => {
    path = "out/.color-themes.tmp/new/notes.txt"
    write_file(path, "mine")
    expect run_design([good]) == CommandResult {
      exit_code: 3,
      stderr: "rolecolors: a file that was added during a run is now {path}: move it, and run this again\n",
    }

    expect read_file(path) == "mine"
  })
}

test "files beside the folder, and the Finder's in it, don't stop a run" with scenarios {
  with_tool(() => {
    _ = run_design([good])
    write_file("out/logo.svg", "mine")
    write_file("out/color-themes/css/.DS_Store", "")
    expect run_design([good]).exit_code == 0
    expect read_file("out/logo.svg") == "mine"
  })
}

test "two runs at once act as if one ran after the other" with scenarios {
  set_time_limit(120s)
  with_tool(() => {
    write_file("good", with_preamble([good]))
    write_file("strict", with_preamble([strict]))
    check_concurrent("good out", "strict out")
  })
}

test "whatever fails, the files are all old or all new" with scenarios {
  set_time_limit(120s)
  with_tool(() => {
    write_file("other", with_preamble(["themes light", "role page = blue 98"]))
    _ = run_design([strict])
    check_all_or_nothing("other out", ignored_files: ["out/.color-themes.tmp"])
  })
}
