// What the command writes and reports for a `system` statement.
import server/scenarios { CommandResult, write_file }
import ./main { run_design, run_text, with_tool, written }

const day_and_night = """
  themes light, night
  role page = pin #ffffff, night: pin #000000
  role text = gray 0, night: gray 100
  role logo = pin #2457d6
  """

test "system.css is the usual theme's sheet, and then what a setting changes" with scenarios {
  with_tool(() => {
    ended = run_design([day_and_night, "pair text on page = 7", "system light, dark: night"])
    expect ended == CommandResult {
      stdout: """
        light: 3 roles, 1 pairing met
        night: 3 roles, 1 pairing met
        system.css: 3 colors from light, 2 from night

        """,
    }

    usual = written("css/light.css") else panic("light wasn't written")
    expect written("system.css") == usual + """
      @media (prefers-color-scheme: dark) \{
        :root \{
          --color-page: #000000;
          --color-text: #ffffff;
        }
      }

      """
  })
}

test "a block of system.css has a role that only moved for its contrast" with scenarios {
  with_tool(() => {
    ended = run_design([
      "themes light, bold",
      "system light, contrast: bold",
      "role page = pin #ffffff",
      "role text = gray 45",
      "role logo = pin #2457d6",
      "pair text on page = 4.5, bold: 7",
    ])
    expect ended == CommandResult {
      stdout: """
        light: 3 roles, 1 pairing met
        bold: 3 roles, 1 pairing met
          text is gray 35, moved from 45
        system.css: 3 colors from light, 1 from bold

        """,
    }
  })
}

test "the blocks of system.css have a fixed order, whatever the statement's" with scenarios {
  with_tool(() => {
    ended = run_design([
      "themes light, night, bold, bold-night",
      "role page = pin #fafafa, night: pin #111111, bold: pin #ffffff, bold-night: pin #000000",
      "role text = gray 15, night: gray 90, bold: gray 0, bold-night: gray 100",
      "role logo = pin #2457d6, bold-night: pin #8fb0ff",
      "pair text on page = 7",
      "system light, dark-contrast: bold-night,",
      "  contrast: bold, dark: night",
    ])
    expect ended == CommandResult {
      stdout: """
        light: 3 roles, 1 pairing met
        night: 3 roles, 1 pairing met
        bold: 3 roles, 1 pairing met
        bold-night: 3 roles, 1 pairing met
        system.css: 3 colors from light, 2 from night, 2 from bold, 3 from bold-night

        """,
    }

    sheet = written("system.css") else panic("there's no system.css")
    expect sheet.lines().filter(line => line.starts_with("@")) == [
      "@media (prefers-color-scheme: dark) \{",
      "@media (prefers-contrast: more) \{",
      "@media (prefers-color-scheme: dark) and (prefers-contrast: more) \{",
    ]
  })
}

test "the last block of system.css puts back a usual color that another changed" with scenarios {
  with_tool(() => {
    ended = run_text("""
      let contrast = abs(fg.g - bg.g)
      themes light, night, bold
      role page = pin #ffffff, night: pin #000000
      role text = pin #333333, night: pin #cccccc, bold: pin #000000
      role logo = pin #2457d6
      pair text on page = 200
      system light, dark: night, contrast: bold
      """)
    expect ended == CommandResult {
      stdout: """
        light: 3 roles, 1 pairing met
        night: 3 roles, 1 pairing met
        bold: 3 roles, 1 pairing met
        system.css: 3 colors from light, 2 from night, 2 from bold

        """,
    }

    sheet = written("system.css") else panic("there's no system.css")
    expect sheet.ends_with("""
      @media (prefers-contrast: more) \{
        :root \{
          --color-page: #ffffff;
          --color-text: #000000;
        }
      }

      """)
  })
}

test "an empty block of system.css is neither written nor counted" with scenarios {
  with_tool(() => {
    ended = run_design([
      "themes system, contrast",
      "role page = pin #ffffff",
      "role system = gray 10",
      "role logo = pin #2457d6",
      "pair system on page = 4.5, contrast: 7",
      "system system, contrast: contrast",
    ])
    expect ended == CommandResult {
      stdout: """
        system: 3 roles, 1 pairing met
        contrast: 3 roles, 1 pairing met
        system.css: 3 colors from system

        """,
    }

    expect written("system.css") is some(sheet) and written("css/system.css") == sheet
    expect run_design(["themes only", "role page = blue", "system only"]).stdout
      == "only: 1 role, 0 pairings met\nsystem.css: 1 color from only\n"
  })
}

test "a withheld theme has no block, and a withheld usual one leaves no system.css" with scenarios {
  with_tool(() => {
    statement = "system light, dark: night"
    reason = "withheld\n  text on page needs 22, but the most that it can have is 21\n"
    expect run_design([day_and_night, "pair text on page = 7, night: 22", statement])
      == CommandResult {
        exit_code: 1,
        stdout: "light: 3 roles, 1 pairing met\nsystem.css: 3 colors from light\n",
        stderr: "night: {reason}",
      }

    expect written("system.css") is some(sheet) and written("css/light.css") == sheet

    expect run_design([day_and_night, "pair text on page = 22, night: 7", statement])
      == CommandResult {
        exit_code: 1,
        stdout: "night: 3 roles, 1 pairing met\n",
        stderr: "light: {reason}",
      }

    expect written("system.css") is none
  })
}

test "an unknown theme or setting in a system statement is a mistake" with scenarios {
  (exception, message) = each(
    ("dark: dusk", "column 21: no theme named dusk is declared above"),
    ("night: night", "column 15: expected dark, contrast or dark-contrast"),
  )
  with_tool(() => {
    expect run_design([day_and_night, "system light, {exception}"])
      == CommandResult { exit_code: 2, stderr: "rolecolors: line 12, {message}\n" }
  })
}

test "a system.css that was pasted together by hand isn't overwritten" with scenarios {
  with_tool(() => {
    _ = run_design([day_and_night])
    write_file("out/color-themes/system.css", "mine")
    expect run_design([day_and_night, "system light, dark: night"]).exit_code == 3
    expect written("system.css") == "mine"
  })
}
