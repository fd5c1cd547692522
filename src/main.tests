// Runs the real main on a simulated machine. This file has the helpers for that, and the tests of
// the report and the exit code. The files named main_*.tests each cover one further subject.
import server/scenarios { CommandResult, read_file, run_command, start_command, write_file }
import ./sample_designs { few_grays, with_preamble }

// Runs a scene on a machine that has the command, and no files yet.
pub fn with_tool(scene: fn()) { scenarios.run(main, autostart: false, scene) }

// Runs the command on a design file with just this text.
pub fn run_text(text: Str, flags: Str = "") -> CommandResult {
  write_file("team.design", text)
  run_command("team.design out {flags}")
}

// Runs the command on these lines, which come after WCAG's formula and the colors gray and blue.
pub fn run_design(lines: [Str], flags: Str = "") -> CommandResult {
  run_text(with_preamble(lines), flags)
}

// Returns a file of the folder that those runs write.
pub fn written(path: Str) -> Text? { read_file("out/color-themes/{path}") }

pub const white_page = "themes light\nrole page = pin #ffffff"

const page_and_link = """
  themes light, dark
  role page = pin #fff, dark: pin #333
  role link = blue
  """

// Both themes of the first work, but the dark theme of the second can't.
pub const good = "{page_and_link}\npair link on page = 4.5"
pub const strict = "{page_and_link}\npair link on page = 15"

test "each theme is reported, with the roles that moved" with scenarios {
  with_tool(() => {
    expect run_design([good]) == CommandResult {
      stdout: """
        light: 2 roles, 1 pairing met
        dark: 2 roles, 1 pairing met
          link is blue 65, moved from 41

        """,
    }
  })
}

test "a withheld theme names its roles, and the exit code is 1" with scenarios {
  with_tool(() => {
    expect run_design([strict]) == CommandResult {
      exit_code: 1,
      stdout: "light: 2 roles, 1 pairing met\n  link is blue 15, moved from 41\n",
      stderr: "dark: withheld\n  link on page needs 15, but the most that it can have is 12.63\n",
    }
  })
}

test "a withheld theme is named even if nobody reads the rest of the report" with scenarios {
  with_tool(() => {
    write_file("strict", with_preamble([strict]))
    tool = start_command("strict out")
    tool.close_output()
    expect tool.wait_for_exit(1m) == 141
    expect tool.stderr().contains("dark: withheld\n  link on page needs 15")
  })
}

test "a withheld theme is named even if the files can't be written" with scenarios {
  with_tool(() => {
    write_file("out", "not a folder")
    ended = run_design([strict])
    expect ended.exit_code == 3 and ended.stderr.starts_with("dark: withheld\n")
  })
}

test "a theme is withheld if the formula gives no number for a pairing" with scenarios {
  with_tool(() => {
    ended = run_text("""
      let contrast = fg.g / bg.g
      themes light, dark
      role page = pin #808080, dark: pin #000000
      role text = pin #ffffff
      pair text on page = 1.5
      """)
    expect ended == CommandResult {
      exit_code: 1,
      stdout: "light: 2 roles, 1 pairing met\n",
      stderr: "dark: withheld\n  text on page needs 1.5, but the formula gives no number for it\n",
    }
  })
}

test "a withheld theme's best contrast may be negative, and is rounded down" with scenarios {
  with_tool(() => {
    ended = run_text("""
      let contrast = (bg.g - fg.g) / 7
      themes light, dark
      role page = pin #ffffff, dark: pin #000000
      role text = pin #333333, dark: pin #cccccc
      pair text on page = 20
      """)
    expect ended == CommandResult {
      exit_code: 1,
      stdout: "light: 2 roles, 1 pairing met\n",
      stderr: "dark: withheld\n  text on page needs 20, but the most that it can have is -29.15\n",
    }
  })
}

test "a tone may be off the scale, and a pairing that's declared twice counts twice"
    with scenarios {
  with_tool(() => {
    ended = run_text("""
      {few_grays}
      themes light
      role page = pin gray 98
      role hint = gray 30
      role text = gray 75
      pair hint, text on page = 100
      pair text on page = 150
      """)
    expect ended == CommandResult {
      stdout: "light: 3 roles, 3 pairings met\n  text is gray 25, moved from 75\n",
    }
  })
}

test "a design may have a byte-order mark, and lines that end with CR LF or CR" with scenarios {
  with_tool(() => {
    start = "\u{feff}{few_grays}\nthemes light\nrole page = pin #fff\n".replace("\n", "\r\n")
    expect run_text("{start}role text = gray 75 // body text\rpair text on page = 100")
      == CommandResult {
        stdout: "light: 2 roles, 1 pairing met\n  text is gray 50, moved from 75\n",
      }
  })
}
