// What the command does with a mistake in the design or the command line.
import server/scenarios { CommandResult, run_command }
import ./main { good, run_design, run_text, white_page, with_tool, written }
import ./sample_designs { few_grays }

test "a design that can't be read ends with 2" with scenarios {
  with_tool(() => {
    expect run_text("themes light\nrole page = grey") == CommandResult {
      exit_code: 2,
      stderr: "rolecolors: line 2, column 13: no color named grey is declared above\n",
    }

    expect run_text("")
      == CommandResult { exit_code: 2, stderr: "rolecolors: there are no roles\n" }
    expect run_command("absent out")
      == CommandResult { exit_code: 2, stderr: "rolecolors: \"absent\": no such file or folder\n" }
    expect run_design([good], "--effort -1").exit_code == 2
  })
}

test "a mistake in the design leaves the earlier files alone" with scenarios {
  with_tool(() => {
    _ = run_design([good])
    expect run_text("rol").exit_code == 2
    expect written("css/dark.css") is not none
  })
}

// In dark, the text has a contrast of 4.24. The pair is on line 11.
fn dim_design(needs: Str) -> Text {
  """
    themes light, dark
    role page = pin #ffffff, dark: pin #000000
    role text = pin #000000, dark: pin #707070
    pair text on page = {needs}
    """
}

test "a decimal comma is a mistake, and doesn't lower a contrast" with scenarios {
  with_tool(() => {
    _ = run_design([good])
    earlier = written("themes.css") else panic("the first run wrote nothing")
    expect run_design([dim_design("light: 7, dark: 4,5")]) == CommandResult {
      exit_code: 2,
      stderr: "rolecolors: line 11, column 39: write the contrast with a decimal point, not a comma\n",
    }

    expect written("themes.css") == earlier
  })
}

test "a decimal point is read, and a comma before a theme's name needs no space" with scenarios {
  with_tool(() => {
    expect run_design([dim_design("light: 7, dark: 4.5")]) == CommandResult {
      exit_code: 1,
      stdout: "light: 2 roles, 1 pairing met\n",
      stderr: "dark: withheld\n  text on page needs 4.5, but the most that it can have is 4.24\n",
    }

    expect run_design([dim_design("21,light: 7,dark: 4")])
      == CommandResult { stdout: "light: 2 roles, 1 pairing met\ndark: 2 roles, 1 pairing met\n" }
  })
}

// The formula begins on line 2.
fn pale_text_design(formula: Str) -> Text {
  """
    color gray = #777777
    {formula}
    themes light
    role page = pin #ffffff
    role text = gray 95
    pair text on page = 12 // 12 points
    """
}

test "a division that's written // is a mistake, and isn't dropped" with scenarios {
  with_tool(() => {
    expect run_text(pale_text_design("let contrast = abs(fg.r - bg.r) // 10")) == CommandResult {
      exit_code: 2,
      stderr: "rolecolors: line 2, column 33: divide with /, or put the comment on its own line\n",
    }
  })
}

test "a comment that can't pass for a division may have numbers, even in a formula" with scenarios {
  with_tool(() => {
    formula = """
      // 10 steps of red make one point
      let contrast = abs(fg.r - bg.r) // how far apart, out of 255
        // 10 to a point
        / 10
      """
    expect run_text(pale_text_design(formula)) == CommandResult {
      stdout: "light: 2 roles, 1 pairing met\n  text is gray 55, moved from 95\n",
    }
  })
}

test "a line separator in a comment is a mistake, and doesn't hide a pairing" with scenarios {
  with_tool(() => {
    hidden = "// body text\u{2028}pair text on page = 4.5"
    expect run_design([white_page, "role text = gray 95", hidden]) == CommandResult {
      exit_code: 2,
      stderr: "rolecolors: line 11, column 13: a comment can't have U+2028, which may look like a line break\n",
    }
  })
}

test "a line break in a comment is blamed, and not the role that it hides" with scenarios {
  with_tool(() => {
    hidden = "// ink\u{85}role text = gray 25"
    expect run_text("{few_grays}\n{white_page}\n{hidden}\npair text on page = 100\n")
      == CommandResult {
        exit_code: 2,
        stderr: "rolecolors: line 6, column 7: a comment can't have U+0085, which may look like a line break\n",
      }
  })
}

test "a design without a formula is a mistake" with scenarios {
  with_tool(() => {
    expect run_text(white_page) == CommandResult {
      exit_code: 2,
      stderr: "rolecolors: there's no formula: add `let contrast = …`\n",
    }
  })
}
