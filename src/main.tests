// These tests run the real main on a simulated machine.
import server/scenarios { CommandResult, run_command, write_file }
import ./sample_designs { preamble }

const roles = """
  themes light, dark
  role page = pin #fff, dark: pin #333
  role link = blue
  """

// Starts with a design that works, and one whose dark theme can't.
fn with_tool(scene: fn()) {
  scenarios.run(main, autostart: false, () => {
    write_file("good", "{preamble}\n{roles}\npair link on page = 4.5")
    write_file("strict", "{preamble}\n{roles}\npair link on page = 15")
    scene()
  })
}

test "each theme is reported, with the roles that moved" with scenarios {
  with_tool(() => {
    expect run_command("good") == CommandResult {
      stdout: """
        light: 2 roles, 1 pairing met
        dark: 2 roles, 1 pairing met
          link is blue 65, moved from 41

        """,
    }
  })
}

test "a withheld theme names its roles, and the exit code is 1" with scenarios {
  with_tool(() => {
    expect run_command("strict") == CommandResult {
      exit_code: 1,
      stdout: "light: 2 roles, 1 pairing met\n  link is blue 15, moved from 41\n",
      stderr: "dark: withheld\n  link on page needs 15, but the most that it can have is 12.63\n",
    }
  })
}

test "a design that can't be read ends with 2" with scenarios {
  with_tool(() => {
    write_file("typo", "themes light\nrole page = grey")
    expect run_command("typo") == CommandResult {
      exit_code: 2,
      stderr: "rolecolors: line 2, column 13: no color named grey is declared above\n",
    }

    expect run_command("absent")
      == CommandResult { exit_code: 2, stderr: "rolecolors: \"absent\": no such file or folder\n" }
    expect run_command("good --effort -1").exit_code == 2
  })
}
