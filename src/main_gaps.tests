// How the command meets gaps, and reports those that can't be met.
import server/scenarios { CommandResult }
import ./main { run_design, with_tool }

test "gaps are met with the pairings, and counted in the themes that have any" with scenarios {
  with_tool(() => {
    ended = run_design([
      "themes light, dark, plain",
      "role page = pin #ffffff, dark: pin #000000",
      "role link = gray 50",
      "role link-hover = gray 35, dark: gray 65",
      "pair link, link-hover on page = 7",
      "gap link-hover from link = 10 darker, dark: 10 lighter, plain: none",
    ])
    expect ended == CommandResult {
      stdout: """
        light: 3 roles, 2 pairings and 1 gap met
          link is gray 35, moved from 50
          link-hover is gray 25, moved from 35
        dark: 3 roles, 2 pairings and 1 gap met
          link is gray 65, moved from 50
          link-hover is gray 75, moved from 65
        plain: 3 roles, 2 pairings met
          link is gray 35, moved from 50

        """,
    }
  })
}

test "a chain of gaps spreads its roles both ways" with scenarios {
  with_tool(() => {
    ended = run_design([
      "themes light",
      "role button = gray 50",
      "role hover = gray 50",
      "role pressed = gray 50",
      "gap hover, pressed from button = 5 darker",
      "gap pressed from hover =",
      "  5 darker",
    ])
    expect ended == CommandResult {
      stdout: """
        light: 3 roles, 0 pairings and 3 gaps met
          button is gray 55, moved from 50
          pressed is gray 45, moved from 50

        """,
    }
  })
}

test "a role that must be apart from a pin takes the side that its pairing allows" with scenarios {
  with_tool(() => {
    ended = run_design([
      "color brand = #0f62fe",
      "themes light, dark",
      "role label = pin #ffffff, dark: pin #000000",
      "role button = pin brand",
      "role hover = gray 45",
      "pair label on hover = 4.5",
      "gap hover from button = 7 apart",
    ])
    expect ended == CommandResult {
      stdout: """
        light: 3 roles, 1 pairing and 1 gap met
          hover is gray 40, moved from 45
        dark: 3 roles, 1 pairing and 1 gap met
          hover is gray 55, moved from 45

        """,
    }
  })
}

test "two pins that are too close for their gap are withheld, not changed" with scenarios {
  with_tool(() => {
    ended = run_design([
      "themes light, strict",
      "role page = pin #ffffff",
      "role card = pin #f7f7f7",
      "role text = gray 10",
      "pair text on page, card = 7",
      "gap card from page = 3 darker, strict: 4 darker",
    ])
    expect ended == CommandResult {
      exit_code: 1,
      stdout: "light: 3 roles, 2 pairings and 1 gap met\n",
      stderr: "strict: withheld\n  card must be 4 darker than page, but can be at most 3\n",
    }
  })
}

test "a conflict lists its pairings and then its gaps, whichever is declared first" with scenarios {
  pair = "pair text, hint on page = 4.5, high-contrast: 7"
  gap = "gap hint from text = 20 lighter"
  demands = each("{pair}\n{gap}", "{gap}\n{pair}")
  with_tool(() => {
    ended = run_design([
      "themes light, high-contrast",
      "role page = pin #ffffff",
      "role text = pin gray 20",
      "role hint = gray 60",
      demands,
    ])
    needs = "hint on page needs 7; hint must be 20 lighter than text"
    expect ended == CommandResult {
      exit_code: 1,
      stdout: "light: 3 roles, 2 pairings and 1 gap met\n  hint is gray 45, moved from 60\n",
      stderr: "high-contrast: withheld\n  these can't all be met: {needs}\n",
    }
  })
}

test "gaps that run in a circle are a conflict" with scenarios {
  with_tool(() => {
    ended = run_design([
      "themes light, circle",
      "role a = gray 30",
      "role b = gray 40",
      "role c = gray 50",
      "gap a from b = 1 darker",
      "gap b from c = 1 darker",
      "gap c from a = none, circle: 1 darker",
    ])
    needs = "a must be 1 darker than b; b must be 1 darker than c; c must be 1 darker than a"
    expect ended == CommandResult {
      exit_code: 1,
      stdout: "light: 3 roles, 0 pairings and 2 gaps met\n",
      stderr: "circle: withheld\n  these can't all be met: {needs}\n",
    }
  })
}

test "a gap that isn't whole is a mistake" with scenarios {
  with_tool(() => {
    ended = run_design([
      "themes light",
      "role button = gray 50",
      "role hover = gray 40",
      "gap hover from button = 2.5 darker",
    ])
    expect ended == CommandResult {
      exit_code: 2,
      stderr: "rolecolors: line 11, column 25: expected a whole number from 1 to 100, or none\n",
    }
  })
}
