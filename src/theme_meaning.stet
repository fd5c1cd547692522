// The terms in which the claims on a theme are made. They say nothing of options or the search.
part of theme

spec fn grants(wish: Wish, color: Rgb) -> Bool {
  match wish {
    :pinned(pin) => color == pin
    :near(scale, _) => any shade in scale.shades { shade.color == color }
  }
}

spec fn meets(brief: Brief, pairing: Pairing, colors: [Rgb]) -> Bool {
  pairing.foreground < colors.size
    and pairing.background < colors.size
    and brief.formula.reaches(
      colors[pairing.foreground],
      colors[pairing.background],
      pairing.needed,
    )
}

spec fn grants_all(brief: Brief, colors: [Rgb]) -> Bool {
  colors.size == brief.roles.size
    and every at, role in brief.roles { grants(role.wish, colors[at]) }
}

// Says that these are some of the brief's pairings, and that no colors which its roles may have
// would meet them all.
spec fn are_at_fault(brief: Brief, blamed: [Pairing]) -> Bool {
  (every one in blamed {
    any pairing in brief.pairings { identical(pairing, one) }
  })
    and every colors: List<Rgb> {
      if grants_all(brief, colors) {
        any one in blamed { not meets(brief, one, colors) }
      }
    }
}

spec fn is_fair(brief: Brief, found: Trouble) -> Bool {
  match found {
    :out_of_reach(pairing, _) => are_at_fault(brief, [pairing])
    :conflict(pairings) => are_at_fault(brief, pairings)
    :undecided(_) => false
  }
}

// Says that a color is the pin, or a shade that's as near as any to the preferred tone.
spec fn is_preferred(wish: Wish, color: Rgb) -> Bool {
  match wish {
    :pinned(pin) => color == pin
    :near(scale, tone) => any shade in scale.shades {
      shade.color == color
        and every other in scale.shades { (shade.tone - tone).abs() <= (other.tone - tone).abs() }
    }
  }
}

// Says that every pairing is met by the preferred colors, whichever way a tie goes.
spec fn needs_no_moves(brief: Brief) -> Bool {
  every pairing in brief.pairings {
    every above: Rgb {
      every below: Rgb {
        if is_preferred(brief.roles[pairing.foreground].wish, above)
            and is_preferred(brief.roles[pairing.background].wish, below) {
          brief.formula.reaches(above, below, pairing.needed)
        }
      }
    }
  }
}
