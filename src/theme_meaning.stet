// The terms in which the claims on a theme are made. They say nothing of options or the search.
part of theme

spec fn grants(wish: Wish, color: Rgb) -> Bool {
  match wish {
    :pinned(pin) => color == pin
    :near(scale, _) => any shade in scale.shades { shade.color == color }
  }
}

spec fn meets(brief: Brief, demand: Demand, colors: [Rgb]) -> Bool {
  match demand {
    :pairing(pairing) => pairing.foreground < colors.size
      and pairing.background < colors.size
      and brief.formula.reaches(
        colors[pairing.foreground],
        colors[pairing.background],
        pairing.needed,
      )
    :gap(gap) => gap.role < colors.size
      and gap.other < colors.size
      and is_wide_enough(gap, colors[gap.role], colors[gap.other])
  }
}

// Keep this apart from `Gap.measure`, which it checks.
spec fn is_wide_enough(gap: Gap, own: Rgb, other: Rgb) -> Bool {
  is_below = tone_of(own) <= tone_of(other) - gap.needed
  is_above = tone_of(own) >= tone_of(other) + gap.needed
  match gap.direction {
    :darker => is_below
    :lighter => is_above
    :apart => is_below or is_above
  }
}

spec fn asks_for(brief: Brief, demand: Demand) -> Bool {
  match demand {
    :pairing(one) => any pairing in brief.pairings { identical(pairing, one) }
    :gap(one) => brief.gaps.has(one)
  }
}

spec fn grants_all(brief: Brief, colors: [Rgb]) -> Bool {
  colors.size == brief.roles.size
    and every at, role in brief.roles { grants(role.wish, colors[at]) }
}

// Says that these are some of the brief's pairings and gaps, and that no colors which its roles may
// have would meet them all.
spec fn are_at_fault(brief: Brief, blamed: [Demand]) -> Bool {
  (every one in blamed { asks_for(brief, one) }) and every colors: List<Rgb> {
    if grants_all(brief, colors) {
      any one in blamed { not meets(brief, one, colors) }
    }
  }
}

// Says that a trouble blames only demands that can't be met. An undecided one blames none, and just
// has to say which roles it's about.
spec fn is_fair(brief: Brief, found: Trouble) -> Bool {
  match found {
    :out_of_reach(pairing, _) => are_at_fault(brief, [Demand.pairing(pairing)])
    :too_narrow(gap, _) => are_at_fault(brief, [Demand.gap(gap)])
    :conflict(demands, _) => are_at_fault(brief, demands)
    :undecided(roles) => not roles.is_empty()
  }
}

spec fn has_undecided(troubles: [Trouble]) -> Bool {
  any found in troubles { found is :undecided(_) }
}

// Says that some colors which the roles may have meet every pairing and gap that isn't named.
spec fn cover_the_fault(brief: Brief, troubles: [Trouble]) -> Bool {
  any colors: List<Rgb> { meet_the_rest(brief, troubles, colors) }
}

spec fn meet_the_rest(brief: Brief, troubles: [Trouble], colors: [Rgb]) -> Bool {
  grants_all(brief, colors) and every demand: Demand {
    if asks_for(brief, demand) {
      meets(brief, demand, colors) or any found in troubles { names(found, demand) }
    }
  }
}

spec fn names(found: Trouble, demand: Demand) -> Bool {
  match found {
    :out_of_reach(pairing, _) => identical(demand, Demand.pairing(pairing))
    :too_narrow(gap, _) => identical(demand, Demand.gap(gap))
    :conflict(demands, _) => any one in demands { identical(demand, one) }
    :undecided(roles) => match demand {
      :pairing(pairing) => roles.has(pairing.foreground) or roles.has(pairing.background)
      :gap(gap) => roles.has(gap.role) or roles.has(gap.other)
    }
  }
}

// Says that a color is the pin, or a shade that's as near as any to the preferred tone.
spec fn is_preferred(wish: Wish, color: Rgb) -> Bool {
  match wish {
    :pinned(pin) => color == pin
    :near(scale, tone) => any shade in scale.shades {
      shade.color == color
        and every other in scale.shades { (shade.tone - tone).abs() <= (other.tone - tone).abs() }
    }
  }
}

// Says that every pairing and gap is met by the preferred colors, whichever way a tie goes.
spec fn needs_no_moves(brief: Brief) -> Bool {
  (every pairing in brief.pairings {
    every above: Rgb {
      every below: Rgb {
        if is_preferred(brief.roles[pairing.foreground].wish, above)
            and is_preferred(brief.roles[pairing.background].wish, below) {
          brief.formula.reaches(above, below, pairing.needed)
        }
      }
    }
  })
    and every gap in brief.gaps {
      every own: Rgb {
        every other: Rgb {
          if is_preferred(brief.roles[gap.role].wish, own)
              and is_preferred(brief.roles[gap.other].wish, other) {
            is_wide_enough(gap, own, other)
          }
        }
      }
    }
}
