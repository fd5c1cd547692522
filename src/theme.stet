// Makes a theme from its brief, or says why it has to be withheld.
import ./conflicts
import ./design { Brief, Pairing, Wish }
import ./formula { Formula }
import ./puzzle { Costs, Rule }
import ./rgb { Rgb }
import ./solver

// A color for each of a brief's roles. Every output is written from one of these.
pub type Theme {
  pub readonly brief: Brief,
  pub readonly colors: List<Rgb>,
  pub readonly is_closest: Bool,  // false if the search stopped before it could be sure
}
  claim @colors.size == @brief.roles.size
  // Every pairing has its contrast.
  claim every pairing in @brief.pairings {
    @brief.formula.reaches(@colors[pairing.foreground], @colors[pairing.background], pairing.needed)
  }
  // A pinned role has its color, and any other has a shade of its own scale.
  claim every at, role in @brief.roles { grants(role.wish, @colors[at]) }

spec fn grants(wish: Wish, color: Rgb) -> Bool {
  match wish {
    :pinned(pin) => color == pin
    :near(scale, _) => any shade in scale.shades { shade.color == color }
  }
}

pub type Verdict = made(Theme) | withheld(Brief, List<Trouble>)

pub type Trouble =
  | out_of_reach(Pairing, best: F64?)  // `best` is none if the formula never gives a number
  | conflict(List<Pairing>)            // each can be met, but not all at once
  | undecided(roles: List<Int>)        // the effort ran out before any answer was found

pub fn make(brief: Brief, effort: Size) -> Verdict {
  // The theme answers to the whole brief, with no pairing or pin left out.
  claim if result is :made(made) { identical(made.brief, brief) }

  options = brief.roles.map(role => options_for(role.wish))

  // allow(slow-guard): a scale is short, and this runs once for each role.
  costs: List<Costs> = options.map(row => row.map(option => option.cost))
  var meter = Meter { formula: brief.formula }
  rules = brief.pairings.map(pairing => {
    above = options[pairing.foreground]
    below = options[pairing.background]
    var rule = Rule.new(costs, pairing.foreground, pairing.background)
    for i, top in above {
      for j, bottom in below {
        if meter.contrast(top.color, bottom.color) is some(found) and found >= pairing.needed {
          rule.allow(i, j)
        }
      }
    }

    rule
  })

  match solver.any_answer(costs, rules, effort) {
    :found(first) => {
      improved = solver.improve(costs, rules, first, effort)
      :made(checked(brief, improved.options, improved.is_cheapest))
    }
    :undecided(roles) => :withheld(brief, [:undecided(roles)])
    :impossible => {
      found = conflicts.find(costs, rules, effort)
      :withheld(
        brief,
        found.map(conflict => trouble(brief, conflict.map(at => brief.pairings[at]))),
      )
    }
  }
}

// Turns the solver's picks into colors, and measures those again. So the contrasts don't depend on
// the solver or the meter being right.
fn checked(brief: Brief, picks: [Int], is_closest: Bool) -> Theme {
  claim identical(result.brief, brief)

  var colors = List<Rgb>()
  for at, role in brief.roles { colors.push(options_for(role.wish)[picks[at]].color) }

  for pairing in brief.pairings {
    contrast = brief.formula.contrast(colors[pairing.foreground], colors[pairing.background])
    if not (contrast is some(found) and found >= pairing.needed) {
      panic("the solver missed a pairing")
    }
  }

  Theme { brief, colors, is_closest }
}

type Option { color: Rgb, cost: Int }

// Returns the colors that a role may have, with the one that the designer would like best first.
// Squaring the distance makes two small moves better than one large one.
fn options_for(wish: Wish) -> List<Option> {
  claim every option in result { grants(wish, option.color) }

  match wish {
    :pinned(color) => [Option { color, cost: 0 }]
    :near(scale, tone) => scale.shades
      .map(shade => Option { color: shade.color, cost: (shade.tone - tone).pow(2) })
      .sorted_by(option => option.cost)
  }
}

fn trouble(brief: Brief, pairings: [Pairing]) -> Trouble {
  [pairing] = pairings else return :conflict(copy pairings)
  backgrounds = options_for(brief.roles[pairing.background].wish)
  contrasts = options_for(brief.roles[pairing.foreground].wish).flat_map(above => {
    backgrounds.filter_map(below => brief.formula.contrast(above.color, below.color))
  })

  :out_of_reach(pairing, contrasts.max())
}

// Remembers the formula's answers, since many pairings draw on the same two scales.
type Meter { formula: read Formula, known: Map<(Rgb, Rgb), F64?> = Map() }

fn Meter.contrast(edit self, foreground: Rgb, background: Rgb) -> F64? {
  @known.get_or_insert_by((foreground, background), () => @formula.contrast(foreground, background))
}
