// Makes a theme from its brief, or says why it has to be withheld.
part theme_meaning, theme_proofs

import ./conflicts
import ./design { Brief, Pairing, Wish }
import ./formula { Formula }
import ./puzzle { Costs, Rule, is_answer, is_choice }
import ./rgb { Rgb }
import ./solver

pub const usual_effort = 20_000

// A color for each of a brief's roles. Every output is written from one of these.
pub type Theme {
  pub readonly brief: Brief,
  pub readonly colors: List<Rgb>,
  pub readonly is_closest: Bool,  // false if the search stopped before it could be sure
}
  claim @colors.size == @brief.roles.size
  // Every pairing has its contrast.
  claim every pairing in @brief.pairings {
    @brief.formula.reaches(@colors[pairing.foreground], @colors[pairing.background], pairing.needed)
  }
  // A pinned role has its color, and any other has a shade of its own scale.
  claim every at, role in @brief.roles { grants(role.wish, @colors[at]) }

pub type Verdict = made(Theme) | withheld(Brief, List<Trouble>)

pub spec fn Verdict.is_about(self, brief: Brief) -> Bool {
  match self {
    :made(made) => identical(made.brief, brief)
    :withheld(named, _) => identical(named, brief)
  }
}

pub type Trouble =
  | out_of_reach(Pairing, best: F64?)  // `best` is none if the formula never gives a number
  | conflict(List<Pairing>)            // each can be met, but not all at once
  | undecided(roles: List<Int>)        // the effort ran out before any answer was found

pub fn make(brief: Brief, effort: Size) -> Verdict {
  // The theme answers to the whole brief, with no pairing or pin left out.
  claim if result is :made(made) { identical(made.brief, brief) }

  // A theme is withheld only if the pairings that are named can't be met, or the effort is spent.
  claim if result is :withheld(named, troubles) {
    identical(named, brief)
      and not troubles.is_empty()
      and if troubles is [:undecided(roles)] {
        not roles.is_empty() and solver.Search.spend_effort.calls.size > effort
      } else {
        every found in troubles { is_fair(brief, found) }
      }
  }

  // If the preferred shades work, it's made however little effort is allowed.
  claim if needs_no_moves(brief) { result is :made(_) }

  options = brief.roles.map(role => options_for(role.wish))

  // allow(slow-guard): a scale is short, and this runs once for each role.
  costs: List<Costs> = options.map(row => row.map(option => option.cost))
  rules = rules_for(brief, options, costs)
  spec favorites = options.map(_ => 0)
  prove if needs_no_moves(brief) {
    is_answer(favorites, costs, rules) and solver.are_cheapest(favorites)
  }

  match solver.any_answer(costs, rules, effort) {
    :found(first) => {
      improved = solver.improve(costs, rules, first, effort)
      :made(checked(brief, improved.options, improved.is_cheapest))
    }
    :undecided(roles) => :withheld(brief, [:undecided(roles)])
    :impossible => {
      found = conflicts.find(costs, rules, effort)
      prove every conflict in found {
        are_at_fault(brief, conflict.map(at => brief.pairings[at]))
      } by {
        conflict_is_at_fault(brief, options, costs, rules, conflict)
      }

      :withheld(
        brief,
        found.map(conflict => trouble(brief, conflict.map(at => brief.pairings[at]))),
      )
    }
  }
}

fn rules_for(brief: Brief, options: [List<Option>], costs: [Costs]) -> List<Rule> {
  claim result.size == brief.pairings.size
  claim every at, rule in result { stands_for(rule, brief.pairings[at], brief.formula, options) }

  var meter = Meter { formula: brief.formula }, rules = List<Rule>()
  for pairing in brief.pairings { rules.push(meter.rule_for(pairing, options, costs)) }
  rules
}

// Turns the solver's picks into colors, and measures those again. So the contrasts don't depend on
// the solver or the meter being right.
fn checked(brief: Brief, picks: [Int], is_closest: Bool) -> Theme {
  claim identical(result.brief, brief)

  var colors = List<Rgb>()
  for at, role in brief.roles { colors.push(options_for(role.wish)[picks[at]].color) }

  for pairing in brief.pairings {
    contrast = brief.formula.contrast(colors[pairing.foreground], colors[pairing.background])
    if not (contrast is some(found) and found >= pairing.needed) {
      panic("the solver missed a pairing")
    }
  }

  Theme { brief, colors, is_closest }
}

type Option { color: Rgb, cost: Int }

// Returns the colors that a role may have, with the one that the designer would like best first.
// Squaring the distance makes two small moves better than one large one.
fn options_for(wish: Wish) -> List<Option> {
  claim every option in result { grants(wish, option.color) }
  claim offers_all(wish, result)
  claim not result.is_empty() and is_preferred(wish, result[0].color)

  match wish {
    :pinned(color) => [Option { color, cost: 0 }]
    :near(scale, tone) => scale.shades
      .sorted_by(shade => (shade.tone - tone).abs())
      .map(shade => Option { color: shade.color, cost: (shade.tone - tone).pow(2) })
  }
}

fn trouble(brief: Brief, pairings: [Pairing]) -> Trouble {
  claim if are_at_fault(brief, pairings) { is_fair(brief, result) }

  [pairing] = pairings else return :conflict(copy pairings)
  backgrounds = options_for(brief.roles[pairing.background].wish)
  contrasts = options_for(brief.roles[pairing.foreground].wish).flat_map(above => {
    backgrounds.filter_map(below => brief.formula.contrast(above.color, below.color))
  })

  :out_of_reach(pairing, contrasts.max())
}

// Remembers the formula's answers, since many pairings draw on the same two scales.
type Meter { formula: read Formula, known: Map<(Rgb, Rgb), F64?> = Map() }
  claim every colors, contrast in @known {
    identical(contrast, @formula.true_contrast(colors.0, colors.1))
  }

fn Meter.rule_for(edit self, pairing: Pairing, options: [List<Option>], costs: [Costs]) -> Rule {
  claim stands_for(result, pairing, @formula, options)

  above = options[pairing.foreground]
  below = options[pairing.background]
  var rule = Rule.new(costs, pairing.foreground, pairing.background)
  for i, top in above {
    for j, bottom in below {
      invariant every a in 0..=i {
        every b in 0..below.size {
          if (a < i or b < j) and @formula.reaches(above[a].color, below[b].color, pairing.needed) {
            rule.allows(a, b)
          }
        }
      }

      if @contrast(top.color, bottom.color) is some(found) and found >= pairing.needed {
        rule.allow(i, j)
      }
    }
  }

  rule
}

fn Meter.contrast(edit self, foreground: Rgb, background: Rgb) -> F64? {
  claim identical(result, @formula.true_contrast(foreground, background))

  @known.get_or_insert_by((foreground, background), () => @formula.contrast(foreground, background))
}
