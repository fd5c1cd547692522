// Makes a theme from its brief, or says why it has to be withheld.
part theme_meaning, theme_proofs

import ./conflicts { Attempt }
import ./design { Brief, Demand, Gap, Pairing, Wish }
import ./formula { Formula }
import ./puzzle { Costs, Rule, are_cheapest, is_answer, is_choice }
import ./rgb { Rgb }
import ./scale { tone_of }
import ./solver

pub const usual_effort = 20_000

// A color for each of a brief's roles. Every output is written from one of these.
pub type Theme {
  pub readonly brief: Brief,
  pub readonly colors: List<Rgb>,
  pub readonly is_closest: Bool,  // false if the search stopped before it could be sure
}
  claim @colors.size == @brief.roles.size
  // Every pairing has its contrast.
  claim every pairing in @brief.pairings {
    @brief.formula.reaches(@colors[pairing.foreground], @colors[pairing.background], pairing.needed)
  }
  // Every gap is met, and so two roles with a gap between them never end up as one color.
  claim every gap in @brief.gaps { is_wide_enough(gap, @colors[gap.role], @colors[gap.other]) }
  claim every gap in @brief.gaps { @colors[gap.role] != @colors[gap.other] }
  // A pinned role has its color, and any other has a shade of its own scale.
  claim every at, role in @brief.roles { grants(role.wish, @colors[at]) }

pub type Verdict = made(Theme) | withheld(Brief, List<Trouble>)

pub spec fn Verdict.is_about(self, brief: Brief) -> Bool {
  match self {
    :made(made) => identical(made.brief, brief)
    :withheld(named, _) => identical(named, brief)
  }
}

pub type Trouble =
  | out_of_reach(Pairing, best: F64?)         // `best` is none if the formula never gives a number
  | too_narrow(Gap, widest: Int)              // this gap can't be met even alone
  | conflict(List<Demand>, is_minimal: Bool)  // each can be met, but not all at once
  | undecided(roles: List<Int>)               // the effort ran out before these had any shades

pub fn make(brief: Brief, effort: Size) -> Verdict {
  // The verdict answers to the whole brief, with no pairing, gap or pin left out.
  claim result.is_about(brief)

  // A withheld theme has reasons, and each is fair. Whatever the effort, all that they don't name
  // can be met.
  claim if result is :withheld(_, troubles) {
    not troubles.is_empty()
      and (every found in troubles { is_fair(brief, found) })
      and cover_the_fault(brief, troubles)
  }

  // Roles are only left undecided once the effort is spent.
  claim if result is :withheld(_, troubles) and has_undecided(troubles) {
    solver.Search.spend_effort.calls.size > effort
  }

  // If the preferred shades work, it's made however little effort is allowed.
  claim if needs_no_moves(brief) { result is :made(_) }

  posed = puzzle_for(brief)
  attempt = conflicts.solve_or_explain(posed.costs, posed.rules, effort)
  if attempt.found.are_all_clear() {
    :made(closest_theme(brief, posed, attempt.picks, effort))
  } else {
    :withheld(brief, troubles_for(brief, posed, attempt))
  }
}

// A brief as the solver sees it. Each rule stands for the demand at the same position.
type Puzzle { demands: List<Demand>, costs: List<Costs>, rules: List<Rule> }

fn puzzle_for(brief: Brief) -> Puzzle {
  claim result.is_faithful_to(brief)
  claim if needs_no_moves(brief) { result.is_answered_by_favorites() }

  options = brief.roles.map(role => options_for(role.wish))

  // allow(slow-guard): a scale is short, and this runs once for each role.
  costs: List<Costs> = options.map(row => row.map(option => option.cost))
  demands = brief.demands()
  rules = rules_for(demands, brief.formula, options, costs)
  spec favorites = options.map(_ => 0)
  prove if needs_no_moves(brief) {
    is_answer(favorites, costs, rules) and are_cheapest(favorites)
  }

  prove every chosen: List<Int> {
    if conflicts.is_conflict(costs, rules, chosen) {
      are_at_fault(brief, chosen.map(at => demands[at]))
    }
  } by {
    conflict_is_at_fault(brief, demands, options, costs, rules, chosen)
  }

  Puzzle { demands, costs, rules }
}

// Starts from picks that meet every rule, and looks for closer ones.
fn closest_theme(brief: Brief, posed: Puzzle, picks: [Int], effort: Size) -> Theme {
  proved require posed.is_faithful_to(brief)
  claim identical(result.brief, brief)

  improved = solver.improve(posed.costs, posed.rules, picks, effort)
  colors = checked_colors(brief, posed.demands, improved.picks)
  Theme { brief, colors, is_closest: improved.is_cheapest }
}

// Puts what the search found in the brief's terms.
fn troubles_for(brief: Brief, posed: Puzzle, attempt: Attempt) -> List<Trouble> {
  proved require posed.is_faithful_to(brief)
  proved require every conflict in attempt.found.conflicts {
    conflicts.is_conflict(posed.costs, posed.rules, conflict.rules)
  }

  proved require every at, rule in posed.rules { attempt.found.accounts_for(at, rule) }
  claim result.is_empty() == attempt.found.are_all_clear()
  claim if has_undecided(result) { not attempt.found.undecided.is_empty() }
  claim every named in result { is_fair(brief, named) }
  claim cover_the_fault(brief, result)

  found = attempt.found
  demands = posed.demands
  var troubles = found.conflicts.map(
    conflict => trouble(brief, conflict.rules.map(at => demands[at]), conflict.is_minimal)
  )
  if not found.undecided.is_empty() { troubles.push(:undecided(copy found.undecided)) }

  rest = found.rest.map(at => demands[at])
  check_can_be_met(brief, rest, attempt.picks)
  prove every conflict in found.conflicts {
    every at in conflict.rules {
      any named in troubles { names(named, demands[at]) }
    }
  }

  prove every at, demand in demands {
    lists(rest, demand) or any named in troubles { names(named, demand) }
  } by {
    prove found.accounts_for(at, posed.rules[at])
    cases found.rest.has(at)
  }

  proof rest_covers_the_fault(brief, troubles, rest)
  troubles
}

// A withheld theme has no colors. But measuring these shows that nothing unnamed is at fault.
fn check_can_be_met(brief: Brief, demands: [Demand], picks: [Int]) {
  claim can_be_met(brief, demands)

  _ = checked_colors(brief, demands, picks)
}

fn rules_for(
  demands: [Demand],
  formula: Formula,
  options: [List<Option>],
  costs: [Costs],
) -> List<Rule> {
  claim result.size == demands.size
  claim every at, rule in result { stands_for(rule, demands[at], formula, options) }

  var meter = Meter { formula }, rules = List<Rule>()
  for demand in demands {
    rules.push(match demand {
      :pairing(pairing) => meter.rule_for(pairing, options, costs)
      :gap(gap) => rule_for_gap(gap, options, costs)
    })
  }

  rules
}

fn rule_for_gap(gap: Gap, options: [List<Option>], costs: [Costs]) -> Rule {
  claim stands_for_gap(result, gap, options)

  own_tones = options[gap.role].map(option => tone_of(option.color))
  other_tones = options[gap.other].map(option => tone_of(option.color))
  var rule = Rule.new(costs, gap.role, gap.other)
  for i, own in own_tones {
    for j, other in other_tones {
      if gap.direction.distance(own, other) >= gap.needed { rule.allow(i, j) }
    }
  }

  rule
}

// Turns the solver's picks into colors, and measures those again. So the contrasts and the gaps
// don't depend on the solver or the meter being right.
fn checked_colors(brief: Brief, demands: [Demand], picks: [Int]) -> List<Rgb> {
  claim grants_all(brief, result)
  claim every demand in demands { meets(brief, demand, result) }

  var colors = List<Rgb>()
  for at, role in brief.roles { colors.push(options_for(role.wish)[picks[at]].color) }

  for demand in demands {
    match demand {
      :pairing(pairing) => {
        contrast = brief.formula.contrast(colors[pairing.foreground], colors[pairing.background])
        if not (contrast is some(found) and found >= pairing.needed) {
          panic("the solver missed a pairing")
        }
      }
      :gap(gap) => if gap.measure(colors[gap.role], colors[gap.other]) < gap.needed {
        panic("the solver missed a gap")
      }
    }
  }

  colors
}

type Option { color: Rgb, cost: Int }

// Returns the colors that a role may have, with the one that the designer would like best first.
// Squaring the distance makes two small moves better than one large one.
fn options_for(wish: Wish) -> List<Option> {
  claim every option in result { grants(wish, option.color) }
  claim offers_all(wish, result)
  claim not result.is_empty() and is_preferred(wish, result[0].color)

  match wish {
    :pinned(color) => [Option { color, cost: 0 }]
    :near(scale, tone) => scale.shades
      .sorted_by(shade => (shade.tone - tone).abs())
      .map(shade => Option { color: shade.color, cost: (shade.tone - tone).pow(2) })
  }
}

fn trouble(brief: Brief, blamed: [Demand], is_minimal: Bool) -> Trouble {
  claim result is not :undecided(_)
  claim if are_at_fault(brief, blamed) { is_fair(brief, result) }
  claim every demand in blamed { names(result, demand) }

  match blamed {
    [:pairing(pairing)] => :out_of_reach(pairing, best_contrast(brief, pairing))
    [:gap(gap)] => :too_narrow(gap, widest(brief, gap))
    else => :conflict(copy blamed, is_minimal)
  }
}

fn best_contrast(brief: Brief, pairing: Pairing) -> F64? {
  backgrounds = options_for(brief.roles[pairing.background].wish)
  contrasts = options_for(brief.roles[pairing.foreground].wish).flat_map(above => {
    backgrounds.filter_map(below => brief.formula.contrast(above.color, below.color))
  })

  contrasts.max()
}

fn widest(brief: Brief, gap: Gap) -> Int {
  others = options_for(brief.roles[gap.other].wish)
  widths = options_for(brief.roles[gap.role].wish)
    .flat_map(own => { others.map(other => gap.measure(own.color, other.color)) })

  widths.max() else panic("every role has an option")
}

// Remembers the formula's answers, since many pairings draw on the same two scales.
type Meter { formula: read Formula, known: Map<(Rgb, Rgb), F64?> = Map() }
  claim every colors, contrast in @known {
    identical(contrast, @formula.true_contrast(colors.0, colors.1))
  }

fn Meter.rule_for(edit self, pairing: Pairing, options: [List<Option>], costs: [Costs]) -> Rule {
  claim stands_for_pairing(result, pairing, @formula, options)

  above = options[pairing.foreground]
  below = options[pairing.background]
  var rule = Rule.new(costs, pairing.foreground, pairing.background)
  for i, top in above {
    for j, bottom in below {
      invariant every a in 0..=i {
        every b in 0..below.size {
          if (a < i or b < j) and @formula.reaches(above[a].color, below[b].color, pairing.needed) {
            rule.allows(a, b)
          }
        }
      }

      if @contrast(top.color, bottom.color) is some(found) and found >= pairing.needed {
        rule.allow(i, j)
      }
    }
  }

  rule
}

fn Meter.contrast(edit self, foreground: Rgb, background: Rgb) -> F64? {
  claim identical(result, @formula.true_contrast(foreground, background))

  @known.get_or_insert_by((foreground, background), () => @formula.contrast(foreground, background))
}
