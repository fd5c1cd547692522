// Picks one option for each role so that every rule is met, at the lowest cost.
//
// There are two searches, one for any answer and one for the cheapest, which is branch and bound.
// After each choice, both strike out the options that no longer fit a neighbor, and split the roles
// into groups that can't affect each other. They choose for the role with the most neighbors first,
// so a real design falls apart into small groups once its few backgrounds are settled. But a role
// that has been left with no workable option goes before those, or a few roles that can't agree
// would be tried again for every choice of unrelated backgrounds.
//
// The search for the cheapest also strikes out each option that has no advantage over a cheaper
// one. So once one surface has set how dark the texts must be, the others have little left to
// choose.
//
// In general the puzzle is as hard as coloring a graph, so `effort` limits how many times the
// search may go back on a choice.
part solver_proofs

import ./puzzle { Costs, OptionSet, Rule, are_cheapest, fit, is_answer }

pub type Outcome =
  | found(picks: List<Int>)
  | impossible
  | undecided(roles: List<Int>)  // the effort ran out on these

// Returns the first answer that the search comes to.
pub fn any_answer(costs: [Costs], rules: [Rule], effort: Size) -> Outcome {
  // A puzzle that has an answer is never called impossible.
  claim every picks: List<Int> {
    if is_answer(picks, costs, rules) { result is not :impossible }
  }

  // It only gives up after it has gone back on as many choices as it may.
  claim if result is :undecided(_) { Search.spend_effort.calls.size > effort }

  // If every role can have its cheapest option, that takes no effort at all.
  claim every picks: List<Int> {
    if is_answer(picks, costs, rules) and are_cheapest(picks) { result is :found(_) }
  }

  var search = Search.new(costs, rules, effort)
  if search.find_any() is some(answer) { return :found(answer.picks()) }
  if not search.was_cut_short() { return :impossible }

  // The effort may have gone on roles that can work, before the search came to one that can't.
  roles = search.unfinished.keys().sorted()
  for role in roles {
    if search.is_stuck(role) { return :impossible }
  }

  :undecided(roles)
}

// If the effort ran out, a cheaper answer may exist, but not one that differs in just one role.
pub data Improved { picks: List<Int>, is_cheapest: Bool }

// Looks for the cheapest answer, given one that meets the rules.
pub fn improve(costs: [Costs], rules: [Rule], known: [Int], effort: Size) -> Improved {
  var search = Search.new(costs, rules, effort), known_cost = 0
  for role, option in known { known_cost += costs[role][option] }
  var picks = search.find_cheapest(known_cost)?.picks() else copy known
  if search.was_cut_short() { search.polish(edit picks) }
  Improved { picks, is_cheapest: not search.was_cut_short() }
}

// Some of the roles, each with its option.
type Answer { choices: List<(Int, Int)> = [], cost: Int = 0 }

fn Answer.include(edit self, part: Answer) {
  @choices.extend(part.choices)
  @cost += part.cost
}

// This is for an answer that has every role.
fn Answer.picks(self) -> List<Int> { @choices.sorted().map(((_, option)) => option) }

// One role's side of a rule.
type Link {
  other: Size,
  fits: [OptionSet],       // for each of this role's options, those of the other role that fit
  fitted_by: [OptionSet],  // and the other way around
}

// Returns the other role's options that fit at least one of these.
fn Link.fitting_any(self, options: OptionSet) -> OptionSet {
  claim every own: Int {
    every other: Int {
      if options.holds(own) and fit(@fits, own, other) { result.holds(other) }
    }
  }

  var fitting = OptionSet.empty()
  for option in copy options {
    invariant every own: Int {
      every other: Int {
        if options.holds(own) and fit(@fits, own, other) {
          _rest.holds(own) or fitting.holds(other)
        }
      }
    }

    fitting = fitting.union(@fits[option])
  }

  fitting
}

type Search {
  costs: [Costs],
  links: List<List<Link>>,
  open: List<OptionSet>,               // what's left for each role
  trail: List<(Int, OptionSet)> = [],  // what `open` held before each change, to undo it
  dead_ends: List<Int>,                // how often each role has been left with no workable option
  effort_left: Size,
  unfinished: Set<Int> = Set(),  // the roles of the groups that the effort didn't last for
}

fn Search.new(costs: [Costs], rules: [Rule], effort: Size) -> Search {
  claim every picks: List<Int> {
    if is_answer(picks, costs, rules) { is_live(picks, result.links, result.open) }
  }

  var links = List.filled(costs.size, List<Link>())
  for rule in rules {
    invariant every picks: List<Int> {
      if is_answer(picks, costs, rules) { fits_links(picks, links) }
    }

    links[rule.first].push(Link {
      other: rule.second,
      fits: rule.forward,
      fitted_by: rule.backward,
    })

    links[rule.second].push(Link {
      other: rule.first,
      fits: rule.backward,
      fitted_by: rule.forward,
    })
  }

  open = costs.map(row => OptionSet.all(row.size))
  Search { costs, links, open, dead_ends: List.filled(costs.size, 0), effort_left: effort }
}

fn Search.find_any(edit self) -> Answer? {
  roles = @all_roles()
  if @propagate(roles) { @any_for_roles(roles) } else { none }
}

fn Search.any_for_roles(edit self, roles: [Int]) -> Answer? {
  claim @open == old @open and @trail == old @trail
  claim if (old self).was_cut_short() { @was_cut_short() }
  claim old @effort_to_give_up() - @effort_to_give_up() <= Search.spend_effort.calls.size
  claim every picks: List<Int> {
    if is_live(picks, @links, @open) {
      result is not none or (@was_cut_short() and not are_cheapest(picks))
    }
  }

  var answer = Answer {}
  for group in @groups(roles) { answer.include(try @any_for_group(group)) }
  answer
}

fn Search.any_for_group(edit self, group: [Int]) -> Answer? {
  claim @open == old @open and @trail == old @trail
  claim if (old self).was_cut_short() { @was_cut_short() }
  claim old @effort_to_give_up() - @effort_to_give_up() <= Search.spend_effort.calls.size
  claim every picks: List<Int> {
    if is_live(picks, @links, @open) {
      result is not none or (@was_cut_short() and not are_cheapest(picks))
    }
  }

  if @favorites_agree(group) { return @favorites(group) }

  role = @hardest(group)
  mark = @trail.size
  ranked = @ranked_options(role, group)
  for attempt, (_, option) in ranked {
    invariant @open == old @open and @trail == old @trail
    invariant if (old self).was_cut_short() { @was_cut_short() }
    invariant old @effort_to_give_up() - @effort_to_give_up() <= Search.spend_effort.calls.size
    invariant every picks: List<Int> {
      if is_live(picks, @links, @open) and not @was_cut_short() {
        every tried in ranked[..attempt] { tried.1 != picks[role] }
      }
    }

    if attempt > 0 and not @spend_effort(group) { break }
    answer = if @choose(role, option) { @any_for_roles(group) } else { none }
    @undo(mark)
    if answer is not none { return answer }
  }

  none
}

// Returns the cheapest answer that costs less than `limit`, as far as the effort lasts.
fn Search.find_cheapest(edit self, limit: Int) -> Answer? {
  roles = @all_roles()
  if @propagate(roles) { @cheapest_for_roles(roles, limit) } else { none }
}

// Each group may cost what's left of `limit`, after the least that the later groups need.
fn Search.cheapest_for_roles(edit self, roles: [Int], limit: Int) -> Answer? {
  claim @open == old @open and @trail == old @trail
  claim if (old self).was_cut_short() { @was_cut_short() }
  claim old @effort_to_give_up() - @effort_to_give_up() <= Search.spend_effort.calls.size

  groups = @groups(roles)
  bounds = groups.map(group => @lower_bound(group))
  var answer = Answer {}, still_to_pay = bounds.sum()
  for at, group in groups {
    if answer.cost + still_to_pay >= limit { return none }
    still_to_pay -= bounds[at]
    part = try @cheapest_for_group(group, limit - answer.cost - still_to_pay)
    answer.include(part)
  }

  answer
}

// An option is only tried if its bound beats the best answer so far, or `limit` if there's none.
fn Search.cheapest_for_group(edit self, group: [Int], limit: Int) -> Answer? {
  claim @open == old @open and @trail == old @trail
  claim if (old self).was_cut_short() { @was_cut_short() }
  claim old @effort_to_give_up() - @effort_to_give_up() <= Search.spend_effort.calls.size

  if @favorites_agree(group) { return @favorites(group) }

  role = @hardest(group, counts_clashes: true)
  mark = @trail.size
  var best: Answer? = none
  for attempt, (bound, option) in @ranked_options(role, group) {
    // The prover can do without these, but then takes much longer.
    invariant @open == old @open and @trail == old @trail
    invariant if (old self).was_cut_short() { @was_cut_short() }
    invariant old @effort_to_give_up() - @effort_to_give_up() <= Search.spend_effort.calls.size

    to_beat = best?.cost else limit
    if bound >= to_beat or (attempt > 0 and not @spend_effort(group)) { break }
    is_worth_solving = @choose(role, option) and @drop_needless(mark)
    if is_worth_solving and @cheapest_for_roles(group, to_beat) is some(answer) { best = answer }
    @undo(mark)
  }

  best
}

fn Search.all_roles(self) -> List<Int> { List.filled_by(@costs.size, role => role) }

fn Search.favorites_agree(self, group: [Int]) -> Bool {
  not group.any(role => @links[role].any(link => @clashes(role, link)))
}

fn Search.favorites(self, group: [Int]) -> Answer {
  choices = group.map(role => (role, @favorite(role)))
  Answer { choices, cost: group.sum(role => @least_cost(role)) }
}

// Returns the role's workable options, each with a lower bound on what the group would then cost.
// The most promising is first. Having none counts as a dead end for the role.
fn Search.ranked_options(edit self, role: Int, group: [Int]) -> List<(Int, Int)> {
  claim @open == old @open and @trail == old @trail
  claim every picks: List<Int> {
    if is_live(picks, @links, @open) {
      any entry in result { entry.1 == picks[role] }
    }
  }

  var ranked = List<(Int, Int)>()
  for option in copy @open[role] {
    invariant every picks: List<Int> {
      if is_live(picks, @links, @open) {
        _rest.holds(picks[role]) or any entry in ranked { entry.1 == picks[role] }
      }
    }

    if @try_out(role, option, group) is some(bound) { ranked.push((bound, option)) }
  }

  if ranked.is_empty() { @dead_ends[role] += 1 }
  ranked.sorted()
}

// Returns whether the role has no workable option.
fn Search.is_stuck(edit self, role: Int) -> Bool {
  claim @open == old @open and @trail == old @trail
  claim every picks: List<Int> {
    if is_live(picks, @links, @open) { not result }
  }

  for option in copy @open[role] {
    invariant every picks: List<Int> {
      if is_live(picks, @links, @open) { _rest.holds(picks[role]) }
    }

    if @try_out(role, option, []) is not none { return false }
  }

  true
}

// Makes a choice and takes it back. Returns a lower bound on what the group would cost with it, or
// none if it isn't workable, since it leaves some role with no option.
fn Search.try_out(edit self, role: Int, option: Int, group: [Int]) -> Int? {
  claim @open == old @open and @trail == old @trail
  claim every picks: List<Int> {
    if is_live(picks, @links, @open) and picks[role] == option { result is not none }
  }

  mark = @trail.size
  bound = if @choose(role, option) { @lower_bound(group) } else { none }
  @undo(mark)
  bound
}

// Each role costs at least as much as its favorite, and where two favorites clash, one has to give
// way. A role counts in only one clash, since one move could settle several.
fn Search.lower_bound(self, group: [Int]) -> Int {
  var bound = 0, is_counted = List.filled(@open.size, false)
  for role in group {
    bound += @least_cost(role)
    for link in @links[role] {
      if is_counted[role] { break }
      if is_counted[link.other] or not @clashes(role, link) { continue }
      bound += @cost_of_clash(role, link)
      is_counted[role] = true
      is_counted[link.other] = true
    }
  }

  bound
}

// Returns the least that two roles have to pay, beyond their favorites, to meet one rule.
fn Search.cost_of_clash(self, role: Int, link: Link) -> Int {
  var least = Int.max_value()
  for option in copy @open[role] {
    partner = link.fits[option].intersection(@open[link.other]).cheapest()
      else panic("an option that fits nothing is struck out")
    least = min(least, @costs[role][option] + @costs[link.other][partner])
  }

  least - @least_cost(role) - @least_cost(link.other)
}

// Moves one role at a time to a cheaper option that fits its neighbors, until none can move.
fn Search.polish(self, edit picks: List<Int>) {
  var has_moved = true
  while replace(edit has_moved, false) {
    for role, links in @links {
      for option in 0..picks[role] {
        if links.all(link => link.fits[option].has(picks[link.other])) {
          picks[role] = option
          has_moved = true
          break
        }
      }
    }
  }
}

// Returns false if there's none left.
fn Search.spend_effort(edit self, group: [Int]) -> Bool {
  if @effort_left == 0 {
    @unfinished.extend(group)
    return false
  }

  @effort_left -= 1
  true
}

fn Search.was_cut_short(self) -> Bool { not @unfinished.is_empty() }

// Returns the cheapest option that's left.
fn Search.favorite(self, role: Int) -> Int {
  @open[role].cheapest() else panic("a choice that leaves no option is undone")
}

fn Search.least_cost(self, role: Int) -> Int { @costs[role][@favorite(role)] }

fn Search.clashes(self, role: Int, link: Link) -> Bool {
  not link.fits[@favorite(role)].has(@favorite(link.other))
}

// Returns whether some of the options that are left would break this rule.
fn Search.can_break(self, role: Int, link: Link) -> Bool {
  (copy @open[role]).any(option => not link.fits[option].has_all(@open[link.other]))
}

// Splits the roles so that no rule between two groups can break.
fn Search.groups(self, roles: [Int]) -> List<List<Int>> {
  var groups = List<List<Int>>(), is_placed = List.filled(@open.size, false)
  for first in roles {
    if replace(edit is_placed[first], true) { continue }
    var group: List<Int> = [first], visited = 0
    while group.get(visited) is some(role) {
      for link in @links[role] {
        if not is_placed[link.other] and @can_break(role, link) {
          is_placed[link.other] = true
          group.push(link.other)
        }
      }

      visited += 1
    }

    groups.push(group)
  }

  groups
}

// Returns the role with the most dead ends, then the most rules that can still break, and then the
// fewest options. Where cost matters, the most clashes go second, since they decide who must move.
fn Search.hardest(self, group: [Int], counts_clashes: Bool = false) -> Int {
  group.max_by(role => {
    links = @links[role]
    clashes = if counts_clashes { links.count(link => @clashes(role, link)) } else { 0 }
    (@dead_ends[role], clashes, links.count(link => @can_break(role, link)), -@open[role].count())
  }) else panic("a group isn't empty")
}

// Returns false if this choice leaves some role with no option.
fn Search.choose(edit self, role: Int, option: Int) -> Bool {
  claim @leads_back_to(old self)
  claim every picks: List<Int> {
    if is_live(picks, @links, old @open) and picks[role] == option {
      result and is_open(picks, @open)
    }
  }

  @narrow(role, OptionSet.only(option))
  @propagate([role])
}

// Strikes out each option that fits nothing that's left for a neighbor, starting from the roles
// that have changed. Returns false if that leaves some role with no option.
fn Search.propagate(edit self, changed: [Int]) -> Bool {
  claim @leads_back_to(old self)
  claim every picks: List<Int> {
    if is_live(picks, @links, old @open) { result and is_open(picks, @open) }
  }

  var pending = copy changed
  while pending.pop() is some(role) {
    invariant every picks: List<Int> {
      if is_live(picks, @links, old @open) { is_open(picks, @open) }
    }

    for at in 0..@links[role].size {
      other = @links[role][at].other
      fitting = @links[role][at].fitting_any(@open[role])
      if fitting.has_all(@open[other]) { continue }

      @narrow(other, fitting.intersection(@open[other]))
      if @open[other].is_empty() { return false }
      pending.push(other)
    }
  }

  true
}

// Strikes out the options that have become needless since the trail had `mark` entries. Returns
// false if that leaves some role with none, as when an earlier choice moved a role for nothing.
fn Search.drop_needless(edit self, mark: Int) -> Bool {
  claim @leads_back_to(old self)

  var seen = mark
  while seen < @trail.size {
    var neighbors = Set<Int>()
    for (changed, _) in @trail[seen..] {
      for link in @links[changed] { neighbors.add(link.other) }
    }

    seen = @trail.size
    for role in neighbors {
      var needed = OptionSet.empty()
      for option in copy @open[role] {
        if not @is_needless(role, option) { needed.add(option) }
      }

      if needed.is_empty() { return false }

      // There's nothing to propagate, since whatever fitted a needless option fits a cheaper one.
      if needed != @open[role] { @narrow(role, needed) }
    }
  }

  true
}

// Returns whether a cheaper option fits all that this one does, of what's left for the neighbors.
// Any answer with this one could then be improved, so it isn't in the cheapest.
fn Search.is_needless(self, role: Int, option: Int) -> Bool {
  costs = @costs[role]
  var rivals = OptionSet.all(costs.partition_point(cost => cost < costs[option]))
  for link in @links[role] {
    for partner in link.fits[option].intersection(@open[link.other]) {
      rivals = rivals.intersection(link.fitted_by[partner])
      if rivals.is_empty() { return false }
    }
  }

  not rivals.is_empty()
}

fn Search.narrow(edit self, role: Int, options: OptionSet) {
  claim @leads_back_to(old self)
  claim @open == (old @open).with_item_at(role, options)

  @trail.push((role, @open[role]))
  @open[role] = options
}

fn Search.undo(edit self, mark: Int) {
  proved require 0 <= mark <= @trail.size
  claim @open == undone(old @open, old @trail, mark) and @trail == (old @trail)[..mark]

  while @trail.size > mark and @trail.pop() is some((role, options)) {
    // Taking back one change leaves the rest of the trail leading to the same place.
    invariant undone(@open, @trail, mark) == undone(old @open, old @trail, mark)

    @open[role] = options
  }
}
