// Picks one option for each role so that every rule is met.
//
// This is backtracking. After each choice it strikes out the options that no longer fit a neighbor,
// and splits the roles into groups that can't affect each other. It chooses for the role with the
// most neighbors first, so a real design falls apart into small groups once its few backgrounds are
// settled.
//
// In general the puzzle is as hard as coloring a graph, so `effort` limits how many times the
// search may go back on a choice.
import ./puzzle { Costs, Options, Rule }

pub type Outcome =
  | found(List<Int>)  // an option for each role
  | impossible
  | undecided  // the effort ran out

// Returns the first answer that the search comes to.
pub fn any_answer(costs: [Costs], rules: [Rule], effort: Size) -> Outcome {
  var search = Search.new(costs, rules, effort)
  roles = List.filled_by(costs.size, role => role)
  if not search.propagate(roles) { return :impossible }
  if search.solve(roles) is some(answer) { return :found(answer.options()) }
  if search.was_cut_short { :undecided } else { :impossible }
}

// Options for some of the roles.
type Answer { picks: List<(Int, Int)> = [] }

fn Answer.options(self) -> List<Int> { @picks.sorted().map(((_, option)) => option) }

// One role's side of a rule: for each of its options, those of the other role that fit.
type Link { other: Size, fits: [Options] }

type Search {
  links: List<List<Link>>,
  open: List<Options>,               // what's left for each role
  trail: List<(Int, Options)> = [],  // what `open` held before each change, to undo it
  effort_left: Size,
  was_cut_short: Bool = false,
}

fn Search.new(costs: [Costs], rules: [Rule], effort: Size) -> Search {
  var links = List.filled(costs.size, List<Link>())
  for rule in rules {
    links[rule.first].push(Link { other: rule.second, fits: rule.forward })
    links[rule.second].push(Link { other: rule.first, fits: rule.backward })
  }

  Search { links, open: costs.map(row => Options.all(row.size)), effort_left: effort }
}

fn Search.solve(edit self, roles: [Int]) -> Answer? {
  var answer = Answer {}
  for group in @groups(roles) { answer.picks.append((try @solve_group(group)).picks) }
  answer
}

fn Search.solve_group(edit self, group: [Int]) -> Answer? {
  if not group.any(role => @links[role].any(link => @clashes(role, link))) {
    return Answer { picks: group.map(role => (role, @favorite(role))) }
  }

  role = @busiest(group)
  mark = @trail.size
  for attempt, option in (copy @open[role]).list() {
    if attempt > 0 and not @spend_effort() { break }
    answer = if @choose(role, option) { @solve(group) } else { none }
    @undo(mark)
    if answer is not none { return answer }
  }

  none
}

fn Search.spend_effort(edit self) -> Bool {
  if @effort_left == 0 { @was_cut_short = true } else { @effort_left -= 1 }
  not @was_cut_short
}

// Returns the cheapest option that's left.
fn Search.favorite(self, role: Int) -> Int {
  @open[role].cheapest() else panic("a choice that leaves no option is undone")
}

fn Search.clashes(self, role: Int, link: Link) -> Bool {
  not link.fits[@favorite(role)].has(@favorite(link.other))
}

// Returns whether some of the options that are left would break this rule.
fn Search.can_break(self, role: Int, link: Link) -> Bool {
  (copy @open[role]).any(option => not link.fits[option].has_all(@open[link.other]))
}

// Splits the roles so that no rule between two groups can break.
fn Search.groups(self, roles: [Int]) -> List<List<Int>> {
  var groups = List<List<Int>>(), is_placed = List.filled(@open.size, false)
  for first in roles {
    if replace(edit is_placed[first], true) { continue }
    var group: List<Int> = [first], visited = 0
    while group.get(visited) is some(role) {
      for link in @links[role] {
        if not is_placed[link.other] and @can_break(role, link) {
          is_placed[link.other] = true
          group.push(link.other)
        }
      }

      visited += 1
    }

    groups.push(group)
  }

  groups
}

// Returns the role with the most rules that can still break, and then with the fewest options.
fn Search.busiest(self, group: [Int]) -> Int {
  group.max_by(role => (@links[role].count(link => @can_break(role, link)), -@open[role].count()))
    else panic("a group isn't empty")
}

// Returns false if this choice leaves some role with no option.
fn Search.choose(edit self, role: Int, option: Int) -> Bool {
  @narrow(role, Options.only(option))
  @propagate([role])
}

// Strikes out each option that fits nothing that's left for a neighbor, starting from the roles
// that have changed. Returns false if that leaves some role with no option.
fn Search.propagate(edit self, changed: [Int]) -> Bool {
  var pending = copy changed
  while pending.pop() is some(role) {
    for at in 0..@links[role].size {
      other = @links[role][at].other
      var fitting = Options.empty()
      for option in copy @open[role] { fitting = fitting.union(@links[role][at].fits[option]) }
      if fitting.has_all(@open[other]) { continue }

      @narrow(other, fitting.intersection(@open[other]))
      if @open[other].count() == 0 { return false }
      pending.push(other)
    }
  }

  true
}

fn Search.narrow(edit self, role: Int, options: Options) {
  @trail.push((role, @open[role]))
  @open[role] = options
}

fn Search.undo(edit self, mark: Int) {
  while @trail.size > mark and @trail.pop() is some((role, options)) { @open[role] = options }
}
