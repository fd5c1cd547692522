// Puts what became of each theme into words, for the terminal and the swatch page.
import ./cascade { Cascade }
import ./design { Brief, Demand, Pairing }
import ./scale { Shade }
import ./theme { Theme, Trouble }

const search_longer = "a higher --effort searches longer"

// Returns a heading, and a line for each role that had to move.
pub fn made(made_theme: Theme) -> Text {
  brief = made_theme.brief
  roles = brief.roles.size.with_noun("role", "roles")
  pairings = brief.pairings.size.with_noun("pairing", "pairings")
  and_gaps = if brief.gaps.is_empty() {
    ""
  } else {
    " and {brief.gaps.size.with_noun("gap", "gaps")}"
  }

  var text = "{brief.name}: {roles}, {pairings}{and_gaps} met\n"
  for at, role in brief.roles {
    if has_moved(made_theme, at) { text.add("  {role.name} is {origin(made_theme, at)}\n") }
  }

  if not made_theme.is_closest { text.add("  closer shades may exist: {search_longer}\n") }

  text
}

pub fn withheld(brief: Brief, troubles: [Trouble]) -> Text {
  var text = "{brief.name}: withheld\n"
  for reason in reasons(brief, troubles) { text.add("  {reason}\n") }
  text
}

// Returns the lines that say why a theme is withheld.
pub fn reasons(brief: Brief, troubles: [Trouble]) -> List<Text> {
  var lines = List<Text>()
  for found in troubles {
    lines.push(trouble(brief, found))
    if found is :conflict(_, false) {
      lines.push("some of those may not be at fault: {search_longer}")
    }
  }

  lines
}

// Counts the colors of each part of system.css.
pub fn system_sheet(planned: Cascade) -> Text {
  colors = planned.usual.colors.size.with_noun("color", "colors")
  var text = "system.css: {colors} from {planned.usual.brief.name}"
  for block in planned.blocks {
    text.add(", {block.roles.size.with_commas()} from {block.made.brief.name}")
  }

  text + "\n"
}

// Says where a role's color came from.
pub fn origin(made_theme: Theme, role: Int) -> Text {
  :near(scale, preferred) = made_theme.brief.roles[role].wish else return "pinned"
  name = "{scale.name} {chosen_tone(made_theme, role, scale.shades)}"
  if has_moved(made_theme, role) { "{name}, moved from {preferred}" } else { name }
}

// A preferred tone needn't be on the scale, so a role has moved only if it passed up a nearer
// shade.
fn has_moved(made_theme: Theme, role: Int) -> Bool {
  :near(scale, preferred) = made_theme.brief.roles[role].wish else return false
  distance = (chosen_tone(made_theme, role, scale.shades) - preferred).abs()
  scale.shades.any(shade => (shade.tone - preferred).abs() < distance)
}

fn chosen_tone(made_theme: Theme, role: Int, shades: [Shade]) -> Int {
  chosen = shades.first_where(shade => shade.color == made_theme.colors[role])
    else panic("a role has a shade of its own scale")
  chosen.tone
}

fn trouble(brief: Brief, found: Trouble) -> Text {
  match found {
    :out_of_reach(pairing, some(best)) =>
      "{need(brief, :pairing(pairing))}, but the most that it can have is {contrast(best)}"
    :out_of_reach(pairing, none) =>
      "{need(brief, :pairing(pairing))}, but the formula gives no number for it"
    :too_narrow(gap, widest) => "{need(brief, :gap(gap))}, but can be at most {widest}"
    :conflict(demands, _) =>
      "these can't all be met: {demands.map(demand => need(brief, demand)).join("; ")}"
    :undecided(roles) => {
      names = roles.map(role => brief.roles[role].name).join(", ")
      "no shades were found for {names}: {search_longer}"
    }
  }
}

fn need(brief: Brief, demand: Demand) -> Text {
  match demand {
    :pairing(pairing) => "{pairing_name(brief, pairing)} needs {pairing.needed.without_exponent()}"
    :gap(gap) => {
      (role, other) = (brief.roles[gap.role].name, brief.roles[gap.other].name)
      "{role} must be {gap.needed} {gap.direction.wording} {other}"
    }
  }
}

pub fn pairing_name(brief: Brief, pairing: Pairing) -> Text {
  "{brief.roles[pairing.foreground].name} on {brief.roles[pairing.background].name}"
}

// Cuts a contrast to two places. Rounding would show a failing 4.499 as 4.50.
pub fn contrast(value: F64) -> Text {
  digits = value.without_exponent()
  point = digits.find('.') else return digits
  cut = digits.first_bytes(point + 3)
  if value > 0.0 or cut == digits { return cut }

  // Cutting a negative number has raised it.
  ((cut.to_float() else panic("a number's first digits are a number")) - 0.01).to_fixed(2)
}
