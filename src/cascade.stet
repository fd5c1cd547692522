// Chooses the colors that go in each block of system.css.
part cascade_meaning, cascade_proofs

import ./design { SystemSetting, SystemThemes }
import ./rgb { Rgb }
import ./theme { Theme, Verdict }

// A browser starts from the usual theme, and applies each block that its visitor matches, in order.
pub data Cascade { usual: Theme, blocks: List<Block> }

// `roles` are positions in the theme's roles, which are the same in every theme of a design.
pub data Block { setting: SystemSetting, made: Theme, roles: List<Int> }

// Returns none if there's no system statement, or its usual theme is withheld.
pub fn plan(statement: SystemThemes?, verdicts: [Verdict]) -> Cascade? {
  claim is_plan_for(statement, verdicts, result)

  asked = try statement
  usual = try made_theme(verdicts, asked.usual)
  blocks = setting_blocks(asked, verdicts, usual)
  whole = Cascade { usual, blocks }
  prove every visitor: Visitor {
    whole.shows(visitor, visitor.theme_due(asked, verdicts) else whole.usual)
  } by {
    shows_due_theme(whole, visitor, asked, verdicts)
  }

  whole.without_empty_blocks()
}

// Returns a block for each setting whose theme was made.
fn setting_blocks(asked: SystemThemes, verdicts: [Verdict], usual: Theme) -> List<Block> {
  claim are_in_order_for(result, asked, verdicts)
    and Cascade { usual, blocks: result }.has_changes()

  var blocks = SystemSetting.all.filter_map(setting => {
    made = try made_theme(verdicts, try asked.by_setting.get(setting))
    Block { setting, made, roles: changed_roles(usual, [made]) }
  })

  // A visitor who wants both dark and more contrast matches every block. So the last one has to set
  // each role that any of them changes, or one theme's text could end up on another's page.
  if not blocks.is_empty() {
    blocks[blocks.size - 1].roles = changed_roles(usual, blocks.map(block => block.made))
  }

  blocks
}

fn Cascade.without_empty_blocks(self) -> Cascade {
  claim identical(result.usual, @usual)
  claim every block in result.blocks {
    any given in @blocks { identical(block, given) }
  }

  claim if @has_changes() { result.is_short() }
  claim every visitor: Visitor {
    every at: Int { result.color_for(visitor, at) == @color_for(visitor, at) }
  }

  Cascade { usual: @usual, blocks: @blocks.filter(block => not block.roles.is_empty()) }
}

fn made_theme(verdicts: [Verdict], name: Str) -> Theme? {
  claim identical(result, written(verdicts, name))

  for verdict in verdicts {
    if verdict is :made(made) and made.brief.name == name { return made }
  }

  none
}

// Returns the roles to which any of these themes gives another color than the usual one does.
fn changed_roles(usual: Theme, themes: [Theme]) -> List<Int> {
  claim every at: Int {
    result.has(at) == any made in themes { changes(made, usual, at) }
  }

  List
    .filled_by(usual.colors.size, at => at)
    .filter(at => themes.any(made => made.colors[at] != usual.colors[at]))
}
