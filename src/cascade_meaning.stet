// What each visitor has to see. Keep these terms apart from the code that chooses the blocks.
part of cascade

data Visitor { wants_dark: Bool, wants_contrast: Bool }

pub spec fn is_plan_for(statement: SystemThemes?, verdicts: [Verdict], planned: Cascade?) -> Bool {
  asked = statement else return planned is none
  usual = written(verdicts, asked.usual) else return planned is none
  found = planned else return false
  identical(found.usual, usual)
    and (every block in found.blocks { block.is_asked_for(asked, verdicts) })
    and found.is_short()
    and every visitor: Visitor {
      found.shows(visitor, visitor.theme_due(asked, verdicts) else usual)
    }
}

// The theme of this name, unless it's withheld.
spec fn written(verdicts: [Verdict], name: Str) -> Theme? {
  first = verdicts.first_where(verdict => verdict is :made(made) and made.brief.name == name)
  if first is some(:made(made)) { made } else { none }
}

spec fn written_for(setting: SystemSetting, asked: SystemThemes, verdicts: [Verdict]) -> Theme? {
  written(verdicts, try asked.by_setting.get(setting))
}

spec fn Block.is_asked_for(self, asked: SystemThemes, verdicts: [Verdict]) -> Bool {
  written_for(@setting, asked, verdicts) is some(made) and identical(@made, made)
}

// This is none if the visitor is due the usual theme.
spec fn Visitor.theme_due(self, asked: SystemThemes, verdicts: [Verdict]) -> Theme? {
  if @wants_dark
      and @wants_contrast
      and written_for(:dark_contrast, asked, verdicts) is some(both) {
    return both
  }

  if @wants_contrast and written_for(:contrast, asked, verdicts) is some(bold) { return bold }
  if @wants_dark { written_for(:dark, asked, verdicts) } else { none }
}

spec fn Visitor.matches(self, setting: SystemSetting) -> Bool {
  match setting {
    :dark => @wants_dark
    :contrast => @wants_contrast
    :dark_contrast => @wants_dark and @wants_contrast
  }
}

// Says that a browser gives this visitor the theme's color for every role.
spec fn Cascade.shows(self, visitor: Visitor, due: Theme) -> Bool {
  every at in 0..@usual.colors.size { @color_for(visitor, at) == due.colors.get(at) }
}

spec fn Cascade.color_for(self, visitor: Visitor, at: Int) -> Rgb? {
  winner = @blocks.last_where(block => visitor.matches(block.setting) and block.roles.has(at))
  if winner is some(block) { block.made.colors.get(at) } else { @usual.colors.get(at) }
}

// Says that no block is empty, and that only the last repeats a usual color, to undo an earlier
// one.
spec fn Cascade.is_short(self) -> Bool {
  every position, block in @blocks {
    not block.roles.is_empty() and every at in block.roles {
      block.made.colors.get(at) != @usual.colors.get(at)
        or (position == @blocks.size - 1
          and any earlier in @blocks[..position] { earlier.roles.has(at) })
    }
  }
}
