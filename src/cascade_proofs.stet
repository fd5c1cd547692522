// Why the blocks that are chosen give each visitor a whole theme.
part of cascade

spec fn changes(made: Theme, usual: Theme, at: Int) -> Bool {
  0 <= at < usual.colors.size and made.colors.get(at) != usual.colors.get(at)
}

// Says that there's one block for each setting whose theme is written, in the settings' order.
spec fn are_in_order_for(blocks: [Block], asked: SystemThemes, verdicts: [Verdict]) -> Bool {
  (every block in blocks { block.is_asked_for(asked, verdicts) })
    and (every setting: SystemSetting {
      written_for(setting, asked, verdicts) is none
        or any block in blocks { block.setting == setting }
    })
    and every j in 0..blocks.size {
      every i in 0..j { Int(blocks[i].setting) < Int(blocks[j].setting) }
    }
}

// Says that each block has the roles that its theme changes, and the last has those that any does.
spec fn Cascade.has_changes(self) -> Bool {
  every position, block in @blocks {
    every at: Int {
      block.roles.has(at)
        == if position == @blocks.size - 1 {
          any other in @blocks { changes(other.made, @usual, at) }
        } else {
          changes(block.made, @usual, at)
        }
    }
  }
}

proof fn shows_due_theme(
  whole: Cascade,
  visitor: Visitor,
  asked: SystemThemes,
  verdicts: [Verdict],
) {
  require are_in_order_for(whole.blocks, asked, verdicts), whole.has_changes()
  claim whole.shows(visitor, visitor.theme_due(asked, verdicts) else whole.usual)
}
