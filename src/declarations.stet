// What a design file says, statement by statement, and how that becomes a brief for each theme.
import ./design { Brief, Design, Direction, Gap, Pairing, Role, Scale, SystemThemes, Width, Wish }
import ./formula { Formula }
import ./rgb { Rgb }
import ./scale { Tone }

pub data Declarations {
  scales: Map<Text, Scale> = Map(),
  themes: Set<Text> = Set(),
  roles: Map<Text, PerTheme<Request>> = Map(),
  pairs: List<Pair> = [],
  gaps: List<GapStatement> = [],
  system: SystemThemes? = none,
}

// = usual, theme: exception, …
pub data PerTheme<T> { usual: T? = none, exceptions: Map<Text, T> = Map() }

pub type Request =
  | pin_exact(Rgb)           // pin #ffffff
  | pin_shade(Scale, Tone?)  // pin brand, pin brand 40
  | prefer(Scale, Tone?)     // brand, brand 40

// pair text, link on page, card = …
pub data Pair { foregrounds: List<Text>, backgrounds: List<Text>, needs: PerTheme<F64> }

// gap hover, pressed from button = …
pub data GapStatement { roles: List<Text>, others: List<Text>, spacings: PerTheme<Spacing> }

pub type Spacing =
  | at_least(Width, Direction)  // 5 darker
  | free                        // none

// Says that a brief asks for all that's declared for its theme, and nothing else.
pub spec fn Declarations.are_kept_by(self, brief: Brief) -> Bool {
  brief.roles.size == @roles.size
    and (every at, role in brief.roles {
      role.name == @roles.key_at(at)
        and @roles.value_at(at).stated_for(brief.name) is some(request)
        and request.is_kept_by(role.wish)
    })
    and (every pair in @pairs { pair.is_kept_by(brief.name, brief.roles, brief.pairings) })
    and (every pairing in brief.pairings {
      any pair in @pairs { pair.asks_for(brief.name, brief.roles, pairing) }
    })
    and (every stated in @gaps { stated.is_kept_by(brief.name, brief.roles, brief.gaps) })
    and every gap in brief.gaps {
      any stated in @gaps { stated.asks_for(brief.name, brief.roles, gap) }
    }
}

spec fn PerTheme.stated_for<T: Copy>(self, theme: Str) -> T? {
  if @exceptions.has(theme) { @exceptions[theme] } else { @usual }
}

spec fn Request.is_kept_by(self, wish: Wish) -> Bool {
  match self {
    :pin_exact(color) => wish == :pinned(color)
    :pin_shade(named, none) => wish == :pinned(named.house)
    :pin_shade(named, some(tone)) => wish == :pinned(scale.shade(named.house, tone))
    :prefer(named, none) => wish == :near(named, scale.tone_of(named.house))
    :prefer(named, some(tone)) => wish == :near(named, tone)
  }
}

// Says that each of the foregrounds is paired with each of the backgrounds.
spec fn Pair.is_kept_by(self, theme: Str, roles: [Role], pairings: [Pairing]) -> Bool {
  every above in @foregrounds {
    every below in @backgrounds {
      any pairing in pairings {
        is_between(pairing, roles, above, below) and @has_need_of(theme, pairing)
      }
    }
  }
}

spec fn Pair.asks_for(self, theme: Str, roles: [Role], pairing: Pairing) -> Bool {
  @has_need_of(theme, pairing) and any above in @foregrounds {
    any below in @backgrounds { is_between(pairing, roles, above, below) }
  }
}

spec fn Pair.has_need_of(self, theme: Str, pairing: Pairing) -> Bool {
  @needs.stated_for(theme) is some(needed) and identical(pairing.needed, needed)
}

spec fn is_between(pairing: Pairing, roles: [Role], above: Str, below: Str) -> Bool {
  roles.get(pairing.foreground)?.name == above and roles.get(pairing.background)?.name == below
}

// Says that each of the roles has its gap from each of the others, unless the theme has `none`.
spec fn GapStatement.is_kept_by(self, theme: Str, roles: [Role], gaps: [Gap]) -> Bool {
  @spacings.stated_for(theme) is some(:free) or every role in @roles {
    every other in @others {
      any gap in gaps {
        separates(gap, roles, role, other) and @has_spacing_of(theme, gap)
      }
    }
  }
}

spec fn GapStatement.asks_for(self, theme: Str, roles: [Role], gap: Gap) -> Bool {
  @has_spacing_of(theme, gap) and any role in @roles {
    any other in @others { separates(gap, roles, role, other) }
  }
}

spec fn GapStatement.has_spacing_of(self, theme: Str, gap: Gap) -> Bool {
  @spacings.stated_for(theme) == Spacing.at_least(gap.needed, gap.direction)
}

spec fn separates(gap: Gap, roles: [Role], role: Str, other: Str) -> Bool {
  roles.get(gap.role)?.name == role and roles.get(gap.other)?.name == other
}

pub fn Declarations.design(self, supplied: Formula) -> Design {
  claim result.briefs.map(brief => brief.name) == @themes.keys()
  claim every brief in result.briefs { @are_kept_by(brief) and identical(brief.formula, supplied) }
  claim identical(result.system, @system)

  briefs = @themes.keys().map(theme => @brief_for(theme, supplied))
  Design { scales: @scales.values(), briefs, system: @system }
}

fn Declarations.brief_for(self, theme: Str, supplied: Formula) -> Brief {
  claim result.name == theme and @are_kept_by(result) and identical(result.formula, supplied)

  roles = List.filled_by(@roles.size, at => {
    Role { name: @roles.key_at(at), wish: @roles.value_at(at).value_for(theme).wish() }
  })

  pairings = @pairs.flat_map(pair => @pairings_for(pair, theme, roles))

  // This step keeps the proof short.
  prove every pair in @pairs { pair.is_kept_by(theme, roles, pairings) }

  gaps = @gaps.flat_map(stated => @gaps_for(stated, theme, roles))
  Brief { name: theme, formula: supplied, roles, pairings, gaps }
}

fn Declarations.pairings_for(self, pair: Pair, theme: Str, roles: [Role]) -> List<Pairing> {
  proved require roles.size == @roles.size
    and every at, role in roles { role.name == @roles.key_at(at) }
  claim pair.is_kept_by(theme, roles, result)
  claim every pairing in result { pair.asks_for(theme, roles, pairing) }

  needed = pair.needs.value_for(theme)
  pair.foregrounds.flat_map(above => pair.backgrounds.map(below => {
    Pairing { foreground: @position(above), background: @position(below), needed }
  }))
}

fn Declarations.gaps_for(self, stated: GapStatement, theme: Str, roles: [Role]) -> List<Gap> {
  proved require roles.size == @roles.size
    and every at, role in roles { role.name == @roles.key_at(at) }
  claim stated.is_kept_by(theme, roles, result)
  claim every gap in result { stated.asks_for(theme, roles, gap) }

  :at_least(needed, direction) = stated.spacings.value_for(theme) else return []
  stated.roles.flat_map(role => stated.others.map(other => {
    Gap { role: @position(role), other: @position(other), needed, direction }
  }))
}

fn PerTheme.value_for<T: Copy>(self, theme: Str) -> T {
  @exceptions.get(theme) else @usual else panic("a file that leaves a theme out is refused")
}

fn Request.wish(self) -> Wish {
  claim @is_kept_by(result)

  match self {
    :pin_exact(color) => :pinned(color)
    :pin_shade(named, tone) =>
      :pinned(scale.shade(named.house, tone else scale.tone_of(named.house)))
    :prefer(named, tone) => :near(named, tone else scale.tone_of(named.house))
  }
}

fn Declarations.position(self, role: Str) -> Size {
  claim result < @roles.size and @roles.key_at(result) == role

  @roles.position(role) else panic("a file that names an unknown role is refused")
}
