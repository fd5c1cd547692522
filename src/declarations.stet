// What a design file says, statement by statement, and how that becomes a brief for each theme.
import ./design { Brief, Design, Pairing, Role, Scale, Wish }
import ./formula { Formula }
import ./rgb { Rgb }
import ./scale { Tone }

pub data Declarations {
  scales: Map<Text, Scale> = Map(),
  themes: Set<Text> = Set(),
  roles: Map<Text, PerTheme<Request>> = Map(),
  pairs: List<Pair> = [],
}

// = usual, theme: exception, …
pub data PerTheme<T> { usual: T? = none, exceptions: Map<Text, T> = Map() }

pub type Request =
  | pin_exact(Rgb)           // pin #ffffff
  | pin_shade(Scale, Tone?)  // pin brand, pin brand 40
  | prefer(Scale, Tone?)     // brand, brand 40

// pair text, link on page, card = …
pub data Pair { foregrounds: List<Text>, backgrounds: List<Text>, needs: PerTheme<F64> }

// Says that a brief asks for all that's declared for its theme, and nothing else.
pub spec fn Declarations.are_kept_by(self, brief: Brief) -> Bool {
  brief.roles.size == @roles.size
    and (every at, role in brief.roles {
      role.name == @roles.key_at(at)
        and @roles.value_at(at).stated_for(brief.name) is some(request)
        and request.is_kept_by(role.wish)
    })
    and (every pair in @pairs { pair.is_kept_by(brief.name, brief.roles, brief.pairings) })
    and every pairing in brief.pairings {
      any pair in @pairs { pair.asks_for(brief.name, brief.roles, pairing) }
    }
}

spec fn PerTheme.stated_for<T: Copy>(self, theme: Str) -> T? {
  if @exceptions.has(theme) { @exceptions[theme] } else { @usual }
}

spec fn Request.is_kept_by(self, wish: Wish) -> Bool {
  match self {
    :pin_exact(color) => wish == :pinned(color)
    :pin_shade(named, none) => wish == :pinned(named.house)
    :pin_shade(named, some(tone)) => wish == :pinned(scale.shade(named.house, tone))
    :prefer(named, none) => wish == :near(named, scale.tone_of(named.house))
    :prefer(named, some(tone)) => wish == :near(named, tone)
  }
}

// Says that each of the foregrounds is paired with each of the backgrounds.
spec fn Pair.is_kept_by(self, theme: Str, roles: [Role], pairings: [Pairing]) -> Bool {
  every above in @foregrounds {
    every below in @backgrounds {
      any pairing in pairings {
        is_between(pairing, roles, above, below) and @has_need_of(theme, pairing)
      }
    }
  }
}

spec fn Pair.asks_for(self, theme: Str, roles: [Role], pairing: Pairing) -> Bool {
  @has_need_of(theme, pairing) and any above in @foregrounds {
    any below in @backgrounds { is_between(pairing, roles, above, below) }
  }
}

spec fn Pair.has_need_of(self, theme: Str, pairing: Pairing) -> Bool {
  @needs.stated_for(theme) is some(needed) and identical(pairing.needed, needed)
}

spec fn is_between(pairing: Pairing, roles: [Role], above: Str, below: Str) -> Bool {
  roles.get(pairing.foreground)?.name == above and roles.get(pairing.background)?.name == below
}

pub fn Declarations.design(self, supplied: Formula) -> Design {
  claim result.briefs.map(brief => brief.name) == @themes.keys()
  claim every brief in result.briefs { @are_kept_by(brief) and identical(brief.formula, supplied) }

  briefs = @themes.keys().map(theme => @brief_for(theme, supplied))
  Design { scales: @scales.values(), briefs }
}

fn Declarations.brief_for(self, theme: Str, supplied: Formula) -> Brief {
  claim result.name == theme and @are_kept_by(result) and identical(result.formula, supplied)

  roles = List.filled_by(@roles.size, at => {
    Role { name: @roles.key_at(at), wish: @roles.value_at(at).value_for(theme).wish() }
  })

  pairings = @pairs.flat_map(pair => @pairings_for(pair, theme, roles))

  // This step keeps the proof short.
  prove every pair in @pairs { pair.is_kept_by(theme, roles, pairings) }

  Brief { name: theme, formula: supplied, roles, pairings, gaps: [] }
}

fn Declarations.pairings_for(self, pair: Pair, theme: Str, roles: [Role]) -> List<Pairing> {
  proved require roles.size == @roles.size
    and every at, role in roles { role.name == @roles.key_at(at) }
  claim pair.is_kept_by(theme, roles, result)
  claim every pairing in result { pair.asks_for(theme, roles, pairing) }

  needed = pair.needs.value_for(theme)
  pair.foregrounds.flat_map(above => pair.backgrounds.map(below => {
    Pairing { foreground: @position(above), background: @position(below), needed }
  }))
}

fn PerTheme.value_for<T: Copy>(self, theme: Str) -> T {
  @exceptions.get(theme) else @usual else panic("a file that leaves a theme out is refused")
}

fn Request.wish(self) -> Wish {
  claim @is_kept_by(result)

  match self {
    :pin_exact(color) => :pinned(color)
    :pin_shade(named, tone) =>
      :pinned(scale.shade(named.house, tone else scale.tone_of(named.house)))
    :prefer(named, tone) => :near(named, tone else scale.tone_of(named.house))
  }
}

fn Declarations.position(self, role: Str) -> Size {
  claim result < @roles.size and @roles.key_at(result) == role

  @roles.position(role) else panic("a file that pairs an unknown role is refused")
}
