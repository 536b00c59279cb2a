// What a change to a role shows its approver: who would gain and lose what.
import json { Json }
import ./outcome { Impact, Outcome }
import ./rights { Right, end_of, fingerprint }
import ./state { State }
import ./views { TermView, shows, term_views }

pub data Effect is Json { person: Text, is_new: Bool, gains: List<TermView>, loses: List<TermView> }

// Its person gains and loses just the entries that it lists, which have the true end dates.
pub spec fn Effect.is_made(self, before: State, after: State) -> Bool {
  every right: Right, day: Int {
    (had, has) = (before.allows(@person, right, day), after.allows(@person, right, day))
    has
        == (@gains.any(shown => shown.is_of(right) and day <= end_of(shown.until))
          or (had and not @loses.any(shown => shown.is_of(right))))
      and @loses.all(shown => not shown.is_of(right) or had == (day <= end_of(shown.until)))
      and @gains.all(shown => not shown.is_of(right) or has == (day <= end_of(shown.until)))
  }
}

// Each effect is made, and everyone else has just the rights that they had.
pub spec fn are_made(effects: [Effect], before: State, after: State) -> Bool {
  (every effect in effects { effect.is_made(before, after) })
    and every name: Text, right: Right, day: Int {
      effects.any(effect => effect.person == name)
        or after.allows(name, right, day) == before.allows(name, right, day)
    }
}

pub spec fn Effect.is_of(self, impact: Impact) -> Bool {
  @is_new == impact.is_new and shows(@gains, impact.gains) and shows(@loses, impact.loses)
}

pub proof fn storing_makes_effect(effect: Effect, impact: Impact, before: State, after: State) {
  require effect.is_of(impact), impact.is_exact(before.people.row(effect.person))
  require after.people.row(effect.person) is some(person) and identical(person, impact.person)
  claim effect.is_made(before, after)
}

pub fn effects_of(outcome: Outcome) -> List<Effect> {
  claim every effect in result {
    outcome.people.get(effect.person) is some(impact) and effect.is_of(impact)
  }

  claim every name, impact in outcome.people {
    (impact.gains.is_empty() and impact.loses.is_empty())
      or result.any(effect => effect.person == name)
  }

  outcome.people.filter_map((person, impact) => {
    if impact.gains.is_empty() and impact.loses.is_empty() { return none }
    some(Effect {
      person,
      is_new: impact.is_new,
      gains: term_views(impact.gains),
      loses: term_views(impact.loses),
    })
  })
}

pub fn fingerprint_of(effects: List<Effect>) -> Text { fingerprint(json.encode(effects)) }
