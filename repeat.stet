// Issues an earlier invocation again. The app may have changed since, so nothing in it is trusted
// to be valid still.

part repeat_rules

import ./arguments { Item, Value, is_drawn_from }
import ./commands { Parameter }
import ./context { Context }
import ./invocation { Draft, Invocation }
import ./listing { find_each_listed, find_listed }
import ./selection { Selection }

// Takes a new draft of each command that's offered. Returns none if `last` can't be repeated.
internal fn repeat_among<Action: Owned + Key + Copy>(
  offered: [Draft<Action>],
  last: Invocation<Action>,
  context: Context<Action>,
) -> Invocation<Action>? {
  proved require every draft in offered { draft.values.size == 0 }

  spec found = offered.first_where(it => it.command.action == last.action)

  claim (result is not none)
    == (found is some(draft) and can_repeat_with(draft.command.parameters, last, context))
  claim if result is some(issued) {
    found is some(draft)
      and identical(issued.parameters, draft.command.parameters)
      and issued.panel == draft.panel
      and is_repeat_of(issued, last, context.selection)
      and every value in issued.values {
        is_drawn_from(value, context.selection.items + context.items)
      }
  }

  var draft = copy try offered.first_where(it => it.command.action == last.action)
  for earlier in last.parameters {
    if not draft.command.parameters.any(it => it.name == earlier.name) { return none }
  }

  listed = context.selection.items + context.items
  while draft.pending() is some(parameter) {
    decreases draft.command.parameters.size - draft.values.size

    // Each argument so far is the selection's or last time's, and has no unlisted item.
    invariant every at, value in draft.values {
      is_repeated_as(value, draft.command.parameters[at], last, context.selection)
        and is_drawn_from(value, listed)
    }

    // So if the loop ends, no parameter gave a reason to refuse.
    invariant every at in 0..draft.values.size {
      can_supply(draft.command.parameters[at], last, context)
    }

    // Last time's argument would pass over the selection, and taking one of it would be a guess.
    if context.selection.has_several_for(parameter) { return none }

    earlier = last.get(parameter.name) else Value.left_out
    value = context.selection.settle(parameter) else carry_over(earlier, parameter, listed)
    draft.supply(try value)
  }

  draft.into_invocation()
}

// Returns an earlier argument with its items as they're listed now, or none if it's no longer
// valid.
fn carry_over(earlier: Value, parameter: Parameter, listed: [Item]) -> Value? {
  claim (result is not none) == is_still_valid(earlier, parameter, listed)
  claim if result is some(value) {
    is_same_argument(value, earlier) and parameter.allows(value) and is_drawn_from(value, listed)
  }

  is_valid = if earlier is :left_out {
    parameter.is_optional
  } else {
    parameter.kind.admits(earlier)
  }

  if not is_valid { return none }

  match earlier {
    :item(item) => :item(listed[try find_listed(item, listed, it => it)])
    :items(items) => {
      :items(kind) = parameter.kind else return none
      var found = List<Item>()
      for at in find_each_listed(items, kind, listed, it => it) { found.push(listed[try at]) }
      :items(found)
    }
    :text(_) | :integer(_) | :number(_) | :yes_no(_) | :choice(_) | :left_out => earlier
  }
}
