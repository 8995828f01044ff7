// Issues an earlier invocation again. The app may have changed since, so nothing in it is trusted
// to be valid still.

part repeat_rules

import ./arguments { Item, Value, is_drawn_from }
import ./commands { Parameter }
import ./context { Context }
import ./invocation { Draft, Invocation }
import ./selection { Selection }

// Takes a blank draft of each command that's offered. Returns none if `last` can't be repeated.
internal fn repeat_among<Action: Owned + Key + Copy>(
  offered: [Draft<Action>],
  last: Invocation<Action>,
  context: Context<Action>,
) -> Invocation<Action>? {
  proved require every draft in offered { draft.values.size == 0 }

  spec found = offered.first_where(it => it.command.action == last.action)

  claim (result is not none)
    == (found is some(draft) and can_repeat_with(draft.command.parameters, last, context))
  claim if result is some(issued) {
    found is some(draft)
      and identical(issued.parameters, draft.command.parameters)
      and issued.panel == draft.panel
      and is_repeat_of(issued, last, context.selection)
      and every value in issued.values {
        is_drawn_from(value, context.selection.items + context.items)
      }
  }

  var draft = copy try offered.first_where(it => it.command.action == last.action)
  for earlier in last.parameters {
    if not draft.command.parameters.any(it => it.name == earlier.name) { return none }
  }

  listed = context.selection.items + context.items
  while draft.pending() is some(parameter) {
    decreases draft.command.parameters.size - draft.values.size

    // Each argument so far is the selection's or last time's, and has no unlisted item.
    invariant every at, value in draft.values {
      is_repeated_as(value, draft.command.parameters[at], last, context.selection)
        and is_drawn_from(value, listed)
    }

    invariant every at in 0..draft.values.size {
      can_supply(draft.command.parameters[at], last, context)
    }

    // Last time's argument would pass over the selection, and taking one of it would be a guess.
    if context.selection.has_several_for(parameter) { return none }

    earlier = last.get(parameter.name) else Value.left_out
    value = context.selection.settle(parameter) else carry_over(earlier, parameter, listed)
    draft.supply(try value)
  }

  draft.finish()
}

// Returns an earlier argument with its items as they're listed now, or none if it's no longer
// valid.
fn carry_over(earlier: Value, parameter: Parameter, listed: [Item]) -> Value? {
  claim (result is not none) == is_still_valid(earlier, parameter, listed)
  claim if result is some(value) {
    is_same_argument(value, earlier) and parameter.allows(value) and is_drawn_from(value, listed)
  }

  is_valid = if earlier is :left_out {
    parameter.is_optional
  } else {
    parameter.kind.admits(earlier)
  }

  if not is_valid { return none }

  match earlier {
    :item(item) => :item(try listed.first_where(it => it.kind == item.kind and it.id == item.id))
    :items(items) => :items(try as_listed(items, listed))
    :text(_) | :integer(_) | :number(_) | :yes_no(_) | :choice(_) | :left_out => earlier
  }
}

// Returns the first listing of each item, or none if any isn't listed.
fn as_listed(items: [Item], listed: [Item]) -> List<Item>? {
  claim (result is not none) == every item in items { is_listed(item, listed) }
  claim if result is some(found) {
    found.size == items.size
      and every at, item in found { is_same_item(item, items[at]) and listed.has(item) }
  }

  var positions = Map<(Text, Text), Size>()
  for at, item in listed {
    invariant every key, position in positions {
      listed.get(position) is some(it) and (it.kind, it.id) == key
    }

    invariant every before in 0..at { positions.has((listed[before].kind, listed[before].id)) }

    _ = positions.get_or_insert((item.kind, item.id), at)
  }

  var found = List<Item>()
  for item in items { found.push(listed[try positions.get((item.kind, item.id))]) }

  found
}
