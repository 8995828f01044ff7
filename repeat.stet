// Issues an earlier invocation again. The app may have changed since, so nothing in it is trusted
// to be valid still.

import ./arguments { Item, Value }
import ./commands { Parameter }
import ./invocation { Draft, Invocation }
import ./prompt { Context }

// Takes a blank draft of each command that's offered. Returns none if `last` can't be repeated.
internal fn repeat_among<Action: Owned + Key + Copy>(
  offered: [Draft<Action>],
  last: Invocation<Action>,
  context: Context<Action>,
) -> Invocation<Action>? {
  var draft = copy try offered.first_where(it => it.command.action == last.action)
  for earlier in last.parameters {
    if not draft.command.parameters.any(it => it.name == earlier.name) { return none }
  }

  listed = context.selection.items + context.items
  while draft.pending() is some(parameter) {
    decreases draft.command.parameters.size - draft.values.size

    earlier = last.get(parameter.name) else Value.left_out
    value = context.selection.settle(parameter) else carry_over(earlier, parameter, listed)
    draft.supply(try value)
  }

  draft.finish()
}

// Returns an earlier argument with its items as they're listed now, or none if it's no longer
// valid.
fn carry_over(earlier: Value, parameter: Parameter, listed: [Item]) -> Value? {
  is_valid = if earlier is :left_out {
    parameter.is_optional
  } else {
    parameter.kind.admits(earlier)
  }

  if not is_valid { return none }

  match earlier {
    :item(item) => :item(try listed.first_where(it => it.kind == item.kind and it.id == item.id))
    :items(items) => :items(try as_listed(items, listed))
    :text(_) | :integer(_) | :number(_) | :yes_no(_) | :choice(_) | :left_out => earlier
  }
}

// Returns the first listing of each item, or none if any isn't listed.
fn as_listed(items: [Item], listed: [Item]) -> List<Item>? {
  var positions = Map<(Text, Text), Size>()
  for at, item in listed { _ = positions.get_or_insert((item.kind, item.id), at) }

  var found = List<Item>()
  for item in items { found.push(listed[try positions.get((item.kind, item.id))]) }
  found
}
