// The terms that claims use of Repeat: when it works, and what it issues.

part of repeat

// Whether it's the same command, and has lost or changed no argument that the selection leaves
// open.
internal spec fn is_repeat_of<Action: Owned + Key + Copy>(
  issued: Invocation<Action>,
  last: Invocation<Action>,
  selection: Selection,
) -> Bool {
  issued.action == last.action
    and has_every_name(issued.parameters, last.parameters)
    and every at, value in issued.values {
      issued.parameters.get(at) is some(parameter)
        and is_repeated_as(value, parameter, last, selection)
    }
}

spec fn is_repeated_as<Action: Owned + Key + Copy>(
  value: Value,
  parameter: Parameter,
  last: Invocation<Action>,
  selection: Selection,
) -> Bool {
  selection.settles(parameter, value)
    or (selection.leaves_open(parameter)
      and not selection.has_items_for(parameter)
      and is_same_argument(value, last.get(parameter.name) else Value.left_out))
}

spec fn has_every_name(parameters: [Parameter], earlier: [Parameter]) -> Bool {
  every wanted in earlier {
    any parameter in parameters { parameter.name == wanted.name }
  }
}

spec fn is_same_argument(value: Value, earlier: Value) -> Bool {
  match earlier {
    :item(item) => value is :item(now) and is_same_item(now, item)
    :items(items) => value is :items(now)
      and now.size == items.size
      and every at, item in items { is_same_item(now[at], item) }
    :text(_) | :integer(_) | :number(_) | :yes_no(_) | :choice(_) | :left_out =>
      identical(value, earlier)
  }
}

spec fn is_same_item(a: Item, b: Item) -> Bool { a.kind == b.kind and a.id == b.id }

// Whether each of last time's arguments has a parameter, and each parameter has a valid argument.
internal spec fn can_repeat_with<Action: Owned + Key + Copy>(
  parameters: [Parameter],
  last: Invocation<Action>,
  context: Context<Action>,
) -> Bool {
  has_every_name(parameters, last.parameters)
    and every parameter in parameters { can_supply(parameter, last, context) }
}

// Whether the selection settles it, or else casts no doubt on last time's, which is still valid.
spec fn can_supply<Action: Owned + Key + Copy>(
  parameter: Parameter,
  last: Invocation<Action>,
  context: Context<Action>,
) -> Bool {
  earlier = last.get(parameter.name) else Value.left_out
  not context.selection.leaves_open(parameter)
    or (not is_ambiguous(parameter, context.selection)
      and is_still_valid(earlier, parameter, context.selection.items + context.items))
}

// Whether it takes one item from the selection, which has two different ones of its kind.
spec fn is_ambiguous(parameter: Parameter, selection: Selection) -> Bool {
  parameter.from_selection and parameter.kind is :item(kind) and any one in selection.items {
    any other in selection.items {
      one.kind == kind and other.kind == kind and one.id != other.id
    }
  }
}

spec fn is_still_valid(earlier: Value, parameter: Parameter, listed: [Item]) -> Bool {
  parameter.allows(earlier) and match earlier {
    :number(x) => x.is_finite()
    :item(item) => is_listed(item, listed)
    :items(items) => every item in items { is_listed(item, listed) }
    :text(_) | :integer(_) | :yes_no(_) | :choice(_) | :left_out => true
  }
}

spec fn is_listed(item: Item, listed: [Item]) -> Bool {
  any other in listed { is_same_item(other, item) }
}
