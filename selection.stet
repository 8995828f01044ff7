// Decides which arguments are settled by what's selected.

import ./arguments { Item, Value, distinct_items, first_of_each, fits, reads_as }
import ./commands { Parameter }

pub data Selection { items: List<Item> = [], text: Text = "" }

// Whether the selection leaves no choice but this value.
internal spec fn Selection.settles(self, parameter: Parameter, value: Value) -> Bool {
  parameter.from_selection and match parameter.kind {
    :item(kind) => value is :item(only)
      and @items.first_where(item => item.kind == kind) == only
      and every item in @items { item.kind != kind or item.id == only.id }
    :items(kind) => value is :items(all) and all.size > 0 and all == first_of_each(@items, kind)
    else => @text.size > 0 and reads_as(@text, parameter.kind, value)
  }
}

internal spec fn Selection.leaves_open(self, parameter: Parameter) -> Bool {
  every value: Value { not @settles(parameter, value) }
}

internal spec fn Selection.has_items_for(self, parameter: Parameter) -> Bool {
  parameter.from_selection
    and parameter.kind is :item(kind) | :items(kind)
    and any item in @items { item.kind == kind }
}

// Returns the argument if the selection leaves no doubt about it, or none if it has to be asked
// for.
internal fn Selection.settle(self, parameter: Parameter) -> Value? {
  claim if result is some(value) { @settles(parameter, value) } else { @leaves_open(parameter) }
  claim if result is none and @has_items_for(parameter) { @has_several_for(parameter) }

  if not parameter.from_selection { return none }

  match parameter.kind {
    :item(kind) => {
      if @has_several_for(parameter) { return none }
      :item(try @items.first_where(item => item.kind == kind))
    }
    :items(kind) => {
      items = distinct_items(@items, kind)
      if items.is_empty() { none } else { :items(items) }
    }
    :text | :checked_text(_) | :integer(_, _) | :number(_, _) => {
      if @text.is_empty() { return none }
      parameter.kind.parse(@text) catch _ { return none }
    }
    :yes_no | :choice(_) => none
  }
}

// Whether the parameter takes one selected item, and several different ones of its kind are
// selected.
internal fn Selection.has_several_for(self, parameter: Parameter) -> Bool {
  :item(kind) = parameter.kind else return false
  first = @items.first_where(item => item.kind == kind) else return false
  parameter.from_selection and @items.any(item => item.kind == kind and item.id != first.id)
}
