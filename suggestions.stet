// Decides what a prompt opens with.

part suggestion_rules

import ./arguments { Item, Kind, Value, distinct_items, fits, has_no_repeats, reads_as }
import ./commands { Parameter }
import ./invocation { Draft }
import ./listing { find_each_listed, find_listed }

// A value that the app suggests as the box opens. It outranks the parameter's own suggestion.
pub data Suggested<Action: Owned + Key + Copy> { action: Action, parameter: Text, value: Value }

// A valid suggestion, in the form that its prompt shows it. An entry is a position in the options.
internal type Preset = typed(Value) | highlighted(Size) | marked(List<Size>)

// Returns the first valid suggestion for the draft's next argument.
internal fn find_preset<Action: Owned + Key + Copy>(
  draft: Draft<Action>,
  from_app: [Suggested<Action>],
  options: [Value],
) -> Preset? {
  proved require draft.pending() is some(asked) and are_rows_for(options, asked.kind)
  claim is_preset_for(result, draft, from_app, options)

  parameter = try draft.pending()
  for suggested in from_app {
    if suggested.action != draft.command.action or suggested.parameter != parameter.name {
      continue
    }

    if preset_for(suggested.value, parameter.kind, options) is some(preset) { return preset }
  }

  preset_for(try registered_value(parameter, draft), parameter.kind, options)
}

fn registered_value<Action: Owned + Key + Copy>(
  parameter: Parameter,
  draft: Draft<Action>,
) -> Value? {
  claim if result is some(value) {
    is_registered(value, parameter, draft)
  } else {
    every value: Value { not is_registered(value, parameter, draft) }
  }

  match try parameter.suggestion {
    :value(value) => value
    :argument(name) => {
      earlier = try draft.get(name)
      if earlier is :left_out { return none }
      parameter.kind.parse(earlier.label()) catch _ { return none }
    }
  }
}

// Returns none if the value is empty, or isn't a valid answer.
fn preset_for(value: Value, kind: Kind, options: [Value]) -> Preset? {
  proved require are_rows_for(options, kind)
  claim (result is not none) == is_usable(value, kind, options)
  claim if result is some(preset) { preset.shows(value, options) }

  match value {
    :text("") | :left_out => none
    :text(_) | :integer(_) | :number(_) => if kind.admits(value) { :typed(value) } else { none }
    :yes_no(_) | :choice(_) => :highlighted(try options.find(value))
    :item(item) => {
      if kind is not :item(_) { return none }
      :highlighted(try find_listed(item, options, option => option.sole_item()))
    }
    :items(items) => {
      :items(wanted) = kind else return none
      entries = listed_entries(distinct_items(items, wanted), wanted, options)
      if entries.is_empty() { none } else { :marked(entries) }
    }
  }
}

// Takes items of the options' kind, and returns the entry of each one that's listed.
fn listed_entries(items: [Item], kind: Str, options: [Value]) -> List<Size> {
  proved require has_no_repeats(items) and every item in items { item.kind == kind }
  proved require are_rows_for(options, :items(kind))
  claim result.all_distinct(entry => entry)
  claim every entry in result {
    options.get(entry) is some(:items([listed])) and any item in items { item.id == listed.id }
  }

  claim every option in options {
    if option is :items([listed]) and any item in items { item.id == listed.id } {
      any entry in result {
        options.get(entry) is some(:items([marked])) and marked.id == listed.id
      }
    }
  }

  find_each_listed(items, kind, options, option => option.sole_item()).filter_map(entry => entry)
}
