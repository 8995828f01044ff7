// Decides what a prompt opens with.

part suggestion_rules

import ./arguments { Item, Kind, Value, distinct_items, fits, has_no_repeats, reads_as }
import ./commands { Parameter }
import ./invocation { Draft }

// A value that the app suggests as the box opens. It outranks the parameter's own suggestion.
pub data Suggested<Action: Owned + Key + Copy> { action: Action, parameter: Text, value: Value }

// A valid suggestion, in the form that its prompt shows it. An entry is a position in the options.
internal type Preset = typed(Value) | highlighted(Size) | marked(List<Size>)

// Returns the first valid suggestion for the draft's next argument.
internal fn find_preset<Action: Owned + Key + Copy>(
  draft: Draft<Action>,
  from_app: [Suggested<Action>],
  options: [Value],
) -> Preset? {
  proved require draft.pending() is some(asked) and are_rows_for(options, asked.kind)
  claim is_preset_for(result, draft, from_app, options)

  parameter = try draft.pending()
  for suggested in from_app {
    if suggested.action != draft.command.action or suggested.parameter != parameter.name {
      continue
    }

    if preset_for(suggested.value, parameter.kind, options) is some(preset) { return preset }
  }

  preset_for(try registered_value(parameter, draft), parameter.kind, options)
}

fn registered_value<Action: Owned + Key + Copy>(
  parameter: Parameter,
  draft: Draft<Action>,
) -> Value? {
  claim if result is some(value) {
    is_registered(value, parameter, draft)
  } else {
    every value: Value { not is_registered(value, parameter, draft) }
  }

  match try parameter.suggestion {
    :value(value) => value
    :argument(name) => {
      earlier = try draft.get(name)
      if earlier is :left_out { return none }
      parameter.kind.parse(earlier.label()) catch _ { return none }
    }
  }
}

// Returns none if the value is empty, or isn't a valid answer.
fn preset_for(value: Value, kind: Kind, options: [Value]) -> Preset? {
  proved require are_rows_for(options, kind)
  claim (result is not none) == is_usable(value, kind, options)
  claim if result is some(preset) { preset.shows(value, options) }

  match value {
    :text("") | :left_out => none
    :text(_) | :integer(_) | :number(_) => if kind.admits(value) { :typed(value) } else { none }
    :yes_no(_) | :choice(_) | :item(_) =>
      :highlighted(try options.find_where(option => stands_for(value, option)))
    :items(items) => {
      :items(wanted) = kind else return none
      entries = listed_entries(distinct_items(items, wanted), options)
      if entries.is_empty() { none } else { :marked(entries) }
    }
  }
}

// A suggested item may have an old label or detail.
fn stands_for(value: Value, option: Value) -> Bool {
  :item(item) = value else return value == option
  option is :item(listed) and listed.kind == item.kind and listed.id == item.id
}

// Takes items of the options' kind, and returns the entry of each one that's listed.
fn listed_entries(items: [Item], options: [Value]) -> List<Size> {
  proved require has_no_repeats(items)
  claim result.all_distinct(entry => entry)
  claim every entry in result {
    options.get(entry) is some(:items([listed])) and any item in items { item.id == listed.id }
  }

  claim every option in options {
    if option is :items([listed]) and any item in items { item.id == listed.id } {
      any entry in result {
        options.get(entry) is some(:items([marked])) and marked.id == listed.id
      }
    }
  }

  var entry_by_id = Map<Text, Size>()
  for entry, option in options {
    invariant every id, at in entry_by_id {
      options.get(at) is some(:items([listed])) and listed.id == id
    }

    invariant every at in 0..entry {
      if options[at] is :items([listed]) { entry_by_id.has(listed.id) }
    }

    if option is :items([listed]) { entry_by_id[listed.id] = entry }
  }

  items.filter_map(item => entry_by_id.get(item.id))
}
