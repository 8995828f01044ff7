// The terms that claims use of suggestions: which are valid, which one wins, and how it's shown.

part of suggestions

// Whether this is the winning suggestion for the draft's next argument, or none if none is valid.
internal spec fn is_preset_for<Action: Owned + Key + Copy>(
  preset: Preset?,
  draft: Draft<Action>,
  from_app: [Suggested<Action>],
  options: [Value],
) -> Bool {
  parameter = draft.command.parameters.get(draft.values.size) else return false
  first = from_app.first_where(it => {
    it.action == draft.command.action
      and it.parameter == parameter.name
      and is_usable(it.value, parameter.kind, options)
  })

  if first is some(winner) {
    preset is some(shown) and shown.shows(winner.value, options)
  } else if preset is some(shown) {
    any value: Value {
      is_registered(value, parameter, draft)
        and is_usable(value, parameter.kind, options)
        and shown.shows(value, options)
    }
  } else {
    every value: Value {
      not (is_registered(value, parameter, draft) and is_usable(value, parameter.kind, options))
    }
  }
}

// Whether the parameter's own suggestion stands for this value.
spec fn is_registered<Action: Owned + Key + Copy>(
  value: Value,
  parameter: Parameter,
  draft: Draft<Action>,
) -> Bool {
  match parameter.suggestion {
    none => false
    some(:value(registered)) => identical(value, registered)
    some(:argument(name)) => draft.command.parameters.find_where(it => it.name == name) is some(at)
      and draft.values.get(at) is some(earlier)
      and earlier is not :left_out
      and reads_as(earlier.label(), parameter.kind, value)
  }
}

// Whether a suggestion isn't empty, and is a valid answer at a prompt with these options.
spec fn is_usable(value: Value, kind: Kind, options: [Value]) -> Bool {
  match value {
    :text(text) => text.size > 0 and fits(value, kind)
    :integer(_) => fits(value, kind)
    :number(x) => x.is_finite() and fits(value, kind)
    :yes_no(_) | :choice(_) | :item(_) | :items(_) => any option in options { names(value, option) }
    :left_out => false
  }
}

// Whether the suggestion is this row's option, or has it among its items.
spec fn names(value: Value, option: Value) -> Bool {
  match value {
    :yes_no(is_yes) => option is :yes_no(listed) and listed == is_yes
    :choice(label) => option is :choice(listed) and listed == label
    :item(item) => option is :item(listed) and listed.kind == item.kind and listed.id == item.id
    :items(items) => option is :items([listed])
      and any item in items { listed.kind == item.kind and listed.id == item.id }
    :text(_) | :integer(_) | :number(_) | :left_out => false
  }
}

// Whether it has just what was suggested. The order of the marks is left open.
spec fn Preset.shows(self, value: Value, options: [Value]) -> Bool {
  match self {
    :typed(typed) => identical(typed, value) and value is :text(_) | :integer(_) | :number(_)
    :highlighted(entry) =>
      value is not :items(_) and options.get(entry) is some(option) and names(value, option)
    :marked(entries) => value is :items(_)
      and entries.all_distinct(entry => entry)
      and (every entry in entries { entry < options.size })
      and every entry, option in options { entries.has(entry) == names(value, option) }
  }
}

// Whether each option is a valid answer, and none that can be marked is there twice.
internal spec fn are_rows_for(options: [Value], kind: Kind) -> Bool {
  lists_each_once(options) and every option in options { fits(option, kind) }
}

// Whether no two rows that can be marked stand for the same item.
internal spec fn lists_each_once(options: [Value]) -> Bool {
  every at, option in options {
    every before in 0..at {
      if option is :items([item]) and options[before] is :items([other]) { item.id != other.id }
    }
  }
}
