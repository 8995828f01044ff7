// Decides what a prompt opens with.

import ./arguments { Kind, Value }
import ./commands { Parameter }
import ./invocation { Draft }

// A value that the app suggests as the box opens. It outranks the parameter's own suggestion.
pub data Suggested<Action: Owned + Key + Copy> { action: Action, parameter: Text, value: Value }

// A valid suggestion, in the form that its prompt shows it.
internal type Preset = typed(Value)

// Returns the first valid suggestion for the draft's next argument.
internal fn find_preset<Action: Owned + Key + Copy>(
  draft: Draft<Action>,
  from_app: [Suggested<Action>],
) -> Preset? {
  parameter = try draft.pending()
  for suggested in from_app {
    if suggested.action != draft.command.action or suggested.parameter != parameter.name {
      continue
    }

    if preset_for(suggested.value, parameter.kind) is some(preset) { return preset }
  }

  preset_for(try registered_value(parameter, draft), parameter.kind)
}

fn registered_value<Action: Owned + Key + Copy>(
  parameter: Parameter,
  draft: Draft<Action>,
) -> Value? {
  match try parameter.suggestion {
    :value(value) => value
    :argument(name) => {
      earlier = try draft.get(name)
      if earlier is :left_out { return none }
      parameter.kind.parse(earlier.label()) catch _ { return none }
    }
  }
}

// Returns none if the value is empty, or isn't a valid answer.
fn preset_for(value: Value, kind: Kind) -> Preset? {
  if kind.is_typed() and kind.admits(value) and value is not :text("") {
    :typed(value)
  } else {
    none
  }
}
