// The commands that an app registers. An Action is the app's own name for one, usually a case of a
// variant, so that the compiler catches a misspelled or unhandled command.

import ./arguments { Kind, Value, fits }

pub data Parameter {
  name: Text,  // What the prompt shows, and what the argument is read by.
  kind: Kind,
  from_selection: Bool = false,  // Skips the prompt when the selection settles the argument.
  is_optional: Bool = false,     // Lets the argument be left out.
  suggestion: Suggestion? = none,
}

// What a prompt opens with.
pub type Suggestion =
  | value(Value)
  | argument(Text)  // The trail's text for the earlier parameter of this name.

// Whether a command may be issued with this as the parameter's argument.
pub spec fn Parameter.allows(self, value: Value) -> Bool {
  if value is :left_out { @is_optional } else { fits(value, @kind) }
}

pub data Command<Action: Owned + Key + Copy> {
  action: Action,
  title: Text,
  parameters: List<Parameter> = [],
}

// Why a command can't be registered.
pub data BadCommand { title: Text, flaw: Flaw }

// A case's text is the name of the parameter at fault.
pub type Flaw =
  | repeated_action
  | repeated_name(Text)
  | no_valid_value(Text)
  | not_selectable(Text)
  | shares_selection(Text)
  | suggests_invalid_value(Text)
  | suggests_unknown_argument(Text)
  | suggests_text_for_list(Text)

pub BadCommand is Shown {
  fn text(self) -> Text {
    reason = match @flaw {
      :repeated_action => "its action is already registered"
      :repeated_name(name) => "it has two parameters named {name}"
      :no_valid_value(name) => "no value would fit its parameter {name}"
      :not_selectable(name) => "no selection could fill its parameter {name}"
      :shares_selection(name) => "its parameter {name} takes the same selection as an earlier one"
      :suggests_invalid_value(name) => "its parameter {name} suggests a value that doesn't fit"
      :suggests_unknown_argument(name) => "its parameter {name} suggests no earlier argument"
      :suggests_text_for_list(name) => "its parameter {name} is picked, so it can't suggest a text"
    }

    "can't register {@title}: {reason}"
  }
}

pub type Registry<Action: Owned + Key + Copy> {
  pub readonly commands: Map<Action, Command<Action>>,
}
  claim every action, command in @commands { command.action == action }
  claim every _, command in @commands { has_distinct_names(command.parameters) }

pub spec fn has_distinct_names(parameters: [Parameter]) -> Bool {
  every at, parameter in parameters {
    every before in 0..at { parameters[before].name != parameter.name }
  }
}

pub fn Registry.new() -> Registry<Action> { Registry { commands: Map() } }

// Adds a command. Until something is typed, commands are listed in the order they were added.
pub fn Registry.add(edit self, take command: Command<Action>) fails BadCommand {
  claim if succeeds {
    identical(@commands.get(old command.action), some(old command))
  }

  claim if fails { identical(self, old self) }
  claim every action, earlier in old @commands { identical(@commands.get(action), some(earlier)) }

  if @flaw_in(command) is some(flaw) { fail BadCommand { title: command.title, flaw } }
  @commands[command.action] = command
}

fn Registry.flaw_in(self, command: Command<Action>) -> Flaw? {
  claim if result is none { has_distinct_names(command.parameters) }

  if @commands.has(command.action) { return :repeated_action }

  for at, parameter in command.parameters {
    earlier = command.parameters[..at]
    if earlier.any(other => other.name == parameter.name) { return :repeated_name(parameter.name) }
    if not has_values(parameter.kind) { return :no_valid_value(parameter.name) }
    if flaw_in_suggestion(parameter, earlier) is some(flaw) { return flaw }
    if not parameter.from_selection { continue }

    // Two that shared a source would compare a file with itself, or move a folder into itself.
    source = source_of(parameter.kind) else return :not_selectable(parameter.name)
    if earlier.any(other => other.from_selection and source_of(other.kind) == source) {
      return :shares_selection(parameter.name)
    }
  }

  none
}

fn flaw_in_suggestion(parameter: Parameter, earlier: [Parameter]) -> Flaw? {
  match try parameter.suggestion {
    :value(value) if not parameter.kind.admits(value) => :suggests_invalid_value(parameter.name)
    :argument(name) if not earlier.any(other => other.name == name) =>
      :suggests_unknown_argument(parameter.name)
    :argument(_) if not parameter.kind.is_typed() => :suggests_text_for_list(parameter.name)
    :value(_) | :argument(_) => none
  }
}

// Whether a prompt of this kind could be answered. An infinite number can't be typed.
fn has_values(kind: Kind) -> Bool {
  match kind {
    :integer(low, high) => low <= high
    :number(low, high) => low <= high and low < F64.infinity() and high > -F64.infinity()
    :choice(options) => not options.is_empty()
    :text | :checked_text(_) | :yes_no | :item(_) | :items(_) => true
  }
}

// The part of a selection that can fill an argument.
type Source = selected_text | selected_items(Text)

fn source_of(kind: Kind) -> Source? {
  match kind {
    :text | :checked_text(_) | :integer(_, _) | :number(_, _) => :selected_text
    :item(item_kind) | :items(item_kind) => :selected_items(item_kind)
    :yes_no | :choice(_) => none
  }
}
