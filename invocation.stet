// A command that's collecting its arguments, and the invocation that it becomes. Only this module
// can make an Invocation, so code that's handed one needn't check it.

import ./arguments { Item, Value }
import ./commands { Command, Parameter, has_distinct_names }
import ./selection { Selection }

pub type Invocation<Action: Owned + Key + Copy> {
  pub readonly action: Action,
  pub readonly panel: Text,  // The id of the panel that should handle it.
  pub readonly parameters: List<Parameter>,
  pub readonly values: List<Value>,
}
  claim is_complete(@values, @parameters)

// Whether no argument is missing or wrongly typed, and only optional ones are left out.
pub spec fn is_complete(values: [Value], parameters: [Parameter]) -> Bool {
  values.size == parameters.size and every at, value in values { parameters[at].allows(value) }
}

pub fn Invocation.get(self, name: Str) -> read Value? {
  claim (result is none) == every parameter in @parameters { parameter.name != name }
  claim if has_distinct_names(@parameters) {
    every at, parameter in @parameters {
      if parameter.name == name { identical(result, some(@values[at])) }
    }
  }

  @values[try @parameters.find_where(parameter => parameter.name == name)]
}

// These read an argument by its parameter's name. They panic if the command has no such parameter,
// or declares it with another type, since that's a mistake in the app and not in what was typed.
// Ask `is_left_out` before reading an optional one, since that has no type when it's left out.

pub fn Invocation.is_left_out(self, name: Str) -> Bool {
  require @get(name) is not none
  claim result == (@get(name) is some(:left_out))
  claim if result {
    any parameter in @parameters { parameter.name == name and parameter.is_optional }
  }

  @get(name) is some(:left_out)
}

// Reads a :text or a :checked_text.
pub fn Invocation.text(self, name: Str) -> Text {
  require @get(name) is some(:text(_))
  claim @get(name) is some(:text(held)) and result == held

  some(:text(text)) = @get(name) else panic("the argument isn't a text")
  text
}

pub fn Invocation.integer(self, name: Str) -> Int {
  require @get(name) is some(:integer(_))
  claim @get(name) is some(:integer(held)) and result == held

  some(:integer(integer)) = @get(name) else panic("the argument isn't an integer")
  integer
}

pub fn Invocation.number(self, name: Str) -> F64 {
  require @get(name) is some(:number(_))
  claim @get(name) is some(:number(held)) and identical(result, held)

  some(:number(number)) = @get(name) else panic("the argument isn't a number")
  number
}

pub fn Invocation.yes_no(self, name: Str) -> Bool {
  require @get(name) is some(:yes_no(_))
  claim @get(name) is some(:yes_no(held)) and result == held

  some(:yes_no(is_yes)) = @get(name) else panic("the argument isn't a yes or a no")
  is_yes
}

pub fn Invocation.choice(self, name: Str) -> Text {
  require @get(name) is some(:choice(_))
  claim @get(name) is some(:choice(held)) and result == held

  some(:choice(option)) = @get(name) else panic("the argument isn't a choice")
  option
}

pub fn Invocation.item(self, name: Str) -> Item {
  require @get(name) is some(:item(_))
  claim @get(name) is some(:item(held)) and result == held

  some(:item(item)) = @get(name) else panic("the argument isn't one item")
  item
}

pub fn Invocation.items(self, name: Str) -> List<Item> {
  require @get(name) is some(:items(_))
  claim @get(name) is some(:items(held)) and result == held

  some(:items(items)) = @get(name) else panic("the argument isn't a list of items")
  items
}

// A command with values for its first few parameters.
internal type Draft<Action: Owned + Key + Copy> {
  pub readonly command: Command<Action>,
  pub readonly panel: Text,
  pub readonly values: List<Value>,
}
  claim @values.size <= @command.parameters.size
  claim every at, value in @values { @command.parameters[at].allows(value) }

internal fn Draft.new(take command: Command<Action>, take panel: Text) -> Draft<Action> {
  Draft { command, panel, values: [] }
}

// Returns the first parameter that has no value yet.
internal fn Draft.pending(self) -> read Parameter? {
  claim if result is some(parameter) {
    @values.size < @command.parameters.size
      and identical(parameter, @command.parameters[@values.size])
  } else {
    is_complete(@values, @command.parameters)
  }

  @command.parameters.get(@values.size)
}

// Returns the named parameter's argument, if it has one yet.
internal fn Draft.get(self, name: Str) -> read Value? {
  @values.get(try @command.parameters.find_where(parameter => parameter.name == name))
}

internal fn Draft.supply(edit self, take value: Value) {
  proved require @pending() is some(parameter) and parameter.allows(value)

  @values.push(value)
}

// Supplies arguments from the selection, up to the first one that has to be asked for.
internal fn Draft.fill_from(edit self, selection: Selection) {
  claim identical(@command, old @command) and @panel == old @panel
  claim @values.size >= (old @values).size
  claim every at, value in @values {
    if at < (old @values).size {
      identical(value, (old @values)[at])
    } else {
      selection.settles(@command.parameters[at], value)
    }
  }

  claim if @pending() is some(parameter) { selection.leaves_open(parameter) }

  while @pending() is some(parameter) and selection.settle(parameter) is some(value) {
    decreases @command.parameters.size - @values.size

    @supply(value)
  }
}

internal fn Draft.into_invocation(take self) -> Invocation<Action> {
  proved require @pending() is none

  Invocation {
    action: @command.action,
    panel: @panel,
    parameters: @command.parameters,
    values: @values,
  }
}
