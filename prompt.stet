// One question that the box asks, along with everything that's been done to answer it.

part prompt_rules

import ./arguments {
  Item, Kind, Refusal, Value, distinct_items, first_of_each, fits, is_drawn_from, reads_as,
}
import ./commands { Parameter, Registry }
import ./context { Context }
import ./focus { Panel, find_handlers, goes_to, is_nearest_willing }
import ./invocation { Draft }
import ./picker { Picker }
import ./selection { Selection }
import ./suggestions { find_preset, is_preset_for, lists_each_once }

// Each list has what the picker's entries stand for, in the same order.
internal type Question<Action: Owned + Key + Copy> =
  | which_command(List<Draft<Action>>)
  | next_argument(Draft<Action>, List<Value>)

internal type Prompt<Action: Owned + Key + Copy> {
  pub readonly question: Question<Action>,
  pub picker: Picker,
}
  // Whichever row is picked, it's a valid answer.
  claim if @question is :next_argument(draft, options) {
    draft.pending() is some(parameter) and every option in options { fits(option, parameter.kind) }
  }

  claim if @question is :next_argument(_, options) { lists_each_once(options) }

// Lists the commands that some panel would handle.
internal fn Prompt.for_command(
  registry: Registry<Action>,
  chain: [Panel<Action>],
) -> Prompt<Action> {
  claim result.comes_from(registry, chain) and result.is_labeled(chain)
  claim result.picker.is_as_new()
  claim every action, _ in registry.commands {
    if any panel in chain { panel.offers.has(action) } { result.lists_command(action) }
  }

  handlers = find_handlers(chain)
  var drafts = List<Draft<Action>>(), entries = List<(Text, Text)>()
  for _, command in registry.commands {
    invariant entries.size == drafts.size
    invariant every action, _ in registry.commands {
      if not _rest.has(action) and any panel in chain { panel.offers.has(action) } {
        any draft in drafts { draft.command.action == action }
      }
    }

    depth = handlers.get(command.action) else continue
    drafts.push(Draft.new(command, chain[depth].id))
    entries.push((command.title, chain[depth].title))
  }

  Prompt { question: :which_command(drafts), picker: Picker.new(entries) }
}

internal fn Prompt.for_argument(
  take draft: Draft<Action>,
  context: Context<Action>,
) -> Prompt<Action> {
  claim result.is_labeled(context.focus_chain) and result.is_as_opened(context)
  claim result.lists_every_option(context) and result.suggests_valid_text()
  claim if result.picker.preset is not none { result.is_ready() }

  parameter = draft.pending() else panic("a complete command needs no prompt")
  options = options_for(parameter.kind, context.selection.items, context.items)
  preset = find_preset(draft, context.suggestions, options)
  picker = Picker.new(options.map(option => (option.label(), option.detail())), preset)
  prove every entry in picker.marked { picker.matches.get(entry) == entry }
  Prompt { question: :next_argument(draft, options), picker }
}

fn options_for(kind: Kind, selected: [Item], others: [Item]) -> List<Value> {
  claim every option in result { fits(option, kind) }
  claim every option in result { option is :yes_no(_) | :choice(_) | :item(_) | :items([_]) }
  claim every option in result { is_drawn_from(option, selected + others) }
  claim lists_each_once(result) and are_the_options(result, kind, selected + others)

  match kind {
    :text | :checked_text(_) | :integer(_, _) | :number(_, _) => []
    :yes_no => [:yes_no(true), :yes_no(false)]
    :choice(options) => options.map(option => Value.choice(option))
    :item(wanted) => distinct_items(selected + others, wanted).map(item => Value.item(item))
    :items(wanted) => distinct_items(selected + others, wanted).map(item => Value.items([item]))
  }
}

// Returns what's being asked for, or none if that's the command itself.
internal fn Prompt.parameter(self) -> read Parameter? {
  claim if @question is :next_argument(draft, _) {
    identical(result, draft.pending())
  } else {
    result is none
  }

  :next_argument(draft, _) = @question else return none
  draft.pending()
}

internal fn Prompt.takes_several(self) -> Bool {
  @parameter() is some(parameter) and parameter.kind is :items(_)
}

internal fn Prompt.is_optional(self) -> Bool {
  claim if @question is :next_argument(draft, _) {
    result == draft.command.parameters[draft.values.size].is_optional
  } else {
    not result
  }

  @parameter() is some(parameter) and parameter.is_optional
}

internal fn Prompt.trail(self) -> List<Text> {
  claim if @question is :next_argument(draft, _) {
    result.size == 1 + draft.values.size
      and result[0] == draft.command.title
      and every at, value in draft.values { result[1 + at] == value.label() }
  } else {
    result.size == 0
  }

  :next_argument(draft, _) = @question else return []
  [draft.command.title] + draft.values.map(value => value.label())
}

// The two ways to move on from a prompt.
internal type Reply = answer | skip

// Returns how Finish gets past this prompt, or none if it has to stop here.
internal fn Prompt.default_reply(self) -> Reply? {
  if @picker.preset is not none { :answer } else if @is_optional() { :skip } else { none }
}

internal fn Prompt.reply(self, reply: Reply) -> Draft<Action> fails Refusal {
  proved require @suggests_valid_text()

  match reply {
    :answer => @answer()
    :skip => @skip()
  }
}

// Returns the command as it stands with this prompt's answer.
fn Prompt.answer(self) -> Draft<Action> fails Refusal {
  proved require @suggests_valid_text()
  claim if succeeds {
    match @question {
      :which_command(drafts) => @picker.matches.get(@picker.highlight) is some(entry)
        and identical(drafts.get(entry), some(result))
      :next_argument(draft, _) => identical(result.command, draft.command)
        and result.panel == draft.panel
        and result.values.last() is some(value)
        and identical(result.values, draft.values + [value])
        and @chooses(value)
    }
  }

  // No valid answer is refused.
  claim fails == not @has_answer()
  claim if @is_ready() { succeeds }

  match @question {
    :which_command(drafts) => drafts[picked_entry(@picker)]
    :next_argument(draft, options) => {
      parameter = draft.pending() else panic("a complete command has no prompt")
      var answered = copy draft
      answered.supply(read_value(@picker, parameter, options))
      answered
    }
  }
}

// Returns the command as it stands with this prompt's argument left out.
fn Prompt.skip(self) -> Draft<Action> fails Refusal {
  :next_argument(draft, _) = @question else fail :not_optional
  if not @is_optional() { fail :not_optional }

  var skipped = copy draft
  skipped.supply(:left_out)
  skipped
}

fn read_value(picker: Picker, parameter: Parameter, options: [Value]) -> Value fails Refusal {
  match parameter.kind {
    :text | :checked_text(_) | :integer(_, _) | :number(_, _) => read_text(picker, parameter)
    :yes_no | :choice(_) | :item(_) => options[picked_entry(picker)]
    :items(_) => read_marks(picker, options)
  }
}

fn read_text(picker: Picker, parameter: Parameter) -> Value fails Refusal {
  // Its text needn't read back as exactly this value: -0.0 is shown as 0.
  if picker.untouched_value() is some(value) { return value }
  if parameter.is_optional and picker.text.is_empty() { return :left_out }
  parameter.kind.parse(picker.text)
}

fn read_marks(picker: Picker, options: [Value]) -> Value fails Refusal {
  if picker.marked.is_empty() { return options[picked_entry(picker)] }
  if picker.hides_suggested_mark() { fail :hidden_suggestion }

  :items(picker.marked.map(entry => options[entry].sole_item() else panic("a row has no item")))
}

fn picked_entry(picker: Picker) -> Size fails Refusal {
  picker.highlighted_entry() else fail :needs_row
}
