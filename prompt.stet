// One question that the box asks, along with everything that's been done to answer it.

import ./arguments { Item, Kind, Refusal, Value, distinct_items, first_of_each, fits, reads_as }
import ./commands { Parameter, Registry }
import ./focus { Panel, find_handler, goes_to, is_nearest_willing }
import ./invocation { Draft }
import ./picker { Picker }
import ./selection { Selection }

// How things stood in the app when the box opened.
pub data Context<Action: Owned + Key + Copy> {
  focus_chain: List<Panel<Action>>,  // The focused panel first, and then each of its ancestors.
  selection: Selection = Selection {},
  items: List<Item> = [],  // What an item prompt lists, after those that are selected.
}

// Each list has what the picker's entries stand for, in the same order.
internal type Question<Action: Owned + Key + Copy> =
  | which_command(List<Draft<Action>>)
  | next_argument(Draft<Action>, List<Value>)

internal type Prompt<Action: Owned + Key + Copy> {
  pub readonly question: Question<Action>,
  pub picker: Picker,
}
  // Whichever row is picked, it's a valid answer.
  claim if @question is :next_argument(draft, options) {
    draft.pending() is some(parameter) and every option in options { fits(option, parameter.kind) }
  }

  claim if @question is :next_argument(_, options) { lists_each_once(options) }

// Whether no two rows that can be marked stand for the same item.
spec fn lists_each_once(options: [Value]) -> Bool {
  every at, option in options {
    every before in 0..at {
      if option is :items([item]) and options[before] is :items([other]) { item.id != other.id }
    }
  }
}

// Lists the commands that some panel would handle.
internal fn Prompt.for_command(
  registry: Registry<Action>,
  chain: [Panel<Action>],
) -> Prompt<Action> {
  claim result.comes_from(registry, chain) and result.is_labeled(chain)
  claim result.picker.is_untouched()
  claim every action, _ in registry.commands {
    if any panel in chain { panel.offers.has(action) } { result.lists_command(action) }
  }

  var drafts = List<Draft<Action>>(), entries = List<(Text, Text)>()
  for _, command in registry.commands {
    invariant entries.size == drafts.size
    invariant every action, _ in registry.commands {
      if not _rest.has(action) and any panel in chain { panel.offers.has(action) } {
        any draft in drafts { draft.command.action == action }
      }
    }

    depth = find_handler(chain, command.action) else continue
    drafts.push(Draft.new(command, chain[depth].id))
    entries.push((command.title, chain[depth].title))
  }

  Prompt { question: :which_command(drafts), picker: Picker.new(entries) }
}

internal fn Prompt.for_argument(
  take draft: Draft<Action>,
  context: Context<Action>,
) -> Prompt<Action> {
  claim result.is_labeled(context.focus_chain) and result.picker.is_untouched()
  claim result.lists_every_option(context)

  parameter = draft.pending() else panic("a complete command needs no prompt")
  options = options_for(parameter.kind, context.selection.items, context.items)
  picker = Picker.new(options.map(option => (option.label(), option.detail())))
  Prompt { question: :next_argument(draft, options), picker }
}

fn options_for(kind: Kind, selected: [Item], others: [Item]) -> List<Value> {
  claim every option in result { fits(option, kind) }
  claim every option in result { option is :yes_no(_) | :choice(_) | :item(_) | :items([_]) }
  claim lists_each_once(result) and are_the_options(result, kind, selected + others)

  match kind {
    :text | :checked_text(_) | :integer(_, _) | :number(_, _) => []
    :yes_no => [:yes_no(true), :yes_no(false)]
    :choice(options) => options.map(option => Value.choice(option))
    :item(wanted) => distinct_items(selected + others, wanted).map(item => Value.item(item))
    :items(wanted) => distinct_items(selected + others, wanted).map(item => Value.items([item]))
  }
}

// Returns what's being asked for, or none if that's the command itself.
internal fn Prompt.parameter(self) -> read Parameter? {
  claim if @question is :next_argument(draft, _) {
    identical(result, draft.pending())
  } else {
    result is none
  }

  :next_argument(draft, _) = @question else return none
  draft.pending()
}

internal fn Prompt.takes_several(self) -> Bool {
  @parameter() is some(parameter) and parameter.kind is :items(_)
}

internal fn Prompt.trail(self) -> List<Text> {
  claim if @question is :next_argument(draft, _) {
    result.size == 1 + draft.values.size
      and result[0] == draft.command.title
      and every at, value in draft.values { result[1 + at] == value.label() }
  } else {
    result.size == 0
  }

  :next_argument(draft, _) = @question else return []
  [draft.command.title] + draft.values.map(value => value.label())
}

// Whether this command's row is the highlighted one.
internal spec fn Prompt.chooses_command(self, action: Action) -> Bool {
  @question is :which_command(drafts)
    and @picker.matches.get(@picker.highlight) is some(entry)
    and drafts.get(entry) is some(draft)
    and draft.command.action == action
}

// Whether this value is what's been typed, marked or highlighted.
internal spec fn Prompt.chooses(self, value: Value) -> Bool {
  :next_argument(draft, options) = @question else return false
  parameter = draft.command.parameters.get(draft.values.size) else return false
  match parameter.kind {
    :text | :checked_text(_) | :integer(_, _) | :number(_, _) =>
      reads_as(@picker.text, parameter.kind, value)
    :items(_) if @picker.marked.size > 0 => value is :items(items)
      and items.size == @picker.marked.size
      and every at, entry in @picker.marked {
        options.get(entry) is some(:items([item])) and item == items[at]
      }
    :yes_no | :choice(_) | :item(_) | :items(_) => @picker.matches.get(@picker.highlight)
        is some(entry)
      and identical(options.get(entry), some(value))
  }
}

// Whether a row is highlighted, or some are marked, or the text is valid.
internal spec fn Prompt.has_answer(self) -> Bool {
  if @question is :which_command(_) {
    @picker.matches.size > 0
  } else {
    any value: Value { @chooses(value) }
  }
}

// Returns the command as it stands with this prompt's answer.
internal fn Prompt.answer(self) -> Draft<Action> fails Refusal {
  claim if succeeds {
    match @question {
      :which_command(drafts) => @picker.matches.get(@picker.highlight) is some(entry)
        and identical(drafts.get(entry), some(result))
      :next_argument(draft, _) => identical(result.command, draft.command)
        and result.panel == draft.panel
        and result.values.last() is some(value)
        and identical(result.values, draft.values + [value])
        and @chooses(value)
    }
  }

  // No valid answer is refused.
  claim fails == not @has_answer()

  match @question {
    :which_command(drafts) => drafts[picked_entry(@picker)]
    :next_argument(draft, options) => {
      parameter = draft.pending() else panic("a complete command has no prompt")
      var answered = copy draft
      answered.supply(read_value(parameter.kind, options, @picker))
      answered
    }
  }
}

fn read_value(kind: Kind, options: [Value], picker: Picker) -> Value fails Refusal {
  match kind {
    :text | :checked_text(_) | :integer(_, _) | :number(_, _) => kind.parse(picker.text)
    :yes_no | :choice(_) | :item(_) => options[picked_entry(picker)]
    :items(_) if picker.marked.is_empty() => options[picked_entry(picker)]
    :items(_) => :items(picker.marked.map(entry => sole_item(options[entry])))
  }
}

fn sole_item(option: Value) -> Item {
  :items([item]) = option else panic("each row of a prompt for items holds one")
  item
}

fn picked_entry(picker: Picker) -> Size fails Refusal {
  picker.highlighted_entry() else fail :needs_row
}

// Whether these prompts, as they stand, and the selection account for a command and its arguments.
internal spec fn was_chosen<Action: Owned + Key + Copy>(
  action: Action,
  parameters: [Parameter],
  values: [Value],
  prompts: [Prompt<Action>],
  selection: Selection,
) -> Bool {
  prompts.size > 0
    and prompts[0].chooses_command(action)
    and (every step in 1..prompts.size { prompts[step].is_answered_in(parameters, values) })
    and every at, value in values {
      (parameters.get(at) is some(parameter) and selection.settles(parameter, value))
        or any prompt in prompts { prompt.position() == at }
    }
}

// Which of its command's arguments it asks for.
spec fn Prompt.position(self) -> Int? {
  if @question is :next_argument(draft, _) { draft.values.size } else { none }
}

// Whether the parameter that it asks for has the value that it chooses.
spec fn Prompt.is_answered_in(self, parameters: [Parameter], values: [Value]) -> Bool {
  @question is :next_argument(draft, _)
    and identical(draft.command.parameters, parameters)
    and values.get(draft.values.size) is some(value)
    and @chooses(value)
}

// Whether all that it takes as decided was chosen in the earlier prompts, or selected.
internal spec fn Prompt.follows(self, earlier: [Prompt<Action>], selection: Selection) -> Bool {
  match @question {
    :which_command(drafts) => earlier.size == 0 and every draft in drafts { draft.values.size == 0 }
    :next_argument(draft, _) =>
      was_chosen(draft.command.action, draft.command.parameters, draft.values, earlier, selection)
  }
}

// Whether this label and detail are those of what picking the entry would give.
internal spec fn Prompt.describes(
  self,
  entry: Int,
  label: Str,
  detail: Str,
  chain: [Panel<Action>],
) -> Bool {
  match @question {
    :which_command(drafts) => drafts.get(entry) is some(draft)
      and label == draft.command.title
      and any depth, panel in chain {
        detail == panel.title and is_nearest_willing(chain, draft.command.action, depth)
      }
    :next_argument(_, options) =>
      options.get(entry) is some(option) and is_shown_as(option, label, detail)
  }
}

internal spec fn is_shown_as(option: Value, label: Str, detail: Str) -> Bool {
  match option {
    :yes_no(true) => label == "Yes" and detail == ""
    :yes_no(false) => label == "No" and detail == ""
    :choice(text) => label == text and detail == ""
    :item(item) | :items([item]) => label == item.label and detail == item.detail
    else => false
  }
}

internal spec fn Prompt.is_labeled(self, chain: [Panel<Action>]) -> Bool {
  every entry, label in @picker.labels {
    @picker.details.get(entry) is some(detail) and @describes(entry, label, detail, chain)
  }
}

internal spec fn Prompt.lists_command(self, action: Action) -> Bool {
  @question is :which_command(drafts)
    and @picker.labels.size == drafts.size
    and any draft in drafts { draft.command.action == action }
}

internal spec fn Prompt.lists_every_option(self, context: Context<Action>) -> Bool {
  :next_argument(draft, options) = @question else return true
  @picker.labels.size == options.size
    and draft.pending() is some(parameter)
    and are_the_options(options, parameter.kind, context.selection.items + context.items)
}

spec fn are_the_options(options: [Value], kind: Kind, items: [Item]) -> Bool {
  match kind {
    :text | :checked_text(_) | :integer(_, _) | :number(_, _) => options.size == 0
    :yes_no => options is [:yes_no(true), :yes_no(false)]
    :choice(labels) => options.size == labels.size
      and every at, label in labels { options[at] is :choice(listed) and listed == label }
    :item(wanted) | :items(wanted) => options.size == first_of_each(items, wanted).size
      and every at, item in first_of_each(items, wanted) {
        options[at] is :item(listed) | :items([listed]) and listed == item
      }
  }
}

// Whether it asks for something that the selection doesn't settle.
internal spec fn Prompt.is_needed(self, selection: Selection) -> Bool {
  if @parameter() is some(parameter) { selection.leaves_open(parameter) } else { true }
}

// Whether each command that this prompt can lead to is as registered, and is going to its handler.
internal spec fn Prompt.comes_from(
  self,
  registry: Registry<Action>,
  chain: [Panel<Action>],
) -> Bool {
  match @question {
    :which_command(drafts) => every draft in drafts { is_routed(draft, registry, chain) }
    :next_argument(draft, _) => is_routed(draft, registry, chain)
  }
}

spec fn is_routed<Action: Owned + Key + Copy>(
  draft: Draft<Action>,
  registry: Registry<Action>,
  chain: [Panel<Action>],
) -> Bool {
  identical(registry.commands.get(draft.command.action), some(draft.command))
    and goes_to(chain, draft.command.action, draft.panel)
}
