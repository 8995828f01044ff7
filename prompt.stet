// One question that the box asks, along with everything that's been done to answer it.

import ./arguments { Item, Kind, Refusal, Value, distinct_items, fits }
import ./commands { Parameter, Registry }
import ./focus { Panel, find_handler, goes_to }
import ./invocation { Draft }
import ./picker { Picker }
import ./selection { Selection }

// How things stood in the app when the box opened.
pub data Context<Action: Owned + Key + Copy> {
  focus_chain: List<Panel<Action>>,  // The focused panel first, and then each of its ancestors.
  selection: Selection = Selection {},
  items: List<Item> = [],  // What an item prompt lists, after those that are selected.
}

// Each list has what the picker's entries stand for, in the same order.
internal type Question<Action: Owned + Key + Copy> =
  | which_command(List<Draft<Action>>)
  | next_argument(Draft<Action>, List<Value>)

internal type Prompt<Action: Owned + Key + Copy> {
  pub readonly question: Question<Action>,
  pub picker: Picker,
}
  // Whichever row is picked, it's a valid answer.
  claim if @question is :next_argument(draft, options) {
    draft.pending() is some(parameter) and every option in options { fits(option, parameter.kind) }
  }

  claim if @question is :next_argument(_, options) { lists_each_once(options) }

// Whether no two rows that can be marked stand for the same item.
spec fn lists_each_once(options: [Value]) -> Bool {
  every at, option in options {
    every before in 0..at {
      if option is :items([item]) and options[before] is :items([other]) { item.id != other.id }
    }
  }
}

// Lists the commands that some panel would handle.
internal fn Prompt.for_command(
  registry: Registry<Action>,
  chain: [Panel<Action>],
) -> Prompt<Action> {
  claim result.comes_from(registry, chain)

  var drafts = List<Draft<Action>>(), entries = List<(Text, Text)>()
  for _, command in registry.commands {
    depth = find_handler(chain, command.action) else continue
    drafts.push(Draft.new(command, chain[depth].id))
    entries.push((command.title, chain[depth].title))
  }

  Prompt { question: :which_command(drafts), picker: Picker.new(entries) }
}

internal fn Prompt.for_argument(
  take draft: Draft<Action>,
  context: Context<Action>,
) -> Prompt<Action> {
  parameter = draft.pending() else panic("a complete command needs no prompt")
  options = options_for(parameter.kind, context.selection.items, context.items)
  picker = Picker.new(options.map(option => (option.label(), option.detail())))
  Prompt { question: :next_argument(draft, options), picker }
}

fn options_for(kind: Kind, selected: [Item], others: [Item]) -> List<Value> {
  claim every option in result { fits(option, kind) }
  claim lists_each_once(result)

  match kind {
    :text | :checked_text(_) | :integer(_, _) | :number(_, _) => []
    :yes_no => [:yes_no(true), :yes_no(false)]
    :choice(options) => options.map(option => Value.choice(option))
    :item(wanted) => distinct_items(selected + others, wanted).map(item => Value.item(item))
    :items(wanted) => distinct_items(selected + others, wanted).map(item => Value.items([item]))
  }
}

// Returns what's being asked for, or none if that's the command itself.
internal fn Prompt.parameter(self) -> read Parameter? {
  :next_argument(draft, _) = @question else return none
  draft.pending()
}

internal fn Prompt.takes_several(self) -> Bool {
  @parameter() is some(parameter) and parameter.kind is :items(_)
}

internal fn Prompt.trail(self) -> List<Text> {
  :next_argument(draft, _) = @question else return []
  [draft.command.title] + draft.values.map(value => value.label())
}

// Returns the command as it stands with this prompt's answer.
internal fn Prompt.answer(self) -> Draft<Action> fails Refusal {
  match @question {
    :which_command(drafts) => drafts[picked_entry(@picker)]
    :next_argument(draft, options) => {
      parameter = draft.pending() else panic("a complete command has no prompt")
      var answered = copy draft
      answered.supply(read_value(parameter.kind, options, @picker))
      answered
    }
  }
}

fn read_value(kind: Kind, options: [Value], picker: Picker) -> Value fails Refusal {
  match kind {
    :text | :checked_text(_) | :integer(_, _) | :number(_, _) => kind.parse(picker.text)
    :yes_no | :choice(_) | :item(_) => options[picked_entry(picker)]
    :items(_) if picker.marked.is_empty() => options[picked_entry(picker)]
    :items(_) => :items(picker.marked.map(entry => sole_item(options[entry])))
  }
}

fn sole_item(option: Value) -> Item {
  :items([item]) = option else panic("each row of a prompt for items holds one")
  item
}

fn picked_entry(picker: Picker) -> Size fails Refusal {
  picker.highlighted_entry() else fail :needs_row
}

// Whether it asks for something that the selection doesn't settle.
internal spec fn Prompt.is_needed(self, selection: Selection) -> Bool {
  if @parameter() is some(parameter) { selection.leaves_open(parameter) } else { true }
}

// Whether each command that this prompt can lead to is as registered, and is going to its handler.
internal spec fn Prompt.comes_from(
  self,
  registry: Registry<Action>,
  chain: [Panel<Action>],
) -> Bool {
  match @question {
    :which_command(drafts) => every draft in drafts { is_routed(draft, registry, chain) }
    :next_argument(draft, _) => is_routed(draft, registry, chain)
  }
}

spec fn is_routed<Action: Owned + Key + Copy>(
  draft: Draft<Action>,
  registry: Registry<Action>,
  chain: [Panel<Action>],
) -> Bool {
  identical(registry.commands.get(draft.command.action), some(draft.command))
    and goes_to(chain, draft.command.action, draft.panel)
}
