// The terms that claims use of a prompt: what it lists, how it shows that, and what it chooses.

part of prompt

// What's true of each of a session's prompts, given those that led to it.
internal spec fn Prompt.is_valid(
  self,
  earlier: [Prompt<Action>],
  registry: Registry<Action>,
  context: Context<Action>,
) -> Bool {
  @comes_from(registry, context.focus_chain)
    and @is_needed(context.selection)
    and @lists_every_command(registry, context.focus_chain)
    and @lists_every_option(context)
    and @has_only_items_of(context)
    and @is_labeled(context.focus_chain)
    and @follows(earlier, context.selection)
    and @suggests_valid_text()
    and if @picker.is_untouched() { @picker.shows_suggested_text() } else { true }
}

// Whether any suggested text is a valid answer.
internal spec fn Prompt.suggests_valid_text(self) -> Bool {
  some(:typed(value)) = @picker.preset else return true
  @question is :next_argument(draft, _)
    and draft.pending() is some(parameter)
    and parameter.kind.is_typed()
    and fits(value, parameter.kind)
}

// Whether it has every row, in order, and no text, highlight or marks but the winning suggestion's.
internal spec fn Prompt.is_as_opened(self, context: Context<Action>) -> Bool {
  @question is :next_argument(draft, options)
    and is_preset_for(@picker.preset, draft, context.suggestions, options)
    and @picker.is_as_opened()
}

// Whether each command that this prompt can lead to is as registered, and is going to its handler.
internal spec fn Prompt.comes_from(
  self,
  registry: Registry<Action>,
  chain: [Panel<Action>],
) -> Bool {
  match @question {
    :which_command(drafts) => every draft in drafts { is_routed(draft, registry, chain) }
    :next_argument(draft, _) => is_routed(draft, registry, chain)
  }
}

spec fn is_routed<Action: Owned + Key + Copy>(
  draft: Draft<Action>,
  registry: Registry<Action>,
  chain: [Panel<Action>],
) -> Bool {
  identical(registry.commands.get(draft.command.action), some(draft.command))
    and goes_to(chain, draft.command.action, draft.panel)
}

// Whether it asks for something that the selection doesn't settle.
internal spec fn Prompt.is_needed(self, selection: Selection) -> Bool {
  if @parameter() is some(parameter) { selection.leaves_open(parameter) } else { true }
}

internal spec fn Prompt.lists_command(self, action: Action) -> Bool {
  @question is :which_command(drafts)
    and @picker.labels.size == drafts.size
    and any draft in drafts { draft.command.action == action }
}

spec fn Prompt.lists_every_command(
  self,
  registry: Registry<Action>,
  chain: [Panel<Action>],
) -> Bool {
  @question is :next_argument(_, _) or every action, _ in registry.commands {
    if any panel in chain { panel.offers.has(action) } { @lists_command(action) }
  }
}

internal spec fn Prompt.lists_every_option(self, context: Context<Action>) -> Bool {
  :next_argument(draft, options) = @question else return true
  @picker.labels.size == options.size
    and draft.pending() is some(parameter)
    and are_the_options(options, parameter.kind, context.selection.items + context.items)
}

// Whether the app listed or selected each item that it offers or takes as decided.
spec fn Prompt.has_only_items_of(self, context: Context<Action>) -> Bool {
  :next_argument(draft, options) = @question else return true
  listed = context.selection.items + context.items
  (every option in options { is_drawn_from(option, listed) })
    and every value in draft.values { is_drawn_from(value, listed) }
}

spec fn are_the_options(options: [Value], kind: Kind, items: [Item]) -> Bool {
  match kind {
    :text | :checked_text(_) | :integer(_, _) | :number(_, _) => options.size == 0
    :yes_no => options is [:yes_no(true), :yes_no(false)]
    :choice(labels) => options.size == labels.size
      and every at, label in labels { options[at] is :choice(listed) and listed == label }
    :item(wanted) | :items(wanted) => options.size == first_of_each(items, wanted).size
      and every at, item in first_of_each(items, wanted) {
        options[at] is :item(listed) | :items([listed]) and listed == item
      }
  }
}

internal spec fn Prompt.is_labeled(self, chain: [Panel<Action>]) -> Bool {
  every entry, label in @picker.labels {
    @picker.details.get(entry) is some(detail) and @describes(entry, label, detail, chain)
  }
}

// Whether this label and detail are those of what picking the entry would give.
internal spec fn Prompt.describes(
  self,
  entry: Int,
  label: Str,
  detail: Str,
  chain: [Panel<Action>],
) -> Bool {
  match @question {
    :which_command(drafts) => drafts.get(entry) is some(draft)
      and label == draft.command.title
      and any depth, panel in chain {
        detail == panel.title and is_nearest_willing(chain, draft.command.action, depth)
      }
    :next_argument(_, options) =>
      options.get(entry) is some(option) and is_shown_as(option, label, detail)
  }
}

internal spec fn is_shown_as(option: Value, label: Str, detail: Str) -> Bool {
  match option {
    :yes_no(true) => label == "Yes" and detail == ""
    :yes_no(false) => label == "No" and detail == ""
    :choice(text) => label == text and detail == ""
    :item(item) | :items([item]) => label == item.label and detail == item.detail
    else => false
  }
}

// Whether this command's row is the highlighted one.
internal spec fn Prompt.chooses_command(self, action: Action) -> Bool {
  @question is :which_command(drafts)
    and @picker.matches.get(@picker.highlight) is some(entry)
    and drafts.get(entry) is some(draft)
    and draft.command.action == action
}

// Whether Enter stands for this value: what's typed, marked or highlighted, or an untouched
// suggestion.
internal spec fn Prompt.chooses(self, value: Value) -> Bool {
  :next_argument(draft, options) = @question else return false
  parameter = draft.command.parameters.get(draft.values.size) else return false
  match parameter.kind {
    :text | :checked_text(_) | :integer(_, _) | :number(_, _) => {
      if @picker.is_untouched() and @picker.preset is some(:typed(suggested)) {
        return identical(value, suggested)
      }

      if parameter.is_optional and @picker.text == "" { return value is :left_out }
      reads_as(@picker.text, parameter.kind, value)
    }
    :items(_) if @picker.marked.size > 0 => value is :items(items)
      and @has_acceptable_marks()
      and items.size == @picker.marked.size
      and every at, entry in @picker.marked {
        options.get(entry) is some(:items([item])) and item == items[at]
      }
    :yes_no | :choice(_) | :item(_) | :items(_) => {
      entry = @picker.matches.get(@picker.highlight) else return false
      identical(options.get(entry), some(value))
    }
  }
}

// Whether the person has taken the marks over, or else the search lists them all.
spec fn Prompt.has_acceptable_marks(self) -> Bool {
  not @picker.are_marks_suggested() or @picker.lists_every_mark()
}

// Whether a row is highlighted, or the marks are acceptable, or the text is valid.
internal spec fn Prompt.has_answer(self) -> Bool {
  if @question is :which_command(_) {
    @picker.matches.size > 0
  } else {
    any value: Value { @chooses(value) }
  }
}

// Whether it has an untouched text or a row, so that Enter needs nothing typed.
internal spec fn Prompt.is_ready(self) -> Bool {
  parameter = @parameter() else return false
  if parameter.kind.is_typed() {
    @picker.is_untouched() and @picker.shows_suggested_text()
  } else {
    @picker.matches.size > 0 and @has_acceptable_marks()
  }
}

// Whether all that it takes as decided was chosen in the earlier prompts, or selected.
internal spec fn Prompt.follows(self, earlier: [Prompt<Action>], selection: Selection) -> Bool {
  match @question {
    :which_command(drafts) => earlier.size == 0 and every draft in drafts { draft.values.size == 0 }
    :next_argument(draft, _) =>
      was_chosen(draft.command.action, draft.command.parameters, draft.values, earlier, selection)
  }
}

// Whether these prompts, as they stand, and the selection account for a command and its arguments.
internal spec fn was_chosen<Action: Owned + Key + Copy>(
  action: Action,
  parameters: [Parameter],
  values: [Value],
  prompts: [Prompt<Action>],
  selection: Selection,
) -> Bool {
  prompts.size > 0
    and prompts[0].chooses_command(action)
    and (every step in 1..prompts.size { prompts[step].is_answered_in(parameters, values) })
    and every at, value in values {
      (parameters.get(at) is some(parameter) and selection.settles(parameter, value))
        or any prompt in prompts { prompt.position() == at }
    }
}

// Which of its command's arguments it asks for.
spec fn Prompt.position(self) -> Int? {
  if @question is :next_argument(draft, _) { draft.values.size } else { none }
}

// Whether the parameter that it asks for has the value that it chooses, or could be skipped
// and is left out. Session.handle says which.
spec fn Prompt.is_answered_in(self, parameters: [Parameter], values: [Value]) -> Bool {
  @question is :next_argument(draft, _)
    and identical(draft.command.parameters, parameters)
    and values.get(draft.values.size) is some(value)
    and (@chooses(value) or (value is :left_out and @is_optional()))
}

// Whether these arguments are those that it took as decided, and next the one that this reply
// gives.
internal spec fn Prompt.leads_to(self, reply: Reply, values: [Value]) -> Bool {
  :next_argument(draft, _) = @question else return reply is :answer
  values.get(draft.values.size) is some(value)
    and (every at, decided in draft.values { identical(values[at], decided) })
    and if reply is :skip { value is :left_out and @is_optional() } else { @chooses(value) }
}

// Whether it got Enter if it has a suggestion, and otherwise Skip.
internal spec fn Prompt.is_passed_in(self, values: [Value]) -> Bool {
  if @picker.preset is none { @leads_to(:skip, values) } else { @leads_to(:answer, values) }
}

internal spec fn Prompt.accepts(self, reply: Reply) -> Bool {
  if reply is :skip { @is_optional() } else { @has_answer() }
}
