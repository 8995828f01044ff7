// The terms that claims use of a session: what an input may change, and what may be issued.

part of session

// What an input may change in a prompt that it doesn't leave.
spec fn is_edited_by(input: Input, before: Picker, after: Picker) -> Bool {
  same_search = after.text == before.text
    and after.is_untouched() == before.is_untouched()
    and after.matches == before.matches
  same_marks =
    after.marked == before.marked and after.are_marks_suggested() == before.are_marks_suggested()
  count = before.matches.size

  // An app's text field reports the text that stepping back restored, which mustn't undo that.
  is_retyped = if after.text == before.text {
    identical(after, before)
  } else {
    same_marks and is_searched_anew(before, after) and not after.is_untouched()
  }

  same_rows = same_search and same_marks
  match input {
    :insert(text) if before.is_untouched() and text.size > 0 =>
      after.text == text and not after.is_untouched() and same_marks
    :insert(text) => after.text == before.text + text and is_retyped
    :set_text(text) => after.text == text and is_retyped
    :backspace => after.text.bytes.is_prefix_of(before.text.bytes)
      and (after.text.size < before.text.size or before.text.size == 0)
      and is_retyped
    :up => same_rows and (count == 0 or (after.highlight + 1) % count == before.highlight)
    :down => same_rows and (count == 0 or after.highlight == (before.highlight + 1) % count)
    :highlight(row) => same_rows
      and after.highlight == if 0 <= row < count { row } else { before.highlight }
    :toggle => same_search
      and after.highlight == before.highlight
      and after.are_marks_suggested()
        == (before.are_marks_suggested() and after.marked == before.marked)
      and every entry: Size {
        before.matches.get(before.highlight) == entry
          or after.marked.has(entry) == before.marked.has(entry)
      }
    :back | :enter | :skip | :finish | :repeat | :escape => identical(after, before)
  }
}

// Whether the highlight is where a change of text puts it. A blank text filters nothing.
spec fn is_searched_anew(before: Picker, after: Picker) -> Bool {
  if not is_blank_text(after.text) {
    after.highlight == 0
  } else if not is_blank_text(before.text) {
    after.is_unfiltered() and after.highlight == before.opening_row()
  } else {
    after.matches == before.matches and after.highlight == before.highlight
  }
}

// Whether this is what became of `before` when it was given the reply, whether or not it was
// refused.
spec fn Session.has_replied(
  self,
  before: Session<Action>,
  reply: Reply,
  issued: Invocation<Action>?,
) -> Bool {
  identical(@registry, before.registry)
    and identical(@context, before.context)
    and @is_open == (issued is none)
    and (@refusal is none) == before.prompt.accepts(reply)
    and (if issued is some(it) { @may_issue(it) and @has_chosen(it) } else { true })
    and if @refusal is none {
      @has_moved_on(before, reply, issued)
    } else {
      issued is none and identical(@earlier, before.earlier) and identical(@prompt, before.prompt)
    }
}

// Whether the prompt that `before` showed got this reply and is kept as it was left, and each later
// one is as it opened. Those that are behind it too were passed as Finish passes them.
spec fn Session.has_moved_on(
  self,
  before: Session<Action>,
  reply: Reply,
  issued: Invocation<Action>?,
) -> Bool {
  start = before.earlier.size
  behind = if issued is none { @earlier } else { @earlier + [@prompt] }
  values = @arguments(issued)
  start < behind.size
    and identical(behind[..start], before.earlier)
    and identical(behind[start], before.prompt)
    and before.prompt.leads_to(reply, values)
    and (issued is not none or @prompt.is_as_opened(@context))
    and every at in start + 1..behind.size {
      behind[at].is_as_opened(@context) and behind[at].is_passed_in(values)
    }
}

// The arguments that were issued, or else those that have been decided.
spec fn Session.arguments(self, issued: Invocation<Action>?) -> [Value] {
  if issued is some(it) { return it.values }
  if @prompt.question is :next_argument(draft, _) { draft.values } else { [] }
}

// Whether it's a registered command with all its arguments and no unlisted item, and goes to the
// right panel.
spec fn Session.may_issue(self, issued: Invocation<Action>) -> Bool {
  @registry.commands.get(issued.action) is some(command)
    and identical(issued.parameters, command.parameters)
    and is_complete(issued.values, command.parameters)
    and goes_to(@context.focus_chain, issued.action, issued.panel)
    and every value in issued.values {
      is_drawn_from(value, @context.selection.items + @context.items)
    }
}

// Whether this is the command that's highlighted in the first prompt, with the answers in the rest.
pub spec fn Session.has_chosen(self, issued: Invocation<Action>) -> Bool {
  prompts = @earlier + [@prompt]
  was_chosen(issued.action, issued.parameters, issued.values, prompts, @context.selection)
}

// Whether it's among the commands, a panel offers the last one, and that has its arguments.
spec fn Session.can_repeat(self) -> Bool {
  @prompt.question is :which_command(_)
    and @last is some(last)
    and @registry.commands.get(last.action) is some(command)
    and (any panel in @context.focus_chain { panel.offers.has(last.action) })
    and can_repeat_with(command.parameters, last, @context)
}

spec fn Session.has_repeated(self, issued: Invocation<Action>) -> Bool {
  @last is some(last) and is_repeat_of(issued, last, @context.selection)
}

// Whether the row looks like what picking it would give, and has the right highlight and mark.
pub spec fn Session.shows(self, row: Row) -> Bool {
  @prompt.picker.draws(row)
    and @prompt.picker.matches.get(row.index) is some(entry)
    and @prompt.describes(entry, row.label, row.detail, @context.focus_chain)
}
