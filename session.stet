// One opening of the box, from the first key to an invocation or Escape.

part session_rules

import ./arguments { Refusal, Value, is_drawn_from }
import ./commands { Parameter, Registry }
import ./context { Context }
import ./focus { goes_to }
import ./invocation { Invocation, is_complete }
import ./picker { Picker, Row }
import ./prompt { Prompt, Reply, was_chosen }
import ./repeat { can_repeat_with, is_repeat_of, repeat_among }
import ./search { is_blank_text }

pub type Input =
  | insert(Text)    // Adds to the end of the text, or replaces one that's untouched.
  | set_text(Text)  // Replaces it, for an app whose own text field does the editing.
  | backspace       // Deletes the last character, or steps back if there's no text.
  | back            // Steps back to the previous prompt, if there is one.
  | up
  | down
  | highlight(Int)  // Goes to the row with this index, if there is one.
  | toggle          // Marks or unmarks the highlighted row, in a prompt for several items.
  | enter
  | skip    // Leaves an optional argument out, whatever is typed or marked.
  | finish  // Acts as Enter, and then passes each prompt that has a suggestion or is optional.
  | repeat  // Among the commands, issues the last invocation again, with what's selected now.
  | escape

pub type Session<Action: Owned + Key + Copy> {
  pub readonly registry: ProofOnly<Registry<Action>>,
  pub readonly context: Context<Action>,
  pub readonly last: Invocation<Action>?,
  internal readonly prompt: Prompt<Action>,
  // The prompts that led here, each just as it was left.
  internal readonly earlier: List<Prompt<Action>> = [],
  refusal: Refusal? = none,
  pub readonly is_open: Bool = true,
}
  claim @prompt.is_valid(@earlier, @registry, @context)
  claim every at, prompt in @earlier { prompt.is_valid(@earlier[..at], @registry, @context) }

// Opens the box. The session keeps the context, so it doesn't matter where the focus goes next.
// `last` is the last invocation that was issued, which only Repeat looks at.
pub fn Session.open(
  registry: Registry<Action>,
  take context: Context<Action>,
  take last: Invocation<Action>? = none,
) -> Session<Action> {
  claim identical(result.registry, registry) and identical(result.context, old context)
  claim identical(result.last, old last)
  claim result.is_open and result.earlier.is_empty() and result.prompt.picker.is_as_new()

  // No command that a panel offers is left out.
  claim every action, _ in registry.commands {
    if any panel in result.context.focus_chain { panel.offers.has(action) } {
      result.prompt.lists_command(action)
    }
  }

  Session {
    registry: proof_only(registry),
    prompt: Prompt.for_command(registry, context.focus_chain),
    context,
    last,
  }
}

// Takes one input. Returns the invocation if that completed it, which closes the session.
pub fn Session.handle(edit self, input: Input) -> Invocation<Action>? {
  claim identical(@registry, old @registry) and identical(@context, old @context)
  claim identical(@last, old @last)
  claim if result is some(issued) { @may_issue(issued) }

  // What's issued is what was picked, typed, selected or repeated.
  claim if result is some(issued) {
    if input is :repeat { @has_repeated(issued) } else { @has_chosen(issued) }
  }

  spec goes_forward = old @is_open and input is :enter | :skip | :finish
  spec reply = if input is :skip { Reply.skip } else { Reply.answer }
  spec is_accepted = goes_forward and (old @prompt).accepts(reply)

  claim if input is :repeat {
    (result is not none) == (old @is_open and (old self).can_repeat())
  } else {
    result is none or is_accepted
  }

  claim @is_open == (old @is_open and result is none and input is not :escape)

  // Only going forward leaves a prompt behind, and only stepping back returns to it.
  spec asks_back = input is :back or (input is :backspace and (old @prompt).picker.text.is_empty())

  claim if old @is_open and asks_back and (old @earlier).size > 0 {
    identical(@earlier + [@prompt], old @earlier)
  } else if is_accepted {
    @has_moved_on(old self, reply, result)
  } else {
    identical(@earlier, old @earlier)
      and identical(@prompt.question, (old @prompt).question)
      and identical(@prompt.picker.preset, (old @prompt).picker.preset)
  }

  // Enter and Skip take one step, and Finish goes on until it needs an answer.
  claim if is_accepted {
    if input is :finish {
      result is not none or (@prompt.picker.preset is none and not @prompt.is_optional())
    } else {
      @earlier.size == (old @earlier).size + if result is none { 1 } else { 0 }
    }
  }

  // A prompt has no text or marks but those that it opens with, and those that it's given.
  claim if old @is_open and @earlier.size == (old @earlier).size {
    is_edited_by(input, (old @prompt).picker, @prompt.picker)
  }

  // Rows can be marked just where several items are asked for.
  claim if old @is_open and input is :toggle {
    (@prompt.picker.marked != (old @prompt).picker.marked)
      == (@prompt.parameter()?.kind is some(:items(_)) and @prompt.picker.matches.size > 0)
  }

  // A reply or a Repeat that isn't accepted is refused, until the next input.
  claim if old @is_open {
    (@refusal is not none)
      == if input is :repeat { result is none } else { goes_forward and not is_accepted }
  }

  if not @is_open { return none }

  @refusal = none
  match input {
    :insert(text) => @prompt.picker.insert(text)
    :set_text(text) => @prompt.picker.set_text(text)
    :backspace => if @prompt.picker.text.is_empty() {
      @step_back()
    } else {
      @prompt.picker.delete_last()
    }
    :back => @step_back()
    :up => @prompt.picker.move_by(-1)
    :down => @prompt.picker.move_by(1)
    :highlight(row) => @prompt.picker.move_to(row)
    :toggle => if @prompt.takes_several() { @prompt.picker.toggle_mark() }
    :enter => return @step_forward(:answer)
    :skip => return @step_forward(:skip)
    :finish => return @finish()
    :repeat => return @repeat()
    :escape => @is_open = false
  }

  none
}

// Gives the prompt its reply, and then opens the next prompt or issues the command.
fn Session.step_forward(edit self, reply: Reply) -> Invocation<Action>? {
  proved require @is_open and @refusal is none
  claim @has_replied(old self, reply, result)
  claim if reply is :answer and (old @prompt).is_ready() { @refusal is none }
  claim if @refusal is none {
    @earlier.size == (old @earlier).size + if result is none { 1 } else { 0 }
  }

  claim if @refusal is none and result is none and @prompt.picker.preset is not none {
    @prompt.is_ready()
  }

  var draft = @prompt.reply(reply) catch refusal {
    @refusal = refusal
    return none
  }

  draft.fill_from(@context.selection)
  if draft.pending() is none {
    @is_open = false
    return draft.into_invocation()
  }

  next = Prompt.for_argument(draft, @context)
  @earlier.push(replace(edit @prompt, next))
  none
}

fn Session.finish(edit self) -> Invocation<Action>? {
  proved require @is_open and @refusal is none
  claim @has_replied(old self, :answer, result)
  claim if @refusal is none and result is none {
    @prompt.picker.preset is none and not @prompt.is_optional()
  }

  var issued = @step_forward(:answer)
  while @is_open and @refusal is none and @prompt.default_reply() is some(reply) {
    invariant @has_replied(old self, :answer, issued)
    invariant if @refusal is none and issued is none and @prompt.picker.preset is not none {
      @prompt.is_ready()
    }

    issued = @step_forward(reply)
  }

  issued
}

fn Session.repeat(edit self) -> Invocation<Action>? {
  claim (result is not none) == (old self).can_repeat()
  claim if result is some(issued) {
    @may_issue(issued)
      and @has_repeated(issued)
      and identical(self, Session { ..old self, is_open: false })
  } else {
    identical(self, Session { ..old self, refusal: @refusal })
      and if @prompt.question is :which_command(_) and @last is not none {
        @refusal is some(:cannot_repeat)
      } else {
        @refusal is some(:nothing_to_repeat)
      }
  }

  if @prompt.question is :which_command(offered) and @last is some(last) {
    issued = repeat_among(offered, last, @context)
    if issued is none { @refusal = :cannot_repeat } else { @is_open = false }
    return issued
  }

  @refusal = :nothing_to_repeat
  none
}

fn Session.step_back(edit self) {
  if @earlier.pop() is some(previous) { @prompt = previous }
}

// Returns how many prompts there are to step back through.
pub fn Session.depth(self) -> Size { @earlier.size }

// What to draw.
pub data View {
  trail: List<Text>,      // The chosen command's title, and then its arguments so far.
  parameter: Parameter?,  // What's being asked for, or none while commands are being searched.
  text: Text,
  is_untouched: Bool,  // Whether the text is a suggestion that typing would replace.
  rows: List<Row>,
  row_count: Size,     // How many match, on all pages.
  highlighted: Size?,  // The highlighted row's index.
  refusal: Refusal?,   // Why the last input wasn't accepted.
}

// Returns what to draw, with the page of rows that has the highlight.
pub fn Session.view(self, page_size: Size) -> View {
  claim every row in result.rows { @shows(row) }
  claim result.text == @prompt.picker.text and identical(result.refusal, @refusal)
  claim result.is_untouched == @prompt.picker.is_untouched()
  claim result.row_count == @prompt.picker.matches.size
  claim result.trail == @prompt.trail()
  claim result.highlighted
    == if result.row_count > 0 { some(@prompt.picker.highlight) } else { none }

  // It asks for the parameter that the answer will go to.
  claim if @prompt.question is :next_argument(draft, _) {
    identical(result.parameter, draft.command.parameters.get(draft.values.size))
  } else {
    result.parameter is none
  }

  // The page has no gaps, and is full unless it's the last.
  claim if page_size > 0 and result.highlighted is some(index) {
    result.rows.size == min(page_size, result.row_count - index / page_size * page_size)
      and every at, row in result.rows { row.index == index / page_size * page_size + at }
  } else {
    result.rows.size == 0
  }

  // The row that Enter would take is on the page.
  claim if page_size > 0 and result.row_count > 0 {
    result.highlighted is some(index)
      and result.rows.get(index % page_size) is some(row)
      and row.index == index
      and row.is_highlighted
  }

  // Nobody is asked for what their selection settles.
  claim if result.parameter is some(asked) { @context.selection.leaves_open(asked) }

  picker = @prompt.picker
  highlighted = picker.highlighted_row()
  first = if highlighted is some(row) and page_size > 0 { row - row % page_size } else { 0 }
  View {
    trail: @prompt.trail(),
    parameter: @prompt.parameter(),
    text: picker.text,
    is_untouched: picker.is_untouched(),
    rows: picker.rows(first, page_size),
    row_count: picker.row_count(),
    highlighted,
    refusal: @refusal,
  }
}

// Returns up to `count` rows from the index `first` on, for a list that does its own scrolling.
pub fn Session.rows(self, first: Size, count: Size) -> List<Row> {
  claim result.size == max(0, min(count, @prompt.picker.matches.size - first))
  claim every at, row in result { row.index == first + at and @shows(row) }

  @prompt.picker.rows(first, count)
}
