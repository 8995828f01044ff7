// The package's rules, stated for whole sessions. This file is only here for its proofs.

import ./arguments { Item, Value, is_drawn_from }
import ./commands { Registry }
import ./context { Context }
import ./focus { goes_to }
import ./invocation { Invocation, is_complete }
import ./prompt { is_shown_as }
import ./search { is_blank_text }
import ./session { Input, Session, View }

// Opens a box, gives it any inputs at all, and returns everything that it issues.
pub fn issued_by(
  registry: Registry<Int>,
  context: Context<Int>,
  last: Invocation<Int>?,
  inputs: [Input],
) -> List<Invocation<Int>> {
  // No argument of the command, as it was registered, is missing or wrongly typed.
  claim every issued in result {
    registry.commands.get(issued.action) is some(command)
      and is_complete(issued.values, command.parameters)
  }

  // Whatever is suggested, skipped or repeated, the app gets each argument that it requires, and no
  // item that it didn't list.
  claim every issued in result {
    every at, value in issued.values {
      (value is not :left_out or issued.parameters[at].is_optional)
        and is_drawn_from(value, context.selection.items + context.items)
    }
  }

  // It goes to the panel that had focus when the box opened, or its nearest willing ancestor.
  claim every issued in result { goes_to(context.focus_chain, issued.action, issued.panel) }

  // Nothing is run twice, however often Enter is pressed.
  claim result.size <= 1

  var session = Session.open(registry, context, last), all = List<Invocation<Int>>()
  for input in inputs {
    invariant all.size <= if session.is_open { 0 } else { 1 }

    if session.handle(input) is some(issued) { all.push(issued) }
  }

  all
}

// What an app sees of one input.
pub data Step { before: View, issued: Invocation<Int>?, after: View }

// These claims are in terms of what's drawn, so they can't share a mistake with Session's own about
// which entry a row stands for.
pub fn press_enter(edit session: Session<Int>, page_size: Size) -> Step {
  require session.is_open

  claim identical(result.before, (old session).view(page_size))

  // The command that's issued, or whose arguments are now asked for, is the highlighted one.
  claim every row in result.before.rows {
    if row.is_highlighted and result.before.parameter is none {
      if result.issued is some(issued) {
        session.registry.commands.get(issued.action)?.title == row.label
      } else {
        result.after.trail.first() == row.label
      }
    }
  }

  // So is the item, option or yes or no that's issued, or added to the trail.
  claim every row in result.before.rows {
    if row.is_highlighted
        and result.before.parameter?.kind is some(:item(_) | :choice(_) | :yes_no) {
      if result.issued is some(issued) {
        issued.values.get(result.before.trail.size - 1) is some(value)
          and is_shown_as(value, row.label, row.detail)
      } else {
        result.after.trail.get(result.before.trail.size) == row.label
      }
    }
  }

  before = session.view(page_size)
  issued = session.handle(:enter)
  Step { before, issued, after: session.view(page_size) }
}

// What Repeat must never do, in terms of what the app sees.
pub fn press_repeat(edit session: Session<Int>, page_size: Size) -> Step {
  require session.is_open

  // It never asks anything. It closes the box, or changes nothing there but the refusal.
  claim session.is_open == (result.issued is none)
  claim if result.issued is none {
    identical(result.after, View { ..result.before, refusal: result.after.refusal })
      and if session.last is none or result.before.parameter is not none {
        result.after.refusal is some(:nothing_to_repeat)
      } else {
        result.after.refusal is some(:cannot_repeat)
      }
  }

  // It never abandons a command that's being filled in.
  claim if result.before.parameter is not none { result.issued is none }

  // A parameter that takes the selection gets every selected item of its kind. So it never gets
  // one of several, or another in their place.
  claim if result.issued is some(issued) {
    every at, parameter in issued.parameters {
      every selected in session.context.selection.items {
        if parameter.from_selection
            and parameter.kind is :item(kind) | :items(kind)
            and selected.kind == kind {
          holds(issued.values[at], selected)
        }
      }
    }
  }

  // Nothing that was typed is lost or replaced, unless the selection may fill its parameter.
  claim if result.issued is some(issued) and session.last is some(last) {
    every at, parameter in issued.parameters {
      if not parameter.from_selection
          and last.get(parameter.name) is some(:text(_) | :integer(_) | :number(_)) {
        identical(last.get(parameter.name), some(issued.values[at]))
      }
    }
  }

  before = session.view(page_size)
  issued = session.handle(:repeat)
  Step { before, issued, after: session.view(page_size) }
}

spec fn holds(value: Value, wanted: Item) -> Bool {
  match value {
    :item(item) => item.id == wanted.id
    :items(items) => any item in items { item.id == wanted.id }
    :text(_) | :integer(_) | :number(_) | :yes_no(_) | :choice(_) | :left_out => false
  }
}

// Presses Enter, Skip or Finish, and then takes any inputs, however much further they lead, until
// they have stepped back to where they began. Returns what's then shown, or none if they never get
// back.
pub fn view_on_return(
  edit session: Session<Int>,
  forward: Input,
  inputs: [Input],
  page_size: Size,
) -> View? {
  require forward is :enter | :skip | :finish

  // The text, whether it's untouched, the rows, the highlight and the marks are all just as they
  // were.
  claim if result is some(view) {
    identical(view, View { ..(old session).view(page_size), refusal: view.refusal })
  }

  depth = session.depth()
  _ = session.handle(forward)
  for input in inputs {
    invariant remembers(session, old session)

    if session.depth() == depth { break }
    _ = session.handle(input)
  }

  if session.depth() == depth { session.view(page_size) } else { none }
}

// Whether `before` was showing a prompt that the session is either showing or can step back to.
spec fn remembers(session: Session<Int>, before: Session<Int>) -> Bool {
  at = before.earlier.size
  at <= session.earlier.size and identical((session.earlier + [session.prompt])[at], before.prompt)
}

// Inserts, replaces and deletes any text at a list that has just opened, and ignores other inputs.
// Returns the text that's left.
pub fn text_after_typing(edit session: Session<Int>, inputs: [Input]) -> Text {
  proved require session.is_open and is_at_new_list(session)

  // Typing that's deleted again, or is only spaces, never changes what Enter takes.
  claim if result.chars.all(c => c.is_space()) { has_same_answer(session, old session) }

  for input in inputs {
    invariant session.is_open and is_still_at(session, old session)
    invariant is_searching(session) or has_same_answer(session, old session)

    is_deleting = input is :backspace and not session.view(0).text.is_empty()
    if is_deleting or input is :insert(_) | :set_text(_) { _ = session.handle(input) }
  }

  session.view(0).text
}

// Whether it's at a list, with nothing done there since that opened.
spec fn is_at_new_list(session: Session<Int>) -> Bool {
  if session.prompt.parameter() is some(parameter) {
    not parameter.kind.is_typed() and session.prompt.is_as_opened(session.context)
  } else {
    session.prompt.picker.is_as_new()
  }
}

// Whether it's at the same prompt as `before`, with the same marks and the same row to return to.
spec fn is_still_at(session: Session<Int>, before: Session<Int>) -> Bool {
  identical(session.earlier, before.earlier)
    and identical(session.prompt.question, before.prompt.question)
    and session.prompt.picker.labels.size == before.prompt.picker.labels.size
    and session.prompt.picker.opening_row() == before.prompt.picker.opening_row()
    and session.prompt.picker.marked == before.prompt.picker.marked
    and session.prompt.picker.are_marks_suggested() == before.prompt.picker.are_marks_suggested()
}

// Whether it also has the same rows and highlight, which is all that Enter looks at in a list.
spec fn has_same_answer(session: Session<Int>, before: Session<Int>) -> Bool {
  is_still_at(session, before)
    and session.prompt.picker.matches == before.prompt.picker.matches
    and session.prompt.picker.highlight == before.prompt.picker.highlight
}

spec fn is_searching(session: Session<Int>) -> Bool {
  not is_blank_text(session.prompt.picker.text)
}
