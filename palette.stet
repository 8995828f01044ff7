// A command palette: a searchable box that finds who would handle each command, and then collects
// its typed arguments one prompt at a time. It draws nothing, and reads no keys itself.

pub module

import ./arguments
import ./commands
import ./context
import ./focus
import ./invocation
import ./picker
import ./selection
import ./session
import ./suggestions

// Arguments.
pub type Item = arguments.Item
pub type Kind = arguments.Kind
pub type Refusal = arguments.Refusal
pub type Value = arguments.Value

// At startup, add each Command to a Registry.
pub type BadCommand = commands.BadCommand
pub type Command<Action> = commands.Command<Action>
pub type Flaw = commands.Flaw
pub type Parameter = commands.Parameter
pub type Registry<Action> = commands.Registry<Action>
pub type Suggestion = commands.Suggestion

// When the box opens, say where the focus is, what's selected and what to suggest.
pub type Context<Action> = context.Context<Action>
pub type Panel<Action> = focus.Panel<Action>
pub type Selection = selection.Selection
pub type Suggested<Action> = suggestions.Suggested<Action>

// Then give the Session each Input, and draw its View, until it closes.
pub type Session<Action> = session.Session<Action>
pub type Input = session.Input
pub type Invocation<Action> = invocation.Invocation<Action>
pub type View = session.View
pub type Row = picker.Row
