// A command palette: a searchable box that finds who would handle each command, and then collects
// its typed arguments one prompt at a time. It draws nothing, and reads no keys itself.

pub module

import ./arguments

pub type Item = arguments.Item
pub type Kind = arguments.Kind
pub type Refusal = arguments.Refusal
pub type Value = arguments.Value
