// The types that a command's arguments can have, their values, and how typed text becomes one.

import unicode

// One of the app's own things, such as a file or a user. Its kind and id together identify it.
pub data Item {
  kind: Text,
  id: Text,
  label: Text,        // What a row shows, and what's searched.
  detail: Text = "",  // Shown beside the label, to tell namesakes apart.
}

pub spec fn has_no_repeats(items: [Item]) -> Bool { items.all_distinct(item => item.id) }

// The first item with each id, among those of one kind.
pub spec fn first_of_each(items: [Item], kind: Str) -> [Item] {
  // None is repeated, made up or lost.
  claim has_no_repeats(result)
  claim every kept in result { kept.kind == kind and items.has(kept) }
  claim every item in items {
    item.kind != kind or any kept in result { kept.id == item.id }
  }

  claim result.size <= items.size
  claim (result.size == items.size)
    == (has_no_repeats(items) and every item in items { item.kind == kind })

  last = items.last() else return []
  before = first_of_each(items[..items.size - 1], kind)
  is_new = last.kind == kind and every kept in before { kept.id != last.id }
  if is_new { before + [last] } else { before }
}

// Returns the items of one kind, in order, leaving out any that repeats an id.
internal fn distinct_items(items: [Item], kind: Str) -> List<Item> {
  claim every item in result { item.kind == kind }
  claim result == first_of_each(items, kind)

  var seen = Set<Text>(), found = List<Item>()
  for item in items {
    invariant every id: Text {
      seen.has(id) == any kept in found { kept.id == id }
    }

    if item.kind != kind or seen.has(item.id) { continue }
    seen.add(item.id)
    found.push(item)
  }

  found
}

// The type of an argument.
pub type Kind =
  | text  // Any text but the empty one.
  | checked_text(TextCheck)
  | integer(Int, Int)  // The lowest and the highest that are allowed.
  | number(F64, F64)
  | yes_no
  | choice(List<Text>)
  | item(Text)   // One Item of this kind.
  | items(Text)  // One or more.

// Whether its answer is typed, and not picked from rows.
internal fn Kind.is_typed(self) -> Bool {
  match self {
    :text | :checked_text(_) | :integer(_, _) | :number(_, _) => true
    :yes_no | :choice(_) | :item(_) | :items(_) => false
  }
}

// The app's own rule for a text, such as a date's. It returns what's wrong, or none to accept it.
pub type TextCheck = fn(Str) -> Text?

pub type Value =
  | text(Text)
  | integer(Int)
  | number(F64)
  | yes_no(Bool)
  | choice(Text)
  | item(Item)
  | items(List<Item>)
  | left_out  // An optional argument that wasn't given. It fits no Kind.

// Returns the value as a person would read it.
pub fn Value.label(self) -> Text {
  match self {
    :text(text) | :choice(text) => text
    :integer(integer) => "{integer}"
    :number(number) => "{number}"
    :yes_no(is_yes) => if is_yes { "Yes" } else { "No" }
    :item(item) => item.label
    :items(items) => items.map(item => item.label).join(", ")
    :left_out => "(none)"
  }
}

// Returns the item that a row stands for. A row of a prompt for several items holds a list of one.
internal fn Value.sole_item(self) -> read Item? {
  if self is :item(item) | :items([item]) { item } else { none }
}

internal fn Value.detail(self) -> Text {
  if @sole_item() is some(item) { item.detail } else { "" }
}

// Why an answer, Skip or Repeat wasn't accepted.
pub type Refusal =
  | needs_text
  | needs_integer(Int, Int)
  | needs_number(F64, F64)
  | needs_row
  | hidden_suggestion
  | failed_check(Text)
  | not_optional
  | nothing_to_repeat
  | cannot_repeat

pub Refusal is Shown {
  fn text(self) -> Text {
    match self {
      :needs_text => "Type something first"
      :needs_integer(low, high) => "Type a whole number from {low} to {high}"
      :needs_number(low, high) => "Type a number from {low} to {high}"
      :needs_row => "There's nothing to pick"
      :hidden_suggestion => "Mark a row, or clear the search"
      :failed_check(complaint) => complaint
      :not_optional => "This can't be left out"
      :nothing_to_repeat => "There's nothing to repeat"
      :cannot_repeat => "The last command can't be repeated here"
    }
  }
}

// What it means for a value to be rightly typed.
pub spec fn fits(value: Value, kind: Kind) -> Bool {
  match kind {
    :text => value is :text(text) and text.size > 0
    :checked_text(complaint_about) => value is :text(text) and complaint_about(text) is none
    :integer(low, high) => value is :integer(n) and low <= n <= high
    :number(low, high) => value is :number(x) and low <= x <= high
    :yes_no => value is :yes_no(_)
    :choice(options) => value is :choice(option) and options.has(option)
    :item(wanted) => value is :item(item) and item.kind == wanted
    :items(wanted) => value is :items(items)
      and items.size > 0
      and has_no_repeats(items)
      and every item in items { item.kind == wanted }
  }
}

// Whether each item that the value holds is one of these, with the same label and detail.
pub spec fn is_drawn_from(value: Value, listed: [Item]) -> Bool {
  match value {
    :item(item) => listed.has(item)
    :items(items) => every item in items { listed.has(item) }
    :text(_) | :integer(_) | :number(_) | :yes_no(_) | :choice(_) | :left_out => true
  }
}

// Whether a prompt of this kind could be answered with the value. An infinite number can't be
// typed.
internal fn Kind.admits(self, value: Value) -> Bool {
  claim result == (fits(value, self) and if value is :number(x) { x.is_finite() } else { true })

  match self {
    :text => value is :text(text) and not text.is_empty()
    :checked_text(complaint_about) => value is :text(text) and complaint_about(text) is none
    :integer(low, high) => value is :integer(n) and low <= n <= high
    :number(low, high) => value is :number(x) and low <= x <= high and x.is_finite()
    :yes_no => value is :yes_no(_)
    :choice(options) => value is :choice(option) and options.has(option)
    :item(wanted) => value is :item(item) and item.kind == wanted
    :items(wanted) => value is :items(items)
      and not items.is_empty()
      and distinct_items(items, wanted).size == items.size
  }
}

// Whether the text is a valid answer for this kind, and stands for this value.
pub spec fn reads_as(text: Str, kind: Kind, value: Value) -> Bool {
  fits(value, kind) and match value {
    :text(kept) => kept == text
    :integer(n) => unicode.trim(text).to_int() == n
    :number(x) => identical(unicode.trim(text).to_float(), some(x))
    :yes_no(_) | :choice(_) | :item(_) | :items(_) | :left_out => false
  }
}

// Reads a value of this kind. The kinds that are picked from rows can't be typed in.
internal fn Kind.parse(self, text: Str) -> Value fails Refusal {
  claim if succeeds { reads_as(text, self, result) }
  claim if fails {
    every value: Value { not reads_as(text, self, value) }
  }

  match self {
    :text => {
      if text.is_empty() { fail :needs_text }
      :text(text)
    }
    :checked_text(complaint_about) => {
      if complaint_about(text) is some(complaint) { fail :failed_check(complaint) }
      :text(text)
    }
    :integer(low, high) => {
      if unicode.trim(text).to_int() is some(n) and low <= n <= high { return :integer(n) }
      fail :needs_integer(low, high)
    }
    :number(low, high) => {
      if unicode.trim(text).to_float() is some(x) and low <= x <= high { return :number(x) }
      fail :needs_number(low, high)
    }
    :yes_no | :choice(_) | :item(_) | :items(_) => fail :needs_row
  }
}
