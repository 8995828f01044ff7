// A line of text above the list that it filters, with one row highlighted. An entry is a position
// in the whole list, and a row is a position among the entries that match.
//
// It's also the one place that knows what was suggested, and whether the person has taken it over.

part picker_rules

import unicode
import ./arguments { Value }
import ./search { Search, is_blank_text }
import ./spelling { are_character_starts }
import ./suggestions { Preset }

pub data Row {
  index: Size,  // Its position among all the rows that match, and not just those shown.
  label: Text,
  detail: Text,
  matched: List<Size>,  // The byte offsets of the label's characters that the text matched.
  is_highlighted: Bool,
  is_marked: Bool,
}

internal type Picker {
  pub readonly labels: List<Text>,
  pub readonly details: List<Text>,
  search: Search,
  pub readonly matches: List<Size>,  // The entry in each row.
  pub readonly highlight: Size = 0,
  pub readonly text: Text = "",
  pub readonly marked: List<Size> = [],  // Entries, in the order they were marked.
  marked_set: Set<Size> = Set(),         // The same, so that drawing a row needn't search them.
  pub readonly preset: Preset?,          // What was suggested. It never changes.
  // Whether the person has since edited a suggested text, or toggled a row among suggested marks.
  is_taken_over: Bool = false,
}
  claim @matches.is_empty() or @highlight < @matches.size
  claim @opening_row() == 0 or @opening_row() < @labels.size
  claim @marked.all_distinct(entry => entry)
  claim every entry: Size { @marked_set.has(entry) == @marked.has(entry) }

// Lists a label and a detail for each entry, and shows the suggestion.
internal fn Picker.new(take entries: List<(Text, Text)>, take preset: Preset? = none) -> Picker {
  proved require if preset is some(:highlighted(entry)) { entry < entries.size }
  proved require if preset is some(:marked(marked)) { marked.all_distinct(entry => entry) }
  claim result.labels.size == (old entries).size and result.details.size == (old entries).size
  claim every at, entry in old entries { (result.labels[at], result.details[at]) == entry }
  claim identical(result.preset, old preset) and result.is_as_opened()

  var labels = List<Text>(), details = List<Text>()
  for (label, detail) in take entries {
    labels.push(label)
    details.push(detail)
  }

  matches: List<Size> = List.filled_by(labels.size, entry => entry)
  var picker = Picker { search: Search.new(labels), labels, details, matches, preset }
  match picker.preset {
    some(:typed(value)) => picker.text = value.label()  // A typed prompt has no rows to search.
    some(:highlighted(entry)) => picker.highlight = entry
    some(:marked(marked)) => {
      picker.marked_set = Set.of(marked)
      picker.marked = marked
    }
    none => {}
  }

  picker
}

// Whether the text is a suggestion that typing replaces.
internal fn Picker.is_untouched(self) -> Bool { @untouched_value() is not none }

// Returns the value that an untouched text stands for.
internal fn Picker.untouched_value(self) -> read Value? {
  if @preset is some(:typed(value)) and not @is_taken_over { value } else { none }
}

// Whether the marks are a suggestion, and no row has been marked or unmarked since.
internal fn Picker.are_marks_suggested(self) -> Bool {
  @preset is some(:marked(_)) and not @is_taken_over
}

// Where the highlight goes when a search is cleared. A suggested row is never taken over.
internal fn Picker.opening_row(self) -> Size {
  if @preset is some(:highlighted(entry)) { entry } else { 0 }
}

internal fn Picker.row_count(self) -> Size { @matches.size }

internal fn Picker.highlighted_row(self) -> Size? {
  if @matches.is_empty() { none } else { @highlight }
}

internal fn Picker.highlighted_entry(self) -> Size? { @matches[try @highlighted_row()] }

internal fn Picker.set_text(edit self, text: Str) {
  // A text field may report the text that it was just given, which mustn't move the highlight.
  if text == @text { return }

  // Going from one blank text to another changes no row.
  if not is_blank_text(text) or not is_blank_text(@text) {
    @highlight = if is_blank_text(text) { @opening_row() } else { 0 }
    @matches = @search.find(@labels, text)
  }

  @text = text
  if @is_untouched() { @is_taken_over = true }
}

// Adds to the end of the text, or replaces one that's untouched.
internal fn Picker.insert(edit self, text: Str) {
  if text.is_empty() { return }

  if @is_untouched() {
    @is_taken_over = true  // Even if the suggestion is replaced by itself.
    @set_text(text)
  } else {
    @set_text(@text + text)
  }
}

// Deletes what a person sees as the last character, such as a whole flag or an accented letter.
internal fn Picker.delete_last(edit self) {
  require not @text.is_empty()

  @set_text(copy @text[..unicode.grapheme_start(@text, @text.size - 1)])
}

// Moves the highlight down, or up if the distance is negative, and wraps around at the ends.
internal fn Picker.move_by(edit self, distance: i8) {
  if @highlighted_row() is some(row) { @highlight = (row + distance).floor_mod(@matches.size) }
}

internal fn Picker.move_to(edit self, row: Int) {
  if 0 <= row < @matches.size { @highlight = row }
}

internal fn Picker.hides_suggested_mark(self) -> Bool {
  claim result == (@are_marks_suggested() and not @lists_every_mark())

  if not @are_marks_suggested() { return false }

  var has_row = List.filled(@labels.size, false)
  for row, entry in @matches {
    invariant every at, is_listed in has_row { is_listed == @matches[..row].has(at) }

    has_row[entry] = true
  }

  @marked.any(entry => not has_row[entry])
}

internal fn Picker.toggle_mark(edit self) {
  claim if @matches.get(@highlight) is some(entry) {
    @marked
      == if (old @marked).find(entry) is some(at) {
        (old @marked).without(at)
      } else {
        old @marked + [entry]
      }
  }

  entry = @highlighted_entry() else return
  if @are_marks_suggested() { @is_taken_over = true }
  if @marked.find(entry) is some(at) {
    _ = @marked.remove(at)
    _ = @marked_set.swap_remove(entry)
  } else {
    @marked.push(entry)
    @marked_set.add(entry)
  }
}

internal fn Picker.rows(self, first: Size, count: Size) -> List<Row> {
  claim result.size == max(0, min(count, @matches.size - first))
  claim every at, row in result { row.index == first + at and @draws(row) }

  var rows = List<Row>()
  for index in first..min(first + count, @matches.size) {
    entry = @matches[index]
    rows.push(Row {
      index,
      label: @labels[entry],
      detail: @details[entry],
      matched: @search.matched(entry, @labels[entry]),
      is_highlighted: index == @highlight,
      is_marked: @marked_set.has(entry),
    })
  }

  rows
}
