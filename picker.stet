// A line of text above the list that it filters, with one row highlighted. An entry is a position
// in the whole list, and a row is a position among the entries that match.

import unicode
import ./search { Search, is_blank_text }
import ./spelling { are_character_starts }

pub data Row {
  index: Size,  // Its position among all the rows that match, and not just those shown.
  label: Text,
  detail: Text,
  matched: List<Size>,  // The byte offsets of the label's characters that the text matched.
  is_highlighted: Bool,
  is_marked: Bool,
}

internal type Picker {
  pub readonly labels: List<Text>,
  pub readonly details: List<Text>,
  search: Search,
  pub readonly matches: List<Size>,  // The entry in each row.
  pub readonly highlight: Size = 0,
  pub readonly opening_row: Size = 0,  // Where the highlight goes when a search is cleared.
  pub readonly text: Text = "",
  // Whether the text is a suggestion that typing replaces.
  pub readonly is_untouched: Bool = false,
  pub readonly marked: List<Size> = [],  // Entries, in the order they were marked.
  marked_set: Set<Size> = Set(),         // The same, so that drawing a row needn't search them.
  // Whether the marks are a suggestion, and no row has been marked or unmarked since.
  pub readonly are_marks_suggested: Bool = false,
}
  claim @matches.is_empty() or @highlight < @matches.size
  claim @opening_row == 0 or @opening_row < @labels.size
  claim @marked.all_distinct(entry => entry)
  claim every entry: Size { @marked_set.has(entry) == @marked.has(entry) }

// Lists a label and a detail for each entry.
internal fn Picker.new(take entries: List<(Text, Text)>) -> Picker {
  claim result.labels.size == (old entries).size and result.details.size == (old entries).size
  claim every at, entry in old entries { (result.labels[at], result.details[at]) == entry }
  claim result.is_as_new()

  var labels = List<Text>(), details = List<Text>()
  for (label, detail) in take entries {
    labels.push(label)
    details.push(detail)
  }

  matches: List<Size> = List.filled_by(labels.size, entry => entry)
  Picker { search: Search.new(labels), labels, details, matches }
}

// Whether nothing is typed or marked, and every entry has a row, with the first one highlighted.
internal spec fn Picker.is_as_new(self) -> Bool {
  @text == ""
    and not @is_untouched
    and @marked.size == 0
    and not @are_marks_suggested
    and @highlight == 0
    and @opening_row == 0
    and @is_unfiltered()
}

internal spec fn Picker.is_unfiltered(self) -> Bool {
  @matches.size == @labels.size and every row, entry in @matches { entry == row }
}

internal fn Picker.row_count(self) -> Size { @matches.size }

internal fn Picker.highlighted_row(self) -> Size? {
  if @matches.is_empty() { none } else { @highlight }
}

internal fn Picker.highlighted_entry(self) -> Size? { @matches[try @highlighted_row()] }

internal fn Picker.set_text(edit self, text: Str) {
  // A text field may report the text that it was just given, which mustn't move the highlight.
  if text == @text { return }

  // Going from one blank text to another changes no row.
  if not is_blank_text(text) or not is_blank_text(@text) {
    @matches = @search.find(@labels, text)
    @highlight = if is_blank_text(text) { @opening_row } else { 0 }
  }

  @text = text
  @is_untouched = false
}

internal fn Picker.suggest_text(edit self, text: Str) {
  @text = text  // A typed prompt has no rows to search.
  @is_untouched = true
}

internal fn Picker.suggest_row(edit self, row: Size) {
  proved require row < @labels.size and row < @matches.size

  @highlight = row
  @opening_row = row
}

// Adds to the end of the text, or replaces one that's untouched.
internal fn Picker.insert(edit self, text: Str) {
  if text.is_empty() { return }

  @set_text(if @is_untouched { copy text } else { @text + text })
  @is_untouched = false  // Even if the suggestion was replaced by itself.
}

// Deletes what a person sees as the last character, such as a whole flag or an accented letter.
internal fn Picker.delete_last(edit self) {
  require not @text.is_empty()

  @set_text(copy @text[..unicode.grapheme_start(@text, @text.size - 1)])
}

// Moves the highlight down, or up if the distance is negative, and wraps around at the ends.
internal fn Picker.move_by(edit self, distance: i8) {
  if @highlighted_row() is some(row) { @highlight = (row + distance).floor_mod(@matches.size) }
}

internal fn Picker.move_to(edit self, row: Int) {
  if 0 <= row < @matches.size { @highlight = row }
}

internal fn Picker.suggest_marks(edit self, take entries: List<Size>) {
  proved require entries.all_distinct(entry => entry)

  @marked_set = Set.of(entries)
  @marked = entries
  @are_marks_suggested = true
}

internal spec fn Picker.lists_every_mark(self) -> Bool {
  every entry in @marked { @matches.has(entry) }
}

internal fn Picker.hides_suggested_mark(self) -> Bool {
  claim result == (@are_marks_suggested and not @lists_every_mark())

  if not @are_marks_suggested { return false }

  var has_row = List.filled(@labels.size, false)
  for row, entry in @matches {
    invariant every at, is_listed in has_row { is_listed == @matches[..row].has(at) }

    has_row[entry] = true
  }

  @marked.any(entry => not has_row[entry])
}

internal fn Picker.toggle_mark(edit self) {
  claim if @matches.get(@highlight) is some(entry) {
    @marked
      == if (old @marked).find(entry) is some(at) {
        (old @marked).without(at)
      } else {
        old @marked + [entry]
      }
  }

  entry = @highlighted_entry() else return
  @are_marks_suggested = false
  if @marked.find(entry) is some(at) {
    _ = @marked.remove(at)
    _ = @marked_set.swap_remove(entry)
  } else {
    @marked.push(entry)
    @marked_set.add(entry)
  }
}

// Whether the row shows the entry that's at its index.
internal spec fn Picker.draws(self, row: Row) -> Bool {
  @matches.get(row.index) is some(entry)
    and @labels.get(entry) == row.label
    and @details.get(entry) == row.detail
    and are_character_starts(row.matched, row.label)
    and row.is_highlighted == (row.index == @highlight)
    and row.is_marked == @marked.has(entry)
}

internal fn Picker.rows(self, first: Size, count: Size) -> List<Row> {
  claim result.size == max(0, min(count, @matches.size - first))
  claim every at, row in result { row.index == first + at and @draws(row) }

  var rows = List<Row>()
  for index in first..min(first + count, @matches.size) {
    entry = @matches[index]
    rows.push(Row {
      index,
      label: @labels[entry],
      detail: @details[entry],
      matched: @search.matched(@labels, entry),
      is_highlighted: index == @highlight,
      is_marked: @marked_set.has(entry),
    })
  }

  rows
}
