// A line of text above the list that it filters, with one row highlighted. An entry is a position
// in the whole list, and a row is a position among the entries that match.

import unicode
import extra/fuzzy
import ./spelling { are_character_starts, original_offsets, spell_out }

// Only this much of a label is searched, since matching takes time and memory in proportion to a
// label's length times the text's.
const max_searched_chars = 1000

// A search lists nothing if its different words total more than this, since each word costs time
// for as long as a label matches them all.
const max_query_chars = 10_000

pub data Row {
  index: Size,  // Its position among all the rows that match, and not just those shown.
  label: Text,
  detail: Text,
  matched: List<Size>,  // The byte offsets of the label's characters that the text matched.
  is_highlighted: Bool,
  is_marked: Bool,
}

internal type Picker {
  pub readonly labels: List<Text>,
  pub readonly details: List<Text>,
  searched: List<Text>,  // What a search sees of each label, so that no keystroke works that out.
  pub readonly matches: List<Size>,  // The entry in each row.
  pub readonly highlight: Size = 0,
  pub readonly opening_row: Size = 0,  // Where the highlight goes when a search is cleared.
  pub readonly text: Text = "",
  // Whether the text is a suggestion that typing replaces.
  pub readonly is_untouched: Bool = false,
  pub readonly marked: List<Size> = [],  // Entries, in the order they were marked.
  marked_set: Set<Size> = Set(),         // The same, so that drawing a row needn't search them.
  // Whether the marks are a suggestion, and no row has been marked or unmarked since.
  pub readonly are_marks_suggested: Bool = false,
}
  claim @matches.is_empty() or @highlight < @matches.size
  claim @opening_row == 0 or @opening_row < @labels.size
  claim @marked.all_distinct(entry => entry)
  claim every entry: Size { @marked_set.has(entry) == @marked.has(entry) }

// Lists a label and a detail for each entry.
internal fn Picker.new(take entries: List<(Text, Text)>) -> Picker {
  claim result.labels.size == (old entries).size and result.details.size == (old entries).size
  claim every at, entry in old entries { (result.labels[at], result.details[at]) == entry }
  claim result.is_blank()

  var picker = Picker { labels: [], details: [], searched: [], matches: [] }
  for entry, (label, detail) in take entries {
    picker.searched.push(spell_out(label.first_chars(max_searched_chars)))
    picker.labels.push(label)
    picker.details.push(detail)
    picker.matches.push(entry)
  }

  picker
}

// Whether nothing is typed or marked, and every entry has a row, with the first one highlighted.
internal spec fn Picker.is_blank(self) -> Bool {
  @text == ""
    and not @is_untouched
    and @marked.size == 0
    and not @are_marks_suggested
    and @highlight == 0
    and @opening_row == 0
    and @is_unfiltered()
}

internal spec fn Picker.is_unfiltered(self) -> Bool {
  @matches.size == @labels.size and every row, entry in @matches { entry == row }
}

internal fn Picker.row_count(self) -> Size { @matches.size }

internal fn Picker.highlighted_row(self) -> Size? {
  if @matches.is_empty() { none } else { @highlight }
}

internal fn Picker.highlighted_entry(self) -> Size? { @matches[try @highlighted_row()] }

internal fn Picker.set_text(edit self, text: Str) {
  // A text field may report the text that it was just given, which mustn't move the highlight.
  if text == @text { return }

  if is_search(text) {
    @matches = @whole_labels_first(search(@searched, text), text)
    @highlight = 0
  } else if is_search(@text) {
    @matches = List.filled_by(@labels.size, entry => entry)
    @highlight = @opening_row
  }

  @text = text
  @is_untouched = false
}

internal fn Picker.suggest_text(edit self, text: Str) {
  @text = text  // A typed prompt has no rows to search.
  @is_untouched = true
}

internal fn Picker.suggest_row(edit self, row: Size) {
  proved require row < @labels.size and row < @matches.size

  @highlight = row
  @opening_row = row
}

// Adds to the end of the text, or replaces one that's untouched.
internal fn Picker.insert(edit self, text: Str) {
  if text.is_empty() { return }

  @set_text(if @is_untouched { copy text } else { @text + text })
  @is_untouched = false  // Even if the suggestion was replaced by itself.
}

// Deletes what a person sees as the last character, such as a whole flag or an accented letter.
internal fn Picker.delete_last(edit self) {
  require not @text.is_empty()

  @set_text(copy @text[..unicode.grapheme_start(@text, @text.size - 1)])
}

// Moves the highlight down, or up if the distance is negative, and wraps around at the ends.
internal fn Picker.move_by(edit self, distance: i8) {
  if @highlighted_row() is some(row) { @highlight = (row + distance).floor_mod(@matches.size) }
}

internal fn Picker.move_to(edit self, row: Int) {
  if 0 <= row < @matches.size { @highlight = row }
}

internal fn Picker.suggest_marks(edit self, take entries: List<Size>) {
  proved require entries.all_distinct(entry => entry)

  @marked_set = Set.of(entries)
  @marked = entries
  @are_marks_suggested = true
}

internal spec fn Picker.lists_every_mark(self) -> Bool {
  every entry in @marked { @matches.has(entry) }
}

internal fn Picker.hides_suggested_mark(self) -> Bool {
  claim result == (@are_marks_suggested and not @lists_every_mark())

  if not @are_marks_suggested { return false }

  var has_row = List.filled(@labels.size, false)
  for row, entry in @matches {
    invariant every at, is_listed in has_row { is_listed == @matches[..row].has(at) }

    has_row[entry] = true
  }

  @marked.any(entry => not has_row[entry])
}

internal fn Picker.toggle_mark(edit self) {
  claim if @matches.get(@highlight) is some(entry) {
    @marked
      == if (old @marked).find(entry) is some(at) {
        (old @marked).without(at)
      } else {
        old @marked + [entry]
      }
  }

  entry = @highlighted_entry() else return
  @are_marks_suggested = false
  if @marked.find(entry) is some(at) {
    _ = @marked.remove(at)
    _ = @marked_set.swap_remove(entry)
  } else {
    @marked.push(entry)
    @marked_set.add(entry)
  }
}

// Whether the row shows the entry that's at its index.
internal spec fn Picker.draws(self, row: Row) -> Bool {
  @matches.get(row.index) is some(entry)
    and @labels.get(entry) == row.label
    and @details.get(entry) == row.detail
    and are_character_starts(row.matched, row.label)
    and row.is_highlighted == (row.index == @highlight)
    and row.is_marked == @marked.has(entry)
}

internal fn Picker.rows(self, first: Size, count: Size) -> List<Row> {
  claim result.size == max(0, min(count, @matches.size - first))
  claim every at, row in result { row.index == first + at and @draws(row) }

  if @matches.is_empty() { return [] }

  query = fuzzy.query(words_of(@text).join(" "))
  var rows = List<Row>()
  for index in first..min(first + count, @matches.size) {
    entry = @matches[index]
    rows.push(Row {
      index,
      label: @labels[entry],
      detail: @details[entry],
      matched: original_offsets(@labels[entry], query.match_offsets(@searched[entry])),
      is_highlighted: index == @highlight,
      is_marked: @marked_set.has(entry),
    })
  }

  rows
}

// Returns the entries whose labels match, with the best first.
fn search(labels: [Text], text: Str) -> List<Size> {
  words = words_of(text)
  if words.sum(word => word.char_count()) > max_query_chars { return [] }

  // A search can cost as much as its text times the labels, even if nothing matches. More text
  // never matches more labels, so a long paste is usually ruled out by its first few words, or by
  // the start of one that's very long.
  var count = 8
  loop {
    first_words = words.first_items(count).join(" ")
    start = first_words.first_chars(count * max_searched_chars)
    matches = fuzzy.query(start).best_match_indexes(labels, labels.size)
    is_whole = count >= words.size and start.size == first_words.size
    if matches.is_empty() or is_whole { return matches }
    count *= 2
  }
}

// Moves up the entries whose labels are exactly the text, and after them those that have its
// wording. A search alone can't tell these from labels with the same letters in another order.
fn Picker.whole_labels_first(self, take matches: List<Size>, text: Str) -> List<Size> {
  if matches.is_empty() { return matches }

  // Most labels are too long to have this wording, and counting is far quicker than folding case.
  wording = wording_of(spell_out(text))
  max_letters = unicode.nfd(wording).char_count()
  var exact = List<Size>(), alike = List<Size>(), rest = List<Size>()
  rest.reserve(matches.size)
  for entry in matches {
    if has_more_letters(@searched[entry], max_letters) {
      rest.push(entry)
    } else if @labels[entry].first_chars(max_searched_chars) == text {
      exact.push(entry)
    } else if wording_of(@searched[entry]) == wording {
      alike.push(entry)
    } else {
      rest.push(entry)
    }
  }

  exact + alike + rest
}

// Whether the text has a word in it. `Str.is_blank` would also pass over zero-width characters,
// which a search looks for.
internal fn is_search(text: Str) -> Bool { text.chars.any(c => not c.is_space()) }

// Returns the words in order, with their accents, but without their case or spacing.
fn wording_of(text: Str) -> Text { unicode.name_key(unicode.words(text).join(" ")) }

// Whether it has more characters than the limit, not counting spaces.
fn has_more_letters(text: Str, limit: Size) -> Bool {
  var count = 0
  for c in text.chars {
    if not c.is_space() { count += 1 }
    if count > limit { return true }
  }

  false
}

// Returns each word once, spelled out and in lower case. A capital would make the search respect
// case, and "Open File" would miss "Open file".
fn words_of(text: Str) -> List<Text> {
  lower = unicode.lower(spell_out(text))
  var words = Set<Text>()
  for word in unicode.words(lower) { words.add(word) }
  words.keys()
}
