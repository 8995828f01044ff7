// Decides which labels a text finds, in what order, and which of their characters it matched. An
// entry is a label's position in the list.

import unicode
import extra/fuzzy
import ./spelling { are_character_starts, original_offsets, spell_out }

// Only this much of a label is searched, since matching takes time and memory in proportion to a
// label's length times the text's.
const max_searched_chars = 1000

// A search lists nothing if its terms total more than this, since each costs time for as long as a
// label matches them all.
const max_query_chars = 10_000

// A search of one list of labels. Its owner keeps those, and passes them in where they're needed.
internal type Search {
  searched: List<Text>,        // What it sees of each label, so that no keystroke works that out.
  query: fuzzy.Query? = none,  // What found the latest entries, unless the text was blank.
}

internal fn Search.new(labels: [Text]) -> Search {
  Search { searched: labels.map(label => spell_out(label.first_chars(max_searched_chars))) }
}

// Whether the text is empty or only spaces, so that it filters nothing. `Str.is_blank` would also
// pass over zero-width characters, which a search looks for.
internal fn is_blank_text(text: Str) -> Bool { text.chars.all(c => c.is_space()) }

// Returns the entries that the text finds, in the order they're to be listed.
internal fn Search.find(edit self, labels: [Text], text: Str) -> List<Size> {
  claim if is_blank_text(text) {
    result.size == labels.size and every at, entry in result { entry == at }
  }

  @query = none
  if is_blank_text(text) { return List.filled_by(labels.size, entry => entry) }

  terms = terms_of(text)
  if terms.sum(term => term.char_count()) > max_query_chars { return [] }
  if @is_ruled_out_by_start(terms) { return [] }

  query = fuzzy.query(terms.join(" "))
  best_first = query.best_match_indexes(@searched, @searched.size)
  @query = query
  @in_groups(best_first, labels, text)
}

// Returns the byte offsets of the characters that the latest text matched in an entry that it
// found.
internal fn Search.matched(self, entry: Size, label: Str) -> List<Size> {
  claim are_character_starts(result, label)

  query = @query else return []
  original_offsets(label, query.match_offsets(@searched[entry]))
}

// Returns what a label has to match: each word once, spelled out and in lower case. A capital would
// make the search respect case, and "Open File" would miss "Open file".
fn terms_of(text: Str) -> List<Text> {
  lower = unicode.lower(spell_out(text))
  var terms = Set<Text>()
  for word in unicode.words(lower) { terms.add(word) }
  terms.keys()
}

// These two affect only how long a search takes, and never what it finds. The first trial has more
// terms than people usually type, so that typing takes one pass over the labels and no trial.
const first_trial_terms = 8

// A trial is cut by length too, since a paste may be one very long word. A term seldom matches once
// it's longer than the searched part of a label, so that's how much is allowed for each.
const trial_chars_per_term = max_searched_chars

// Whether the start of the terms already matches nothing. A search can cost as much as its text
// times the labels, even if nothing matches. More text never matches more labels, so a long paste
// is tried a little at a time. Doubling keeps the trials few, if the labels go on matching.
fn Search.is_ruled_out_by_start(self, terms: [Text]) -> Bool {
  var count = first_trial_terms
  loop {
    first_terms = terms.first_items(count).join(" ")
    start = first_terms.first_chars(count * trial_chars_per_term)
    if count >= terms.size and start.size == first_terms.size { return false }
    if fuzzy.query(start).best_match_indexes(@searched, 1).is_empty() { return true }
    count *= 2
  }
}

// Returns first the entries whose labels are exactly the text, then those that differ from it only
// in case or spacing, and then the rest. Each group keeps its order. A score alone can't tell a
// whole label from one with the same letters in another order.
fn Search.in_groups(self, entries: [Size], labels: [Text], text: Str) -> List<Size> {
  if entries.is_empty() { return [] }

  // Most labels are too long to be the whole text, and counting is far quicker than folding case.
  key = whole_label_key(spell_out(text))
  max_letters = unicode.nfd(key).char_count()
  var exact = List<Size>(), alike = List<Size>(), rest = List<Size>()
  rest.reserve(entries.size)
  for entry in entries {
    if has_more_letters(@searched[entry], max_letters) {
      rest.push(entry)
    } else if labels[entry].first_chars(max_searched_chars) == text {
      exact.push(entry)
    } else if whole_label_key(@searched[entry]) == key {
      alike.push(entry)
    } else {
      rest.push(entry)
    }
  }

  exact + alike + rest
}

// Two texts have the same key if they differ only in case or spacing. Unlike their terms, it keeps
// the words' order and their repeats, and is compared with its accents.
fn whole_label_key(text: Str) -> Text { unicode.name_key(unicode.words(text).join(" ")) }

// Whether it has more characters than the limit, not counting spaces.
fn has_more_letters(text: Str, limit: Size) -> Bool {
  var count = 0
  for c in text.chars {
    if not c.is_space() { count += 1 }
    if count > limit { return true }
  }

  false
}
