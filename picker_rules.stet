// The terms that claims use of a picker: how it opens, and what its rows show.

part of picker

// Whether it has every row, in order, and no text, highlight or marks but the suggestion's.
internal spec fn Picker.is_as_opened(self) -> Bool {
  @is_unfiltered()
    and @is_untouched() == (@preset is some(:typed(_)))
    and (if @is_untouched() { @shows_suggested_text() } else { @text == "" })
    and @highlight == (if @preset is some(:highlighted(entry)) { entry } else { 0 })
    and @opening_row() == @highlight
    and @are_marks_suggested() == (@preset is some(:marked(_)))
    and if @preset is some(:marked(entries)) { @marked == entries } else { @marked.size == 0 }
}

// Whether nothing is suggested, typed or marked, and every entry has a row, with the first one
// highlighted.
internal spec fn Picker.is_as_new(self) -> Bool { @preset is none and @is_as_opened() }

internal spec fn Picker.shows_suggested_text(self) -> Bool {
  @preset is some(:typed(value)) and @text == value.label()
}

internal spec fn Picker.is_unfiltered(self) -> Bool {
  @matches.size == @labels.size and every row, entry in @matches { entry == row }
}

internal spec fn Picker.lists_every_mark(self) -> Bool {
  every entry in @marked { @matches.has(entry) }
}

// Whether the row shows the entry that's at its index.
internal spec fn Picker.draws(self, row: Row) -> Bool {
  @matches.get(row.index) is some(entry)
    and @labels.get(entry) == row.label
    and @details.get(entry) == row.detail
    and are_character_starts(row.matched, row.label)
    and row.is_highlighted == (row.index == @highlight)
    and row.is_marked == @marked.has(entry)
}
