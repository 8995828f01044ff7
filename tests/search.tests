// What a search makes of texts and labels, as an app sees it.

import palette { Command, Item, Parameter, Session }
import random
import unicode
import extra/fuzzy
import ./helpers { App, issue, press }
import ./office { command }

type Listing = commands | choices | item | items

fn commands_of(labels: [Text]) -> List<Command<Text>> {
  List.filled_by(labels.size, at => Command<Text> { action: "{at}", title: labels[at] })
}

fn items_of(labels: [Text]) -> List<Item> {
  List.filled_by(labels.size, at => Item { kind: "thing", id: "{at}", label: labels[at] })
}

// Returns a session at the first prompt of a command with these parameters.
fn asking_for(parameters: [Parameter], items: [Item]) -> Session<Text> {
  App { commands: [command("Go", parameters)], items }.after([:enter])
}

// Returns a session that lists these labels, with the text typed.
fn searching(listing: Listing, labels: [Text], text: Str) -> Session<Text> {
  var session = match listing {
    :commands => App { commands: commands_of(labels) }.open()
    :choices => asking_for([Parameter { name: "Which", kind: :choice(labels) }], [])
    :item => asking_for([Parameter { name: "Which", kind: :item("thing") }], items_of(labels))
    :items => asking_for([Parameter { name: "Which", kind: :items("thing") }], items_of(labels))
  }

  press(edit session, [:insert(text)])
  expect session.view(0).text == text
  session
}

// Returns each row's label and offsets.
fn found(listing: Listing, labels: [Text], text: Str) -> List<(Text, List<Size>)> {
  searching(listing, labels, text).rows(0, labels.size).map(row => (row.label, row.matched))
}

fn listed(listing: Listing, labels: [Text], text: Str) -> List<Text> {
  found(listing, labels, text).map(((label, _)) => label)
}

test "the matched characters are the same whatever case or accents are typed" {
  text: Text = each("ecr", "ECR", "éCr", "E\u{301}cr")
  expect found(:choices, ["Écrire"], text) == [("Écrire", [0, 2, 3])]
}

test "a label is found by its own text, in any case" {
  label: Text =
    each("Open file", "Écrire", "Οδός", "ΟΔΟΣ", "İzmir", "Сохранить", "保存", "!a ^b c$")
  text = each(label, unicode.upper(label), unicode.lower(label))
  expect listed(:choices, ["-", label], text) == [label]
}

test "any kind of space separates the words of a search" {
  spaces = List
    .filled_by(0x3001, code => Char.of(u32(code)) else panic("a surrogate"))
    .filter(c => c.is_space())
  expect spaces.has('\u{a0}') and spaces.has('\u{3000}')

  space = each(spaces)
  menu: List<Text> = ["Toggle profiler", "Save", "Open file"]
  var session = searching(:choices, menu, "file{space}open{space}")
  expect session.rows(0, 9).map(row => row.label) == ["Open file"]
  expect session.rows(0, 9)[0].matched == [0, 1, 2, 3, 5, 6, 7, 8]

  press(edit session, [:set_text("{space}")])
  expect session.rows(0, 9).map(row => row.label) == menu
}

test "every word has to match, however many there are" {
  words = List.filled_by(each(1..=40), n => "{Char.of(u32(0x4e00 + n)) else panic("a surrogate")}")
  whole = words.join("")
  labels = [words[..words.size - 1].join(""), whole, words[1..].join("")]
  expect found(:choices, labels, words.join(" ")) is [(label, matched)]
    and label == whole
    and matched.size == words.size
}

test "all of a word has to match, up to the limit on a search" {
  labels: List<Text> = ["a", "xab", "ab"]
  within_limit = "a" + "\u{301}".repeat(each(7998, 7999, 8000, 9998)) + "b"
  expect listed(:choices, labels, within_limit) == ["ab", "xab"]

  over_limit = "a" + "\u{301}".repeat(each(9999, 50_000)) + "b"
  expect listed(:choices, labels, over_limit).is_empty()
}

test "a word that's typed twice counts once" {
  labels: List<Text> = ["xa b", "a xb", "xb a", "b xa"]
  expect found(:choices, labels, each("a A a b", "a b b b")) == found(:choices, labels, "a b")
}

test "ß and ss find each other, and tie" {
  listing = each(Listing.all)
  text: Text = each("strasse", "STRASSE", "straße", "STRAẞE")
  sharp: (Text, List<Size>) = ("Straße", [0, 1, 2, 3, 4, 6])
  plain: (Text, List<Size>) = ("Strasse", [0, 1, 2, 3, 4, 5, 6])
  expect found(listing, ["Straße", "Strasse", "Strand"], text) == [sharp, plain]
  expect found(listing, ["Strasse", "Straße", "Strand"], text) == [plain, sharp]
}

test "a tie goes to the label with fewer bytes, even if it has more characters" {
  expect listed(:item, ["Anna Mäkelä", "Anna Schmidt"], "anna") == ["Anna Schmidt", "Anna Mäkelä"]
}

test "a ß is matched by one s or two, but not by three" {
  text: Text = each("mas", "MASS")
  expect found(:choices, ["Maß"], text) == [("Maß", [0, 1, 2])]
  expect found(:choices, ["Maß"], "masss").is_empty()

  session = searching(:choices, ["Maß"], text)
  expect issue(session, [:enter]).choice("Which") == "Maß"
}

test "a typed ß finds any label with two s's" {
  expect found(:commands, ["Save as", "Close"], "ß") == [("Save as", [0, 6])]
}

test "a ligature and its letters find each other" {
  expect found(:item, ["Pro\u{fb01}l"], "FIL") == [("Pro\u{fb01}l", [3, 6])]
  expect found(:item, ["Profil"], "\u{fb01}l") == [("Profil", [3, 4, 5])]
}

test "a ß is restored and issued as it was written" {
  streets = items_of(["Straße", "Strasse", "Strand"])
  street = Parameter { name: "Street", kind: :item("thing") }
  var session = asking_for([street, Parameter { name: "Note", kind: :text }], streets)
  press(edit session, [:insert("STRAẞE"), :down, :enter, :backspace])

  view = session.view(9)
  expect view.text == "STRAẞE"
  expect view.rows.first_where(row => row.is_highlighted)?.label == "Strasse"

  press(edit session, [:up, :enter, :insert("Gruß")])
  issued = issue(session, [:enter])
  expect issued.item("Street").label == "Straße" and issued.text("Note") == "Gruß"
}

// Returns every character of Unicode that has a case.
fn cased_characters() -> List<Text> {
  var all = List<Text>()
  for code in 0..=0x10ffff {
    c = Char.of(u32(code)) else continue
    if unicode.is_lower(c) or unicode.is_upper(c) or unicode.lower_char(c) != c { all.push("{c}") }
  }

  expect all.has("ß") and all.has("ᾼ") and all.has("\u{345}")
  all
}

test "whatever its letters, a label is found as written, in capitals and in small letters" {
  var missed = List<Text>()
  for letter in cased_characters() {
    label = "a{letter}B {letter}"
    as_written = found(:commands, [label], label)
    if as_written.is_empty()
        or found(:commands, [label], unicode.upper(label)) != as_written
        or found(:commands, [label], unicode.lower(label)) != as_written {
      missed.push(letter)
    }
  }

  expect missed == []
}

// A character, and what it counts as.
type Spelling { written: Text, letters: Text }

fn alphabet() -> List<Spelling> {
  several: List<(Text, Text)> = [
    ("ß", "ss"),
    ("ẞ", "SS"),
    ("\u{fb01}", "fi"),
    ("\u{fb03}", "ffi"),
    ("ᾳ", "αι"),
    ("ᾴ", "άι"),
    ("ᾼ", "ΑΙ"),
    ("\u{345}", "ι"),
  ]

  // The last three become one letter and some accents when their case changes.
  others = "sSfiI /_αΙé\u{301}İΐᾶ".char_list()
  several.map(((written, letters)) => Spelling { written, letters })
    + others.map(c => Spelling { written: "{c}", letters: "{c}" })
}

fn draw(edit rng: random.Rng, choices: [Spelling], max_size: Size) -> List<Spelling> {
  size = rng.below(max_size + 1)
  List.filled_by(size, _ => choices[rng.below(choices.size)])
}

fn as_given(text: [Spelling]) -> Text { text.map(it => it.written).join("") }
fn spelled_out(text: [Spelling]) -> Text { text.map(it => it.letters).join("") }

// Returns the offsets of the characters that have any of their letters matched.
fn matched_by(query: fuzzy.Query, label: [Spelling]) -> List<Size> {
  letters = query.match_offsets(spelled_out(label))
  var offsets = List<Size>(), offset = 0, start = 0
  for character in label {
    end = start + character.letters.size
    if letters.any(letter => start <= letter < end) { offsets.push(offset) }
    offset += character.written.size
    start = end
  }

  offsets
}

fn words_in_any_case(text: [Spelling]) -> List<Text> {
  unicode.nfd(unicode.fold_full(spelled_out(text))).words().map(word => copy word)
}

// Lower groups are listed first.
fn group_of(label: [Spelling], text: [Spelling]) -> Int {
  if as_given(text).is_blank() { return 2 }
  if as_given(label) == as_given(text) { return 0 }
  if words_in_any_case(label) == words_in_any_case(text) { 1 } else { 2 }
}

// Expects the rows that extra/fuzzy gives for each label's first 1,000 characters, spelled out,
// with those that were typed whole moved to the top.
fn expect_search(listing: Listing, labels: [List<Spelling>], text: [Spelling]) {
  var words = List<Text>()
  for word in unicode.lower(spelled_out(text)).words() { words.push_unique(word) }
  query = fuzzy.query(words.join(" "))
  searched = labels.map(label => spelled_out(label.first_items(1000)))
  expected = query.best_match_indexes(searched, labels.size)
    .sorted_by(at => group_of(labels[at].first_items(1000), text))
    .map(at => (as_given(labels[at]), matched_by(query, labels[at].first_items(1000))))
  expect found(listing, labels.map(label => as_given(label)), as_given(text)) == expected
}

test "a label matches, ranks and ties as if it were spelled out" (listing: Listing, seed: u64) {
  var rng = random.new(seed)
  choices = alphabet()

  // extra/fuzzy has other code for 256 labels or more.
  count = if rng.below(10) == 0 { 300 } else { 30 }
  labels = List.filled_by(count, _ => draw(edit rng, choices, 8))
  expect_search(listing, labels, draw(edit rng, choices, 3))
}

test "a word counts once, however it's spelled" {
  labels: List<Text> = ["xss b", "ss xb", "xb ss", "b xss"]
  expect found(:item, labels, "ß b SS") == found(:item, labels, "ss b")
}

test "the thousandth character of a label is searched, and the next isn't" {
  listing = each(Listing.all)
  label = each("\u{e9}", "ß").repeat(999) + "zq"
  expect found(listing, [label], "z") == [(label, [1998])]
  expect found(listing, [label], "q").size == 0
}

test "a very long label is found by its start, and issued whole" {
  // The shorter one is first, so that a search of it all fails here before it uses up the memory.
  for count in [320, 100_000] {
    label = "abcdefghij".repeat(count)
    var session = searching(:item, [label], label)
    expect session.view(9).row_count == 0
    expect session.handle(:enter) is none and session.view(9).refusal == :needs_row

    _ = session.handle(:set_text(label[..1000]))
    expect session.view(9).rows.map(row => row.label) == [label]
    expect issue(session, [:enter]).item("Which").label == label
  }
}

test "what's past the limit doesn't match, rank or break a tie" (listing: Listing, seed: u64) {
  var rng = random.new(seed)
  choices = alphabet()

  // The labels differ only near the limit, on either side of it.
  start = List.filled(996, choices[rng.below(choices.size)])
  labels = List.filled_by(6, _ => start + draw(edit rng, choices, 12))
  expect_search(listing, labels, draw(edit rng, choices, 2))
}

test "a label of 1,000 characters is found in any case, and the text isn't cut" {
  label = each("a", "ß", "\u{fb03}", "ᾷ", "İ", "𐐨").repeat(999) + "z"
  text = each(label, unicode.upper(label), unicode.lower(label))
  every_offset = unicode.char_indices(label).map(((offset, _)) => offset)
  expect found(:item, [label], text) == [(label, every_offset)]
  expect found(:item, [label], text + "z").size == 0
}

// Returns the numbers from 1000 on, which have four digits each, with spaces between.
fn numbers(count: Size) -> Text { List.filled_by(count, n => "{1000 + n}").join(" ") }

test "a search lists nothing once its different words total more than 10,000 code points" {
  listing = each(Listing.all)
  labels: List<Text> = ["0123456789".repeat(4)]
  expect found(listing, labels, numbers(2500)).size == 1
  expect found(listing, labels, numbers(2500) + " 1000").size == 1
  expect found(listing, labels, numbers(2500) + " 7").size == 0
}

test "the words are counted in code points, spelled out and in small letters" {
  labels: List<Text> = ["0123456789".repeat(4) + " ssss éééé"]
  expect found(:item, labels, numbers(2499) + each(" éééé ÉÉÉÉ", " ßß SSSS ẞss")).size == 1
  expect found(:item, labels, numbers(2499) + each(" ééé éé", " ßß s")).size == 0
}

test "typing a whole title runs that command, and not its opposite" {
  titles: List<Text> = ["Convert tabs to spaces", "Convert spaces to tabs"]
  text: Text = each("Convert spaces to tabs", "convert  SPACES to tabs ")
  expect listed(each(Listing.all), titles, text) == titles.reversed()
  expect listed(:commands, titles, "convert spaces") == titles

  expect issue(searching(:commands, titles, text), [:enter]).action == "1"
}

test "a label that's typed whole comes before one that's only like it" {
  cases: List<(Text, Text, Text)> = [
    ("README.md", "README.md", "ReadMe.md"),
    ("ReadMe.md", "ReadMe.md", "README.md"),
    ("SETUP", "setup", "setUpAll"),
    ("RÉSUMÉ.MD", "résumé.md", "resume.md"),
    ("Maße", "Maße", "Masse"),
  ]

  (text, first, second) = each(cases)
  expect listed(each(Listing.all), each([first, second], [second, first]), text) == [first, second]
}

// Returns up to three of a few words, so that two phrases often differ only in their order, case,
// accents or spacing.
fn draw_phrase(edit rng: random.Rng) -> List<Spelling> {
  words: List<Text> = ["fiß", "FISS", "\u{fb01}ss", "fißI", "é", "É", "e\u{301}", "e"]
  spaces: List<Text> = ["", " ", " ", " ", "  "]
  var phrase = ""
  for _ in 0..=rng.below(3) {
    phrase.add(words[rng.below(words.size)])
    phrase.add(spaces[rng.below(spaces.size)])
  }

  phrase.char_list().map(c => {
    alphabet().first_where(it => it.written == "{c}")
      else Spelling { written: "{c}", letters: "{c}" }
  })
}

test "exact labels are first, and then those with the same words" (listing: Listing, seed: u64) {
  var rng = random.new(seed)
  labels = List.filled_by(40, _ => draw_phrase(edit rng))
  expect_search(listing, labels, labels[rng.below(labels.size)])
  expect_search(listing, labels, draw_phrase(edit rng))
}

// Returns labels that a search for this one is likely to match as well or better.
fn rivals_of(label: Str) -> List<Text> {
  words = unicode.words(label)
  [
    unicode.upper(label),
    unicode.lower(label),
    words.reversed().join(" "),
    words.join(""),
    "/{label}",
  ]
}

test "whatever a label is, typing it lists it first" (listing: Listing, drawn: Text) {
  label = drawn.first_chars(999)
  if unicode.trim(label).is_empty() { return }

  expect listed(listing, rivals_of(label) + [copy label], label).first() == label
}

test "whatever its letters, typing a label lists it first" {
  for letter in cased_characters() {
    label = "a{letter}B {letter}"
    expect listed(:choices, rivals_of(label) + [label], label).first() == label
  }
}

test "any spaces can differ in a whole label, but its words can't be joined or repeated" {
  labels: List<Text> = ["b a", "ab", "a a b", "\u{3000}A\u{a0}\tB" + " ".repeat(900)]
  expect listed(:item, labels, each("a b", "\na\u{2003}b")).first() == labels[3]
  expect listed(:item, labels, "A A B").first() == "a a b"
}

test "a blank text doesn't move a blank label up" {
  labels: List<Text> = ["a", " ", ""]
  expect listed(:item, labels, each("", " ", "\u{a0}")) == labels
}

test "only the searched part of a label has to be typed whole" {
  start = "b a" + " ".repeat(997)
  labels: List<Text> = ["a b", "B A", start + "b"]
  expect listed(:item, labels, start) == labels.reversed()
  expect listed(:item, labels, "b a") == [labels[1], labels[2], labels[0]]
  expect listed(:item, labels, labels[2]) == listed(:item, labels, "b b a")
}
