// What a search makes of unusual labels, as an app sees it.

import palette { Command, Context, Input, Item, Panel, Parameter, Registry, Session }

type Listing = commands | choices | item | items

fn items_of(labels: [Text]) -> List<Item> {
  List.filled_by(labels.size, at => Item { kind: "thing", id: "{at}", label: labels[at] })
}

fn open(commands: [Command<Int>], items: [Item]) -> Session<Int> {
  var registry = Registry<Int>.new()
  for command in commands { registry.add(command) }
  window = Panel<Int> { id: "window", title: "", offers: commands.map(command => command.action) }
  Session.open(registry, Context { focus_chain: [window], items })
}

// Returns a session at the first prompt of a command with these parameters.
fn asking_for(parameters: [Parameter], items: [Item]) -> Session<Int> {
  var session = open([Command { action: 0, title: "Go", parameters }], items)
  expect session.handle(:enter) is none
  session
}

// Returns a session that lists these labels, with the text typed.
fn searching(listing: Listing, labels: [Text], text: Str) -> Session<Int> {
  var session = match listing {
    :commands =>
      open(List.filled_by(labels.size, at => Command<Int> { action: at, title: labels[at] }), [])
    :choices => asking_for([Parameter { name: "Which", kind: :choice(labels) }], [])
    :item => asking_for([Parameter { name: "Which", kind: :item("thing") }], items_of(labels))
    :items => asking_for([Parameter { name: "Which", kind: :items("thing") }], items_of(labels))
  }

  expect session.handle(:insert(text)) is none
  expect session.view(0).text == text
  session
}

// Returns each row's label and offsets.
fn found(listing: Listing, labels: [Text], text: Str) -> List<(Text, List<Size>)> {
  searching(listing, labels, text).rows(0, labels.size).map(row => (row.label, row.matched))
}

test "ß and ss find each other, and tie" {
  listing = each(Listing.all)
  text: Text = each("strasse", "STRASSE", "straße", "STRAẞE")
  sharp: (Text, List<Size>) = ("Straße", [0, 1, 2, 3, 4, 6])
  plain: (Text, List<Size>) = ("Strasse", [0, 1, 2, 3, 4, 5, 6])
  expect found(listing, ["Straße", "Strasse", "Strand"], text) == [sharp, plain]
  expect found(listing, ["Strasse", "Straße", "Strand"], text) == [plain, sharp]
}

test "a ß is matched by one s or two, but not by three" {
  text: Text = each("mas", "MASS")
  expect found(:choices, ["Maß"], text) == [("Maß", [0, 1, 2])]
  expect found(:choices, ["Maß"], "masss").is_empty()

  var session = searching(:choices, ["Maß"], text)
  expect (try session.handle(:enter)).choice("Which") == "Maß"
}

test "a typed ß finds any label with two s's" {
  expect found(:commands, ["Save as", "Close"], "ß") == [("Save as", [0, 6])]
}

test "a ligature and its letters find each other" {
  expect found(:item, ["Pro\u{fb01}l"], "FIL") == [("Pro\u{fb01}l", [3, 6])]
  expect found(:item, ["Profil"], "\u{fb01}l") == [("Profil", [3, 4, 5])]
}

test "a ß is restored and issued as it was written" {
  streets = items_of(["Straße", "Strasse", "Strand"])
  street = Parameter { name: "Street", kind: :item("thing") }
  var session = asking_for([street, Parameter { name: "Note", kind: :text }], streets)
  for input in [Input.insert("STRAẞE"), :down, :enter, :backspace] { _ = session.handle(input) }

  view = session.view(9)
  expect view.text == "STRAẞE"
  expect view.rows.first_where(row => row.is_highlighted)?.label == "Strasse"

  for input in [Input.up, :enter, :insert("Gruß")] { _ = session.handle(input) }
  issued = try session.handle(:enter)
  expect issued.item("Street").label == "Straße" and issued.text("Note") == "Gruß"
}
