import ./arguments { Kind }
import ./tests/office { accept_anything, docs, notes, plan }

fn wanting(kind: Kind) -> Parameter { Parameter { name: "It", kind, from_selection: true } }

test "an item is settled when it's the only one of its kind" {
  file = wanting(:item("file"))
  expect Selection { items: [docs, notes] }.settle(file) == :item(notes)
  expect Selection { items: [notes, notes] }.settle(file) == :item(notes)
  expect Selection { items: [notes, plan] }.settle(file) is none
  expect Selection { items: [docs] }.settle(file) is none
}

test "a list gets each selected item of its kind, once" {
  files = wanting(:items("file"))
  expect Selection { items: [plan, docs, notes, plan] }.settle(files) == :items([plan, notes])
  expect Selection { items: [docs] }.settle(files) is none
}

test "only its kind and id identify an item, and the first of two is kept" {
  again = each(Item { ..notes, label: "docs/notes.md" }, Item { ..notes, detail: "unsaved" })
  twice = Selection { items: [notes, again] }
  expect twice.settle(wanting(:item("file"))) == :item(notes)
  expect twice.settle(wanting(:items("file"))) == :items([notes])
}

test "namesakes with different ids are different items" {
  namesakes = Selection { items: [notes, Item { ..notes, id: "9" }] }
  expect namesakes.settle(wanting(:item("file"))) is none
  expect namesakes.settle(wanting(:items("file"))) == :items(namesakes.items)
}

test "selected text settles an argument only if it could have been typed there" {
  line = wanting(:integer(1, 99))
  expect Selection { text: "42\n" }.settle(line) == :integer(42)
  expect Selection { text: each("", "100", "otter") }.settle(line) is none
  expect Selection { text: "otter" }.settle(wanting(:text)) == :text("otter")
}

test "having no text selected doesn't answer with the empty text" {
  expect Selection {}.settle(wanting(:checked_text(accept_anything))) is none
}

test "a parameter ignores the selection unless it asks for it" {
  destination = Parameter { name: "Into", kind: :item("folder") }
  expect Selection { items: [docs] }.settle(destination) is none
}
