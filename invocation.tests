import ./arguments { Kind }
import ./tests/office { notes }

fn draft_of(take parameters: List<Parameter>) -> Draft<Text> {
  Draft.new(Command<Text> { action: "run", title: "Run", parameters }, "editor")
}

fn invocation_with(kind: Kind, value: Value) -> Invocation<Text> {
  var draft = draft_of([Parameter { name: "Other", kind: :text }, Parameter { name: "It", kind }])
  draft.supply(:text("other"))
  draft.supply(value)
  draft.into_invocation()
}

test "the selection fills arguments on both sides of one that's asked for" {
  selection = Selection { items: [notes], text: "otter" }
  var draft = draft_of([
    Parameter { name: "File", kind: :item("file"), from_selection: true },
    Parameter { name: "Match case", kind: :yes_no },
    Parameter { name: "Word", kind: :text, from_selection: true },
  ])

  draft.fill_from(selection)
  expect draft.pending()?.name == "Match case"

  draft.supply(:yes_no(true))
  draft.fill_from(selection)
  expect draft.pending() is none
  expect draft.into_invocation().values == [:item(notes), :yes_no(true), :text("otter")]
}

test "an invocation says which arguments it has" {
  issued = invocation_with(:text, :text("otter"))
  expect issued.get("It") is some(:text("otter")) and issued.get("") is none
}

test "each argument is read by name, as its own type" {
  expect invocation_with(:text, :text("otter")).text("It") == "otter"
  expect invocation_with(:integer(1, 9), :integer(7)).integer("It") == 7
  expect invocation_with(:number(0.0, 1.0), :number(0.5)).number("It") == 0.5
  expect invocation_with(:yes_no, :yes_no(true)).yes_no("It")
  expect invocation_with(:choice(["dark"]), :choice("dark")).choice("It") == "dark"
  expect invocation_with(:item("file"), :item(notes)).item("It") == notes
  expect invocation_with(:items("file"), :items([notes])).items("It") == [notes]
}
