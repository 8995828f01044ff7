import ./tests/office { ann, command, complain_of_slash, notes }

fn register(take parameters: List<Parameter>) {
  var registry = Registry<Text>.new()
  registry.add(Command { action: "resize", title: "Resize", parameters })
}

test "an action is registered once, though titles may repeat" {
  var registry = Registry<Text>.new()
  registry.add(Command { action: "close tab", title: "Close" })
  registry.add(Command { action: "close window", title: "Close" })

  again = Command<Text> { action: "close tab", title: "Shut" }
  expect registry.add(again) fails BadCommand { title: "Shut", flaw: :repeated_action }
  expect registry.commands.map((_, command) => command.title) == ["Close", "Close"]
}

test "parameters need names of their own" {
  width = Parameter { name: "Width", kind: :integer(5, 5) }
  register([width, Parameter { ..width, name: "Height" }])
  expect register([width, width]) fails BadCommand { flaw: :repeated_name("Width"), .. }
}

test "a repeated name or selection is found even if another parameter comes between" {
  word = selected("Word", :text)
  between = Parameter { name: "Match case", kind: :yes_no }
  expect register([word, between, word]) fails BadCommand { flaw: :repeated_name("Word"), .. }
  expect register([word, between, selected("With", :text)]) fails BadCommand {
    flaw: :shares_selection("With"),
    ..,
  }
}

test "a prompt may have just one answer" {
  kind = each(Kind.integer(1, 1), Kind.number(1.0, 1.0), Kind.choice(["Wide"]))
  expect register([Parameter { name: "Width", kind }]) succeeds
}

test "a prompt that nobody could answer is refused" {
  kind =
    each(Kind.integer(2, 1), Kind.number(2.0, 1.0), Kind.number(0.0 / 0.0, 1.0), Kind.choice([]))
  width = Parameter { name: "Width", kind }
  expect register([width]) fails BadCommand { flaw: :no_valid_value("Width"), .. }
}

test "a range that holds only infinity is refused" {
  bound = each(F64.infinity(), -F64.infinity())
  width = Parameter { name: "Width", kind: :number(bound, bound) }
  expect register([width]) fails BadCommand { flaw: :no_valid_value("Width"), .. }
}

// If any answer is in the range, one of its bounds or zero is.
fn expect_registered_if_answerable(kind: Kind, answers: [Text]) {
  width = Parameter { name: "Width", kind }
  if answers.any(answer => {
    _ = kind.parse(answer) catch _ { return false }
    true
  }) {
    expect register([width]) succeeds
  } else {
    expect register([width]) fails BadCommand { flaw: :no_valid_value("Width"), .. }
  }
}

test "a range of numbers is registered just when one of them can be typed" (x: F64, y: F64) {
  bounds = [x, y, 0.0 / 0.0, -F64.infinity(), -F64.max_value(), F64.max_value(), F64.infinity()]
  for low in bounds {
    for high in bounds {
      expect_registered_if_answerable(:number(low, high), ["{low}", "{high}", "0"])
    }
  }
}

test "a range of integers is registered just when one of them can be typed" (low: Int, high: Int) {
  expect_registered_if_answerable(:integer(low, high), ["{low}", "{high}", "0"])
}

test "a refusal names the command and the parameter" {
  failure = BadCommand { title: "Resize", flaw: :repeated_name("Width") }
  expect "{failure}" == "can't register Resize: it has two parameters named Width"
}

fn selected(name: Str, kind: Kind) -> Parameter { Parameter { name, kind, from_selection: true } }

test "one selection can't fill two parameters" {
  left = selected("Left", :item("file"))
  register([left, Parameter { name: "Right", kind: :item("file") }])
  register([Parameter { name: "Right", kind: :item("file") }, left])
  register([left, selected("Right", :item("folder")), selected("Word", :text)])

  expect register([left, selected("Right", :items("file"))]) fails BadCommand {
    flaw: :shares_selection("Right"),
    ..,
  }

  expect register([selected("Word", :text), selected("Line", :integer(1, 9))]) fails BadCommand {
    flaw: :shares_selection("Line"),
    ..,
  }
}

test "a choice can't come from the selection" {
  mode = selected("Mode", each(Kind.yes_no, Kind.choice(["fast"])))
  expect register([mode]) fails BadCommand { flaw: :not_selectable("Mode"), .. }
}

test "a suggested value has to fit" {
  // Each has a value that fits, and some that don't.
  cases: List<(Kind, Value, List<Value>)> = [
    (:text, :text(" "), [:text(""), :choice("a")]),
    (:checked_text(complain_of_slash), :text(""), [:text("a/b")]),
    (:integer(1, 99), :integer(99), [:integer(0), :integer(100), :text("4"), :number(4.0)]),
    (:number(0.0, F64.infinity()), :number(0.0), [:number(-0.5), :number(F64.infinity())]),
    (:number(0.0, 9.0), :number(9.0), [:number(9.5), :number(0.0 / 0.0), :integer(4)]),
    (:yes_no, :yes_no(false), [:choice("No")]),
    (:choice(["PDF", "HTML"]), :choice("HTML"), [:choice("html"), :text("HTML")]),
    (:item("user"), :item(ann), [:item(notes), :items([ann])]),
    (:items("user"), :items([ann]), [:items([]), :items([ann, notes]), :items([ann, ann])]),
  ]

  for (kind, good, bad) in cases {
    it = Parameter { name: "It", kind, is_optional: true, suggestion: :value(good) }
    expect register([it]) succeeds
    for value in bad + [Value.left_out] {
      expect register([Parameter { ..it, suggestion: :value(value) }]) fails BadCommand {
        flaw: :suggests_invalid_value("It"),
        ..,
      }
    }
  }
}

test "a suggested argument has to be an earlier one" {
  first = Parameter { name: "First", kind: :yes_no }
  last = Parameter { name: "Last", kind: :text }
  good = Parameter { name: "It", kind: :text, suggestion: :argument("First") }
  expect register([first, last, good]) succeeds

  bad = Parameter { ..good, suggestion: :argument(each("It", "Last", "Other")) }
  expect register([first, bad, last]) fails BadCommand {
    flaw: :suggests_unknown_argument("It"),
    ..,
  }
}

test "a picked parameter can't suggest an argument" {
  kind = each(Kind.yes_no, Kind.choice(["a"]), Kind.item("user"), Kind.items("user"))
  picked = Parameter { name: "It", kind, suggestion: :argument("First") }
  expect register([Parameter { name: "First", kind }, picked]) fails BadCommand {
    flaw: :suggests_text_for_list("It"),
    ..,
  }
}

// Adds Go with each of these lists of parameters, and returns the first refusal.
fn refusal_of_go(attempts: [List<Parameter>]) -> Text? {
  var registry = Registry<Text>.new()
  for parameters in attempts {
    registry.add(command("Go", parameters)) catch refusal { return "{refusal}" }
  }

  none
}

test "each flaw has its own sentence" {
  expect refusal_of_go([[], []]) == "can't register Go: its action is already registered"

  word = selected("Word", :text)
  it = Parameter { name: "It", kind: :text }
  cases: List<(List<Parameter>, Text)> = [
    ([Parameter { ..it, kind: :integer(2, 1) }], "no value would fit its parameter It"),
    ([selected("It", :yes_no)], "no selection could fill its parameter It"),
    ([word, selected("It", :text)], "its parameter It takes the same selection as an earlier one"),
    (
      [Parameter { ..it, suggestion: :value(:integer(1)) }],
      "its parameter It suggests a value that doesn't fit",
    ),
    (
      [Parameter { ..it, suggestion: :argument("Other") }],
      "its parameter It suggests no earlier argument",
    ),
    (
      [word, Parameter { ..it, kind: :yes_no, suggestion: :argument("Word") }],
      "its parameter It is picked, so it can't suggest a text",
    ),
  ]

  (parameters, reason) = each(cases)
  expect refusal_of_go([parameters]) == "can't register Go: {reason}"
}
