// Runs random apps and keys through a Session, and through a plain model of the rules that calls
// none of the package's code. It decides for itself which labels match, and only asks extra/fuzzy
// how well and where.

import palette {
  Command, Context, Input, Invocation, Item, Kind, Panel, Parameter, Refusal, Registry, Row,
  Selection, Session, Suggested, Suggestion, Value, View,
}
import random
import unicode
import extra/fuzzy

type Screen {
  command: Size? = none,
  values: List<Value> = [],
  text: Text = "",
  is_untouched: Bool = false,
  has_suggestion: Bool = false,
  row: Int = 0,
  opening_row: Int = 0,
  marked: List<Item> = [],
  has_toggled: Bool = false,
}

type Pick = command(Size) | value(Value) | one_of_several(Item)
type Line { label: Text, detail: Text = "", pick: Pick }
type Issued { action: Int, panel: Text, values: List<Value> }

type Model {
  commands: List<Command<Int>>,  // A command's action is its position here.
  context: Context<Int>,
  last: Issued?,
  screen: Screen = Screen {},
  past: List<Screen> = [],
  refusal: Refusal? = none,
  is_open: Bool = true,
}

fn Model.handler(self, action: Int) -> Panel<Int>? {
  @context.focus_chain.filter(panel => panel.offers.has(action)).first()
}

fn Model.asked(self, screen: Screen) -> Parameter? {
  @commands[try screen.command].parameters.get(screen.values.size)
}

fn of_kind(items: [Item], kind: Str) -> List<Item> {
  var found = List<Item>()
  for item in items {
    if item.kind == kind and found.all(other => other.id != item.id) { found.push(item) }
  }

  found
}

fn Model.all_lines(self) -> List<Line> {
  parameter = @asked(@screen) else return @commands.filter_map(command => {
    panel = try @handler(command.action)
    Line { label: command.title, detail: panel.title, pick: :command(command.action) }
  })

  items = @context.selection.items + @context.items
  match parameter.kind {
    :yes_no => [
      Line { label: "Yes", pick: :value(:yes_no(true)) },
      Line { label: "No", pick: :value(:yes_no(false)) },
    ]
    :choice(labels) => labels.map(label => Line { label, pick: :value(:choice(label)) })
    :item(kind) => of_kind(items, kind).map(item => line_for(item, :value(:item(item))))
    :items(kind) => of_kind(items, kind).map(item => line_for(item, :one_of_several(item)))
    else => []
  }
}

// What a search sees of the label.
fn Line.searched(self) -> Text { spelled_out(@label.first_chars(1000)) }

fn line_for(item: Item, pick: Pick) -> Line {
  Line { label: item.label, detail: item.detail, pick }
}

fn has_in_order(label: Str, word: Str) -> Bool {
  var found = 0
  for letter in label.bytes {
    if word.get(found) == letter { found += 1 }
  }

  found == word.size
}

fn spelled_out(text: Str) -> Text { text.replace("ß", "ss").replace("ẞ", "SS") }

// A ß is matched if either of its letters is.
fn Line.matched(self, typed: Str) -> List<Size> {
  var origins = List<Size>()
  for (offset, c) in unicode.char_indices(@label) {
    origins.grow_by(spelled_out("{c}").size, offset)
  }

  Set.of(fuzzy.query(typed).match_offsets(@searched()).map(at => origins[at])).keys()
}

// What's searched for: each word once, spelled out and in lower case.
fn Model.searched(self) -> Text {
  var words = List<Text>()
  for word in spelled_out(@screen.text).lower_ascii().words() { words.push_unique(word) }
  words.join(" ")
}

fn words_in(text: Str) -> Text { spelled_out(text).lower_ascii().words().list().join(" ") }

// Labels that are exactly the text come first, and then those with its words in its order.
fn Line.group(self, text: Str) -> Int {
  if @label.first_chars(1000) == text { return 0 }
  if words_in(@searched()) == words_in(text) { 1 } else { 2 }
}

// In each group, a tie goes to the shorter label, and then to the earlier one.
fn Model.lines(self) -> List<Line> {
  typed = @searched()
  if typed.is_blank() { return @all_lines() }

  query = fuzzy.query(typed)
  @all_lines()
    .filter(line => typed.words().all(word => has_in_order(line.searched().lower_ascii(), word)))
    .sorted_by(
      line => (-(query.score(line.searched()) else panic("no score")), line.searched().size)
    )
    .sorted_by(line => line.group(@screen.text))
}

// Whether ranking has put another line under the highlight than filtering alone would have.
fn Model.is_reordered(self) -> Bool {
  lines = @lines()
  lines.get(@screen.row) != @all_lines().filter(line => lines.has(line)).get(@screen.row)
}

fn is_typed(kind: Kind) -> Bool {
  kind is :text | :checked_text(_) | :integer(_, _) | :number(_, _)
}

fn typed_value(kind: Kind, text: Str) -> Value? {
  match kind {
    :text if text != "" => :text(text)
    :checked_text(_) if text != "a" => :text(text)
    :integer(low, high) if text.trim().to_int() is some(n) and low <= n <= high => :integer(n)
    :number(low, high) if text.trim().to_float() is some(x) and low <= x <= high => :number(x)
    else => none
  }
}

fn selected_value(parameter: Parameter, selection: Selection) -> Value? {
  if not parameter.from_selection { return none }

  match parameter.kind {
    :item(kind) if of_kind(selection.items, kind) is [only] => :item(only)
    :items(kind) if selection.items.any(item => item.kind == kind) =>
      :items(of_kind(selection.items, kind))
    else => if selection.text == "" { none } else { typed_value(parameter.kind, selection.text) }
  }
}

fn Model.enter(edit self) -> Issued? {
  var next = Screen { command: @screen.command, values: @screen.values }
  if @asked(@screen) is some(asked)
      and asked.is_optional
      and is_typed(asked.kind)
      and @screen.text == "" {
    next.values.push(:left_out)
  } else if not @screen.has_toggled
      and @screen.marked.any(item => @lines().all(line => line.pick != :one_of_several(item))) {
    @refusal = :hidden_suggestion
    return none
  } else if not @screen.marked.is_empty() {
    next.values.push(:items(@screen.marked))
  } else if @lines().get(@screen.row) is some(line) {
    match line.pick {
      :command(command) => next.command = command
      :value(value) => next.values.push(value)
      :one_of_several(item) => next.values.push(:items([item]))
    }
  } else if @asked(@screen) is some(asked)
      and typed_value(asked.kind, @screen.text) is some(value) {
    next.values.push(value)
  } else {
    @refusal = refusal_for(@asked(@screen)?.kind)
    return none
  }

  @move_on(next)
}

fn Model.skip(edit self) -> Issued? {
  if @asked(@screen)?.is_optional != true {
    @refusal = :not_optional
    return none
  }

  @move_on(Screen { command: @screen.command, values: @screen.values + [Value.left_out] })
}

// Once Enter is accepted, nothing that follows may be refused.
fn Model.finish(edit self) -> Issued? {
  var issued = @enter()
  if @refusal is not none { return none }

  while @is_open and (@screen.has_suggestion or @asked(@screen)?.is_optional == true) {
    issued = if @screen.has_suggestion { @enter() } else { @skip() }
    expect @refusal is none
  }

  issued
}

fn Model.move_on(edit self, take next: Screen) -> Issued? {
  while @asked(next) is some(parameter) {
    value = selected_value(parameter, @context.selection) else {
      @past.push(replace(edit @screen, next))
      @screen.has_suggestion = @suggest(parameter)
      return none
    }

    next.values.push(value)
  }

  @is_open = false
  action = try next.command
  Issued { action, panel: (try @handler(action)).id, values: next.values }
}

// Puts the first valid suggestion on a new screen, and returns whether there is one.
fn Model.suggest(edit self, parameter: Parameter) -> Bool {
  var values = @context.suggestions
    .filter(it => it.action == @screen.command and it.parameter == parameter.name)
    .map(it => it.value)
  if @registered_value(parameter) is some(value) { values.push(value) }

  for value in values {
    text = in_words(value)
    if text != "" and typed_value(parameter.kind, text) == value {
      @screen = Screen { ..@screen, text, is_untouched: true }
      return true
    }

    for row, line in @all_lines() {
      :value(listed) = line.pick else continue
      if listed == value or (listed is :item(a) and value is :item(b) and is_same_thing(a, b)) {
        @screen = Screen { ..@screen, row, opening_row: row }
        return true
      }
    }

    :items(items) = value else continue
    for item in items {
      for line in @all_lines() {
        :one_of_several(listed) = line.pick else continue
        if is_same_thing(listed, item) { @screen.marked.push_unique(listed) }
      }
    }

    if not @screen.marked.is_empty() { return true }
  }

  false
}

fn is_same_thing(a: Item, b: Item) -> Bool { a.kind == b.kind and a.id == b.id }

fn Model.registered_value(self, parameter: Parameter) -> Value? {
  match try parameter.suggestion {
    :value(value) => value
    :argument(name) => {
      earlier = @screen.values[try name.to_int()]  // A parameter's name is its position.
      if earlier is :left_out { none } else { typed_value(parameter.kind, in_words(earlier)) }
    }
  }
}

fn Model.repeated(self) -> Issued? {
  last = try @last
  parameters = @commands[last.action].parameters  // A parameter's name is its position.
  if @screen.command is not none or last.values.size > parameters.size { return none }

  var values = List<Value>()
  for at, parameter in parameters {
    if parameter.from_selection
        and parameter.kind is :item(kind)
        and of_kind(@context.selection.items, kind).size > 1 {
      return none
    }

    kept = @kept_value(parameter, last.values.get(at) else Value.left_out)
    values.push(try (selected_value(parameter, @context.selection) else kept))
  }

  Issued { action: last.action, panel: (try @handler(last.action)).id, values }
}

// Returns the same answer as last time, if its prompt would take that now.
fn Model.kept_value(self, parameter: Parameter, value: Value) -> Value? {
  if value is :left_out {
    return if parameter.is_optional { value } else { none }
  }

  match (parameter.kind, value) {
    (:yes_no, :yes_no(_)) => value
    (:choice(labels), :choice(label)) if labels.has(label) => value
    (:item(kind), :item(item)) => :item(try @listing_of(item, kind))
    (:items(kind), :items(items)) => {
      found = items.filter_map(item => @listing_of(item, kind))
      if found.size == items.size { :items(found) } else { none }
    }
    else => if typed_value(parameter.kind, in_words(value)) == value { value } else { none }
  }
}

fn Model.listing_of(self, item: Item, kind: Str) -> Item? {
  of_kind(@context.selection.items + @context.items, kind)
    .first_where(it => is_same_thing(it, item))
}

fn Model.retype(edit self, take text: Text) {
  if text == @screen.text { return }

  row = match (@screen.text.is_blank(), text.is_blank()) {
    (true, true) => @screen.row
    (false, true) => @screen.opening_row
    (_, false) => 0
  }

  @screen = Screen { ..@screen, text, is_untouched: false, row }
}

fn Model.handle(edit self, input: Input) -> Issued? {
  if not @is_open { return none }

  @refusal = none
  lines = @lines()
  last = max(lines.size - 1, 0)
  match input {
    :insert(text) if @screen.is_untouched and text != "" => @screen = Screen {
      ..@screen,
      text,
      is_untouched: false,
    }
    :insert(text) => @retype(@screen.text + text)
    :set_text(text) => @retype(text)
    :backspace if @screen.text != "" =>
      @retype(@screen.text.first_chars(@screen.text.char_count() - 1))
    :backspace | :back => if @past.pop() is some(screen) { @screen = screen }
    :up => @screen.row = if @screen.row == 0 { last } else { @screen.row - 1 }
    :down => @screen.row = if @screen.row == last { 0 } else { @screen.row + 1 }
    :highlight(row) => if lines.get(row) is not none { @screen.row = row }
    :toggle => if lines.get(@screen.row)?.pick is some(:one_of_several(item)) {
      @screen.has_toggled = true
      if @screen.marked.has(item) {
        @screen.marked.retain(other => other != item)
      } else {
        @screen.marked.push(item)
      }
    }
    :enter => return @enter()
    :skip => return @skip()
    :finish => return @finish()
    :repeat => {
      issued = @repeated()
      if issued is not none {
        @is_open = false
      } else if @last is none or @screen.command is not none {
        @refusal = :nothing_to_repeat
      } else {
        @refusal = :cannot_repeat
      }

      return issued
    }
    :escape => @is_open = false
  }

  none
}

fn in_words(value: Value) -> Text {
  match value {
    :text(text) | :choice(text) => text
    :integer(n) => "{n}"
    :number(x) => "{x}"
    :yes_no(true) => "Yes"
    :yes_no(false) => "No"
    :item(item) => item.label
    :items(items) => items.map(item => item.label).join(", ")
    :left_out => "(none)"
  }
}

fn Model.trail(self) -> List<Text> {
  command = @screen.command else return []
  var trail: List<Text> = [@commands[command].title]
  for value in @screen.values { trail.push(in_words(value)) }
  trail
}

fn refusal_for(kind: Kind?) -> Refusal {
  match kind {
    some(:text) => :needs_text
    some(:checked_text(_)) => :failed_check("Not a")
    some(:integer(low, high)) => :needs_integer(low, high)
    some(:number(low, high)) => :needs_number(low, high)
    else => :needs_row
  }
}

fn Model.view(self, page_size: Size) -> View {
  lines = @lines()
  var rows = List<Row>()
  for index, line in lines {
    if page_size == 0 or index / page_size != @screen.row / page_size { continue }
    rows.push(Row {
      index,
      label: line.label,
      detail: line.detail,
      matched: line.matched(@searched()),
      is_highlighted: index == @screen.row,
      is_marked: line.pick is :one_of_several(item) and @screen.marked.has(item),
    })
  }

  View {
    trail: @trail(),
    parameter: @asked(@screen),
    text: @screen.text,
    is_untouched: @screen.is_untouched,
    rows,
    row_count: lines.size,
    highlighted: if lines.is_empty() { none } else { @screen.row },
    refusal: @refusal,
  }
}

fn one_of<T: Copy>(edit rng: random.Rng, choices: [T]) -> T { choices[rng.below(choices.size)] }

fn some_of<T: Copy + Owned>(edit rng: random.Rng, choices: [T]) -> List<T> {
  count = rng.below(choices.size + 1)
  List.filled_by(count, _ => one_of(edit rng, choices))
}

fn complain_of_a(text: Str) -> Text? {
  if text == "a" { "Not a" } else { none }
}

// Some are namesakes, and some are one thing under two names.
fn things() -> List<Item> {
  [
    Item { kind: "file", id: "1", label: "crab.md", detail: "docs" },
    Item { kind: "file", id: "2", label: "Banner" },
    Item { kind: "file", id: "3", label: "crab.md", detail: "art 1" },
    Item { kind: "file", id: "4", label: "a/b7" },
    Item { kind: "file", id: "5", label: "Banner" },
    Item { kind: "file", id: "1", label: "docs/crab.md" },
    Item { kind: "file", id: "6", label: "Maßstab" },
    Item { kind: "file", id: "7", label: "bass" },
    Item { kind: "file", id: "8", label: "-".repeat(998) + "abs7" },
    Item { kind: "user", id: "1", label: "Barbara" },
    Item { kind: "user", id: "2", label: "Abe", detail: "admin" },
    Item { kind: "user", id: "2", label: "Abe", detail: "away" },
  ]
}

fn kinds() -> List<Kind> {
  [
    :text,
    :checked_text(complain_of_a),
    :integer(1, 7),
    :number(2.0, 20.0),
    :yes_no,
    :choice(["Crab", "Bar", "a", "Baß"]),
    :item("file"),
    :item("user"),
    :items("file"),
    :items("user"),
  ]
}

// It's usually of the kind's own type, and may or may not be valid.
fn random_value(edit rng: random.Rng, kind: Kind) -> Value {
  match if rng.below(8) == 0 { one_of(edit rng, kinds()) } else { kind } {
    :text | :checked_text(_) => :text(one_of(edit rng, ["", "a", "b", "07"]))
    :integer(_, _) => :integer(one_of(edit rng, [1, 7, 8]))
    :number(_, _) => :number(one_of(edit rng, [1.0, 2.5, 7.0]))
    :yes_no => :yes_no(rng.below(2) == 0)
    :choice(_) => :choice(one_of(edit rng, ["Crab", "a", "Baß", "Bass"]))
    :item(_) => :item(one_of(edit rng, things()))
    :items(_) => :items(some_of(edit rng, things()).first_items(4))
  }
}

fn random_parameter(edit rng: random.Rng, at: Int) -> Parameter {
  kind = one_of(edit rng, kinds())
  suggestion: Suggestion? = match rng.below(3) {
    0 => :value(random_value(edit rng, kind))
    1 if at > 0 and is_typed(kind) => :argument("{rng.below(at)}")
    else => none
  }

  Parameter {
    name: "{at}",
    kind,
    from_selection: rng.below(3) == 0,
    is_optional: rng.below(3) == 0,
    suggestion,
  }
}

fn random_command(edit rng: random.Rng, action: Int) -> Command<Int> {
  count = rng.below(4)
  parameters = List.filled_by(count, at => random_parameter(edit rng, at))

  Command {
    action,
    title: one_of(edit rng, ["Grab", "Tab bar", "About", "Back", "b", "B", "ABRIẞ"]),
    parameters,
  }
}

fn random_context(edit rng: random.Rng, commands: [Command<Int>]) -> Context<Int> {
  actions = [0, 1, 2, 3, 4]  // The last isn't registered.

  depth = rng.below(5)
  focus_chain = List.filled_by(depth, at => Panel<Int> {
    id: "{at}",
    title: "Panel {at}",
    offers: some_of(edit rng, actions),
  })

  selection = Selection {
    items: some_of(edit rng, things()),
    text: one_of(edit rng, ["", "a", "7", " 7 "]),
  }

  var suggestions = List<Suggested<Int>>()
  for command in commands {
    for parameter in some_of(edit rng, command.parameters) {
      value = random_value(edit rng, parameter.kind)
      suggestions.push(Suggested { action: command.action, parameter: parameter.name, value })
    }
  }

  Context { focus_chain, selection, items: some_of(edit rng, things()), suggestions }
}

fn random_input(edit rng: random.Rng) -> Input {
  text = one_of(edit rng, ["", "a", "b", "A", "B", "aB", " ", "b a b", "1", "7", "2.5", "s", "ß"])
  match rng.below(115) {
    0 => :escape
    1..=30 => :enter
    31..=50 => :set_text(text)
    51..=55 => :insert(text)
    56..=60 => :highlight(rng.below(5) - 1)
    61..=66 => :skip
    67..=72 => :finish
    73..=75 => :repeat
    else => one_of(edit rng, [Input.backspace, :back, :up, :down, :toggle, :toggle])
  }
}

// How often the sessions got to the cases that random keys might miss.
type Reached {
  long_invocations: Int = 0,  // Those with three arguments.
  reordered_picks: Int = 0,
  suggested_marks: Int = 0,
  hidden_suggestions: Int = 0,
  passing_finishes: Int = 0,  // Those that passed a prompt.
  repeats: Int = 0,           // Those that issued arguments.
}

fn as_issued(it: Invocation<Int>) -> Issued {
  Issued { action: it.action, panel: it.panel, values: it.values }
}

// Each app opens the box twice, so the last invocation may be its own or another app's.
fn compare_sessions(seed: u64, app_count: Size) -> Reached {
  var rng = random.new(seed), reached = Reached {}
  var last: Invocation<Int>? = none
  for _ in 0..app_count {
    var registry = Registry<Int>.new(), commands = List<Command<Int>>()
    while commands.size < 4 {
      command = random_command(edit rng, commands.size)
      registry.add(command) catch _ { continue }
      commands.push(command)
    }

    for _ in 0..2 {
      if rng.below(10) == 0 { last = none }

      context = random_context(edit rng, commands)
      session = Session.open(registry, context, last)
      model = Model { commands, context, last: last.map(as_issued) }
      last = compare_inputs(edit rng, session, model, edit reached) else last
    }
  }

  reached
}

// Gives both the same random inputs, and returns what was issued.
fn compare_inputs(
  edit rng: random.Rng,
  take session: Session<Int>,
  take model: Model,
  edit reached: Reached,
) -> Invocation<Int>? {
  var outcome: Invocation<Int>? = none
  for _ in 0..50 {
    input = random_input(edit rng)
    if input is :enter and model.is_open and model.is_reordered() { reached.reordered_picks += 1 }

    depth = session.depth()
    issued = session.handle(input)
    expect issued.map(as_issued) == model.handle(input)
    expect session.is_open == model.is_open

    page_size = one_of(edit rng, [0, 1, 2, 3, 99, 99])
    expect session.view(page_size) == model.view(page_size)
    if issued?.values.size == 3 { reached.long_invocations += 1 }
    if session.depth() > depth and model.screen.marked.size > 0 { reached.suggested_marks += 1 }
    if model.refusal == :hidden_suggestion { reached.hidden_suggestions += 1 }
    if session.depth() > depth + 1 { reached.passing_finishes += 1 }
    if input is :repeat and issued is some(it) and it.values.size > 0 { reached.repeats += 1 }
    outcome = issued else outcome
  }

  outcome
}

test "a session shows and issues what the model does" {
  set_time_limit(120s)
  reached = compare_sessions(1, 4000)

  // The comparison would show little if random keys seldom got through the prompts, or seldom
  // picked a row that a search had moved.
  expect reached.long_invocations >= 100 and reached.reordered_picks >= 100
  expect reached.suggested_marks >= 100 and reached.passing_finishes >= 100
  expect reached.repeats >= 100 and reached.hidden_suggestions >= 20
}

// This one gets new sessions from `stet test --for`.
test "it agrees with the model from any seed" (seed: u64) { _ = compare_sessions(seed, 10) }
