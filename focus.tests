type Action = close | save | quit | print

const chain: List<Panel<Action>> = [
  Panel { id: "find", title: "Find bar", offers: [:close] },
  Panel { id: "editor", title: "Editor", offers: [:save, :close] },
  Panel { id: "split", title: "Split", offers: [] },
  Panel { id: "window", title: "Window", offers: [:close, :save, :quit] },
]

test "the innermost panel that offers a command handles it" {
  expect find_handlers(chain).get(Action.close) == 0
  expect find_handlers(chain).get(Action.save) == 1
  expect find_handlers(chain).get(Action.quit) == 3
}

test "a command that no panel offers has no handler" {
  expect find_handlers(chain).get(Action.print) is none
  expect find_handlers(chain[..0]).get(Action.close) is none
}
