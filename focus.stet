// Finds who would handle a command. A focus chain lists the panel that has the focus first, then
// its parent, and so on out to the app itself.

pub data Panel<Action: Owned + Key + Copy> {
  id: Text,
  title: Text,           // Shown beside each command that this panel would handle.
  offers: List<Action>,  // What it's willing to handle at the moment.
}

// Whether the panel at this depth is the focused one or an ancestor, is willing, and is the
// nearest.
pub spec fn is_nearest_willing<Action: Owned + Key + Copy>(
  chain: [Panel<Action>],
  action: Action,
  depth: Int,
) -> Bool {
  0 <= depth < chain.size
    and chain[depth].offers.has(action)
    and every nearer in 0..depth { not chain[nearer].offers.has(action) }
}

pub spec fn goes_to<Action: Owned + Key + Copy>(
  chain: [Panel<Action>],
  action: Action,
  panel_id: Str,
) -> Bool {
  any depth, panel in chain {
    panel.id == panel_id and is_nearest_willing(chain, action, depth)
  }
}

// Returns, for each action that's offered, the position in the chain of the panel that would handle
// it.
internal fn find_handlers<Action: Owned + Key + Copy>(chain: [Panel<Action>]) -> Map<Action, Size> {
  claim every action, depth in result { is_nearest_willing(chain, action, depth) }
  claim every panel in chain {
    every action in panel.offers { result.has(action) }
  }

  var handlers = Map<Action, Size>()
  for depth, panel in chain {
    invariant every nearer in 0..depth {
      every action in chain[nearer].offers { handlers.has(action) }
    }

    for at, action in panel.offers {
      invariant every before in 0..at { handlers.has(panel.offers[before]) }

      if not handlers.has(action) { handlers[action] = depth }
    }
  }

  handlers
}
