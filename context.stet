// How things stood in the app when the box opened.

import ./arguments { Item }
import ./focus { Panel }
import ./selection { Selection }
import ./suggestions { Suggested }

pub data Context<Action: Owned + Key + Copy> {
  focus_chain: List<Panel<Action>>,  // The focused panel first, and then each of its ancestors.
  selection: Selection = Selection {},
  items: List<Item> = [],  // What an item prompt lists, after those that are selected.
  suggestions: List<Suggested<Action>> = [],
}
