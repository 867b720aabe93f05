// Undo, for its button and its key.
import widgets/shortcuts
import ../game
import ../selection
import ../sight

pub const undo_keys = "mod+z"

pub fn is_undo_key(key: KeyEvent) -> Bool { shortcuts.keys_of(key) == undo_keys }

// A report, an ending or another chain comes back as after a reload: on the map, with no card.
pub fn take_back() {
  seed = game.office.seed
  if not game.take_back() { return }
  if game.office.is_selling and game.office.seed == seed { return }
  selection.return_to_map()
  sight.scroll_to_top()
}
