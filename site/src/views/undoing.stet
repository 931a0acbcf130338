// Undo and Redo, which look the same and have the same keys in the sketch, a commission and a
// puzzle.
import icons { Icon }
import widgets/shortcuts { Command }

// A screen gives the ids that it knows them by.
pub fn undo_commands<T>(take undo: T, take redo: T) -> List<Command<T>> {
  [
    Command { id: undo, label: "Undo", keys: "mod+z" },
    Command { id: redo, label: "Redo", keys: "mod+shift+z" },
  ]
}

pub view UndoButtons(can_undo: Bool, can_redo: Bool, on.undo, on.redo) {
  <button
    class="ghost icon"
    aria-label="Undo"
    data-tip="Undo"
    disabled={not can_undo}
    on.click={on.undo()}
  >
    <Icon name={icons.undo_2}/>
  </button>
  <button
    class="ghost icon"
    aria-label="Redo"
    data-tip="Redo"
    disabled={not can_redo}
    on.click={on.redo()}
  >
    <Icon name={icons.redo_2}/>
  </button>
}
