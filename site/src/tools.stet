// The buttons under the panel, and the keys that do the same.
import icons { Icon }
import widgets/shortcuts { Command }
import ./game

pub type Action = previous | next | pencil | pencil_shaded | ink | erase | hint | undo | redo

pub const commands: List<Command<Action>> = [
  Command { id: :previous, label: "Previous beat", keys: "," },
  Command { id: :next, label: "Next beat", keys: "." },
  Command { id: :pencil, label: "Pick up or put down the pencil", keys: "p" },
  Command { id: :pencil_shaded, label: "Pencil in the shaded squares", keys: "s" },
  Command { id: :ink, label: "Ink in the lone pencil marks", keys: "i" },
  Command { id: :erase, label: "Erase this beat's marks", keys: "e" },
  Command { id: :hint, label: "Hint", keys: "h" },
  Command { id: :undo, label: "Undo", keys: "mod+z" },
  Command { id: :redo, label: "Redo", keys: "mod+shift+z" },
]

pub fn run(action: Action, is_repeat: Bool) {
  match action {
    :previous => game.select(game.beat - 1)
    :next => game.select(game.beat + 1)
    :pencil => game.toggle_pencil()
    :pencil_shaded => game.pencil_shaded()
    // A key that's held down is one press, which one Undo has to take back.
    :ink => if not is_repeat { game.ink() }
    :erase => game.erase()
    :hint => game.show_hint()
    :undo => game.undo()
    :redo => game.redo()
  }
}

// The upper row's tooltips go above it, so that they don't hide the lower row.
pub view Tools() {
  <div class="tools">
    <button
      aria-pressed={game.has_pencil}
      data-tip="Mark squares that might be right"
      data-tip-keys="P"
      data-tip-side="top"
      on.click={game.toggle_pencil()}
    >
      <Icon name={icons.pencil}/>"Pencil"
    </button>
    <button
      disabled={not game.can_pencil_shaded}
      data-tip="Pencil in the shaded squares that you haven't ruled out, and look a beat further"
      data-tip-keys="S"
      data-tip-side="top"
      on.click={game.pencil_shaded()}
    >
      <Icon name={icons.highlighter}/>"Pencil shaded"
    </button>
    <button
      disabled={not game.can_ink}
      data-tip="Number every beat that's down to one pencil mark"
      data-tip-keys="I"
      data-tip-side="top"
      on.click={game.ink()}
    >
      <Icon name={icons.pen_tool}/>"Ink"
    </button>
  </div>
  <div class="tools">
    <IconButton
      label="Undo"
      icon={icons.undo_2}
      disabled={not game.can_undo}
      on.click={game.undo()}
    />
    <IconButton
      label="Redo"
      icon={icons.redo_2}
      disabled={not game.can_redo}
      on.click={game.redo()}
    />
    <IconButton
      label="Erase this beat"
      icon={icons.eraser}
      disabled={not game.can_erase}
      on.click={game.erase()}
    />
    <IconButton
      label="Start over"
      icon={icons.trash_2}
      disabled={game.is_untouched}
      on.click={game.start_over()}
    />
    <button data-tip="Show where to look next" data-tip-keys="H" on.click={game.show_hint()}>
      <Icon name={icons.lightbulb}/>"Hint"
    </button>
  </div>
}

pub view IconButton(label: Str, icon: icons.Drawing, ...button) {
  <button class="ghost icon" aria-label={label} data-tip={label} ...><Icon name={icon}/></button>
}
