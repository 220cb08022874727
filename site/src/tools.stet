// The buttons under the panel, and the keys that do the same.
import icons { Icon }
import widgets/shortcuts { Command }
import ./hinting
import ./marking
import ./selection

pub type Action = previous | next | pencil | pencil_shaded | ink | erase | hint | undo | redo

pub const commands: List<Command<Action>> = [
  Command { id: :previous, label: "Previous beat", keys: "," },
  Command { id: :next, label: "Next beat", keys: "." },
  Command { id: :pencil, label: "Pick up or put down the pencil", keys: "p" },
  Command { id: :pencil_shaded, label: "Pencil in the shaded squares", keys: "s" },
  Command { id: :ink, label: "Ink in the lone pencil marks", keys: "i" },
  Command { id: :erase, label: "Erase this beat's marks", keys: "e" },
  Command { id: :hint, label: "Hint", keys: "h" },
  Command { id: :undo, label: "Undo", keys: "mod+z" },
  Command { id: :redo, label: "Redo", keys: "mod+shift+z" },
]

pub fn run(action: Action, is_repeat: Bool) {
  match action {
    :previous => selection.select(selection.beat - 1)
    :next => selection.select(selection.beat + 1)
    :pencil => marking.toggle_pencil()
    :pencil_shaded => marking.pencil_shaded()
    // A key that's held down is one press, which one Undo has to take back.
    :ink => if not is_repeat { marking.ink() }
    :erase => marking.erase()
    :hint => hinting.show()
    :undo => marking.undo()
    :redo => marking.redo()
  }
}

// The upper row's tooltips go above it, so that they don't hide the lower row.
pub view Tools() {
  <div class="tools">
    <button
      aria-pressed={marking.has_pencil}
      data-tip="Mark squares that might be right"
      data-tip-keys="P"
      data-tip-side="top"
      on.click={marking.toggle_pencil()}
    >
      <Icon name={icons.pencil}/>"Pencil"
    </button>
    <button
      disabled={not marking.can_pencil_shaded}
      data-tip="Pencil in the shaded squares that you haven't ruled out, and look a beat further"
      data-tip-keys="S"
      data-tip-side="top"
      on.click={marking.pencil_shaded()}
    >
      <Icon name={icons.highlighter}/>"Pencil shaded"
    </button>
    <button
      disabled={not marking.can_ink}
      data-tip="Number every beat that's down to one pencil mark"
      data-tip-keys="I"
      data-tip-side="top"
      on.click={marking.ink()}
    >
      <Icon name={icons.pen_tool}/>"Ink"
    </button>
  </div>
  <div class="tools">
    <IconButton
      label="Undo"
      icon={icons.undo_2}
      disabled={not marking.can_undo}
      on.click={marking.undo()}
    />
    <IconButton
      label="Redo"
      icon={icons.redo_2}
      disabled={not marking.can_redo}
      on.click={marking.redo()}
    />
    <IconButton
      label="Erase this beat"
      icon={icons.eraser}
      disabled={not marking.can_erase}
      on.click={marking.erase()}
    />
    <IconButton
      label="Start over"
      icon={icons.trash_2}
      disabled={marking.is_untouched}
      on.click={marking.start_over()}
    />
    <button data-tip="Show where to look next" data-tip-keys="H" on.click={hinting.show()}>
      <Icon name={icons.lightbulb}/>"Hint"
    </button>
  </div>
}

pub view IconButton(label: Str, icon: icons.Drawing, ...button) {
  <button class="ghost icon" aria-label={label} data-tip={label} ...><Icon name={icon}/></button>
}
