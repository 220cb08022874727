// What the panel says in place of its summary of the beat. Other files say a message, or report an
// event. Only this one decides which message shows, and `Message.after` says when each one ends.
import ./rules/board { Board }
import ./rules/requests { Request }
import ./rules/square { Square }

pub type Kind =
  // A word about a link that wasn't understood.
  | link
  // A word about what the player just did, such as a refusal or a hint that needs no pencil.
  | remark
  // A hint that's under way, with the pencil marks that are still to be made or rubbed out.
  | under_way(left: Request)

// The plan picks out the squares for as long as the text shows.
pub data Message { kind: Kind, text: Text, squares: List<Square>, is_hidden: Bool = false }

pub type Event =
  | selection(beat: Int)
  // A square or a tool was used to mark the board, which may have left it as it was.
  | marking(before: Board, after: Board)
  | undo_or_redo
  // Hint was pressed while one is under way.
  | hint_again
  // The player did something that neither marks nor selects. That's Pencil, the sound, the help,
  // Replay, or a press on the selected beat or on a solved plan.
  | other_action
  // Another puzzle was opened, or another tab marked this one.
  | outside_change

// What an event leaves of a message. It's none if the message ends.
fn Message.after(self, event: Event) -> Message? {
  match @kind {
    :link => if event is :outside_change { self } else { none }
    :remark => if event is :other_action { self } else { none }
    :under_way(left) => match event {
      :selection(beat) => Message { ..self, is_hidden: @is_hidden or beat != left.beat }
      :marking(before, after) => Message {
        ..self,
        kind: :under_way(try left.left_after(before, after)),
      }
      :hint_again => Message { ..self, is_hidden: false }
      :other_action => self
      :undo_or_redo | :outside_change => none
    }
  }
}

// The newest is last. Only a hint that's under way can come before it.
var messages: List<Message> = []

pub live showing = @messages.last_where(message => not message.is_hidden)

// What's left of the hint that's under way, even while it's hidden or covered.
pub live hint_left: Request? = if @messages.first()?.kind is some(:under_way(left)) {
  left
} else {
  none
}

// A new message covers a hint that's under way, and replaces any other.
pub fn say(kind: Kind, text: Str, squares: [Square] = []) {
  @messages.retain(message => message.kind is :under_way(_))
  @messages.push(Message { kind, text, squares })
}

pub fn report(event: Event) {
  @messages = @messages.filter_map(message => message.after(event))
}
