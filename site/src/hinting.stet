// The Hint tool. It says where to look, and leaves the marking to the player.
import ./address
import ./game
import ./message
import ./rules/hints { hint }
import ./rules/requests { request }
import ./selection { select }
import ./words { advice }

pub fn show() {
  if message.hint_left is some(left) {
    select(left.beat)
    message.report(:hint_again)
    return
  }

  found = hint(game.board, address.case.level.method(address.case.weather)) else return
  select(found.beat())
  asked = request(game.board, found)
  message.say(
    if asked.squares.is_empty() { :remark } else { :under_way(asked) },
    advice(game.board, found),
    squares: if found is :idea(_, idea) { idea.squares() } else { [] },
  )
}
