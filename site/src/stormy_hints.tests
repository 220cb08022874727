// The ideas on the page: the hints that name them, and the tools that leave them to the player.
import test_tabs { BrowserTab, css }
import ./notebook { Case }
import ./player {
  description, gold_squares, open_page, open_with, ordered_squares, pencil_squares, pick_beat,
  picked_out, press_squares, selected_beat, status,
}
import ./rules/board { Board }
import ./rules/generator { Night, generate }
import ./rules/levels { Level }
import ./rules/samples { with_shading_alone }
import ./rules/square { Square }

with test_tabs

fn open_stuck(night: Night) -> BrowserTab {
  open_with(
    Case { level: :cottage, night, weather: :storm },
    with_shading_alone(generate(:cottage, night, :storm).clues),
  )
}

const first_pair = "A pair: footsteps 5 and 6 take up C1 and D2 between them. Rub out footstep 7's pencil mark on C1."

const first_turn = "No turning back: footstep 7 on D1 would put both 6 and 8 on D2. Rub out footstep 7's pencil mark on D1."

test "a hint names an idea, selects its beat and picks out its squares, and only the player marks" {
  set_time_limit(120s)
  (night, said, rests_on, lost) =
    each((1, first_pair, "C1 D2", "C1"), (3, first_turn, "D1 D2", "D1"))
  tab = open_stuck(night)
  pick_beat(tab, 7)
  tab.press("s")
  expect gold_squares(tab).contains(lost) and picked_out(tab) == ""

  pick_beat(tab, 2)
  tab.press("h")
  expect status(tab) == said and selected_beat(tab) == "7" and picked_out(tab) == rests_on

  // Picking up the pencil doesn't end the hint.
  tab.click("Pencil")
  expect description(tab, lost).contains("maybe 7") and picked_out(tab) == rests_on
  press_squares(tab, lost)
  expect not description(tab, lost).contains("maybe 7") and picked_out(tab) == ""
}

test "the squares are picked out only while the hint shows" {
  set_time_limit(120s)
  tab = open_stuck(1)
  tab.press("h")
  expect picked_out(tab) == "C1 D2"
  match each("beat", "furniture", "other tab", "night") {
    "beat" => pick_beat(tab, 3)
    "furniture" => press_squares(tab, "A2")
    "other tab" => open_page(tab.address()).click("Start over")
    else => tab.click("Night after")
  }

  expect status(tab) != first_pair and picked_out(tab) == ""
}

fn most_pencil_marks(tab: BrowserTab) -> Int {
  tab.texts(css("[role=tab] > .sr-only"))
      .map(said => said.words()
        .list()
        .count(word => { Square.named(word.replace(",", "")) is not none }))
      .max()
    else 0
}

test "doing just what the hints say solves a stormy night, within the limit on pencil marks" {
  set_time_limit(240s)
  (level, limit) = each((Level.cottage, 4), (Level.manor, 6))
  tab = open_with(
    Case { level, night: 1, weather: :storm },
    Board(generate(level, 1, :storm).clues),
  )
  var ideas = 0
  while tab.count(css(".finale")) == 0 {
    tab.press("h")
    said = status(tab)
    if said.contains("can only be on") {
      press_squares(tab, ordered_squares(said))
    } else if said.starts_with("Footstep") {
      tab.press("s")
      expect most_pencil_marks(tab) <= limit
    } else {
      expect said.starts_with("A pair: ") or said.starts_with("No turning back: ")
      ideas += 1
      pencil_squares(tab, ordered_squares(said))
    }
  }

  expect ideas > 0
}
