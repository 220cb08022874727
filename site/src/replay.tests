import test_tabs { BrowserTab, css, wait }
import ./player {
  chalk, color_on, description, gold_squares, numbered_beats, open_page, paws, pick_beat,
  press_squares, selected_beat, strip, whole_walk,
}

with test_tabs

test "the last number starts a replay, in which the footsteps and the missing readings appear" {
  set_time_limit(120s)
  tab = open_page()
  press_squares(tab, whole_walk)
  expect tab.is_visible("Stop") and not tab.is_visible("Hint")

  // The fifth footstep lands 3.25 seconds after the start.
  wait(2100ms)
  expect selected_beat(tab) == "5"
  expect strip(tab, 0) == "?----??+++-?"
  expect paws(tab, chalk).contains("D4 E4 C5") and not paws(tab, chalk).contains("F1")

  wait(7s)
  expect tab.is_visible("Replay") and selected_beat(tab) == "12"
  expect [strip(tab, 0), strip(tab, 2)] == ["?------+++-+", "?+++=--++--+"]
}

test "selecting a beat, Stop or Undo ends the replay" {
  set_time_limit(120s)
  tab = open_page()
  press_squares(tab, whole_walk)
  match each(0, 1, 2) {
    0 => pick_beat(tab, 7)
    1 => tab.click("Stop")
    else => tab.press("ctrl+z")
  }

  stopped_at = selected_beat(tab)
  wait(2s)
  expect selected_beat(tab) == stopped_at and not tab.is_visible("Stop")
}

test "a solved walk can't be spoiled by a stray press, but can be started over" {
  set_time_limit(120s)
  tab = open_page()
  press_squares(tab, "{whole_walk} D4 D4 B3")
  for key in ["e", "s", "h"] { tab.press(key) }
  expect tab.count(css(".numbered")) == 12 and selected_beat(tab) == "3"
  tab.click("Start over")
  expect numbered_beats(tab) == "1 12" and strip(tab, 0) == "?--????+++-?"
}

test "a solved plan has no shading, on the canvas or for a screen reader" {
  set_time_limit(120s)
  tab = open_page()
  press_squares(tab, whole_walk)
  pick_beat(tab, 3)
  expect description(tab, "D4") == "D4, Parlor, doorway to E4, footstep 3"
  expect gold_squares(tab) == ""
}

test "for someone who asks for less motion, the replay waits to be started" {
  set_time_limit(120s)
  tab = open_page()
  tab.set_reduced_motion(true)
  press_squares(tab, whole_walk)
  expect selected_beat(tab) == "12"
  tab.click("Replay")
  expect selected_beat(tab) == "1"
}

test "ripples cross the floor during the replay, and go when it stops" {
  set_time_limit(120s)
  tab = open_page()
  press_squares(tab, whole_walk)
  during = List.filled_by(6, _ => {
    wait(100ms)
    bluest_on(tab, "B3")
  })

  tab.click("Stop")
  expect during.any(blue => blue > 85) and bluest_on(tab, "B3") < 60
}

fn bluest_on(tab: BrowserTab, name: Str) -> Int {
  List.filled_by(10, step => color_on(tab, name, 0.0, F64(step) * 0.08 - 0.36).b).max() else 0
}
