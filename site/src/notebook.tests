// What's saved: the marks and the solved nights, in each weather, through reloads, other tabs and
// damage.
import test_tabs { BrowserTab, css }
import ./player {
  chalk, description, first_storm, mud, numbered_beats, open_page, paws, penciled_beats,
  press_squares, selected_beat, solve_first_storm, whole_walk,
}

with test_tabs

test "the marks outlast a reload, and another tab follows them" {
  tab = open_page()
  other = open_page()
  press_squares(tab, "C5 D4")
  expect numbered_beats(other) == "1 2 3 12"
  tab.reload()
  expect numbered_beats(tab) == "1 2 3 12" and selected_beat(tab) == "4"
}

test "the game goes on when nothing can be saved" {
  tab = open_page()
  tab.set_storage_full(true)
  press_squares(tab, "C5 D4")
  expect numbered_beats(tab) == "1 2 3 12"
}

test "each weather has its own marks, paw and count, through reloads and other tabs" {
  set_time_limit(120s)
  (calm, stormy, other) = (open_page(), open_page(first_storm), open_page(first_storm))
  calm.press("s")
  expect penciled_beats(calm) == "2" and penciled_beats(stormy) == ""

  solve_first_storm(stormy)
  expect calm.is_enabled("Undo")
  for _ in 0..2 {
    expect other.texts(css(".tally")) == ["1 solved"] and other.count(css(".paw, .finale")) == 2
    expect calm.count(css(".tally, .paw, .finale")) == 0 and penciled_beats(calm) == "2"
    for tab in [calm, other] { tab.reload() }
  }
}

test "a save from before the storms is a calm night, and that page's saves leave the storms be" {
  set_time_limit(120s)
  tab = open_page(first_storm)
  tab.press("s")
  tab.store(
    :local,
    "notebook",
    `{"entries":[{"case":{"level":"cottage","night":1},"is_solved":true,`
      + `"marks":["blank",{"numbered":{"x":2,"y":4}}]}]}`,
  )

  tab.reload()
  expect numbered_beats(tab) == "1 12" and penciled_beats(tab) == "2"
  expect tab.count(css(".tally, .paw")) == 0

  tab.visit("/?house=cottage&night=1")
  expect numbered_beats(tab) == "1 2 12" and tab.count(css(".tally, .paw")) == 2
}

// The text is written out, so this also checks that what people have already saved can be read.
test "saved marks that were edited by hand keep only what belongs on the board" {
  marks = [
    `{"numbered":{"x":3,"y":0}}`,  // In place of a muddy print.
    `{"numbered":{"x":2,"y":4}}`,
    `{"penciled":[{"x":3,"y":3},{"x":0,"y":1},{"x":3,"y":3}]}`,  // D4 twice, and the sofa.
    `{"penciled":[]}`,
    `{"penciled":[{"x":0,"y":4},{"x":7,"y":0}]}`,  // A table, and outside the house.
    `{"numbered":{"x":2,"y":4}}`,                  // On the second footstep.
    `{"numbered":{"x":6,"y":0}}`,                  // On the stove.
    `"blank"`,
  ]

  entry =
    `{"case":{"level":"cottage","night":1},"is_solved":false,"marks":[` + marks.join(",") + "]}"
  tab = open_page()
  tab.store(:local, "notebook", `{"entries":[` + entry + "]}")
  tab.reload()
  expect numbered_beats(tab) == "1 2 12" and paws(tab, mud) == "C2 B5" and paws(tab, chalk) == "C5"
  expect tab.texts(css(".penciled")) == ["3"]
  expect description(tab, "D4") == "D4, Parlor, doorway to E4, maybe 3, shaded"
  expect description(tab, "A2") == "A2, Parlor, sofa"
}

test "saved text that can't be read gives a fresh board" {
  tab = open_page()
  tab.store(:local, "notebook", "[nonsense")
  tab.reload()
  press_squares(tab, "C5")
  expect numbered_beats(tab) == "1 2 12"
}

test "a saved square that's off every plan doesn't cost another night its marks" {
  cottage = `{"case":{"level":"cottage","night":1},"is_solved":false,`
    + `"marks":["blank",{"numbered":{"x":2,"y":4}}]}`
  manor = `{"case":{"level":"manor","night":1},"is_solved":false,`
    + `"marks":["blank",{"numbered":{"x":26,"y":4}}]}`

  tab = open_page("/?house=cottage&night=1")
  tab.store(:local, "notebook", `{"entries":[` + cottage + "," + manor + "]}")
  tab.reload()
  expect numbered_beats(tab) == "1 2 12"
}

// On the first night, footstep 2 is on C5, 3 is penciled on C4 and D4, and 4 is on E4. The nights
// that are saved before and after it are solved.
const first_case = `{"level":"cottage","night":1}`
const c4 = `{"x":2,"y":3}`
const third_squares = "[" + c4 + `,{"x":3,"y":3}]`
const second_mark = `{"numbered":{"x":2,"y":4}}`

const first_marks =
  `["blank",` + second_mark + `,{"penciled":` + third_squares + `},{"numbered":{"x":4,"y":3}}]`

const first_entry = `{"case":` + first_case + `,"is_solved":false,"marks":` + first_marks + "}"

const sample = `{"entries":[{"case":{"level":"cottage","night":2},"is_solved":true,"marks":[]},`
  + first_entry
  + `,{"case":{"level":"cottage","night":3},"is_solved":true,"marks":[]}]}`

test "whatever part of the saved text is damaged, only that part is lost" {
  set_time_limit(120s)
  tab = open_page("/?house=cottage&night=1")

  // Each is a part, what it becomes with junk at the ?, and the numbers and pencil marks left.
  for (part, damaged, numbers, penciled) in [
    (c4, `{"x":?,"y":3}`, "1 2 4 12", "D4"),
    (c4, `{"x":2,"y":?}`, "1 2 4 12", "D4"),
    (c4, "?", "1 2 4 12", "D4"),
    (third_squares, "?", "1 2 4 12", ""),
    (second_mark, `{"numbered":{"x":?,"y":4}}`, "1 4 12", "C4 D4"),
    (second_mark, "?", "1 4 12", "C4 D4"),
    ("false", "?", "1 2 4 12", "C4 D4"),
    (first_marks, "?", "1 12", ""),
    (first_case, `{"level":?,"night":1}`, "1 12", ""),
    (first_case, `{"level":"cottage","night":?}`, "1 12", ""),
    (first_entry, "?", "1 12", ""),
  ] {
    for junk in ["-1", "10000", "1.5", "1e999", "null", `"castle"`, `{}`, "[]"] {
      tab.store(:local, "notebook", sample.replace(part, damaged.replace("?", junk)))
      expect tab.texts(css(".tally")) == ["2 solved"] and numbered_beats(tab) == numbers
      expect ["C4", "D4"].filter(name => description(tab, name).contains("maybe 3")).join(" ")
        == penciled
    }
  }
}

test "the text that lost a part is set aside at the next save" {
  damaged = sample.replace(first_case, `{"level":"castle","night":1}`)
  tab = open_page("/?house=cottage&night=1")
  tab.store(:local, "notebook", damaged)
  tab.press("s")
  expect tab.stored(:local, "notebook.replaced") == damaged
}

fn counts_once(tab: BrowserTab) -> Bool {
  tab.texts(css(".tally")) == ["1 solved"] and tab.is_visible(css(".night .paw"))
}

test "a night stays solved through Start over and a reload, and counts once" {
  set_time_limit(120s)
  tab = open_page()
  press_squares(tab, whole_walk)
  tab.click("Start over")
  tab.reload()
  expect paws(tab, mud) == "C2 B5" and paws(tab, chalk) == ""
  expect tab.is_visible("Hint") and tab.count(css(".finale")) == 0 and counts_once(tab)

  press_squares(tab, whole_walk)
  expect tab.count(css(".finale")) == 1 and counts_once(tab)
}

test "a night stays solved through Undo and another tab's moves, and has its paw on a phone" {
  set_time_limit(120s)
  tab = open_page()
  press_squares(tab, "C5 D4 E4 F3 F2 F1 E1 E2 D2 B2")
  expect tab.count(css(".tally, .paw")) == 0
  press_squares(tab, "C1")
  tab.press("ctrl+z")
  expect tab.count(css(".finale")) == 0 and counts_once(tab)

  other = open_page()
  other.click("Start over")
  tab.resize(390, 664)
  expect numbered_beats(tab) == "1 12" and counts_once(tab) and counts_once(other)

  tab.click("Townhouse")
  expect tab.is_visible("Night 1") and tab.count(css(".paw")) == 0
  tab.click("Cottage 1 solved")
  expect tab.is_visible("Night 2") and tab.count(css(".paw")) == 0
}

test "a night that an older page saved as solved stays so, even in a tab that hasn't heard yet" {
  solved = `{"entries":[{"case":` + first_case + `,"is_solved":true,"marks":[]}]}`
  tab = open_page()
  tab.store(:local, "notebook", solved, is_heard: each(true, false))
  tab.press("s")
  tab.reload()
  expect tab.texts(css(".penciled")) == ["2"] and counts_once(tab)
}
