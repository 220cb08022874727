import test_tabs { css }
import ./player { numbered_beats, open_page }

with test_tabs

test "a saved square that's off every plan doesn't cost another night its marks" {
  cottage = `{"case":{"level":"cottage","night":1},"is_solved":false,`
    + `"marks":["blank",{"numbered":{"x":2,"y":4}}]}`
  manor = `{"case":{"level":"manor","night":1},"is_solved":false,`
    + `"marks":["blank",{"numbered":{"x":26,"y":4}}]}`

  tab = open_page("/?house=cottage&night=1")
  tab.store(:local, "notebook", `{"entries":[` + cottage + "," + manor + "]}")
  tab.reload()
  expect numbered_beats(tab) == "1 2 12"
}
