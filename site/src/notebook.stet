// What the browser keeps between visits.
import json { Json, RawJson }
import storage
import ./rules/board { Board, Mark }
import ./rules/generator { Night }
import ./rules/levels { Level, Weather }
import ./rules/square { Square }

// One night in one house, which is enough to make its puzzle again. Those that were saved before
// there were storms are calm.
pub data Case { level: Level, night: Night, weather: Weather = :calm }
pub Case is Json

pub fn Case.later(self, nights: Int) -> Case? {
  Case { ..self, night: try Night.of(@night + nights) }
}

// `is_solved` says that the night has been solved at some time, whatever its marks are now.
data Entry { case: Case, marks: List<Mark>, is_solved: Bool }
Entry is Json

// The entry that was changed most recently is last.
data Notebook { entries: List<Entry> = [] }
Notebook is Json

spec fn counts(book: Notebook, case: Case) -> Bool {
  any entry in book.entries { entry.case == case and entry.is_solved }
}

fn Notebook.record(edit self, case: Case, marks: [Mark], is_solved_now: Bool) {
  // Solving a night makes it count. Nothing else does, and no night ever stops counting.
  claim every other: Case {
    counts(self, other) == (counts(old self, other) or (other == case and is_solved_now))
  }

  // The marks are kept, and no other night loses its own.
  claim @entries.last() is some(entry) and entry.case == case and entry.marks == marks
  claim every entry in old @entries { entry.case == case or @entries.has(entry) }

  is_solved = is_solved_now or @entries.any(entry => entry.case == case and entry.is_solved)
  @entries.retain(entry => entry.case != case)
  @entries.push(Entry { case, marks, is_solved })
}

fn Notebook.solved_nights(self, level: Level, weather: Weather) -> Set<Night> {
  claim every night: Night {
    result.has(night) == counts(self, Case { level, night, weather })
  }

  var nights = Set<Night>()
  for entry in @entries {
    if entry.is_solved and entry.case.level == level and entry.case.weather == weather {
      nights.add(entry.case.night)
    }
  }

  nights
}

fn read_notebook(text: Str) -> Notebook? { json.try_decode<Notebook>(text) else salvage(text) }

// The text may have been edited, or written by another version. Each part is read by itself, so
// that one bad square doesn't cost every night its marks.
fn salvage(text: Str) -> Notebook? {
  entries = try member<List<RawJson>>(text, "entries")
  Notebook { entries: entries.filter_map(entry => salvage_entry(entry.text())) }
}

fn salvage_entry(text: Str) -> Entry? {
  marks = member<List<RawJson>>(text, "marks") else []
  Entry {
    case: try member<Case>(text, "case"),
    marks: marks.map(mark => salvage_mark(mark.text())),
    is_solved: member<Bool>(text, "is_solved") else false,
  }
}

fn salvage_mark(text: Str) -> Mark {
  if member<List<RawJson>>(text, "penciled") is some(squares) {
    return :penciled(squares.filter_map(square => json.try_decode<Square>(square.text())))
  }

  json.try_decode<Mark>(text) else :blank
}

// `json.parse` would do this too, but it adds a quarter to the page's download.
fn member<T: Json + Owned>(object: Str, name: Str) -> T? {
  members = try json.try_decode<Map<Text, RawJson>>(object)
  json.try_decode<T>((try members.get(name)).text())
}

// A tab that still runs a page from before the storms would take stormy entries for calm ones, and
// save them so. That's why they have a notebook of their own.
live calm_notebook = storage.slot("notebook", Notebook {}, from_text: read_notebook)
live stormy_notebook = storage.slot("stormy_notebook", Notebook {}, from_text: read_notebook)
live last_weather = storage.slot("last_weather", Weather.calm)

// Returning the notebook instead would copy it.
fn look_in<T: Owned>(weather: Weather, look: fn(Notebook) -> T) -> T {
  match weather {
    :calm => look(@calm_notebook.value)
    :storm => look(@stormy_notebook.value)
  }
}

pub fn read_again(weather: Weather) {
  match weather {
    :calm => @calm_notebook.read_again()
    :storm => @stormy_notebook.read_again()
  }
}

pub fn marks_for(case: Case) -> List<Mark> {
  look_in<List<Mark>>(
    case.weather,
    book => book.entries.first_where(entry => entry.case == case)?.marks else [],
  )
}

pub fn latest() -> Case? {
  look_in(@last_weather.value, book => book.entries.last()?.case)
}

pub fn solved_nights(level: Level, weather: Weather) -> Set<Night> {
  look_in(weather, book => book.solved_nights(level, weather))
}

pub fn first_unsolved(level: Level, weather: Weather) -> Case {
  solved = solved_nights(level, weather)
  var case = Case { level, night: 1, weather }
  while solved.has(case.night) and case.later(1) is some(next) { case = next }
  case
}

pub fn save(case: Case, board: Board) {
  (marks, is_solved) = (board.marks, board.is_solved())
  match case.weather {
    :calm => @calm_notebook.change(it => it.record(case, marks, is_solved))
    :storm => @stormy_notebook.change(it => it.record(case, marks, is_solved))
  }

  @last_weather.set(case.weather)
}
