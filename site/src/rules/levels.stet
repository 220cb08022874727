// The three houses, and how hard a night in each one is.
import json { Json }
import ./house { Area, Doorway, Flooring, Furnishing, Furniture, House, Room }
import ./reasoning { Method }
import ./square { at }

// `calm_gaps` is how many readings a calm night loses, which is about 30, 45 or 60 percent of them.
pub table Level | title: Str  | glasses: Int | beats: Int | calm_gaps: Int {
  cottage       | "Cottage"   | 3            | 12         | 9
  townhouse     | "Townhouse" | 3            | 20         | 25
  manor         | "Manor"     | 4            | 30         | 69
}

pub Level is Json

pub table Weather | adjective: Str {
  calm            | "calm"
  storm           | "stormy"
}

pub Weather is Json

// The most pencil marks that a beat may need.
table patience(level: Level, weather: Weather) -> Int {
  :cottage   | :calm  => 2
  :townhouse | :calm  => 3
  :manor     | :calm  => 5
  :cottage   | :storm => 4
  :townhouse | :storm => 4
  :manor     | :storm => 6
}

// What it takes to deduce a night's walk.
pub fn Level.method(self, weather: Weather) -> Method {
  Method { patience: patience(self, weather), has_ideas: weather == :storm }
}

pub fn Level.house(self) -> House {
  match self {
    :cottage => cottage()
    :townhouse => townhouse()
    :manor => manor()
  }
}

fn cottage() -> House {
  House {
    columns: 7,
    rows: 5,
    entrance: at("B5"),
    rooms: [
      room("Parlor", "A1", "D5", :boards),
      room("Kitchen", "E1", "G2", :tiles),
      room("Bedroom", "E3", "G5", :carpet),
    ],
    doorways: [doorway("D2", "E2"), doorway("D4", "E4"), doorway("F2", "F3")],
    furniture: [
      piece(:sofa, "A2", "A3"), piece(:fern, "D5", "D5"), piece(:stove, "G1", "G1"),
      piece(:bed, "G4", "G5"),
    ],
  }
}

fn townhouse() -> House {
  House {
    columns: 8,
    rows: 6,
    entrance: at("C6"),
    rooms: [
      room("Kitchen", "A1", "C3", :flagstones),
      room("Study", "D1", "H3", :carpet),
      room("Parlor", "A4", "E6", :boards),
      room("Bathroom", "F4", "H6", :tiles),
    ],
    doorways: [
      doorway("C2", "D2"), doorway("B3", "B4"), doorway("E3", "E4"), doorway("G3", "G4"),
      doorway("E5", "F5"),
    ],
    furniture: [
      piece(:stove, "A1", "A1"), piece(:shelves, "G1", "H1"), piece(:sofa, "A5", "A6"),
      piece(:bath, "H5", "H6"),
    ],
  }
}

fn manor() -> House {
  House {
    columns: 10,
    rows: 7,
    entrance: at("E7"),
    rooms: [
      room("Library", "A1", "C4", :carpet),
      room("Ballroom", "D1", "H4", :boards),
      room("Orangery", "I1", "J4", :flagstones),
      room("Kitchen", "A5", "C7", :flagstones),
      room("Hall", "D5", "G7", :tiles),
      room("Bedroom", "H5", "J7", :carpet),
    ],
    doorways: [
      doorway("C3", "D3"), doorway("B4", "B5"), doorway("C6", "D6"), doorway("F4", "F5"),
      doorway("H2", "I2"), doorway("I4", "I5"), doorway("G6", "H6"),
    ],
    furniture: [
      piece(:shelves, "A1", "B1"), piece(:piano, "D1", "E1"), piece(:fern, "J1", "J1"),
      piece(:stove, "A7", "A7"), piece(:fern, "G7", "G7"), piece(:bed, "J6", "J7"),
    ],
  }
}

fn room(name: Str, first: Str, last: Str, flooring: Flooring) -> Room {
  Room { name, area: Area { first: at(first), last: at(last) }, flooring }
}

fn doorway(from: Str, to: Str) -> Doorway { Doorway { from: at(from), to: at(to) } }

fn piece(kind: Furnishing, first: Str, last: Str) -> Furniture {
  Furniture { kind, area: Area { first: at(first), last: at(last) } }
}
