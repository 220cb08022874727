// The puzzle that's open.
import router
import ./rules/board { Board }
import ./rules/generator { Night, generate }
import ./rules/levels { Level }

pub live level = Level.from_name(router.query("house") else "") else :cottage
pub live night: Night = Night.of((router.query("night") else "").to_int() else 1) else 1

// The puzzle's walk is dropped here, so nothing on the page can depend on it.
pub live clues = generate(@level, @night).clues
pub live board = Board(@clues)
