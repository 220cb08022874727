// The address names the puzzle that's open, so going to another one means changing the address.
import router
import ./message
import ./notebook { Case }
import ./rules/generator { Night }
import ./rules/levels { Level, Weather }
import ./words { misread_link }

pub live case = Case {
  level: named_level() else :cottage,
  night: named_night() else 1,
  weather: named_weather() else :calm,
}

fn named_level() -> Level? { Level.from_name(try router.query("house")) }
fn named_night() -> Night? { Night.of(try (try router.query("night")).to_int()) }
fn named_weather() -> Weather? { Weather.from_name(router.query("weather") else "calm") }

// An address that lacks a house or a night, or has a part that isn't understood, is replaced. If it
// has no part at all, it leads to the puzzle that was played last.
pub fn settle() {
  parts = [
    ("house", named_level() is not none),
    ("night", named_night() is not none),
    ("weather", named_weather() is not none),
  ]

  if parts.all(((_, is_known)) => is_known) { return }
  given = parts.filter(((name, _)) => router.query(name) is not none)
  misread = given.filter(((_, is_known)) => not is_known).map(((name, _)) => Text(name))
  if misread_link(@case, misread) is some(text) { message.say(:link, text) }
  router.replace(link_to(if given.is_empty() { notebook.latest() else @case } else { @case }))
}

fn link_to(case: Case) -> Href {
  match case.weather {
    :calm => "?house={case.level.name}&night={case.night}"
    :storm => "?house={case.level.name}&night={case.night}&weather=storm"
  }
}

pub fn open(other: Case) { router.push(link_to(other)) }

pub fn skip_nights(nights: Int) {
  if @case.later(nights) is some(other) { open(other) }
}
