// Reads back what a job printed and wrote, for the tests that run the command.
import json { Json }
import server/scenarios { CommandResult, read_file }

pub fn made(summary: Str) -> CommandResult { CommandResult { stdout: "{summary}\n" } }

pub fn stopped(exit_code: u8, message: Str) -> CommandResult {
  CommandResult { exit_code, stderr: "bubblesheet: {message}\n" }
}

pub fn text_of(path: Str) -> Text { read_file(path) else panic("the job wrote this file") }

// Returns the ids of a page's circles that are drawn black.
pub fn filled_in(page: Str) -> List<Text> {
  text_of(page)
    .lines()
    .filter(line => line.starts_with("<circle") and line.contains(`fill="black"`))
    .filter_map(line => line.split('"').get(1).map(id => "{id}"))
}

// Returns a page's filled values, in the fields whose names begin this way.
pub fn values_in(page: Str, field: Str) -> Text {
  filled_in(page).filter(id => id.contains("-{field}")).map(id => id.last_bytes(1)).join("")
}

pub fn byline_of(page: Str) -> Text {
  drawing = text_of(page)
  line = drawing.split('>').first_where(part => part.contains(" · Page ")) else panic("it has one")
  line.trim_suffix("</text")
}

// Returns the lines of a page's titles, from the exam's own on.
pub fn titles_in(page: Str) -> List<Text> {
  text_of(page)
    .split_text("<text")
    .filter(part => part.contains(`font-weight="bold"`))
    .filter_map(part => part.cut_text(`text-anchor="start">`).1.map(rest => "{rest.cut('<').0}"))
}

// Returns the ids that a key's or a sample's JSON file says a scanner should read.
pub fn ids_in(reading: Str) -> List<Text> {
  json.parse(text_of(reading)).at("filled").decode<List<Text>>()
}

pub data Place is Json { id: Text, x: Int, y: Int }

pub fn places_in(map: Str) -> List<Place> {
  json.parse(text_of(map)).at("bubbles").decode<List<Place>>()
}

pub fn place_of(id: Str, map: Str) -> (Int, Int) {
  places = places_in(map)
  place = places.first_where(place => place.id == id) else panic("it's in the map")
  (place.x, place.y)
}
