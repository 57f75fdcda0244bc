// What the page says about boxes and throws.
import ./attempt { Attempt }
import ./hint { Hint }
import ./ink { Print }
import ./restart { Choice }
import ./sheet { Box, Sheet }
import ./steps { Readiness }
import ./throw { Dial }

pub fn letter(box_index: Int) -> Text { "ABCDEFGHIJKLMNOPQRSTUVWXYZ"[box_index..box_index + 1] }

// Writes out a box's sum, as in "5 + 1 = 6".
fn sum(box: Box, prints: [Print]) -> Text {
  terms = box.faces(prints)
  if terms.size <= 1 { return "{box.total(prints)}" }
  terms.map(face => "{face}").join(" + ") + " = {box.total(prints)}"
}

fn about_box(index: Int, box: Box, prints: [Print]) -> Text {
  gap = box.target - box.total(prints)
  ending = match box.standing(prints) {
    :short => "and needs {gap} more"
    :exact => "just right"
    :over if box.target == 0 => "but had to stay clean"
    :over => "which is {-gap} too many"
  }

  "Box {letter(index)} has {sum(box, prints)}, {ending}."
}

pub fn faces(prints: [Print]) -> Text { prints.map(print => "{print.face}").join(", ") }

// Says what the last throw printed, and how the boxes that it reached now stand.
pub fn about_last_throw(attempt: Attempt) -> Text? {
  trail = try attempt.trails.last()
  var sentences: List<Text> = ["Printed {faces(trail.prints)}."]
  for index, box in attempt.sheet.boxes {
    if box.total(trail.prints) > 0 { sentences.push(about_box(index, box, attempt.prints())) }
  }

  if sentences.size == 1 { sentences.push("Nothing landed in a box.") }
  sentences.join(" ")
}

// Says what the next throw should add, and how many it takes on top of those that have been made.
pub fn about_hint(hint: Hint, made: Int, par: Int) -> Text {
  var parts = List<Text>()
  for index, pips in hint.pips {
    if pips > 0 { parts.push("{pips} to {letter(index)}") }
  }

  last = parts.pop() else panic("a hint always adds some pips")
  additions = if parts.is_empty() { last } else { "{parts.join(", ")} and {last}" }
  count = hint.count.with_noun("throw", "throws")
  standing = if made + hint.count <= par { "within" } else { "over" }
  "Add {additions}. It takes {count} from here, which is {standing} par."
}

pub table about_set_up(readiness: Readiness) -> Str? {
  :not_set_up => none
  :dials_set  => "The dials are set. Work out how to hold the die, or ask again."
  :ready      => "The die is turned, and ready to throw."
  :dial_moved => "You’ve changed the throw. Hint will set it up again."
  :die_turned => "You’ve moved the die. Hint will set it up again."
}

pub table about_restart(choice: Choice) -> Str {
  :first_throw => "Started over, and set up your first throw."
  :as_it_was   => "Started over."
  :usual       => "Started over with the usual set-up, since a hint’s would cost the third star."
}

// Says what the pencil shows, for someone who can't see it.
pub fn about_forecast(sheet: Sheet, prints: [Print]) -> Text {
  first = prints.first() else return "The sheet"
  places = prints.map(print => match sheet.box_at(print.center) {
    some(index) => "box {letter(index)}"
    none => "no box"
  })

  "The sheet. The die will land {first.face} first, and print in: {places.join(", ")}."
}

pub table reading(dial: Dial, setting: Int) -> Text {
  :speed  | _   => "{setting}"
  :tumble | 0   => "none"
  :tumble | ..0 => "{-setting} back"
  :tumble | _   => "{setting} forward"
  :place  | 0   => "middle"
  :aim    | 0   => "straight"
  :twist  | 0   => "none"
  :aim    | ..0 => "{-setting}° left"
  :aim    | _   => "{setting}° right"
  _       | ..0 => "{-setting} left"
  _       | _   => "{setting} right"
}
