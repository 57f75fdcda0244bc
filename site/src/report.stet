// The report under the sheet: all that it can say, and which of those it says now.
import ./attempt { Attempt }
import ./game
import ./hint { Hint }
import ./hinting
import ./ink { Print }
import ./replay
import ./restart { Choice }
import ./sheet { Box }
import ./steps { Readiness }
import ./undo
import ./words

// Something that has just happened, which can't be worked out from the sheet.
pub type Notice = taken_back(List<Print>) | no_hint | out_of_date

var notice: Notice? = none

pub fn show(news: Notice) { @notice = news }

pub fn clear_notice() { @notice = none }

pub view Report() {
  <p class="report" role="status">
    if replay.is_rolling {
      "Rolling…"
    } else if undo.restart_choice is some(choice) {
      <span>"{about_restart(choice)} Undo (U) brings back your throws and your set-up."</span>
    } else if hinting.is_thinking {
      "Thinking…"
    } else if hinting.shown is some(hint) {
      <b>{about_hint(hint, game.attempt.trails.size, game.puzzle.par())}</b>
      if hinting.readiness is some(readiness) and about_set_up(readiness) is some(said) {
        " {said}"
      }
    } else {
      {@notice.map(about_notice) else about_last_throw(game.attempt) else game.puzzle.advice}
      if game.is_spoiled { <strong>" Take it back, and try again."</strong> }
    }
  </p>
}

table about_restart(choice: Choice) -> Str {
  :first_throw => "Started over, and set up your first throw."
  :as_it_was   => "Started over."
  :usual       => "Started over with the usual set-up, since a hint’s would cost the third star."
}

// Says what the next throw should add, and how many it takes on top of those that have been made.
fn about_hint(hint: Hint, made: Int, par: Int) -> Text {
  var parts = List<Text>()
  for index, pips in hint.pips {
    if pips > 0 { parts.push("{pips} to {words.letter(index)}") }
  }

  last = parts.pop() else panic("a hint always adds some pips")
  additions = if parts.is_empty() { last } else { "{parts.join(", ")} and {last}" }
  count = hint.count.with_noun("throw", "throws")
  standing = if made + hint.count <= par { "within" } else { "over" }
  "Add {additions}. It takes {count} from here, which is {standing} par."
}

table about_set_up(readiness: Readiness) -> Str? {
  :not_set_up => none
  :dials_set  => "The dials are set. Work out how to hold the die, or ask again."
  :ready      => "The die is turned, and ready to throw."
  :dial_moved => "You’ve changed the throw. Hint will set it up again."
  :die_turned => "You’ve moved the die. Hint will set it up again."
}

fn about_notice(news: Notice) -> Text {
  match news {
    :taken_back(prints) => "Taken back. It had printed {faces(prints)}."
    :no_hint =>
      "There’s no hint from here, though there may be a way. Take back a throw, and ask again."
    :out_of_date => "Another tab had changed this sheet, so that move wasn’t made."
  }
}

// Says what the last throw printed, and how the boxes that it reached now stand.
fn about_last_throw(attempt: Attempt) -> Text? {
  trail = try attempt.trails.last()
  var sentences: List<Text> = ["Printed {faces(trail.prints)}."]
  for index, box in attempt.sheet.boxes {
    if box.total(trail.prints) > 0 { sentences.push(about_box(index, box, attempt.prints())) }
  }

  if sentences.size == 1 { sentences.push("Nothing landed in a box.") }
  sentences.join(" ")
}

fn about_box(index: Int, box: Box, prints: [Print]) -> Text {
  gap = box.target - box.total(prints)
  ending = match box.standing(prints) {
    :short => "and needs {gap} more"
    :exact => "just right"
    :over if box.target == 0 => "but had to stay clean"
    :over => "which is {-gap} too many"
  }

  "Box {words.letter(index)} has {sum(box, prints)}, {ending}."
}

// Writes out a box's sum, as in "5 + 1 = 6".
fn sum(box: Box, prints: [Print]) -> Text {
  terms = box.faces(prints)
  if terms.size <= 1 { return "{box.total(prints)}" }
  terms.map(face => "{face}").join(" + ") + " = {box.total(prints)}"
}

fn faces(prints: [Print]) -> Text { prints.map(print => "{print.face}").join(", ") }
