// The page's words for a box, the pencil and a dial. The report has its own, in report.stet.
import ./ink { Print }
import ./sheet { Sheet }
import ./throw { Dial }

pub fn letter(box_index: Int) -> Text { "ABCDEFGHIJKLMNOPQRSTUVWXYZ"[box_index..box_index + 1] }

// Says what the pencil shows, for someone who can't see it.
pub fn about_forecast(sheet: Sheet, prints: [Print]) -> Text {
  first = prints.first() else return "The sheet"
  places = prints.map(print => match sheet.box_at(print.center) {
    some(index) => "box {letter(index)}"
    none => "no box"
  })

  "The sheet. The die will land {first.face} first, and print in: {places.join(", ")}."
}

pub table reading(dial: Dial, setting: Int) -> Text {
  :speed  | _   => "{setting}"
  :tumble | 0   => "none"
  :tumble | ..0 => "{-setting} back"
  :tumble | _   => "{setting} forward"
  :place  | 0   => "middle"
  :aim    | 0   => "straight"
  :twist  | 0   => "none"
  :aim    | ..0 => "{-setting}° left"
  :aim    | _   => "{setting}° right"
  _       | ..0 => "{-setting} left"
  _       | _   => "{setting} right"
}
