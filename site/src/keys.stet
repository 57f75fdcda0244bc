// The keyboard's shortcuts. They're all letters, which leaves the arrows to the sliders and Space
// to the buttons.
import widgets/shortcuts { Command }
import ./die { Turn }
import ./game
import ./hand
import ./hinting
import ./replay
import ./undo

pub type Move = turn(Turn) | throw | skip | take_back | undo | hint | next_sheet | cancel_drag

// As a constant, this would stop the proof of app.stet's claim, which can't check its keys.
pub fn commands() -> List<Command<Move>> {
  [
    Command { id: :turn(:forward), label: "Tip forward", keys: "w" },
    Command { id: :turn(:back), label: "Tip back", keys: "s" },
    Command { id: :turn(:left), label: "Tip left", keys: "a" },
    Command { id: :turn(:right), label: "Tip right", keys: "d" },
    Command { id: :turn(:counterclockwise), label: "Turn counterclockwise", keys: "q" },
    Command { id: :turn(:clockwise), label: "Turn clockwise", keys: "e" },
    Command { id: :throw, label: "Throw", keys: "t" },
    Command { id: :skip, label: "Skip to the end of a throw", keys: "f" },
    Command { id: :take_back, label: "Take back", keys: "z" },
    Command { id: :undo, label: "Undo Start over", keys: "u" },
    Command { id: :hint, label: "Hint", keys: "h" },
    Command { id: :next_sheet, label: "Next sheet, once solved", keys: "n" },
    Command { id: :cancel_drag, label: "Cancel a drag", keys: "escape" },
  ]
}

pub fn command_for(move: Move) -> Command<Move> {
  commands().first_where(command => command.id == move) else panic("every move has a key")
}

var listener = shortcuts.Listener()

// A key that's held down acts once, or it could take back every throw on the sheet.
pub fn press(event: KeyEvent) {
  if event.repeat { return }
  move = @listener.press(event, commands()) else return
  match move {
    :turn(quarter) => hand.turn(quarter)
    :throw => game.release()
    :skip => replay.stop()
    :take_back => game.take_back()
    :undo => undo.bring_back()
    :hint => hinting.ask()
    :next_sheet => if game.is_solved { game.open_next() }
    :cancel_drag => hand.cancel_drag()
  }
}
