// The buttons that throw the die and undo it.
import icons { Icon }
import ./game
import ./hinting
import ./undo

pub const main_button = "main-button"
const start_over_button = "start-over-button"

// A button that's disabled loses the focus. So these are only marked as disabled, and each move
// refuses for itself.
pub view Actions() {
  <section class="actions" aria-label="Play">
    <Seat id={main_button}>
      if game.is_solved {
        <button id={main_button} class="main primary" on.click={game.open_next()}>
          "Next sheet"
        </button>
      } else {
        <button
          id={main_button}
          class="main"
          class.primary={not game.is_spoiled}
          aria-disabled={not game.can_throw}
          on.click={game.release()}
        >
          "Throw"
        </button>
      }
    </Seat>
    <div class="others">
      <button
        class.primary={game.is_spoiled}
        aria-disabled={game.attempt.trails.is_empty()}
        on.click={game.take_back()}
      >
        <Icon name={icons.undo_2}/>"Take back"
      </button>
      <Seat id={start_over_button}>
        if undo.is_offered {
          <button id={start_over_button} on.click={undo.bring_back()}>
            <Icon name={icons.archive_restore}/>"Undo"
          </button>
        } else {
          <button
            id={start_over_button}
            aria-disabled={not game.can_start_over}
            on.click={game.start_over()}
          >
            <Icon name={icons.eraser}/>"Start over"
          </button>
        }
      </Seat>
      <button aria-disabled={not game.can_throw} on.click={hinting.ask()}>
        <Icon name={icons.lightbulb}/>"Hint"
      </button>
    </div>
  </section>
}

// A place for buttons that replace each other, and share an id. It gets the focus from the one that
// goes, and passes it on. One button with two labels would take both halves of a double click.
view Seat(id: Str, children: view()) {
  <div class="seat" tabindex="-1" on.focus={Window.focus(id)}>children()</div>
}
