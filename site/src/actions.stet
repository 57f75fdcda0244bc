// The buttons that throw the die and undo it, and the report on how it went.
import icons { Icon }
import ./game
import ./replay
import ./words

pub view Actions() {
  live is_clean = game.attempt.trails.is_empty()

  <section class="actions" aria-label="Play">
    if game.is_solved {
      <button class="main primary" on.click={game.open_next()}>"Next sheet"</button>
    } else {
      <button
        class="main"
        class.primary={not game.is_spoiled}
        disabled={not game.can_throw}
        on.click={game.release()}
      >
        "Throw"
      </button>
    }
    <div class="others">
      <button class.primary={game.is_spoiled} disabled={@is_clean} on.click={game.take_back()}>
        <Icon name={icons.undo_2}/>"Take back"
      </button>
      <button disabled={@is_clean and game.attempt.is_unaided} on.click={game.start_over()}>
        <Icon name={icons.eraser}/>"Start over"
      </button>
      <button disabled={not game.can_throw} on.click={game.give_hint()}>
        <Icon name={icons.lightbulb}/>"Hint"
      </button>
    </div>
  </section>
}

pub view Report() {
  <p class="report" role="status">
    if replay.is_rolling {
      "Rolling…"
    } else {
      {game.notice else words.about_last_throw(game.attempt) else game.puzzle.advice}
      if game.is_spoiled { <strong>" Take it back, and try again."</strong> }
    }
  </p>
}
