import icons { Icon }
import widgets/floating { Placement }
import widgets/toasts
import widgets/tooltips
import ./actions { Actions, main_button }
import ./dials { Dials }
import ./game
import ./help { Help }
import ./hint
import ./hinting
import ./keys
import ./other_tabs
import ./outcome { Outcome }
import ./play { Play }
import ./report { Report }
import ./saved
import ./shelf { Shelf }
import ./sound
import ./tabletop { Tabletop }
import ./turner { Turner }
import ./undo

// The page asks for a hint's lost star to be saved before it sets the dials. The save can fail.
claim before hinting.set_dials_or_turn_die(_) {
  any saved.keep_attempt(_, attempt, _) returned _ { not attempt.is_unaided }
}

claim never uses Play.give except [hinting.take_step]
claim never uses hint.find_quickly except [hinting.ask]
claim never uses hint.find except [hinting.think]

// Every move looks for another tab's before it's saved, and is dropped if it finds one.
claim before saved.keep_attempt(_, _, _) { other_tabs.is_up_to_date returned true }

// Only these moves save an attempt. So setting up a throw can't change a saved print, total or
// star.
claim never uses saved.keep_attempt except [
  game.release,
  game.take_back,
  game.start_over,
  undo.bring_back,
  hinting.ask,
  hinting.think,
]

type Overlay = sheets | help

var overlay: Overlay? = none

view Page() {
  <main class="dark" on.keydown={keys.press(event)}>
    <div class="stage">
      <SheetBar/>
      <Tabletop/>
      <Report/>
    </div>
    <aside>
      <header>
        <h1>"The Inky Die"</h1>
        <p>"Every face that lands flat prints its pips. Stamp each box’s total exactly."</p>
      </header>
      // This gets the focus when the result takes the place of a control that had it.
      <div class="setup" tabindex="-1" on.focus={if game.is_solved { Window.focus(main_button) }}>
        if game.is_solved {
          <Outcome/>
        } else {
          <Turner/>
          <Dials/>
        }
      </div>
      <Actions/>
      <footer>
        <button class="ghost" on.click={@overlay = :sheets}>
          <Icon name={icons.layout_grid}/>"Sheets"
        </button>
        <button class="ghost" on.click={@overlay = :help}>
          <Icon name={icons.circle_question_mark}/>"How to play"
        </button>
        <button
          class="icon ghost"
          aria-label="Sound"
          aria-pressed={not sound.is_muted}
          on.click={sound.toggle()}
        >
          <Icon name={if sound.is_muted { icons.volume_x } else { icons.volume_2 }}/>
        </button>
      </footer>
    </aside>
    if @overlay == :sheets { <Shelf on.close={@overlay = none}/> }
    if @overlay == :help { <Help on.close={@overlay = none}/> }
    <toasts.ToastList/>
    <tooltips.Tooltips placement={Placement { side: :top, align: :center }} delay={700ms}/>
  </main>
}

view SheetBar() {
  <nav class="sheet-bar" aria-label="Sheet">
    <button
      class="icon ghost"
      aria-label="Go back a sheet"
      aria-disabled={game.number == 1}
      on.click={game.open(game.number - 1)}
    >
      <Icon name={icons.arrow_left}/>
    </button>
    <hgroup>
      <h2>"{game.number}. {game.puzzle.name}"</h2>
      <p>"{game.attempt.trails.size.with_noun("throw", "throws")} · par {game.puzzle.par()}"</p>
    </hgroup>
    <button class="icon ghost" aria-label="Go on a sheet" on.click={game.open_next()}>
      <Icon name={icons.arrow_right}/>
    </button>
  </nav>
}
