// The dialog that lists the sheets, with the best result on each.
import icons { Icon }
import widgets/dialog
import ./book
import ./game
import ./saved
import ./sheet { Sheet, paper_far, paper_left, paper_right }

pub view Shelf(on.close) {
  live numbers = List.filled_by(book.puzzles.size, index => index + 1)
  live stars_won = @numbers.sum(number => Int(saved.best_stars(number)))
  live next_endless = max(book.puzzles.size, saved.last_solved).checked_add(1) else 1

  fn choose(number: Int) {
    game.open(number)
    on.close()
  }

  <dialog.Dialog class="shelf" aria-label="Sheets" on.close={on.close()}>
    <header>
      <h2>"Sheets"</h2>
      <p class="score">"{@stars_won} of {3 * book.puzzles.size} stars"</p>
      <button class="icon ghost" aria-label="Close" on.click={on.close()}>
        <Icon name={icons.x}/>
      </button>
    </header>
    <ol>
      for index, puzzle in book.puzzles key index {
        number = index + 1
        <li>
          <button class="plain" aria-current={number == game.number} on.click={choose(number)}>
            <Thumbnail sheet={puzzle.sheet}/>
            <span>"{number}. {puzzle.name}"</span>
            <StarRow count={saved.best_stars(number)}/>
          </button>
        </li>
      }
    </ol>
    <footer>
      <p>"After these, the die sets its own sheets, without end."</p>
      <button on.click={choose(@next_endless)}>"Play sheet {@next_endless}"</button>
    </footer>
  </dialog.Dialog>
}

view Thumbnail(sheet: Sheet) {
  <svg
    class="thumbnail"
    viewBox="{paper_left} 0 {paper_right - paper_left} {paper_far}"
    aria-hidden="true"
  >
    for index, box in sheet.boxes key index {
      <rect
        class.clean={box.target == 0}
        x={box.left}
        y={paper_far - box.far}
        width={box.right - box.left}
        height={box.far - box.near}
      />
      if box.target > 0 {
        <text x={(box.left + box.right) / 2} y={paper_far - (box.near + box.far) / 2 + 42}>
          "{box.target}"
        </text>
      }
    }
  </svg>
}

view StarRow(count: Int) {
  <span class="stars" role="img" aria-label="{count} of 3 stars">
    for star in 0..3 {
      <span class.won={star < count}><Icon name={icons.star}/></span>
    }
  </span>
}
