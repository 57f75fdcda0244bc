// The dialog that explains the game.
import icons { Icon }
import widgets/dialog
import widgets/shortcuts
import ./keys

pub view Help(on.close) {
  <dialog.Dialog class="help" aria-label="How to play" on.close={on.close()}>
    <header>
      <h2>"How to play"</h2>
      <button class="icon ghost" aria-label="Close" on.click={on.close()}>
        <Icon name={icons.x}/>
      </button>
    </header>
    <div class="parts">
      <div>
        <p>
          "Each face that lands flat prints its pips, and counts in the box that holds its center. "
          "Bring every box to its total, and keep the hatched ones clean. "
          "The specks that corners leave count for nothing."
        </p>
        <p>
          "There’s no luck in it, since the same throw always leaves the same prints. The pencil "
          "shows where they’ll be, with the letter of the box that each counts in, and gives away the "
          "first face. Turning the die changes the faces, but never the path."
        </p>
        <ul>
          <li><b>"Place"</b> " is where it starts. Drag the die to slide it."</li>
          <li>
            <b>"Aim"</b>
            " and "
            <b>"speed"</b>
            " set where it comes down. Drag on the paper to set both."
          </li>
          <li>
            <b>"Tumble"</b>
            " keeps it rolling, and backspin rolls it toward you. A lot can make it hop, and it skips a face for each square that’s missing from its trail."
          </li>
          <li>
            <b>"Twist"</b>
            " lands a tumbling die on a corner. A little bends the trail, and a lot can bring down the side faces."
          </li>
        </ul>
        <p>
          <b>"Hint"</b>
          " works from whatever you’ve thrown, and costs the third star. The first press says what "
          "to add to which boxes, and how many throws it takes from there. The second sets the dials, "
          "and the third turns the die."
        </p>
        <p>
          <b>"Start over"</b>
          " clears the sheet, with all three stars to be won, and sets up your first throw again "
          "without making it. With no throw on the sheet, it leaves the set-up as it is. A hint’s "
          "set-up goes back to the usual one. You can undo it."
        </p>
        <p>"Press the table to skip to the end of a throw."</p>
      </div>
      <shortcuts.Sheet commands={keys.commands()}/>
    </div>
  </dialog.Dialog>
}
