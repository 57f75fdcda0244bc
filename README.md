# The Inky Die

This is a dice game with no luck in it. You throw one inked die across a sheet of paper, and every
face that lands flat prints its pips. The sheet is marked with boxes, and each asks for an exact
total. You choose how to hold the die and how to throw it, so as to make every total.

## Start the game

It's a web page, written in Stet. With Node 22.15 or later, run the first command, and open
http://127.0.0.1:8080.

    stet run --watch    # serves the game
    stet prove          # proves its claims
    stet test           # tests it, and needs Chromium. --scripts adds those in site/test
    stet release        # writes the site to site/dist

## Solve a sheet

Sheet 1 has one box, A, which asks for 4. In a new game, press **E** to turn the die clockwise, and
then **T** to throw it. Once the die has stopped, you have three stars, and the page says:

> Printed 4, 1, 3, 6. Box A has 4, just right.

Only the 4 landed in the box, so the other three don't count. Later sheets take more work:

1. **Turn the die** with the buttons beside it, or with Q, W, E, A, S and D.
2. **Set the five sliders.** You can also drag the die to place it, and drag on the paper to set its
   aim and speed.
3. **Throw** (T), and press the table or F to skip to the end.
4. If a box is left short, add the missing pips with another throw. If one goes over, press **Take
   back** (Z) or **Start over**. If you're stuck, press **Hint** (H).

## Words that the rules use

- A **print** is what a face leaves on the paper, and a **speck** is the dot that a corner leaves.
  Distances are measured in **edges** of the die.
- A sheet is **solved** when every box's total is exact, and **spoiled** when any is over.
- The **dials** are the five sliders: Place, Aim, Speed, Tumble and Twist.
- A **set-up** is how the die is held, together with the dials. The **usual set-up** has 1 on top
  and 2 facing you, and its dials read middle, straight, 16, 6 forward and none.
- An **attempt** is one try at a sheet, which lasts until you start it over.
- A sheet's **setter** is whoever made it, along with some throws that solve it. **Par** is the
  number of those throws.
- The **pencil** draws a **mark** wherever the next throw will print, with a cross at its center.
- The **strip** is the row of four faces beside the die, in the order that they'll roll.
- A **tag** is the label that shows a box's total, as in "A 4/4".
- The **report** is the text under the sheet, which gives advice and says what has happened.

## What is proved, and what is only tested

The heart of the game is proved: that each print shows the face that was really down, that totals
and stars are counted exactly, and that following the hints solves a sheet. Below, each proved rule
is marked **Proved**, and names the files that have its claims. A few say that they're checked as
the game runs, and every other rule is only tested.

The proofs are about the code that works out the rules, and don't cover a panic or a hang. Nor do
they cover the page around that code, unless a rule says so, and then they rely on Stet's
experimental model of a page. So it's only tested that each control makes the right move, that the
canvas, the tags and the report show what was counted, and that the browser saves things and reads
them back. The tests read the pips back from the canvas's pixels, and compare play in two tabs with
a plain model. They play with the sound on, but nothing checks how it sounds.

## The rules

### The die and its prints

- **Proved:** Opposite faces add up to seven, however the die is turned, and no two sides have the
  same face. Each turn moves the faces the way that it says (die.stet).
- **Proved:** Identical throws leave identical prints. A throw's prints depend on nothing but its
  set-up, and its path on the dials alone (physics.stet and attempt.stet).
- **Proved:** Every print shows the face that was really down, and is centered under it. That face
  was flat, which means that all four of its corners were at most a twentieth of an edge above the
  paper, and no other face pointed lower (ink.stet and pose.stet).
- **Proved:** Each time that the die is seen to land flat, it leaves one print, and nothing else
  leaves any. A face that then rocks or slides prints again only after the die has tipped onto
  another side, or jumped a quarter of an edge clear (ink.stet).
- The die is looked at 240 times a second, whatever the screen's frame rate. A face that only skims
  the paper between two looks doesn't print, and gets no pencil mark. That happens in 400 of the
  67,240 mixes of speed, tumble and twist, and one of its corners is always at least 0.04 edges up.
- The die stays a true cube, keeps above the paper and comes to rest on a face, at every speed,
  tumble and twist. Each dial does what it says, and a print lies at the angle that its face did.
- The die is a simulated rigid body, but not a realistic one. It's much harder to stop turning than
  a solid cube, and its ink damps its wobble. Otherwise it would seldom leave a trail.
- The die prints beyond the sheet too, and can roll out of view.

### Boxes and stars

- **Proved:** A print belongs only to the box that contains its center, and never counts in two. A
  center that's exactly on a line belongs to the box to its right, or beyond it, and rounding can't
  push it to the wrong side (sheet.stet and ink.stet). It's only tested that a die which is thrown
  straight up a line stays on it.
- **Proved:** A box's total is the exact sum of its prints' pips, so specks and prints in no box
  count for nothing. While the die rolls, the totals count just the prints that it has made so far
  (sheet.stet and attempt.stet).
- **Proved:** A throw adds just its own prints. A solved or spoiled sheet takes no more throws,
  until one is taken back (attempt.stet).
- **Proved:** An attempt earns one star for solving the sheet, another for doing so within par, and
  a third for doing so with no hint and nothing taken back. Once that third star is lost, no throw,
  hint or take-back wins it back (attempt.stet and play.stet).
- A hatched box asks for 0.

### The sheets

- Twelve sheets were set by hand. Each can be solved in par, and some in fewer throws. The Sheets
  button lists them with their best stars, and shows no stars for later ones.
- After those, the die sets as many more as you like.
- **Proved:** Every sheet that the die sets can be solved in par, and isn't solved before the first
  throw (setter.stet). That it always finishes setting one is only tested, on the first 40 and a
  sample of the rest.
- No two boxes overlap, which is checked as the game makes each sheet.

### The pencil, the strip and the tags

- The pencil shows where each print will be, but gives away only the first one's face. Sheet 1's
  note on where the die will land shows only while the first mark is there.
- **Proved:** Each mark that will count is given one letter, which is its box's
  (picture/letters.stet). That its place is clear of the other letters, and of the die in the hand,
  is checked on every call. That there's always such a place is only tested, on sheets 1 to 20.
- A letter is shown whole. It lies in its box, covers no cross, and moves round its mark to keep
  clear of other marks. In a corner or beside the die it can be nearer to another mark than to its
  own, but a line to its own mark's cross always makes plain whose it is. Letters may cover earlier
  prints.
- A die with no twist keeps to the strip's order, at every speed and tumble. It skips a face for
  each square that it hops over, and runs backward as it rolls home. The strip marks the face that
  will print first, and marks none if that's a side face.
- A tag hangs outside the boxes, on a string to its own, and stays put. It never hides a print or a
  mark that counts, but can cover one that doesn't. That's tested on the first 40 sheets, and as the
  browser lays out four of them at five sizes.

### Hints

A hint works from whatever you've thrown, and has three steps. The first press of Hint says what the
next throw should add to each box, highlights those boxes, and counts the throws that it takes from
here. The second sets the dials, and the third turns the die. A press after the first sets the dials
whenever any is wrong, and otherwise turns the die.

- A hint is the first throw of a **way** to finish, which is a list of throws that each add some
  pips, and that together make every total exact. Where the setter's throws won't do, the game
  searches for one.
- Sheets 1 to 40 always have a way, and no later sheet is known to lack one, since the search can
  put any one face in a box and nothing in the others. If none is found, the page says so, and that
  costs no star.
- A way is short, if not the shortest. After one scoring throw of your own, nine in ten take at most
  par plus one. That's tested with 20 such throws on each of sheets 1 to 40.
- **Proved:** If some of the setter's throws, each made once, would finish the sheet, there's a
  hint, and it's the first of them (hint.stet).
- **Proved:** Following the hints never spoils a sheet, and solves it in just as many throws as the
  count said. A hint's throw adds the pips that it names, and always adds some. Any throw that adds
  the same pips solves the sheet if the count was 1, and otherwise lowers the next count by one
  (hint.stet and way.stet).
- **Proved:** A hint depends on nothing but the sheet and what each box is missing (hint.stet).
- The same play gets the same hints and counts after a reload, in another tab and on any machine.
- **Proved:** A hint's first step costs the third star, and no hint shows on an attempt that has it.
  The page tries to save that loss before it shows the hint (play.stet, hinting.stet and app.stet).
  If the browser refuses the save, a reload gives the star back.
- **Proved:** The dials are called set only while all five are the hint's, and the die is called
  ready only while it's also held the hint's way. It then adds just the pips that the hint names.
  Only the third step calls it ready, so the second doesn't give away whether you've found how to
  hold it (steps.stet).
- If you move a dial or the die from where the hint put it, the report says that Hint will set it up
  again.
- **Proved:** A throw or Take back puts a hint's words and highlights away (play.stet).
- Otherwise they stay until Start over, a change of sheet or a reload, and Undo doesn't bring them
  back. Whatever puts a hint away also drops one that hasn't come yet, and that costs no star.
- Once the page has loaded, a hint comes within two seconds, and it's the same whatever the network
  does. While a search runs, the page says "Thinking…" and stays usable, and Hint does nothing more.
  The search runs in the background, in a worker. If that hasn't loaded in 0.4 seconds, the page
  searches by itself, and is busy for that moment. In Chromium, a search on sheet 12 takes about 0.2
  seconds, or 0.6 if the server is silent.

### Take back, Start over and Undo

- **Proved:** Take back removes just the last throw's prints (attempt.stet).
- Take back also restores that throw's set-up.
- Start over doesn't ask first. It leaves a clean sheet with all three stars to be won, even after a
  hint.
- **Proved:** Start over picks the set-up of the first throw that it clears away, or with no throw
  the set-up that's there, if that's recorded as your own. If it's recorded as a hint's, and still
  has that hint's dials, Start over picks the usual set-up (restart.stet).
- The first throw is the earliest on the sheet, even if it scored nothing, is still rolling, or was
  made before a reload or in another tab. Start over sets it up without making it, and the report
  says so, or says why you got the usual set-up.
- Undo (U) then takes the place of Start over, in that tab. It gives back exactly the attempt and
  the set-up that were there, so a lost third star is lost again. The offer ends with a throw, a
  hint, a change of sheet or a reload. Setting up a throw doesn't end it, and Undo replaces that
  set-up too.

### Whose a set-up is

A hint's set-up is never on the dials of an attempt that has its third star, unless you set it again
by hand. So the game records who made each set-up.

- **Proved:** A press of Hint records the set-up as a hint's just when it moves the die or a dial.
  Otherwise it leaves the record as it was, though it still costs the star (steps.stet).
- That set-up is the hint's while all five dials are where the press left them, however the die is
  held. With any dial elsewhere, even by one notch, it's your own.
- A throw is your own if you set it up before the hint, or from its words alone, even if it's the
  very throw that the hint would give. Take back and Undo don't change whose a set-up is.
- Some older saved games have no such record. If an attempt in one has lost its third star, a set-up
  counts as a hint's when it has the dials of one of the setter's throws. That misses a hint from
  the search, which only play in two tabs could have made the first throw.

### Saving

Your browser keeps each sheet's best stars, its attempt and its set-up, through a reload and a visit
to another sheet. A sheet with no set-up kept opens with the usual one.

- **Proved:** A saved attempt comes back exactly as it was left, with the same throws, prints and
  stars. Saving one never lowers a sheet's best result, or touches another sheet (progress.stet).
- **Proved:** Only Throw, Take back, Start over, Undo and Hint save an attempt (app.stet). It's only
  tested that setting up a throw changes no print, total or star.
- **Proved:** A saved set-up comes back as it was left, and saving one touches no other sheet's. But
  one that was saved after the third star was lost never comes back on an attempt that has that star
  (set_ups.stet). That the page records truly whether the star was lost is only tested.
- Sheets and throws mean what they did when they were saved. released.tests pins the first 200
  sheets, 20 later ones and the prints of 1,000 throws.
- Each saved throw is checked as it's read, to see that a player could have made it. If one sheet's
  attempt is damaged, that sheet starts clean. Its stars stay if they can still be read, and so does
  all that's saved on the other sheets. If the saved text isn't JSON at all, the game doesn't search
  it for stars, but starts afresh, and sets it aside as `progress.unread`.
- The page warns when saved throws or stars couldn't be read. The warning stays until it's
  dismissed, and comes again at each reload until a save has replaced the damage.
- Set-ups are saved apart from the attempts, so they outlast damage to those, unless they were made
  after a hint or a take-back. If the set-ups themselves can't be read, every sheet has the usual
  one, and nothing is said.
- When a save fails, a notice says so, and is easy to read. It's at the top of the window, which on
  a phone is over the sheet's name.

### Two tabs

- Tabs that show the same sheet share one attempt, and either's set-up may be the one that's kept. A
  reload opens the sheet that any tab opened last.
- **Proved:** Before the page saves an attempt, it checks whether another tab has moved (app.stet).
- If it finds a move that it hadn't heard of, your move isn't made. The tab catches up, and says so.
- A throw, Take back or Start over in one tab puts away another's hint on that sheet, and a throw or
  a hint ends another's offer to undo.
- A hint in one tab costs the star in all of them. Its words show only where it was asked for, and
  it doesn't put away or drop another tab's.
- After a hint or a take-back, Start over in one tab may give another the usual set-up.

### The screen and the controls

- At 360 by 740, the paper, the turning buttons, the dials and Throw fit without scrolling. On a
  phone, a report of more than five lines scrolls, and Sheets and How to play are below Throw.
- No notice or warning covers the report, the turning buttons, the dials, Throw, Take back, Start
  over or Hint, which is tested at five sizes. Every button that can be pressed has enough contrast.
- A press on the table within half a second of one that skipped a throw doesn't aim.
- A button that's disabled keeps the focus. If a sheet is solved while a dial or a turning button
  has the focus, it passes to Next sheet.

## Known limits

- When the browser's graphics restart, the paper and the die vanish. Moving a dial brings back the
  table's picture, but not the close-up.
- With high contrast on, the Sound button is invisible while the sound is on.
- Two tabs that save within a few milliseconds can lose a move and its stars, even on different
  sheets, since the browser has no lock on what's saved.
- A browser that's killed can lose its last minute of play.
- No phone that's smaller than 360 by 740, or held sideways, is promised to fit.
- The keys are Latin letters.
- Stet's pages are experimental, and this one has only been tried in Chromium.

## The code

It's all in site/src.

| Files | What they have |
|-|-|
| die, throw, pose, physics, ink | The die, its flight and its prints |
| sheet, attempt, puzzle, book, setter | The boxes, the scoring and the sheets |
| rolls, candidates, search, way, hint, steps | Finding a way to finish, and the hint that it gives |
| source, restart | Whose a set-up is, and which one Start over picks |
| progress, set_ups, saved, other_tabs | What's kept in the browser, and following other tabs |
| play, game, undo, hinting, hint_search | The attempt and the hint that are on the table, and the moves |
| hand, drag, keys, replay, sound | Setting up a throw, and showing it |
| picture/ | Drawing in perspective on a 2D canvas |
| app, report, words and the rest | The views, and what they say |

Each .tests file is named for what it tests, and helpers/ has what they share. The scripts in
site/test check what a page test can't: hints when the server is late, silent or failing, the
buttons' contrast, and what the page says when there's no way to finish.

Saved games hold throws and not prints, and the sheets' solutions are throws too. So a change to
physics.stet, ink.stet or setter.stet can change the games that players have saved, and
released.tests then fails if it's one that it pins.

The physics is too slow to search with, so the search uses rolls.txt, a table of what it prints for
575 mixes of speed, tumble and twist. rolls.tests compares the two. The physics then checks each
throw that the search proposes, so a mistake in the table could lose a hint, but not give a wrong
one.

The page uses Stet's look, icons, dialog, shortcuts and tooltips, and a toast to warn of damage. It
leaves out extra/gestures, since nothing pans or zooms, and extra/undo, since taking back only drops
the last of a list of throws, and Undo has only one step. The report and the offer to undo aren't
toasts, since they have to stay up while you plan the next throw, and go when it's made.
