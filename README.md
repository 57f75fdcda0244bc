# The Inky Die

A dice game with no luck in it. You throw one inked die across a sheet of paper, and every face that
lands flat prints its pips. Each box on the sheet asks for an exact total. There are twelve sheets
that were set by hand, and then as many more as you like, which the die sets itself.

    stet run --watch    # serves it at http://127.0.0.1:8080
    stet test           # needs Node 22.15 or later, and Chromium. --scripts adds site/test
    stet release        # writes the site to site/dist

It's written in Stet, whose pages are experimental. It has only been tried in Chromium.

## How to play

1. **Turn the die** with the buttons by it, or with Q, W, E, A, S and D. That changes the faces
   that print, and never the path. The strip marks the face that will print first.
2. **Set up the throw** with the sliders. You can also drag the die to place it, and drag on the
   paper to set its aim and speed. The pencil shows where the prints will be, and the letter of
   the box that each counts in, but only the first one's face.
3. **Throw** (T), and press the table or F to skip to the end. If a box is left short, add the
   missing pips with another throw. If one goes over, take the throw back (Z). Or start over,
   which clears the sheet and sets up your first throw again, unless a hint set that up. You can
   undo it (U).
4. **Ask for a hint** (H), whatever you've thrown. The first press says what the next throw should
   add to each box, highlights those boxes, and counts the throws that it takes from here. The
   second sets the dials, and the third turns the die.

A sheet has three stars: for solving it, for doing so within par, and for using no hint and taking
nothing back since you last started it over. Par is the number of throws that its setter used, and
some can be beaten. Your browser keeps your stars, and the throws and the set-up on each sheet.

## Its rules

These are proved, by `stet prove`, of the code that works out the rules. The proofs don't cover a
panic or a hang. Nor do they cover the page around that code, unless a rule says so. So it's only
tested that each control makes the right move, that the page shows the right prints, totals, stars
and hints, and that the browser saves things and reads them back.

- **Opposite faces add up to seven,** however the die is turned, and no two sides have the same
  face. Each turn moves the faces the way that it says (die.stet).
- **Every print shows the face that was really down,** and is centered under it. All four of that
  face's corners were at most a twentieth of an edge above the paper, and no other face pointed
  lower. The die is looked at 240 times a second. Each time that it's seen to have landed flat, it
  leaves one print, and nothing else leaves any (ink.stet and pose.stet). It's only tested that the
  die stays a true cube, that a print is at the right angle, and that a face which is missed between
  two looks only skimmed the paper.
- **A print belongs only to the box that contains its center,** and never counts in two (sheet.stet).
  Rounding a center that's on a line can't push it to the wrong side (ink.stet). That a die thrown
  straight up a line stays on it is only tested.
- **Box totals are exact sums** of the pips of those prints. A sheet is solved just when every total
  is exact, and spoiled just when one is over (sheet.stet). While the die rolls, the totals count
  just the prints that it has made so far (attempt.stet).
- **Identical throws leave identical prints.** A throw's prints depend on nothing but how the die
  was held and the five dials, and its path on the dials alone (physics.stet). Throwing adds just
  those prints, and taking back removes just the last throw's (attempt.stet).
- **An attempt earns just the stars that are described above.** A hint or a take-back costs the
  third, and no later throw, hint or take-back wins it back (attempt.stet and play.stet).
- **The page tries to save the loss of that star before it shows a hint** (app.stet and game.stet).
  This proof relies on Stet's experimental model of a page. If the browser refuses the save, the
  page says so, and a reload gives the star back.
- **An attempt that has its third star shows no hint,** and a throw or Take back puts a hint away
  (play.stet). The other things that put one away are only tested.
- **A saved attempt comes back exactly as it was left,** with the same throws, prints and stars.
  Saving one never lowers a sheet's best result, or touches another sheet (progress.stet).
- **Only Throw, Take back, Start over, Undo and Hint save an attempt,** and the page first checks
  whether another tab has moved (app.stet). It's only tested that the check notices such a move, and
  that setting up a throw leaves the saved attempts alone.
- **A saved set-up comes back as it was left,** and saving one touches no other sheet's. But one that
  was saved after the third star was lost never comes back on an attempt that has that star
  (set_ups.stet). That the page records truly whether the star was lost is only tested.
- **Start over picks the first throw on the sheet, or with none the set-up that's there,** if that's
  recorded as the player's own. If it's recorded as a hint's, and still has that hint's dials, Start
  over picks the usual set-up (restart.stet). It's only tested that moving a dial makes a hint's
  set-up the player's own, and so is telling whose a set-up is in an older saved game.
- **A press of Hint records the set-up as a hint's just when it moves the die or a dial.** Otherwise
  it leaves the record as it was (steps.stet).
- **Following the hints never spoils a sheet, and solves it in just as many throws as the count
  said.** A hint's throw adds the pips that the hint names, and always adds some. Any throw that adds
  the same pips either solves the sheet, if the count was 1, or leads to a hint whose count is one
  lower. A hint depends on nothing but the sheet and what each box is missing (hint.stet and
  way.stet).
- **A die that's called ready adds just the pips that the hint names.** The dials are called set only
  while all five are the hint's, and the die ready only while it's also held the hint's way
  (steps.stet). That the report's words follow from this is only tested.
- **If some of the setter's throws, each made once, would finish the sheet, there's a hint,** and it's
  one of those throws (hint.stet). That there's one anywhere else is only tested.
- **Each pencil mark that counts is given one letter, which is its box's** (picture/letters.stet).
  That its place is clear of the other letters and of the die in the hand is checked on every call.
  That there's always such a place, and that the letter is drawn there, is only tested.
- **Every sheet that the die sets can be solved in par,** and isn't solved before the first throw
  (setter.stet). That the die always finishes setting one is only tested, on the first 40 and a
  sample of the rest.

These are checked at run time: that a sheet's boxes don't overlap, as it's made, and that a saved
throw is one that a player could make, as it's read.

These are only tested:

- The physics: that the die keeps its shape, stays above the paper and comes to rest on a face, at
  every speed, tumble and twist, and that each dial does what it says.
- That a die with no twist keeps to the rolling order that the page shows, at every speed and
  tumble. It skips a face for each square that it hops over, and runs backward as it rolls home.
- That the twelve hand-set sheets can be solved in par.
- That the search finds a way. On sheets 1 to 40, and in each cell that later sheets use, it can put
  any one face in a box and nothing in the others, so no sheet is known to lack a hint.
  site/test/no_way.sh tests what the page says if one does.
- That ways are short, after 20 random scoring throws on each of sheets 1 to 40, and that the
  setter's throws are hinted in the order that they always were.
- A hint's three steps, its words and highlights, and the wait for it.
- That the same hints come within two seconds when the server is late, silent or failing.
  site/test/bad_network.mjs plays sheets 4 and 12 of the built site like that.
- That sheets and throws mean what they did when players saved them. released.tests pins the first
  200 sheets, 20 later ones and the prints of 1,000 throws.
- That the canvas, the pencil, the tags and the report show what was counted. The tests read the
  pips back from the canvas's pixels.
- That each pencil mark's letter lies in its box, covers no cross, and is plainly that mark's, on
  sheets 1 to 20.
- That every tag finds a place where it can hide nothing that counts: on the first 40 sheets, and
  as the browser lays out four of them at five sizes. That the controls fit at 360 by 740.
- That no notice or warning covers the report or a control, at five sizes, and that every button that
  can be pressed has enough contrast (site/test/contrast.mjs).
- The controls, dragging, keys and focus, and that the frame rate doesn't change a throw.
- That Take back restores a set-up, and that Start over leaves a clean sheet. That Undo gives back
  the attempt and the set-up, and when its offer ends.
- Saving, damaged progress and what's said of it, and play in two tabs. saved.tests compares the
  page with a plain model.

The tests play with the sound on, but nothing checks how it sounds. In Chromium, a hint that needs
a search on sheet 12 takes about 0.2 seconds, or 0.6 if the server is silent.

## What the owner has settled

- **A face that only skims the paper doesn't print.** The die is looked at 240 times a second, and in
  400 of the 67,240 mixes of speed, tumble and twist, a face is flat only between two looks. It always
  has a corner at least 0.04 edges above the paper, and the pencil leaves it out too.
- **The die prints beyond the sheet,** and can roll out of view. Those prints count for nothing.
- **Starting over wins back the third star,** even after a hint.
- **Two tabs that save within a few milliseconds can lose a move** and its stars, even on different
  sheets, since the browser has no lock on what's saved.
- **Each sheet keeps its set-up,** which is how the die is held and the five dials, through a reload
  and a visit to another sheet. One with none kept opens with the usual one. With two tabs,
  either's may be kept. Setting up a throw never changes a print, a total or a star.
- **A hint's set-up is never on the dials of an attempt that has its third star,** unless the player
  sets it again by hand.
- **A hint comes from a way to finish,** which is a list of throws that makes every total exact, on
  top of the player's. Each of them adds pips to some box. Where some of the setter's throws would
  do, it's the first of those. On sheets 1 to 40 there's always one. If none is found on a later
  sheet, the page says so, and that costs no star.
- **A way is short, if not the shortest.** After one scoring throw of the player's own, nine in ten
  take at most par plus one. The same play always gets the same hints, on any machine.
- **Following the hints never spoils a sheet, and solves it in no more throws than the count said.**
  Any throw that adds the same pips to the same boxes follows a hint, and lowers the next count,
  even after a reload or in another tab.
- **A hint's first step costs the third star,** and nothing of a hint shows on an attempt that has
  it. The second step is skipped if the dials are already right.
- **A hint's words and highlights stay** until a throw, Take back or Start over on that sheet in any
  tab, a change of sheet, or a reload. Undo doesn't bring them back. The same things drop a hint
  that hasn't come yet, and that costs no star.
- **The report says that the dials are set only while all five are the hint's,** and that the die is
  ready only while it's also held the hint's way. Otherwise it says that Hint will set it up again.
- **A hint comes within two seconds** once the page has loaded, and it's the same hint whatever the
  network does. If it takes over half a second, the page says that it's thinking, and stays usable.
- **Take back restores the set-up** of the throw that it lifts.
- **Start over sets up the first throw that it clears away,** and the report says so. It doesn't make
  that throw. That's the earliest on the sheet, even if it scored nothing, is still rolling, or was
  made before a reload or in another tab. With no throw on the sheet, the set-up stays as it is.
- **Start over leaves a clean sheet with all three stars to be won,** and never lowers a best result.
- **Start over doesn't ask first, and can be undone.** That gives back exactly the attempt and the
  set-up that were there, so a lost third star is lost again. The offer ends with a throw or a hint
  on that sheet in any tab, a change of sheet, or a reload.
- **The page says when saved throws or stars couldn't be read.** It doesn't search text that isn't
  JSON for stars.
- **No tag hides a print or a pencil mark that counts.**
- **Each pencil mark that counts shows its box's letter whole,** and it's plain which mark a letter
  belongs to.
- **The page says when a save has failed.** That notice is easy to read, and leaves the report, the
  turning buttons, the dials, Throw, Take back, Start over and Hint clear.
- **The pencil's letters may cover earlier prints.**
- **The strip marks no face when a side face prints first.**
- **Sheets shows stars only for the first twelve.**
- **At 360 by 740,** the paper, the turning buttons, the dials and Throw fit without scrolling. No
  phone that's smaller, or held sideways, is promised to fit.
- **The keys are Latin letters.**

## Where two of those rules clash

Start over wins back the third star, so it can't also set up a hint's throw, or leave one on the
dials. There the rule about hints wins: Start over gives the usual set-up, and the report says why.
The owner has settled this too, and where the line is drawn:

- A set-up is a hint's if a press of Hint moved the die or a dial to make it, and all five dials are
  where that left them, however the die is now held. With any dial elsewhere, even by one notch, it's
  the player's own.
- A press of Hint that moves neither the die nor a dial doesn't change whose the set-up is. It still
  costs that attempt's third star.
- A throw is the player's own if they set it up before the hint, or from its words alone, even if
  it's the very throw that the hint would give. Take back and Undo don't change whose a set-up is.
- After a hint or a take-back, Start over in one tab may give another tab the usual set-up.
- Games that were saved before this rule don't say who set up a throw. If such an attempt has lost
  its third star, a set-up counts as a hint's when it has the dials of one of the setter's throws.
  That misses a hint from the search, which only play in two tabs could have made the first throw.

## Where the brief was silent

- A face is flat once its corners are within a twentieth of an edge of the paper. It prints once if
  it then rocks or slides, and again only if the die tips onto another side or jumps a quarter of
  an edge clear. The die is looked at 240 times a second, so a face that's flat only between two of
  those moments doesn't print.
- A center that's exactly on a line belongs to the box to its right, or beyond it.
- A hatched box asks for 0. The specks that corners leave, and prints in no box, count for nothing.
- A solved or spoiled sheet takes no more throws, until one is taken back.
- The die is a simulated rigid body, but not a realistic one. It's much harder to stop turning than
  a solid cube, and its ink damps its wobble. Otherwise it would seldom leave a trail.
- The page says "Thinking…" from the moment that a search starts, and Hint does nothing more until it
  ends. If the worker hasn't loaded in 0.4 seconds, as on a bad connection, the page gives it up and
  searches by itself, and is busy for that moment.
- Only the press of Hint that turns the die calls it ready. After the one that sets the dials, the
  report doesn't give away whether the player has found how to hold it.
- If a dial is moved after a hint has set it, the next press sets the dials again before it turns the
  die. A hint in one tab costs the star in all of them, but its words show only where it was asked
  for, and it doesn't put away or drop another tab's.
- If one sheet's saved attempt is damaged, that sheet starts clean. Its stars stay if they can still
  be read, and so does all that's saved on the other sheets. If the saved text isn't JSON at all, the
  game starts afresh with no stars, and sets that text aside as `progress.unread`. The warning stays
  until it's dismissed, and comes again at each reload until a save has replaced the damage.
- Set-ups are saved apart from the progress, so they outlast damage to it, unless they were made
  after a hint or a take-back. If the set-ups themselves can't be read, every sheet has the usual
  one, and nothing is said.
- Undo takes the place of Start over, in the tab that started over. Setting up a throw doesn't end
  the offer, and Undo replaces that set-up too.
- A press on the table within half a second of one that skipped a throw doesn't aim.
- A button that's disabled keeps the focus. If a sheet is solved while a dial or a turning button has
  the focus, it passes to Next sheet.
- A tag hangs outside the boxes, on a string to its own, and stays put. It can cover a print or a
  pencil mark that counts for nothing.
- A mark's letter lies in its box, with a line to the mark's cross. It moves round the mark to keep
  clear of other letters, other marks and the die in the hand. In a corner or beside the die, it can
  be nearer to another mark than to its own.
- Sheet 1's note on where the die will land shows only while the first pencil mark is there.
- The notice of a failed save is at the top of the window, which on a phone is over the sheet's name.
- On a phone, a report of more than five lines scrolls, and Sheets and How to play are below Throw.
- Tabs that show the same sheet share one attempt. A move in a tab that hasn't yet heard of another's
  isn't made: the tab catches up, and says so. A reload opens the sheet that any tab opened last.
- A browser that's killed can lose its last minute of play.

## The code

It's all in site/src.

| Files | What they have |
|-|-|
| die, throw, pose, physics, ink | The die, its flight and its prints |
| sheet, attempt, puzzle, book, setter, progress, set_ups | The boxes, the scoring, the sheets and what's kept |
| rolls, candidates, search, way, hint, steps | Finding a way to finish, and the hint that it gives |
| source, restart | Who set up a throw, and which one Start over sets up |
| game, play, hand, drag, replay, saved, sound, keys | The page's state, and what changes it |
| picture/ | Drawing in perspective on a 2D canvas |
| app, words and the rest | The views, and what they say |

Saved games hold throws and not prints, and the sheets' solutions are throws too. So a change to
physics.stet, ink.stet or setter.stet can change the games that players have saved. released.tests
fails if it changes one of the sheets or throws that it pins.

The physics is too slow to search with, so the search uses rolls.txt, a table of what it prints for
575 mixes of speed, tumble and twist. rolls.tests compares the two. The physics then checks each
throw that the search proposes, so a mistake in the table could lose a hint, but not give a wrong one.

The page uses Stet's look, icons, dialog, shortcuts and tooltips, and a toast to warn of damage. It
leaves out extra/gestures, since nothing pans or zooms, and extra/undo, since taking back only drops
the last of a list of throws, and Undo has only one step. The report and the offer to undo aren't
toasts, since they have to stay up while you plan the next throw, and go when it's made.
