# The Inky Die

A dice game with no luck in it. You throw one inked die across a sheet of paper, and every face that
lands flat prints its pips. Each box on the sheet asks for an exact total. There are twelve sheets
that were set by hand, and then as many more as you like, which the die sets itself.

    stet run --watch    # serves it at http://127.0.0.1:8080
    stet test           # needs Node 22.15 or later, and Chromium
    stet release        # writes the site to site/dist

It's written in Stet, whose pages are experimental. It has only been tried in Chromium.

## How to play

1. **Turn the die** with the buttons around it, or with Q, W, E, A, S and D. That changes the faces
   that print, and never the path.
2. **Set up the throw** with the sliders. You can also drag the die to place it, and drag on the
   paper to set its aim and speed. The pencil shows where the prints will be, but only the first
   one's face.
3. **Throw** (T). If a box is left short, add the missing pips with another throw. If one goes
   over, take the throw back (Z).

A sheet has three stars: for solving it, for doing so within par, and for using no hint and taking
nothing back since you last started it over. Par is the number of throws that its setter used, and
some can be beaten. Your browser keeps your stars, and the throws on each sheet.

## Its rules

These are proved, by `stet prove`:

- **Opposite faces add up to seven,** however the die is turned, and no two sides have the same
  face (die.stet).
- **Every print shows the face that was really down.** At that moment of the throw, all four of that
  face's corners were on the paper, no other face pointed lower, and the print is centered under it.
  Each slap leaves one print, and nothing else leaves any (ink.stet). Working out the corners and
  the center from the die's position is only tested.
- **A print belongs only to the box that contains its center,** and never counts in two (sheet.stet).
- **Box totals are exact sums** of the pips of those prints. A sheet is solved just when every total
  is exact, and spoiled just when one is over (sheet.stet).
- **Identical throws leave identical prints.** A throw's prints depend on nothing but how the die
  was held and the five dials. Throwing adds just those prints, and taking back removes just the
  last throw's (attempt.stet).

These are only tested:

- The physics: that the die keeps its shape, stays above the paper and comes to rest on a face, and
  that each dial does what it says.
- That sheets can be solved in par. The tests solve the first 52, and a sample of the rest.
- That the canvas, the tags and the report show what was counted. The tests read the pips back from
  the canvas's pixels.
- The controls, dragging, keys, hints and saving, and that the frame rate doesn't change a throw.

The tests play with the sound on, but nothing checks how it sounds.

## Where the brief was silent

- A face is flat once its corners are within a twentieth of an edge of the paper. It prints once if
  it then rocks or slides, and again only if the die tips onto another side or jumps a quarter of
  an edge clear.
- A center that's exactly on a line belongs to the box to its right, or beyond it.
- A hatched box asks for 0. The specks that corners leave, and prints in no box, count for nothing.
- A solved or spoiled sheet takes no more throws, until one is taken back.
- The die is a simulated rigid body, but not a realistic one. It's much harder to stop turning than
  a solid cube, and its ink damps its wobble. Otherwise it would seldom leave a trail.
- A hint follows the setter's own throws. If your prints don't fit with those, it says so.

## The code

It's all in site/src.

| Files | What they have |
|-|-|
| die, throw, pose, physics, ink | The die, its flight and its prints |
| sheet, attempt, puzzle, book, setter | The boxes, the scoring and the sheets |
| game, hand, drag, replay, saved, sound, keys | The page's state, and what changes it |
| picture/ | Drawing in perspective on a 2D canvas |
| app, words and the rest | The views, and what they say |

Saved games hold throws and not prints, and the sheets' solutions are throws too. So a change to
physics.stet changes both, and the tests will say which sheets it has broken.

The page uses Stet's look, icons, dialog, shortcuts and tooltips. It leaves out extra/gestures, since
nothing pans or zooms, and extra/undo, since taking back only drops the last of a list of throws. It
leaves out toasts too, since a report has to stay up while you plan the next throw.
