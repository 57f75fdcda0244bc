# Reviews

## 2027-01-09, of commit 2acbff5

I played the built site in Chromium with real clicks, keys and drags, at seven window sizes. That
covered Start over, Undo and hints in one tab and two, double clicks and held keys, the Back button,
full storage, eleven damaged or odd saves, a slow or failing network, and a sheet of 200 throws.

Throwaway tests found nothing wrong in these:

- 60,000 random throws. Each rested on the face that it printed last, and Place and Aim never changed
  its faces. No throw without twist printed a side face, at any aim, speed and tumble.
- Sheets 41 to 2,999. Each had room for its tags, and took all of its setter's throws.
- The hints on sheets 1 to 299, after 25 random throws. They always counted down to a solved sheet.

I saw no wrong print, total or star, and no panic.

### Bugs, worst first

1. **Start over discards a first throw that the player set up, if they then pressed Hint twice.**
   - Input: on a clean sheet 4, set Place to 21 left and Tumble to 8 forward. Press Hint twice, which
     moves neither the die nor a dial. Throw, for 11/17, and start over.
   - Right: 21 left, straight, 16, 8 forward, none. README.md says "A throw is the player's own if
     they set it up before the hint, or from its words alone, even if it's the very throw that the
     hint would give."
   - Seen: the usual set-up, and "Started over with the usual set-up, since a hint’s would cost the
     third star." On sheet 1, Turn clockwise, Hint, Hint, Throw and Start over does the same.
2. **On a slow connection, a hint that needs a search is late, and on a stalled one it doesn't come.**
   - Input: load the page. On sheet 4, set Place to 21 left and Tumble to 8 forward, turn the die
     clockwise and throw, for 10/17. Have the server delay its answer for the worker's script,
     `assets/worker-jobs-*.js`, and press Hint.
   - Right: "Add 7 to A…" within two seconds, which the owner has settled. README.md also says that
     the page searches by itself if the worker can't be loaded.
   - Seen: with a delay of 10 seconds, the hint took 10.2. With no answer, the page still said
     "Thinking…" after two minutes, and more presses of Hint did nothing. If the request fails at
     once, a hint does come, in 0.2 seconds on sheet 12.
3. **The report still says that a hint's throw is ready after the player has changed it.**
   - Input: on a clean sheet 3, press Hint three times, and then Tip forward.
   - Right: the hint's words stay, but the page stops saying that the die is ready, since it isn't.
   - Seen: "Add 3 to A and 4 to B. It takes 1 throw from here, which is within par. The die is
     turned, and ready to throw." Throwing then spoils the sheet, with A at 1/3 and B at 6/4. A stray
     drag on the paper leaves the same words. So does "The dials are set" stay after a dial is moved.
4. **On a phone, the notice of a failed save covers Throw, and its button can hardly be read.**
   - Input: at 360 by 740, fill the site's local storage, and turn the die.
   - Right: the dials and Throw stay in sight, as README.md has it, and Dismiss is legible.
   - Seen: the notice lies over Throw, Take back, Start over, Hint and part of Twist, and was still
     there after 20 seconds. Dismiss is near black on dark green (#141414 on #24403f), and is as
     faint on a desktop. Once dismissed, the notice came back at the next throw.

### For the owner to decide

- **Should one notch turn a hint into three stars?** On sheet 3, press Hint three times, move Place
  from 25 left to 24 left, start over and throw. That wins all three stars. README.md allows it, and
  says that the owner hasn't ruled on it.
- **Should Start over in one tab wipe a hand-made set-up in another?** With sheet 4 in two tabs, throw
  in the first, take it back, throw again and set Speed to 30. Start over in the second. The first
  tab goes to the usual set-up, which neither tab then has, and says nothing. No hint was given, and
  Undo in the second tab doesn't bring the first's set-up back.
- **Should the strip show a side face that prints first?** README.md says that it marks the first
  face. With Speed 24, Tumble 5 back and Twist 5 right, it marks none. That's deliberate, but it's so
  for 22% of random throws. The pencil still shows the face.
- **Should a phone that's held sideways be playable without scrolling?** At 740 by 360, the near part
  of the paper, the report, three dials and Throw are below the screen. Only 360 by 740 is promised.

## 2027-01-09, of commit 98aaed2

The code hasn't changed since the review above, so I looked where that didn't. I played the built
site in Chromium, and found nothing wrong in these:

- Touch, with a second finger, a canceled touch, a long press and a phone that's turned mid-drag.
- Storage that the browser blocks, and a saved game of 1,000 sheets.
- Going back to a page that has to load afresh, after another tab has moved.
- Enter held on Throw, Take back and Start over, and keys pressed over a dialog.
- That notes are played when the sound is on, and none when it's off. I didn't listen to them.
- 35 hints after a random scoring throw, on sheets from 4 to 5,000. The slowest took 0.3 seconds.

released.tests and rolls.tests also pass as JavaScript, so the page has the same sheets and prints as
the tests. From the prints of all 67,240 mixes of speed, tumble and twist, I worked out that sheet 4
does need two throws, as it says, and searched the first twelve sheets for pencil marks that clash.

I saw no wrong print, total or star, no lost data and no panic. The bugs are all in what's drawn.

### Bugs, worst first

1. **One pencil mark's letter can hide another's, so a throw that spoils the sheet looks safe.**
   - Input: on a clean sheet 7, with 1 on top and 2 facing you, set 38 left, 25° right, 38, 7 back,
     2 left.
   - Right: an A for the first mark, and a B for the second. The owner has settled that each mark
     that counts shows its box's letter. Both centers are on the edge of the hatching to the eye, so
     only the letters can tell.
   - Seen: one letter, B, beside the first mark. Throwing gives "Box A has 3, but had to stay clean."
     On sheet 12, with 43 left, 27° right, 36, 14 forward, 12 right, an F hides an I in the same way.
     It's rare: about one random scoring throw in 6,000 on sheet 7, and fewer on 11 and 12.
2. **The paper and the die vanish when the browser's graphics restart.**
   - Input: on sheet 4, set Place to 21 left and Tumble to 8 forward, and throw. Then restart
     Chromium's GPU process, as a driver's reset would. I used DevTools' `Browser.crashGpuProcess`,
     with `--use-gl=angle --use-angle=swiftshader --enable-unsafe-swiftshader --ignore-gpu-blocklist
     --enable-gpu-rasterization`.
   - Right: the picture comes back by itself, since the browser restores both canvases.
   - Seen: eight seconds later, there was only the tag "A 11/17" on a bare table, and a gap among the
     turning buttons. Moving a dial brought the paper back, but not the close-up of the die.
3. **The die in the hand can hide a pencil mark's letter.**
   - Input: on a clean sheet 7, with 1 on top and 2 facing you, set 3 right, 28° right, 10, 11 back,
     none.
   - Right: the first mark shows a D, by the same rule as in bug 1. It's at that box's corner.
   - Seen: the die covers all but a sliver of the letter, and half of one of the mark's two pips.
4. **With high contrast on, the Sound button is invisible while the sound is on.**
   - Input: open the page with `forced-colors: active`, as Windows' contrast themes set it.
   - Right: the button shows, as all the others do.
   - Seen: its icon and border are white on white, and it's as invisible in a dark theme. So a new
     player can't see how to turn the sound off.

### For the owner to decide

- **Should the stars on sheets after 12 be shown somewhere?** After solving sheets 13 to 24, Sheets
  says "0 of 36 stars", and offers only sheet 25. A best result there is saved, but once the player
  starts that sheet over, nothing shows it. The arrows are the only way back to one.
- **Should the pencil's letters cover prints that count?** After the throw in bug 2, set Speed to 17.
  The letters hide pips of the 6 and the 5 in box A. The settled rule is only about tags.
- **Should a shorter phone be playable without scrolling?** At 360 by 640, Twist is under the buttons.
  A swipe up from the paper changes Aim and Speed and doesn't scroll, and one from the Aim slider
  scrolls but moved Aim to 35° right. Neither can be undone. Only 360 by 740 is promised.
- **Should the keys work on a keyboard that isn't Latin?** With a Russian layout, the key in E's place
  doesn't turn the die.
