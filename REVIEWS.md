# Reviews

## 2027-01-09, of commit 2acbff5

I played the built site in Chromium with real clicks, keys and drags, at seven window sizes. That
covered Start over, Undo and hints in one tab and two, double clicks and held keys, the Back button,
full storage, eleven damaged or odd saves, a slow or failing network, and a sheet of 200 throws.

Throwaway tests found nothing wrong in these:

- 60,000 random throws. Each rested on the face that it printed last, and Place and Aim never changed
  its faces. No throw without twist printed a side face, at any aim, speed and tumble.
- Sheets 41 to 2,999. Each had room for its tags, and took all of its setter's throws.
- The hints on sheets 1 to 299, after 25 random throws. They always counted down to a solved sheet.

I saw no wrong print, total or star, and no panic.

### Bugs, worst first

1. **Start over discards a first throw that the player set up, if they then pressed Hint twice.**
   - Input: on a clean sheet 4, set Place to 21 left and Tumble to 8 forward. Press Hint twice, which
     moves neither the die nor a dial. Throw, for 11/17, and start over.
   - Right: 21 left, straight, 16, 8 forward, none. README.md says "A throw is the player's own if
     they set it up before the hint, or from its words alone, even if it's the very throw that the
     hint would give."
   - Seen: the usual set-up, and "Started over with the usual set-up, since a hint’s would cost the
     third star." On sheet 1, Turn clockwise, Hint, Hint, Throw and Start over does the same.
2. **On a slow connection, a hint that needs a search is late, and on a stalled one it doesn't come.**
   - Input: load the page. On sheet 4, set Place to 21 left and Tumble to 8 forward, turn the die
     clockwise and throw, for 10/17. Have the server delay its answer for the worker's script,
     `assets/worker-jobs-*.js`, and press Hint.
   - Right: "Add 7 to A…" within two seconds, which the owner has settled. README.md also says that
     the page searches by itself if the worker can't be loaded.
   - Seen: with a delay of 10 seconds, the hint took 10.2. With no answer, the page still said
     "Thinking…" after two minutes, and more presses of Hint did nothing. If the request fails at
     once, a hint does come, in 0.2 seconds on sheet 12.
3. **The report still says that a hint's throw is ready after the player has changed it.**
   - Input: on a clean sheet 3, press Hint three times, and then Tip forward.
   - Right: the hint's words stay, but the page stops saying that the die is ready, since it isn't.
   - Seen: "Add 3 to A and 4 to B. It takes 1 throw from here, which is within par. The die is
     turned, and ready to throw." Throwing then spoils the sheet, with A at 1/3 and B at 6/4. A stray
     drag on the paper leaves the same words. So does "The dials are set" stay after a dial is moved.
4. **On a phone, the notice of a failed save covers Throw, and its button can hardly be read.**
   - Input: at 360 by 740, fill the site's local storage, and turn the die.
   - Right: the dials and Throw stay in sight, as README.md has it, and Dismiss is legible.
   - Seen: the notice lies over Throw, Take back, Start over, Hint and part of Twist, and was still
     there after 20 seconds. Dismiss is near black on dark green (#141414 on #24403f), and is as
     faint on a desktop. Once dismissed, the notice came back at the next throw.

### For the owner to decide

- **Should one notch turn a hint into three stars?** On sheet 3, press Hint three times, move Place
  from 25 left to 24 left, start over and throw. That wins all three stars. README.md allows it, and
  says that the owner hasn't ruled on it.
- **Should Start over in one tab wipe a hand-made set-up in another?** With sheet 4 in two tabs, throw
  in the first, take it back, throw again and set Speed to 30. Start over in the second. The first
  tab goes to the usual set-up, which neither tab then has, and says nothing. No hint was given, and
  Undo in the second tab doesn't bring the first's set-up back.
- **Should the strip show a side face that prints first?** README.md says that it marks the first
  face. With Speed 24, Tumble 5 back and Twist 5 right, it marks none. That's deliberate, but it's so
  for 22% of random throws. The pencil still shows the face.
- **Should a phone that's held sideways be playable without scrolling?** At 740 by 360, the near part
  of the paper, the report, three dials and Throw are below the screen. Only 360 by 740 is promised.
