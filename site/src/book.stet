// The sheets that were set by hand, in the order that they teach the game.
import ./die { Face, Grip }
import ./ink { Spot }
import ./puzzle { Note, Puzzle }
import ./sheet { Box }
import ./throw { Throw }

fn held(top: Face, near: Face) -> Grip {
  Grip.showing(top, near) else panic("those faces aren't neighbors")
}

pub const puzzles: List<Puzzle> = [
  Puzzle(
    "First impression",
    "The pencil shows where the die will land, and its first face. Turn the die until that’s a 4.",
    [Box { left: -150, right: 150, near: 150, far: 290, target: 4 }],
    [Throw { grip: held(1, 3), place: 0, aim: 0, speed: 16, tumble: 6, twist: 0 }],
    notes: [
      Note { text: "There’s no luck in this game.", at: Spot { x: 0, y: 920 } },
      Note { text: "Turn the die, read the pencil, and throw.", at: Spot { x: 0, y: 820 } },
      Note {
        text: "it will land here ↑",
        at: Spot { x: -190, y: 118 },
        landing: Spot { x: 0, y: 223 },
      },
      Note { text: "← this wants a 4", at: Spot { x: 345, y: 220 } },
    ],
  ),
  Puzzle(
    "Two in a row",
    "Prints in one box add up. Drag the die across, and roll two faces into this one.",
    [Box { left: 100, right: 400, near: 400, far: 600, target: 9 }],
    [Throw { grip: held(1, 3), place: 24, aim: 0, speed: 20, tumble: 8, twist: 0 }],
  ),
  Puzzle(
    "Lucky seven",
    "Opposite faces add up to seven, so in a straight roll with no gaps, each print foretells the next but one.",
    [
      Box { left: -350, right: -150, near: 300, far: 420, target: 3 },
      Box { left: -350, right: -150, near: 500, far: 620, target: 4 },
    ],
    [Throw { grip: held(3, 1), place: -25, aim: 0, speed: 20, tumble: 8, twist: 0 }],
  ),
  Puzzle(
    "Top it up",
    "One throw won’t be enough. Leave the box short, and add the missing pips with the next.",
    [Box { left: -330, right: -90, near: 450, far: 670, target: 17 }],
    [
      Throw { grip: held(1, 2), place: -21, aim: 0, speed: 16, tumble: 8, twist: 0 },
      Throw { grip: held(3, 5), place: -21, aim: 0, speed: 16, tumble: 8, twist: 0 },
    ],
  ),
  Puzzle(
    "The long column",
    "Four prints end to end in a straight roll make fourteen. It’s the fifth that takes thought.",
    [
      Box { left: -120, right: 120, near: 300, far: 700, target: 14 },
      Box { left: -120, right: 120, near: 700, far: 900, target: 5 },
    ],
    [Throw { grip: held(5, 1), place: 0, aim: 0, speed: 20, tumble: 8, twist: 0 }],
  ),
  Puzzle(
    "Wet paint",
    "A hatched box has to stay clean. Drag on the paper to aim. A longer arrow is a faster throw, and flies over.",
    [
      Box { left: -600, right: 600, near: 150, far: 500, target: 0 },
      Box { left: -150, right: 150, near: 650, far: 900, target: 10 },
    ],
    [Throw { grip: held(4, 1), place: -24, aim: 10, speed: 40, tumble: 8, twist: -2 }],
  ),
  Puzzle(
    "Backhand",
    "Stop short of the hatching, or land deep and let backspin roll the die home.",
    [
      Box { left: -600, right: 600, near: 400, far: 650, target: 0 },
      Box { left: -120, right: 120, near: 280, far: 400, target: 1 },
      Box { left: -120, right: 120, near: 160, far: 280, target: 3 },
      Box { left: -120, right: 120, near: 40, far: 160, target: 6 },
    ],
    [Throw { grip: held(1, 4), place: -16, aim: 6, speed: 36, tumble: -14, twist: -2 }],
  ),
  Puzzle(
    "Round the bend",
    "A twist lands the die on a corner, and sends it off to one side.",
    [
      Box { left: -600, right: 150, near: 100, far: 450, target: 0 },
      Box { left: -100, right: 150, near: 550, far: 750, target: 8 },
      Box { left: -350, right: -100, near: 750, far: 1000, target: 6 },
    ],
    [Throw { grip: held(2, 1), place: 32, aim: -2, speed: 26, tumble: 14, twist: -8 }],
  ),
  Puzzle(
    "The staircase",
    "A box that’s done can still be spoiled. Watch where the rest of each trail goes.",
    [
      Box { left: -400, right: -200, near: 250, far: 450, target: 6 },
      Box { left: -200, right: 0, near: 450, far: 650, target: 4 },
      Box { left: 0, right: 200, near: 650, far: 850, target: 7 },
    ],
    [
      Throw { grip: held(5, 1), place: -30, aim: 0, speed: 16, tumble: 8, twist: 0 },
      Throw { grip: held(1, 4), place: -50, aim: 36, speed: 40, tumble: 8, twist: -2 },
      Throw { grip: held(1, 5), place: 10, aim: 0, speed: 24, tumble: 8, twist: 0 },
    ],
  ),
  Puzzle(
    "Flower beds",
    "Mind the beds. A print belongs where its center is, so its edges may overhang.",
    [
      Box { left: -450, right: -150, near: 200, far: 400, target: 0 },
      Box { left: 150, right: 450, near: 200, far: 400, target: 0 },
      Box { left: -150, right: 150, near: 450, far: 700, target: 0 },
      Box { left: -450, right: -200, near: 500, far: 750, target: 13 },
      Box { left: 200, right: 450, near: 500, far: 750, target: 8 },
      Box { left: -150, right: 150, near: 800, far: 1000, target: 6 },
    ],
    [
      Throw { grip: held(2, 6), place: -16, aim: -16, speed: 38, tumble: 7, twist: 0 },
      Throw { grip: held(3, 5), place: 30, aim: 0, speed: 40, tumble: 6, twist: 0 },
      Throw { grip: held(3, 5), place: 24, aim: -8, speed: 22, tumble: 20, twist: -4 },
    ],
  ),
  Puzzle(
    "Crossroads",
    "Most ways in pass through the middle. Count what each one drops there.",
    [
      Box { left: -100, right: 100, near: 250, far: 450, target: 5 },
      Box { left: -300, right: -100, near: 450, far: 650, target: 9 },
      Box { left: -100, right: 100, near: 450, far: 650, target: 12 },
      Box { left: 100, right: 300, near: 450, far: 650, target: 3 },
      Box { left: -100, right: 100, near: 650, far: 850, target: 5 },
    ],
    [
      Throw { grip: held(2, 3), place: -20, aim: 0, speed: 16, tumble: 8, twist: 0 },
      Throw { grip: held(3, 1), place: 0, aim: 0, speed: 4, tumble: 8, twist: 0 },
      Throw { grip: held(4, 1), place: 48, aim: -22, speed: 28, tumble: 16, twist: -2 },
    ],
  ),
  Puzzle(
    "The magic square",
    "Every row, column and diagonal makes fifteen, if you can get it all down.",
    [
      Box { left: -300, right: -100, near: 700, far: 900, target: 2 },
      Box { left: -100, right: 100, near: 700, far: 900, target: 7 },
      Box { left: 100, right: 300, near: 700, far: 900, target: 6 },
      Box { left: -300, right: -100, near: 500, far: 700, target: 9 },
      Box { left: -100, right: 100, near: 500, far: 700, target: 5 },
      Box { left: 100, right: 300, near: 500, far: 700, target: 1 },
      Box { left: -300, right: -100, near: 300, far: 500, target: 4 },
      Box { left: -100, right: 100, near: 300, far: 500, target: 3 },
      Box { left: 100, right: 300, near: 300, far: 500, target: 8 },
    ],
    [
      Throw { grip: held(3, 5), place: -14, aim: -8, speed: 30, tumble: 6, twist: 0 },
      Throw { grip: held(4, 6), place: 34, aim: -42, speed: 14, tumble: 8, twist: 0 },
      Throw { grip: held(5, 6), place: 50, aim: -30, speed: 18, tumble: 8, twist: 0 },
      Throw { grip: held(4, 6), place: -6, aim: -2, speed: 32, tumble: 19, twist: 8 },
      Throw { grip: held(5, 1), place: 22, aim: -6, speed: 22, tumble: 20, twist: -4 },
    ],
  ),
]
