// What the browser keeps between visits. Prints aren't saved, since the throws make them again.
import json { Json }
import storage
import ./attempt { Attempt, Stars }
import ./setter { SheetNumber }
import ./throw { Throw }

pub data Bookmark { number: SheetNumber = 1, throws: List<Throw> = [], is_unaided: Bool = true }
Bookmark is Json

data Scores { best: Map<Int, Stars> = Map() }
Scores is Json

live bookmark_slot = storage.slot("bookmark", Bookmark {})
live scores = storage.slot("scores", Scores {})

pub live bookmark = @bookmark_slot.value
pub live last_solved = @scores.value.best.keys().max() else 0

pub fn best_stars(number: Int) -> Stars { @scores.value.best.get(number) else 0 }

pub fn keep(number: SheetNumber, attempt: Attempt, stars: Stars) {
  throws = attempt.trails.map(trail => trail.throw)
  @bookmark_slot.set(Bookmark { number, throws, is_unaided: attempt.is_unaided })
  if stars > 0 {
    @scores.change(it => it.best[number] = max(stars, it.best.get(number) else 0))
  }
}
