// Play in two tabs. The first tests compare both with helpers/model.tests after every step.
import random
import test_tabs { BrowserTab, wait }
import ./helpers/model { Model, Score, Step, Toss }
import ./helpers/page {
  ask_for_hint, awards, follow_the_hints, heading, hint_words, hold, open_game, open_sheet, report,
  set_up, set_up_of, set_up_opening, solve_first_sheet, tags, throw_die, usual_set_up,
}

with test_tabs

fn set_up_toss(tab: BrowserTab, toss: Toss) {
  hold(tab, toss.top, toss.near)
  set_up_opening(tab, :like_hint)
  tab.type("Place", "{toss.place}")
}

fn play(tab: BrowserTab, step: Step) {
  match step {
    :throw(toss) => {
      set_up_toss(tab, toss)
      throw_die(tab)
    }
    :take_back => tab.click("Take back")
    :hint => ask_for_hint(tab)
    :start_over => tab.click("Start over")
    :undo => tab.press("u")
    :reload => tab.reload()
    :look_away => {
      tab.click("Go on a sheet")
      tab.click("Go back a sheet")
    }
    :change_tab => {}
  }
}

fn expect_to_show(tab: BrowserTab, score: Score) {
  expect heading(tab)
    == ["4. Top it up", "{score.throws.size.with_noun("throw", "throws")} · par 2"]
  expect tags(tab) == ["A {score.throws.sum()}/17"]
  expect awards(tab).size == score.stars()
  for (button, step) in [
    ("Hint", Step.hint),
    ("Take back", :take_back),
    ("Start over", :start_over),
  ] {
    expect (tab.is_visible(button) and tab.is_enabled(button)) == score.allows(step)
  }
}

// Plays a step, and returns the set-up that it threw or left. A throw can solve the sheet, which
// hides the set-up, so that's read first.
fn play_and_watch(tab: BrowserTab, step: Step) -> Text? {
  if step is :throw(toss) {
    set_up_toss(tab, toss)
    thrown = set_up(tab)
    throw_die(tab)
    return thrown
  }

  play(tab, step)
  set_up(tab)
}

fn expect_to_match(tabs: [BrowserTab], model: Model) {
  for index, tab in tabs {
    expect_to_show(tab, model.score)
    expect tab.is_visible("Undo") == (model.offer?.tab == index)
    expect (hint_words(tab) != "") == model.shows_words[index]
    expect model.score.missing() == 0 or set_up(tab) == model.hands[index].shown
  }
}

fn expect_to_follow_the_rules(steps: [Step]) {
  tabs = [open_sheet(4), open_game()]
  var model = Model {}
  for step in steps {
    if not model.score.allows(step) { continue }
    seen = play_and_watch(tabs[model.in_use], step)
    model.take_step(step, seen)
    expect_to_match(tabs, model)
  }

  tabs[0].reload()
  expect_to_show(tabs[0], model.score)
  tabs[0].click("Sheets")
  expect tabs[0].is_visible("{model.score.best} of 36 stars")
}

test "a long run of moves, reloads and changes of tab follows the rules" {
  set_time_limit(5m)
  var rng = random.new(each(0..4))
  throws = Toss.all.map(toss => Step.throw(toss))
  choices = throws
    + throws
    + [:take_back, :hint, :hint, :start_over, :undo, :reload, :look_away, :change_tab]
  expect_to_follow_the_rules(List.filled_by(40, _ => choices[rng.below(choices.size)]))
}

test "each way to win or lose a star outlasts an interruption after every move" {
  set_time_limit(5m)
  opening: List<Step> = each(
    [:hint],
    [:throw(:miss)],
    [:throw(:miss), :take_back],
    [:hint, :start_over],
    [:hint, :throw(:miss)],
  )

  moves = opening + [Step.throw(:eleven), :throw(:six), :start_over]
  expect_to_follow_the_rules(moves.flat_map(move => [move, :reload, :change_tab]))
}

test "a hint is put away with its attempt, whatever comes between and whichever tab starts over" {
  set_time_limit(5m)
  hints: List<Step> =
    each([:throw(:miss), :hint], [:hint, :hint], [:throw(:eleven), :hint, :hint, :hint])
  between: List<Step> = each([], [:change_tab], [:change_tab, :throw(:miss)], [:change_tab, :hint])
  expect_to_follow_the_rules(hints + between + [Step.start_over, :undo])
}

test "a hint takes over a set-up that was the player's only by changing it" {
  set_time_limit(5m)
  own = Step.throw(each(Toss.all))
  presses = List.filled(each(2, 3), Step.hint)
  expect_to_follow_the_rules([own, :take_back] + presses + [Step.start_over])
}

test "Undo gives back the attempt that was there, until a throw, a hint or leaving ends the offer" {
  set_time_limit(5m)
  opening: List<Step> = each([:throw(:eleven)], [:hint, :hint], [:throw(:eleven), :throw(:six)])
  between: List<Step> = each(
    [],
    [:throw(:miss)],
    [:hint],
    [:reload],
    [:look_away],
    [:change_tab],
    [:change_tab, :reload, :look_away, :change_tab],
    [:change_tab, :throw(:miss), :change_tab],
    [:change_tab, :hint, :start_over, :change_tab],
  )

  expect_to_follow_the_rules(opening + [Step.start_over] + between + [Step.undo, :undo])
}

test "a hint in one tab costs the star in another" {
  (first, second) = (open_game(), open_game())
  first.click("Hint")
  solve_first_sheet(second)
  expect awards(second) == ["Every total exact", "Within the par of 1"]
  expect report(first) == "Printed 4, 1, 3, 6. Box A has 4, just right."
}

test "a throw that's taken back in another tab stops rolling in this one" {
  (first, second) = (open_game(), open_game())
  first.click("Throw")
  second.click("Take back")
  expect tags(first) == ["A 0/4"] and first.is_enabled("Throw")
}

test "play on another sheet in another tab doesn't disturb a throw" {
  (first, second) = (open_game(), open_sheet(2))
  first.click("Throw")
  second.click("Throw")
  expect report(first) == "Rolling…"
  wait(5s)
  expect heading(first) == ["1. First impression", "1 throw · par 1"] and tags(first) == ["A 5/4"]
}

test "moves that couldn't be saved aren't mistaken for another tab's" {
  tab = open_sheet(4)
  play(tab, :throw(:miss))
  tab.set_storage_full(true)
  var score = Score { throws: [0] }
  for step in [Step.throw(:eleven), :look_away, :hint, :take_back, :start_over, :throw(:six)] {
    play(tab, step)
    score.take_step(step)
    expect_to_show(tab, score)
  }
}

test "a tab that hasn't heard of another's hint and throw doesn't write over them" {
  tab = open_game()
  elsewhere = `{"records": [[1, {"throws": [{"place": 40}], "is_unaided": false}]]}`
  tab.store(:local, "progress", elsewhere, is_heard: false)
  solve_first_sheet(tab)
  tab.reload()
  expect heading(tab)[1] == "1 throw · par 1" and tags(tab) == ["A 0/4"]
  tab.click("Sheets")
  expect tab.is_visible("0 of 36 stars")
}

// Makes a move as another tab would, if this one never heard of it.
fn play_unheard(tab: BrowserTab, step: Step) {
  before = tab.stored(:local, "progress")
  play(tab, step)
  after = tab.stored(:local, "progress")
  tab.store(:local, "progress", before)
  tab.store(:local, "progress", after, is_heard: false)
}

test "a move on a sheet that's out of date isn't made, and the tab catches up" {
  set_time_limit(5m)
  theirs = each(Step.throw(:six), :throw(:miss), :take_back, :hint, :start_over)
  ours = each(Step.throw(:six), :take_back, :hint, :start_over)
  tab = open_sheet(4)
  play(tab, :throw(:eleven))
  play_unheard(tab, theirs)
  play(tab, ours)

  var score = Score { throws: [11] }
  score.take_step(theirs)
  expect_to_show(tab, score)
  expect report(tab) == "Another tab had changed this sheet, so that move wasn’t made."
  tab.reload()
  expect_to_show(tab, score)
  expect (tab.stored(:local, "progress") else "").contains(`"is_unaided":` + "{score.is_unaided}")
}

test "Undo is refused after moves that this tab hasn't heard of, even if the sheet is clean again" {
  // Another browser makes the same moves as this one, and then some more.
  (tab, elsewhere) = (open_sheet(4), open_sheet(4, browser: "other"))
  for step in [Step.throw(:eleven), :start_over] {
    play(tab, step)
    play(elsewhere, step)
  }

  var score = Score {}
  theirs: List<Step> = each([:hint], [:throw(:six)], [:hint, :start_over])
  for step in theirs {
    play(elsewhere, step)
    score.take_step(step)
  }

  tab.store(:local, "progress", elsewhere.stored(:local, "progress"), is_heard: false)
  tab.click("Undo")
  expect_to_show(tab, score)
  expect report(tab) == "Another tab had changed this sheet, so that move wasn’t made."
}

test "moves that this tab hears of late put its hint away, even if they leave the sheet as it was" {
  (tab, elsewhere) = (open_sheet(4), open_sheet(4, browser: "other"))
  for each_tab in [tab, elsewhere] { play(each_tab, :hint) }
  theirs: List<Step> = each([:throw(:six), :take_back], [:start_over, :undo], [:start_over, :hint])
  for step in theirs { play(elsewhere, step) }
  is_heard = each(false, true)
  tab.store(:local, "progress", elsewhere.stored(:local, "progress"), is_heard: is_heard)
  expect (hint_words(tab) == "") == is_heard
  tab.click("Hint")
  expect hint_words(tab).starts_with("Add 11 to A.") and set_up(tab) == usual_set_up
}

test "play on another sheet in another tab leaves a hint showing" {
  (first, second) = (open_game(), open_sheet(2))
  first.click("Hint")
  throw_die(second)
  expect hint_words(first).starts_with("Add 4 to A.")
}

test "starting over in another tab doesn't leave a hint's throw ready to win three stars" {
  (first, second) = (open_sheet(3), open_game())
  follow_the_hints(first)
  second.click("Start over")
  throw_die(first)
  expect awards(first).is_empty()
}

test "starting over after a take-back gives the other tab the usual set-up, and no Undo" {
  first = open_sheet(4)
  set_up_opening(first, :unlike_hint)
  throw_die(first)
  first.click("Take back")
  throw_die(first)
  first.type("Speed", "30")
  second = open_game()
  second.click("Start over")
  expect set_up(second) == set_up_of(:unlike_hint) and second.is_visible("Undo")
  expect set_up(first) == usual_set_up and not first.is_visible("Undo")
  expect report(first).starts_with("One throw won’t be enough")
}
