// Plays the fourth sheet in two tabs, and compares both with README.md's rules after every step.
// That sheet has one box, which asks for 17 in a par of 2, and its setter threw 11 and then 6.
import random
import test_tabs { BrowserTab, css, wait }
import ./helpers/page {
  ask_for_hint, awards, follow_the_hints, heading, hint_words, hold, open_game, open_sheet, report,
  set_up, set_up_opening, solve_first_sheet, tags, throw_die, usual_set_up,
}

with test_tabs

table Toss | pips: Int | top: Int | near: Int | place: Int {
  eleven   | 11        | 1        | 2         | -21
  six      | 6         | 2        | 6         | -21
  miss     | 0         | 1        | 2         | 40
}

type Step = throw(Toss) | take_back | hint | start_over | undo | reload | look_away | change_tab

data Model { throws: List<Int> = [], is_unaided: Bool = true, best: Int = 0 }

fn Model.missing(self) -> Int { 17 - @throws.sum() }

fn Model.stars(self) -> Int {
  if @missing() != 0 { return 0 }
  1 + (if @throws.size <= 2 { 1 } else { 0 }) + (if @is_unaided { 1 } else { 0 })
}

fn Model.take_step(edit self, step: Step) {
  match step {
    :throw(toss) => @throws.push(toss.pips)
    :take_back => self = Model { ..self, throws: @throws[..@throws.size - 1], is_unaided: false }
    :hint => @is_unaided = false
    :start_over => self = Model { best: @best }
    :undo | :reload | :look_away | :change_tab => {}
  }

  @best = max(@best, @stars())
}

fn Model.allows(self, step: Step) -> Bool {
  match step {
    :throw(_) | :hint => @missing() > 0
    :take_back => not @throws.is_empty()
    :start_over => not @throws.is_empty() or not @is_unaided
    :undo | :reload | :look_away | :change_tab => true
  }
}

fn set_up_toss(tab: BrowserTab, toss: Toss) {
  hold(tab, toss.top, toss.near)
  set_up_opening(tab, :like_hint)
  tab.type("Place", "{toss.place}")
}

fn play(tab: BrowserTab, step: Step) {
  match step {
    :throw(toss) => {
      set_up_toss(tab, toss)
      throw_die(tab)
    }
    :take_back => tab.click("Take back")
    :hint => ask_for_hint(tab)
    :start_over => tab.click("Start over")
    :undo => tab.press("u")
    :reload => tab.reload()
    :look_away => {
      tab.click("Go on a sheet")
      tab.click("Go back a sheet")
    }
    :change_tab => {}
  }
}

fn expect_to_show(tab: BrowserTab, model: Model) {
  expect heading(tab)
    == ["4. Top it up", "{model.throws.size.with_noun("throw", "throws")} · par 2"]
  expect tags(tab) == ["A {model.throws.sum()}/17"]
  expect awards(tab).size == model.stars()
  for (button, step) in [
    ("Hint", Step.hint),
    ("Take back", :take_back),
    ("Start over", :start_over),
  ] {
    expect (tab.is_visible(button) and tab.is_enabled(button)) == model.allows(step)
  }
}

// A set-up as the page shows it, and the dials that a hint last set on the way to it.
data Hand { shown: Text = usual_set_up, hinted_dials: Text? = none }

fn Hand.dials(self) -> Text { @shown.cut(':').1 else panic("a set-up ends with its dials") }

fn shown_in(tab: BrowserTab) -> Text { set_up(tab) else panic("the sheet is solved") }

// The set-up in each tab, those of the throws on the sheet, and the one that was saved last.
data Hands { tabs: List<Hand> = [Hand {}, Hand {}], thrown: List<Hand> = [], kept: Hand = Hand {} }

fn Hands.give(edit self, tab: Int, hand: Hand) {
  @tabs[tab] = hand
  @kept = hand
}

fn Hands.start_over(edit self, tab: Int) {
  wanted = @thrown.first() else @tabs[tab]
  @give(
    tab,
    if wanted.hinted_dials == wanted.dials() { Hand {} } else { Hand { shown: wanted.shown } },
  )
  @thrown = []
}

fn expect_to_follow_the_rules(steps: [Step]) {
  tabs = [open_sheet(4), open_game()]
  var model = Model {}, hands = Hands {}, in_use = 0, shows_words = [false, false]

  // This is the tab that offers to undo Start over, with the attempt and the set-ups that it had.
  var offer: (Int, Model, Hands)? = none
  for step in steps {
    if not model.allows(step) { continue }
    if step == :change_tab { in_use = 1 - in_use }
    before = (in_use, model, hands)
    if step is :throw(toss) {
      set_up_toss(tabs[in_use], toss)
      hands.give(in_use, Hand { ..hands.tabs[in_use], shown: shown_in(tabs[in_use]) })
      throw_die(tabs[in_use])
    } else {
      play(tabs[in_use], step)
    }

    model.take_step(step)
    match step {
      :throw(_) => hands.thrown.push(hands.tabs[in_use])
      :take_back => hands.give(in_use, hands.thrown.pop() else panic("there was a throw"))
      :hint => {
        var hand = copy hands.tabs[in_use]
        if shows_words[in_use] and shown_in(tabs[in_use]) != hand.shown {
          hand.shown = shown_in(tabs[in_use])
          hand.hinted_dials = hand.dials()
        }

        hands.give(in_use, hand)
      }
      :start_over => {
        hands.start_over(in_use)

        // Whenever the star for using no hint comes back, what a hint set up has to go.
        if not before.1.is_unaided { hands.tabs[1 - in_use] = Hand {} }
      }
      :undo => if offer is some((owner, cleared, cleared_hands)) and owner == in_use {
        model = cleared
        hands.thrown = cleared_hands.thrown
        hands.give(in_use, cleared_hands.tabs[in_use])
      }
      :reload | :look_away => hands.tabs[in_use] = hands.kept
      :change_tab => {}
    }

    match step {
      :start_over => offer = before
      :throw(_) | :hint => offer = none
      :undo | :reload | :look_away => if offer?.0 == in_use { offer = none }
      :take_back | :change_tab => {}
    }

    match step {
      :hint => shows_words[in_use] = true
      :throw(_) | :take_back | :start_over => shows_words = [false, false]
      :reload | :look_away => shows_words[in_use] = false
      :undo | :change_tab => {}
    }

    for index, tab in tabs {
      expect_to_show(tab, model)
      expect tab.is_visible("Undo") == (offer?.0 == index)
      expect (hint_words(tab) != "") == shows_words[index]
      expect model.missing() == 0 or set_up(tab) == hands.tabs[index].shown
    }
  }

  tabs[0].reload()
  expect_to_show(tabs[0], model)
  tabs[0].click("Sheets")
  expect tabs[0].is_visible("{model.best} of 36 stars")
}

test "a long run of moves, reloads and changes of tab follows the rules" {
  set_time_limit(5m)
  var rng = random.new(each(0..4))
  throws = Toss.all.map(toss => Step.throw(toss))
  choices = throws
    + throws
    + [:take_back, :hint, :hint, :start_over, :undo, :reload, :look_away, :change_tab]
  expect_to_follow_the_rules(List.filled_by(40, _ => choices[rng.below(choices.size)]))
}

test "each way to win or lose a star outlasts an interruption after every move" {
  set_time_limit(5m)
  opening: List<Step> = each(
    [:hint],
    [:throw(:miss)],
    [:throw(:miss), :take_back],
    [:hint, :start_over],
    [:hint, :throw(:miss)],
  )

  moves = opening + [Step.throw(:eleven), :throw(:six), :start_over]
  expect_to_follow_the_rules(moves.flat_map(move => [move, :reload, :change_tab]))
}

test "a hint is put away with its attempt, whatever comes between and whichever tab starts over" {
  set_time_limit(5m)
  hints: List<Step> =
    each([:throw(:miss), :hint], [:hint, :hint], [:throw(:eleven), :hint, :hint, :hint])
  between: List<Step> = each([], [:change_tab], [:change_tab, :throw(:miss)], [:change_tab, :hint])
  expect_to_follow_the_rules(hints + between + [Step.start_over, :undo])
}

test "a hint takes over a set-up that was the player's only by changing it" {
  set_time_limit(5m)
  own = Step.throw(each(Toss.all))
  presses = List.filled(each(2, 3), Step.hint)
  expect_to_follow_the_rules([own, :take_back] + presses + [Step.start_over])
}

test "Undo gives back the attempt that was there, until a throw, a hint or leaving ends the offer" {
  set_time_limit(5m)
  opening: List<Step> = each([:throw(:eleven)], [:hint, :hint], [:throw(:eleven), :throw(:six)])
  between: List<Step> = each(
    [],
    [:throw(:miss)],
    [:hint],
    [:reload],
    [:look_away],
    [:change_tab],
    [:change_tab, :reload, :look_away, :change_tab],
    [:change_tab, :throw(:miss), :change_tab],
    [:change_tab, :hint, :start_over, :change_tab],
  )

  expect_to_follow_the_rules(opening + [Step.start_over] + between + [Step.undo, :undo])
}

test "a hint in one tab costs the star in another" {
  (first, second) = (open_game(), open_game())
  first.click("Hint")
  solve_first_sheet(second)
  expect awards(second) == ["Every total exact", "Within the par of 1"]
  expect report(first) == "Printed 4, 1, 3, 6. Box A has 4, just right."
}

test "a throw that's taken back in another tab stops rolling in this one" {
  (first, second) = (open_game(), open_game())
  first.click("Throw")
  second.click("Take back")
  expect tags(first) == ["A 0/4"] and first.is_enabled("Throw")
}

test "play on another sheet in another tab doesn't disturb a throw" {
  (first, second) = (open_game(), open_sheet(2))
  first.click("Throw")
  second.click("Throw")
  expect report(first) == "Rolling…"
  wait(5s)
  expect heading(first) == ["1. First impression", "1 throw · par 1"] and tags(first) == ["A 5/4"]
}

test "moves that couldn't be saved aren't mistaken for another tab's" {
  tab = open_sheet(4)
  play(tab, :throw(:miss))
  tab.set_storage_full(true)
  var model = Model { throws: [0] }
  for step in [Step.throw(:eleven), :look_away, :hint, :take_back, :start_over, :throw(:six)] {
    play(tab, step)
    model.take_step(step)
    expect_to_show(tab, model)
  }
}

test "a tab that hasn't heard of another's hint and throw doesn't write over them" {
  tab = open_game()
  elsewhere = `{"records": [[1, {"throws": [{"place": 40}], "is_unaided": false}]]}`
  tab.store(:local, "progress", elsewhere, is_heard: false)
  solve_first_sheet(tab)
  tab.reload()
  expect heading(tab)[1] == "1 throw · par 1" and tags(tab) == ["A 0/4"]
  tab.click("Sheets")
  expect tab.is_visible("0 of 36 stars")
}

// Makes a move as another tab would, if this one never heard of it.
fn play_unheard(tab: BrowserTab, step: Step) {
  before = tab.stored(:local, "progress")
  play(tab, step)
  after = tab.stored(:local, "progress")
  tab.store(:local, "progress", before)
  tab.store(:local, "progress", after, is_heard: false)
}

test "a move on a sheet that's out of date isn't made, and the tab catches up" {
  set_time_limit(5m)
  theirs = each(Step.throw(:six), :throw(:miss), :take_back, :hint, :start_over)
  ours = each(Step.throw(:six), :take_back, :hint, :start_over)
  tab = open_sheet(4)
  play(tab, :throw(:eleven))
  play_unheard(tab, theirs)
  play(tab, ours)

  var model = Model { throws: [11] }
  model.take_step(theirs)
  expect_to_show(tab, model)
  expect report(tab) == "Another tab had changed this sheet, so that move wasn’t made."
  tab.reload()
  expect_to_show(tab, model)
  expect (tab.stored(:local, "progress") else "").contains(`"is_unaided":` + "{model.is_unaided}")
}

test "Undo is refused after moves that this tab hasn't heard of, even if the sheet is clean again" {
  // Another browser makes the same moves as this one, and then some more.
  (tab, elsewhere) = (open_sheet(4), open_sheet(4, browser: "other"))
  for step in [Step.throw(:eleven), :start_over] {
    play(tab, step)
    play(elsewhere, step)
  }

  var model = Model {}
  theirs: List<Step> = each([:hint], [:throw(:six)], [:hint, :start_over])
  for step in theirs {
    play(elsewhere, step)
    model.take_step(step)
  }

  tab.store(:local, "progress", elsewhere.stored(:local, "progress"), is_heard: false)
  tab.click("Undo")
  expect_to_show(tab, model)
  expect report(tab) == "Another tab had changed this sheet, so that move wasn’t made."
}

test "moves that this tab hears of late put its hint away, even if they leave the sheet as it was" {
  (tab, elsewhere) = (open_sheet(4), open_sheet(4, browser: "other"))
  for each_tab in [tab, elsewhere] { play(each_tab, :hint) }
  theirs: List<Step> = each([:throw(:six), :take_back], [:start_over, :undo], [:start_over, :hint])
  for step in theirs { play(elsewhere, step) }
  is_heard = each(false, true)
  tab.store(:local, "progress", elsewhere.stored(:local, "progress"), is_heard: is_heard)
  expect (hint_words(tab) == "") == is_heard
  tab.click("Hint")
  expect hint_words(tab).starts_with("Add 11 to A.") and set_up(tab) == usual_set_up
}

test "play on another sheet in another tab leaves a hint showing" {
  (first, second) = (open_game(), open_sheet(2))
  first.click("Hint")
  throw_die(second)
  expect hint_words(first).starts_with("Add 4 to A.")
}

test "starting over in another tab doesn't leave a hint's throw ready to win three stars" {
  (first, second) = (open_sheet(3), open_game())
  follow_the_hints(first)
  second.click("Start over")
  throw_die(first)
  expect awards(first).is_empty()
}
