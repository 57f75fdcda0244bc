// A plain model of README.md's rules, for the fourth sheet in two tabs. That sheet has one box,
// which asks for 17 in a par of 2, and its setter threw 11 and then 6.
import ./page { usual_set_up }

pub table Toss | pips: Int | top: Int | near: Int | place: Int {
  eleven       | 11        | 1        | 2         | -21
  six          | 6         | 2        | 6         | -21
  miss         | 0         | 1        | 2         | 40
}

pub type Step = throw(Toss) | take_back | hint | start_over | undo | reload | look_away | change_tab

// The pips of each throw on the sheet, and its stars.
pub data Score { throws: List<Int> = [], is_unaided: Bool = true, best: Int = 0 }

pub fn Score.missing(self) -> Int { 17 - @throws.sum() }

pub fn Score.stars(self) -> Int {
  if @missing() != 0 { return 0 }
  1 + (if @throws.size <= 2 { 1 } else { 0 }) + (if @is_unaided { 1 } else { 0 })
}

pub fn Score.allows(self, step: Step) -> Bool {
  match step {
    :throw(_) | :hint => @missing() > 0
    :take_back => not @throws.is_empty()
    :start_over => not @throws.is_empty() or not @is_unaided
    :undo | :reload | :look_away | :change_tab => true
  }
}

pub fn Score.take_step(edit self, step: Step) {
  match step {
    :throw(toss) => @throws.push(toss.pips)
    :take_back => self = Score { ..self, throws: @throws[..@throws.size - 1], is_unaided: false }
    :hint => @is_unaided = false
    :start_over => self = Score { best: @best }
    :undo | :reload | :look_away | :change_tab => {}
  }

  @best = max(@best, @stars())
}

// A set-up as the page shows it, and the dials that a hint last set on the way to it.
pub data Hand { shown: Text = usual_set_up, hinted_dials: Text? = none }

fn Hand.dials(self) -> Text { @shown.cut(':').1 else panic("a set-up ends with its dials") }

// The tab that offers to undo Start over, and what that would give back.
pub data Offer { tab: Int, score: Score, thrown: List<Hand>, hand: Hand }

pub data Model {
  score: Score = Score {},
  // The set-ups of the throws on the sheet, and the one that was saved last.
  thrown: List<Hand> = [],
  kept: Hand = Hand {},
  // These two have an item for each tab.
  hands: List<Hand> = [Hand {}, Hand {}],
  shows_words: List<Bool> = [false, false],
  in_use: Int = 0,
  offer: Offer? = none,
}

// The model can't turn a die or find a hint. So it's told the set-up that the step threw or left.
pub fn Model.take_step(edit self, step: Step, seen: Text?) {
  match step {
    :throw(_) => @throw(seen else panic("something was thrown"))
    :take_back => @take_back()
    :hint => @hint(seen else panic("a hint leaves a set-up"))
    :start_over => @start_over()
    :undo => @undo()
    :reload | :look_away => @come_back()
    :change_tab => @in_use = 1 - @in_use
  }

  @score.take_step(step)
}

fn Model.hand(self) -> Hand { @hands[@in_use] }

fn Model.pick_up(edit self, hand: Hand) {
  @hands[@in_use] = hand
  @kept = hand
}

fn Model.throw(edit self, shown: Str) {
  @pick_up(Hand { ..@hand(), shown })
  @thrown.push(@hand())
  @shows_words.fill(false)
  @offer = none
}

fn Model.take_back(edit self) {
  lifted = @thrown.pop() else panic("there was a throw")
  @pick_up(lifted)
  @shows_words.fill(false)
}

// The first press gives only words, so it mustn't change the set-up.
fn Model.hint(edit self, shown: Str) {
  var hand = @hand()
  if @shows_words[@in_use] and shown != hand.shown {
    hand.shown = shown
    hand.hinted_dials = hand.dials()
  }

  @pick_up(hand)
  @shows_words[@in_use] = true
  @offer = none
}

fn Model.start_over(edit self) {
  @offer = Offer { tab: @in_use, score: @score, thrown: @thrown, hand: @hand() }
  wanted = @thrown.first() else @hand()
  is_hinted = wanted.hinted_dials == wanted.dials()
  @pick_up(if is_hinted { Hand {} } else { Hand { shown: wanted.shown } })
  @thrown = []
  @shows_words.fill(false)

  // Whenever the star for using no hint comes back, what a hint set up has to go.
  if not @score.is_unaided { @hands[1 - @in_use] = Hand {} }
}

fn Model.undo(edit self) {
  offer = @offer else return
  if offer.tab != @in_use { return }
  @score = offer.score
  @thrown = offer.thrown
  @pick_up(offer.hand)
  @offer = none
}

// The tab opens the sheet afresh, after a reload or a visit to another.
fn Model.come_back(edit self) {
  @hands[@in_use] = @kept
  @shows_words[@in_use] = false
  if @offer?.tab == @in_use { @offer = none }
}
