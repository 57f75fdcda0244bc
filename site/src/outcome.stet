// The stars that a solved sheet has earned, and what each was for.
import icons { Icon }
import ./game

pub view Outcome() {
  live throws = game.attempt.trails.size
  live par = game.puzzle.par()
  live earned = game.attempt.awards(@par)

  <section class="outcome" aria-label="Result">
    <h2>"Solved in {@throws.with_noun("throw", "throws")}"</h2>
    <ul>
      <Award is_earned={@earned.has(:solved)} reason="Every total exact"/>
      <Award is_earned={@earned.has(:within_par)} reason="Within the par of {@par}"/>
      <Award is_earned={@earned.has(:unaided)} reason="No hint, nothing taken back"/>
    </ul>
  </section>
}

view Award(is_earned: Bool, reason: Str) {
  <li class.earned={is_earned}>
    <Icon name={icons.star}/>
    if not is_earned { <span class="sr-only">"Missed: "</span> }
    {reason}
  </li>
}
