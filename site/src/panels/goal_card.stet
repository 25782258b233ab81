// The goal that's next, and how near today's round comes to it.
import ../game
import ../rules/goal { goals }

pub view GoalCard() {
  <section class="goal" aria-label="Goal">
    if game.oasis.goal() is some(next) {
      <h2>{next.title} <small>"{game.oasis.goals_met + 1} of {goals.size}"</small></h2>
      <p>
        if next.is_met_by(game.forecast) {
          "Today's round will do it, and earn {next.reward} baskets more."
        } else {
          {next.advice}
        }
      </p>
      for (measure, target) in next.targets key measure {
        reached = measure.of(game.forecast)
        <label>
          <span>"{reached} of {target} {measure.noun}"</span>
          <progress value={reached} max={target}></progress>
        </label>
      }
    } else {
      <h2>"A great oasis"</h2>
      <p>"Every goal is met. How much more can one day's water bring in?"</p>
    }
  </section>
}
