// The words and numbers that lie over the picture.
import ./coach
import ./rules/ledger { Ledger }
import ./session

pub view Scoreboard() {
  live score = session.visit.world().game.pool.tally.score
  live hoop_number = session.visit.world().game.round + 1
  live goal = session.visit.world().game.goal()
  live filled = min(session.visit.world().game.filled, @goal)
  live trial = session.visit.world().game.trial
  live breath = session.visit.world().game.breath()
  live flicks = session.visit.world().game.flicks_left()

  <header class="scoreboard glass">
    <h1>"A Dolphin's Air Rings"</h1>
    <p class="score"><strong>{@score.with_commas()}</strong>" scored"</p>
    if @trial is some(trial) {
      <p class="round">"Trial {trial.number()}: goal {@goal}"</p>
    } else {
      <p class="round">"Hoop {@hoop_number}: {@filled} of {@goal}"</p>
    }
    <progress aria-label="How full the hoop is" max={@goal} value={@filled}></progress>
    if @breath is some(breath) { <p class="left"><b>{breath}</b>" breath"</p> }
    if @flicks is some(flicks) {
      <p class="left">
        <b>{flicks}</b>if flicks == 1 { " flick left" } else { " flicks left" }
      </p>
    }
  </header>
}

pub view Advice() {
  live advice = coach.advice(session.visit.world().game, session.visit.world().pod.is_playing())

  <p class="advice glass" class.urgent={@advice is :pass | :cheer} role="status">{@advice.text}</p>
}

pub view CountOfAir() {
  live count = Ledger(session.visit.world().game)

  <footer class="ledger">{@count.text()}</footer>
}
