// The words and numbers that lie over the picture.
import ./coach
import ./rules/ledger { Ledger }
import ./session

pub view Scoreboard() {
  live score = session.visit.world().game.pool.tally.score
  live hoop_number = session.visit.world().game.round + 1
  live goal = session.visit.world().game.goal()
  live filled = min(session.visit.world().game.filled, @goal)

  <header class="scoreboard glass">
    <h1>"A Dolphin's Air Rings"</h1>
    <p class="score"><strong>{@score.with_commas()}</strong>" scored"</p>
    <p class="round">"Hoop {@hoop_number}: {@filled} of {@goal}"</p>
    <progress aria-label="How full the hoop is" max={@goal} value={@filled}></progress>
  </header>
}

pub view Captions() {
  live advice = coach.advice(session.visit.world().game, session.visit.world().pod.is_playing())
  live ledger = Ledger(session.visit.world().game.pool)

  <footer class="captions">
    <p class="advice glass" class.urgent={@advice is :pass | :cheer} role="status">
      {@advice.text}
    </p>
    <p class="ledger">{@ledger.text()}</p>
  </footer>
}
