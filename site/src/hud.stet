// The words and numbers that lie over the picture.
import ./coach
import ./rules/game { Game }
import ./rules/ledger { Ledger }
import ./rules/trial { Trial }
import ./session
import ./world { World }

// What the scoreboard shows. A live value is compared with its last in every frame, so it holds
// just these, and not the whole game.
data Standing {
  score: Int,
  hoop_number: Int,
  goal: Int,
  filled: Int,
  trial: Trial?,
  breath: Int?,
  flicks: Int?,
}

fn standing_in(game: Game) -> Standing {
  Standing {
    score: game.pool.tally.score,
    hoop_number: game.round + 1,
    goal: game.goal(),
    filled: min(game.filled, game.goal()),
    trial: game.trial,
    breath: game.breath(),
    flicks: game.flicks_left(),
  }
}

pub view Scoreboard() {
  live now = standing_in(session.visit.world().game)

  <header class="scoreboard glass">
    <h1>"A Dolphin's Air Rings"</h1>
    <p class="score"><strong>{@now.score.with_commas()}</strong>" scored"</p>
    if @now.trial is some(trial) {
      <p class="round">"Trial {trial.number()}: goal {@now.goal}"</p>
    } else {
      <p class="round">"Hoop {@now.hoop_number}: {@now.filled} of {@now.goal}"</p>
    }
    <progress aria-label="How full the hoop is" max={@now.goal} value={@now.filled}></progress>
    if @now.breath is some(breath) { <p class="left"><b>{breath}</b>" breath"</p> }
    if @now.flicks is some(flicks) {
      <p class="left">
        <b>{flicks}</b>if flicks == 1 { " flick left" } else { " flicks left" }
      </p>
    }
  </header>
}

fn advice_in(world: World) -> coach.Advice { coach.advice(world.game, world.pod.is_playing()) }

pub view Advice() {
  live advice = advice_in(session.visit.world())

  <p class="advice glass" class.urgent={@advice is :pass | :cheer} role="status">{@advice.text}</p>
}

pub view CountOfAir() {
  live count = Ledger(session.visit.world().game)

  <footer class="ledger">{@count.text()}</footer>
}
