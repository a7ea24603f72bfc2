// The list of trials, and a trial's result.
import icons { Icon }
import widgets/dialog
import ./results
import ./rules/bests
import ./rules/outcome { Outcome }
import ./rules/trial { Trial }
import ./session

// If a button had the focus afterward, Space would press it, and that might be Finish.
fn play(trial: Trial) {
  session.begin(trial)
  Window.focus("pool")
}

fn go_to_open_pool() {
  session.leave()
  Window.focus("pool")
}

pub view Chooser(on.close) {
  <dialog.Dialog aria-label="Choose a trial" on.close={on.close()}>
    <h2>"Five trials, each on one breath"</h2>
    <p>"You have 100 units of air and a few flicks. Reach a trial's goal to open the next."</p>
    <ul class="list trials">
      for trial in Trial.all { <Choice trial={trial}/> }
    </ul>
    <footer><button on.click={on.close()}>"Close"</button></footer>
  </dialog.Dialog>
}

view Choice(trial: Trial) {
  live best = bests.best(results.kept, trial)
  live is_open = bests.is_open(results.kept, trial)

  <li>
    <button class.primary={@is_open} disabled={not @is_open} on.click={play(trial)}>
      if not @is_open { <Icon name={icons.lock}/> }
      "Trial {trial.number()}"
    </button>
    <div>
      <div class="best">{describe_best(@best)}</div>
      <small>
        "Goal {trial.goal}, {trial.flicks} flicks"
        if trial.current.is_flowing() { ", a current" }
      </small>
    </div>
    <Stars count={@best?.stars() else 0}/>
  </li>
}

pub view Ending(played: Outcome) {
  live next = played.trial.next()

  <dialog.AlertDialog
    class="result"
    aria-label="Result"
    aria-describedby="result"
    on.close={go_to_open_pool()}
  >
    <div id="result">
      <h2>"Trial {played.trial.number()} is over"</h2>
      <Stars count={played.stars()}/>
      <p class="played">{describe(played)}</p>
      <p class="best">
        if results.is_new_best {
          "A new best!"
        } else {
          "{describe_best(bests.best(results.kept, played.trial))}"
        }
      </p>
      <small>"{played.trial.goal} earns one star, 90 two and 100 three."</small>
    </div>
    if results.has_save_failed {
      <p class="alert warning" role="alert">
        "Saving failed, so your new bests last only until this page closes."
      </p>
    }
    <footer>
      <button on.click={play(played.trial)}>"Try again"</button>
      if @next is some(next) and bests.is_open(results.kept, next) {
        <button class="primary" on.click={play(next)}>"Next trial"</button>
      }
      <button on.click={go_to_open_pool()}>"Open pool"</button>
    </footer>
  </dialog.AlertDialog>
}

fn describe(played: Outcome) -> Text {
  "{played.score} scored in {played.flicks.with_noun("flick", "flicks")}"
}

fn describe_best(best: Outcome?) -> Text {
  if best is some(it) { "Best: {describe(it)}" } else { "No best yet" }
}

view Stars(count: Int) {
  <span class="stars" role="img" aria-label="{count} of 3 stars">
    for place in 1..=3 {
      <span class.earned={place <= count}><Icon name={icons.star}/></span>
    }
  </span>
}
