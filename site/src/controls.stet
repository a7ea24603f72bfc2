// The buttons, the keys, and the help that lists them.
import browser
import icons { Icon }
import shading { vec2 }
import widgets/dialog
import widgets/shortcuts { Command }
import widgets/tooltips
import ./session
import ./sound
import ./tail { Order }
import ./trials

type Request = tail(Order) | breathe_in

const commands: List<Command<Request>> = [
  Command { id: :tail(:blow), label: "Blow bubbles", keys: "b" },
  Command { id: :breathe_in, label: "Breathe in, during a trial", keys: "i" },
  Command { id: :tail(:flick), label: "Flick a ring", keys: "f" },
  Command { id: :tail(:move(vec2(-0.5, 0))), label: "Move left", keys: "left" },
  Command { id: :tail(:move(vec2(0.5, 0))), label: "Move right", keys: "right" },
  Command { id: :tail(:move(vec2(0, -0.5))), label: "Move up", keys: "up" },
  Command { id: :tail(:move(vec2(0, 0.5))), label: "Move down", keys: "down" },
  Command { id: :tail(:turn(0.26)), label: "Turn clockwise", keys: "a" },
  Command { id: :tail(:turn(-0.26)), label: "Turn counterclockwise", keys: "d" },
  Command { id: :tail(:add_pull(400)), label: "Make the flick stronger", keys: "w" },
  Command { id: :tail(:add_pull(-400)), label: "Make the flick gentler", keys: "s" },
]

var listener = shortcuts.Listener()

pub fn press_key(event: KeyEvent) {
  request = @listener.press(event, commands) else return
  match request {
    // A key that's held down would otherwise pile rings on top of each other.
    :tail(order) => if not (event.repeat and order is :flick) { session.obey(order) }
    :breathe_in => session.breathe_in()
  }
}

pub view Toolbar() {
  <div class="tools glass">
    if session.visit.attempt is none {
      <button class="ghost" on.click={session.open(:trials)}>"Trials"</button>
    } else {
      <button class="ghost" on.click={session.finish()}>"Finish"</button>
    }
    <Tool
      label="Sound"
      icon={if sound.is_on { icons.volume_2 } else { icons.volume_x }}
      aria-pressed={sound.is_on}
      on.click={sound.toggle()}
    />
    <Tool label="Start over" icon={icons.rotate_ccw} on.click={start_over()}/>
    <Tool label="How to play" icon={icons.circle_question_mark} on.click={session.open(:help)}/>
  </div>
}

// This is far from the toolbar, where a hurried press might land on Finish.
pub view BreatheIn() {
  // A browser makes no click of a tap while another finger is down. So a finger presses the button
  // as it lifts, and any click that follows is the same press. A key's click has no count.
  var has_finger_pressed = false

  fn lift(event: PointerEvent) {
    @has_finger_pressed =
      event.touch and 0 <= event.x <= event.width and 0 <= event.y <= event.height
    if @has_finger_pressed { session.breathe_in() }
  }

  fn click(event: PointerEvent) {
    if event.click_count == 0 or not @has_finger_pressed { session.breathe_in() }
  }

  if session.visit.attempt is not none {
    <div class="breathe glass">
      <button
        class="ghost"
        aria-keyshortcuts="I"
        on.pointerup={lift(event)}
        on.click={click(event)}
      >
        "Breathe in"
      </button>
    </div>
  }
}

pub view Overlays() {
  <tooltips.Tooltips/>
  if session.visit.dialog is :help { <Help on.close={session.close_dialog()}/> }
  if session.visit.dialog is :trials { <trials.Chooser on.close={session.close_dialog()}/> }
  if session.visit.outcome is some(played) { <trials.Ending played={played}/> }
}

// A browser scrolls a dialog to the control that gets the focus, which may be at its end.
task open_dialogs_at_top {
  loop {
    await Window.wait_for_match("dialog[open]")
    if document.query_selector("dialog[open]") is some(opened) { opened.scroll_top = 0 }
  }
}

pub action start_over() {
  skip if running

  if session.visit.world().game.pool.tally.score > 0 {
    session.open(:question)
    is_sure = await dialog.confirm(
      "Start over?",
      detail: if session.visit.attempt is none {
        "Your score and all of the air will be lost."
      } else {
        "This trial will begin again, and its score won't be recorded."
      },
      accept: "Start over",
      decline: "Keep playing",
      is_destructive: true,
    )
    session.close_dialog()
    if not is_sure { return }
  }

  session.start_over()

  // If the button kept the focus, Space would wipe the new game too.
  Window.focus("pool")
}

view Tool(label: Str, icon: icons.Drawing, ...button) {
  <button class="ghost icon" aria-label={label} data-tip={label} ...><Icon name={icon}/></button>
}

view Help(on.close) {
  <dialog.Dialog aria-label="Instructions" on.close={on.close()}>
    <h2>"Take the air down through the hoop"</h2>
    <ol>
      <li>
        "Hold still to blow bubbles, or find some above a jar. New air is only in the shallows."
      </li>
      <li>"Drag and let go to flick a ring. Its two whirls gather the bubbles and carry them."</li>
      <li>
        "A ring fades, and drops a large cargo sooner. Flick a fresh one on top of it to take over."
      </li>
      <li>"Each unit of air that goes down through the hoop scores once, and turns gold."</li>
    </ol>
    <p>
      "In a trial, the jars are dry. You have one breath, which comes out at the marked spot, and a few flicks."
    </p>
    <p>
      "To take back the loose silver air within 2 m of that spot, press “Breathe in” or the key I. It's free. Gold air stays in the water."
    </p>
    <details>
      <summary>"Playing by keyboard"</summary>
      <shortcuts.Sheet commands={commands}/>
    </details>
    <footer><button class="primary" on.click={on.close()}>"Dive in"</button></footer>
  </dialog.Dialog>
}
