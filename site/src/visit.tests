import shading { vec2 }
import ./coach
import ./rules/outcome { played }
import ./scene/framing

fn step_visit(edit visit: Visit, steps: Int) {
  for _ in 0..steps { _ = visit.step() }
}

fn in_trial(trial: Trial) -> Visit {
  var visit = Visit(1.6, 1)
  visit.begin(trial, 2)
  visit
}

fn place(visit: Visit, x: F32, y: F32) -> Vec2 {
  framing.to_window(visit.world().camera, vec2(x, y))
}

fn flick_down(edit visit: Visit, x: F32, y: F32) {
  visit.press(place(visit, x, y))
  visit.drag(place(visit, x, y + 2))
  visit.release()
}

// Sends a few puffs down through a hoop in the middle.
fn score_some(edit visit: Visit) {
  for order in [Order.blow, :blow, :flick] { visit.obey(order) }
  step_visit(edit visit, 180)
  flick_down(edit visit, 0, 4.5)
  step_visit(edit visit, 240)
  expect visit.world().game.pool.tally.score > 0
}

test "a trial that's left alone doesn't end" {
  var visit = in_trial(:first)
  step_visit(edit visit, 3600)
  expect visit.outcome is none
}

test "a trial ends by itself just when the last of its breath has surfaced" {
  var visit = in_trial(:first)
  visit.press(place(visit, -3, 2))
  step_visit(edit visit, 240)
  visit.release()
  visit.obey(:blow)
  expect visit.world().game.pool.tally.blown == 100
  expect visit.world().game.pool.bubbles.all(loose => loose.at.x.abs() < 1)

  while not visit.world().game.pool.bubbles.is_empty() {
    expect visit.outcome is none
    step_visit(edit visit, 1)
  }

  expect visit.outcome == played(:first, 0, 0)
}

test "a trial ends by itself just when its last ring is gone, though there's breath left" {
  var visit = in_trial(:first)
  for k in 0..4 {
    flick_down(edit visit, F32(k) * 3 - 5, 3)
    step_visit(edit visit, 15)
  }

  expect visit.world().game.pool.rings.size == 3
  while not visit.world().game.pool.rings.is_empty() {
    expect visit.outcome is none
    step_visit(edit visit, 1)
  }

  expect visit.outcome == played(:first, 0, 3)
}

test "gold in the water doesn't keep a trial going, and silver in a ring does" {
  var visit = in_trial(:first)
  for _ in 0..13 { visit.obey(:blow) }
  flick_down(edit visit, 0, 2)
  step_visit(edit visit, 120)
  expect visit.world().game.pool.bubbles.is_empty() and visit.outcome is none

  flick_down(edit visit, 0, visit.world().game.pool.rings[0].center().y)
  step_visit(edit visit, 80)
  flick_down(edit visit, 0, visit.world().game.pool.rings[1].center().y)
  step_visit(edit visit, 180)
  expect visit.outcome == played(:first, 100, 3) and visit.world().game.pool.held_units() > 0
}

test "the open pool resumes as it was left, after a trial that's started over and finished" {
  var visit = Visit(1.6, 1)
  score_some(edit visit)
  for order in [Order.blow, :flick] { visit.obey(order) }
  step_visit(edit visit, 60)
  var left = copy visit.open_pool
  expect left.game.pool.held_units() > 0

  visit.begin(:first, 2)
  score_some(edit visit)
  visit.start_over(3)
  game = copy visit.world().game
  expect (game.pool.tally.score, game.breath(), game.flicks_left()) == (0, 100, 3)
  expect visit.outcome is none

  score_some(edit visit)
  visit.finish()
  visit.leave()
  for _ in 0..1200 {
    expect visit.world().game.pool == left.game.pool and visit.world().game.hoop == left.game.hoop
    expect visit.step() == left.step()
  }
}

test "a press that's down as a trial is chosen isn't still blowing when the open pool resumes" {
  var visit = Visit(1.6, 1)
  visit.press(vec2(0.5, 0.4))
  visit.begin(:first, 2)
  visit.release()
  expect visit.world().game.breath() == 100
  visit.finish()
  visit.leave()
  expect visit.world().tail.grip is none
}

test "the open pool plays on behind a dialog, and its press goes on" {
  var visit = Visit(1.6, 1)
  visit.press(vec2(0.5, 0.4))
  visit.open(each(Dialog.all))
  step_visit(edit visit, 60)
  expect visit.world().game.pool.tally.blown >= 24
}

test "a dialog ends a trial's hold or drag at no cost" {
  var visit = in_trial(:first)
  visit.press(vec2(0.5, 0.4))
  visit.drag(vec2(0.5, each(0.4, 0.8)))
  visit.open(:help)
  visit.close_dialog()
  step_visit(edit visit, 60)
  visit.release()
  expect (visit.world().game.breath(), visit.world().game.flicks_left()) == (100, 3)
}

type Input =
  | press(u8, u8)
  | drag(u8, u8)
  | release
  | cancel
  | blow
  | flick
  | breathe_in
  | resize(u8)
  | wait(u8)

fn give(edit visit: Visit, input: Input) {
  match input {
    :press(x, y) => visit.press(vec2(F32(x), F32(y)) / 255)
    :drag(x, y) => visit.drag(vec2(F32(x), F32(y)) / 255)
    :release => visit.release()
    :cancel => visit.drop_press_and_aim()
    :blow => for _ in 0..4 { visit.obey(:blow) }
    :flick => visit.obey(:flick)
    :breathe_in => visit.breathe_in()
    :resize(width) => visit.resize(0.2 + F32(width) / 50)
    :wait(steps) => step_visit(edit visit, steps / 4)
  }
}

test "nothing moves a trial that's behind a dialog or has ended" (
  trial: Trial,
  before: [Input; 8],
  dialog: Dialog?,
  behind: [Input; 8],
) {
  var visit = in_trial(trial)
  for input in before { give(edit visit, input) }
  if dialog is some(shown) { visit.open(shown) } else { visit.finish() }
  (pool, outcome) = (copy visit.world().game.pool, copy visit.outcome)
  for input in behind { give(edit visit, input) }
  if dialog is none { visit.start_over(3) }
  expect visit.world().game.pool == pool and visit.outcome == outcome
}

// ## Breathing in

test "a second after a flick, breathing in leaves the ring, its cargo and the flicks as they were" {
  var visit = in_trial(:first)
  for _ in 0..13 { visit.obey(:blow) }
  flick_down(edit visit, 0, 2)
  step_visit(edit visit, 60)
  rings = copy visit.world().game.pool.rings
  expect rings is [ring] and ring.units() > 0

  visit.breathe_in()
  expect visit.world().game.pool.rings == rings and visit.world().game.flicks_left() == 2
}

test "a breath that was taken back ten times still reaches the goal, in just its own flicks" {
  var visit = Visit(1.6, 1)
  visit.begin(:first, each(0..10))
  for _ in 0..10 {
    for _ in 0..13 { visit.obey(:blow) }
    expect visit.world().game.breath() == 0
    step_visit(edit visit, 30)
    visit.breathe_in()
    expect visit.world().game.breath() == 100
  }

  for _ in 0..13 { visit.obey(:blow) }
  flick_down(edit visit, 0, 2)
  for newest in 0..2 {
    step_visit(edit visit, 80)
    from = visit.world().game.pool.rings[newest].center()
    flick_down(edit visit, from.x, from.y)
  }

  step_visit(edit visit, 900)
  expect visit.outcome is some(result) and result.score >= 40 and result.flicks == 3
}

test "after any play, breathing in gains just the silver that's loose within 2 m of the spot" (
  trial: Trial,
  inputs: [Input; 12],
) {
  var visit = in_trial(trial)
  for input in inputs { give(edit visit, input) }
  if visit.outcome is not none { return }
  was = copy visit.world().game.pool
  near = was.bubbles.filter(loose => (loose.at - vec2(trial.spot_x, 2.5)).length() <= 2)

  visit.breathe_in()
  game = visit.world().game
  breath = game.breath() else panic("a trial has a breath")
  expect breath == 100 - was.tally.blown + near.sum(loose => loose.air.silver)
  expect breath + game.pool.loose_units() + was.held_units() + was.tally.surfaced.units() == 100
  expect game.pool.rings == was.rings and game.pool.flicks == was.flicks
}

test "in the open pool, breathing in takes no air, and doesn't interrupt the dolphins" {
  var visit = Visit(1.6, 1)
  while visit.world().game.pool.bubbles.size < 10 { step_visit(edit visit, 1) }
  before = copy visit.world().game.pool
  visit.breathe_in()
  expect visit.world().game.pool == before and visit.world().pod.is_playing()
}

fn ripple_radii(visit: Visit) -> List<F32> {
  visit.world().splashes.ripples.all.map(ripple => ripple.radius())
}

test "each press has a ripple that closes on the spot from 2 m, even with nothing in reach" {
  var visit = in_trial(:fourth)
  visit.breathe_in()
  step_visit(edit visit, 1)
  expect visit.world().splashes.ripples.all is [ripple] and ripple.at == vec2(3, 2.5)
  expect ripple_radii(visit)[0].is_near(2, 0.01)

  step_visit(edit visit, 27)
  visit.breathe_in()
  step_visit(edit visit, 1)
  expect ripple_radii(visit) is [first, second] and first < 0.2 and second.is_near(2, 0.01)
  step_visit(edit visit, 30)
  expect ripple_radii(visit).is_empty()
}

test "a press in the open pool or behind a dialog has no ripple, then or later" {
  var visit = if each(false, true) { in_trial(:first) } else { Visit(1.6, 1) }
  visit.open(each(Dialog.all))
  visit.breathe_in()
  visit.close_dialog()
  step_visit(edit visit, 1)
  expect ripple_radii(visit).is_empty()
}

// ## Passing

// The total score of 100 runs of trial 1, in which both passes miss to the right by this much.
fn total_missing_by(miss: F32) -> Int {
  var total = 0
  for seed in 0..100 {
    var visit = Visit(1.6, 1)
    visit.begin(:first, seed)
    for _ in 0..13 { visit.obey(:blow) }
    flick_down(edit visit, 0, 2)
    for newest in 0..2 {
      step_visit(edit visit, 85)
      from = visit.world().game.pool.rings[newest].center()
      flick_down(edit visit, from.x + miss, from.y)
    }

    while visit.outcome is none { step_visit(edit visit, 1) }
    total += visit.world().game.pool.tally.score
  }

  total
}

test "passes that miss to the left do as well as those that miss to the right" {
  set_time_limit(300s)
  (miss, least_average) = each((F32(0.4), 95), (F32(0.2), 97))
  (left, right) = (total_missing_by(-miss), total_missing_by(miss))
  expect min(left, right) >= least_average * 100 and (left - right).abs() <= 3 * 100
}

fn flick_at_hoop(edit visit: Visit, from: Vec2) {
  to = from + (visit.world().game.hoop.at - from).normalize_or_zero() * 2
  visit.press(place(visit, from.x, from.y))
  visit.drag(place(visit, to.x, to.y))
  visit.release()
}

// Passes from on top of the loaded ring, a third of a second after each time that it's advised.
fn score_by_advice(trial: Trial, seed: Int) -> Int {
  var visit = Visit(1.6, 1)
  visit.begin(trial, seed)
  visit.press(vec2(0.5, 0.5))
  while visit.world().game.breath() != 0 { step_visit(edit visit, 1) }
  visit.release()
  flick_at_hoop(edit visit, trial.spot() - vec2(0, 0.5))
  while visit.outcome is none {
    step_visit(edit visit, 1)
    if coach.advice(visit.world().game, false) is not :pass { continue }
    step_visit(edit visit, 20)
    from = visit.world().game.pool.rings.max_by(ring => ring.silver())?.center() else continue
    flick_at_hoop(edit visit, from)

    // The advice to pass stays up until the cargo has crossed over.
    step_visit(edit visit, 30)
  }

  visit.world().game.pool.tally.score
}

test "following the advice reaches each trial's goal in at least 15 runs of 20" {
  set_time_limit(300s)
  trial = each(Trial.all)
  expect List.filled_by(20, seed => score_by_advice(trial, seed)).count(it => it >= trial.goal)
    >= 15
}
