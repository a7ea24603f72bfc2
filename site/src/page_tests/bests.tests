// Saving bests, and reading them back.
import test_tabs { BrowserTab, becomes_true, css, wait }
import ./helpers/playing { choose, deliver, open_pool, save_elsewhere }
import ./helpers/reading { expect_fresh_first_trial, open_trials, points, result, scoreboard }

with test_tabs

fn listed_bests(tab: BrowserTab) -> List<Text> {
  tab.click("Trials")
  listed = tab.texts(css(".trials .best"))
  tab.click("Close")
  listed
}

fn reload(tab: BrowserTab) {
  tab.reload()
  tab.set_gpu_drawing(false)
  wait(100ms)
}

test "a best outlasts a reload, with its stars and the trial that it opened" {
  set_time_limit(300s)
  tab = open_pool()
  save_elsewhere(tab, 90, 2)
  choose(tab, 1)
  deliver(tab, 13)
  expect result(tab) == ["100 scored in 3 flicks", "A new best!"]
    and not tab.is_visible(css(".result .alert"))

  reload(tab)
  expect listed_bests(tab) == ["Best: 100 scored in 3 flicks"] + List<Text>.filled(4, "No best yet")
  tab.click("Trials")
  expect open_trials(tab) == ["Trial 1", "Trial 2"]
  expect tab.attribute(css(".trials li:first-child .stars"), "aria-label") == "3 of 3 stars"
  expect tab.count(css(".trials .earned")) == 3
}

test "a second tab's worse result leaves the first's best, and nonsense counts as no best" {
  set_time_limit(900s)
  (first, second) = (open_pool(), open_pool())
  for tab in [first, second] { choose(tab, 1) }
  deliver(first, 7)
  first.click("Finish")
  deliver(second, 5)
  second.click("Finish")
  higher = points(first)
  expect higher > points(second) >= 40
  expect result(first)[1] == "A new best!"
    and result(second)[1] == "Best: {higher} scored in 3 flicks"

  for tab in [first, second] {
    reload(tab)
    expect listed_bests(tab)[0] == "Best: {higher} scored in 3 flicks"
  }

  first.store_file("bests/1-{higher}-3", "nonsense".bytes)
  second.close()
  reload(first)
  expect listed_bests(first) == List<Text>.filled(5, "No best yet")
  choose(first, 1)
  expect_fresh_first_trial(first)
  deliver(first, 1)
  first.click("Finish")
  expect result(first)[1] == "A new best!"
}

test "if saving fails, the result says so, and the best lasts until the page closes" {
  set_time_limit(600s)
  tab = open_pool()
  tab.set_storage_full(true)
  choose(tab, 1)
  deliver(tab, 13)
  expect result(tab) == ["100 scored in 3 flicks", "A new best!"]
  expect tab.has_text(css(".result .alert"), "Saving failed")

  // Another tab's save makes this one read what's stored again.
  tab.click("Open pool")
  tab.set_storage_full(false)
  save_elsewhere(tab, 50, 3)
  tab.set_storage_full(true)
  wait(1s)
  expect listed_bests(tab)[0] == "Best: 100 scored in 3 flicks"
  choose(tab, 2)
  expect scoreboard(tab) == ["0 scored", "Trial 2: goal 50", "100 breath", "4 flicks left"]

  reload(tab)
  expect listed_bests(tab)[0] == "Best: 50 scored in 3 flicks"
}

test "a best that couldn't be saved is saved with the next, once there's room" {
  set_time_limit(600s)
  tab = open_pool()
  tab.set_storage_full(true)
  choose(tab, 1)
  deliver(tab, 1)
  tab.click("Finish")
  unsaved = points(tab)
  expect tab.is_visible(css(".result .alert"))

  tab.set_storage_full(false)
  tab.click("Try again")
  deliver(tab, 13)
  expect not tab.is_visible(css(".result .alert"))
  expect tab.stored_file("bests/1-{unsaved}-3") is not none
}

test "two tabs that end a trial at the same moment both keep the better result" {
  set_time_limit(900s)
  (first, second) = (open_pool(), open_pool())
  for tab in [first, second] { choose(tab, 1) }
  for (tab, puffs) in [(first, 7), (second, 5)] {
    for _ in 0..puffs { tab.press("b") }
  }

  for keys in ["up f", "down down down f", "down down down f"] {
    for tab in [first, second] {
      for key in keys.split(' ') { tab.press(key) }
    }

    wait(1400ms)
  }

  expect becomes_true(12s, () => not result(first).is_empty())
  higher = points(first)
  expect higher > points(second) >= 40 and not result(second).is_empty()
  for tab in [first, second] {
    reload(tab)
    expect listed_bests(tab)[0] == "Best: {higher} scored in 3 flicks"
  }
}
