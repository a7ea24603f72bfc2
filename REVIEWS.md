# Reviews

## 2027-01-08, at 299fee4, after "Breathe in"

One bug was found, on touch screens. No air, score or best was lost or miscounted.

### Bug: "Breathe in" does nothing while another finger is on the pool

- **Input.** On a touch screen at 390x844, choose trial 1, and hold one finger on the spot for a second. Keep it down, and tap "Breathe in" with a second finger. In a page test, after `choose(tab, 1)`:

      tab.finger_down(css("canvas"), 195.0, 420.0)
      wait(1s)
      tab.finger_down("Breathe in", 20.0, 10.0, finger: 2)
      tab.finger_up(finger: 2)

- **Right answer.** "100 = 100 breath + 0 loose + 0 in rings + 0 surfaced", and the hold goes on. The ticket says that one press draws the air back at once, and README.md that "a hold or a drag goes on through it". On a phone, a second finger is the only way to press during a hold or a drag.
- **What it did.** Nothing. The count stayed at "100 = 61 breath + 39 loose + 0 in rings + 0 surfaced". With the first finger lifted, a tap took all 39 back. The built page did the same with Chromium's emulated touch, during a hold, and during a drag at 844x390. No real phone was tried.

### For the owner to decide

Each of these was seen, and could trip a player up.

- **Should a double click on "Try again" or "Trial 1" blow air?** Its second click lands on the pool as a tap, so the trial began with 89 breath, and 88 another time. Left alone, the 11 units surfaced, which rules out three stars.
- **Should breathing in take a cargo that's being passed?** It's loose for about a third of a second. In trial 1, a ring held 89 units 80 steps after its flick. A second flick from 40 cm above it, and a breath in one step later, put all 100 back in the breath, with two flicks spent. Ten steps after that flick, it took 45.
- **Should Space close a result that has only just appeared?** After a click on "Breathe in", Space presses that button. If the trial then ends by itself, the same key presses "Try again".
- **Should the keys work on other layouts?** The key in I's place does nothing when it types "ш" or "ı". Nor does Shift+I, though Caps Lock is fine.
- **Should the panels make way in small windows?** At 320x454, the toolbar covers the spot of trials 4 and 5, and "Breathe in" covers part of the hoop of trials 1 to 3. At 500x500 it overlaps trial 2's. At 375x553, the toolbar ends 0.7 m above the spot of trials 4 and 5, where the first drag begins. Eleven other sizes were clear.

### What was tried, and held

- **The built page in Chromium,** by mouse, touch and keyboard: a drag let go outside the window, a right click during a hold, a dialog opened during a hold, Escape and Enter held down, and a lost GPU in a trial and behind the help.
- **Bests:** two tabs, a worse result after a better one, a reload, and a browser that refuses storage.
- **The rules:** 300 random trials with breaths in. The air totaled 100 at every step, and each trial ended. The open pool ran for ten minutes in a narrow window and a very wide one, and for a minute with B held down and five flicks a second.
- **The advice:** passing 0.25, 0.5 or 0.75 seconds after being told to reached each trial's goal in at least 15 runs of 20.
- **The warning:** of 155 whirls that leaked a second or more after their last catch, all but two were circled for at least half a second. Those two were breaking on the surface, and were circled for 28 steps.

One page test that went through many window sizes hung at 375x553. That size then worked in a second test and on the built page, so it isn't counted as a bug.

### What's called proved

In a scratch copy, `stet prove` still passed with all of these slips at once. README.md now says that these parts are only tested.

- Hiding the page finishes the trial.
- Breathing in acts on a copy of the game, and so takes no air.
- No loaded whirl is ever about to leak.
- A pass begins from 8 m away, with 1 mm/s more pull.
- The floor is 12 m deep.
