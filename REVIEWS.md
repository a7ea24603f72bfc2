# Reviews

## 2027-01-08, at 299fee4, after "Breathe in"

One bug was found, on touch screens. No air, score or best was lost or miscounted.

### Bug: "Breathe in" does nothing while another finger is on the pool

- **Input.** On a touch screen at 390x844, choose trial 1, and hold one finger on the spot for a second. Keep it down, and tap "Breathe in" with a second finger. In a page test, after `choose(tab, 1)`:

      tab.finger_down(css("canvas"), 195.0, 420.0)
      wait(1s)
      tab.finger_down("Breathe in", 20.0, 10.0, finger: 2)
      tab.finger_up(finger: 2)

- **Right answer.** "100 = 100 breath + 0 loose + 0 in rings + 0 surfaced", and the hold goes on. The ticket says that one press draws the air back at once, and README.md that "a hold or a drag goes on through it". On a phone, a second finger is the only way to press during a hold or a drag.
- **What it did.** Nothing. The count stayed at "100 = 61 breath + 39 loose + 0 in rings + 0 surfaced". With the first finger lifted, a tap took all 39 back. The built page did the same with Chromium's emulated touch, during a hold, and during a drag at 844x390. No real phone was tried.

### For the owner to decide

Each of these was seen, and could trip a player up.

- **Should a double click on "Try again" or "Trial 1" blow air?** Its second click lands on the pool as a tap, so the trial began with 89 breath, and 88 another time. Left alone, the 11 units surfaced, which rules out three stars.
- **Should breathing in take a cargo that's being passed?** It's loose for about a third of a second. In trial 1, a ring held 89 units 80 steps after its flick. A second flick from 40 cm above it, and a breath in one step later, put all 100 back in the breath, with two flicks spent. Ten steps after that flick, it took 45.
- **Should Space close a result that has only just appeared?** After a click on "Breathe in", Space presses that button. If the trial then ends by itself, the same key presses "Try again".
- **Should the keys work on other layouts?** The key in I's place does nothing when it types "ш" or "ı". Nor does Shift+I, though Caps Lock is fine.
- **Should the panels make way in small windows?** At 320x454, the toolbar covers the spot of trials 4 and 5, and "Breathe in" covers part of the hoop of trials 1 to 3. At 500x500 it overlaps trial 2's. At 375x553, the toolbar ends 0.7 m above the spot of trials 4 and 5, where the first drag begins. Eleven other sizes were clear.

### What was tried, and held

- **The built page in Chromium,** by mouse, touch and keyboard: a drag let go outside the window, a right click during a hold, a dialog opened during a hold, Escape and Enter held down, and a lost GPU in a trial and behind the help.
- **Bests:** two tabs, a worse result after a better one, a reload, and a browser that refuses storage.
- **The rules:** 300 random trials with breaths in. The air totaled 100 at every step, and each trial ended. The open pool ran for ten minutes in a narrow window and a very wide one, and for a minute with B held down and five flicks a second.
- **The advice:** passing 0.25, 0.5 or 0.75 seconds after being told to reached each trial's goal in at least 15 runs of 20.
- **The warning:** of 155 whirls that leaked a second or more after their last catch, all but two were circled for at least half a second. Those two were breaking on the surface, and were circled for 28 steps.

One page test that went through many window sizes hung at 375x553. That size then worked in a second test and on the built page, so it isn't counted as a bug.

### What's called proved

In a scratch copy, `stet prove` still passed with all of these slips at once. README.md now says that these parts are only tested.

- Hiding the page finishes the trial.
- Breathing in acts on a copy of the game, and so takes no air.
- No loaded whirl is ever about to leak.
- A pass begins from 8 m away, with 1 mm/s more pull.
- The floor is 12 m deep.

## 2027-01-08, at d34a20a, a second look

Two more bugs were found, both in the dialogs on phones. No air, score or best was lost or miscounted. The code hasn't changed since the review above, so its bug is still open. Touch was emulated in Chromium, on the built page, and no real phone was tried.

### Bug: zooming in on a dialog leaves the page stuck, with no button in view

- **Input.** On a touch screen at 390x844, tap "How to play". Spread two fingers on the lower part of the text, from 100 to 200 pixels apart around (195, 560), which zooms in 1.5 times. Tap "Dive in", and then pinch to zoom out.
- **Right answer.** The whole pool and its buttons come back, by themselves or with that pinch. A player who enlarges the help to read it has to be able to go on and choose a trial, finish one or open the help again.
- **What it did.** It stayed zoomed in on the middle of the pool. The score, the advice, the count of air and every button were off the screen, "Finish" and "Breathe in" included. Pinching, dragging, a double tap, turning the phone and a reload all left it so. In trial 1, the pinch also spent a flick and 12 units of breath. Zooming in on the list of trials and then choosing one hid every button too.

### Bug: in a short window, the help opens at its end

- **Input.** At 844x390, a phone on its side, tap "How to play".
- **Right answer.** The help begins with its title and step 1, as it does at 390x844 and 960x600.
- **What it did.** It opened 214 pixels down, so that its first line was "4. Each unit of air…". The goal, and how to blow, flick and pass, were out of sight until it was scrolled back up. It opened at its end at 667x331, 375x553 and 320x568 too, and by mouse at 640x400.

### For the owner to decide

- **Should Start over clear the open pool's dye?** Press B, B and F, and start over a second and a half later, before anything scores. The old ring's two curls hang in the new game's water, and look like a ring that isn't there.
- **Should a pass forgive a miss to the left as much as one to the right?** Trial 1 is the same on both sides. With the whole breath, a flick straight down from half a meter above the spot, and two passes 85 steps apart, missing by 50 cm to the right scored 95 on average in 40 runs, and to the left 80. At 40 cm it was 97 and 91, and up to 30 cm there was no real difference.
- **Should a hold end once the mouse moves with no button down?** README.md says that switching windows doesn't end one. With the release left out, as if another window had taken it, a trial blew its whole breath. No real switch of windows was tried.
- **Should turning the sound on wake it?** Once its audio had been suspended, turning the sound off and on left it suspended. That was done by script, as a phone may do for a call.

### What was tried, and held

- **Bests:** one that's saved while another tab is frozen, or is away and then comes back by Back, and one that's earned just after the site's data was cleared. A paused trial outlasted leaving and coming Back.
- **Dialogs:** the arrows scroll the help, B does nothing behind it, and a hold that's let go behind it ends. The list of trials and the result fit or scroll at seven sizes. Escape leaves a result, though a tooltip that's still closing can take the first press.
- **Passing:** 1,500 passes from within 20 cm, aimed at the hoop in all five trials, slanted and in the current. Each took over the whole cargo.
- **Stars:** a random search scored 100 in every trial, and never scored with just one flick.
- **Long play:** the dolphins kept filling hoops through two hours of steps, in a narrow window and a wide one, past the clock's restart at 110 minutes. In Chromium, with drawing skipped, memory stayed level through 300 restarts of a trial and 150 seconds of the open pool.
- **Sound and picture:** the sound peaked at 0.37 of full scale in a won trial and in the open pool, so it didn't clip. The night looked right at 1600x450.

As the issue asked, this review didn't go over what README.md calls proved.
