#!/usr/bin/env python3
"""No touch leaves a phone zoomed in with no way back.

A page test's zoom ends when its fingers lift, so this drives Chromium itself.
"""
import chromium

# A hold starts to blow after 14 steps.
FRAMES_TO_HOLD = 18


class Phone(chromium.Tab):
    """A tab with a touch screen. Places are in its pixels, whatever the zoom."""

    def open_pool(self):
        self.resize(390, 844)
        self.call("Emulation.setTouchEmulationEnabled", enabled=True, maxTouchPoints=5)
        super().open_pool()

    def resize(self, width, height):
        self.call("Emulation.setDeviceMetricsOverride",
                  width=width, height=height, deviceScaleFactor=1, mobile=True)

    def touch(self, *fingers):
        """Puts fingers down at these places, or moves them there. With none, it lifts them all."""
        points = [{"id": k, "x": x, "y": y} for k, (x, y) in enumerate(fingers)]
        self.call("Input.dispatchTouchEvent",
                  type="touchStart" if fingers else "touchEnd", touchPoints=points)

    def slide(self, starts, ends):
        for k in range(7):
            self.touch(*[(x + (to_x - x) * k / 6, y + (to_y - y) * k / 6)
                         for (x, y), (to_x, to_y) in zip(starts, ends)])
        self.touch()
        self.wait_frames(3)

    def scale(self):
        return self.ask("visualViewport.scale")

    def zoom_in(self):
        """Zooms as a browser may, whatever the page allows."""
        self.call("Emulation.setPageScaleFactor", pageScaleFactor=1.5)
        self.wait_for("visualViewport.scale > 1")
        self.wait_frames(3)

    def middle(self, selector):
        return self.ask(f"""(box => [box.x + box.width / 2, box.y + box.height / 2])(
          document.querySelector("{selector}").getBoundingClientRect())""")

    def out_of_view(self):
        return self.ask("""[".scoreboard", ".tools", ".breathe", ".ledger"].filter(panel => {
          const box = document.querySelector(panel).getBoundingClientRect(), view = visualViewport;
          return box.left < view.offsetLeft || box.right > view.offsetLeft + view.width
            || box.top < view.offsetTop || box.bottom > view.offsetTop + view.height;
        })""")


def across(x, y, gap):
    return [(x - gap / 2, y), (x + gap / 2, y)]


def along(x, y, gap):
    return [(x, y - gap / 2), (x, y + gap / 2)]


WIDE, NARROW = across(195, 420, 300), across(195, 420, 60)


def expect_way_back(phone, case):
    if phone.scale() > 1:
        phone.slide(WIDE, NARROW)
    found = (phone.out_of_view(), phone.supplies())
    assert found == ([], [100, 3]), f"{case}: out of view, and breath and flicks: {found}"


def zooms_that_begin_anywhere(phone):
    """Goes from the open pool to trial 1, spreading two fingers on and beside each dialog."""
    for opener, closer in [("Trials", "Trial 1"), ("How to play", "Dive in"), ("Finish", "Try again")]:
        phone.press(opener)
        for x, y in [(195, 560), phone.middle("dialog"), (195, 20)]:
            phone.slide(across(x, y, 100), across(x, y, 200))
        if not phone.ask('!!document.querySelector("dialog[open]")'):
            phone.press(opener)
        phone.press(closer)
        expect_way_back(phone, f"a spread after {opener}")

    for panel, line, gap in [(".tools", along, 100), (".breathe", across, 60)]:
        x, y = phone.middle(panel)
        phone.slide(line(x, y, gap), line(x, y, 200))
        expect_way_back(phone, f"a spread on {panel}")


def pinches_of_every_pace(phone):
    """Each prelude is the fingers that are down at each stage, and how long they then rest."""
    for prelude in [
        [],
        [(WIDE, FRAMES_TO_HOLD)],
        [(WIDE[:1], FRAMES_TO_HOLD)],
        [([(45, 300)], 1), (WIDE[:1], 1)],
    ]:
        phone.zoom_in()
        for fingers, frames in prelude:
            phone.touch(*fingers)
            phone.wait_frames(frames)
        phone.slide(WIDE, NARROW)
        assert phone.scale() == 1, f"a pinch after {prelude} didn't zoom out"
        expect_way_back(phone, f"a pinch after {prelude}")

    # The browser never takes this one over, since the fingers don't move.
    phone.zoom_in()
    phone.slide(WIDE, WIDE)
    expect_way_back(phone, "a pinch that was given up")


def a_zoom_that_outlasts_a_reload(phone):
    phone.zoom_in()
    phone.ask("window.isOld = true")
    phone.call("Page.reload")
    phone.wait_for('!window.isOld && !!document.querySelector(".tools")')
    for label in ["Trials", "Trial 1"]:
        phone.press(label)
    assert phone.scale() > 1
    expect_way_back(phone, "a reload")


def one_finger_still_plays(phone):
    phone.zoom_in()
    phone.slide([(195, 300)], [(195, 500)])
    assert phone.supplies() == [100, 2], "a drag made no ring while zoomed in"
    phone.slide([(195, 420)], [(195, 420)])
    breath = phone.supplies()[0]
    assert 84 <= breath <= 92, "a tap blew no puff while zoomed in"

    phone.slide(WIDE, NARROW)
    phone.touch((195, 420))
    phone.wait_for(f'document.querySelector(".left b").textContent < {breath}')
    phone.touch()


def a_hold_counts_as_a_tap(phone):
    for label in ["Finish", "Try again"]:
        phone.press(label)
    phone.zoom_in()
    phone.touch((195, 420))
    phone.wait_frames(60)
    assert phone.supplies() == [100, 3], "a hold blew while zoomed in"
    phone.touch()
    phone.wait_frames(3)
    breath, flicks = phone.supplies()
    assert 84 <= breath <= 92 and flicks == 3, f"a hold's lift left {breath} and {flicks}"
    phone.slide(WIDE, NARROW)


def a_dialog_scrolls(phone):
    phone.resize(844, 390)
    phone.press("How to play")
    phone.ask('document.querySelector("dialog").scrollTop = 0')
    phone.slide([(422, 300)], [(422, 100)])
    assert phone.ask('document.querySelector("dialog").scrollTop') > 100


def main():
    with chromium.command() as command, Phone(command) as phone:
        phone.open_pool()
        zooms_that_begin_anywhere(phone)
        pinches_of_every_pace(phone)
        a_zoom_that_outlasts_a_reload(phone)
        one_finger_still_plays(phone)
        a_hold_counts_as_a_tap(phone)
        a_dialog_scrolls(phone)


if __name__ == "__main__":
    main()
