#!/usr/bin/env python3
"""Only the mouse's main button blows or flicks.

A page test can't hold down any other, so this drives Chromium itself.
"""
import chromium

# In a window of 960x600, these are trial 1's spot, and 2 m below it.
SPOT, BELOW = {"x": 480, "y": 235}, {"x": 480, "y": 335}


def hold_and_drag(tab, button):
    """Holds the button on the spot for at least half a second, drags down and lets go."""
    tab.call("Input.dispatchMouseEvent", type="mousePressed", button=button, clickCount=1, **SPOT)
    tab.wait_frames(30)
    tab.call("Input.dispatchMouseEvent", type="mouseMoved", button=button, **BELOW)
    tab.call("Input.dispatchMouseEvent", type="mouseReleased", button=button, clickCount=1, **BELOW)
    tab.wait_frames(3)


with chromium.command() as command, chromium.Tab(command) as tab:
    tab.call("Emulation.setDeviceMetricsOverride",
             width=960, height=600, deviceScaleFactor=1, mobile=False)
    tab.open_pool()
    for label in ["Trials", "Trial 1"]:
        tab.press(label)

    for button in ["right", "middle"]:
        hold_and_drag(tab, button)
        assert tab.supplies() == [100, 3], f"the {button} button left {tab.supplies()}"

    hold_and_drag(tab, "left")
    breath, flicks = tab.supplies()
    assert breath < 100 and flicks == 2, f"the main button left {breath} and {flicks}"
