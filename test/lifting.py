#!/usr/bin/env -S python3 -B
"""Scatter stops when the main button comes up, even if the page is never sent a pointerup."""
from chromium import open_tab


def fallen(tab):
    tab.settle()
    return tab.evaluate("document.querySelector('.fallen dd').textContent")


def in_another_tab(tab):
    other = tab.call("Target.createTarget", url="about:blank")["targetId"]
    tab.wait_until("document.hidden")
    tab.call("Target.closeTarget", targetId=other)
    tab.call("Target.activateTarget", targetId=tab.target)
    tab.wait_until("!document.hidden")
    tab.mouse("mouseMoved", 700, 400)


def in_another_window(tab):
    tab.evaluate("dispatchEvent(new Event('blur'))")
    tab.mouse("mouseMoved", 700, 400, "left", 1)  # The drag is over even if the button is down again.


def with_no_event_at_all(tab):
    tab.mouse("mouseMoved", 700, 400)


def while_the_right_one_is_down(tab):
    tab.mouse("mousePressed", 400, 400, "right", 3)
    tab.mouse("mouseReleased", 400, 400, "left", 2)
    tab.mouse("mouseMoved", 700, 400, "right", 2)
    tab.mouse("mouseReleased", 700, 400, "right", 0)


def just_before_the_next_press(tab):
    pass


def scatter(tab):
    before = fallen(tab)
    tab.mouse("mousePressed", 300, 400, "left", 1)
    tab.mouse("mouseMoved", 400, 400, "left", 1)
    return fallen(tab) != before


with open_tab() as tab:
    tab.resize(960, 600)
    tab.visit()
    assert tab.click("Pause") and scatter(tab)
    for lift in [in_another_tab, in_another_window, with_no_event_at_all, while_the_right_one_is_down,
                 just_before_the_next_press]:
        before = fallen(tab)
        lift(tab)
        assert fallen(tab) == before, f"leaves fell after the button was lifted {lift.__name__}"
        assert scatter(tab), f"a press did nothing after the button was lifted {lift.__name__}"

    # The drag goes on if it's only the right button that comes up.
    before = fallen(tab)
    tab.mouse("mousePressed", 400, 400, "right", 3)
    tab.mouse("mouseReleased", 400, 400, "right", 1)
    tab.mouse("mouseMoved", 500, 400, "left", 1)
    assert fallen(tab) != before, "a right click ended the drag"
