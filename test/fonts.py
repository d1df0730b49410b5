#!/usr/bin/env -S python3 -B
"""The panels fit with a larger font, which is a setting of the browser that a test's tab lacks."""
from chromium import open_tab


def set_font(tab, pixels):
    tab.call("Page.setFontSizes", fontSizes={"standard": pixels})
    tab.visit()


with open_tab() as tab:
    for font in [20, 24]:
        set_font(tab, font)
        for width in [320, 360, 640]:
            tab.resize(width, 740)
            assert tab.click("Pause"), f"Pause can't be pressed at {width} by 740, with a font of {font}"
            assert not tab.click("Pause")
