#!/usr/bin/env -S python3 -B
"""The panels fit with a larger font, which is a setting of the browser that a test's tab lacks."""
from chromium import open_tab

WIDTHS = [320, 340, 360, 390, 412, 440, 479, 480, 540, 568, 620, 640, 740, 800, 932, 960, 1280]
HEIGHTS = [300, 360, 430, 480, 501, 568, 640, 740, 800]

# Gives the panels their longest words, and says what's wrong with them.
FAULTS = """(() => {
    const all = selector => [...document.querySelectorAll(selector)]
    all('.caption')[0].textContent = 'Feeling a sweetgum leaf. The narrowest point so far is 28.8 mm, '
        + 'and its hole is 12.5 mm. This worm is 200 mm long, and has taken 100 leaves home.'
    all('.hint')[0].textContent = 'Drag to walk over the lawn. Tap to stamp. Scroll or pinch to zoom.'
    for (const figure of all('.balance dd')) figure.textContent = '88,888.888 g'
    for (const figure of all('.population dd')) figure.textContent = '8,888'

    const box = element => element.getBoundingClientRect()
    const isIn = (a, b) => a.left >= b.left && a.right <= b.right && a.top >= b.top && a.bottom <= b.bottom
    const overlap = (a, b) => Math.min(a.right, b.right) - Math.max(a.left, b.left) > 0.1
        && Math.min(a.bottom, b.bottom) - Math.max(a.top, b.top) > 0.1
    const name = element => element.textContent.slice(0, 12), faults = []
    for (const group of [all('.glass'), all('h1, dt, dd, button')]) {
        group.forEach((element, index) => {
            const outer = element.parentElement.closest('.glass') ?? all('canvas')[0]
            if (!isIn(box(element), box(outer))) faults.push(`${name(element)} sticks out`)
            if (element.scrollWidth > element.clientWidth) faults.push(`${name(element)} overflows`)
            for (const other of group.slice(0, index)) {
                if (overlap(box(element), box(other))) faults.push(`${name(element)} covers ${name(other)}`)
            }
        })
    }

    if (all('.glass').length != 4 || all('button').length != 9) faults.push('something is missing')
    return faults
})()"""

LABEL_SIZE = "parseFloat(getComputedStyle(document.querySelector('button')).fontSize)"

with open_tab() as tab:
    faults = []
    for font in [16, 18, 20, 22, 24]:
        tab.call("Page.setFontSizes", fontSizes={"standard": font})
        tab.resize(960, 740)
        tab.visit()
        tab.click("Follow")
        for width in [320, 360, 640]:
            tab.resize(width, 740)
            if [tab.click("Pause"), tab.click("Pause")] != [True, False]:
                faults.append(f"font {font}, {width} by 740: Pause can't be pressed")
            if tab.evaluate(LABEL_SIZE) < 0.59 * font:
                faults.append(f"font {font}, {width} by 740: the labels haven't grown with the font")

        tab.resize(960, 740)
        assert tab.click("Pause")
        for is_touch in [True, False]:  # Buttons are taller on a touch screen.
            tab.call("Emulation.setTouchEmulationEnabled", enabled=is_touch)
            for width in WIDTHS:
                for height in HEIGHTS:
                    tab.resize(width, height)
                    faults += [f"font {font}, {width} by {height}: {fault}" for fault in tab.evaluate(FAULTS)]

    assert not faults, f"{len(faults)} faults, such as:\n" + "\n".join(faults[:20])
