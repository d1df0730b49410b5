# Reviews

## 2027-01-08, at d00363d

**Tried.** The built page in Chromium with a mouse, two buttons at once, fingers and keys, and its pictures on a software GPU from 360 to 960 pixels wide. Five minutes of random gardening at Hurry, with the window resized down to one pixel, on a scratch copy that checked the grip, reach, burrow, matter and head-count rules four times a second in the browser. Three hours of a lawn that's left alone. A full lawn raked to the middle, which kept 60 frames a second at Hurry with no drawing. The panels with five-digit figures, from 320 pixels wide. Holding and letting go of many worms' leaves. Nothing panicked, and no proved rule broke. Lifting the main button while the right one stays down does let go of a leaf. No real GPU was tried.

### Bug: letting go of a leaf that you've held still stamps, and the worms drop it

- **Input.** In a window of 960 by 600, wait 14 seconds, press Pause and Follow, and wait 6 seconds. Choose Pull, and press on the watched worm's birch leaf, at (557, 270), just after ending the pause. Keep still for ten seconds, and lift. The caption says "A tug of war with you and 1 neighbor" meanwhile. A mouse and a finger do the same.
- **Right answer.** The worms haul on. The ticket says that when you let go, "any worm that has hold of it hauls on", and so does README.md. Only a tap should stamp, and a ten-second tug of war isn't a tap.
- **What it did.** It put a bootprint on the leaf, and every worm nearby snapped back. The caption was "Resting in its burrow." within half a second. If the pointer goes 20 pixels away and back during the same hold, there's no stamp and they haul on.

### For the owner to decide

1. **Should a worm get its strength back while you hold its leaf?** It stops tiring, but one that was nearly spent gives up soon after you let go, though the ticket's case 3 has it haul the leaf home. I took 54 worms that were hauling alone, 45 to 75 mm from home, drew each leaf 40 mm away and let go. Nine gave up with no rival, and three of those within a second. One of the nine, worm 265 at 25 seconds of `World.step(0.1)`, hung on alone through a minute's hold and then gave up in 2.5 seconds.
2. **Should pressing Follow again find a worm that you haven't just seen?** It often goes back and forth between two, and a pause keeps it there. Wait 14 seconds, pause, and press it eight times: the caption alternates between a worm of 169 mm and one of 188 mm, both in a tug of war over a cherry leaf.
3. **Should a short walk leave a print?** A drag of less than 270 mm does nothing. So at 960 by 600, once Follow has closed in, Shift and an arrow never take a step.
4. **Should every tool stop when the main button is lifted?** Only Pull does. Press the main button and then the right one, lift the main one, and drag: Scatter goes on dropping leaves, though the right button should move the view.

## 2027-01-08, again, at 0084000

**Tried.** What the first review didn't, mostly on the built page in Chromium: changing tabs in the middle of a drag, lifting the button over the panels and outside the window, the keys when nothing has the focus, fingers that meet in a pinch, huge turns of the wheel, and leaving the page and coming back. Phones held sideways, larger fonts, and Follow at the lawn's edges. The ticket's case 5 on the real lawn. A real crash of the GPU's process, after which the picture came back. (After a second crash Chromium gave no GPU, and the page said so.) 900 stamps saved up in a pause, and Shift and an arrow held down to rake a full lawn at the widest view, which both stutter and then recover. At 360 by 740 the lower panels took at most 127 of their 148 pixels. Nothing panicked. No real GPU or phone was tried. The first review's bug and questions are still open, since no code has changed.

### Bug 1: on a phone held sideways, Follow puts the worm behind its own caption

- **Input.** The ticket's case 8 in a window of 740 by 300, which is about what the ticket's phone has left when it's sideways with an address bar. Open the page, wait ten seconds, press Follow, and wait three seconds.
- **Right answer.** "I can see the whole of the worm that it takes me to", as case 8 says, and the figures can be read.
- **What it did.** The caption lay across the middle of the window, and hid the whole worm. Only four violet dots showed above it, which is the ticket's "some dots and no worm". It also covered "All that fell" and all four of the worms' numbers. Following after 14 seconds did the same with another worm. At the full 740 by 360 that worm just cleared the caption, but the caption, hint and buttons took nearly half of the height.

### Bug 2: if the button is lifted in another tab, you go on holding the leaf

- **Input.** In a window of 960 by 600, wait 14 seconds, press Pause and Follow, and wait 6 seconds. Choose Pull, press on the watched worm's birch leaf, at (510, 300), and drag it a little. With the button still down, go to another tab, as Ctrl+Tab would. Lift the button there, come back, and end the pause from the keyboard. I did this through Chromium's DevTools protocol, and not with a real mouse. The page got `blur` and `lostpointercapture`, and then moves with no button down, but no `pointerup`.
- **Right answer.** The leaf stays where it was, and the worms haul on. The ticket says that you let go by lifting the button, and that "once I've let go, however that came about, the leaf is an ordinary one again".
- **What it did.** A minute later, with no button down, the caption still said "A tug of war with you and 1 neighbor". The leaf followed the bare pointer, and moving that to (900, 100) tore it from the worm. Scatter sticks in the same way: ten moves with no button down dropped 16 g of leaves, and a click ended it.

### For the owner to decide

1. **Should a worm notice a leaf that you offer it sooner?** Case 5 says that a searching worm finds it, but it usually goes home first. After five minutes of `World.step(0.1)`, I held a leaf 60 mm from a searching worm's hole, in a random direction, 60 times. That worm gripped it before going home in 11 tries. The middle wait was about a minute and a half, six took over five minutes, and one hadn't found it after twenty. In every try, it or a neighbor had gripped the leaf within two minutes.
2. **Should Follow keep a worm clear of the panels at the lawn's bottom edge?** The view can't go past the edge, so the worm may be behind the caption, hint and buttons. At 960 by 600, wait 25 seconds, pause, press + ten times and the down arrow until the view stops, and press Follow. Only a sliver of the worm shows, under the caption. Of 90 such tries, a second apart, four left both its hole and its head down among the panels.
3. **Should the buttons fit with a larger font?** With the browser's font at 20 pixels in place of 16, Pause is wholly off the right of a window that's 320, 360 or 640 pixels wide, and the page doesn't scroll. At 18 pixels it's cut off.
4. **Should a pinch on the buttons magnify the whole page?** It does, here to five times, with Chromium's emulated touch screen. A pinch on the lawn doesn't undo it, since that only zooms the lawn.
