# Reviews

## 2027-01-08, at d00363d

**Tried.** The built page in Chromium with a mouse, two buttons at once, fingers and keys, and its pictures on a software GPU from 360 to 960 pixels wide. Five minutes of random gardening at Hurry, with the window resized down to one pixel, on a scratch copy that checked the grip, reach, burrow, matter and head-count rules four times a second in the browser. Three hours of a lawn that's left alone. A full lawn raked to the middle, which kept 60 frames a second at Hurry with no drawing. The panels with five-digit figures, from 320 pixels wide. Holding and letting go of many worms' leaves. Nothing panicked, and no proved rule broke. Lifting the main button while the right one stays down does let go of a leaf. No real GPU was tried.

### Bug: letting go of a leaf that you've held still stamps, and the worms drop it

- **Input.** In a window of 960 by 600, wait 14 seconds, press Pause and Follow, and wait 6 seconds. Choose Pull, and press on the watched worm's birch leaf, at (557, 270), just after ending the pause. Keep still for ten seconds, and lift. The caption says "A tug of war with you and 1 neighbor" meanwhile. A mouse and a finger do the same.
- **Right answer.** The worms haul on. The ticket says that when you let go, "any worm that has hold of it hauls on", and so does README.md. Only a tap should stamp, and a ten-second tug of war isn't a tap.
- **What it did.** It put a bootprint on the leaf, and every worm nearby snapped back. The caption was "Resting in its burrow." within half a second. If the pointer goes 20 pixels away and back during the same hold, there's no stamp and they haul on.

### For the owner to decide

1. **Should a worm get its strength back while you hold its leaf?** It stops tiring, but one that was nearly spent gives up soon after you let go, though the ticket's case 3 has it haul the leaf home. I took 54 worms that were hauling alone, 45 to 75 mm from home, drew each leaf 40 mm away and let go. Nine gave up with no rival, and three of those within a second. One of the nine, worm 265 at 25 seconds of `World.step(0.1)`, hung on alone through a minute's hold and then gave up in 2.5 seconds.
2. **Should pressing Follow again find a worm that you haven't just seen?** It often goes back and forth between two, and a pause keeps it there. Wait 14 seconds, pause, and press it eight times: the caption alternates between a worm of 169 mm and one of 188 mm, both in a tug of war over a cherry leaf.
3. **Should a short walk leave a print?** A drag of less than 270 mm does nothing. So at 960 by 600, once Follow has closed in, Shift and an arrow never take a step.
4. **Should every tool stop when the main button is lifted?** Only Pull does. Press the main button and then the right one, lift the main one, and drag: Scatter goes on dropping leaves, though the right button should move the view.
