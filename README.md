# The Lawn Clears Itself

A lawn at night, with 2,160 earthworms under a carpet of autumn leaves. Each worm keeps its tail in its burrow, feels along a leaf's edge, grips a narrow end and hauls it home, often against a neighbor. In about three minutes the carpet has become upright tufts. A few minutes later those are castings and dark earth, where clover and glowing toadstools come up, and in time lusher grass. Worms that are fed grow and breed, so a pile of leaves raises a colony, which eats it and dies away.

It's written in Stet, and needs a browser that has WebGPU.

    stet run     # serves it at http://127.0.0.1:8080
    stet prove   # proves the rules
    stet test    # takes a quarter of an hour or so, since the page's tests draw in software

`stet test --scripts` also runs the scripts in test/, which need Python 3 and Chromium.

## What you can do

- **Tap** to stamp, or press Space when no button has the focus. A tremor runs out, and the worms snap back.
- **Drag** to scatter leaves, to rake them, to pull one, to walk, or to look around, as the buttons choose. Shift and an arrow key make one such drag from the middle of the window. A drag ends, without a stamp, when you leave the page or the main button is no longer down, and the next press starts afresh. If the right button is still down, it goes on to move the view.
- **Scroll or pinch** to zoom, from one worm out to as much of the lawn as will fill the window. Two fingers, the right button, the arrow keys, + and - also move the view. Your lantern follows the pointer.
- **Point at a worm's head** to see its reach, its length and the leaves that it has taken home. The points that it has felt are violet, and the narrowest has a ring. **Follow** takes you to a worm that's worth watching, and then to the next.
- **Shake** the tree for a shower of leaves, **Hurry** the night to six times its speed, or **Pause** it. During a pause, scattered leaves hang in the air, Rake and Pull still work, and tremors and showers wait.

The figures say where the leaf matter is, how many worms and cocoons there are, and how many worms have hatched and left. The lawn holds 9,000 leaves at a time, and says when it's full. Every visit starts from the same carpet, and nothing is saved.

## The panels

No panel covers another, and every figure and button stays in the window, from 320 by 300 pixels up, with the browser's font at up to 24 pixels. The panels grow with that font as far as the window has room for them.

- **On a sideways phone,** which is a window that's at least 480 pixels wide, at most 500 high and wider than it's high, the figures and the hint are on the left, and the caption and the buttons on the right. There Follow centers on the worm's hole, and keeps its whole reach between the panels, so you see it from hole to head at any pace. Near the lawn's edges it can't, since the view stops there.
- **On an upright phone** the buttons take a second row if the font is too large for one. At 360 by 740 and the usual font, the caption, the hint and the buttons keep to the lowest fifth.

## Pulling a leaf

- **Taking it.** A press with Pull holds the topmost loose leaf there, by the place that you pressed. A tuft isn't loose, and a press on bare ground takes nothing. The leaf only comes to the top once you drag it, so a tap leaves it as it was, and stamps. But a press that has held a leaf for half a second or more isn't a tap. That's by your own clock, whether the lawn is paused or hurried. A leaf that's in the air is above those on the ground, and comes down when you drag it.
- **Dragging it.** It slides after the pointer without turning, stays on the lawn, and moves no other leaf. If the view moves while you hold it, it catches up when the pointer next moves.
- **The worms** find, feel and grip it like any other, but can't haul it or take it in, even over their own holes. One that has hold of it stretches after it and doesn't tire. Once it has hung on for a second of the lawn's time, without a break, it has its strength back, and will last at least as long as any worm that has just gripped. Each lasts a little longer by its own amount, so that a tug of war still has a winner. A shorter hold, or one during a pause, leaves it as strong as it was. It snaps back if a footstep startles it, or if you draw its handhold beyond its length. If it's watched, its caption says that it's in a tug of war with you, and it stays watched whichever worms the pointer passes.
- **Letting go.** You let go when you lift your finger or the button, put down a second finger, choose another tool or leave the page, and when the browser interrupts the touch. After a second finger or another tool, what's left of that drag moves the view. The leaf stays where it is and is an ordinary one again, and a worm that has hold of it hauls on. You hold one leaf at most, so Shift and an arrow let go of any that the pointer has, as well as their own.

## A worm's life

All times are the lawn's, so Hurry and Pause apply. Growing and breeding use no leaf matter.

- **Choosing.** A worm forgets a leaf when it goes home, and feels it afresh if it comes back. If the narrowest point that it has felt isn't an end, it feels on, and gives up if it can reach nothing better.
- **Growing.** A worm grows 1 mm for every 50 mg of its own castings, a little with each milligram, up to 200 mm. It never shrinks. Its girth and hole follow its length: the hole is 6.5 mm at 100 mm, and 12.5 mm at 200.
- **Cocoons.** With every third leaf that it takes home, a worm lays a cocoon on the lawn, within its reach, and at least 30 mm from every burrow and cocoon. It tries 120 places spread over its reach, and takes the free one that has the most loose leaves near it. If none is free, or worms and cocoons already number 4,000, that cocoon is forgone. Rakes and boots leave cocoons alone.
- **Hatching.** After 30 seconds a cocoon becomes a pale worm, 100 mm long, with a new burrow there. It darkens as it grows, until it's 160 mm long, and inherits nothing from any earlier worm.
- **Leaving.** The first 2,160 worms always stay. A hatched worm that has taken no leaf home for five minutes leaves for the deep, as soon as it's at home with nothing left to eat. Its burrow closes, watching it ends, and Follow goes on to another worm.
- **Grass.** Heaps and bare earth show the castings of about the last six minutes, even beside a burrow that has closed. Over older ones the grass grows back, lusher than before. They all still count as castings. Clover and toadstools go by all of a burrow's castings, and wither with the last of a closed burrow's heap.
- **Coming out.** A worm whose hole is covered stays under the leaves until it reaches open ground, so one in the middle of a pile can't be seen. Only the watched worm shows through the leaves that cover it, from hole to head: as a dusky shape with a broken outline under those that lie on the ground, and faintly behind tufts and falling ones. Cocoons and a watched worm's marks are drawn over the leaves.

## The rules

Each rule says what's proved about the simulation, and what's only tested. The gaps that they all share are under "Where the proofs stop".

### A worm grips the narrowest point that it has felt

- **Proved.** A worm remembers each point that it feels on its leaf, and nothing else, until it turns for home. The point that it grips is one of those, and none of them is narrower. That point is an end of the leaf, and fits the worm's hole. While it tugs, its mouth stays on that point, however the leaf is moved.
- **Only tested.** That a worm does grip an end that fits, since one that never gripped would satisfy the proofs. That a felt width is the leaf's real width, to within a quarter of a millimeter. That the points lie on the leaf's edge, that its ends are the stalk and the tips of the lobes, and that a worm feels every point that its head comes to.

A point's width is how much leaf crosses a small circle around it, whose radius is about a fifteenth of the leaf's length. So it's less than the leaf's breadth on a broad side, and twice the stalk's thickness partway along the stalk. Of two equally narrow points, a worm takes the later.

### A worm never reaches beyond its own length

- **Proved.** Its head is never farther from its tail than its length, and a move is refused exactly when it would go beyond that. Nothing moves a worm's tail, or shrinks the worm or its hole. Its length is always what it began with, plus 1 mm for each 50 mg of its own castings, up to 200 mm, and its hole is the one for that length.
- **Only tested.** Its girth, that it's drawn where it is, and that the curved body on the screen is no longer than the worm.

### A leaf enters only one burrow

- **Proved.** A worm only takes a leaf down its own burrow, and only if it's tugging that leaf. The tuft starts at that worm's hole, with the gripped point going in first. No two worms share a burrow. Once a leaf has entered a burrow, no other can have any of it, or any of its castings. Until it's all eaten, each leaf is on the lawn just once, either loose or as a tuft.
- **Only tested.** That a leaf is hauled all the way to the hole before it goes in, that its tuft stays and is drawn there, and that the first of two worms wins when both get a leaf home at once.

### Leaf matter adds up exactly

- **Proved.** The milligrams on the surface, underground and in castings always add up to all that has fallen, and each of the four figures counts what its name says. A new leaf adds just its own mass, or nothing if the lawn is full. A loose leaf is all on the surface. What has fallen never goes down, and nor do a burrow's castings, even once it has closed. The page never starts the world afresh during a visit.
- **Only tested.** That tufts do sink and get eaten, and that the page prints those figures and draws their shares.

"On the surface" includes leaves that are still in the air, and the part of a tuft that sticks out. Clover and toadstools only show how rich the earth is, and use no matter.

### The worms are all accounted for

- **Proved.** They always number 2,160, plus those that have hatched, less those that have left, and the first 2,160 are always there. A hatchling has a new burrow where its cocoon lay, and starts at 100 mm with no leaves and no castings. A worm leaves exactly when it's a hatched one, has gone unfed for five minutes, is at home and has nothing left in its burrow. No burrow closes while any of a leaf is in it.
- **Only tested.** That every cocoon stays where it was laid, and hatches after 30 seconds. That a worm's five minutes are counted rightly, from its hatching or its last leaf. That watching a worm ends when it leaves, and that the page prints those numbers.

### A cocoon always has room

- **Proved.** Every cocoon is on the lawn, and at least 30 mm from every open burrow and every other cocoon. Worms and cocoons never exceed 4,000. A worm earns a cocoon with exactly every third leaf that it takes home, and can only lay it within its reach. Nothing that you do moves or removes a cocoon.
- **Only tested.** That a worm lays just the cocoons that it earns, and does lay them if there's room, since one that never laid would satisfy the proofs. That it favors the side with more leaves.

### Your hand moves one leaf, and a worm hauls on when you let go

- **Proved.** You hold one leaf at most, and it's a loose one. Taking hold gets a leaf exactly when one is seen at that place. Dragging puts it on top, and changes no other leaf and none of the figures. No worm, footstep or shower moves it or takes it from you. A worm that's tugging it hangs on without tiring, unless it's startled or you draw its handhold out of reach. After a second of that, without a break, it has at least 48 seconds' strength, and a shorter hold leaves its strength as it was. A worm that has strength left keeps hold of a leaf that's still lying there, until it takes it in, is startled or has it moved out of reach. Taking hold and letting go, in themselves, change no leaf and no worm.
- **Only tested.** Which leaves are seen at a place, and that you get the topmost. That it follows the pointer and stays on the lawn. That worms find and grip it, and get it home afterward. How fast a worm spends its strength, and that a fresh grip has no more than 48 seconds' worth. That each way of letting go works, so that the rake never meets a held leaf, and that none of them stamps after half a second's hold. The caption, and that the worm stays watched.

### Where the proofs stop

Many of the proofs are about one action, such as a worm making a move, a burrow closing, or your hand taking a leaf. That the lawn and the controls use each action at the right time, and do nothing else besides, is only tested.

The proofs say nothing of a step that crashes or never ends, and either would stop the world. Some indexes and sums are only checked as the page runs. So are two mistakes that the code stops on: a new leaf with the number of one that's still there, and a tuft in the wrong burrow. The proof that the world is never started afresh relies on Stet's model of a page, which is experimental.

A worm that's startled is proved to let go of its leaf and start snapping back, unless it's at home already. Which worms a footstep startles, and that they get home, are only tested, as are all other motion, the camera, the controls and the shaders.

Tests run the lawn for six minutes, and garden it at random for eight, through a full lawn and new leaves that replace eaten ones, checking the rules as they go. They also leave it alone for half an hour, watch a raked pile for as long, and feed it until worms and cocoons number 4,000. The page's tests scatter, rake, pull, walk, stamp, pan, pinch, turn the wheel, press keys and change tabs in the middle of a drag. They keep the panels apart in windows from 320 by 300 pixels, the lower ones to a fifth of a phone, and a followed worm clear of them on a sideways one. Random runs of presses, lifts and lost events check that a tool acts only while its finger or button is down, and which presses stamp. They look in the picture for grass, leaves, worms over and under leaves, cocoons, pale hatchlings, holes, tufts, castings, earth, regrown grass, sprouts, bootprints, ripples, a pulled leaf, a watched worm's marks, its shape under leaves, and the lantern. A test's browser can click the right button, but can't drag with it or aim the wheel, so those two are tested with made-up events, and have been tried once in Chromium itself. Nor can it lose a lift, hold two buttons or change its font, so the scripts in test/ do those to the built page. Dew, shadows, the moon's dappling and a watched worm behind falling leaves have only been looked at. It hasn't been run on a real phone, and only on a software GPU, so its frame rate on a real one isn't known.

## The code

It's all in site/src.

- rules/ has the three modules that the proofs start from. They work in whole numbers, and no other module can write their fields. The claims in garden/ carry their rules on to every worm and leaf.
- garden/ is the simulation, which runs on the CPU. Start with behavior.stet, which is a worm's night, and then lawn.stet, where worms lay, hatch and leave. The worms feel the same leaf formulas, in species.stet, that the shaders draw.
- picture/ has the shaders, and scene.stet puts them in order. There are no images.
- world.stet joins the lawn to the camera and the tools, stage.stet runs it, and hands.stet and panels.stet are the controls.

The page uses Stet's look, icons and extra/gestures. It leaves out extra/zoomable, which magnifies a finished picture and takes every drag, where this canvas is redrawn at each scale and a drag is usually a tool. It leaves out widgets/tooltips, since every button has a label, and widgets/shortcuts, since extra/gestures already reads all the keys but Space. The figures are lists of terms, and not a table for extra/data_table.
