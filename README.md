# The Lawn Clears Itself

A lawn at night, with 2,160 earthworms under a carpet of autumn leaves. Each worm keeps its tail in its burrow, feels along a leaf's edge, grips a narrow end and hauls it home, often against a neighbor. In about three minutes the carpet has become upright tufts. A few minutes later those are castings and dark earth, where clover and glowing toadstools come up, and in time lusher grass. Worms that are fed grow and breed, so a pile of leaves raises a colony, which eats it and dies away.

It's written in Stet, and needs a browser that has WebGPU.

    stet run     # serves it at http://127.0.0.1:8080
    stet prove   # proves the rules
    stet test    # takes a quarter of an hour or so, since the page's tests draw in software

## What you can do

- **Tap** to stamp, or press Space when no button has the focus. A tremor runs out, and the worms snap back.
- **Drag** to scatter leaves, to rake them, to pull one, to walk, or to look around, as the buttons choose. Shift and an arrow key make one such drag from the middle of the window.
- **Scroll or pinch** to zoom, from one worm out to as much of the lawn as will fill the window. Two fingers, the right button, the arrow keys, + and - also move the view. Your lantern follows the pointer.
- **Point at a worm's head** to see its reach, its length and the leaves that it has taken home. The points that it has felt are violet, and the narrowest has a ring. **Follow** takes you to a worm that's worth watching, and then to the next.
- **Shake** the tree for a shower of leaves, **Hurry** the night to six times its speed, or **Pause** it. During a pause, scattered leaves hang in the air, Rake and Pull still work, and tremors and showers wait.

The figures say where the leaf matter is, how many worms and cocoons there are, and how many worms have hatched and left. The lawn holds 9,000 leaves at a time, and says when it's full. Every visit starts from the same carpet, and nothing is saved.

## Pulling a leaf

- **Taking it.** A press with Pull holds the topmost loose leaf there, by the place that you pressed. A tuft isn't loose, and a press on bare ground takes nothing. The leaf only comes to the top once you drag it, so a tap leaves it as it was, and stamps. One that's in the air is above those on the ground, and comes down when you drag it.
- **Dragging it.** It slides after the pointer without turning, stays on the lawn, and moves no other leaf. If the view moves while you hold it, it catches up when the pointer next moves.
- **The worms** find, feel and grip it like any other, but can't haul it or take it in, even over their own holes. One that has hold of it stretches after it and doesn't tire. It snaps back if a footstep startles it, or if you draw its handhold beyond its length. If it's watched, its caption says that it's in a tug of war with you, and it stays watched whichever worms the pointer passes.
- **Letting go.** You let go when you lift your finger or the button, put down a second finger or choose another tool, and when the browser interrupts the touch. What's left of that drag moves the view. The leaf stays where it is and is an ordinary one again, and a worm that has hold of it hauls on. You hold one leaf at most, so Shift and an arrow let go of any that the pointer has, as well as their own.

## A worm's life

All times are the lawn's, so Hurry and Pause apply. Growing and breeding use no leaf matter.

- **Choosing.** A worm forgets a leaf when it goes home, and feels it afresh if it comes back. If the narrowest point that it has felt isn't an end, it feels on, and gives up if it can reach nothing better.
- **Growing.** A worm grows 1 mm for every 50 mg of its own castings, a little with each milligram, up to 200 mm. It never shrinks. Its girth and hole follow its length: the hole is 6.5 mm at 100 mm, and 12.5 mm at 200.
- **Cocoons.** With every third leaf that it takes home, a worm lays a cocoon on the lawn, within its reach, and at least 30 mm from every burrow and cocoon. It tries 120 places spread over its reach, and takes the free one that has the most loose leaves near it. If none is free, or worms and cocoons already number 4,000, that cocoon is forgone. Rakes and boots leave cocoons alone.
- **Hatching.** After 30 seconds a cocoon becomes a pale worm, 100 mm long, with a new burrow there. It darkens as it grows, until it's 160 mm long, and inherits nothing from any earlier worm.
- **Leaving.** The first 2,160 worms always stay. A hatched worm that has taken no leaf home for five minutes leaves for the deep, as soon as it's at home with nothing left to eat. Its burrow closes, watching it ends, and Follow goes on to another worm.
- **Grass.** Heaps and bare earth show the castings of about the last six minutes, even beside a burrow that has closed. Over older ones the grass grows back, lusher than before. They all still count as castings. Clover and toadstools go by all of a burrow's castings, and wither with the last of a closed burrow's heap.
- **Coming out.** A worm whose hole is covered stays under the leaves until it reaches open ground, so one in the middle of a pile can't be seen. Only the watched worm shows through the leaves that cover it, from hole to head: as a dusky shape with a broken outline under those that lie on the ground, and faintly behind tufts and falling ones. Cocoons and a watched worm's marks are drawn over the leaves.

## The rules

The modules in site/src/rules keep the four rules in whole numbers, and no other module can write their fields. The claims in garden/ carry the rules on to every worm and leaf on the lawn, at the size that each worm has at that moment, and through every hatching and leaving.

### A worm grips the narrowest point that it has felt

- **Proved.** When a worm's head comes to the point that it's feeling for, that point goes into its memory. No step of the worm adds anything else, or loses anything until it turns for home. Every worm that's going for a grip or tugging has felt that point, has felt none narrower, and can fit it in its hole, and the point is one that the outline marks as an end. All that it remembers is of the leaf that it's at, even though ids are used again. A tugging worm's mouth is on that point, after every step, every stroke of the rake and every pull. A memory gives a handhold whenever any point in it fits.
- **Only tested.** That a felt width is right for the leaf at its real size, to within a quarter of a millimeter. Where an outline's points lie, that its ends are the stalk and the tips of the lobes, and that the head comes to none but the one that it's feeling for. That a worm does take an end that fits, since one that never gripped would satisfy the claims.

A point's width is how much leaf crosses a small circle around it, whose radius is about a fifteenth of the leaf's length. So it's less than the leaf's breadth on a broad side, and twice the stalk's thickness partway along the stalk. Of two equally narrow points, a worm takes the later.

### A worm never reaches beyond its own length

- **Proved.** Its head is never farther from its tail than its length. Each move is checked, and is made exactly when it's within reach. No step of the world, and nothing that a person does, moves a worm's tail, or shrinks it or its hole. Its length is always what it began with, plus 1 mm for each 50 mg of its own burrow's castings, up to 200 mm, and its hole is the one for that length.
- **Only tested.** Its girth, turning those whole numbers into places on the lawn, and that the curved body on the screen is no longer than the worm.

### A leaf enters only one burrow

- **Proved.** A worm's step only takes a leaf down its own burrow, and only if it's tugging that leaf. The tuft then starts at that worm's hole, with the point that the worm chose going in first. No two worms have the same burrow in the ledger. Once a leaf has entered a burrow, the ledger refuses it to every other, and its castings go to that burrow alone. Each leaf in the ledger is in the lawn's lists just once, either loose or as one tuft of that burrow, and nothing else is in them. Its id can't be used again until all of it is eaten.
- **Only tested.** That a leaf is hauled all the way to the hole before it goes in, that its tuft stays and is drawn there, and that the first of two worms wins when both get a leaf home at once.

### Leaf matter adds up exactly

- **Proved.** The milligrams on the surface, underground and in castings always equal all that has fallen, and each figure of the tally is the one that its name says. A new leaf adds just its own mass, unless the lawn is full, when it changes nothing. A loose leaf is all on the surface. What has fallen, and each burrow's castings, never go down, even once it has closed, so the ledger can't be started afresh. The page's loop makes only one world.
- **Only tested.** That tufts do sink and get eaten, and that the page prints those figures and draws their shares.

"On the surface" includes leaves that are still in the air, and the part of a tuft that sticks out. Clover and toadstools only show how rich the earth is, and use no matter.

### The worms are all accounted for

- **Proved.** They always number 2,160, plus those that have hatched, less those that have left, and the first 2,160 are always there. Each has its own burrow in the ledger, whose number is never used again. No burrow closes while any of a leaf is in it. A worm leaves exactly when it's a hatched one, its clock has reached five minutes, it's at home and its burrow is empty. A cocoon hatches where it lies, as a worm of 100 mm with no leaves and no castings.
- **Only tested.** The clocks: that a cocoon takes 30 seconds, and that a worm's five minutes run from its hatching or its last leaf. That watching a worm ends when it leaves, and that the page prints those numbers.

### A cocoon always has room

- **Proved.** Every cocoon is on the lawn, and at least 30 mm from every burrow and every other cocoon. Worms and cocoons never exceed 4,000. A cocoon is laid within its worm's reach. A worm counts just the leaves that it takes home, and is picked to lay exactly when it takes a third, a sixth and so on. Nothing that a person does moves or removes a cocoon.
- **Only tested.** That a worm that's picked does lay one cocoon if there's room, since one that never laid would satisfy the claims, and that it favors the side with more leaves.

### Your hand moves one leaf, and leaves no trace

- **Proved.** You hold one leaf at most, and it hasn't entered a burrow. A press takes a leaf exactly when a loose one is seen there, and holds it by that place. A drag puts the held leaf on top, and changes no other leaf and nothing in the ledger. No step of the lawn, footstep or shower moves the held leaf or takes it from you. Taking and letting go change no leaf and no worm, and after the order to let go you hold nothing. A worm's step keeps its hold on a held leaf that's on the ground, and uses none of its patience. A worm that's asked to follow its leaf lets go exactly when its handhold is out of reach.
- **Only tested.** What's seen at a place, and that the leaf taken is the topmost. That it comes to the pointer and stays on the lawn. That worms find and grip it, and haul on afterward. That each way of letting go gives that order, so that the rake never meets a held leaf. The caption, and that the worm stays watched.

### Where the proofs stop

They say nothing of a step that panics or never ends, and either would stop the world. Some indexes and sums are only checked as the page runs. So are three things that the code panics on: a new leaf whose id is in use, a tuft in the wrong burrow, and a stride taken with Pull. The proof that there's only one world relies on Stet's model of a page, which is experimental.

A worm that's startled is proved to let go of its leaf and start snapping back, unless it's at home already. Which worms a footstep startles, and that they get home, are only tested, as are all other motion, the camera, the controls and the shaders.

Tests run the lawn for six minutes, and garden it at random for eight, through a full lawn and ids that are used again, checking the rules as they go. They also leave it alone for half an hour, watch a raked pile for as long, and feed it until worms and cocoons number 4,000. The page's tests scatter, rake, pull, walk, stamp, pan, pinch, turn the wheel and press keys, and fit the panels to windows from 320 pixels wide, and the lower ones to a fifth of a phone. They look in the picture for grass, leaves, worms over and under leaves, cocoons, pale hatchlings, holes, tufts, castings, earth, regrown grass, sprouts, bootprints, ripples, a pulled leaf, a watched worm's marks, its shape under leaves, and the lantern. A test's browser can click the right button, but can't drag with it or aim the wheel, so those two are tested with made-up events, and have been tried once in Chromium itself. Lifting the main button while another stays down is meant to let go of a leaf, but hasn't been tried. Dew, shadows, the moon's dappling and a watched worm behind falling leaves have only been looked at. It has only been run on a software GPU, so its frame rate on a real one isn't known.

## The code

It's all in site/src.

- rules/ has the three modules that the proofs start from.
- garden/ is the simulation, which runs on the CPU. Start with behavior.stet, which is a worm's night, and then lawn.stet, where worms lay, hatch and leave. The worms feel the same leaf formulas, in species.stet, that the shaders draw.
- picture/ has the shaders, and scene.stet puts them in order. There are no images.
- world.stet joins the lawn to the camera and the tools, stage.stet runs it, and hands.stet and panels.stet are the controls.

The page uses Stet's look, icons and extra/gestures. It leaves out extra/zoomable, which magnifies a finished picture and takes every drag, where this canvas is redrawn at each scale and a drag is usually a tool. It leaves out widgets/tooltips, since every button has a label, and widgets/shortcuts, since extra/gestures already reads all the keys but Space. The figures are lists of terms, and not a table for extra/data_table.
