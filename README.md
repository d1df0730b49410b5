# The Lawn Clears Itself

This web page shows a lawn at night, where 2,160 earthworms clear a carpet of autumn leaves. It's for watching and playing with. Each worm keeps its tail in its burrow, feels along a leaf's edge, grips a narrow end and hauls it home, often against a neighbor. There the leaf stands up as a tuft, and is slowly eaten and turned into castings, which are a worm's droppings. Worms that are fed grow and breed, so a pile of leaves raises a colony, which eats it and dies away.

## Running it

It's written in Stet, and needs a browser that has WebGPU.

    stet run     # serves it at http://127.0.0.1:8080
    stet prove   # proves the rules
    stet test    # takes a quarter of an hour or so, since the page's tests draw in software

The page's tests need Chromium. `stet test --scripts` also runs the scripts in test/, which need Python 3.

### A first visit

1. Open the page, and watch for twenty seconds. Pink worms stretch out to the leaves, and the figure for "Underground" starts to grow.
2. Press **Pause**, and then **Follow**. Over a few seconds the view closes in on one worm. A large blue ring shows its reach, and a caption says what it's doing.
3. Press **Pause** again, and tap or click the middle of the window. You leave a bootprint, and the worms around it snap back into their holes.
4. Press the - key to draw back, and drag across the lawn. Leaves fall along your path, and "All that fell" grows by their weight.
5. Press **Hurry**. In half a minute most of the carpet has become upright tufts. Forty seconds later it's castings and dark earth, with clover and glowing toadstools.

## What's proved, and what's only tested

SPEC.md gives four rules. What's proved of them holds for every input to the simulation, and what's only tested has held in the cases that were tried.

### A worm grips the narrowest point that it has felt

It's proved that a worm remembers each point that it feels on its leaf, and nothing else, until it turns for home. The point that it grips is one of those, and none of them is narrower. That point is an end of the leaf, and fits the worm's hole. While it tugs, its mouth stays on that point, however the leaf is moved.

It's only tested that a worm does grip an end that fits, since one that never gripped would satisfy the proofs. It's also only tested that it feels every point that its head comes to, that the points lie on the leaf's edge, that the ends are the stalk and the tips of the lobes, and that a felt width is within a quarter of a millimeter of the real one.

### A worm never reaches beyond its own length

It's proved that a worm's head is never farther from its tail than its length, and that a move is refused exactly when it would go beyond that. Nothing moves its tail, or shrinks the worm or its hole.

It's only tested that a worm is drawn where it is, and that the curved body on the screen is no longer than the worm.

### A leaf enters only one burrow

It's proved that a worm only takes a leaf down its own burrow, and only if it's tugging that leaf. The tuft starts at that worm's hole, with the gripped point going in first. No two worms share a burrow. Once a leaf has entered a burrow, no other can have any of it, or any of its castings. Until it's all eaten, each leaf is on the lawn just once, either loose or as a tuft.

It's only tested that a leaf is hauled all the way to the hole before it goes in, that its tuft stays and is drawn there, and that the first of two worms wins when both get a leaf home at once.

### Leaf matter adds up exactly

It's proved that the milligrams on the surface, underground and in castings always add up to all that has fallen, and that each of the four figures counts what its name says. A new leaf adds just its own mass, or nothing if the lawn is full. A loose leaf is all on the surface. What has fallen never goes down, and nor do a burrow's castings, even once it has closed. The page never starts the world afresh during a visit.

It's only tested that tufts do sink and get eaten, and that the page prints those figures and draws their shares.

### Where the proofs stop

Some finer rules are proved too. They're about how worms grow, lay, hatch and leave, and about the leaf in your hand, and each is marked below. All the others are only tested, as are all other motion, the camera, the controls and the shaders.

Many of the proofs are about one action, such as a worm making a move, a burrow closing, or your hand taking a leaf. It's only tested that the lawn and the controls use each action at the right time, and do nothing else besides.

The proofs say nothing of a step that crashes or never ends, and either would stop the world. Some indexes and sums are only checked as the page runs. So are two mistakes that the code stops on: a new leaf with the number of one that's still there, and a tuft in the wrong burrow. The proof that the world is never started afresh relies on Stet's model of a page, which is experimental.

The tests check the rules through nights of up to half an hour, on a lawn that's left alone, gardened at random, raked into a pile or kept full. They work the page with a mouse, fingers and keys, in windows of many shapes, and read its words and its picture. Dragging with the right button and aiming the wheel are tested with made-up events, and have been tried once in Chromium itself. Dew, shadows, the moon's dappling and a watched worm behind falling leaves have only been looked at. The page hasn't been run on a real phone or a real GPU, so its frame rate there isn't known.

## The finer rules

### The controls

- **Tap** to stamp, or press Space when no button has the focus. A tremor runs out for 520 mm, and startles the worms whose burrows it reaches. It's proved that a startled worm lets go of its leaf and starts snapping back, unless it's at home already.
- **Drag** to scatter leaves, to rake them, to pull one, to walk, or to look around, as the buttons choose. Shift and an arrow key make one such drag from the middle of the window. A drag ends, without a stamp, when you leave the page or the main button is no longer down, and the next press starts afresh. If the right button is still down, it goes on to move the view.
- **Scroll or pinch** on the lawn to zoom, from one worm out to as much of the lawn as will fill the window. Two fingers, the right button, the arrow keys, + and - also move the view. Your lantern follows the pointer.
- **Point at a worm's head** to watch it. You see its reach, its length and how many leaves it has taken home. The points that it has felt are violet, and the narrowest has a ring. It's watched until it has been at home for a second and a half, or five if it's eating, or until it leaves the lawn.
- **Follow** takes you to a worm that's worth watching, and to another when that watch ends. If you move the view or press on the lawn, the view stops following, and the worm stays watched.
- **Shake** brings down a shower of leaves.
- **Hurry** runs the night at six times its speed, and **Pause** stops it. Each takes the other's place, and pressing the lit one brings back the natural pace. During a pause, scattered leaves hang in the air, Rake and Pull still work, and tremors and showers wait.

### The figures

The figures say where the leaf matter is, how many worms and cocoons there are, and how many worms have hatched and left. "On the surface" includes leaves that are still in the air, and the part of a tuft that sticks out. Growing, breeding, clover and toadstools use no matter. The lawn holds 9,000 leaves at a time, and says when it's full. Every visit starts from the same carpet, and nothing is saved.

### A worm's life

All these times are the lawn's, so Hurry and Pause apply. These rules are proved:

- A worm grows 1 mm for every 50 mg of its own castings, a little with each milligram, up to 200 mm. Its hole follows its length, from 6.5 mm at 100 mm to 12.5 mm at 200.
- A worm earns a cocoon with exactly every third leaf that it takes home, and can only lay it within its reach. Every cocoon is on the lawn, and at least 30 mm from every open burrow and every other cocoon. Worms and cocoons never exceed 4,000. Nothing that you do moves or removes a cocoon.
- A hatchling has a new burrow where its cocoon lay, and starts at 100 mm, with no leaves and no castings.
- A worm leaves for the deep exactly when it's a hatched one, has gone unfed for five minutes, is at home and has nothing left to eat. Its burrow then closes, and none closes while any of a leaf is in it.
- The first 2,160 worms always stay. The worms number those, plus all that have hatched, less all that have left.

These are only tested:

- A point's width is how much leaf crosses a small circle around it, whose radius is about a fifteenth of the leaf's length. So it's less than the leaf's breadth on a broad side, and twice the stalk's thickness partway along the stalk.
- Of two equally narrow points, a worm takes the later. If the narrowest isn't an end, it feels on, and gives up if it can reach nothing better. A worm that comes back to a leaf feels it afresh.
- A worm's patience is how long it will go on tugging. A fresh grip gives it at most 48 seconds, which run down three times as fast against a neighbor.
- A worm lays just the cocoons that it earns. It tries 120 places spread over its reach, and takes the free one that has the most loose leaves near it. If none is free, or the lawn has all the worms and cocoons that it can, that cocoon is forgone.
- A cocoon stays where it was laid, and hatches after 30 seconds. The hatchling inherits nothing from any earlier worm, and its time unfed is counted from its hatching or its last leaf.

### Pulling a leaf

These rules are proved:

- You hold one leaf at most, and it's a loose one, so never a tuft. Taking hold gets a leaf exactly when a loose one is seen at that place. Taking hold and letting go, in themselves, change no leaf and no worm.
- Dragging puts the leaf on top, and changes no other leaf and none of the figures. No worm, footstep or shower moves it or takes it from you, even over a worm's own hole.
- A worm that's tugging it hangs on without tiring, unless it's startled or you draw its handhold out of reach, and then it snaps back. After an unbroken second of that, by the lawn's time, it has at least 48 seconds' patience. A shorter hold leaves its patience as it was.
- A worm that has patience left keeps hold of a leaf that's still lying there, until it takes it in, is startled or has it moved out of reach.

These are only tested:

- A press with Pull takes the topmost loose leaf that's drawn there, by the place that you pressed. A leaf in the air is above those on the ground, and comes down when you drag it.
- A tap leaves the leaf as it was, and stamps. But a press that has held a leaf for half a second or more doesn't stamp, however it ends. That's by your own clock, whether the lawn is paused or hurried.
- The leaf slides after the pointer without turning, and stays on the lawn. If the view moves while you hold it, it catches up when the pointer next moves.
- Worms find, feel and grip it like any other. Each one that recovers its patience gets a little extra, by its own amount, so that a tug of war still has a winner. A hold during a pause gives it nothing.
- If a watched worm has hold of it, its caption says that it's in a tug of war with you, and it stays watched whichever worms the pointer passes.
- You let go when the drag ends, when you put down a second finger or choose another tool, and when the browser interrupts the touch. After a second finger or another tool, what's left of that drag moves the view, so the rake never meets a held leaf. Shift and an arrow let go of any leaf that the pointer has, as well as their own.
- A leaf that's let go stays where it is and is an ordinary one again, and a worm that has hold of it hauls on.

### The picture

- A worm's girth follows its length. A hatchling is pale, and darkens as it grows, until it's 160 mm long.
- A worm whose hole is covered stays under the leaves until it reaches open ground, so one in the middle of a pile can't be seen. Only the watched worm shows through the leaves. It's a dusky shape with a broken outline under those that lie on the ground, and is faint behind tufts and falling ones. Cocoons and a watched worm's marks are drawn over the leaves.
- Heaps and bare earth show the castings of about the last six minutes, even beside a burrow that has closed. Over older ones the grass grows back, lusher than before, though they still count as castings. Clover and toadstools go by all of a burrow's castings, and wither with the last of a closed burrow's heap.

### The panels

No panel covers another, and every figure and button stays in the window, from 320 by 300 pixels up, with the browser's font at up to 24 pixels. The panels grow with that font as far as the window has room for them.

A sideways phone is a window that's at least 480 pixels wide, at most 500 high and wider than it's high. There the figures and the hint are on the left, and the caption and the buttons are on the right. Follow centers on the worm's hole, and keeps its whole reach between the panels at any pace, except near the lawn's edges, where the view stops.

On an upright phone the buttons take a second row if the font is too large for one. At 360 by 740 and the usual font, the caption, the hint and the buttons keep to the lowest fifth.

## Limits

- Pressing Follow again often goes between just a few worms, or two during a pause.
- At the lawn's bottom edge, a followed worm can be behind the panels, even at 960 by 600.
- A watched worm that's close to its hole is mostly hidden by its own violet marks. That happens at 740 by 300, if you press Follow after ten seconds and wait three.
- A walk of under 270 mm leaves no print. So at 960 by 600, Shift and an arrow take no step once Follow has closed in.
- A leaf that you offer to one worm is often gripped by a neighbor first.
- A pinch on the buttons magnifies the whole page.

## The code

It's all in site/src.

- rules/ has the three modules that the proofs start from. They work in whole numbers, and no other module can write their fields. The claims in garden/ carry their rules on to every worm and leaf.
- garden/ is the simulation, which runs on the CPU. Start with behavior.stet, which is a worm's night, and then lawn.stet, where worms lay, hatch and leave. The worms feel the same leaf formulas, in species.stet, that the shaders draw. In the code's names, worms tug and the gardener pulls.
- picture/ has the shaders, and scene.stet puts them in order. There are no images.
- world.stet joins the lawn to the camera and the tools, and stage.stet runs it. hands.stet and panels.stet are the controls, and press.stet decides whether lifting a press stamps.
- page/ has the tests that open the page, by subject. Their helpers are in driving.tests, twin.tests and looking.tests. The other tests lie beside their code, and the garden's share fixtures.tests and checks.tests.

A test's browser can't lose a lift, hold two buttons or change its font, so the scripts in test/ do those to the built page.

The page uses Stet's look, icons and extra/gestures. It leaves out extra/zoomable, which magnifies a finished picture and takes every drag, where this canvas is redrawn at each scale and a drag is usually a tool. It leaves out widgets/tooltips, since every button has a label, and widgets/shortcuts, since extra/gestures already reads all the keys but Space. The figures are lists of terms, and not a table for extra/data_table.
