# The Lawn Clears Itself

A lawn at night, with 2,160 earthworms under a carpet of autumn leaves. Each worm keeps its tail in its burrow, feels along a leaf's edge, grips a narrow end and hauls it home, often against a neighbor. In about three minutes the carpet has become upright tufts. A few minutes later those are castings and dark earth, where clover and glowing toadstools come up.

It's written in Stet, and needs a browser that has WebGPU.

    stet run     # serves it at http://127.0.0.1:8080
    stet prove   # proves the rules
    stet test    # takes some minutes, since the page's tests draw in software

## What you can do

- **Tap** to stamp, or press Space. A tremor runs out, and the worms snap back.
- **Drag** to scatter leaves, to rake them, to walk, or to look around, as the buttons choose.
- **Scroll or pinch** to zoom, from one worm to the whole lawn. Two fingers, the right button, the arrow keys, + and - also move the view. Your lantern follows the pointer.
- **Point at a worm's head** to see its reach, the points that it has felt and the narrowest of them. **Follow** takes you to a worm that's worth watching, and then to the next.
- **Shake** the tree for a shower of leaves, **Hurry** the night to six times its speed, or **Pause** it.

The lawn holds 9,000 leaves at a time, and says when it's full. Every visit starts from the same carpet, and nothing is saved.

## The rules

The modules in site/src/rules keep these in whole numbers, and no other module can write their fields.

| Rule | Proved | Only tested |
|-|-|-|
| A worm grips the narrowest point that it has felt. | The handhold that a worm's memory gives is one that it felt, none that it felt is narrower, and it fits the hole. It gives one whenever any felt point fits. | Measuring the widths from a leaf's shape, and keeping the worm's mouth on the chosen point. |
| A worm never reaches beyond its own length. | Its head is never farther from its tail than its length. Each move is checked, and is made exactly when it's within reach. No move changes the tail or the length. | That the curved body on the screen is no longer than the worm. |
| A leaf enters only one burrow. | Once a leaf has entered a burrow, the ledger refuses it to every other, and its castings go to that burrow alone. Its id can't be used again until all of it is eaten. | That the leaves and tufts on the lawn match the ledger, even when two worms get one leaf home at once. |
| Leaf matter adds up exactly. | The milligrams on the surface, underground and in castings always equal all that has fallen. | That the page prints those figures. |

"On the surface" includes leaves that are still in the air, and the part of a tuft that sticks out. Clover and toadstools only show how rich the earth is, and use no matter.

Nothing is proved about motion, footsteps, the camera or the shaders. Tests run the lawn for six minutes, and garden it at random, checking the rules as they go. The page's tests look in the picture for grass, leaves, worms, holes, tufts, castings, earth, sprouts, bootprints, ripples, a watched worm's marks and the lantern. Dew, shadows and the moon's dappling have only been looked at. It has only been run on a software GPU, so its frame rate on a real one isn't known.

## The code

It's all in site/src.

- rules/ has the three proved modules.
- garden/ is the simulation, which runs on the CPU. Start with behavior.stet, which is a worm's night. The worms feel the same leaf formulas, in species.stet, that the shaders draw.
- picture/ has the shaders, and scene.stet puts them in order. There are no images.
- world.stet joins the lawn to the camera and the tools, stage.stet runs it, and hands.stet and panels.stet are the controls.

The page uses Stet's look, icons and extra/gestures. It leaves out extra/zoomable, which magnifies a finished picture and takes every drag, where this canvas is redrawn at each scale and a drag is usually a tool. It leaves out widgets/tooltips, since every button has a label, and widgets/shortcuts, since the few keys belong to the canvas and extra/gestures reads all but Space. The four figures are a list of terms, and not a table for extra/data_table.
