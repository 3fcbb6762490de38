# Footsteps Before the Rain

From high above the steppe, a family takes down their yurt, and whatever they carry draws its colour along the way they walk. Ropes make dark loops, felts cream sweeps, poles orange rays and the lattice a crosshatch, while a child and a dog scribble through it all. After three or four minutes the last knot is tied. The family sets off, and rain turns the chalky flower into a watercolour, around the pale circle where their home stood.

- **Drag a cart,** or tap the grass to call all three. Each takes its own sort of load, and the trips that are still to come lean toward it.
- **Drag the cloud** round the edge. The rain comes from there, and the paint runs downwind.
- **Touch the paper** once the rain has begun, to add drops of your own.
- **Scroll or pinch** to lean in, and drag the grass to look around.
- The bar can also place the carts and the storm. It pauses, hurries, skips to the rain, saves the picture, and moves on to the next camp, in another season.

It's written in Stet, and needs a browser that has WebGPU.

    stet run      # serves it at http://127.0.0.1:8080
    stet prove    # proves the claims
    stet test     # runs the tests, some of them on a GPU that's drawn in software

## The rules

**The yurt comes apart in a sensible order** (packing.stet).
- Proved: no pole, crown, door or lattice is taken while a rope or a felt is still on, and the crown, door and lattice stay while any pole does. A piece only travels in someone's hands, moving it disturbs no other, and it never comes off its cart.
- Only tested: the family always finishes, wherever the carts are sent. Each piece is loaded beside its own cart, the poles come out evenly, and while the wall is whole the only way in is the door.

**Every piece is loaded before the first drop** (packing.stet).
- Proved: the rain's clock can't start until every piece is loaded and every cart is tied, and nothing else holds it back.
- Only tested: drops fall by that clock, the viewer's too, and they cross from the storm's side.

**Every stroke follows a journey that somebody made** (brush.stet).
- Proved: each mark runs from where its brush last touched to where the walker that it's given stands.
- Only tested: each brush is given its own walker, and the colour of what they carry. Nobody jumps, and no journey goes unmarked.

**Pigment runs only where rain has landed** (wet_paper.stet).
- Proved: a cell of the paper starts with no loose pigment, and none of its methods dissolves its chalk or lets pigment in until it has been given rain. These are the methods that the GPU runs.
- Only tested: pigment does run between wet cells, and at ordinary strengths none is made or lost. The shaders give rain to the cells under a drop, and leave the rest of the picture as it was. The grid is smoothed for the screen, so a wet edge is good to a cell or two.

Nothing about the drawing is proved. app.tests looks in the picture for the yurt, the family, the carts, the strokes, the cloud and the wet paint, and reads the bar. It has only been run on a software GPU.

Two liberties are taken. The trodden floor takes no marks, which keeps the circle pale, and people and carts pass through one another.

## The code

It's all in site/src. camp.stet plays one moving day, with no GPU: chores.stet and routes.stet plan the trips, worker.stet and play.stet walk them, and storm.stet says where the drops land. day.stet adds the viewer, and app.stet is the page. In draw/, start with picture.stet, which lays chalk.stet's dry strokes and watercolour.stet's wet paint on the paper, and then sketches the scene over them. There are no image files.

The page uses Stet's look, icons, tooltips and extra/gestures. It leaves out extra/zoomable, which zooms markup, since the figures have to be drawn afresh at each scale and a drag may belong to a cart. It leaves out widgets/shortcuts, since its few controls are all in sight and can be reached by Tab.
