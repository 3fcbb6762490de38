# Footsteps Before the Rain

From high above the steppe, a family takes down their yurt, and whatever they carry draws its colour along the way they walk. Ropes make dark loops, felts cream sweeps, poles orange rays and the lattice a crosshatch, while a child and a dog scribble through it all. After three or four minutes the last knot is tied. The family sets off, and rain turns the chalky flower into a watercolour, around the pale circle where their home stood.

- **Drag a cart,** or tap the grass to call all three. Each takes its own sort of load, and the trips that are still to come lean toward it.
- **Drag the cloud** round the edge. The rain comes from there, and the paint runs downwind.
- **Touch the paper** once the rain has begun, to add drops of your own. During a pause, only your last touch is kept.
- **Scroll or pinch** to lean in, and drag the grass to look around.
- The bar can also place the carts and the storm. It pauses, hurries, skips to the rain, saves the picture, and moves on to the next camp, in another season.

It's written in Stet, and needs a browser that has WebGPU.

    stet run      # serves it at http://127.0.0.1:8080
    stet prove    # proves the claims
    stet test     # runs the tests, some of them on a GPU that's drawn in software

## The rules

**The yurt comes apart in a sensible order** (packing.stet, camp.stet).
- Proved: no felt is taken while a rope is on, no pole, crown, door or lattice while a rope or a felt is, and the crown, door and lattice stay while any pole does. No method of a Packing moves a piece except into or out of someone's hands, and moving one disturbs no other. Nothing that happens in a camp loses a piece, puts it back on the yurt, takes it off its cart or undoes a knot.
- Only tested: whoever picks a piece up, lays it down, loads it or ties its cart is standing there, since the proofs know nothing of distances. The family always finishes, wherever the carts are sent. The poles come out evenly, and while the wall is whole the only way in is the door.

**Every piece is loaded before the first drop** (packing.stet, camp.stet).
- Proved: the rain's clock can't start until every piece is loaded and every cart is tied, and then it goes on whenever it's asked to. By that clock no drop lands before then, the storm's or the viewer's, and a touch that comes too early isn't kept for later. After the last knot, the storm can't be turned or a cart sent elsewhere.
- Only tested: the first drop follows within a second, and the page paints the drops by that clock.

**Every stroke follows a journey that somebody made** (brush.stet, worker.stet, camp.stet).
- Proved: a camp starts with no marks, and none is ever changed or rubbed out. Each new one runs from where someone's own brush last touched to where they now stand. A grown-up's brush gives the pigment of a piece in their own hands, or dust if they have none.
- Only tested: nobody jumps, no journey goes unmarked, and a mark is kept in the pigment that it was given. Ropes make wide dark loops, felts broad cream sweeps, poles fine orange rays and the lattice a crosshatch. The picture has strokes where the marks are, and bare ground elsewhere.

**Pigment runs only where rain has landed** (wet_paper.stet).
- Proved: a cell of the paper starts with no loose pigment, and none of its methods dissolves its chalk or lets pigment in until it has been given rain. Pigment passes only between two cells that have both had rain, and what one loses the other gains, up to the most that a cell can hold. These are the methods that the GPU runs.
- Only tested: the shaders that call them, since the proofs stop at a cell and the neighbours that it's given. They wet the paper under a drop, and leave the rest as it was. The paper's fibres fray a wet edge and the grid is smoothed for the screen, so that edge is good to about half a metre.

**The viewer shapes the painting.** All of this is only tested.
- A drag, a tap or the bar sends the carts where it says. Each cart draws the routes of its own load toward it, and no others.
- The rain comes from the side that's chosen, and crosses the whole page, missing only specks. The paint runs downwind, and the circle stays pale.
- The family all leave by one side.

Most of the claims are on a type, so they cover any method that's added to change it. They don't cover a plain function in the type's own file, a new method that returns a Cell as `run` does, or code that replaces a whole Cell or Camp, as "Next camp" does.

Nothing about the drawing is proved. app.tests looks in the picture for the yurt, the family, the carts, the strokes, the cloud and the wet paint, and reads the bar. dry_picture.tests and wet_picture.tests look more closely at the strokes and the finished painting. They sample the first camp's painting, in one shape of window, and have only been run on a software GPU.

Two liberties are taken. The trodden floor takes no marks, which keeps the circle pale, and people and carts pass through one another.

## The code

It's all in site/src. camp.stet plays one moving day, with no GPU: chores.stet and routes.stet plan the trips, worker.stet and play.stet walk them, and storm.stet says where the drops land. day.stet adds the viewer, and app.stet is the page. In draw/, start with picture.stet, which lays chalk.stet's dry strokes and watercolour.stet's wet paint on the paper, and then sketches the scene over them. There are no image files.

The page uses Stet's look, icons, tooltips and extra/gestures. It leaves out extra/zoomable, which zooms markup, since the figures have to be drawn afresh at each scale and a drag may belong to a cart. It leaves out widgets/shortcuts, since its few controls are all in sight and can be reached by Tab.
