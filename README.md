# Footsteps Before the Rain

From high above the steppe, a family takes down their yurt, and whatever they carry draws its colour along the way they walk. Ropes make dark loops, felts cream sweeps, poles orange rays and the lattice a crosshatch, while a child and a dog scribble through it all. They take a last look first, which is your time to place the carts, and after some three to five minutes the last knot is tied. The family sets off, and rain turns the chalky flower into a watercolour, around the pale circle where their home stood.

- **Drag a cart,** or tap the grass to call all three. Each takes its own sort of load, which a banner shows while it's empty, and the trips that are still to come lean toward it. The ropes go first, so to bend their loops, place the carts during the last look.
- **Tap a piece of the home** to ask for it, since later trips paint over earlier ones. It gets a ribbon, and the family fetches it as soon as they can. Tap another to move the ribbon, or the same one to take it off.
- **Drag the cloud** round the edge. The rain comes from there, and the paint runs downwind.
- **Touch the paper** once the rain has begun, to add drops of your own. Any that you add during a pause land when it ends.
- **Scroll or pinch** to lean in. Two fingers look around, and until the rain so does a drag on the grass or the yurt.
- **Without a pointer,** Tab to the picture. The arrows move a ring, Space or Enter taps or drags with it, and + and − lean in and out.
- The bar can also place the carts and the storm. It pauses, hurries, skips to the rain, saves the whole sheet, and moves on to the next camp, in another season and at 1×. It asks before that, since a painting isn't kept.
- **Move the slider** to look back through the day, and choose a pace or skip to replay it from there. You can lean in and look around, but change nothing until you're back at now.
- **Paint it another way.** "Change it from here" discards all that came after the moment that's shown, and "Rain again" all since the last whole second before the last knot. Both ask first.

It's written in Stet, and needs a browser that has WebGPU.

    stet run      # serves it at http://127.0.0.1:8080
    stet prove    # proves the claims
    stet test     # runs the tests, some of them on a GPU that's drawn in software

## Limits

- **A painting doesn't survive a reload.** The page has the browser ask first, but some browsers won't, especially on phones or if the page has never been touched.
- **People, and carts on the move, may pass through one another.** When carts close up on the road, a grown-up may take a second to drop back past a load.
- **A jump into the rain takes a frame or two,** and more in a day with many minutes of drops. The last picture stays up meanwhile, and Save waits.
- **The trodden floor takes no marks.** That keeps the circle pale, so the first steps with a chest or a rug leave no stroke.
- **The cloud waits behind the carts,** so one may hide it. The bar can still move the storm.
- **The keyboard's ring can show a piece on bare grass,** after a replay or after leaning back out, until it's moved. Enter then calls the carts.
- **A second "Move on" while the GPU is away skips a season.** The first seems to do nothing until the picture is back.
- **Pause doesn't stop a skip.** The slider does.
- **A pole is hard to tap without leaning in.** On a phone it's about a pixel wide, and a near miss asks for what's behind it.
- **Asking can delay a pole** by a few seconds, since the next grown-up to come free goes for it, even from the far side.
- **A larger window repaints a little differently.** The trails of a finished painting may come out narrower or darker.
- **Narrow brown trails may cross the petals.**
- **A phone on its side gets a small picture,** about 175 pixels high at 667 by 331, and less if it's under 640 wide.

## The rules

**There's time to place the carts** (camp.stet, hand.stet).
- Proved: no piece is touched during the last look, which lasts from 15 to 60 seconds of the camp's time. It's never cut short, and never starts again. Sending one cart or calling all three during it leaves at least 8 more seconds, up to the 60.
- Only tested: holding a cart does the same, by mouse, finger or keys. Nothing else draws the look out, except that it won't end under a finger that rests on a cart. Work begins as soon as it's over.

**Waiting carts don't overlap** (parking.stet, camp.stet).
- Proved: each place that a cart is sent to has passed a check for overlap with the other two carts' places. Sending one cart leaves the others as they were.
- Only tested: that check is right for a cart as it's drawn, with its camel and its load, and a free place is always found. A cart stops at its place. One that's sent to a taken place stops at about the nearest free one, and all three line up when they're called. They stay on the paper and clear of the yurt.

**The yurt comes apart in a sensible order** (packing.stet, camp.stet).
- Proved: the yurt starts with every piece. No felt is taken while a rope is on, no pole, crown, door or lattice while a rope or a felt is, and the crown, door and lattice stay while any pole does. A piece counts as on the yurt until it has been pulled clear. A piece only moves by being picked up or put down, which disturbs no other. Nothing that happens in a camp loses a piece, puts it back on the yurt, takes it off its cart or undoes a knot.
- Only tested: whoever picks a piece up, lays it down, loads it or ties its cart is standing there, and each piece is pulled far enough before it counts as clear, since the proofs know nothing of distances. The family always finishes, wherever and however often the carts are sent, since a cart that's been chased for 8 seconds slows down until it's loaded. The poles come out evenly, unless the viewer asks for them in another order, and while any of the wall stands the only way in is the door.

**The viewer can ask for one piece at a time** (camp.stet, chores.stet, hand.stet, draw/scene.stet).

The yurt still comes apart in order: ropes, roof flap, roof felts, wall felts, poles, crown, door, lattice, stove and chests, and then rugs. A piece keeps its ribbon until every piece of the earlier sorts is off, even if it's in plain sight, as the door is. The family does just that work meanwhile, and leaves any poles on the grass for afterward. Nobody is called back from a trip, even if the ribbon is taken off. A piece can be asked for during the last look, which doesn't draw that out. The ribbon is tied where the piece was tapped, and counts as part of it.
- Proved: there's at most one ribbon, on a piece that nobody has picked up. Asking for such a piece moves the ribbon there, or takes it off if it's there already, and otherwise it stays until that piece is picked up. Asking sends no cart, and takes nothing out of anyone's hands.
- Proved: the rule that picks the next job picks the piece that's asked for, if nobody has been sent for it yet. But while a piece of an earlier sort still needs someone, it picks one of those.
- Only tested: the family uses that rule, with the ribbon's piece and a true list of the jobs that are left. The next grown-up to come free then goes for the piece that it picks.
- Only tested: whatever is asked for, and however often, the family finishes. If nothing is, every trip is as it was before pieces could be asked for, in three camps that are compared by a checksum of their marks.
- Only tested: a tap, by mouse, finger or keys, asks for the piece that's seen under it, or else the nearest that's seen within half a metre. A cart comes first. A tap on a piece that's carried or on the grass calls the carts, and a drag or a pinch asks for nothing. The piece's trip and stroke are the usual ones. The ribbon, the bar, the pointer and the hint show what they should.

**Every piece is loaded before the first drop** (packing.stet, camp.stet).
- Proved: no drop is due, the storm's or the viewer's, until every piece is loaded and every cart is tied. A touch that comes too early isn't kept for later. After the last knot, the storm can't be turned or a cart sent elsewhere.
- Only tested: the rain does come, within a second of the last knot, and the page paints no drop before it's due.

**Every stroke follows a journey that somebody made** (brush.stet, worker.stet, camp.stet).
- Proved: a camp starts with no marks, and as it goes on none is ever changed or rubbed out. Each new one runs from where someone's own brush last touched to where they now stand. A grown-up's brush gives the pigment of a piece in their own hands, or dust if they have none.
- Only tested: nobody jumps, nobody strays off the paper before the last knot, no journey goes unmarked, and a mark is kept in the pigment that it was given. Ropes make wide dark loops, felts broad cream sweeps, poles fine orange rays and the lattice a crosshatch. The picture has strokes where the marks are, and bare ground elsewhere.

**Pigment runs only where rain has landed** (wet_paper.stet).
- Proved: the paper is a grid of small cells, and until a cell has had rain, none of its chalk dissolves and no pigment runs into it. Pigment passes only between two cells that have both had rain, and what one loses the other gains, up to the most that a cell can hold. The GPU runs this same code.
- Only tested: rain is given to just the cells under a drop, each cell trades with its real neighbours, and the picture shows what the cells hold. The paper's fibres fray a wet edge and the grid is smoothed for the screen, so that edge is good to about half a metre.

**The viewer shapes the painting.** All of this is only tested.
- A drag, a tap or the bar sends the carts where it says, and the keys can make the same taps and drags as a mouse. Each cart draws the routes of its own load toward it, and no others.
- A finger takes what it landed on, as a mouse does, even if that has moved on before the finger lifts or drags.
- A press ends when it's let go, by mouse, finger or keys. If the GPU is away then, it ends without a tap.
- Every control and word of the bar is whole and in sight, from 320 pixels wide upward, with or without a touch screen, and the picture keeps its size as the words change. That's measured in one typeface.
- Hints are in the bar, so none hides any of the picture. A narrow window gets shorter ones. The keyboard's hint gives way to the words about what's asked for, if there's no room for both.
- The bar names the carts' side if all three were last placed together, and otherwise says "scattered".
- The rain comes from the side that's chosen, and leaves no dry speck. The cloud swells as it crosses. From any side, the paint's trails thin and fade as they go downwind, and don't pile up at the far edge or turn whole petals brown. That fading is measured for storms from the south and the west. The flower stays legible, and the circle stays pale.
- The family all leave by one side. The child and the dog scribble as they go, and the grown-ups walk clear of the loads.

**The bar names work that somebody is doing** (headline.stet, worker.stet).

Carrying a piece, going for one that's uncovered and gathering poles all count. The bar keeps to a job while that goes on, until a piece that's farther in is picked up. The door and the stove are only named when there's no other work.
- Proved: the rule that picks the job keeps to one for three seconds at least. After that it picks one of the jobs that it's told are going on, if there are any.
- Only tested: it's told truly, and the bar has the right words for each job, so they lag by three seconds at most. Left alone, the first camp's jobs are each named once, in order.

**A moment looks as it first did** (day.stet, camp.stet, draw/watercolour.stet).

The slider moves in whole seconds, but its far end is always now, even partway through one. A past moment is shown as it first arrived. Whatever the viewer did in it, as during a pause, comes after it, so a change from that moment discards that too. The day's clock stops while the paper is dry and the family has gone, and a new drop starts it again.
- Proved: moving the slider leaves the latest moment exactly as it was. So does any drag, tap or choice of side while looking back, and each tick of a replay. The rules above on the yurt's order and on loading before the rain hold at any moment that's shown, and after any change.
- Only tested: the moment that's shown is the one that was lived, with just the strokes, moves and drops made by then, and it gives the same picture at any pace, from earlier or later, and after a lost GPU. A day ends the same whether or not it was looked back on. A change keeps all that came before its moment, and nothing that came after.
- Only tested: the clock stops and starts as it should, and the slider and its buttons fit a phone.

**What the viewer makes isn't lost** (storm.stet, day.stet, app.stet).
- Proved: no tap, drag, move of the slider or passing time shortens the day, rubs out a mark or removes one of the viewer's drops. "Next camp", "Change it from here" and "Rain again" do discard work, and they only go ahead after a yes.
- Proved: once the hand has let go, it changes nothing in the camp, by moving or by waiting, until it comes down again. That the page tells it of each letting go is only tested.
- Only tested: nothing but those three buttons starts a new camp or cuts the day short.
- Only tested: each touch becomes a drop and lands, and a pinch changes nothing but the view.
- Only tested: a double click or double tap on an answer does just what a single one does. For half a second after it, a press within 100 pixels of it does nothing.
- Only tested: Save gives the whole sheet at the moment that's shown, in its own shape and at least as sharp as the window would show it, and changes neither the painting nor the view. It waits while the picture is blank or half repainted.
- Only tested: once work has begun, the browser is told to ask before the page is reloaded, closed or left, unless the picture was saved after the rain had passed, with every drop landed, and there's been no new drop or change since. That goes by the latest moment, and a save that's made while looking back counts neither way. The tests leave by reloading.

**What the proofs leave out.** They're about a day that goes forward. "Change it from here" and "Rain again" put an earlier moment in its place, and so do undo work and rub out marks. Nothing is proved about how the mouse, fingers and keys become taps and drags, about the bar's own words, or about the drawing.

For whoever changes the code: most of the claims are on a type, so they cover any method that's added to change it. They don't cover a plain function in the type's own file, a new method that returns a Cell as `run` does, or code that replaces a whole Cell, Camp or Day.

To test the drawing, app.tests looks in the picture for the yurt, the family, the carts, the strokes, the cloud and the wet paint, and reads the bar. dry_picture.tests and wet_picture.tests look more closely at the strokes and the finished painting. tall_picture.tests does so on a phone's tall sheet, trails.tests looks at the wind's trails, asking.tests at the ribbon, and saving.tests reads the saved file back. bar.tests measures the bar and the hints in 23 windows, with an emulated touch screen and without. timeline.tests and changing.tests compare saved files byte for byte. They mostly sample the first camp's painting, and have only been run on a software GPU.

## The code

It's all in site/src. camp.stet plays one moving day, with no GPU: chores.stet and routes.stet plan the trips, worker.stet and play.stet walk them, parking.stet finds the carts their places, and storm.stet says where the drops land. day.stet adds the viewer, whose wishes come from pointers.stet and keys.stet, and app.stet is the page. report.stet has what it says, and questions.stet shows what it asks. To look back, a day starts from one of its bookmarks and retraces the viewer's deeds, and the wet paint starts from a copy of its cells. milestones.stet keeps both few. In draw/, start with picture.stet, which lays chalk.stet's dry strokes and watercolour.stet's wet paint on the paper, and then sketches the scene over them. scene.stet also finds the piece under a tap, from those same shapes. There are no image files.

The page uses Stet's look, icons, tooltips, dialog and extra/gestures. It leaves out extra/zoomable, which zooms markup, since the figures have to be drawn afresh at each scale and a drag may belong to a cart. It leaves out widgets/shortcuts, since the bar's controls can be reached by Tab, and the picture has to hear when a key is released. The slider is the browser's own, since widgets/range_slider has two thumbs. It leaves out extra/undo, which steps between whole copies, since a day has to be replayed between them.
