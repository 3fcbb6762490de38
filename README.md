# Footsteps Before the Rain

This is a web page that paints a watercolour, with your help. From high above the steppe, you watch a family take down their yurt, and whatever they carry draws its colour along the way they walk. You choose where their carts wait, which bends the picture, and where the storm comes from. After three to five minutes the last knot is tied and the family sets off. Rain then turns their chalky flower into wet colour, around the pale circle where the home stood.

## Make a first painting

You need Stet, and a browser that has WebGPU. Run this in the project's folder:

    stet run

1. Open http://127.0.0.1:8080. The bar under the picture says "Taking a last look".
2. Within 15 seconds, set **Carts** to west and **Storm** to south.
3. Choose **Skip to the rain**. In a few seconds a dry flower grows toward the carts, and the bar says "Here comes the rain".
4. Wait half a minute, until it says "The rain has passed".
5. Choose **Save the picture**, the button with the arrow. The browser downloads footsteps-before-the-rain.png.

## What else you can do

- **Drag a cart,** or tap the grass to call all three. Each takes its own sort of load, which a banner shows while it's empty. The ropes go first, so place the carts early to bend their loops.
- **Drag the cloud** round the edge. The rain comes from there, and the paint runs downwind.
- **Tap a piece of the home** to have it fetched sooner, since later trips paint over earlier ones.
- **Touch the paper** once the rain has begun, to add drops of your own. Any that you add during a pause land when it ends.
- **Scroll or pinch** to lean in. Two fingers look around, and until the rain so does a drag on the grass or the yurt.
- **Tab to the picture** if you have no pointer. The arrows move a ring, Space or Enter taps or drags with it, and + and − lean in and out.
- **Pause or hurry** the day from the bar. "Next camp" starts another day, in another season and at 1×.
- **Move the slider** to look back, and choose a pace or skip to replay the day from there. You can lean in and look around, but you can't change anything until you're back at now.
- **Paint it another way.** "Change it from here" discards all that came after the moment that's shown. "Rain again" goes back to the last whole second before the last knot.

## What is proved, and what is only tested

A proved rule holds for every input. A tested one has held for the inputs that were tried. `stet prove` checks the first sort in under a minute, and `stet test` checks the second in up to half an hour. Each heading below names the files in site/src that have its tests.

### There's time to place the carts (last_look.tests)

It's **proved** that no piece is touched during the family's last look, which lasts from 15 to 60 seconds of the camp's time. The look is never cut short, and never starts again. Sending one cart or calling all three during it leaves at least 8 more seconds, up to the 60.

It's **only tested** that holding a cart does the same, and that work begins as soon as the look is over. Nothing else draws the look out, except that it won't end under a finger that rests on a cart.

### Waiting carts don't overlap (parking.tests, carts.tests)

It's **proved** that each place that a cart is sent to has passed a check for overlap with the other two, and that sending one cart leaves the others as they were.

It's **only tested** that the check is right for a cart as it's drawn, with its camel and its load, and that a free place is always found. A cart stops at its place, or at about the nearest free one if that's taken, and all three line up when they're called. They stay on the paper and clear of the yurt.

### The yurt comes apart in order, and is loaded before the rain (packing.tests, camp.tests)

The order is ropes, roof flap, roof felts, wall felts, poles, crown, door, lattice, stove and chests, and then rugs. A piece counts as on the yurt until it has been pulled clear.

It's **proved** that the yurt starts with every piece, and that coverings come off before the frame. No felt is taken while a rope is on, none of the frame while a rope or a felt is, and the crown, door and lattice stay while any pole does. A piece only moves by being picked up or put down, which disturbs no other. Nothing that happens in a camp loses a piece, puts it back on the yurt, takes it off its cart or undoes a knot. No drop is due, the storm's or yours, until every piece is loaded and every cart is tied, and a touch that comes too early isn't kept. After the last knot, the storm can't be turned or a cart sent elsewhere.

The proofs know nothing of distances. So it's **only tested** that whoever picks up, lays down, loads or ties something is standing there, and that a piece is pulled far enough before it counts as clear. The rest is only tested too. The family always finishes, however the carts are sent and whatever is asked for, since a cart that's been chased for 8 seconds slows down until it's loaded. The poles come out evenly, unless you ask for another order. While any of the wall stands, the only way in is the door. The rain comes within a second of the last knot, and no drop is painted before it's due. The family all leave by one side, with the child and the dog scribbling and the grown-ups clear of the loads.

### You can ask for one piece at a time (asking.tests)

A ribbon is tied where you tap, even during the last look, and counts as part of that piece. The piece still waits until every earlier sort is off, even if it's in plain sight, as the door is. Meanwhile the family does just that work, and leaves any poles on the grass for afterward. Nobody is called back from a trip, even if the ribbon is taken off.

It's **proved** that there's at most one ribbon, on a piece that nobody has picked up. Asking for such a piece moves the ribbon there, or takes it off if it's there already. Otherwise it stays until the piece is picked up. Asking sends no cart, and takes nothing out of anyone's hands. The rule that picks the next chore picks that piece, if nobody has been sent for it, but first any piece of an earlier sort that still needs someone.

It's **only tested** that the family gives that rule the ribbon's piece and the chores that are really left, and that the next grown-up to come free then makes the usual trip and stroke. A tap asks for the piece that's seen under it, or else the nearest that's seen within half a metre, but a cart comes first. A tap on a piece that's carried or on the grass calls the carts, and a drag asks for nothing. The ribbon, the bar, the pointer and the hint show what they should.

### Every stroke follows a journey (camp.tests, strokes.tests, dry_picture.tests)

It's **proved** that a camp starts with no marks, and that none is ever changed or rubbed out. Each new one runs from where someone's own brush last touched to where they now stand. A grown-up's brush gives the pigment of a piece in their own hands, or dust if they have none.

It's **only tested** that nobody jumps, or strays off the paper before the last knot, that no journey goes unmarked, and that a mark keeps the pigment that it was given. Ropes make wide dark loops, felts broad cream sweeps, poles fine orange rays and the lattice a crosshatch. The picture has strokes where the marks are, and bare ground elsewhere.

### Pigment runs only where rain has landed (wet_paper.tests, storm.tests, wet_picture.tests, trails.tests)

The paper is a grid of small cells, whose code also runs on the GPU. It's **proved** that until a cell has had rain, none of its chalk dissolves. Pigment passes only between two cells that have both had rain, and what one loses the other gains, up to the most that a cell can hold.

It's **only tested** that just the cells under a drop get rain, that each trades with its real neighbours, and that the picture shows what they hold. A wet edge is frayed and smoothed, so it's good to about half a metre. The rain comes from the side that's chosen, under a cloud that swells as it crosses, and leaves no dry speck. The paint's trails thin and fade downwind, and don't pile up at the far edge or turn whole petals brown. That fading is measured for storms from the south and the west. The flower stays legible, and the circle stays pale.

### The picture answers your hand (steering.tests, drops.tests, pointers.tests, keys.tests, letting_go.tests)

It's **proved** that once the hand has let go, it changes nothing in the camp until it comes down again.

It's **only tested** that a drag, a tap or the bar sends the carts where it says, and that each cart draws the routes of its own load toward it, and no others. In the rain, each touch becomes a drop and lands. A mouse, a finger and the keys make the same taps, holds and drags. Each takes what it landed on, even if that has since moved, and each press ends when it's let go. If the GPU is away then, it ends without a tap. A pinch changes nothing but the view.

### The bar tells the truth, and fits (headline.tests, hints.tests, bar.tests)

The bar names an activity, such as drawing out the poles, which may take many chores. Carrying a piece, going for one that's uncovered and gathering poles all count. It keeps to an activity while that goes on, until a piece that's farther in is picked up. The door and the stove are only named when there's no other work.

It's **proved** that the rule that picks the activity keeps to one for three seconds at least. After that it picks one of those that it's told are going on, if there are any.

It's **only tested** that the rule is told truly and the bar has the right words, so that they lag by three seconds at most. Left alone, the first camp's activities are each named once, in order. The bar names the carts' side if all three were last placed together, and otherwise says "scattered". From 320 pixels wide, with or without a touch screen, every control and word is whole and in sight, and the picture keeps its size as the words change. That's measured in one typeface. Hints are in the bar, so they hide none of the picture, and a narrow window gets shorter ones. The keyboard's hint gives way to what's asked for, if there's no room for both.

### A moment looks as it first did (looking_back.tests, changing.tests, timeline.tests, day.tests, device.tests)

The slider moves in whole seconds, but its far end is always now. A past moment is shown as it first arrived. Whatever you did in it, as during a pause, comes after it, so a change from that moment discards that too.

It's **proved** that the latest moment is left exactly as it was by the slider, by any drag, tap or choice of side while looking back, and by each tick of a replay. The rules on the yurt's order and on loading before the rain hold at any moment that's shown, and after any change.

It's **only tested** that the moment that's shown has just the strokes, moves and drops that were made by then. It gives the same picture at any pace, from earlier or later, and after a lost GPU. A day ends the same whether or not it was looked back on. A change keeps all that came before its moment, and nothing that came after. The clock stops while the paper is dry and the family has gone, and a new drop starts it again.

### What you make isn't lost (questions.tests, next_camp.tests, saving.tests, leaving.tests)

It's **proved** that no tap, drag, move of the slider or passing time shortens the day, rubs out a mark or removes one of your drops. "Next camp", "Change it from here" and "Rain again" do discard work, and they only go ahead after a yes.

It's **only tested** that nothing else starts a new camp or cuts the day short. A double click or tap on an answer does just what a single one does, since for half a second a press within 100 pixels of it does nothing. Save gives the whole sheet at the moment that's shown, in its own shape and at least as sharp as the window would show it. It changes neither the painting nor the view, and it waits while the picture is blank or half repainted.

The warning on leaving is only tested too, by reloading. Once work has begun, the browser is told to ask before the page is reloaded, closed or left. It doesn't ask if you saved after the rain had passed, with every drop landed, and have made no drop or change since. That goes by the latest moment, and a save that's made while looking back counts neither way.

### What the checks leave out

The proofs are about a day that goes forward. "Change it from here" and "Rain again" put an earlier moment in its place, and so do undo work and rub out marks. Nothing is proved about how the mouse, fingers and keys become taps and drags, about the bar's own words, or about the drawing. The tests of the drawing mostly sample the first camp's painting, and have only been run on a software GPU, with an emulated touch screen.

## Limits

- **A painting doesn't survive a reload.** The page has the browser ask first, but some browsers won't, especially on phones or if the page has never been touched.
- **People, and carts on the move, may pass through one another.** When carts close up on the road, a grown-up may take a second to drop back past a load.
- **A jump into the rain takes a frame or two,** and more in a day with many minutes of drops. The last picture stays up meanwhile, and Save waits.
- **The trodden floor takes no marks.** That keeps the circle pale, so the first steps with a chest or a rug leave no stroke.
- **The cloud waits behind the carts,** so one may hide it. The bar can still move the storm.
- **The keyboard's ring can show a piece on bare grass,** after a replay or after leaning back out, until it's moved. Enter then calls the carts.
- **A second "Move on" while the GPU is away skips a season.** The first seems to do nothing until the picture is back.
- **Pause doesn't stop a skip.** The slider does.
- **A pole is hard to tap without leaning in.** On a phone it's about a pixel wide, and a near miss asks for what's behind it.
- **Asking can delay a pole** by a few seconds, since the next grown-up to come free goes for it, even from the far side.
- **A larger window repaints a little differently.** The trails of a finished painting may come out narrower or darker.
- **Narrow brown trails may cross the petals.**
- **A phone on its side gets a small picture,** about 175 pixels high at 667 by 331, and less if it's under 640 wide.

## Finding your way in the code

It's all in site/src, and there are no image files.

- **The camp** is in camp.stet and its parts in camp/, and needs no GPU. packing.stet has the yurt's rules, chores.stet and routes.stet plan the trips, and worker.stet and play.stet walk them. parking.stet places the carts, and storm.stet the drops.
- **The viewer** is added by day.stet and hand.stet, whose wishes come from pointers.stet and keys.stet. To look back, a day starts from a bookmark and retraces the viewer's deeds.
- **The page** is app.stet. frames.stet plays the day for it, and requests.stet says what waits for what. report.stet and hints.stet have what the bar says, and leaving.stet says when a painting would be lost.
- **The drawing** starts at draw/picture.stet, which lays the dry strokes and the wet paint on the paper, and sketches the scene over them in the order of draw/depths.stet.
- **The tests** share the files in helpers/. Beside those named above, draw/scene.tests looks for the figures, tall_picture.tests looks at a phone's sheet, and first_painting.tests follows the five steps at the top.

Most of the claims are on a type, so they cover any method that you add to change it. They don't cover a plain function in the type's own module, a new method that returns a Cell as `run` does, or code that replaces a whole Cell, Camp or Day.

The page uses Stet's look, icons, tooltips, dialog and extra/gestures. It leaves out extra/zoomable, which zooms markup, since the figures are drawn afresh at each scale and a drag may belong to a cart. It leaves out widgets/shortcuts, since Tab reaches the bar's controls, and the picture has to hear when a key is released. The slider is the browser's own, since widgets/range_slider has two thumbs. It leaves out extra/undo, which steps between whole copies, since a day has to be replayed between them.
