# Reviews

## 2027-01-08, of 4ec07c8

I found four bugs. None breaks a proved rule, and only the first can spoil a painting. Each was seen on the page, in the first camp, on a software GPU.

**What I tried.** The family finished in all of 210 days of random requests and cart moves, on sheets of many shapes. In 150 of them I checked the walls and the paper's edge, and in 60 the yurt's order, the ribbon and loading before the rain. I asked for each of the 84 pieces during the last look, and tapped twice at some 8,000 places, where the second tap always took the ribbon off. On the page I looked back at a ribbon, changed the day before and after it, declined a change, rained again twice, lost the GPU in the middle of a press, and tried windows from 320 to 1366 wide. I looked at storms from five sides, across all three seasons and a phone's sheet, and saw no dark bars at the far edge. I had no real GPU or touch screen.

### Bugs, worst first

1. **A press that ends while the GPU is away never ends.**
   - Input: at 576 by 570, finish the day and choose 1×. Press the mouse on the paper, lose the GPU (`tab.lose_gpu(missing_for: 1s)`), and let go half a second later. Once the picture is back, rest the mouse on a petal, with no button down.
   - Right: no more drops. README.md says that drops come from a touch, and the page says that the painting will come back. Without the loss, the same press leaves only its own drops, and the clock stops at 5:18.
   - Seen: drops keep falling under the pointer. In 40 seconds they had washed a pale, dark-rimmed hole in the petals, and the clock was still going at 5:49.
   - A cart sticks in the same way. Do this on one at 0:01, and it then goes after the bare pointer, the bar says "scattered", and the family is still taking its last look at 0:34.

2. **After a replay, the pointer shows a piece where there's only grass.**
   - Input: at 576 by 570, wait until 0:20, slide back to 0:15 and choose 1×. During the replay, move the keyboard's ring 14 steps left, onto the grass. Let the replay reach now.
   - Right: the small dark ring. By the ticket, the pointer shows when it's over a piece that can be tapped.
   - Seen: the ring turns large and blue, as it does over a piece, 17 metres from the yurt. Enter then asks for nothing, and sends all three carts west.

3. **The bar names the wrong work after an inner piece is asked for.**
   - Input: at 1200 by 800, pause at 2:40, tap the south-western rug, and go on to 3:52.
   - Right: words about the poles, since all five grown-ups are gathering or loading them. The chests are on the cart, and nobody has touched the other three rugs.
   - Seen: "Loading the chests and rugs". It says so all through the gathering of the 49 poles, which takes over half a minute.

4. **The count of loaded pieces is cut off in a window a little over 1100 wide.**
   - Input: finish the day at 1120 by 800, or follow the steps of bug 3 at the ticket's own 1200 by 800.
   - Right: the whole line, as at 1100 wide. There's empty bar to the right of it.
   - Seen: "The rain has passed · 84 of …" at 1120, and "Loading the chests and rugs · 39 of 84 lo…" at 1200. At 1101, with a felt asked for at 0:56, there's no count at all: "Sliding off the roof felt…".

### For the owner to decide

- **A pole is hard to tap on a phone.** A tap takes whatever is seen under it, as the ticket says, but at 390 by 800 a pole is one pixel wide. At 2:18 I worked out 336 taps along the standing poles. Dead on, all asked for a pole. One pixel to the side, 200 asked for a lattice, a rug or something else behind it. A stray request for a rug puts off all the poles on the grass, which changes the painting.
- **Asking can delay a pole.** The next grown-up to come free goes for it, as the ticket says, even from the far side. Of 966 requests, 12 had their piece picked up more than a second later than if left alone, and all were poles. The worst, at 2:00 and 2:35, lost over 4 seconds.
- **A piece in plain sight can wait for minutes, and nothing says why.** The door, tapped at 0:01, keeps its ribbon until 2:56. README.md gives this rule.
- **Enlarging the window paints a finished picture again, a little differently.** From 576 by 570 to 1120 by 800, the trails over the north-eastern petals came out narrower and darker.
- **Some trails over petals are still brown.** The petals keep their colour, but narrow brown streaks cross them in the first camp left alone at 1120 by 800, and in the fourth with the carts north-west and a storm from the south-east. README.md says that this is measured only for the south and the west.
- **A reload loses the painting,** and README.md says that some phones won't ask first. I couldn't try one.

## 2027-01-08, a second look, of 599d0e4

I found five more bugs, all small. None breaks a proved rule, and the first two can change a painting against the viewer's wish. The code is as the last review found it, so its four bugs are still open.

**What I tried.** I drove the built page in Chromium with the browser's own mouse, touch and key events: double clicks, three fingers, a cancelled touch, a drag let go over the bar, the slider, the menus and Save. In test tabs I tried short and turned phones, dark mode, later camps, a finger on things that move, and the questions while the GPU is away. In 40 days of random cart moves with nothing asked for, a checksum of the marks matched that of 7505281, before pieces could be asked for. In 100 days of random taps, drags, zooms, replays and changes, over seven camps and many shapes of sheet, the family finished, and a replay gave the same marks and drops. The GPU was drawn in software, and the touches were emulated.

### Bugs, worst first

Each is in the first camp at 576 by 570, unless it says otherwise.

1. **A double click on the answer to a question also taps the picture behind it.**
   - Input: finish the day, choose 8× and save. Choose "Rain again", double-click "Keep it", and save again. My clicks were 150 ms apart, and `tab.double_click` does the same.
   - Right: the same painting, as after a single click. The ticket that added these questions (7034fd8) says "A no changes nothing", and the viewer never meant to touch the paper.
   - Seen: a faint drop lands where the button was, the clock runs on from 5:01 to 5:17, and the second file differs. "Stay" does the same.
   - A double click on a yes sends all three carts south-east, without a word. I saw that with "Go back", with "Change it" at 0:05, and with "Move on", where the autumn carts should have waited south-west. After those last two, the whole flower is still to be drawn toward them.

2. **A finger takes what's under it when it lifts or moves, and not what it landed on.**
   - Input: at 1:15 and 1×, put a finger on the north-western roof felt, at (269, 137), just before it's picked up. Lift it half a second later.
   - Right: no cart comes, as with a mouse at the same place and times. The felt was standing when it was touched, and by the ticket "such a tap no longer calls the carts", by mouse, finger or keys.
   - Seen: all three carts are sent from the east to the north-west. At 8×, a quarter-second tap there at 1:14 gives "Asked for: a lattice wall" instead.
   - A walking cart slips away too. Send the carts north-east at once, and a second later put a finger on the household cart, at (457, 214). Wait half a second, and drag. A mouse takes the cart along, but the finger leaves it.

3. **On a phone, the hint that says to drag the cloud hides the cloud.**
   - Input: at 390 by 800, go on to the third camp, in spring, whose storm starts in the south.
   - Right: a cloud that can be seen, since choosing where the storm comes from is one of the spec's two choices. README.md says only that a cart may hide it.
   - Seen: "Drag the carts to bend the flower, and the cloud to steer the storm" covers all but the top three pixels or so of the cloud. That hint stays up for the whole last look.

4. **After leaning back out, the keyboard's ring shows a piece where there's only grass.**
   - Input: pause at 0:00. On the picture, press + six times, the left arrow eight times, and − six times.
   - Right: the small dark ring, since by the ticket the pointer shows when it's over a piece that can be tapped.
   - Seen: the large blue ring, nearly 10 metres west of the yurt's middle. Enter then asks for nothing, and sends the carts west. It looks like the last review's bug 2, but needs no replay, so try both after mending either.

5. **"Move on" seems to do nothing while the GPU is away, and a second one skips a season.**
   - Input: skip to the rain, and lose the GPU (`tab.lose_gpu(missing_for: 8s)`). Choose "Next camp" and "Move on". The bar still says "Late summer" and offers "Next camp", so do it again.
   - Right: the autumn camp, since both questions were about leaving the summer painting.
   - Seen: spring. After the first yes the page also still says "Your painting will come back with it", and offers "Rain again". Choosing that and "Go back", which promises that "the dry flower stays", gives an empty autumn camp.

### For the owner to decide

- **Pause doesn't stop a skip.** Pressed at 0:50, just after "Skip to the rain", it lights up while the day runs on to the last knot at 4:15. Only the slider stops a skip. "Change it from here" can undo one.
- **A phone on its side gets a tiny picture.** At 667 by 331 the bar takes 210 pixels, the sheet is about 240 by 120, and the first hint covers most of a cart. At 844 by 340 the picture is 200 high.
