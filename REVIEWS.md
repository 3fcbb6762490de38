# Reviews

## 2027-01-08, of 4ec07c8

I found four bugs. None breaks a proved rule, and only the first can spoil a painting. Each was seen on the page, in the first camp, on a software GPU.

**What I tried.** The family finished in all of 210 days of random requests and cart moves, on sheets of many shapes. In 150 of them I checked the walls and the paper's edge, and in 60 the yurt's order, the ribbon and loading before the rain. I asked for each of the 84 pieces during the last look, and tapped twice at some 8,000 places, where the second tap always took the ribbon off. On the page I looked back at a ribbon, changed the day before and after it, declined a change, rained again twice, lost the GPU in the middle of a press, and tried windows from 320 to 1366 wide. I looked at storms from five sides, across all three seasons and a phone's sheet, and saw no dark bars at the far edge. I had no real GPU or touch screen.

### Bugs, worst first

1. **A press that ends while the GPU is away never ends.**
   - Input: at 576 by 570, finish the day and choose 1×. Press the mouse on the paper, lose the GPU (`tab.lose_gpu(missing_for: 1s)`), and let go half a second later. Once the picture is back, rest the mouse on a petal, with no button down.
   - Right: no more drops. README.md says that drops come from a touch, and the page says that the painting will come back. Without the loss, the same press leaves only its own drops, and the clock stops at 5:18.
   - Seen: drops keep falling under the pointer. In 40 seconds they had washed a pale, dark-rimmed hole in the petals, and the clock was still going at 5:49.
   - A cart sticks in the same way. Do this on one at 0:01, and it then goes after the bare pointer, the bar says "scattered", and the family is still taking its last look at 0:34.

2. **After a replay, the pointer shows a piece where there's only grass.**
   - Input: at 576 by 570, wait until 0:20, slide back to 0:15 and choose 1×. During the replay, move the keyboard's ring 14 steps left, onto the grass. Let the replay reach now.
   - Right: the small dark ring. By the ticket, the pointer shows when it's over a piece that can be tapped.
   - Seen: the ring turns large and blue, as it does over a piece, 17 metres from the yurt. Enter then asks for nothing, and sends all three carts west.

3. **The bar names the wrong work after an inner piece is asked for.**
   - Input: at 1200 by 800, pause at 2:40, tap the south-western rug, and go on to 3:52.
   - Right: words about the poles, since all five grown-ups are gathering or loading them. The chests are on the cart, and nobody has touched the other three rugs.
   - Seen: "Loading the chests and rugs". It says so all through the gathering of the 49 poles, which takes over half a minute.

4. **The count of loaded pieces is cut off in a window a little over 1100 wide.**
   - Input: finish the day at 1120 by 800, or follow the steps of bug 3 at the ticket's own 1200 by 800.
   - Right: the whole line, as at 1100 wide. There's empty bar to the right of it.
   - Seen: "The rain has passed · 84 of …" at 1120, and "Loading the chests and rugs · 39 of 84 lo…" at 1200. At 1101, with a felt asked for at 0:56, there's no count at all: "Sliding off the roof felt…".

### For the owner to decide

- **A pole is hard to tap on a phone.** A tap takes whatever is seen under it, as the ticket says, but at 390 by 800 a pole is one pixel wide. At 2:18 I worked out 336 taps along the standing poles. Dead on, all asked for a pole. One pixel to the side, 200 asked for a lattice, a rug or something else behind it. A stray request for a rug puts off all the poles on the grass, which changes the painting.
- **Asking can delay a pole.** The next grown-up to come free goes for it, as the ticket says, even from the far side. Of 966 requests, 12 had their piece picked up more than a second later than if left alone, and all were poles. The worst, at 2:00 and 2:35, lost over 4 seconds.
- **A piece in plain sight can wait for minutes, and nothing says why.** The door, tapped at 0:01, keeps its ribbon until 2:56. README.md gives this rule.
- **Enlarging the window paints a finished picture again, a little differently.** From 576 by 570 to 1120 by 800, the trails over the north-eastern petals came out narrower and darker.
- **Some trails over petals are still brown.** The petals keep their colour, but narrow brown streaks cross them in the first camp left alone at 1120 by 800, and in the fourth with the carts north-west and a storm from the south-east. README.md says that this is measured only for the south and the west.
- **A reload loses the painting,** and README.md says that some phones won't ask first. I couldn't try one.
