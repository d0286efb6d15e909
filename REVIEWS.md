# Reviews

## 2027-01-09, at ed9d32e

I tried the built page in Chromium with no GPU. Places are (across, down) from the middle, where a
tip is 1000 away. A bud is a flower after "Fold every petal".

### Bugs

**1. When the browser's storage is full, bringing back the kept flower erases it.**

- Input: on a Star bud, draw from (-300, 0) to (300, 0). Pick the Lily, which keeps the Star. Fill
  the site's storage with the line below. Make a Lily bud, and ink a dot at (0, 0). Go to Fold,
  press "Bring back my last flower", and reload.

      for (let n = 1 << 23; n; n >>= 1) try { localStorage.other = (localStorage.other ?? "") + "x".repeat(n) } catch {}

- Right answer: the Star is on the stage, or can still be brought back. It had been saved, and
  README.md says that with no room to keep a flower, the page "doesn't save over it".
- What it did: it showed the Star, and said "Your changes couldn't be saved on this device". After
  the reload, the stage has a blank Lily, and the kept flower is the dotted Lily. The Star is gone.
- Undo loses it too. Ink a dot on a Lily bud, pick the Star, draw that line on its bud, and pick the
  Lotus. Fill the storage, press Ctrl+Z and reload. Only the blank Lotus and the Lily are left.
- This takes storage that something else has filled, such as another page of the same site.

**2. Long strokes miss the speeds that README.md gives.** This may depend on the machine.

- Input: slow/inking.sh's cases, on four cores with nothing else running.
- Right answer: drawing on the Lace stays above 45 frames a second, and with up to a tenth of the
  ink, the pattern trails by 500 ms at most.
- What it did: the first three cases below failed in both runs, and the squeezes in one. The build
  from before "Keep the Heart clean" is about as slow, so I saw no sign that the switch caused it.

| Case | Two runs | One run before the switch |
|-|-|-|
| 20 s on the Lace, in frames a second | 30, 29 | 23 |
| 45 s on the Lace, in frames a second | 44, 45 | 47 |
| 100 s on a Star bud, trail in ms | 550, 542 | 516 |
| Squeezing fine lines, trail in ms | 504, 446 | 454 |
| Squeezing broad lines, trail in ms | 626, 421 | 614 |

The 100 s stroke also falls to 10 and 15 frames a second, which no check limits.

### For the owner to decide

README.md allows each of these, but they could hurt a user.

1. **Should ink get through a clean Heart?** Rule a crease from (0, -500) to (0, 500) on a Lily bud,
   switch it on, hold (150, 0) for 2 s and squeeze. The whole flower stays blank, petals and all.
   The Fold step invites such a fold, to "get more copies". This is README.md's open question.
2. **Should a squeeze that's working say "0"?** On a Lily bud, drag (0, -340) to (0, -100), which
   turns down one edge. Switch it on, tap (0, 150) and squeeze for 2 s. The dot goes from four
   petals to all six, but the stage says "Squeezed through 0 of 12 layers". The count is for the
   thickest place, where the Heart is on top and nothing was drawn.
3. **Should a flower with no visible work of mine push out the kept one?** Ink a Star and pick the
   Lily. Switch it on, tap the flat Lily's middle, which shows nothing, and pick the Lotus. After a
   reload the Star is gone. Just switching it on for the Peacock, and moving on, does the same.
4. **Should washing keep the flower?** Press "Wash off the ink" and reload, and the drawing is gone.
   That button is beside "Float it open", and asks nothing.

### Also tried, with no bug found

- 44 flowers of all four kinds, folded by random drags, and then drawn on, squeezed, dried,
  switched, undone and redone at random. With the switch on, no saved picture had ink inside the
  Heart, and the pattern had the picture's ink paths. Undo and Redo gave the exact saved flower.
  Replacing, reloading and bringing back gave the same pictures, with the switch on and off.
- About 5,900 quick random presses, drags, keys, two-finger touches and resizes. Nothing panicked.
- A second tab changing the flower while the first was frozen, or had been left and was gone back
  to. Saved text that was cut short gives a fresh sheet.
- Ctrl+Z after a button was disabled or removed, and a double click on "Float it open".
- The count of layers for each kind of bud, whole, halved and quartered.
- A Star bud with all 8,000 dabs, switched on, squeezed and opened. It opened in 20 s, Heart bare.
- The Ink step in nine windows. The pattern fits in the three that README.md names.

I didn't try other browsers, a real touch screen, or the accepted limits for over 300 wet dots and
for a full bud of 72 layers.

## 2027-01-09, again, at 54c0cbf

The program is the same as above, and so are the browser and the words for places. Each case is at
1280 by 800 with the Medium brush, unless it says otherwise.

### Bugs

Both need a well-inked flower, which stalls the page when a squeeze ends. Send the mouse's events on
time, with their time stamps and without waiting for the page, as test/stalls.mjs does.

To set up: on a Star bud, shade from (0, -250) down to (0, 250) in one stroke of 30 s, swinging 300
to each side three times in two seconds. That takes about 6,650 of the 8,000 dabs. Pick Crimson,
squeeze for 2 s, and let go. The page stalls for about 0.8 s. Begin each input 0.3 s into that.

**1. A line that's drawn while the page is stalled loses its shape.**

- Input: draw a ring of radius 100 around the middle in 1 s, from (100, 0), with a move every 8 ms.
- Right answer: a ring, as it is when the page isn't busy. README.md says that "dabs follow the
  brush". An earlier ticket accepts "what a stall loses while the brush moves away", but that's
  about soaking time, and not where the ink goes.
- What it did: it inked and saved a D, in all three runs. A straight line cuts across the ring and
  passes 23 to 41 from the middle, where the brush never went.
- On a bud of 72 layers with 7,200 dabs, the ring was a stub of 7 dabs, in place of 79. On the Star
  bud with Chromium's CPU slowed four times, it was one blot at (100, 0) that had soaked for 3 s.

**2. A tap on a stalled page goes on soaking after it's lifted, if the pointer moved at all.**

- Input: press (0, 0) for 0.09 s, and move one pixel halfway through.
- Right answer: it soaks for 0.09 s, through three layers, as it does if the pointer doesn't move.
  SPEC.md has the depth follow how long I linger.
- What it did: it soaked for 0.41 to 0.52 s in four runs, which is six or seven layers. On the bud
  of 72 layers it soaked for 0.8 s. With the slowed CPU it soaked for 3 s, enough for all 13 layers.

With 6,000 dabs in 60 separate strokes on a Star bud, the stall was 0.3 s, and an input that began
0.4 s after letting go came out right.

The last review's slow strokes are partly still seen. In one run of slow/inking.sh, drawing on the
Lace passed, at 56 to 60 frames a second. The 100 s stroke and the two squeezes failed, with trails
of 545, 568 and 653 ms against 500.

### For the owner to decide

1. **Should a drag wait for a flower that's still closing?** On a Star, press "Fold every petal". A
   second later Petal 10 still lies open, so drag it from (-900, 0) to (0, 0). That folds the whole
   bud in half, as "Heart and twelve petals". The same happens on coming back to Fold from the pond.
   Undo takes it back.
2. **Should all of the table take a drag?** At 1920 by 1000, drag from (-1200, -200) to (1100, -200)
   on a flat Lily. Nothing happens, though the step says to "start beside the paper". From
   (-1100, -200) it rules a crease. Nothing shows where the part that answers ends.
3. **Should picking the same kind give a fresh sheet?** With an inked Lily, the Fold step says to
   "pick a new flower", but pressing Lily does nothing.
4. **Should the inks show in high contrast?** With forced colors on, the five colors that aren't
   chosen are identical empty rings. They have only their tooltips to tell them apart.

### Also tried, with no bug found

- 24 flowers of all four kinds, folded by random drags to as many as 58 layers, then drawn on,
  squeezed and dried, ten with a clean Heart. I worked out from the layers and dabs where ink should
  be, down to 23 layers deep and away from edges. Chromium's pixels agreed at over 5,000 points of
  each, on the pond and in the saved picture, at 1, 1.5 or 2 pixels to a px.
- Long presses by touch, a finger sliding off the squeeze button, a right click or Ctrl+Z during a
  stroke, and a stroke that ends off the stage.
- Moving the focus while Space squeezes, and reloading during a squeeze, which keeps it.
- Undo and Redo on the pond, across flowers with different numbers of folds, and the slider by keys.
- Two tabs taking turns to draw, and a browser that refuses all storage, where the page says so.
- Windows of 320 by 568 and 844 by 390. A saved picture prints on one page of A4 or Letter.
- A full bud of 72 layers opened in 38 s, with stalls of up to 3.5 s, within README.md's limit.
- A Star bud with 800 deep dots opened in 17 s, and with 2,000 in 18 s. They stalled for 0.6 and
  1.7 s. The first is a tenth of the ink, for which README.md gives 0.4 s.

I didn't try other browsers or a real touch screen. High contrast and the slow CPU were emulated.
