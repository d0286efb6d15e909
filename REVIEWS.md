# Reviews

## 2027-01-09, at ed9d32e

I tried the built page in Chromium with no GPU. Places are (across, down) from the middle, where a
tip is 1000 away. A bud is a flower after "Fold every petal".

### Bugs

**1. When the browser's storage is full, bringing back the kept flower erases it.**

- Input: on a Star bud, draw from (-300, 0) to (300, 0). Pick the Lily, which keeps the Star. Fill
  the site's storage with the line below. Make a Lily bud, and ink a dot at (0, 0). Go to Fold,
  press "Bring back my last flower", and reload.

      for (let n = 1 << 23; n; n >>= 1) try { localStorage.other = (localStorage.other ?? "") + "x".repeat(n) } catch {}

- Right answer: the Star is on the stage, or can still be brought back. It had been saved, and
  README.md says that with no room to keep a flower, the page "doesn't save over it".
- What it did: it showed the Star, and said "Your changes couldn't be saved on this device". After
  the reload, the stage has a blank Lily, and the kept flower is the dotted Lily. The Star is gone.
- Undo loses it too. Ink a dot on a Lily bud, pick the Star, draw that line on its bud, and pick the
  Lotus. Fill the storage, press Ctrl+Z and reload. Only the blank Lotus and the Lily are left.
- This takes storage that something else has filled, such as another page of the same site.

**2. Long strokes miss the speeds that README.md gives.** This may depend on the machine.

- Input: slow/inking.sh's cases, on four cores with nothing else running.
- Right answer: drawing on the Lace stays above 45 frames a second, and with up to a tenth of the
  ink, the pattern trails by 500 ms at most.
- What it did: the first three cases below failed in both runs, and the squeezes in one. The build
  from before "Keep the Heart clean" is about as slow, so I saw no sign that the switch caused it.

| Case | Two runs | One run before the switch |
|-|-|-|
| 20 s on the Lace, in frames a second | 30, 29 | 23 |
| 45 s on the Lace, in frames a second | 44, 45 | 47 |
| 100 s on a Star bud, trail in ms | 550, 542 | 516 |
| Squeezing fine lines, trail in ms | 504, 446 | 454 |
| Squeezing broad lines, trail in ms | 626, 421 | 614 |

The 100 s stroke also falls to 10 and 15 frames a second, which no check limits.

### For the owner to decide

README.md allows each of these, but they could hurt a user.

1. **Should ink get through a clean Heart?** Rule a crease from (0, -500) to (0, 500) on a Lily bud,
   switch it on, hold (150, 0) for 2 s and squeeze. The whole flower stays blank, petals and all.
   The Fold step invites such a fold, to "get more copies". This is README.md's open question.
2. **Should a squeeze that's working say "0"?** On a Lily bud, drag (0, -340) to (0, -100), which
   turns down one edge. Switch it on, tap (0, 150) and squeeze for 2 s. The dot goes from four
   petals to all six, but the stage says "Squeezed through 0 of 12 layers". The count is for the
   thickest place, where the Heart is on top and nothing was drawn.
3. **Should a flower with no visible work of mine push out the kept one?** Ink a Star and pick the
   Lily. Switch it on, tap the flat Lily's middle, which shows nothing, and pick the Lotus. After a
   reload the Star is gone. Just switching it on for the Peacock, and moving on, does the same.
4. **Should washing keep the flower?** Press "Wash off the ink" and reload, and the drawing is gone.
   That button is beside "Float it open", and asks nothing.

### Also tried, with no bug found

- 44 flowers of all four kinds, folded by random drags, and then drawn on, squeezed, dried,
  switched, undone and redone at random. With the switch on, no saved picture had ink inside the
  Heart, and the pattern had the picture's ink paths. Undo and Redo gave the exact saved flower.
  Replacing, reloading and bringing back gave the same pictures, with the switch on and off.
- About 5,900 quick random presses, drags, keys, two-finger touches and resizes. Nothing panicked.
- A second tab changing the flower while the first was frozen, or had been left and was gone back
  to. Saved text that was cut short gives a fresh sheet.
- Ctrl+Z after a button was disabled or removed, and a double click on "Float it open".
- The count of layers for each kind of bud, whole, halved and quartered.
- A Star bud with all 8,000 dabs, switched on, squeezed and opened. It opened in 20 s, Heart bare.
- The Ink step in nine windows. The pattern fits in the three that README.md names.

I didn't try other browsers, a real touch screen, or the accepted limits for over 300 wet dots and
for a full bud of 72 layers.
