# Reviews

Bugs 1 to 6 below have all been fixed.

## 2027-01-09, of a39ce38

I played the built page in headless Chromium, with a mouse, keys and an emulated touch screen. I found four bugs, and none of them breaks SPEC.md's three rules. I had no real phone, pen or other browser.

### Bugs, worst first

**1. On a Workman keyboard, walking right ends the day.** Few people have that layout, but it costs them a day of a season for good.

- Input: start a new season, and press the key that walks right, which is where QWERTY has D. On Workman it types "h", so I sent a key press with the code `KeyD` and the key `h`.
- Right: the keeper walks, and the day goes on. The walking keys go by their place so as to work in any layout, and one press shouldn't both walk and call home.
- Seen: the sun set at once. The day was saved with no rice grown, and after a reload "Continue" opened its evening, so it can't be played again. A single day goes straight to "Dark in 0:30" too.

**2. After a pause, the flag no longer aims at a mouse that's still.**

- Input: at 1280 by 800, open the gate on Grandmother's Steps, and rest the mouse on the pond at (400, 640). Press P twice, or Escape twice. Without touching the mouse, hold D for a second.
- Right: the flag keeps aiming at the pond, as it does without the pause. README.md says that the mouse "aims at whatever is under it now", and TICKET.md that "the flag's aim is the place that I'm pointing at".
- Seen: the flag went along with the keeper, out over the rice of Long Terrace. It swung back to the pond when the mouse moved by a pixel.

**3. Snail bubbles flicker when a flock wakes.**

- Input: at 1280 by 800 and 60 frames a second, start a season on The Cloud Stairs. Point at (400, 680) for 10 seconds and at (560, 690) for 10, press H, and wait until dark, when all 24 ducks are out. Choose "Next day", and point at (640, 690) at once.
- Right: TICKET.md asks for six bubbles at most, "without flicker".
- Seen: just over a second into the day, one bubble showed for 8 frames. After a frame with none, another showed for 2, and after 3 more with none, a third appeared. Pointing at (600, 660) gave bubbles that lasted 6, 4, 9, 4 and 12 frames, all in the first two seconds. README.md lets a mouthful end a bubble, but that doesn't meet the ticket.
- It goes on all day. By the rules alone, with the scripted keeper leading the 24 ducks of `sleeping_out(:clouds, 24, 6, Vector { x: 20.0, y: 20.0 })`, 75 of 500 spells with or without a bubble lasted a tenth of a second or less. One duck's bubble went on or off 8 times in a second.

**4. An evening can show another season's pictures.**

- Input: start a season on Grandmother's Steps and call home at once. From the evening of day 1, go to another address in that tab. In a second tab, replace the season, and weed Long Terrace on its day 1. Press Back in the first tab.
- Right: the pictures go with the figures, since two tabs share the season.
- Seen: Long Terrace said "Grew to stage 1 of 5" and "32 of 36 weeds eaten", but its "After" picture still had all 36 weeds and the seedlings. A tab that the browser has frozen does the same. One that's only hidden is right, and so is the save.

### For the owner to decide

- **The bar's buttons do nothing while a finger is leading.** At 390 by 844, a second finger's tap on Pause, Call home or Mute was ignored. The player has to lift the leading finger first, and nothing says so.
- **A slow second tap on "Next day" can throw that day away.** At 320 by 568, the button's top edge is where "Call home" then appears. Two taps at (147, 94), just over half a second apart, ended day 2 and saved it. A quicker second tap was ignored. Should calling home ask first, when no duck has gone out yet?
- **A day that can't count is played to its end without a word.** I paused day 2, hatched an egg in a second tab, and chose "Start over" in the first. The day opened without the new duck, and only the evening said that it wasn't counted. README.md allows this.

### What held

- Three whole days of random touch play at 390 by 844, one on each hillside, with the drawing checked at four frames a second. Every duck was painted, every ring that was cut off had its sign, the rice fell only after a full ring, and there were never more than six bubbles.
- A finger held at each edge, at 18 heights on each hillside, by the rules alone. The keeper always came to rest, and from beside the terraces the view reached the picture's end.
- 24 seasons of random play, by the rules alone. All 120 evenings read back from their saves unchanged, and no duck was left outside the banks.
- The bar, with its longest advice, stayed above the top rings in 182 window sizes.
- Storage that's denied, releasing the mouse over the bar, and "New season" in a tab that came back after another had saved one.

## 2027-01-09, of e7bb98e

The code is the same as in the review above, so I looked elsewhere, mostly at what a browser can do to the page. I used the built page in headless Chromium, and had no real phone. I found two more bugs, and the first breaks SPEC.md's rule about a visible warning.

### Bugs, worst first

**5. After a pinch on the menu or a report, the day is stuck zoomed in, and rice falls with no warning in sight.** A phone's player may well pinch to read the small print, or to look at a before-and-after picture.

- Input: on a touch screen of 390 by 844, spread two fingers on the menu until it's about 1.85 times as large. Drag "New season" into view, and tap it. The screen then showed 210 by 455 of the page, from (114, 341). Wait five seconds, hold a finger on Banana Terrace for just over a second, and slide it to the screen's right edge.
- Right: "Rice is damaged only by crowding that lasts beyond a visible warning", and README.md gives a ring that's out of view a sign at the window's edge. Much the same moves with no zoom do show the signs and the red advice.
- Seen: the rice went from 100% to 93% in 15 seconds. In 19 screenshots taken during the crowding, there was no ring, sign or advice. The whole bar was off the screen, with the clock and Pause.
- Pinching, dragging and a double tap didn't undo the zoom during play, and in another run neither did turning the phone. The way out that I found was to leave the tab, which pauses, and pinch on the pause dialog.
- An evening does it too. Zoom in 1.8 times on "Next day" and tap it, and day 2 runs with little but sky and grass in view. The pond, the flag and Pause are all off the screen.

**6. If the browser's graphics are reset, the hillside disappears and doesn't come back.** That can happen when a driver restarts, or when a phone reclaims memory from a tab in the background.

- Input: start Chromium with its canvases on the GPU (`--use-angle=swiftshader --enable-unsafe-swiftshader --ignore-gpu-blocklist --enable-gpu-rasterization`). Start a season and pause. Send the DevTools command `Browser.crashGpuProcess`, wait until the canvas has had `contextlost` and `contextrestored`, and carry on.
- Right: the day looks as it did before the pause, since the browser has given the canvas back.
- Seen: the hill, the banks, the water, the yard and the gate were gone. The rice stood on a flat orange or red ground, and every duck left a smear. The keeper can walk only on banks, and none could be seen. The clock ran on, and "Start over" didn't mend it.
- After a reset on an evening, the before-and-after pictures and the roll call's ducks were blank, and "Next day" had no hillside either. Resizing the window brought the hillside back.

### For the owner to decide

- **A leading finger may cover an edge sign.** At 390 wide, a sign is 27 pixels across, and its middle is 22 from the edge. TICKET.md's case 3 holds the finger 20 from the edge, level with the terrace. So a player who's hurrying toward a ring has a finger where its sign is. This is from the measurements, and needs a real phone.
- **H, M and P do nothing on a Russian keyboard,** though the walking keys work. I sent them as emulated events. The bar's buttons are the way round.
- **Escape doesn't pause while a tooltip is up.** With the mouse resting on Mute, one press left the day running.

### What held

- A flock that was put in each of the 88 corners of the plots could be led home. In 87 every duck was in by dark, and in the other the last two had reached the gate. This and the next two are by the rules alone.
- On 278 patches, flapping over a half-full ring saved all of that patch's plants.
- With 9,000 random sets of held keys, the keeper always came to rest.
- With storage full, an unsaved evening outlasted a second tab, freezing and Back. A save that was cut short, and data that was cleared in mid-day, did as README.md and the page say.
- Back in mid-day returns to a pause. Double clicks on "New season", "Continue", "Next day" and Pause each acted once. The keys still work after sunset disables a focused "Call home", and P works with Caps Lock.
- The menu, the pause, an evening and the question about replacing a season were usable at 667 by 375, 568 by 320 and 320 by 568, in dark mode, and with forced colors.
- On The Cloud Stairs, the clock kept time with the processor slowed six times, at 13 frames a second.
