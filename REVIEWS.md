# Reviews

## 2027-01-08, of e5f5dae

Tried on the built page in Chromium, with real keys, clicks and taps, in windows from 320 by 568 to 1920 by 1080:

- About 2,100 flights in the four wings, mixed with tries, "Show me", rooms of her own and reloads, against a separate model. Altitudes, counts, stars, the guest book and "Directions" all agreed.
- Odd altitudes in the form, walking keys while it's open, held keys, and double clicks on the buttons that close something.
- Two tabs that steer at once, storage that's full, refused or damaged, and a killed browser.
- 110 answered invitations, and a walk of 20,000 flights. Each loads in under two seconds.

### Bug: a double click on a dialog's button walks her, and costs the star

**Input.** Start afresh in The Twin Courts, in a window of 1280 by 720. Walk N W N E S W N, and double-click the middle of "Open the next invitation".

**Right answer.** She's still at the Tea House at +14, with "0 flights taken, 12 for a star", as after one click. Nobody asked her to walk, and README.md already spares her this when a double click closes a speech, the tip or "Seek it".

**What it did.** She walked E S E to +18, and the letter said "3 flights taken, 12 for a star". Those flights are saved, and stepping back only makes the count 6. So she can earn that star only by answering the invitation and then trying it again.

It's the same with 50 to 300 ms between the clicks. She also walks at 1400 by 900 and 1920 by 1080, and on a double tap at 844 by 390. These buttons do it too, at 1280 by 720:

| Before | Double-click | She should have | She has |
|-|-|-|-|
| Walk N S N W N E S W N, choose "Try again", and walk N W N E S W N | "Back to my walk", in the welcome | her own walk as it waited, at +14 with 0 flights | +18, with 3 flights added to her own walk |
| Walk N S N W N E S W N | "Try again", in the welcome | a try with 0 flights | a try with 3 |
| Open "Find a room" at the gate | "Cancel" | 0 flights | 3 |
| Walk, and choose "Start this wing over" | "Start over" | 0 flights, at the gate | 3 |

### For the owner to decide

1. **Should a tab be able to save again after it has fallen out with another?** Walk N W N in tab A, and open tab B. Fill the storage, and walk E S W N in A, which earns a star and shows the notice. Make room, and walk E in B. From then on A neither follows B nor saves anything, even once B is closed. After "Dismiss" it gave no more warning, and a reload lost the star and every later flight, including those in another wing. README.md named the loss, but not that it goes on.
2. **Is it all right that a killed browser loses her latest walk?** Killing it just after the first star put her back at the gate, with no star. README.md allows a minute's loss.
3. **Should she be told when her save can't be read?** With the saved text cut short, she started at the gate with no notice. The old text is kept under "diary.unread", but the page doesn't offer it. With one bad letter in a trail, the rest of that walk is dropped, and her next flight saves over it. Both took damage by hand.

README.md also warns that a tab from before there were tries erases them. With that older page built by today's Stet, the tab showed the notice and saved nothing, and the try's star was kept.

## 2027-01-08, a second review, of 05bb4f7

The code is as it was for the review above, so that bug stands. This one looked elsewhere, on the built page in Chromium, with touch emulated:

- A click, drag or pinch that's under way as a welcome opens, and a second click on a button that has moved or gone.
- Walking keys in every dialog and in the list of wings, keys with Ctrl, Alt or Caps Lock, and Enter held on a button.
- 95 clicks on landings in the four wings, after panning, zooming and resizing. None went to a wrong landing.
- Coming back by the browser's Back button after another tab has walked, and clearing the storage under two tabs.
- 60 invitations and 180 tries in The Architect's Apology, with a second tab following, and a change of wing under the guest book's third page. Each number for a star agreed with a separate search.
- The map's edges, the map, hint and side view at +1410, dark mode, and very small windows.

### Bug 1: a click as she reaches her host walks her on behind the welcome, and costs the next star

**Input.** Start afresh in The Twin Courts, at 1280 by 720. Walk N W N E S W, and press N. Just before she reaches the Tea House, click the landing east of it, as if to go on with the lap, so that the button goes down before the welcome opens and comes up after. A click of 130 ms did it three times out of three. To be sure of seeing it, hold the button until the welcome shows.

**Right answer.** She waits at the Tea House at +14, with "0 flights taken, 12 for a star". README.md says that she stops as soon as she reaches her host's room, even in the middle of a lap. The click was begun before the next invitation was given, and at the end of a try such a press is ignored.

**What it did.** With the welcome still open, she walked east to +16, and the letter said "1 flight taken, 12 for a star". The flight is saved, and the Belfry at +3 is 13 flights from there, so only a try can now earn that star. A tap of 160 ms at 390 by 844 does the same. A press held on the gate walks her 3 flights, and that also walks her on from a room of her own.

### Bug 2: the map cuts the last digit off the height of a room in the Attic

**Input.** In The Architect's Apology, choose "Find a room", and seek the Attic at -120. Scroll the map to the blue ring.

**Right answer.** The ring is labeled "−120", as the notebook's "Seeking Attic −120" is.

**What it did.** The label reads "−12", with nothing to show that it's cut. The ring is in the right place. The labels for +100 and +200 lose their last digit too, and that for +40 loses part of its 0. It's the same at 1280 by 720, 1400 by 900 and 390 by 844.

### Bug 3: walking while zoomed in, in a very low window, leaves the drawing dead to clicks

**Input.** Start afresh, and walk N. Make the window 320 by 180, which is 1280 by 720 at a browser zoom of 400%. Press "Zoom in", and walk W. Go back to 1280 by 720, and click the gate's landing.

**Right answer.** The drawing is zoomed in, and a click on a landing walks her there.

**What it did.** The drawing isn't zoomed, and the click does nothing. The camera's transform is `translate(36 NaN) scale(2.000)`. The last of the zoom buttons mends it, and the keys still walk. It didn't happen at 320 by 256 or 480 by 237.

### More of the first review's bug

The list of wings lets a second tap through too. Start afresh at 844 by 390, scroll just far enough to open the list, and double-tap "The Even Cloister". She should be at its gate with 0 flights, but she's at −1 with 2. It's the same with 80 to 250 ms between the taps.

### For the owner to decide

1. **Should the lap buttons keep still while the hint is open?** A press changes the hint, and when that gains or loses a line, the buttons move by 21 pixels. At 1280 by 720, walk N W N E S E N W S S N S, choose "Ask the way", and click the middle of "+7" twice. The second click misses, and she walks one lap. No click was seen to land on another button.
2. **Should the page be playable at a browser zoom of 400%?** At 480 by 237 the building is about 35 pixels wide, and at 320 by 180 there's no drawing at all. README.md warns only of small lettering and an overlapping tip.
