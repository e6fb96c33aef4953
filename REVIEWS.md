# Reviews

## 2027-01-08, of e5f5dae

Tried on the built page in Chromium, with real keys, clicks and taps, in windows from 320 by 568 to 1920 by 1080:

- About 2,100 flights in the four wings, mixed with tries, "Show me", rooms of her own and reloads, against a separate model. Altitudes, counts, stars, the guest book and "Directions" all agreed.
- Odd altitudes in the form, walking keys while it's open, held keys, and double clicks on the buttons that close something.
- Two tabs that steer at once, storage that's full, refused or damaged, and a killed browser.
- 110 answered invitations, and a walk of 20,000 flights. Each loads in under two seconds.

### Bug: a double click on a dialog's button walks her, and costs the star

**Input.** Start afresh in The Twin Courts, in a window of 1280 by 720. Walk N W N E S W N, and double-click the middle of "Open the next invitation".

**Right answer.** She's still at the Tea House at +14, with "0 flights taken, 12 for a star", as after one click. Nobody asked her to walk, and README.md already spares her this when a double click closes a speech, the tip or "Seek it".

**What it did.** She walked E S E to +18, and the letter said "3 flights taken, 12 for a star". Those flights are saved, and stepping back only makes the count 6. So she can earn that star only by answering the invitation and then trying it again.

It's the same with 50 to 300 ms between the clicks. She also walks at 1400 by 900 and 1920 by 1080, and on a double tap at 844 by 390. These buttons do it too, at 1280 by 720:

| Before | Double-click | She should have | She has |
|-|-|-|-|
| Walk N S N W N E S W N, choose "Try again", and walk N W N E S W N | "Back to my walk", in the welcome | her own walk as it waited, at +14 with 0 flights | +18, with 3 flights added to her own walk |
| Walk N S N W N E S W N | "Try again", in the welcome | a try with 0 flights | a try with 3 |
| Open "Find a room" at the gate | "Cancel" | 0 flights | 3 |
| Walk, and choose "Start this wing over" | "Start over" | 0 flights, at the gate | 3 |

### For the owner to decide

1. **Should a tab be able to save again after it has fallen out with another?** Walk N W N in tab A, and open tab B. Fill the storage, and walk E S W N in A, which earns a star and shows the notice. Make room, and walk E in B. From then on A neither follows B nor saves anything, even once B is closed. After "Dismiss" it gave no more warning, and a reload lost the star and every later flight, including those in another wing. README.md named the loss, but not that it goes on.
2. **Is it all right that a killed browser loses her latest walk?** Killing it just after the first star put her back at the gate, with no star. README.md allows a minute's loss.
3. **Should she be told when her save can't be read?** With the saved text cut short, she started at the gate with no notice. The old text is kept under "diary.unread", but the page doesn't offer it. With one bad letter in a trail, the rest of that walk is dropped, and her next flight saves over it. Both took damage by hand.

README.md also warns that a tab from before there were tries erases them. With that older page built by today's Stet, the tab showed the notice and saved nothing, and the try's star was kept.
