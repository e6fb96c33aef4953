# Stairs That Never Arrive

This web page is a puzzle in an impossible building. Walk round a courtyard, and you're back on the same stones, seven steps higher, in other weather and among other residents. They invite you to rooms at particular heights, which you reach by combining the ways round.

## Run it

It's written in Stet, whose pages are experimental. It needs Node 22.15 or later, and has been tried only in Chromium.

    stet run --watch

Open the address that this prints. On a first visit the page says, "Delphine the heron expects you in the Tea House at altitude +14." Press these arrow keys:

    ↑ ← ↑ → ↓ ← ↑

It then says "You found Delphine the heron" and "★ You took 7 flights, and there's no shorter way."

Checking the proofs and running the tests takes about a quarter of an hour:

    stet prove --thorough && stet test --thorough --scripts

## The words

- **She** is the visitor whom you steer between **landings**, by **flights** of steps. Her **walk** is all the flights that she has taken.
- Her **altitude** is her height in steps, which the **altimeter** shows. Her **thread** is the red line that she pays out behind her.
- Each of the four **wings** is one drawing that repeats without end in height. It has its own walk, which starts at its **gate**, at altitude 0.
- A **tower** has one door, and a different **room** behind it at each altitude. Its resident makes a **speech** when she stops there.
- An **invitation** asks her to the room of a **host**. Each wing has a tour of five, and then makes up more without end.
- A **call** is her arrival there. It opens a **welcome**, and the fewest flights earn a **star**.
- A **try** is a second go at an invitation that she has answered.
- A **circuit** is a way round one or more courtyards, and its **rise** is the altitude that one lap gains.
- The **notebook** is the panel with the invitation, the circuits that she has found, and a **map** of the rooms.

## How to play

Click a landing or a tower to walk there, or use the arrow keys or the compass. Z steps back, R retraces the whole thread, and Escape stops her. To look round, drag, scroll or pinch, or hold Shift with the arrows. "See it from the side" turns her latest flights in real space.

The notebook's buttons change the wing and lap the circuits. "Ask the way" gives a hint, the "Guest book" lists her calls 25 to a page, and "Try again" begins a try.

## The rules

What's proved holds for every input. **Everything below that isn't called proved or checked is only tested.** The proofs cover the game's sums and records, so it's always only tested that a key or a click does what it should, and that the page shows the right answers.

### Walking

Altitude is the steps climbed minus the steps descended, and retracing a route undoes it. Each step counts as she comes to it. She finishes the flight that she's on before she turns round or stops.

It's proved that this is her altitude at every landing, that a route walked backward leads to its start with the opposite rise, and that the thread leads back to the gate at altitude 0. So is that, partway along a flight, the steps up and down still add up, and only the count for its direction grows, by no more than its steps. It's checked as the page runs that each flight is one of the wing's and starts where she stands, and it's proved that none escapes that check.

### Invitations and stars

She stops as soon as she reaches her host, even in the middle of a lap or of retracing. Every flight counts against the star, even one that she takes back. These things are proved:

- Every invitation is to a tower's door, at a height where some route from the gate ends. She meets her host just when a flight brings her to that door at that height.
- The count is every flight since the invitation or the try began. The number for a star is the length of a real route from there, no route is shorter, and a call earns its star just when she took that many.
- Given a rise, the search behind a hint finds laps that add up to it exactly.

It's only tested that making an invitation succeeds, which one comes next, that a hint leads to her host in the fewest laps, and that the searches finish.

### Tries

A try puts her where its invitation began, with the altitude and the thread as they were then, and a count of 0. The rooms, circuits and weather that she finds stay in the notebook, even if she gives up. Her best count is the lowest of her first call and her finished tries. Every star follows it, but a welcome offers "Try again" whenever the walk that it scores missed the fewest flights. Beginning or leaving a try puts the focus on the drawing.

"Start again" gives up the try's flights so far. So does "Show me", which then walks a shortest way to her host, earns nothing and adds nothing to the notebook. Until she begins a try or goes back, she can be stopped but not steered, and hints and directions are off. Once she has stopped, she can be shown again. These things are proved:

- Each flight goes on the try that she's on, or else on her own walk. No try changes her own walk, its invitation or its count.
- A try's walk is her own up to where its invitation began, and then the try's flights, so the rules of altitude and the thread hold in it. She meets a host just at that invitation's room.
- Finishing a try makes that invitation's best count the lower of the try's and the best so far, and changes no other. A best count is that of her first call or of a try from the start to the room, and is a star just when no route is shorter. No flight or try takes a star away.
- Given two places, the search behind "Show me" finds a real route between them, and none is shorter.

### Circuits

A lap counts even with side trips, which are stretches of any length that she walked and then came straight back along. At each landing, take her flights since an earlier time that she stood there, and leave out the side trips. If what's left goes round one or more courtyards and passes no landing twice, she has closed that circuit. Only the latest such time counts, so a lap whose side trip goes round another courtyard may be noted a flight later. The same rule judges saved walks, and a try together with the flights that led to its start. A new circuit is announced, listed and shown on its sign at once, and its buttons repeat no side trips.

It's proved that each noted circuit is an unbroken ring that passes no landing twice, and that she has walked all of its flights. So is that its button's route keeps to the wing's flights, returns to the same landing, and rises by just the circuit's rise. It's only tested, against a slow model, when a circuit is noted, which courtyards it's named for, and which way is clockwise.

### A room of her own

"Find a room" takes a tower and a whole altitude from −200 to +200, in place of any earlier choice. The altitude may have spaces round it, or the page's own "−". It refuses a room that no route leads to, which is every other floor of the wing called The Even Cloister, and the room where she stands, though on a flight she stands in none. A refusal says why, and changes nothing. "Directions" gives the laps, and then the flights to the door. Choosing a room puts the focus on its words, and forgetting it puts the focus on "Find a room".

She finds the room only by walking to it in this tab, on her own walk or on a try. If anything else puts her there, she has to step away and come back. She then stops, and a notice names the resident, unless a welcome does. That isn't a call, and the room changes none of her invitations, counts or stars. Choosing or forgetting it never moves her. It isn't saved, so a reload, a change of wing or starting over forgets it. Another tab's change of wing does too, as does its starting over if she had walked.

It's proved that an accepted room is in the chosen tower, and in that range. It's checked as the page runs that a route from the gate ends there, and it's proved that no room is accepted without one. It's only tested, for every tower and altitude, that no room that she can reach is refused.

### The map

It's proved that no flight removes a circuit or a room from the notebook, and that a room is added just when she walks to its door.

Whenever she's invited to a room, even again or on a try, a red ring replaces any star there until she has called. A room of her own has a blue ring round any other mark, and its resident isn't named until she has been there, unless that's her host. Every height is written whole, those of five digits or more are squeezed to the width of four, and rooms one step apart can both be read.

Where the notebook is beside the drawing and the window is at least 900 pixels tall, the invitation, the circuits, the map's tower names and the line at her altitude stay in sight together. The circuits and the map then each scroll by themselves, and the map comes back to her when she moves. An invited room that's scrolled away is named in red at that edge, over whatever is there, but a room of her own isn't. In other windows the notebook scrolls as one, with all of the map.

### The drawing

Flights meet cleanly. It's proved that a flight's treads share a whole edge with each landing, that each starts exactly one riser above or below the end of the last, and that there's a riser for each step counted. So is that the shapes to paint include every landing, every tread, and every riser that faces you, which joins its treads corner to corner. The flights' lengths, the order of painting, the paths' text, the walls and the piers are only tested, on the four wings. The arches, towers, shadows and colors are checked by eye. The musical steps have tests of their pitch, but nobody has listened to them.

The invited tower's sign and the courtyards' rises have type of at least 11 pixels, and other names at least 9, unless the drawing is under 260 pixels wide. No sign is cut off, or covers another sign or a landing. The altimeter and the buttons cover neither until you pan or zoom, and after that the camera keeps her out from behind them as she walks. No size that the window has had spoils the drawing afterward. A wing's name that doesn't fit ends in an ellipsis, and the list of wings gives it whole.

### Weather and residents

Both belong to the altitude, in twelve layers of five steps that then repeat. It's proved that heights from 5 to 55 steps apart have different weather and different kinds of resident. It's only tested that each courtyard is level or rises or drops by that much. A circuit of several that rises by less may change only who lives in the rooms. Each of a wing's towers has its own color of coat, at every height and in portraits.

### Speeches and the first tip

A tip shows until she first moves, but never in a try. A click or a tap closes it or a speech, as does its button or Escape. Escape does one thing at a time: it closes a dialog, list or tooltip, or else stops her, or else closes the speech or the tip. Closing either puts the focus on the drawing, and changes nothing in her walk or in another tab.

Until the page is opened again, the tip stays closed in every wing, and a speech stays closed until she next stops at a door, even the same one. Being put at a door by a try or a change of wing counts as stopping there.

### Stray presses

- When a click or a tap closes a dialog, the list of wings or a notice, or removes or shifts its own button, a second press within half a second and 32 pixels doesn't move her, by a landing or a button. Quick presses on a button that stays put all count.
- When a click or a tap closes a speech or the tip, or chooses a room, the drawing ignores presses for half a second wherever that panel and its button were. Closing by a key starts neither wait.
- A press that began before she reached her host or her own room doesn't move her, and a key that's held then does nothing until it's pressed again. A held key never piles up flights, and nothing walks her while a welcome is open.
- A press on a speech, the tip or the altimeter never walks her, pans or zooms.

### Saving and other tabs

The browser saves only her turns, after each flight of her own walk or of a try. The rooms, circuits, stars and any unfinished try are worked out from them, and so survive a reload or a change of wing. It's proved that a saved walk is read back turn for turn, to its end or to the first turn that the wing doesn't have, whatever tries are saved with it.

Tabs share one visitor, and walking in one erases nothing that another has saved. If two move her at once, the first to reach a landing is kept, and the other follows it. Only the tab that finishes a try shows its welcome, and the others go straight back to her own walk.

A failed save shows a notice until one succeeds or it's dismissed. Until one succeeds, a line above the invitation also says that her walk isn't being saved, and that a reload goes back to the last saved one. That line can't be dismissed. If another tab saves meanwhile, the walks aren't merged, and this tab saves nothing more until a reload takes it to the other's.

## Limits

- A browser that's killed may lose the last minute of her walk.
- A damaged save is dropped with no notice. If it can't be read at all, every wing starts afresh, and otherwise a walk is kept up to its first bad turn.
- Changing a wing's plan or its invitations would change what a saved walk leads to.
- A tab that still runs the page from before there were tries erases them when it saves, but keeps her own walks.
- The lap buttons may shift while a hint is open, so a second click can miss.
- A speech can cover the nearest landings until it's closed.
- The first tip may overlap her or the altimeter in windows of 360 by 360 or less, and her in others up to about 400 pixels tall.
- At a browser zoom of 400%, the drawing is tiny or gone.

## The code

It's all in site/src. Start with stairs.stet, which explains the illusion, and then visit.stet, which ties the rules together. Claims stand beside their code, and the longer proofs are in the two files named `*_proof.stet`.

| Subject | Files |
|-|-|
| The building | stairs, wing, plans, climate, invitations, solving, seeking, rooms, words |
| What she has done | walk, footprints, traced_walk, circuits, findings, calls, tries, visit, tally, diary |
| Geometry | treads, stride, shapes, masonry, towers, solid, viewing |
| The page's state | journey, saving, steering, walking, arriving, trying, own_room, presses, screen |
| The map | chart, chart_layout, chart_scrolling, marks |
| Other views | app, and the rest |

A key or a click asks steering.stet for a move, which asks presses.stet whether the press was stray. walking.stet carries her along each flight, and then arriving.stet has journey.stet record it, and announces what she found.

Each test is with its subject, and they share helpers.tests and hands.tests. Keep their slow models apart from the code that they check. The page measures its drawing, which sends a test to Chromium, so one that needs no sizes runs far faster `with Layout = NoLayout {}`.

From Stet the page uses the look, icons, gestures, the zoom buttons, extra/data_table, dialog, menus, shortcuts, toasts and tooltips. It leaves out extra/zoomable's frame, which holds a picture to its edges and takes the arrow keys, and tabs, so that the circuits and the map show together. The circuits have no columns to sort, so they aren't a data_table, and the towers' names need no markup, so the form for a room has a plain select.
