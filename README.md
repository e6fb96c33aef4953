# Stairs That Never Arrive

A puzzle in an impossible building, drawn in HTML and SVG. Walk round a courtyard, and you're back on the same stones, seven steps higher, in other weather and among other residents. They invite you to rooms at particular heights, which you reach by learning what each circuit does and combining them. There are four wings. Each has a tour of five invitations, and then makes up more without end.

- **Walk** by clicking a landing or a tower, or with the arrow keys or the compass. Z steps back, R retraces your whole thread, and Escape stops.
- **Close what a resident says,** or the first tip, by tapping or clicking it, with its button, or with Escape while she stands still.
- **Look round** by dragging, scrolling or pinching, or with Shift and the arrow keys. "See it from the side" turns your latest flights in real space, where the laps come apart.
- **The notebook** lists the circuits that you've closed, with buttons that lap them, and maps the rooms that you've found. "Ask the way" gives a hint, and the fewest flights earn a star. The letter counts your flights, and the "Guest book" lists the invitations that you've answered.
- **Try again** for a missed star, from the welcome or the guest book, while your own walk waits. During a try, "Show me" walks a shortest way for you to watch.
- **Find a room** of your own with the button by the map, to see who lives at any height from −200 to +200.

It's written in Stet, whose pages are experimental. It has been tried only in Chromium, and needs Node 22.15 or later to run or test.

    stet run --watch    # serves it, and prints its address
    stet prove --thorough && stet test --thorough --scripts

## Where the brief was open

- The building is endless in height. Each wing is a finite drawing with its own gate at altitude 0 and its own walk, and you choose a wing from a list.
- The weather lies in twelve layers of five steps, which then repeat. So a lap of one courtyard always changes it, unless that courtyard is level. A circuit of several that rises by less than five may change only who lives in the rooms.

## The rules

"She" is the visitor. Her thread is the red line that she pays out behind her, and a call is her arrival at the room that she's invited to.

The proofs cover the game's sums and records, and not the page round them. So two things are only tested, for every rule below: that a key or a click does what it should, and that the altimeter, the letter, the welcome, the signs and the map show the right answers.

**Altitude is the steps climbed minus the steps descended, and retracing a route undoes it.**

- Proved: that's her altitude at each landing of every walk. A route walked backward leads to its start with the opposite rise, and the thread always leads back to the gate at altitude 0. Partway along a flight the altimeter's numbers still add up, and only the count for that flight's direction grows, by no more steps than the flight has.
- Checked at every flight, as the page runs: it's one of the wing's, and starts where she stands. It's proved that no flight gets into her walk without that.
- Only tested: that each step is counted as she comes to its riser. The keys and reloads are tested against a plain model in every wing, and clicks and buttons by examples.

**Flights meet cleanly.**

- Proved: for any two landings, the flight's treads share a whole edge with each, each tread starts exactly one riser above or below the end of the last, and there are as many risers as steps counted. The shapes to be painted include every landing and tread of the wing, and every riser that faces you, which joins its two treads corner to corner.
- Only tested, on the four plans: that each flight is long enough for its steps, the order of painting, the text of the paths, and the walls and piers. The tests read the paths back, and see at a grid of points that nothing covers a landing, a tread or a riser, except the next step up. They also see that the page has just those shapes, in that order.
- Checked by eye: the curves of the arches, the towers' looks, the shadows and the colors.

**A destination is only at a height that the loops can produce.**

- Proved: however many calls she has paid, her destination is a tower's door, with a route from the gate, along the wing's own flights, that ends at exactly its height. She meets her host just when a flight brings her to that door at that height.
- Only tested: that making an invitation succeeds, and which one comes next.

**The fewest flights earn a star, and a hint leads to her host.**

- Proved: a call counts every flight since the one before, or since the gate. Its "shortest way" is the length of a real route from there, and no route is shorter. It earns a star just when she took that many. The letter's count is her flights since the invitation or the try began, and its number for a star is the fewest.
- Proved too: given two places, the search behind "Show me" finds a real route between them, and none is shorter. Given a rise, the search behind a hint finds laps that add up to it exactly.
- Only tested: that "Show me" and the hint lead to her host, that a hint has no more laps than it needs, and that the searches always finish.

**No try changes her own walk, and none loses a star.** A try puts her where an answered invitation began, with the altimeter and the thread as they were then, and a count of 0. Only that invitation's room counts as a call. Her best count is the lowest of her first call and her finished tries, and every star follows it. The rooms and circuits that she finds stay in the notebook, even if she gives up, and a try's laps are judged by its own flights and those that led to its start. An unfinished try survives a reload or a change of wing. A way that she's shown earns nothing, and only Stop works until she begins a try or goes back.

- Proved: beginning a try, walking it and leaving it all keep her own walk, its invitation and its count as they were. No saved try changes which flights of her own are read back. A try's walk is her own up to where that invitation began, and then the try's flights, so the rules of altitude and the thread hold in it too. She meets a host on a try just at that invitation's room.
- Proved: finishing a try makes that invitation's best count the lower of the try's and the best so far, and changes no other. A best count is that of her first call, or of a try that went from the invitation's start to its room. It's a star just when no route is shorter. No flight or try takes a star away.
- Only tested: that each flight goes to the right walk, her own or the try's, that a way that she's shown earns nothing and can only be stopped, that tries and their stars are saved and read back, and that other tabs follow them. Random mixes of walking and tries are compared with a slow model in every wing, and read back after each step.

**A room of her own is one that she can reach, and it changes nothing else.** "Find a room" takes one of the wing's towers and a whole altitude from −200 to +200, in place of any earlier choice. It refuses the room where she stands, and one that no route leads to, which is every other floor of The Even Cloister. A refusal says why, and changes nothing. Choosing or forgetting a room never moves her. When a flight of her own walk or of a try brings her there, she stops and a notice names the resident. That isn't a call, and her invitations, counts and stars are what the same flights would give with no room chosen. The room isn't saved, and a reload, a change of wing or starting over forgets it.

- Proved: a room that's accepted is in the tower that she chose, at an altitude from −200 to +200.
- Checked at every choice, as the page runs: a route from the gate ends at that door at exactly that height. It's proved that no room is accepted without one.
- Only tested: that no room that she can reach is refused, which is tried for every tower and altitude of every wing. So is all the rest: that the altitude is the one that she typed, that the room where she stands is refused, that choosing or forgetting a room leaves her, her counts and her stars alone, finding the room, and its directions.

**A lap counts, even with side trips.** When she reaches a landing, take her flights since an earlier time that she stood there, and leave out every side trip, which is any stretch that she walked and then came straight back along, however long. If what's left goes round one or more courtyards and passes no landing twice, she has closed that circuit. If several earlier times would do, only the latest counts. So a lap whose side trip goes round another courtyard may be noted a flight later. A new circuit is announced, listed and shown on its sign at that flight, and its buttons repeat none of her side trips. Saved walks are read by the same rule.

- Proved: each circuit in the notebook is an unbroken ring that passes no landing twice, and she has walked all of its flights, on her own walk or in a try. The route for its lap button keeps to the wing's flights, comes back to the same landing, and rises by just the circuit's rise.
- Only tested: when a circuit is noted, that it goes round the courtyards that it's named for, and which way is clockwise. These are compared with a slow model, on random walks and on every ring of every wing.

**The weather and the residents belong to the altitude.** It's proved that heights from 5 to 55 steps apart have different weather and different kinds of resident. It's only tested that a lap of each courtyard either is level or changes her height by that much.

**A stray press doesn't move her.** When a click or tap closes a dialog, the list of wings or a notice, a second press within half a second and 32 pixels doesn't move her, whether it falls on a landing or a button. The same goes for any button that the first press removed or moved away. Closing by a key starts no such wait, and quick presses on one button all count. A press that began before she reached her host or her own room doesn't move her when it ends, and a key that's held then does nothing more until it's pressed again. Nothing walks her while a welcome is open.

- Only tested: all of it, by mouse and by finger, for every dialog and every button that moves her. That she stands still under a welcome is tested after each event of every page test.

**She keeps what she has found.**

- Proved: no flight removes a circuit or a room from her notebook, and a room is added just when she walks to its door. A saved walk is read back turn for turn, to its end or to the first turn that the wing doesn't have.
- Only tested: that each flight is saved, and that a reload brings back the same rooms, circuits and stars. So is that walking in one tab erases nothing that another has saved, and that a failed save shows a notice until one succeeds or it's dismissed.
- Only tested too: for as long as a tab's latest save has failed, a line above the invitation says that her walk isn't being saved, and that a reload goes back to the last saved one. It can't be dismissed.

**The map never shows a room's height as some other number.** Every height is whole, in every tower, wing and window, and rooms one step apart can both be read. A height of five digits or more is squeezed to the width of four. That's only tested, in each wing at heights of two to five digits.

The guest book, the coats, the side view, the camera, the layout and closing a speech are only tested too. The musical steps have tests of their pitch, but nobody has listened to them.

You may also notice these:

- She finishes the flight that she's on before she turns round or stops.
- She stops as soon as she reaches her host's room, even in the middle of a lap or of "Retrace all", and that counts as the call.
- Side trips and steps back leave her height as it was, but their flights still count against the star.
- After the tour, a room may invite her again. The map then rings it in red, and any star that it had comes back once she has called. It does the same during a try.
- A welcome offers "Try again" whenever the walk that it scores missed the fewest flights, even if an earlier one earned the star.
- "Show me" gives up the try's flights so far, as "Start again" does, and can be pressed again once she has stopped. The hint is off while she's being shown.
- The map keeps the weather that she saw in a try, but not on a way that she was shown.
- Beginning a try, or leaving it, puts the focus on the drawing. If it moves her to a door, that counts as stopping there. The first tip never shows in a try.
- Only the tab that finishes a try shows its welcome. The others go straight back to her own walk.
- Only a flight that she walks in this tab finds a room of her own. If a try begins or ends there, or she's shown the way there, or another tab walks her there, she has to step away and come back. A change of wing in another tab forgets it too, and so does starting over there, if she had walked at all.
- If her own room is also her host's, the welcome takes the place of the notice.
- The altitude may have spaces round it, or the page's own "−". While she's on a flight she stands in no room, so she can choose the one that she has just left.
- Once no laps are needed, "Directions" names the flights to the door, since "Go to the door" leads to her host's. Like the hint, it's off while she's being shown.
- The map doesn't say who lives in a room of her own until she has been there, unless it's her host. The blue ring goes round any other mark that the room has. It isn't named at the map's edge, so it may have to be scrolled to.
- Choosing a room puts the focus on its words, and forgetting it puts the focus on "Find a room".
- Each of a wing's towers has its own color of coat, at every height and in portraits.
- Where the notebook is beside the drawing and the window is at least 900 pixels tall, the invitation, the circuits, the towers' names on the map and her line stay in sight together. The circuits and the map each scroll by themselves, and the map comes back to her when she moves. If the invited room is scrolled out of the map's box, it's named in red at that edge, over whatever is there. In other windows the notebook scrolls as one, and the map's box holds all of it.
- In every window, the invited tower's sign and the courtyards' rises have type of at least 11 pixels, and the other names at least 9. No sign is cut off, or covers another sign or a landing. To keep that so, the lettering shrinks after all if the drawing is under 260 pixels wide.
- No size that the window has had spoils the drawing afterward.
- A wing's name that's too long for its picker ends in an ellipsis, and the list gives it whole.
- Until you pan or zoom, the altimeter and the buttons cover no landing and no sign. After that, the camera keeps her out from behind them as she walks. What a resident says can cover the nearest landings, until you close it.
- The first tip may overlap her or the altimeter in windows of 360 by 360 or less. It can also overlap her in others that are no more than about 400 pixels tall.
- A tap or click on a speech, the first tip or the altimeter never walks her, and you can't pan or zoom from them. For half a second after a tap or click closes a panel, the drawing ignores presses where the panel and its button were. The same goes for choosing a room in its form. Closing either by a key doesn't do that.
- A closed speech stays closed until she next stops at a door, even the same one, or the page is opened again. Entering a wing where she's at a door counts as stopping there. A closed tip stays closed in every wing, until the page is opened again. Closing either puts the focus on the drawing, and changes nothing in her walk or in another tab.
- Escape does one thing at a time. It closes an open dialog, list or tooltip, or else stops her, or else closes the speech or the tip.
- The browser keeps only the turns that she took, in her own walk and in each try, and the rest is worked out from them. The four plans and their invitations are fixed, so no old text of a saved walk is kept, and changing one would change what a saved walk leads to.
- The guest book has 25 rows to a page.
- A tab that still runs the page from before there were tries erases them when it saves. Her own walks are kept.
- If a save fails and another tab then saves, the two walks aren't merged. This tab saves nothing more, and says so, until a reload takes it to the other's walk.
- Tabs share one visitor. If two move her at once, the first to reach a landing is kept, and the other tab follows it.

## Limits

- A browser that's killed may lose the last minute of her walk.
- A damaged save is dropped, with no notice. If it can't be read at all, every wing starts afresh, and otherwise a walk is kept up to its first bad turn.
- The lap buttons may shift while a hint is open, so a second click can miss.
- At a browser zoom of 400%, the drawing is tiny or gone.

## The code

It's all in site/src. Start with stairs.stet, which explains the illusion. Claims stand beside their code, and the one long proof is in solving_proof.stet. The page measures its drawing, which sends a test to Chromium. A test that doesn't look at the signs' size runs far faster `with Layout = NoLayout {}`.

| | |
|-|-|
| Rules | stairs, walk, wing, plans, footprints, circuits, invitations, solving, visit, retry, tally, climate, rooms, seeking, diary, words |
| Geometry | treads, stride, shapes, masonry, towers, solid, viewing |
| State | journey, presses, screen, speech |
| Views | app, and the rest |

From Stet it uses the look, icons, gestures, the zoom buttons, extra/data_table for the guest book, dialog, menus, shortcuts, toasts and tooltips. It leaves out extra/zoomable's frame, which holds a picture to its edges and takes the arrow keys, since here the drawing floats in an open sky and the arrows walk. It leaves out tabs so that the circuits and the map show together, and extra/data_table for the circuits, which are a short list of buttons with no columns to sort. The form for a room picks its tower with a plain select and not from menus, since the names need no markup.
