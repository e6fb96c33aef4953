# Stairs That Never Arrive

A puzzle in an impossible building, drawn in HTML and SVG. Walk round a courtyard, and you're back on the same stones, seven steps higher, in other weather and among other residents. They invite you to rooms at particular heights, which you reach by learning what each circuit does and combining them. There are four wings. Each has a tour of five invitations, and then makes up more without end.

- **Walk** by clicking a landing or a tower, or with the arrow keys or the compass. Z steps back, R retraces your whole thread, and Escape stops.
- **Look round** by dragging, scrolling or pinching. "See it from the side" turns your latest flights in real space, where the laps come apart.
- **The notebook** lists the circuits that you've closed, with buttons that lap them, and maps the rooms that you've found. "Ask the way" gives a hint, and the fewest flights earn a star.

It's written in Stet, whose pages are experimental. It has been tried only in Chromium, and needs Node 22.15 or later to run or test.

    stet run --watch    # serves it, and prints its address
    stet prove --thorough && stet test --thorough --scripts

## Where the brief was open

- The building is endless in height. Each wing is a finite drawing with its own gate at altitude 0 and its own walk, and you choose a wing from a list.
- The weather lies in twelve layers of five steps, which then repeat. So a lap of one courtyard always changes it, unless that courtyard is level. A circuit of several that rises by less than five may change only who lives in the rooms.

## The rules

**Altitude is the steps climbed minus the steps descended, and retracing a route undoes it.** That's proved for every walk, at each landing. It's also proved that a route walked backward leads to its start with the opposite rise, and that the thread always leads back to the gate at altitude 0. Counting steps partway along a flight, and the buttons that steer her, are only tested.

**Flights meet cleanly.** For any two landings, it's proved that the flight's treads share a whole edge with each, that each tread starts exactly one riser above or below the end of the last, and that there are as many risers as steps counted. That no tread is hidden by the next, by another flight or by a tower is only tested, on the four plans. The walls, the arches and the order of painting were checked by eye.

**A destination is only at a height that the loops can produce.** It's proved that every invitation that's made is to a tower's door, with a route from the gate, along the wing's own flights, that ends at exactly its height. That making one succeeds, and that the page uses it, are only tested.

**A lap counts, even with side trips.** When she reaches a landing, take her flights since an earlier time that she stood there, and leave out every side trip, which is any stretch that she walked and then came straight back along, however long. If what's left goes round one or more courtyards and passes no landing twice, she has closed that circuit. If several earlier times would do, only the latest counts. A new circuit is announced, listed and shown on its sign at that flight, and its buttons repeat none of her side trips. Saved walks are read by the same rule. That's only tested, by examples and against a slow model on random walks in every wing.

It's also proved that every circuit that's recognized is an unbroken ring of flights, and that the route for its lap button comes back to the same landing, and rises by just the circuit's rise. That the button walks that route is only tested, and so are hints, the fewest flights, the weather, the map, the signs, the side view, the camera and saving. The musical steps have tests of their pitch, but nobody has listened to them.

You may also notice these:

- She finishes the flight that she's on before she turns round or stops.
- She stops as soon as she reaches her host's room, even in the middle of a lap or of retracing.
- Side trips and steps back leave her height as it was, but their flights still count against the star.
- Where the notebook is beside the drawing and the window is at least 900 pixels tall, the invitation, the circuits, the towers' names on the map and her line stay in sight together. The circuits and the map each scroll by themselves, and the map comes back to her when she moves. In other windows the notebook scrolls as one.
- On a phone, or wherever the notebook is below the drawing, the invited tower's sign and the courtyards' rises have lettering of at least 11 pixels, and the other names at least 9. No sign is cut off, or covers another sign or a landing. To keep that so, the lettering shrinks after all if the drawing is under 260 pixels wide.
- The browser keeps only the turns that she took, and the rest is worked out from them. So changing a plan or a tour changes what a saved walk leads to. Tabs share one visitor.

## The code

It's all in site/src. Start with stairs.stet, which explains the illusion.

| | |
|-|-|
| Rules | stairs, walk, wing, plans, footprints, circuits, invitations, solving, visit, climate, rooms, diary, words |
| Geometry | treads, stride, shapes, masonry, towers, solid, viewing |
| State | journey, screen |
| Views | app, and the rest |

From Stet it uses the look, icons, gestures, the zoom buttons, dialog, menus, shortcuts, toasts and tooltips. It leaves out extra/zoomable's frame, which holds a picture to its edges and takes the arrow keys, since here the drawing floats in an open sky and the arrows walk. It leaves out tabs so that the circuits and the map show together, and extra/data_table because the circuits are a short list of buttons with no columns to sort.
