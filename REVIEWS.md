# Reviews

The four bugs below have since been fixed, and the owner's four questions settled. README.md says what holds today.

## 2027-01-08, at 389efb9

This review looked where the one below didn't. It found three small bugs, all in how the page shows things or takes keys, and none in the rules. The bug below is still open. Everything was tried on the built site in Chromium, with touch, held keys and contrast themes simulated.

### Bug 1: in a contrast theme, every score shows as three stars

- **Input.** Turn on forced colors, as a Windows contrast theme does, or emulate `forced-colors: active`. In a fresh browser, open `?round=6&deal=0`, click letter 1 and then letter 2, and press "All rounds".
- **The right answer** is one star, since that's 519 steps against 23, and README.md gives three only within 5%. The other eleven rounds have none.
- **What it did.** The result showed three solid stars, all alike, and so did every round in the list, played or not. That's so in both light and dark themes. The saved score, and the label for a screen reader, are right.
- **Also seen** in that mode: a postcode's lit letters look just like the unlit ones.

### Bug 2: holding Space on the last letter skips the result, and loses the link

- **Input.** Open `?round=6&deal=0`. Tab to letter 1 and press Space. Tab to letter 2, hold Space until the key repeats (half a second here), and let go.
- **The right answer** is to stay on the result, as a held Enter does. It was one press, on a letter, and README.md says that the result offers the address for a friend.
- **What it did.** Letting go pressed "Next round". The result gave way to round 7, with a new address. The star was saved, but the walk and "Show the shortest" were gone. The history doesn't grow, so Back can't return to those letters.

### Bug 3: after a link or a reload, a finger or a mouse gets the keyboard's crosshair

- **Input.** Open `?round=7&deal=5`, wait for the flight to end, and make the first tap or click on a footpath. Use no key.
- **The right answer** is no crosshair, as when the round is chosen from the list. Commit 7e6aa7c and the test "a link shows no crosshair until the keyboard reaches the map" both intend that.
- **What it did.** A black cross appeared in the middle of the map, and a red outline around it. The cross stayed through later taps. It's only a blemish, but it meets a friend at their first move.

### For the owner to decide

- **Should a knock between rounds bring its answer into view on a phone?** On the first screen at 375 by 667, tap the map down to the doors, and knock. The house is ringed, but the resident's words begin 696 pixels down, and the desk doesn't scroll to them. They were off the screen at 375 by 560 and 390 by 664 too. README.md promises this only while a letter is in hand.
- **Does "readable without scrolling" cover larger text?** With the browser's font size at 20 in place of 16, open `?round=12&deal=77` at 375 by 667. Over half of the fourth letter's number is past the right edge. At 24, the hint runs off the bottom as well. README.md names only the screen's size.

### Tried, and found right

- **The proved rules, on the page.** At 294 houses, among them the ends of districts of every size and the city's edges, the hint and every door number in view agreed with the reviewer's own Hilbert curve.
- **Stars at their limits.** 29 walks of rounds 6 and 7, each on or one step past the limit of 5% or 50%, showed the right steps and stars.
- **The keyboard alone** finished rounds 1, 2, 3, 4 and 8 with no wrong door.
- **Gestures:** a drag that ends off the map or begins on a marker, the right and middle buttons, a pen, huge turns of the wheel, a pinch down to one point, three fingers, a two-finger tap, and a hold followed by a drag or by turning the phone.
- **Doing it twice:** a second press of the last "Over the fence" on five screens, and a held Enter on the last letter.
- **A frozen tab** knew, once it woke, of a look at the shortest in another.
- **Layout:** a phone on its side, and the system's dark mode.
- **A long walk** of 200 moves in round 9 broke nothing, but the map slows as it grows. With no GPU, an arrow key took 0.06 seconds at the start, 0.2 after 30 moves and 0.9 after 200.

## 2027-01-08, at 22a4d50

One bug was found. Everything was tried on the built site, from plain files, in Chromium with a simulated touch screen.

### Bug: with a mouse or Tab, a move's cost can fall below the window

- **Input.** Make the page 1366 by 650, as on a small laptop. Open `?round=12&deal=77`, press "Over the fence", and point at the new footpath.
- **The right answer** is "1 step", where it can be read. README.md says, "To see what a move costs, point at its marker, Tab to it, or hold a finger on it."
- **What it did.** No cost showed. It was drawn 703 pixels down a page of 650. Scrolling the desk to its end beforehand doesn't help, and once the pointer leaves the marker to scroll, the cost goes.
- **Also seen,** by pointing and by Tab:
  - At the same size, in `?round=11&deal=482913`, after going over the fence from No. 378. The box is cut off just before the cost.
  - At 720 by 790, as in half of a laptop's screen, in `?round=9&deal=77`. Letter 1 costs 1,431,655,763 steps, and none of its box shows, even with the desk scrolled to its end. The same goes for 375 by 560.
- At 1280 by 720 and three larger sizes, the cost showed in all three rounds.

### For the owner to decide

- **Must the site work in a folder?** README.md says that links need nothing of the host but the built site's plain files. Served under `/game/`, the page shows only "This page did not load fully.", with or without a link. It has to be at the top of its host, which README.md doesn't say.
- **Should a link outlast a new version of the game?** It names no version, so a change to the dealing would give old bookmarks other letters, with no warning. Twenty pinned deals of each round guard against that. Nothing is wrong today.

### Tried, and found right

- **Links:** 22 addresses, with bad escapes in other parts, fragments and huge numbers among them. Back to a page that the browser had kept still knew of a later look at the shortest, and of later stars.
- **"Fewest possible"** agreed with the reviewer's own models on 48,000 route deals, 300 deals of round 11 and 25 of round 12.
- **Dealing** ended for 12,000 deals of each round that has links, in a native build. The 58 slowest from rounds 9, 10 and 12 opened in the browser with the same letters, each in under 0.6 seconds.
- **Play:** all six find-the-door rounds on a phone, with flights. In 3,100 random taps, keys, drags, resizes, reloads, Backs and Forwards, nothing panicked, every hint named the right house, and the address kept to the desk.
- **Doing it twice:** double clicks on a round and on the last "Over the fence", a held Enter, and quick taps on neighboring markers.
- **Phones:** in practice walks of 40 deals of round 12, the hint fitted on 12 upright screens.
- **Storage** that's cut short, of the wrong shape or blocked. When it's blocked, a reload forgets a look at the shortest, as README.md says, but no stars can be saved then either.
- **Explore:** the city's corners, the widest fence, and numbers that are badly grouped or too long.
