# Reviews

## 2027-01-08, at 22a4d50

One bug was found. Everything was tried on the built site, from plain files, in Chromium with a simulated touch screen.

### Bug: with a mouse or Tab, a move's cost can fall below the window

- **Input.** Make the page 1366 by 650, as on a small laptop. Open `?round=12&deal=77`, press "Over the fence", and point at the new footpath.
- **The right answer** is "1 step", where it can be read. README.md says, "To see what a move costs, point at its marker, Tab to it, or hold a finger on it."
- **What it did.** No cost showed. It was drawn 703 pixels down a page of 650. Scrolling the desk to its end beforehand doesn't help, and once the pointer leaves the marker to scroll, the cost goes.
- **Also seen,** by pointing and by Tab:
  - At the same size, in `?round=11&deal=482913`, after going over the fence from No. 378. The box is cut off just before the cost.
  - At 720 by 790, as in half of a laptop's screen, in `?round=9&deal=77`. Letter 1 costs 1,431,655,763 steps, and none of its box shows, even with the desk scrolled to its end. The same goes for 375 by 560.
- At 1280 by 720 and three larger sizes, the cost showed in all three rounds.

### For the owner to decide

- **Must the site work in a folder?** README.md says that links need nothing of the host but the built site's plain files. Served under `/game/`, the page shows only "This page did not load fully.", with or without a link. It has to be at the top of its host, which README.md doesn't say.
- **Should a link outlast a new version of the game?** It names no version, so a change to the dealing would give old bookmarks other letters, with no warning. Twenty pinned deals of each round guard against that. Nothing is wrong today.

### Tried, and found right

- **Links:** 22 addresses, with bad escapes in other parts, fragments and huge numbers among them. Back to a page that the browser had kept still knew of a later look at the shortest, and of later stars.
- **"Fewest possible"** agreed with the reviewer's own models on 48,000 route deals, 300 deals of round 11 and 25 of round 12.
- **Dealing** ended for 12,000 deals of each round that has links, in a native build. The 58 slowest from rounds 9, 10 and 12 opened in the browser with the same letters, each in under 0.6 seconds.
- **Play:** all six find-the-door rounds on a phone, with flights. In 3,100 random taps, keys, drags, resizes, reloads, Backs and Forwards, nothing panicked, every hint named the right house, and the address kept to the desk.
- **Doing it twice:** double clicks on a round and on the last "Over the fence", a held Enter, and quick taps on neighboring markers.
- **Phones:** in practice walks of 40 deals of round 12, the hint fitted on 12 upright screens.
- **Storage** that's cut short, of the wrong shape or blocked. When it's blocked, a reload forgets a look at the shortest, as README.md says, but no stars can be saved then either.
- **Explore:** the city's corners, the widest fence, and numbers that are badly grouped or too long.
