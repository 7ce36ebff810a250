# Reviews

## 2027-01-09, at 90d6ea2

This review looked where the one below didn't: at touch, the keyboard, slow devices and how the wings
are painted. One bug was found, which loses a brood. The code hasn't changed, so that review's bug is
still open.

### Bug: on a slow phone, a double tap on "Raise a brood" raises two, and the first is lost

- **Input.** Load `site/src/golden/first_release.json`, which is at "Season 4", on a touch screen of
  390 by 800. Slow Chromium's CPU four times, so that a brood takes 1.5 to 2 seconds to appear. Tap
  "Fern", then tap "Raise a brood" twice, 0.2 to 0.7 seconds apart. The page hasn't yet answered the
  first tap when the second is made.
- **What it did.** In 10 tries of 15, it raised two broods and went to "Season 6". Season 4's young
  flew off before any could be examined, pinned or chosen. Only a record stayed, in the drawer, and
  once all eight were lost.
- **The right answer.** One brood, and "Season 5". The project's own test says that "a double click
  raises just one brood", and game.stet ignores a second press for 0.9 seconds because it "would
  send it off unseen".
- **When it happens.** It also happened once in six tries with no slowing, on cores that were busy
  with other work. It didn't in 15 tries at up to three times slower, nor in 10 with a mouse at four
  times slower.

### For the owner to decide

Each of these was seen.

- **Scrolling on a phone can change the water.** At 390 by 800, a swipe up the page that began on the
  right end of the Food slider scrolled the page, and also changed "fair" to "teeming". Warmth does
  the same. The change is saved, so the next brood is reared in that water unless the player notices.
- **A new slate opens still magnified.** Press "Zoom in" three times and split the next slate. The
  light table shows some thirty cells of the new fossil, and not its wing, until "Show all" is pressed.
- **In a dark high-contrast theme, the living wing's mesh can hardly be seen.** With forced colours,
  the light table and the cards turn black, and the veins stay brown. The mesh that shows in the
  Overlay is the fossil's, both marks in the key are white, and the examined card's pin is white on
  cream.

### What was tried

All of it was on the built page, in Chromium. The touch screen was emulated.

- Played one game for 120 real seasons. A brood took about 0.4 seconds throughout, and memory didn't
  grow. Every line of the logbook agreed with the save, on a laptop and a phone, and it sorted rightly.
- Looked for cells hidden under the veins in 1,020 wings from slates 1 to 60, with broods reared in
  the extremes of water. None was. All five views drew on each slate without an error.
- Played in builds of 7473dee, ee70a05 and 8721a3b, and loaded nine of their saves. Every card kept
  its name, score and cells.
- Chose parents, bred and split by keyboard alone. Holding Enter raised one brood, and five Escapes
  didn't get past a refused save.
- Tapped cards, parents' names and carriers' names on phones and tablets. Nothing jumped out of view.
- Froze a tab while another split the slate, started again from a refused save with storage full,
  and reloaded or opened the logbook while a winning brood was emerging. No game was lost.

No real phone, screen reader or other browser was tried.

## 2027-01-09, at 5f238f1

One small bug was found. It loses nothing, and no wrong score, count or odds turned up.

### Bug: a question left open names a winner, and "Split it" then does nothing

- **Input.** Open a new game in two tabs. In the first, click "Next slate" and leave the question
  open. In the second, split to slate 2 and win it. Go back to the first, and click "Split it".
- **What it did.** The first tab showed "Slate 2", and its question had changed to end "Marigold 2
  will come with you", naming slate 2's winner. "Split it" closed the question. The game stayed on
  slate 2, nobody came along, and nothing said why.
- **The right answer.** README.md says that the question names the one who'll come. So either it
  doesn't offer to bring slate 2's winner, or "Split it" brings her. Asking again works.

### For the owner to decide

Each of these was seen.

- **A failed save is only announced once.** With the browser's storage full, dismiss "Your changes
  couldn't be saved on this device" and raise three more broods. None is saved, and the notice
  doesn't come back.
- **An open tab replaces a save that it can't read, without asking.** README.md allows this. With
  slate 2 open, a slate 3 game in another format was stored, as a newer version might do. One click
  moved it to `pond.unread` with no notice, and the page has no way to bring it back.
- **An earlier version takes the winner's name for good.** README.md lists this limit. After one move
  in the page as it was at a07c419, Old Marigold 2 is "Tansy", "From the starting pond", in today's
  page too. A tab left open across the update could do that. Her score stays.
- **On a phone held sideways (844 by 390), the celebration opens scrolled to its end,** with only the
  dragonfly's tail in sight.
- **At 320 pixels wide,** a won slate's "Closest 98.5%, flying again" makes the page 5 pixels too
  wide, and names on cards lose their number, so Violet 2 reads "Violet …".

### What was tried

All but the last were done on the built page, in Chromium.

- Won slates 1 to 3 by clicking, and compared each winner's cells before and after the split.
- Took 660 random steps in two tabs, with reloads and 77 broods, each game with a winner in its pond.
  A separate model agreed on every card, "leaving" mark, odds, reason, carrier and twin's chance. The
  cell counts of the wings examined agreed with the drawn cells and with Euler's formula.
- Double-clicked "Split it" and "Find another fossil", asked for the next slate while a winning brood
  was emerging, and came Back to a page whose slate another tab had split.
- Loaded games played in builds of 40f59e1 and a07c419, which kept every name, score and cell. Tried a
  save cut short, storage that was full or blocked, and a logbook padded to over 1,000 seasons.
- Tried eight screen sizes, from 320 to 1,366 pixels wide.
- Grew 125,000 wings in a native build: every outline and set of main veins, each with the eight
  extremes of cells, rim and grain. None took more than six tries of the 40 allowed.

No other browser was tried, nor a winner who has no place, since no slate is known to give one.
