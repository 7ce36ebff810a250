# Reviews

## 2027-01-09, at 5f238f1

One small bug was found. It loses nothing, and no wrong score, count or odds turned up.

### Bug: a question left open names a winner, and "Split it" then does nothing

- **Input.** Open a new game in two tabs. In the first, click "Next slate" and leave the question
  open. In the second, split to slate 2 and win it. Go back to the first, and click "Split it".
- **What it did.** The first tab showed "Slate 2", and its question had changed to end "Marigold 2
  will come with you", naming slate 2's winner. "Split it" closed the question. The game stayed on
  slate 2, nobody came along, and nothing said why.
- **The right answer.** README.md says that the question names the one who'll come. So either it
  doesn't offer to bring slate 2's winner, or "Split it" brings her. Asking again works.

### For the owner to decide

Each of these was seen.

- **A failed save is only announced once.** With the browser's storage full, dismiss "Your changes
  couldn't be saved on this device" and raise three more broods. None is saved, and the notice
  doesn't come back.
- **An open tab replaces a save that it can't read, without asking.** README.md allows this. With
  slate 2 open, a slate 3 game in another format was stored, as a newer version might do. One click
  moved it to `pond.unread` with no notice, and the page has no way to bring it back.
- **An earlier version takes the winner's name for good.** README.md lists this limit. After one move
  in the page as it was at a07c419, Old Marigold 2 is "Tansy", "From the starting pond", in today's
  page too. A tab left open across the update could do that. Her score stays.
- **On a phone held sideways (844 by 390), the celebration opens scrolled to its end,** with only the
  dragonfly's tail in sight.
- **At 320 pixels wide,** a won slate's "Closest 98.5%, flying again" makes the page 5 pixels too
  wide, and names on cards lose their number, so Violet 2 reads "Violet …".

### What was tried

All but the last were done on the built page, in Chromium.

- Won slates 1 to 3 by clicking, and compared each winner's cells before and after the split.
- Took 660 random steps in two tabs, with reloads and 77 broods, each game with a winner in its pond.
  A separate model agreed on every card, "leaving" mark, odds, reason, carrier and twin's chance. The
  cell counts of the wings examined agreed with the drawn cells and with Euler's formula.
- Double-clicked "Split it" and "Find another fossil", asked for the next slate while a winning brood
  was emerging, and came Back to a page whose slate another tab had split.
- Loaded games played in builds of 40f59e1 and a07c419, which kept every name, score and cell. Tried a
  save cut short, storage that was full or blocked, and a logbook padded to over 1,000 seasons.
- Tried eight screen sizes, from 320 to 1,366 pixels wide.
- Grew 125,000 wings in a native build: every outline and set of main veins, each with the eight
  extremes of cells, rim and grain. None took more than six tries of the 40 allowed.

No other browser was tried, nor a winner who has no place, since no slate is known to give one.
