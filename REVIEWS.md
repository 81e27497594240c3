# Reviews

## 2027-01-08, of ba937ee

**What was tried,** on the built page in Chromium:

- 450 random plans, about half with a relay, against a separate model of the rules: the stamp, tightness, each day's speeds and room, the ends' cards, the prices, the office's advice, and the price of the kit that the search finds. On 100 more, adding a relay, its advice, a new slack (36 were refused) and changing the length and back. All agreed.
- Odd and half-typed entries, by mouse and by touch, and drags that leave the drawing.
- Files that are cut short, doubled, nested or opened twice, replacing a plan and getting it back, two tabs, a frozen tab, and storage that's full or unreadable.
- The A4 printout of 14 days with a relay, and the largest plan, whose search takes under 3 s.

### Bugs

**1. A refused entry is dropped without a word if the next click is on another panel's tab, or on "Find the cheapest kit".** The link stays approved, with cables cut for the old figure.

The right answer, in each case below, is that the reason is there to be read after the click. README.md says that a change past a cable's limit "is refused with the reason", and the ticket says that a slack out of range gets the field's range. An entry that fits is accepted by the same steps, so the technician has no cause to think that this one wasn't.

Each case starts from **An empty field**, and doesn't press Enter or Tab after the last entry.

| Input | What the page did |
|-|-|
| Under Office, type 120 in "Socket to mast", and click **Find the cheapest kit**. | It says only "Both ends are refitted, for £228 in all", and the link is approved. The field is back at 10, and the office's card says to cut **14 m** of Bootlace. A socket 120 m away takes 124 m of fibre. |
| Type the same, and click or tap the **Bar** tab. | The socket stays at 10 m. There's no message, then or on going back to Office. |
| Enter 30 in the office's "Socket to mast", and find the cheapest kit. Under Site, type 10 in "Slack on each cable", and click the **Office** tab. | The slack stays at 2 m, and the card says to cut 34 m, with no message. With Enter, it does say "That's too much slack at the office". |
| Under Site, type 20 for the slack, or 1200 in "Mast to mast", and click the **Office** tab. | The plan keeps 2 m, or stays approved for 200 m, and the range isn't shown. |

### For the owner to decide

README.md names each of these gaps, or part of it, so they aren't counted as bugs.

- **A mistyped length can shrink an obstacle for good, and get a blocked link approved.** Take 400 m of level ground, with Wrens and Tea Trays at 8.0 m and 5.0 m, and a stage 4.7 m high from 100 to 300 m. It fails by 0.14 m. Enter a length of 50, reload, and enter 400. The stage now runs from 175 to 225 m, and the link is approved, as tight. Nothing says that the stage was narrowed. Putting the length right in a second tab narrows it too, which README.md doesn't mention. Should narrowing get a warning?
- **A mistyped width moves an obstacle.** In a 200 m field, a stage at 100 m that's given a width of 150 and then 15 ends up at 50 m, with no message. Should a width that passes the bar's mast be refused, as such a "From office" is?
- **Undo keeps only 200 steps, and each arrow key in a field is one.** Open an example over your own plan, and step "Mast to mast" up 205 times: your plan can't be brought back. README.md gives only a reload and another tab as the limits.
- **Stepping through "Arrives" lengthens a one-day stay.** Down and then Up turns a truck's "Thu only" into "Thu to Fri". That can fail a day that works, but can't approve one that doesn't.

## 2027-01-08, of 8a7347a

The code is the same as in the review above, so this one looked where that didn't.

**What was tried,** on the built page in Chromium:

- 3,350 random clicks, entries, drags and sketches, at desktop and phone widths, with Escape or Delete during some drags. The fields always matched the saved plan, and the results matched those of the same plan opened in another browser. All 1,481 steps of Undo and Redo gave the right plan.
- 336 random plans against their mirror images, with office and bar swapped: all three masts' advice and cards, the obstacles' badges, the speeds and the search's price. On each, the kit list and the speed workings added up, and the banner's first failing day and speed were the table's.
- Leaving the page and going Back, a browser restart, fractions and other odd numbers, and the wheel over a field.
- Saving with slashes, markup, emoji or Arabic in the name. Opening files with a byte order mark, Windows line ends, repeated or missing keys, or slacks that disagree.
- A kit list of 24 lines, printed from dark mode and on a 320 px screen. Sketching under 40 obstacles of 930 m each lags, at up to 0.7 s a move.

### Bugs

**No new bug was found. Bug 1 above is still open, and more clicks set it off than it lists.** A refused entry for an obstacle is also dropped without a word by a click on an **Add** button, on another obstacle in the list or the drawing, or on the drawing's sky.

From **An empty field**, add a crowd, type 170 in "From office", and click **Add Crowd** again with no Enter first. The page should say "Enter 0 to 160.", as it does with Enter. It says nothing, the first crowd stays at 80 m, and the link is approved. With that crowd from 170 m to the bar, it fails, at 10 of the 25 Mbit/s needed.

### For the owner to decide

- **A link is approved with a truck parked on an end's mast.** From **An empty field**, add a truck, enter 0 in "From office", and find the cheapest kit. It approves a guyed Maypole at the office for £287 in all, with no warning. A truck on the relay's metre fails the day, and README.md gives that rule for the relay alone. Should the ends have it too, or a warning?
- **"No masts can clear" can send the technician to move a stage, when less slack would do.** From **An empty field**, give the office fibre and a socket 232 m away, set the slack to 14 m, and add a stage 10 m from the office. The search says "No masts can clear what's in the way. Move it, or add a relay", and the advice asks for "a longer cable", which the catalog doesn't have. With 2 m of slack, the search finds a kit for £1,174. README.md names both gaps, and it takes over 232 m of socket distance and slack together. Should the page name those two as the cause?
