# Reviews

## 2027-01-08, of ba937ee

**What was tried,** on the built page in Chromium:

- 450 random plans, about half with a relay, against a separate model of the rules: the stamp, tightness, each day's speeds and room, the ends' cards, the prices, the office's advice, and the price of the kit that the search finds. On 100 more, adding a relay, its advice, a new slack (36 were refused) and changing the length and back. All agreed.
- Odd and half-typed entries, by mouse and by touch, and drags that leave the drawing.
- Files that are cut short, doubled, nested or opened twice, replacing a plan and getting it back, two tabs, a frozen tab, and storage that's full or unreadable.
- The A4 printout of 14 days with a relay, and the largest plan, whose search takes under 3 s.

### Bugs

**1. A refused entry is dropped without a word if the next click is on another panel's tab, or on "Find the cheapest kit".** The link stays approved, with cables cut for the old figure.

The right answer, in each case below, is that the reason is there to be read after the click. README.md says that a change past a cable's limit "is refused with the reason", and the ticket says that a slack out of range gets the field's range. An entry that fits is accepted by the same steps, so the technician has no cause to think that this one wasn't.

Each case starts from **An empty field**, and doesn't press Enter or Tab after the last entry.

| Input | What the page did |
|-|-|
| Under Office, type 120 in "Socket to mast", and click **Find the cheapest kit**. | It says only "Both ends are refitted, for £228 in all", and the link is approved. The field is back at 10, and the office's card says to cut **14 m** of Bootlace. A socket 120 m away takes 124 m of fibre. |
| Type the same, and click or tap the **Bar** tab. | The socket stays at 10 m. There's no message, then or on going back to Office. |
| Enter 30 in the office's "Socket to mast", and find the cheapest kit. Under Site, type 10 in "Slack on each cable", and click the **Office** tab. | The slack stays at 2 m, and the card says to cut 34 m, with no message. With Enter, it does say "That's too much slack at the office". |
| Under Site, type 20 for the slack, or 1200 in "Mast to mast", and click the **Office** tab. | The plan keeps 2 m, or stays approved for 200 m, and the range isn't shown. |

### For the owner to decide

README.md names each of these gaps, or part of it, so they aren't counted as bugs.

- **A mistyped length can shrink an obstacle for good, and get a blocked link approved.** Take 400 m of level ground, with Wrens and Tea Trays at 8.0 m and 5.0 m, and a stage 4.7 m high from 100 to 300 m. It fails by 0.14 m. Enter a length of 50, reload, and enter 400. The stage now runs from 175 to 225 m, and the link is approved, as tight. Nothing says that the stage was narrowed. Putting the length right in a second tab narrows it too, which README.md doesn't mention. Should narrowing get a warning?
- **A mistyped width moves an obstacle.** In a 200 m field, a stage at 100 m that's given a width of 150 and then 15 ends up at 50 m, with no message. Should a width that passes the bar's mast be refused, as such a "From office" is?
- **Undo keeps only 200 steps, and each arrow key in a field is one.** Open an example over your own plan, and step "Mast to mast" up 205 times: your plan can't be brought back. README.md gives only a reload and another tab as the limits.
- **Stepping through "Arrives" lengthens a one-day stay.** Down and then Up turns a truck's "Thu only" into "Thu to Fri". That can fail a day that works, but can't approve one that doesn't.
