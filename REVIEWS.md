# Reviews

## 2027-01-09, at bf4c9b0 (after "Keep the work that we've promised")

I found no wrong figure and no lost data, and one small bug. I drove the built page in Chromium, by mouse
and by touch, and tried:

- A choice from each of the ticket's cases 1 to 7, and 150 generated plans against a model of my own: the
  choice with its ties, promises and box, the next budget, every cell of its table, and the areas after
  "Tick these". All agreed.
- Sums typed as 400,000, 4,00,000 and in Bangla digits, the largest costs, two identical promises, 13
  promises, odd names, and badly pasted levels.
- Two tabs, a tab on the build from before promises (it refuses to save, and the promise stays), a full
  browser, damaged files, saving and opening, replacing a plan and undoing that, and the printout.
- Searching twice, editing during a search, and searching offline. Twelve proposals, 100 wetlands and
  10 fish took about two seconds on a generated plan.

### Bug: the click after entering a cost that the page asked for is lost (small)

- **Input.** Open the example in a 1400 by 900 window, and enter a budget of 420000. Press Mora Khal's
  pencil, tick "Promised", and press "Find the best choice". The page asks for Mora's cost. Type 400000 and,
  without pressing Enter, click "Done". Or click "Promised", Mora's own tick box or "Remove".
- **Right answer.** The cost is saved and the click takes effect, as it does after Enter. README.md says that
  a field is saved when you leave it, and the ticket that a promise doesn't stop us changing a proposal.
- **What it did.** The cost was saved, the list jumped up by a line, and the click did nothing: the form
  stayed open, and Mora stayed promised, unticked and listed. Nothing says so, and it takes a second click.
  Taps are lost too, as on a 390 by 844 phone with all four proposals promised and blank.

### For the owner to decide

The first two are README.md's open questions. All use the example with the ticket's costs.

1. **Should the box add unpromised work that gains nothing?** Promise Bazar, with Tk 270,000 and "Strand no
   more young" on, for Tengra with the river 0.5 m higher. The choice is Bazar and Bhanga, for no gain.
   Bhanga's Tk 250,000 is there to free young Boal, and the page says that it prevents stranding. The ticket
   says that if nothing can be gained, "the choice is the promised ones alone".
2. **Should a promise that strands young block every choice?** Promise Bazar, with Tk 100,000 and the box on,
   for Boal. There's no choice below Tk 270,000, though Bazar will be opened anyway, and Dakkhin would add
   95 ha for Tk 15,000 and strand no more. The box could judge only what's added to the promised work.
3. **Should removing a channel warn that a promise goes with it?** Promise Mora, and remove Mora Khal from
   the map. The promised proposal goes without a word, so later choices spend its money. Undo brings it back.

Two limits that you've settled still behave as README.md says: no second year, and one change for each idea.

## 2027-01-09, at 31ba122 (a second review, away from the best choice)

I found no wrong figure for the plan as it's saved. I found two small bugs that change a plan unasked, and
the lost click above turns out to be more common. I drove the built page in Chromium, and tried:

- 150 generated plans against a model of my own, with several rivers, seasons over New Year, levels below
  zero and all five kinds of year: outcomes and their weeks, the reasons for a miss, each proposal's gains,
  and every idea with its ties. For 50 of them I also compared each week's arrivals, returns and
  strandings in the news. All agreed.
- 800 random clicks and entries, then Undo of all 248 changes and Redo of them. Every step came back exactly.
- Drawing and dragging at four window sizes, zoomed and not. Typing and then drawing, sliding or tapping
  elsewhere, by mouse and by touch. Typing Bangla while the year plays. Odd levels and areas.
- Sorting 267 wetlands, printing in dark mode, blocked storage, a saved plan cut short, and saving and
  opening plans with Bangla names.

### Bug: a gate that's never opened comes back open all year (small)

- **Input.** Open the example, and choose Dakkhin Khal under Map. Remove its one period of opening, so that
  it's shut all year. Useful reads 205 ha. Switch "It has a sluice gate" off, to see the floodplain without
  it, and then on again.
- **Right answer.** The gate is shut all year again, and Useful reads 205 ha. A gate that has any open weeks
  gets them back.
- **What it did.** It saved the gate as open in weeks 1–52. Useful reads 300 ha, and the proposal to open
  that gate shows "no gain". The form shows the new weeks, but there's no warning.

### Bug: the click after typing is also lost in everyday edits (small)

The last review's bug needs no request for a cost, so mending only that case won't be enough.

- **Input.** Open the example in a 1400 by 900 window, and do any of these without pressing Enter:
  - Tick Bazar Khal's proposal, press Bhanga Khal's pencil, type 7 for its level, and click "Promised". This
    one also fails on a 390 by 844 phone.
  - Under Map, choose Bazar Khal, type 5 for its level, and click "Propose opening".
  - Under Fish, type the name "Boal (Wallago attu)", and click "Add a fish".
- **Right answer.** The entry is saved and the click takes effect, as each does after Enter.
- **What it did.** The click did nothing: no promise, no proposal and no new fish. Nothing says so.

### Bug: pinching the map can move a water body, and not zoom (small)

- **Input.** Open the example on a 390 by 844 touch screen, with nothing selected. Put one finger on the
  fields and then another on Boalia Beel, and spread them.
- **Right answer.** The map zooms and the plan stays as it is, as happens when both fingers are on the fields.
- **What it did.** The map didn't zoom. Boalia Beel moved an eighth of the way across it, and was still there
  after a reload. The river moves in the same way. With the first finger on the beel, nothing happens at all.
  No figure changes.

### For the owner to decide

1. **Should a swipe that starts on the levels' drawing pad scroll the page?** On a phone, open Levels and swipe
   up from week 41's bar. The page stays put, that week goes from 6.3 m to 10 m, and Useful goes from 205 ha
   to 415 ha. The pad is meant for drawing, but someone who meant to scroll may not notice.
2. **Should "Remove this fish" ask first?** A double click removes both Boal and Tengra, without a word.

Not counted: with a plan's name of 80 Bangla letters or more, "Save to a file" gave no file and no message,
though 79 worked. That was in Chromium without a window. One with a window may ask for a shorter name, and I
couldn't try that.

A limit that you've settled still behaves as README.md says: Boalia Beel counts as useful when its young
have to wait eight weeks in a junction.
