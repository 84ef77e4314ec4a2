# Reviews

## 2027-01-09, at bf4c9b0 (after "Keep the work that we've promised")

I found no wrong figure and no lost data, and one small bug. I drove the built page in Chromium, by mouse
and by touch, and tried:

- A choice from each of the ticket's cases 1 to 7, and 150 generated plans against a model of my own: the
  choice with its ties, promises and box, the next budget, every cell of its table, and the areas after
  "Tick these". All agreed.
- Sums typed as 400,000, 4,00,000 and in Bangla digits, the largest costs, two identical promises, 13
  promises, odd names, and badly pasted levels.
- Two tabs, a tab on the build from before promises (it refuses to save, and the promise stays), a full
  browser, damaged files, saving and opening, replacing a plan and undoing that, and the printout.
- Searching twice, editing during a search, and searching offline. Twelve proposals, 100 wetlands and
  10 fish took about two seconds on a generated plan.

### Bug: the click after entering a cost that the page asked for is lost (small)

- **Input.** Open the example in a 1400 by 900 window, and enter a budget of 420000. Press Mora Khal's
  pencil, tick "Promised", and press "Find the best choice". The page asks for Mora's cost. Type 400000 and,
  without pressing Enter, click "Done". Or click "Promised", Mora's own tick box or "Remove".
- **Right answer.** The cost is saved and the click takes effect, as it does after Enter. README.md says that
  a field is saved when you leave it, and the ticket that a promise doesn't stop us changing a proposal.
- **What it did.** The cost was saved, the list jumped up by a line, and the click did nothing: the form
  stayed open, and Mora stayed promised, unticked and listed. Nothing says so, and it takes a second click.
  Taps are lost too, as on a 390 by 844 phone with all four proposals promised and blank.

### For the owner to decide

The first two are README.md's open questions. All use the example with the ticket's costs.

1. **Should the box add unpromised work that gains nothing?** Promise Bazar, with Tk 270,000 and "Strand no
   more young" on, for Tengra with the river 0.5 m higher. The choice is Bazar and Bhanga, for no gain.
   Bhanga's Tk 250,000 is there to free young Boal, and the page says that it prevents stranding. The ticket
   says that if nothing can be gained, "the choice is the promised ones alone".
2. **Should a promise that strands young block every choice?** Promise Bazar, with Tk 100,000 and the box on,
   for Boal. There's no choice below Tk 270,000, though Bazar will be opened anyway, and Dakkhin would add
   95 ha for Tk 15,000 and strand no more. The box could judge only what's added to the promised work.
3. **Should removing a channel warn that a promise goes with it?** Promise Mora, and remove Mora Khal from
   the map. The promised proposal goes without a word, so later choices spend its money. Undo brings it back.

Two limits that you've settled still behave as README.md says: no second year, and one change for each idea.
