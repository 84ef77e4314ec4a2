# Floodplain Fish Passages

This is a page for a fishers' cooperative in Bangladesh that's deciding which silted canal to dig out, and
when to ask for sluice gates to open. It shows in which weeks fish can reach spawning water and get back again,
where their young would be stranded, what each proposal gains, and which proposals a budget is best spent on.

A *beel* is a wetland, where fish spawn. A *khal* is a canal or channel, which joins beels to each other and
to a river. The *taka* (Tk) is the money of Bangladesh. Areas are in hectares (ha).

The page has no server: a plan is kept in the browser, and can be saved to a file. It's written in Stet,
whose pages are experimental, and it has only been tried in Chromium.

## Running it

You need Stet, and Node 22.15 or later.

    stet run --watch    # serves the page at http://127.0.0.1:8080
    stet test           # runs the tests, some of which need Chromium
    stet prove          # proves the claims
    stet release        # writes the site to site/dist

## A worked example

The page opens on a made-up floodplain, and follows a fish called Boal through a typical year. If you've
changed that plan, choose **Plan, Open the example**. The summary reads 205 ha useful, 305 ha stranded and
300 ha not reached. A beel is *useful* if adults can get in and their young can get home to a river, and
*stranded* if the young can't. Suppose that the cooperative has Tk 300,000 to spend.

1. Under **Proposals**, press each proposal's pencil, type its cost in **Cost (Tk)**, and press **Done**.

   | Proposal | Cost to type | What it gains alone |
   |-|-|-|
   | Dig Mora Khal to 5.8 m | 400000 | +210 ha |
   | Open Bazar Khal in weeks 23–25 | 20000 | +160 ha, and it would strand young in Dhalia Beel |
   | Dig Bhanga Khal to 5.5 m | 250000 | no gain |
   | Open Dakkhin Khal in weeks 41–43 | 15000 | +95 ha |

2. Type 300000 in **Budget (Tk)**, and press **Find the best choice**. The answer appears below the map. It
   chooses the proposals for Bazar, Bhanga and Dakkhin Khals, and says:

   > Total: Tk 285,000, with Tk 15,000 left.
   >
   > Gain: +395 ha in Boalia Beel, Dhalia Beel, Nali Beel and Chhoto Beel.
   >
   > The smallest budget that gains more is Tk 435,000, which would gain 465 ha.

   Digging Bhanga Khal gains nothing alone, but once Bazar Khal is open it lets Dhalia Beel's young get home.
   A table below gives the set's gain for every fish, and for drier and wetter years.

3. Press **Tick these** to try the set. The summary now reads 600 ha useful, 210 ha stranded and 0 ha not reached.

## Using it for your own floodplain

Choose **Plan, Start a new plan**.

1. Draw the wetlands, junctions and rivers, and join them with channels.
2. Give each channel the river level at which fish can pass, and the weeks when its gate is open.
3. Under **Levels**, draw, type or paste a typical year. Under **Fish**, enter each fish's seasons.
4. Press **Play** to follow a fish through the year. Make proposals, and tick them to try them alone or together.
   **Find ideas** looks for the least digging, or the fewest weeks of an open gate, that get the most out of
   each channel. Try a drier year too, since an idea has no margin.
5. Enter the costs and the budget, and find the best choice as above. If some work is settled already, tick
   **Promised** under its pencil first. To rule out sets that lure fish into a new trap, tick **Strand no more
   young**.
6. Choose **Plan, Print for the meeting** to print the map, the answer and the tables.

## The rules

### What must always hold

1. Fish cross a channel only in a week when it's deep enough and its gate is open.
2. A wetland counts as useful only if a return route opens afterward.
3. A wetland's area is counted once, however many channels reach it.
4. An idea for a gate gains as much as opening that gate all year, and no fewer extra weeks would gain as much.
5. The best choice never costs more than the budget. No other allowed set within the budget gains more,
   or as much for less money.
6. No choice leaves out a promised proposal.
7. With **Strand no more young** on, the choice lures no fish of the plan into a newly reached wetland
   that strands its young, in the kind of year on show.
8. The gain that's given for a choice is just what the page shows after **Tick these**.

### Fish and water

The first two of these are hopeful: they can make a wetland look useful when it isn't.

- Fish cross any number of open channels in a week, in either direction, and find a way if there is one.
- They can wait in any water body, so a journey may be made in stages, weeks apart.
- One gauge serves the whole map. A channel is deep enough at its level or above, for every fish.
- A drier or wetter year moves every week's level alike, though never beyond -100 m or 1000 m.
- Adults set out from every river in their spawning season, and spawn as soon as they arrive.
- The young grow for at least a week, and then move only in their season to return. The first river
  that they come to is home.
- A fish is followed for 52 weeks from the start of its spawning season, so seasons may run over New Year.
  There's no second year, so young that could only leave with the next flood are stranded.
- Stranded young are shown in the wetland where they hatched, once they've grown and their season to
  return is over, or else in the last week of their year.
- The table of wetlands names the channel where the adults or the young stop, and looks no further back.
  If a shallow canal makes them late for a gate, it blames the gate, though digging would do too.
- Areas are given for each fish, and are never added up across fish.

### Proposals and ideas

- A proposal only deepens a channel or adds open weeks. It can still lure fish into a wetland that
  has no way out, and the page warns of that beside the gain.
- A cost or the budget is whole taka from 0 to 1,000,000,000, or blank, which isn't 0.
- A new proposal or an added idea has no cost and isn't promised. A plan that was saved before the page
  had costs or promises opens without them, and one from before costs has no budget.
- Proposing what's already listed ticks it, and keeps its cost and its promise.
- A promise is saved, and can be undone. It's marked in the list, in the answer and in the table of
  proposals, which is the one that's printed. It ticks nothing, stops no edit, and changes no figure
  outside the answer.
- Ideas are for the fish and kind of year on show, on top of what's ticked. Each is one change, so a canal
  that's both silted and behind a shut gate gets none.
- An idea for a gate never needs more than two weeks, one for the adults and one for the young, so its search
  has no limit. Of equally few weeks, it has those whose last week comes soonest, counting from the start
  of the spawning season, and then those whose week before that does.

### The best choice

- The search runs only when asked. It needs a budget, and a cost for each promised proposal.
- A *set* is made of proposals that have a cost, and has all the promised ones. The search weighs every
  set from today's channels, whatever is ticked, and names the proposals that it leaves out for having no cost.
  The total and the gain are the whole set's.
- With **Strand no more young** off, every set is *allowed*. With it on, a set is allowed only if, taken
  whole, it keeps rule 7. It may still strand young in another kind of year, and the answer shows that.
- The best set gains the most useful area for the fish and kind of year on show. Ties go to the cheaper
  set, then to the one with fewer proposals, then to the one with the earliest proposal that the other lacks.
- If no set gains anything, the choice is the promised work alone, with its total, its table and
  **Tick these**. If that work isn't allowed by itself, the choice adds the work that makes it so, even for
  no gain. If nothing is promised, nothing is chosen, and there's nothing to tick.
- A promise never overrides the budget or rule 7, so there may be no choice. The page then says by how much
  the promised work is over the budget, or which fish it would strand in which wetlands. It also gives the
  smallest budget that would allow a choice, or says that none would.
- The answer stays through ticking, playing the year, and moving or renaming things on the map. It goes
  once anything else changes about the map, the levels, a fish, a proposal, the budget, **Strand no more young**,
  or the fish or kind of year on show. It isn't saved, and Undo doesn't bring it back.

### Editing

- What's typed in a field is saved when you leave it or press Enter. One click or tap on a control saves the
  entry and then acts, just as it does after Enter. If the entry changes the ideas, **Propose** counts only
  if its idea is still among them.
- Undo goes back 200 changes, and starts over after a reload or a change in another tab. If a tab has
  missed such a change, it catches up and asks you to make your edit again.
- Removing a fish, or a channel with a promised proposal, doesn't ask first, since Undo brings it back.
- A gate that's switched off comes back with just the weeks that it had, even none. A channel's first gate
  begins open all year. In an older plan, a channel with no gate and no weeks has never had one.
- Pasted levels need a decimal point. The text is refused if any piece of it, between white space or
  semicolons, is two whole numbers joined by one comma, such as "2,9" or "-0,5", even if two levels were
  meant. Every other comma separates levels, so "2,9,2,5" is four levels.
- A finger that sets off sideways on the bars under **Levels** draws, wherever it goes next. One that sets
  off up or down, there or on the year below the map, scrolls the page and changes nothing.
- A pinch zooms the map, with any tool, and changes nothing in the plan. A second finger anywhere calls off a
  drag on the map or a stroke on the bars. A finger on one of the map's zoom buttons isn't part of a pinch.

## What's proved

These hold for every map, year of levels and fish. The names in brackets are the files in
site/src/rules that have the claims.

- **Routes** (routes, proofs/journeys). Each route that's found goes from channel to channel in order of
  time, in season, and only when the channel is deep enough and its gate is open. The young leave
  only after they've been spawned and have grown. No journey that keeps to this, within the fish's
  year, is ruled out.
- **Outcomes** (fates). A wetland is useful if and only if there's a way in and a later way home,
  before the next spawning run. It's stranded just if there's a way in but no such round trip, and not
  reached just if there's no way in. No route gets the adults in sooner than the week that's found, or
  their young home sooner. Which of several equally quick routes is given is only tested.
- **Areas** (fates). The useful, stranded and unreached areas are each the sum of those wetlands, each
  once. Together they make up all the wetland on the map.
- **Proposals** (proposals, proofs/proposals). They change a channel's level and its gate's weeks just as they
  ask, and never cost a fish a wetland that it could use. A gain names exactly those wetlands that become
  useful, and the warning exactly those that are newly reached but strand their young. Each names a wetland
  once, and its figure is their area. The stranded area never grows by more than the warning says.
- **Gains and the table agree** (proofs/showing, proofs/likeness). Names and places on the map make no difference to
  any outcome. Each gain and warning, whether alone, together, with the others ticked or for an idea,
  is just the difference between the table of wetlands without those proposals and the table with them.
- **Other years** (years, proofs/years). They change only the levels, each by that year's amount if that leaves it
  in range. A drier year never has more useful area than a wetter one.
- **An idea for digging** (ideas). A channel gets one just if digging to some level would gain
  something. No level gains more than the idea's, and any less digging gains less.
- **A gate's idea** (ideas). A gate gets an idea just if opening it all year would gain something. The
  idea gains that same area, in at most two weeks, and no fewer weeks would gain as much. Which of
  several equally short choices is offered is only tested.
- **The fish in the channels** (story). They're put only in a channel that's deep enough and open that
  week, and only in their season. Adults are in the last channel of each route that they've found by
  then, whenever it's open, and young in each channel of their way home in the week that they cross it.
- **Broods** (story, proofs/story). Young are at home from the first week in which they can be, and never before.
  Those with no way home, and no others, are stranded once they've grown and their season to return is
  over. In the year's last week every brood is at home or stranded, but for one that's spawned in that
  very week. Young wait only where they can have got to. That it's the last place on their route so far
  is only tested.
- **Open to the river** (reasons). A water body is marked so in a week just if channels that all let
  fish through in that week lead to it from a river.
- **Switching a gate** (gate). Switching it off and on again gives back the same gate, with the same
  weeks, even none. A first gate is open in every week.
- **Saving a channel** (proofs/floodplain). A channel comes back unchanged from the fields that are saved for it,
  and is saved with the fields that were read. The exception is a file that marks a gate as both working and set
  aside, which the page never writes, and which loses the second mark. What each field means, and the text of a
  file, are only tested.
- **The plan** (plan). No edit leaves a channel without two ends, or a proposal without its channel.
  A channel or a proposal that fits is accepted. Removing a water body or a channel takes no other
  water body, channel or proposal with it than those that depend on it.

The next five are about the best choice. These proofs take each set's total as the page works it out.
That the total counts each proposal's cost just once is only tested.

- **The best choice** (question, choice, deadlines, proofs/choice). The search can run just if there's a budget,
  every promised proposal has a cost, and at most 12 proposals have one. The choice is an allowed set within the
  budget, and there is one whenever there's such a set. No other such set gains more, or as much for less money,
  or as much for the same money with fewer proposals. The last tie, by order in the list, is only tested.
- **Promises** (choice, proofs/choice). A choice has every promised proposal. If it gains nothing it has no
  others, unless the promised ones alone aren't allowed. With nothing promised there's always a choice, which is
  empty just if it gains nothing.
- **No new traps** (choice). With **Strand no more young** on, a set is allowed just if it brings no fish to
  a newly reached wetland with no way home. That's for the kind of year on show, and not for the others.
- **More money** (choice). The larger budget in the answer is the least that buys an allowed set with a
  greater gain, and its figure is the most that this money can gain. If there's no choice, it's the least
  that buys any allowed set. The answer gives no such budget just if no sum would do. A proposal whose cost
  is blank might still help.
- **Tick these** (plan, proofs/choice). It ticks just the set, and changes nothing else. Each gain and warning
  for that set, for any fish and kind of year, is just the difference between the table of wetlands
  with nothing ticked and the table after ticking it.

The searches for routes, outcomes, gains and ideas are also proved to end without a panic, unless
memory runs out. The other proofs, including the choice's, are about calls that return.

The proofs stop at the rules' answers. None says what a view draws, or that it asks about the right
plan, proposals, fish and kind of year. Those about the fish in the channels and the broods take it
that they're given the survey of that same floodplain and fish.

## What's checked as it runs

A file or a saved plan is checked when it's read, for channels without two ends, proposals without a
channel, and figures out of range. If it fails, it isn't used.

## What's only tested

No proof covers the following, so tests do.

- All that the page draws and says, and that it gives the rules the right plan, fish and kind of year.
  Page tests read back the figures, lists and marks for the example, against answers worked out by hand.
  One of them follows the worked example above.
- The order of the ideas, the reasons in the table, each week's news, and how much drier or wetter
  each kind of year is.
- That the answer stays or goes when it should, adding up the costs of a set or of what's ticked, that
  older plans open, and what's said about a bad number.
- That a promise is saved, marked and undone, and changes no other figure, and the reason that's given
  when there's no choice.
- Reading pasted levels, and the dates in both calendars.
- That a click or a tap after typing does what it would have done after Enter.
- That scrolling and pinching change no figure. Touch has only been tried on Chromium's emulated screen.
- Drawing by mouse, finger and keys, Undo, two tabs at once, files, and the layout on a phone and on paper.

A slow model (rules/model/slow.tests) checks the outcomes, weeks, areas, gains, news and ideas on generated
floodplains, with up to three rivers, two junctions and six wetlands. It tries every centimetre of
digging and every choice of a gate's weeks, and settles the ties. figures.tests opens 20 such plans in
the page, and compares the summary, the map, the gains and both tables with the model. The model also
checks the choice among up to six proposals, with every tie, with and without promises, and finds the next
budget a taka at a time.

## Limits

The page is in English only, though it gives Bangla months and reads Bangla digits in pasted levels.
It knows nothing of currents, pools that dry up or crops. With 40 wetlands, 6 fish and 12
proposals, working out every gain took about a second on a server's processor, and that's done again
whenever a level, a gate or an area changes. With 100 wetlands, 10 fish and 40 proposals it took about
six seconds. With 40 wetlands and 80 gates, finding the ideas took from one to four seconds.

The best choice is exact for up to 12 proposals with a cost, counting the promised ones. With more, the
page says so and offers none. With 12, 20 wetlands and 3 fish, it took under a second in Chromium on a
server's processor, and four seconds for a plan of 80 channels that was made to be slow. With 100 wetlands
and 10 fish it took half a minute. The page can be used meanwhile. These times were measured by hand.

A press on the thin sandy bank beside a river counts as one on whatever was last pressed on the map. So a drag
from there can move that water body, and Undo puts it back.

A saved file is the only backup. A browser that's killed can lose its last minute of changes, and a
saved plan that can't be read is set aside at the next edit, where the page can't reach it.

## The code

Everything is under site/src. A file's tests are beside it, in the .tests file of the same name.

- **rules/** has the rules, with no vars or views. Read floodplain, gate, routes and fates first. Then proposals
  and ideas work out the gains, question and choice find the best choice, and plan is what's saved. A function's
  claims are at its top. Lines that begin with `claim`, `spec`, `invariant`, `prove` or `proof` never run.
- **rules/proofs/** has every proof function, and nothing in it runs. A file that's named after one in rules/ is a
  part of that module. The others (reach, journeys, likeness, digging and openings) each take one subject. A proof
  that "What's proved" relies on says so in its comment, and the rest are steps toward those or toward a
  function's claims.
- **rules/model/** has the slow model (slow), the generated floodplains (draws), and the tests that compare the
  rules with the model. Never merge the model or a spec function with the code that it checks.
- **The files at the top** have the page's state. document has the plan and Undo, viewing has the fish, year and
  week on show, and editing has the selection. choosing runs the search for the best choice, and suggesting the
  one for ideas. gestures gives the order of a press's events, and drawing has all that a press on the map does.
  The rest are the page itself (app), its keys (commands), opening and saving (files) and the map's geometry (shapes).
- **views/** has the parts of the page, each beside its styles. Several of them share number_fields, week_fields,
  gains, promise_mark, paging and year. The page tests share steps.tests and labels.tests.

The page needs `browser.Navigation`, because Stet counts sending any event as a way to click for the visitor. It
never leaves its address, but gestures.stet sends two events to the page itself. One hands the first finger of a
pinch to the map's frame, so that it can zoom. The other keeps the notice about a bad number, which Stet skips
when code leaves a field.

It uses Stet's look, data_table, zoomable, undo, uploads, icons, tabs, menus, dialog, toasts, notices and
shortcuts. It leaves out range_slider, because a season can run over New Year and that slider's range
can't, and panes, because the map's fixed shape decides the layout.
