# Server Size Shortlist

A catalog of 48 made-up machine types, ranked by the monthly cost of the whole fleet that it takes
to hold a team's services and survive losing a zone. The cheapest machine per vCPU often makes a
dear fleet, since memory runs out first, and the page draws the packings that show why.

It runs in the browser, with no server. It's written in Stet, whose pages are experimental, and it
has been tried only in Chromium.

    stet run --watch                  # serves it at http://127.0.0.1:8080
    stet prove --thorough             # proves the claims
    stet test --thorough --scripts    # runs the tests, some of them in Chromium
    stet release                      # writes the site to site/dist

## Using it

- **List your services,** or start from an example. Each has its needs, its copies, the minimum
  that has to outlast a zone, and what it must stay apart from. Every change reprices the catalog,
  and can be undone. Point at a service, or tab to it, to pick out its copies.
- **Use one to four zones.** One gives the price with no spreading, as for a test setup.
- **Keep a spare in each zone,** so that a machine's copies have somewhere to move.
- **Filter** by surviving a zone's loss, family, chip, fleet size or budget. A budget can be written
  as the page writes a price, such as $2,400. A field that refuses an entry says what it takes.
- **Click a type** to see the packing behind its price, machine by machine, and switch a zone off.
- **Star up to four finalists,** and open the tray to compare their packings and what they strand.
  It names each service beside its color.
- **Split the services between two pools,** each on a type of its own. Choose a service's pool in
  its form, or press **Suggest a split**. **Use one pool** moves them all back to pool 1.
- In high-contrast mode, the drawings, the key and the gauges keep their own colors.
- Your services and finalists are kept in the browser. **Copy link** shares the services.

## Its rules

1. Every price comes from a packing that the page displays. That packing places each copy once,
   and overfills no machine.
2. Copies that must stay apart never share a machine.
3. A type passes the zone filter only if losing any one zone leaves every service its minimum.
4. Of two types that use the same zones, one that has at least the other's vCPUs and at least its
   memory never takes more machines. Nor does it with more zones, if the other's fleet survives.
5. The same services get the same machine counts and prices, in whatever order they're listed.
   Their names count only where like services stay apart in patterns that are hard to tell apart,
   such as a ring of three beside a ring of four.

Saved services that can't be read are never overwritten until you press **Start afresh**. Until then
a notice stays in view, changes are priced but not saved, and **Copy the text** copies what's stored.

### Two pools

Each service is in pool 1 or pool 2, and the list is *split* while both have services. A *pair* is a
type for each pool. Pools share zones but never machines, and each is priced as if its services were
the whole list. The catalog, the chart and the tray still price everything on one type.

6. A pair's price is the sum of two displayed packings, which together place each copy once, in its
   service's pool. Rules 1 to 5 hold for them.
7. No pair that passes the filters is cheaper than the first one listed.
8. A suggestion changes only which pool services are in, and is applied only if it lowers the best
   price, or gives one where there was none.

The zone, family and chip filters apply to each pool's fleet, and the budget and most machines to
the pair's totals. The cheapest pair ranks first, then the one with fewer machines, then the one
whose pool 1 costs less. The best five are listed, and any change to the list or the filters goes
back to drawing the first.

**Suggest a split** orders the services by exact GiB per vCPU, and tries every cut between different
ratios, with the lower ratios in pool 1. **It tries no other split, and another may be cheaper.** The
cut with the cheapest pair wins, then fewer machines, then fewer services in pool 1. Its result is
dropped if the list or the filters change while it's working.

### Spares

**Keep a spare in each zone** is saved, shared and undone like the number of zones. It's off in the
examples, and in links and lists from before it was there.

9. With the switch on, a fleet has just one spare in each zone where it runs a copy, and none
   elsewhere. With it off, a fleet has none. A spare is one more machine of the fleet's type. Each
   pool has its own.

A spare holds no copies, so it does nothing toward surviving a zone's loss. Spares count in every
price and every fleet's number of machines, and so in rules 1 to 8. They're left out of stranded
capacity, and of the numbers in the line that says why a fleet is as large as it is.

### The page's words

10. Wherever the page calls a fleet the cheapest without "found", or says that no smaller one will
    do, that's true as it's worded, with spares counted.
11. The page says that a limit sets a fleet's size, or runs out first, only if that limit takes all
    of its machines, spares aside.

A fleet that's above its "at least" figure has a row that gives the figure, as in "at least 19 for
memory". Where services all stay apart from each other, the figure counts the machines that each
takes alone. No such group is missed, however many services it has.

### Where the brief is silent

- A fleet has machines of one type. Each keeps a share for its own system, which you can set.
- *Stranded* capacity is all that's paid for, but isn't used by a copy or the system, on the machines
  that aren't spares.
- The minimum counts copies that are already running. Nothing is restarted in another zone.
- A fleet uses the team's zones, as far as its type is sold in them. Filters never change a price:
  if a service can't survive on a type, no zone gets more than an even share of it, rounded up.
- Each zone in use costs a spare, so with the switch on, the search also tries fewer zones, as far as
  that spread allows. It takes such a packing only if that rents fewer machines in all. So the
  switch can move copies, and change what a fleet strands.
- A fleet that's at its "at least" figure isn't called the smallest while one in fewer zones, with
  fewer spares, isn't ruled out. Its line says so.
- While the zone filter is off, the team has two zones or more, and some service has a minimum, a
  line says that the prices still spread copies, and offers one zone. It shows even if the other
  filters leave no headline.
- A service that can't survive losing a zone has a red line that says so, except in one zone with
  the zone filter off.
- Of two fleets that cost the same, the one with fewer machines ranks first. Finalists go in the
  ranking's order, even those that a filter hides, and those with no price go last.
- The headline says "the cheapest fleet" only if every other type, at its "at least" figure, would
  cost as much or fail the filters. Otherwise it says "the cheapest fleet found". The winner's card
  also says "found" while a smaller fleet of its own type isn't ruled out. The winner's row in the
  catalog says "cheapest found" just when that card says "found", and otherwise "cheapest". Like the
  rest of the catalog, it speaks of one-type fleets.
- If memory and processors take as many machines, the fuller one is named.
- If the saved services can't be read as the page opens, it shows the sample. If another tab writes
  such text later, the list on the screen stays, since it may be the last good copy. When another tab
  saves a list that can be read, that takes the place of any changes that weren't saved. Finalists
  are saved throughout.
- A suggestion that's ready while a service's form is open waits for the form to close. It's dropped
  if that changes the list.
- A pool's sheet shares its lost zone with the drawn pair. It has no star, since a finalist is priced
  for the whole list.
- A form isn't saved if another tab has changed its service or a rival that it names, or while a
  rival's name is typed but not picked. It says why.

## Its limits

- **The search is quick, and may miss the smallest fleet.** Each packing says either that no smaller
  one will do, or how few machines haven't been ruled out. Its misses aren't steady, so making a
  service smaller can raise the best price, as it did for 6 of 300 drawn lists.
- **A list that fits tightly can be priced 18% too high.** Cache (0.5 vCPU, 3 GiB, 45 copies, 30
  needed) and Store (1.5, 8, 54, 36) get $4,872, "cheapest found", though nine Tern 16 hold them for
  $4,140. With spares, a review's nearly full packings were missed on 274 of 2,280 lists.
- **Pairs can miss too,** and don't say "found". One was $763 where $657 would do.
- **A name may change a price,** in the patterns that rule 5 gives.
- **There's one saved list.** Opening an example or a link replaces it, after asking. Undo brings it
  back only until a reload, or a change in another tab. So a link that's opened in a new tab, which
  is then closed, can cost the list. Two tabs that save at the same instant lose one change, without
  a word.
- **There can be 20 services, of up to 60 copies each.** At that size a change takes 0.3 to 0.8 s to
  reprice and draw, depending on the services, where the sample takes about 0.06 s. Those are
  medians for six drawn lists in one to four zones, in Chromium. While such a list is split, a
  change takes 0.7 to 1.6 s. Suggesting a split took 3 to 7 s, off the page's thread, and about
  0.4 s for the sample. With spares, a change takes about as long if minimums are half the copies
  or more, and up to twice as long if they're all 0. Picking out a service's copies takes up to
  0.6 s, with four finalists in the open tray.
- **A suggestion can take half a minute,** as it did for such a list in four zones with spares.
- **Removing pool 1's last service** leaves the rest in pool 2, unmarked, so the next new service
  splits the list.
- **With the tray open,** Tab goes to catalog rows that are hidden behind it.
- **A split list in four zones** scrolls sideways at 360 or 375 pixels. It fits at 390.
- **Spares have three rough edges.** A build from before them prices a list without them, and loses
  the switch at its next save. The key calls what's stranded "paid for, but unused", though a spare
  isn't counted. An example with only the switch changed counts as your own work, so opening another
  asks first.

## What's proved

These hold for every workload and every machine type, provided that memory doesn't run out, and
that Stet's compiler and library are right. No rule is left to a check at run time.

The ranking, the pairs and the suggestions compare the packings that the search found, and count
their spares. A cheaper packing may exist. Only "What the page is sure of" rules any out, and it says
nothing of pairs.

**The packing (rules 1 and 2)**

- Every fleet places each copy exactly once, fits each machine's vCPUs and memory with the
  system's share, and never has two copies together that must stay apart. No code can make a
  fleet that breaks these, and no move of the search can overfill a machine or lose a copy.
- The search always ends, with no panic and with every copy placed. So each type that can hold a
  copy of every service gets just one price, and no other type gets any. How soon it ends isn't
  proved.
- A price is the number of machines in its fleet, times the price of one. Only a spare is empty.
- The boxes in a drawing, with the spares, stand for just the machines that are billed, and hold each
  copy once. A box's label names each service on it, with its copies there. Putting the boxes on the
  screen is only tested.
- A fleet's used, reserved and stranded capacity add up to what's paid for, spares aside. What's
  used and what's stranded are the sums over its machines, and what's stranded is never negative.
- The total of copies is the sum of the services' copies.

**Editing the list**

- Saving, removing or recounting one service changes no other, and no rule between two others.
- The form starts with a service's figures, its pool and its rivals, which are the services that it
  stays apart from. It saves those as they were entered, and never over a change that it didn't
  show. Its fields, that it accepts a good entry, Undo and storage are only tested.
- If a link or a saved list names a rival twice, it's read as named once, and nothing else changes.

**Losing a zone (rule 3)**

- With the zone filter on, losing any one zone leaves each ranked fleet with every service's
  minimum. A fleet is never failed because of how it was packed: it survives just when an even
  spread of the copies would, and if that wouldn't, no packing would.
- The services that are named as falling short without a zone are just those that do.
- The number of copies that the page advises is the least that can survive.

**The ranking (rules 4 and 5)**

- A type never takes more machines than one that uses the same zones, and has no more vCPUs and no
  more memory. That goes for types that can't survive losing a zone too. Nor does it take more than
  such a type that uses fewer zones, and survives.
- The same services, under the same names, get the same machine counts and prices in any order,
  whichever of two rivals names the other. No two may share a name. That the form refuses a name
  that's taken is only tested, and a hand-made link can repeat one.
- The ranking has just the priced types that meet every filter. They go cheapest first, and fewer
  machines win a tie.
- The type that's called the cheapest per vCPU is ranked, and no ranked type is cheaper per vCPU,
  to the cent.

**Two pools (rules 6 to 8)**

- A pair's price is the sum of its two fleets' prices. Each fleet has every copy of its own pool's
  services once, and none of the other's. It's one that the pool's services would get as a whole
  list, so what's proved above of a fleet and its price holds of it.
- Every choice of two priced types is a pair. Those that are listed are the best five that pass the
  filters, or all if fewer do, in the order given above. None that passes is cheaper than the first.
- A suggestion changes only pools, and its first pair is cheaper than every type and pair that passed
  before. It's a cut by exact ratio, and no other cut is better by the order given above.
- "No split found beats" names the lowest price that passes, and no cut has a cheaper pair. "No split
  found passes" means that no cut, no type and no current pair does.
- Using one pool changes only pools, and no one-type price depends on them.

**Spares (rule 9)**

- With the switch on, every fleet has just one spare in each zone where it runs a copy, and none
  elsewhere. With it off, no fleet has any. No code can make a fleet that breaks this.
- A pool and a suggestion keep the list's switch.

**What the page is sure of (parts of rules 10 and 11)**

These hold against every one-type packing that survives losing a zone, whether the search found it or
not. They also hold against one that doesn't survive, if it spreads its copies as the page's must.
With the zone filter off, a packing that's less spread may be cheaper. The answers are proved, but
that the page picks its words by them is only tested.

- No packing of a type has fewer machines than its "at least" figure, which leaves spares out.
- For any group of services that all stay apart, that figure is at least the sum of their own
  figures. That a service's own figure is high enough is only tested.
- A limit is said to set a fleet's size just when the fleet is at that figure, spares aside. That
  the figure comes from the limit that's named is only tested.
- "No smaller fleet of this type" means that no packing of that type has fewer machines, whether or
  not spares are counted.
- When the headline says "the cheapest fleet" without "found", no other type has a cheaper packing
  that passes the filters, with spares counted. A smaller fleet of the winner's own type is only
  ruled out if its card and its row leave out "found" too.
- "No type passes" means that no packing of any type would, with spares counted.
- Memory is never said to run out first if the processors' total takes as many machines and fills
  more of them, nor the other way round.

## What's only tested

- That the search finds a small fleet. On generated workloads of up to seven copies, it's compared
  with trying every packing, with spares and without. On longer lists, without spares, it's compared
  with packings that are known to exist, and has to match 49 in 50 of them.
- That no fleet costs more than adding spares by hand to the one that's found without them.
- That no price or packing changes by accident. Every type's is compared with a record, for four
  lists without spares, in one to four zones.
- That the "at least" figure and the fewest spares are high enough to be of use, and the rest of how a
  limit is blamed.
- The second half of rule 5, that renaming services changes no price outside look-alike patterns.
- That a list's pairs and its suggestion don't depend on its order. On generated lists and filters,
  both are compared with following the steps by hand, and with the list reversed.
- That a suggestion is applied as one step, only to the list and filters that it was asked of. Page
  tests simulate its worker, so the real one has only been tried by hand.
- That the page says "found", "No smaller fleet of this type", "set by", "runs out first" and "No
  type passes" just when the proved answers call for them, and when it shows the line on spreading.
- The minimum and the count of zones that are advised when no count of copies would do.
- That finalists are in the ranking's order. They're put through the proved ranking, and compared
  with the whole catalog's on generated lists and filters.
- The catalog's figures, and that its 48 names differ, since the page looks a price up by name.
- Everything on the screen: that the drawings, the table, the chart, the tray and the pools show
  the fleet that was priced, and that ranking, suggesting and drawing never panic. Page tests read
  them back, and compare them with answers worked out by hand.
- That the chart's labels find room and cover no dot, and that a name stays with its count.
- That saved services that can't be read are left alone. The compiler checks that only `keep`, Start
  afresh and the finalists write to storage, and tests check what those do. A browser has no lock on
  this storage, so a write by another tab in the same few milliseconds can be missed.
- That pointing at a service, or tabbing to it, picks out its copies in under a second. A script
  times the page's thread in Chromium, on three of the largest lists.
- That the drawings show when colors are forced, light and dark. A script reads their pixels in
  Chromium, and checks that no other pattern or text vanishes, on the messaging team's example.
- What the number fields accept, and what they say when they refuse.
- The form, the switch, Undo, saving, two tabs at once, links, the keyboard, and narrow screens. The
  tests of layout, of random use, of some typing in the form and of pasting a link into an open tab
  run in Chromium, and none is skipped.

A workload from storage or a link is checked as it's read, and refused if it repeats an id or has a
number that's out of range. A rival that a service names again is read as named once.

## The code

It's all in site/src, but for the scripts in test/, which drive the built site in Chromium and need
Python 3.10 or later.

| Files | What they hold |
|-|-|
| workload, catalog, examples, entry | Services, machine types, and a form's entry |
| fleet, outage, floor, shortlist, pairs, cuts | The rules, with their claims |
| packer, layout, placing | The search, the packing that it works on, and the fleet made from that |
| bits | Sets of services, for the search and the floor |
| order, relisting | The search's order of services, and why the list's own order can't count |
| counting, holding | Lemmas for the proofs |
| figures, racks, scale, labels | Wording, boxes, axes and labels for the drawings |
| plan, tracing | State that the views share |
| The rest | Views, each with its own style sheet if it needs one |

The page uses Stet's look, data table, dialogs, menu, toasts, tooltips, MultiSelect, icons and undo.
It leaves out the data table's own toolbar, since the filters also drive the verdict and are part of
the proved ranking, and its cards, since dropping columns keeps the prices in line on a phone. It
leaves out the range slider too, as a budget has only an upper end. The tray isn't a dialog's sheet,
because that's modal, and the services have to stay editable while it's open. Stet has no part for
charts, so the plot is plain SVG. The five pairs are buttons and not a data table, since one of them
is picked, and their order is fixed.
