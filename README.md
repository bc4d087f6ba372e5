# Server Size Shortlist

This page helps a team choose which type of machine to rent. You list your services, and it packs
them onto each of 48 made-up machine types. It then ranks the types by the monthly cost of the whole
*fleet*, which is all the machines that it takes to hold the services and survive losing a *zone*,
or data center. The cheapest machine per processor (vCPU) often makes a dear fleet, since memory
runs out first, and the page draws the packings that show why.

It runs in the browser, with no server. It's written in Stet, whose pages are experimental, and it
has been tried only in Chromium.

## Price a list of your own

Run this in the project's folder, and open http://127.0.0.1:8080.

    stet run --watch

The page starts with a messaging team's services. To price two of your own in their place:

1. Press **Examples**, and choose **Start from nothing**.
2. Press **Add your first service**, fill in the form with Web's figures, and press **Save**.
3. Press **Add**, and do the same for Cache.

| Name | vCPUs for each copy | GiB for each copy | Copies | Minimum after losing a zone |
|-|-|-|-|-|
| Web | 1 | 4 | 6 | 4 |
| Cache | 0.5 | 6 | 3 | 2 |

The headline now reads:

> Tern 4 makes the cheapest fleet. Wren 64 is the cheapest per vCPU, but costs $2,634 more a month.

The card under it says **$354** a month for 3 machines at $118. Each of the three zones has one Tern
4, with two copies of Web and one of Cache, so losing any zone leaves both their minimums. With the
share that each machine keeps for its own system, that fills 2.75 of its 4 vCPUs and 15 of its 16
GiB. The rest is *stranded*: it's paid for, but unused.

### Reading the answer

For each type, the page works out an *"at least" figure*, which is a number of machines that no
packing can get below. It comes from whichever *limit* takes the most machines: memory, processors,
large copies, zones or keeping apart. Tern 4's row in the catalog says "set by memory", because its
fleet is at that figure. A fleet that's above its figure gives it instead, as in "at least 19 for
memory". The search for a packing can miss the best one, so the page says "cheapest *found*" while a
cheaper fleet isn't ruled out.

### What else you can do

- **Keep copies apart.** A service's form can keep its own copies on separate machines. It can also
  name *rivals*, which are services that it never shares a machine with.
- **Use one to four zones.** One zone gives the price with no spreading.
- **Keep a spare in each zone.** A *spare* is one more machine of the fleet's type. It's left empty,
  so that another machine's copies have somewhere to move.
- **Filter the catalog** by family, chip, fleet size or budget, which you can write as $2,400. The
  *zone filter* starts on, and hides the fleets that can't survive losing a zone.
- **Click a type** to open a sheet that shows its packing, and try losing a zone there. Point at a
  service, or tab to it, to pick out its copies.
- **Star up to four finalists,** and open the tray at the bottom to compare their packings.
- **Put services in two pools,** each with its own type of machine. The list is *split* while both
  pools have services, and a *pair* is a type for each pool. Choose a service's pool in its form, or
  press **Suggest a split**. **Use one pool** moves them all back to pool 1.
- **Undo** any change to the list, or share the list with **Copy link**. Your services and finalists
  are kept in the browser.

## Rules that must always hold

1. Every price comes from a packing that the page displays. That packing places each copy once, and
   overfills no machine.
2. Copies that must stay apart never share a machine.
3. A type passes the zone filter only if losing any one zone leaves every service its minimum.
4. Of two types that use the same zones, one that has at least the other's vCPUs and at least its
   memory never takes more machines. Nor does it with more zones, if the other's fleet survives.
5. The same services get the same machine counts and prices, in whatever order they're listed. Their
   names count only where like services stay apart in patterns that are hard to tell apart, such as
   a ring of three beside a ring of four.
6. A pair's price is the sum of two displayed packings, which together place each copy once, in its
   service's pool. Rules 1 to 5 hold for them.
7. No pair that passes the filters is cheaper than the first one listed.
8. A suggestion changes only which pool services are in, and is applied only if it lowers the best
   price, or gives one where there was none.
9. With the switch for spares on, a fleet has just one spare in each zone where it runs a copy, and
   none elsewhere. With it off, a fleet has none. Spares count in every price and every fleet's
   number of machines, and so in rules 1 to 8.
10. Wherever the page calls a fleet the cheapest without "found", or says that no smaller one will
    do, that's true as it's worded, with spares counted.
11. The page says that a limit sets a fleet's size, or runs out first, only if that limit takes all
    of its machines, spares aside.
12. Saved services that can't be read are never overwritten until you press **Start afresh**.

## Other rules that SPEC.md doesn't give

**Fleets**

- A fleet has machines of one type, and uses the team's zones as far as that type is sold in them.
  You can set the share that each machine keeps for its system.
- A minimum counts the copies that are already running, and nothing is restarted in another zone. So
  a spare does nothing toward surviving a zone's loss.
- Filters never change a price. If a service can't survive on a type, no zone gets more than an even
  share of it, rounded up.
- Spares are left out of stranded capacity, the "at least" figure, and the line that says why a
  fleet is as large as it is.
- With spares, the search also tries fewer zones, as far as the copies' spread allows. It takes such
  a packing only if that rents fewer machines in all, so the switch can move copies.
- The cheapest fleet or pair ranks first, and then the one with fewer machines. Of two pairs that
  still tie, the one whose pool 1 costs less wins. Finalists go in the ranking's order even if a
  filter hides them, and those with no price go last.

**Pools**

- Pools share zones but never machines, and each is priced as if it were the whole list, with its
  own spares. The catalog, the chart and the tray still price everything on one type.
- The zone, family and chip filters apply to each pool, and the budget and most machines to the
  pair's totals. The best five pairs are listed, and any change to the list or the filters goes back
  to drawing the first.
- **Suggest a split** orders the services by exact GiB per vCPU, and tries every cut between
  different ratios, with the lower ratios in pool 1. The cut with the cheapest pair wins, then fewer
  machines, then fewer services in pool 1. **It tries no other split, and another may be cheaper.**
- A suggestion waits for an open form to close, and is dropped if the list or the filters change
  before it's applied.
- A pool's sheet shares its lost zone with the drawn pair. It has no star, since a finalist is
  priced for the whole list.

**What the page shows**

- The headline leaves out "found" only if every other type, at its "at least" figure, would cost as
  much or fail the filters. The winner's card and its row also say "found" while a smaller fleet of
  its own type isn't ruled out. All three speak of one-type fleets, even beside a cheaper pair.
- A fleet that's at its figure isn't called the smallest while one in fewer zones, with fewer
  spares, isn't ruled out, and its line says so.
- Where services all stay apart from each other, the figure adds up the machines that each takes
  alone, however many there are. If memory and processors take as many machines, the fuller one is
  named.
- While the zone filter is off, the team has two zones or more, and some service has a minimum, a
  line says that the prices still spread copies, and offers one zone. It shows even with no
  headline.
- A service that can't survive losing a zone has a red line that says so, except in one zone with
  the zone filter off.
- The open tray names each service beside its color. In high-contrast mode, the drawings, the key
  and the gauges keep their own colors.

**Editing and saving**

- A field that refuses an entry says what it takes. A form isn't saved if another tab has changed
  its service or a rival that it names, or while a rival's name is typed but not picked, and it says
  why.
- The switch for spares is saved, shared and undone like the number of zones. It's off in the
  examples, and in links and lists that don't mention it.
- A saved list or a link is refused if it repeats an id or has a number that's out of range. A rival
  that's named twice is read as named once.
- While the saved services can't be read, a notice stays in view, and **Copy the text** copies them.
  Changes are priced but not saved, though finalists are. The page opens with the messaging team, or
  if it's already open, keeps the list on the screen. When another tab saves a list that can be
  read, that replaces any unsaved changes.

## Its limits

- **The search is quick, and may miss the smallest fleet.** Its misses aren't steady, so making a
  service smaller can raise the best price, as it did for 6 of 300 random lists.
- **A list that fits tightly can be priced 18% too high.** Cache (0.5 vCPU, 3 GiB, 45 copies,
  minimum 30) and Store (1.5, 8, 54, 36) get $4,872, "cheapest found", though nine Tern 16 hold them
  for $4,140. With spares, the search missed a nearly full packing on 274 of 2,280 such lists.
- **Pairs can miss too,** and don't say "found". One was $763 where $657 would do.
- **A name may change a price,** in the patterns that rule 5 gives.
- **There's one saved list.** Opening an example or a link replaces it, after asking. Undo brings it
  back only until a reload or a change in another tab, so opening a link in a new tab and then
  closing that tab can cost the list. Two tabs that save at the same instant lose one change,
  without a word.
- **There can be 20 services, of up to 60 copies each.** At that size a change takes 0.3 to 0.8 s in
  Chromium, or 0.7 to 1.6 s while the list is split, where the messaging team takes about 0.06 s.
  Spares can double that if the minimums are all 0. Picking out a service's copies takes up to 0.6
  s.
- **A suggestion for such a list takes 3 to 7 s,** and can take half a minute in four zones with
  spares. The page can be used meanwhile.
- **Removing pool 1's last service** leaves the rest in pool 2, unmarked, so the next new service
  splits the list.
- **If the last service's row goes from under the pointer,** and later comes back, its copies can
  still be picked out, until the pointer next crosses a service.
- **With the tray open,** Tab goes to catalog rows that are hidden behind it.
- **A split list in four zones** scrolls sideways at 360 or 375 pixels. It fits at 390.
- **Spares have three rough edges.** An older build prices a list without them, and loses the switch
  at its next save. The key calls what's stranded "paid for, but unused", though a spare isn't
  counted. An example with only the switch changed counts as your own work, so opening another asks
  first.

## What's proved

Stet's prover shows that these hold for every list and machine type, provided that memory doesn't
run out, and that Stet's compiler and library are right.

- **Packings (rules 1, 2 and 9).** No code can make a fleet that loses or repeats a copy, overfills
  a machine, puts copies together that must stay apart, or has the wrong spares. The search always
  ends without a panic, so each type that can hold a copy of every service gets just one price. That
  price is its count of machines times the price of one, and only a spare is empty.
- **Figures.** The boxes and labels that are worked out for a drawing stand for just the machines
  that are billed, and hold each copy once. Used, reserved and stranded capacity add up to what's
  paid for, spares aside.
- **Losing a zone (rule 3).** With the zone filter on, every ranked fleet keeps each minimum. A
  fleet that fails would fail however it was packed. The services that are named as falling short
  are just those that do, and the count of copies that's advised is the least that can survive.
- **The ranking (rules 4 and 5).** Rule 4 holds. The same services get the same prices in any order,
  if they keep their names and no two share one. The ranking has just the priced types that pass the
  filters, in order. Of those, the one that's called the cheapest per vCPU is so, to the cent.
- **Pools (rules 6 to 8).** A pair's price is the sum of two fleets, each with just its own pool's
  copies. Those listed are the best five that pass. A suggestion changes only pools, is the best
  cut, and is cheaper than every type and pair that passed before. If there's none, no cut is
  cheaper than the price that's given, or nothing passes. All of this compares the packings that
  were found.
- **What the page is sure of (parts of rules 10 and 11).** This covers every one-type packing, found
  or not, that survives or that spreads its copies as the page's must. It says nothing of pairs.
  None has fewer machines than its type's "at least" figure. For services that all stay apart, the
  figure is at least the sum of their own. The answers behind "No smaller fleet of this type" and
  "No type passes" are right. So are those on whether a fleet is at its figure, and on whether no
  other type could pass the filters and cost less than the winner. Neither memory nor processors are
  blamed if the other's total takes as many machines and fills more of them.
- **Editing.** Saving, removing or recounting one service changes no other. A form starts with all
  of its service, saves what was entered, and never saves over a change that it didn't show. A rival
  that's named twice is read as named once, and nothing else changes.

## What's only tested

- The search finds small fleets. It's compared with trying every packing for up to seven copies, and
  has to match 49 in 50 known packings of longer lists. Spares never cost more than adding them by
  hand would. A record of four lists guards every price and packing against accidental change. How
  soon the search ends isn't proved.
- The "at least" figure and the fewest spares are high enough to be of use, the figure comes from
  the limit that's named, and the page picks its words by the proved answers.
- Renaming services changes no price, outside rule 5's patterns. The form refuses a name that's
  taken, though a hand-made link can repeat one.
- Pairs and suggestions don't depend on the list's order. A suggestion is applied as one step, and
  only to the list that it was asked of. Page tests simulate the worker that it runs in.
- Saved services that can't be read are left alone (rule 12). The compiler checks which functions
  write to storage, but a write by another tab in the same few milliseconds can be missed.
- The catalog's figures, the finalists' order and the advice on minimums and zones are right.
- Everything on the screen is only tested, including that it shows the fleet that was priced, and
  that ranking, suggesting and drawing never panic. So are what the form and the fields accept,
  Undo, saving, links, two tabs at once, the keyboard and narrow screens. Scripts check
  high-contrast mode, and that picking out a service's copies takes under a second.

## Working on the code

    stet prove --thorough             # proves the claims
    stet test --thorough --scripts    # runs the tests, some of them in Chromium
    stet release                      # writes the site to site/dist

The code is in site/src. The scripts in test/ drive the built site, and need Python 3.10 or later.

| Files | What they hold |
|-|-|
| workload, catalog, examples, entry | Services, machine types, and a form's entry |
| fleet, outage | A fleet's rules, and what's left of it without a zone |
| packer, search, layout, placing | The zones to try, the search, the packing that it works on, and the fleet made from that |
| order, relisting | The search's order of services, and why the list's own order can't count |
| floor, limits, rival_groups, bounds | The "at least" figure, each limit's part in it, and what it promises |
| quotes, filters, shortlist, certainty | Each type's price, the filters, the ranking, and what the page is sure of |
| pairs, cuts | The prices of two pools, and suggesting a split |
| bits, counting, holding | Sets of services, and lemmas for the proofs |
| figures, racks, scale, labels | Wording, boxes, axes and labels for the drawings |
| plan, tracing | State that the views share |
| The rest | Views, each with its own style sheet if it needs one |

A file's tests are in the .tests file of the same name. spares.tests and zones.tests follow those
settings across the page, and the wording_*.tests files check "found", "set by" and "No smaller".
Tests share the builders in helpers.tests, the lists in samples.tests and the steps in pages.tests.
The spec functions and the tests' slow models repeat some of the code on purpose. Keep them apart
from it, or one slip would change both.

The page uses Stet's look, data table, dialogs, menu, toasts, tooltips, MultiSelect, icons and undo.
It leaves out the data table's own toolbar, since the filters also drive the headline and are part
of the proved ranking, and its cards, since dropping columns keeps the prices in line on a phone. It
leaves out the range slider too, as a budget has only an upper end. The tray isn't a dialog's sheet,
because that's modal, and the services have to stay editable while it's open. Stet has no part for
charts, so the plot is plain SVG. The five pairs are buttons and not a data table, since one of them
is picked, and their order is fixed.
