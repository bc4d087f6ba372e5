# Server Size Shortlist

A catalog of 48 made-up machine types, ranked by the monthly cost of the whole fleet that it takes
to hold a team's services and survive losing a zone. The cheapest machine per vCPU often makes a
dear fleet, since memory runs out first, and the page draws the packings that show why.

It runs in the browser, with no server. It's written in Stet, whose pages are experimental, and it
has been tried only in Chromium.

    stet run --watch                  # serves it at http://127.0.0.1:8080
    stet prove --thorough             # proves the claims
    stet test --thorough --scripts    # runs the tests, some of them in Chromium
    stet release                      # writes the site to site/dist

## Using it

- **List your services,** or start from an example. Each has its needs, its copies, the minimum
  that has to outlast a zone, and what it must stay apart from. Every change reprices the catalog,
  and can be undone. Point at a service to pick out its copies.
- **Filter** by surviving a zone's loss, family, chip, fleet size or budget.
- **Click a type** to see the packing behind its price, machine by machine, and switch a zone off.
- **Star up to four finalists,** and open the tray to compare their packings and what they strand.
- Your services and finalists are kept in the browser. **Copy link** shares the services.

## Its rules

1. Every price comes from a packing that the page displays. That packing places each copy once,
   and overfills no machine.
2. Copies that must stay apart never share a machine.
3. A type passes the zone filter only if losing any one zone leaves every service its minimum.
4. Of two types that use the same zones, one that has at least the other's vCPUs and at least its
   memory never takes more machines.
5. The same services get the same machine counts and prices, in whatever order they're listed.
   Their names count only where like services stay apart in patterns that are hard to tell apart,
   such as a ring of three beside a ring of four.

Where the brief is silent, the page decides as follows.

- A fleet has machines of one type. Each keeps a share for its own system, which you can set.
- *Stranded* capacity is all that's paid for, but isn't used by a copy or the system.
- The minimum counts copies that are already running. Nothing is restarted in another zone.
- A fleet uses the team's zones, as far as its type is sold in them. Filters never change a price:
  if a service can't survive on a type, no zone gets more than an even share of it, rounded up.
- Of two fleets that cost the same, the one with fewer machines ranks first.
- There can be 20 services, of up to 60 copies each. At that size a change takes about 0.3 s to
  reprice and draw, where the sample takes 0.06 s. A large list's first change can take over a
  second, most of it in drawing.
- The search may miss the smallest fleet. Each packing says either that no smaller one will do,
  or how few machines haven't been ruled out.
- The headline says "the cheapest fleet" only if every other type that passes the filters would cost
  at least as much at its "at least" figure. Otherwise it says "the cheapest fleet found".

## What's proved

These hold for every workload and every machine type.

- Every fleet places each copy exactly once, fits each machine's vCPUs and memory with the
  system's share, and never has two copies together that must stay apart. No code can make a
  fleet that breaks these.
- A price is the number of machines in its fleet, times the price of one.
- A type never takes more machines than one that uses the same zones, and has no more vCPUs and no
  more memory. That goes for types that can't survive losing a zone too.
- With the zone filter on, losing any one zone leaves each ranked fleet with every service's
  minimum. A fleet is never failed because of how it was packed: it survives whenever an even
  spread of the copies would.
- Each type that can hold a copy of every service gets a price, provided that the search ends
  without a panic. The ranking has just the priced types that the filters admit, cheapest first.
- No fleet that spreads its copies as well has fewer machines than a packing's "at least" figure.
- When the winner counts as surely the cheapest, no other ranked type has a cheaper fleet that
  spreads its copies as well, whether the search found it or not.
- A fleet's used, reserved and stranded capacity add up to what's paid for. What's used is the sum
  over its machines, and what's stranded is never negative.
- The number of copies that the page advises is the least that can survive.

## What's only tested

- That the search ends without a panic, and finds a small fleet. Its answer is checked copy by copy
  on every call, and one that broke a rule would be a panic and never a price. On generated
  workloads of up to seven copies, it's compared with trying every packing. On longer lists it's
  compared with packings that are known to exist, and has to match 49 in 50 of them.
- That the order of the list changes no price. Generated lists are shuffled and priced again.
- That the headline says "found" just when the winner isn't surely the cheapest.
- What the family, chip, size and budget filters admit, and which limit is blamed for a size.
- Everything on the screen: that the drawings, the table, the chart and the tray show the fleet
  that was priced. Page tests read them back, and compare them with answers worked out by hand.
- The form, Undo, saving, two tabs at once, links, and narrow screens. One test of links runs only
  with `stet test --browser`.

## The code

It's all in site/src.

| Files | What they hold |
|-|-|
| workload, catalog, examples, entry | Services, machine types, and a form's entry |
| fleet, outage, floor, shortlist | The rules, with their claims |
| packer, layout, order | The search, the packing that it works on, and its order of services |
| draft | A packing that refuses bad moves, which checks the search's answer |
| counting, holding | Lemmas for the proofs |
| figures, racks, scale | Wording, order and axes for the drawings |
| plan, tracing | State that the views share |
| The rest | Views, each with its own style sheet if it needs one |

The page uses Stet's look, data table, dialogs, menu, toasts, tooltips, MultiSelect, icons and undo.
It leaves out the data table's own toolbar, since the filters also drive the verdict and are part of
the proved ranking, and its cards, since dropping columns keeps the prices in line on a phone. It
leaves out the range slider too, as a budget has only an upper end. The tray isn't a dialog's sheet,
because that's modal, and the services have to stay editable while it's open. Stet has no part for
charts, so the plot is plain SVG.
