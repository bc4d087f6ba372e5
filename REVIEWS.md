# Reviews

These are as they were written. Their three bugs have since been mended, and so have high-contrast
mode and "No smaller one-type fleet". README.md's limits give the points that remain.

## 2027-01-09, after spares (4d63a38)

One small bug was found. Lists have three zones, the system's share at 0.25 vCPU and 1 GiB, and the
filters as the page starts. A service is written as (vCPUs, GiB, copies, minimum).

### Bug: the catalog calls a fleet "cheapest" when a cheaper one exists

- **Input.** Store (1, 6, 10, 0) and Worker (0.5, 0.5, 23, 0), with spares on.
- **The right answer.** Rule 10 says that when the page calls a fleet the cheapest, that's true. So
  nothing should say it of Dodo 4 here. Three Dodo 8 and a spare cost $736: in one zone, two hold
  Store × 3 with Worker × 8, and one holds Store × 4 with Worker × 7. The page itself finds four
  Dodo 8 if Store gets an 11th copy.
- **What it did.** The catalog's first row reads "Dodo 4, $752, cheapest", and Dodo 8 is $920. The
  headline and its card rightly say "found". With spares off, the row says "cheapest" of $658, where
  three Dodo 8 cost $552.

### For the owner to decide

1. **A pair gives no sign that the search may have missed.** Add Web (1, 1, 3, 2) to that list in
   pool 2, with spares off. The page says "Two pools cost $763 a month", and "found" is nowhere in
   that section, though 3 Dodo 8 with 3 Wren 2 cost $657. Misses are rare, but this one adds 19% to
   a list of two services.
2. **"No smaller one-type fleet survives." means of that type, but doesn't say so.** In the spares
   ticket's case 5 it's on the card for 9 Pelican 4, beside a card for 6 Wren 64, which survive.
3. **A link that's opened in a new tab can cost the only saved list.** Press "Open them", and close
   that tab. The first tab now has the link's list, and no Undo. The question does warn of this.
4. **Two tabs that save at the same instant lose one change, without a word.** That happened in all
   of 5 tries by a script. A person could hardly do it.
5. **Suggesting can take longer than README.md's 3 to 7 s.** In four zones with spares, 20 services
   of 60 copies took 2 to 9 s, and 33 s when every copy had to stay apart from every other.
6. **In four zones, a split list scrolls sideways at 360 or 375 pixels,** because of "Lose D". It
   fits at 390.

### What was tried

All of it was on the built site, in Chromium, and showed nothing else.

- On 619 drawn lists, with and without pools and spares, 2,620 packings were read off the screen and
  checked by separate code: rules 1 to 4, 6 and 9, bills, stranded capacity and the ranking's order.
- On 2,017 lists of two or three services, the best price matched an exact solver's. On 956 more, a
  fourth zone never raised it. No headline, card or "No smaller fleet" was wrongly sure of its type.
- Every split of both examples, with and without spares: none beat the suggestion, from the real
  worker. Renaming a ring of three beside a ring of four changed no price in 10 lists.
- Two tabs, a frozen tab, Back, full storage, saved text and links that were cut short, a link over
  an open form, double clicks, Undo, and changing the list during a suggestion.
- Odd names, numbers in English, German and French, sorting the catalog, and the largest lists.

## 2027-01-09, a second look at the same code (dab4599)

Two more bugs were found. Neither changes a price or loses data. The bug above is still open. Lists
are written as above, and have spares off.

### Bug: the page blames memory for a fleet whose size is set by keeping copies apart

- **Input.** Orders, Billing, Ledger and Audit, each (0.5, 3.5, 3, 2), and each apart from the other
  three.
- **The right answer.** Keeping apart sets the size. Each service needs a machine of its own in each
  zone, so all 33 ranked types take 12 machines, even Albatross 64 with 1,024 GiB. Tern 2 still takes
  12 when each copy needs 0.01 GiB, and takes 6 when the rules on staying apart are lifted.
- **What it did.** The catalog's first row reads "Tern 2, $732, 12, set by memory", beside 44% of its
  memory stranded. Its card says "Memory runs out first, and takes at least 6 machines. The smallest
  packing found has 12." Neither mentions keeping apart, so a team would look for more memory, which
  saves no machine.

### Bug: pointing at a service freezes the page for up to 20 s, on a long list with the tray open

- **Input.** 20 services of (0.1, 0.25, 60, 30), in a window of 1400 by 900. Press "Compare packings",
  and move the pointer onto a service, and then off the list.
- **The right answer.** Its copies are picked out at once, as nothing is repriced. README.md gives
  0.3 to 0.8 s for a whole change at this size, and says the services stay editable beside the tray.
- **What it did.** The page froze for about 10 s as the pointer came, and again as it left, every
  time. Pointing at "−" and clicking took 11 s, where the change alone takes 0.3 s. With Tern 64 and
  Tern 32 starred too, each freeze was 18 to 20 s, and 8 s on a mixed list of 846 copies. With the
  tray shut it was 1.2 s, and the sample has none. These are long tasks on the page's thread, in
  headless Chromium with no GPU.

### For the owner to decide

1. **Misses aren't rare on lists that fit tightly, and can be large.** For Cache (0.5, 3, 45, 30) and
   Store (1.5, 8, 54, 36), the best price is $4,872. Nine Tern 16, each with Cache × 5 and Store × 6,
   survive and cost $4,140, but the page takes 12 of them. The headline does say "found". With spares
   on, the search missed a known, nearly full packing on 274 of 2,280 lists, and on 64 the best price
   was too high. README.md's "49 in 50" is of the test's own lists.
2. **In high-contrast mode, every machine is drawn as an empty box.** The bars, the services' colors
   and the key all go when colors are forced.
3. **Removing pool 1's last service leaves the rest in pool 2, with no sign of it in the list.** The
   next service that's added goes in pool 1, and the list is split again.
4. **With the tray open, Tab goes to catalog rows that are hidden behind it.**

### What was tried

All of it was on the built site, in Chromium, and showed nothing else.

- On 1,474 lists of four or five services, with rivals, spread copies and odd shares for the system,
  all 48,513 fleets were as small as an exact solver's. No "at least" was too high in 4,422 sheets.
- Rule 11, against a build from before spares (f7b0563): 500 lists had the same catalog, pairs and
  sampled packings. With spares on, none cost more than adding them by hand, and new names, ids, order
  and pools changed no price.
- A tab of that older build beside a new one: it didn't save over the switch, and said it couldn't save.
- The site in a subfolder and from a file, blocked storage, a worker that can't load and a retry, six
  stopped suggestions in a row, two links in a row, finalists in two tabs, and memory over 300 changes.
- The form by keyboard, Undo with a number half typed, numbers in 14 locales, short windows and dark
  mode.
