# Reviews

## 2027-01-09, after spares (4d63a38)

One small bug was found. Lists have three zones, the system's share at 0.25 vCPU and 1 GiB, and the
filters as the page starts. A service is written as (vCPUs, GiB, copies, minimum).

### Bug: the catalog calls a fleet "cheapest" when a cheaper one exists

- **Input.** Store (1, 6, 10, 0) and Worker (0.5, 0.5, 23, 0), with spares on.
- **The right answer.** Rule 10 says that when the page calls a fleet the cheapest, that's true. So
  nothing should say it of Dodo 4 here. Three Dodo 8 and a spare cost $736: in one zone, two hold
  Store × 3 with Worker × 8, and one holds Store × 4 with Worker × 7. The page itself finds four
  Dodo 8 if Store gets an 11th copy.
- **What it did.** The catalog's first row reads "Dodo 4, $752, cheapest", and Dodo 8 is $920. The
  headline and its card rightly say "found". With spares off, the row says "cheapest" of $658, where
  three Dodo 8 cost $552.

### For the owner to decide

1. **A pair gives no sign that the search may have missed.** Add Web (1, 1, 3, 2) to that list in
   pool 2, with spares off. The page says "Two pools cost $763 a month", and "found" is nowhere in
   that section, though 3 Dodo 8 with 3 Wren 2 cost $657. Misses are rare, but this one adds 19% to
   a list of two services.
2. **"No smaller one-type fleet survives." means of that type, but doesn't say so.** In the spares
   ticket's case 5 it's on the card for 9 Pelican 4, beside a card for 6 Wren 64, which survive.
3. **A link that's opened in a new tab can cost the only saved list.** Press "Open them", and close
   that tab. The first tab now has the link's list, and no Undo. The question does warn of this.
4. **Two tabs that save at the same instant lose one change, without a word.** That happened in all
   of 5 tries by a script. A person could hardly do it.
5. **Suggesting can take longer than README.md's 3 to 7 s.** In four zones with spares, 20 services
   of 60 copies took 2 to 9 s, and 33 s when every copy had to stay apart from every other.
6. **In four zones, a split list scrolls sideways at 360 or 375 pixels,** because of "Lose D". It
   fits at 390.

### What was tried

All of it was on the built site, in Chromium, and showed nothing else.

- On 619 drawn lists, with and without pools and spares, 2,620 packings were read off the screen and
  checked by separate code: rules 1 to 4, 6 and 9, bills, stranded capacity and the ranking's order.
- On 2,017 lists of two or three services, the best price matched an exact solver's. On 956 more, a
  fourth zone never raised it. No headline, card or "No smaller fleet" was wrongly sure of its type.
- Every split of both examples, with and without spares: none beat the suggestion, from the real
  worker. Renaming a ring of three beside a ring of four changed no price in 10 lists.
- Two tabs, a frozen tab, Back, full storage, saved text and links that were cut short, a link over
  an open form, double clicks, Undo, and changing the list during a suggestion.
- Odd names, numbers in English, German and French, sorting the catalog, and the largest lists.
