# Notes

## Rules that must always hold
1. The gate copies the majority of the three examples on its shelf that are most like the arrival.
   It never peeks at what the arrival really is.
2. I can always see the examples that swayed the gate, even after I've taken them off the shelf. That's
   for the last 20 arrivals, and for a picked one for as long as it's picked.
3. Every arrival is counted once, in the tally for what it was and where it went.
4. Every puppy that's sent to the basket comes home, just as it was.
5. Only I change the shelf and the dials, and a trait that I turn down to 0 counts for nothing.
6. Muffins and puppies change slowly enough that I can keep up, and far enough that I have to.
7. The map shows what the gate would really do, as it's set now.
8. The headline is always about the varieties that the next arrival at the gate is one of, and never sends
   me to the wrong dial. It names the trait to trust, and the one to turn down if there is one.
9. My warnings, and whether I win or lose, follow from the seasons' scores alone, and at each season's
   end those add up to the two ✓ tallies.
10. No keys get me more than 12 swaps in a season, not counting those I undid, except with --endless.
11. Pressing a digit twice, with no other key or arrival between, leaves the shelf, the swaps left and the
    undo as pressing it once does.
12. A skip never carries me past a mistake or a change of headline, and each arrival in it goes where it
    would have gone had I waited.
13. In a window that's large enough, q alone never ends a game that's under way, however often I press
    it, and answering with Enter loses nothing.
14. Once a game is decided, its tallies, shelf, dials and result never change. Unless I pause it, it
    reaches its closing card with no key but Enter, and I can always see that card again until I quit or
    start another.

## Other rules
### The gate and the seasons
- The gap between an arrival and an example is the difference in each trait (0 to 99) times its dial
  (0 to 5), added up. Of two examples with the same gap, the higher on the shelf votes first. So with
  every dial at 0, the top three vote.
- A season drifts over its first 32 arrivals to one of its two fashions, which the seed picks. Its 17th
  arrival is the first with one of its varieties' names. A game opens with the opening varieties' headline.
- A puppy that has gone home doesn't ride again.
- The report gives one star from 70%, two from 80% and three from 90%.

### Picks, swaps and skips
- m goes back to an earlier mistake only if m itself made the present pick and no mistake has passed
  since. After the earliest comes the latest again.
- Only an arrival that has passed the gate can be shelved, as what it really is, and not in two slots
  at once. The shelf may be all of one kind. A swap goes back to following the newest.
- A refused digit gives the first reason that applies: no swaps are left, nothing has passed the gate,
  it's already on the shelf, or the slot was just swapped. With none left, it says when there will be
  more, or else that the game is sure to end with this season.
- A skip that only a card has stopped says "Skipped 3 arrivals to the end of the season.", or "of the
  year" at a report. The notice outlasts the card.

### Cards and the end
- The belt waits behind every card, and while the window is too small. Putting a card away lifts a pause
  only if that card decided the game. With --endless, seasons have no cards, but years have their reports.
- Judging a season clears any notice, which could be out of date. So does putting the closing card away,
  so that the last line tells of Enter.
- Once a game is decided, 1 to 8, u, f and the dials give no notice. If no puppy is walking, the closing
  card comes as soon as the deciding one is put away.
- a and n work on the help too. n never picks the seed just played. Both reset all but the pace.
- The question on quitting hides any card until it's answered. If the window becomes too small, the
  question is back when there's room.
- Alt and a key does what Esc and then that key would, since a terminal sends the two alike.

### What's drawn
- Except with --endless, the title bar drops the game's name below 97 columns. Once a game is decided, it
  stays on the last season, and has the result in place of the swaps.
- A rider is drawn round from a roundness of 50, and wags from a wiggle of 50. It gains a spot or more
  at 30, 50 and 70. It has frost above it below a warmth of 33, and steam from 66.
- An example's age is how many arrivals have passed the gate since it did. From 10,000 it reads 10k+.
- The slots show their gains even with no swaps left, or once the game is decided.
- A trait whose dial is at 0 is dimmed. A verdict is shown with the gaps and the dimmed traits that it
  had then, and a note if it would be different now. A voter that has left its slot has a dash for a number.
- Each cell of the map stands for the levels at its middle. It borrows the other two traits from the
  nearest recent arrival on the map, the newest in a tie, or from the shelf until there are any.
- A cell is wrong if it goes to the wrong bin for that arrival, and is within 14 levels of it, adding
  both axes. Or else it's torn if the gaps to each kind's second nearest example are within 15%.
- A recent arrival's letter on the map is a capital if the gate would get it wrong now, and is lit if it's
  picked. Where marks share a cell, the picked arrival shows first, then a mistake, then a slot's digit.
- Green is for a ✓, a gain above 0 and a note that a verdict is now mended. Red is for a ✗, a gain below 0
  and a note that it's now wrong. On the map, a slot's digit is yellow for a muffin and cyan for a puppy.
