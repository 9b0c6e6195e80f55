# Notes

## Rules that must always hold
1. The gate copies the majority of the three examples on its shelf that are most like the arrival.
   It never peeks at what the arrival really is.
2. I can always see the examples that swayed the gate, even after I've taken them off the shelf. That's
   for the last 20 arrivals, and for a picked one for as long as it's picked.
3. Every arrival is counted once, in the tally for what it was and where it went.
4. Every puppy that's sent to the basket comes home, just as it was.
5. Only I change the shelf and the dials, and a trait that I turn down to 0 counts for nothing.
6. Muffins and puppies change slowly enough that I can keep up, and far enough that I have to.
7. The map shows what the gate would really do, as it's set now.
8. The headline is always about the varieties that the next arrival at the gate is one of.
9. A headline never sends me to the wrong dial. It names the trait to trust, and the one to turn down
   if there is one.
10. My warnings, and whether I win or lose, follow from the seasons' scores alone, and at each season's
    end those add up to the two ✓ tallies.
11. No keys get me more than 12 swaps in a season, not counting those I undid, except with --endless.
12. Once a game is decided, its tallies, shelf, dials and result never change.
13. A skip never carries me past a mistake or a change of headline.
14. Each skipped arrival goes where it would have gone had I waited.
15. In a window that's large enough, q alone never ends a game that's under way, however often I press
    it, and answering with Enter loses nothing.
16. Pressing a digit twice, with no other key or arrival between, leaves the shelf, the swaps left and the
    undo as pressing it once does.
17. Unless I pause it, a decided game reaches its closing card with no key but Enter, and I can always see
    that card again until I quit or start another.

## Other rules
- A season is judged as its 50th arrival passes. Fewer right than its pass mark (35, 40 or 45, by the
  year) earns a warning, and 48 or more clears one. Holding three loses, even in the last season, and
  otherwise finishing year 3 wins. With --endless nobody wins or loses, and swaps are free.
- Each season starts with 12 swaps. A refused swap is free, and undo gives one back only in the season
  that paid for it. With none left, 1 to 8 say when there will be more, whatever else is wrong with the
  swap. If the game is sure to end with this season, they say that instead.
- "Slot 2 was just swapped" is the last of the refusals, so "already on the shelf" comes before it.
- A pick that isn't on the shelf turns the slots' ✗ counts into what each swap would add to "As set
  now": green above 0 and red below. That's so even with no swaps left, or once the game is decided.
- Warnings and swaps are in the title bar, which drops the game's name below 97 columns. The mistakes
  to spare are above the tallies. Judging a season clears any notice, which could be out of date.
- Once a game is decided, the title bar stays on its last season, and has the result in place of the
  swaps. 1 to 8, u, f and the dials then do nothing, and give no notice.
- Putting away the deciding card always lifts the pause. Space, the pace and the help still govern the
  last puppies' walk home. If none is walking, the closing card comes at once.
- Putting the closing card away clears any notice, so that the last line tells of Enter.
- a and n work on the closing card and ever after, on the help too. n never picks the seed just played.
  Both reset all but the pace, so the map's traits too.
- A skip that only a card has stopped says "Skipped 3 arrivals to the end of the season.", or "of the
  year" at a report. If its last arrival was a mistake, it says and picks that as usual. The notice
  outlasts the card, and f does nothing on any card. With --endless, only a year's end has one.
- Puppies walk home during a skip, as far as they would have in that time.
- A misdirected puppy goes home to the kennel, and doesn't ride again.
- The gap between an arrival and an example is the difference in each trait (0 to 99) times its dial
  (0 to 5), added up. Of two examples with the same gap, the higher on the shelf votes first. So with
  every dial at 0, the top three vote.
- Only an arrival that has passed the gate can be shelved, as what it really is, and not in two slots
  at once. The shelf may be all of one kind.
- m picks the latest mistake that isn't on the shelf, even if that's already picked. It goes back to an
  earlier one only if m itself made the present pick and no mistake has passed since. After the earliest
  comes the latest again.
- A picked arrival stays picked while the belt runs on. Shelving it goes back to the newest.
- A trait whose dial is at 0 is dimmed. A verdict is shown as it was given, with the gaps and the
  dimmed traits that it had then. A voter that has left its slot has a dash for a number.
- An example's age is how many arrivals have passed the gate since it did. From 10,000 it reads 10k+.
- A season is 50 arrivals. It drifts over the first 32 to one of its two fashions, which the seed picks.
  Nothing that the player does changes what arrives.
- A season's 17th arrival is the first with one of its varieties' names, so its headline appears once
  16 have passed the gate. Until then the previous one stays, across the end of a year too, and a game
  opens with the opening varieties'. The title bar and the report go by the season itself.
- A rider is drawn round from a roundness of 50, and wags from a wiggle of 50. It gains a spot or more
  at 30, 50 and 70. It has frost above it below a warmth of 33, and steam from 66.
- The map plots two traits, and each cell stands for the levels at its middle. It borrows the other two
  from the nearest recent arrival on it, the newest in a tie, or from the shelf until there are any.
- A cell is wrong if it goes to the wrong bin for that arrival, and is within 14 levels of it, adding
  both axes. Or else it's torn if the gaps to each kind's second nearest example are within 15%.
- A recent arrival's mark on the map is a capital if the gate would get it wrong now. Where marks share
  a cell, the picked arrival shows first, then a mistake, then a slot's digit.
- A ✓ is green and a ✗ is red, wherever they're drawn.
- On the map, the picked arrival's letter is lit, and a slot's digit is yellow for a muffin and cyan for
  a puppy. Where a verdict would be different now, the note is green if that mends it and red if not.
- The report gives one star from 70%, two from 80% and three from 90%.
- The belt waits behind every card, and while the window is too small. If it was
  paused, it stays paused when the help is put away.
- The question on quitting hides any card until it's answered. If the window becomes too small, q quits
  at once even then, and otherwise the question is back when there's room.
- Alt and a key does what Esc and then that key would, since a terminal sends the two alike.
