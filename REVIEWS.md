# Reviews

## 2027-01-06, of f4605af
No bug found.

### What I tried
All of it was with the built program, in a terminal.
- 32 games played with f by a script that reads only the screen: 20 careful, 10 with random dials and
  undos, and 2 endless. They took in wins, and losses in each year. At every stop it worked out for
  itself the voters, gaps and verdict, the notice, the warnings, the swaps left and the mistakes to
  spare. All agreed, and no skip passed a mistake, a new headline or a card.
- f sixty times at once into a card, on the help, and with the window too small. An endless game of
  9,008 arrivals. A swap, an undo and n twice each, and a rematch from the help.
- Seed 0, negative seeds, the largest and the smallest, one too large, and no terminal.
- Function keys, a paste, Alt, Esc run into an arrow, a held key, Ctrl-Z and fg, and resizing from
  60 by 10 to 400 by 200.

### For the owner to decide
These look deliberate, but could cost a player something. Each starts with the help put away and the
belt paused.
1. **Should a first m always pick the latest mistake?** The help and README.md say "the latest", but it
   goes back from whatever is picked, and f now leaves a pick. With `--seed 1`, press f three times,
   which picks the 25th. Run the belt until the 29th goes wrong, and press m and 2. That spends a swap
   on the 22nd. Esc before m avoids it.
2. **Should every skipped arrival be open to a look?** SPEC.md says that the gate can always show what
   swayed it, and README.md limits that to the last 20. A skip can be longer, so pausing no longer
   helps. With `--seed 15`, type `fwwwSSf`. It skips 21, and ← stops at the 18th, so the 17th's voters
   can never be seen. Every careful game had such a skip, and the endless ones had a skip of 50. Only
   right verdicts are lost this way.
3. **Should undo go back more than one swap?** With `--seed 1`, type `fffm22`. The doubled 2 shelves the
   22nd, and then the newest over it. u takes back only the second, so the Vanilla is gone for good.
4. **Should a skip that decides the game still pause it?** With `--seed 2`, press only f and Enter until
   the license is lost. A puppy is left standing, and the closing card doesn't come until Space, while
   the bottom line says "The game ends once every puppy is home.  Space pause".

NOTES.md's open question, on skipping past the end of a season, still stands.

## 2027-01-07, of dbf032b
No bug found.

### What I tried
I looked where the last review didn't. All but the second item was with the built program, in a terminal.
- 20 whole games in five window sizes, half careful and half with random keys, which mostly ran the belt
  instead of skipping. On about 3,000 screens a model of my own, given only the seed's arrivals, worked
  out every cell of the map, the gains, the ✗ counts, the ages, the pick and "As set now". It worked
  out the scores on each season's card and report too. All agreed.
- That model on the arrivals of seeds 0 to 999. No two seeds share a run of arrivals. A player who
  follows the headlines and shelves each mistake by its gain wins 631. With only swaps, only dials or
  neither, none was won.
- The belt's speed at each pace and under a flood of keys. It doesn't catch up after a pause, the help, a
  small window or SIGSTOP. A repeated notice gets its full time, and a paused game uses no CPU.
- SIGTERM, SIGHUP, SIGINT, SIGQUIT and Ctrl-C, each of which put the terminal back, and closing the
  terminal. NO_COLOR, an unset, dumb or 16-color TERM, windows from 0 by 0 to 1,000 by 1,000, and bad options.
- Mouse reports, a terminal's replies, bad UTF-8, control keys, and keys that arrive in two parts. Only
  one did harm: Delete, with 200 ms after its first byte, reads as Esc [ 3 ~ and swaps slot 3.
- Every dial at 0, and shelving a pick that's older than the last 20.

I didn't see the colors on a real display, so a light background is still untried.

### For the owner to decide
These look deliberate, but could cost a player something. Each starts with the help put away and the
belt paused.
1. **Should q ask before it ends a game?** It's next to 1, 2 and w, and nothing is saved. With
   `--seed 1`, type `fff2q`. It quits at once, as it would late in year 3.
2. **Should a headline's advice be good as soon as it appears?** NOTES.md says that it never sends me to
   the wrong dial, and f stops there, but the drift is only half done. With `--seed 95`, press f, and run
   the belt for 8 more. Left alone, the gate gets all 8 right. With `ssWW` first, as the headline says, it
   gets 4. Over the 1,000 seeds, obeying it made those 8 worse by 2 to 8 points in 6 of the 18 changes of
   fashion, such as from the heatwave to the leaves. For the rest of the season it helped in all 18.
3. **Should u undo a swap from an earlier season?** It's next to y, and can't be taken back. With
   `--seed 1`, type `fff2`, press f until spring's card, and then Enter and u. The opening Vanilla replaces
   the Lemon, which is now too old to pick, and no swap is given back.
4. **Should there be a way back to the closing card?** Enter brings it and also puts it away. With
   `--seed 1`, press only f and Enter until the report says "go on", and press Enter twice. The table of
   the seasons' scores is never seen, and no key brings it back.

The last review's four questions, and NOTES.md's, still stand.
