# Reviews

## 2027-01-06, of f4605af
No bug found.

### What I tried
All of it was with the built program, in a terminal.
- 32 games played with f by a script that reads only the screen: 20 careful, 10 with random dials and
  undos, and 2 endless. They took in wins, and losses in each year. At every stop it worked out for
  itself the voters, gaps and verdict, the notice, the warnings, the swaps left and the mistakes to
  spare. All agreed, and no skip passed a mistake, a new headline or a card.
- f sixty times at once into a card, on the help, and with the window too small. An endless game of
  9,008 arrivals. A swap, an undo and n twice each, and a rematch from the help.
- Seed 0, negative seeds, the largest and the smallest, one too large, and no terminal.
- Function keys, a paste, Alt, Esc run into an arrow, a held key, Ctrl-Z and fg, and resizing from
  60 by 10 to 400 by 200.

### For the owner to decide
These look deliberate, but could cost a player something. Each starts with the help put away and the
belt paused.
1. **Should a first m always pick the latest mistake?** The help and README.md say "the latest", but it
   goes back from whatever is picked, and f now leaves a pick. With `--seed 1`, press f three times,
   which picks the 25th. Run the belt until the 29th goes wrong, and press m and 2. That spends a swap
   on the 22nd. Esc before m avoids it.
2. **Should every skipped arrival be open to a look?** SPEC.md says that the gate can always show what
   swayed it, and README.md limits that to the last 20. A skip can be longer, so pausing no longer
   helps. With `--seed 15`, type `fwwwSSf`. It skips 21, and ← stops at the 18th, so the 17th's voters
   can never be seen. Every careful game had such a skip, and the endless ones had a skip of 50. Only
   right verdicts are lost this way.
3. **Should undo go back more than one swap?** With `--seed 1`, type `fffm22`. The doubled 2 shelves the
   22nd, and then the newest over it. u takes back only the second, so the Vanilla is gone for good.
4. **Should a skip that decides the game still pause it?** With `--seed 2`, press only f and Enter until
   the license is lost. A puppy is left standing, and the closing card doesn't come until Space, while
   the bottom line says "The game ends once every puppy is home.  Space pause".

NOTES.md's open question, on skipping past the end of a season, still stands.
