# Muffin or Puppy

A terminal game. A bakery and a kennel share one belt, and a gate sends each arrival to the basket
or the box by copying the majority of the three most similar examples on its shelf. Recipes and
breeds drift with the seasons, so you keep the gate honest by swapping its examples and turning the
dials that say how much each trait counts. Keep its license for three years, and you win.

     spring of year 1 ▪▪▪▪▪·····  PAUSED     0 warnings  12 swaps left  honesty 90%
     Sun and showers scramble warmth. Pugs pass for buns, but for the spots.
    ⌂ kennel                                                   13 mistakes to spare
          ) )     * *     * *             * *  ╔═════╗  (. :)     muffins   puppies
    ^U   /   \   U^.^U   U^.^U   / . \   U^.^U ║ ✓ ↗ ║ \basket/      12 ✓       0 ✗
     )  ~\|||/  ~/:•:\  ~/:•:\  ~\|||/  ~/:•:\ ║     ║
    o═══o═══o═══o═══o═══o═══o═══o═══o═══o═══o══╩═════╩ |_box__|       2 ✗      13 ✓
     Shelf ──────── round warm  spots wiggle age gain  Map ── ↑ wiggle (y) ─────────
       counts for   ●●··· ●●··· ●●··· ●●···           ~~~~~~~~~~~~~~~~~~~~~~~~~~~~~~
     1 m Vanilla    ▆ 79  ▃ 42  ▂ 22  ▁  9    27 +1   ~~~~~~~~~~~~~~~7~~~~~~~~~~~~~~
     2 m Vanilla    ▆ 83  ▄ 49  ▂ 27  ▂ 20    27 +2   ~~~~~~p~~~~~~8~~~~~~~~~~~~~~~~
     3 m Blueberry  ▄ 46  ▃ 32  ▆ 74  ▂ 22    27 -1   ~~~~~~p~p~p~6~5~~~~~~~~~~~~~~~
     4 m Blueberry  ▄ 53  ▃ 40  ▆ 80  ▁ 10    27 +1   ~~~~~~~~~pp~~~~~~~~~~~~~~~~~??
     5 p Labrador   ▄ 48  ▅ 61  ▂ 15  ▅ 68    27  0   ????????××××M××~~~~~p~?××?????
     6 p Labrador   ▃ 41  ▅ 58  ▂ 16  ▅ 70    27  0   ??????????M????·~~p×××········
     7 p Chihuahua  ▄ 52  ▄ 49  ▆ 76  ▇ 86    27 -1   ???????×××mmm·m·······m·······
     8 p Chihuahua  ▄ 46  ▄ 56  ▅ 71  ▆ 76    27 -1   ·············3·m········2m····
     Recent  p m p p m m m m p p m p p p M p m[M]p m  ···············4······m·······
     ▸ m Lemon      ▃ 40  ▃ 35  ▃ 42  ▄ 46   ✗ box    ·······················1······
       swayed 2 to 1 by                      gap                     roundness (x) →
     3 m Blueberry  ▄ 46  ▃ 32  ▆ 74  ▂ 22   130       ·· basket     ?? torn
     6 p Labrador   ▃ 41  ▅ 58  ▂ 16  ▅ 70   148       ~~ box        ×× wrong
     5 p Labrador   ▄ 48  ▅ 61  ▂ 15  ▅ 68   166       As set now: 18 of 20 right
     ←→/m pick  1-8 shelve  rwsg/RWSG dials  f skip  Space pause  ? help  q quit

## Playing
It needs a terminal of at least 80 by 24. Nothing is saved.

    stet build
    tmp/main
    tmp/main --seed 1    # the same seasons and arrivals every time
    tmp/main --endless   # year after year, with free swaps and nothing to win or lose

A season is 50 arrivals. Its pass mark is 35 right in year 1, 40 in year 2 and 45 in year 3. Fewer
earns a warning, and 48 or more clears one. Holding three loses the game. Each season starts with 12
swaps, and unused ones lapse. Dials are free. An inspector calls at the end of each year.

| Key | What it does |
|-|-|
| ← → | Picks a recent arrival, and shows the examples that swayed the gate |
| m | Picks the latest mistake that isn't on the shelf. Press it again for earlier ones |
| Esc | Goes back to following the newest arrival |
| 1 to 8 | Swaps that arrival into a slot of the shelf. u undoes the last swap |
| r w s g | Makes roundness, warmth, spots or wiggle count more. A capital makes it count less |
| x y | Changes the traits on the map |
| f | Skips to the next mistake or new headline, and pauses there. A mistake is picked |
| Space + - | Pauses the belt, speeds it up or slows it down |
| Enter | Puts a card away. Once the closing card has come, it brings that back whenever no card is up |
| a n | From the closing card on, plays the same seed again, or a new one |
| ? | Shows the help |
| q | Quits. From the first arrival until the game is decided, it asks first: y quits, and Enter keeps playing |

`m` is a muffin and `p` a puppy, and a capital is a mistake. Honesty is the share of the last 20
arrivals that went to the right place. On the shelf, `✗4` marks an example that voted for 4 of their
mistakes. The map shows what the gate would do as it's set now: `?` where it's a close call, and `×`
where it would get something like a recent arrival wrong. Its digits are the shelf's slots.

While you've picked an arrival that isn't on the shelf, each slot shows how "As set now" would change
if it went there, such as `+2` or `-1`, in place of the slot's `✗` count.

With nothing picked, a digit is refused if the last swap filled that slot, hasn't been undone, and no
arrival has passed since. That's free, and leaves the undo as it was. Pick an arrival to swap it again.
Undo goes back one swap, even into an earlier season, and can't be redone.

While q asks, the belt waits and other keys do nothing. In a window that's too small, q quits at once.
So does Ctrl-C, always.

A skip is free, and each arrival goes where it would have gone had you waited. A season's card or a
year's report stops it too. A notice says how many passed the gate, and why it stopped. A skip can pass
more than 20 arrivals, and then only the last 20 can be looked at.

You can see the examples that swayed the gate for the last 20 arrivals, and for a picked one for as
long as it's picked. Pause the belt if you want longer to look.

It takes two examples to win a vote, and each season has two recipes and two breeds. The headline
is about the ones that are coming to the gate now, so it changes 16 arrivals into a season. It hints
at the trait to trust, and the one to turn down if there is one. It appears when the drift is half
done, so its advice can take several arrivals to pay.

Once the game is decided and you've put its card away, the last puppies walk home, even if the belt was
paused. Then comes the closing card, with each season's score.

## What's proved
The proofs are about what each action, such as a swap or a skip, does to the game. That each key does
the right action is only tested. So is everything that's drawn, except where a mark goes on the map.
The proofs don't rule out a panic, except in undo, and they don't cover starting, Ctrl-C or signals.

- The gate's verdict is the majority of the three examples on its shelf that are nearest to the
  arrival, and it comes with those three. It's worked out from the arrival's traits, the shelf and
  the dials, and nothing else. No example is on the shelf twice.
- A trait whose dial is at 0 never changes where an arrival goes, and nothing goes to the basket
  unless the shelf has at least two muffins.
- A verdict is kept as it was given, with its voters, until 20 newer ones push it out. Swaps and dials
  don't alter it. A picked arrival keeps its verdict too, and stays picked while the belt runs.
- m picks the latest recent mistake that isn't on the shelf, unless m made the present pick and no mistake
  has passed since. Which it picks then, and what ← and → pick, are only tested.
- An arrival that passes the gate adds one to the tally for what it was and where it went, and to no
  other. The seed's arrivals pass in order, so none is missed or counted twice, and nothing that the
  player does changes what arrives. Swaps, dials and picks change no tally.
- A skip never goes past a mistake or a change of headline. It passes the seed's next arrivals, and each
  gets the verdict and the tally that waiting would have given it.
- A skip does nothing once the game is decided, or while a card, such as the help or a report, is up.
  Otherwise it passes at least one arrival, costs no swap, and leaves the belt paused at the same pace.
  Its last arrival is picked if it was a mistake, and otherwise nothing is.
- A skip stops only at a mistake, a new headline or a card. It's only tested that it always ends, never
  runs past a card, gives the right notice and walks the puppies as far as waiting would.
- Every puppy that's sent to the basket sets off for home. Each step of the belt brings it a step
  nearer or all the way, with nothing about it changed.
- Running the belt never changes the shelf or the dials, even at the end of a year. Within a game, the
  screen changes the shelf only when 1 to 8 or u is pressed, and the dials only when one of their
  letters is.
- A swap puts the chosen arrival in its slot and changes no other. That the chosen one is your pick, or
  else the newest, is only tested. Until the game is decided, undo puts back what the last swap took
  away, however long ago that was. It can't go back to an earlier swap.
- The same swap twice in a row leaves the shelf, the swaps left and the undo as once does. With nothing
  picked, the slot that the last swap filled is refused until that's undone or an arrival has passed.
- While a game is under way in a window that's large enough, the screen quits only on y, and only if it
  was asking. It's only tested which games and windows those are, that q asks, and that Enter loses nothing.
- Each season gets its score as its 50th arrival passes, and the scores then add up to the two ✓
  tallies. Nothing alters a score later. The warnings, and a win or a loss, follow from the scores
  alone, by the rules above.
- A new season brings the swaps left back to 12. Every swap that changes the shelf costs one, a refused
  one costs nothing, and there's no swap with none left. Only undo gives one back, once, and in the
  season that paid for it.
- Once a game is decided, its tallies, shelf, dials and result never change. There's no rematch until
  it's decided and every puppy is home.
- The drift moves no trait by more than 4 levels from one arrival to the next, in any year. That
  leaves out each arrival's own luck: its kind and variety, its scatter, and a season's wild trait.
- Each headline belongs to two recipes and two breeds, and the next arrival at the gate is always one of
  them. What the headline says, and that it changes 16 arrivals into a season, are only tested.
- Each point of the map says what the gate would do with the nearest arrival, if that were moved there.
  A mark is put in the cell that its traits fall in, the right way up. Which arrivals and marks the map
  uses, and what counts as a close call, are only tested.

## What's only tested
- **The keys and the screen.** Generated games, and three long ones in windows of different sizes, are
  played through the keys beside a plain version of the game. After every move the screen has to
  agree with it: the verdict and its voters, the shelf, the dials, the tallies, honesty, the gate's
  arrow, the riders' pictures, the puppies on their way home, every cell of the map, the slots' gains,
  the warnings, the swaps left, the mistakes to spare, and the seasons', yearly and closing cards.
  They're played with and without --endless, and a careful player's three games go the full three
  years. One endless game is left alone for 100,000 arrivals, and compared as its numbers gain digits.
  The plain version shares the real game's arrivals, each season's choice of headline, and the
  report's stars and remarks, which have tests of their own. Keys do the same however quickly they're
  typed.
- **Skipping.** Those games skip too, and check each skip's notice. A careful player who only ever
  skips gets the same 600 verdicts as one who waits.
- **The ending.** However a game is decided, Enter alone reaches the closing card, which comes when the
  last puppy is home. Enter brings the same card back, whatever has been pressed since, and a and n start
  afresh from then on and not before. The line printed on quitting is about the latest game.
- **Quitting.** In generated games, with a card, the help or a pick up, q asks. Keys other than y and
  Enter then do nothing, and Enter brings back the same game and the same screen.
- **The headlines.** The one on the screen goes with the next arrival's variety, whatever is picked.
  Each of the nine names the one trait that tells its lookalikes apart as the one to trust, and its
  scrambled trait, if it has one, as the one to turn down.
- **Styles.** The right traits are dimmed, the pick is lit on the map, and a slot's digit and the note
  on a changed verdict have the right colors. Every ✓ is green and every ✗ is red, on the help too.
  With any palette, no text is in its background's color.
- **That the belt runs,** and waits when it should. So it's only tested that a stray gets its steps.
- **That playing matters.** In the first and the third year of twenty simulated endless games, a gate that's
  left alone gets at most 60% right, one whose mistakes are shelved gets at least 75%, and setting
  the dials by each headline as it appears adds at least 5 points. That helps in a season's first 16
  arrivals too. One that's tended for a year and then left gets at most 70%.
- **The seasons.** With today's recipes and breeds the drift is at most 3 levels, and a season drifts
  all the way to its fashion.

Nothing checks the other colors and styles, or how well they show against a terminal's own background.

## What's checked as it runs
A level stays from 0 to 99, a dial from 0 to 5 and a slot from 1 to 8, and the map's two traits differ.
A score stays from 0 to 50, and the swaps left from 0 to 12.
Where the compiler can't prove one of those, the program tests it, and abandons that key or step if it fails.
