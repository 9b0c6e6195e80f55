# Muffin or Puppy

This is a terminal game about a machine that learns from examples, and what happens when they go stale.

A bakery and a kennel share one belt. Muffins belong in the basket, and puppies belong in the box. A gate
sorts them by four traits: roundness, warmth, spots and wiggle. It finds the three examples on its shelf
that are most like each arrival, and copies their majority. But recipes and breeds drift with the seasons,
so you keep the gate honest by swapping its examples, and by turning the dials that say how much each
trait counts. If you keep its license for three years, you win.

## A first game
You need a terminal of at least 80 columns by 24 rows. Build the game and start it:

    stet build
    tmp/main --seed 1

1. The game opens on its help. Press Enter to put that away, and the belt starts to run.
2. Press f straight away. The belt skips to the 16th arrival and pauses, because there's a new headline.
3. Press f again. The last line says "Skipped 6 arrivals to a mistake." The gate has sent a lemon muffin
   to the puppies' box.
4. Press f a third time, and it does the same to another. Your screen is now the one that's pictured
   below, once the notice in its last line has gone. Two Labradors outvoted a blueberry muffin, because
   the shelf has nothing like a Lemon.
5. Slot 2 shows `+2`, which is the best gain, so press 2. The last line says "Slot 2: Lemon takes the
   place of Vanilla. Press u to undo." Under the map, "As set now" rises to 20 of 20 right.
6. Press q. The game asks "Quit this game? It isn't saved." Press y, and it prints this line:

       The gate got 23 of 25 right. For the same belt again, add --seed 1

A seed gives the same seasons and arrivals every time, and without `--seed` the game picks one. With
`--endless` you play year after year, with free swaps and nothing to win or lose.

## The screen
To reach this screen, run `tmp/main --seed 1`, press Enter and then f three times, and wait 3 seconds.

     spring of year 1 ▪▪▪▪▪·····  PAUSED     0 warnings  12 swaps left  honesty 90%
     Sun and showers scramble warmth. Pugs pass for buns, but for the spots.
    ⌂ kennel                                                   13 mistakes to spare
    *     * *             * *     * *          ╔═════╗            muffins   puppies
    ^U   U^.^U   / . \   U^.^U   (. :)   U^.^U ║     ║ \basket/      11 ✓       0 ✗
    :\  ~/:•:\  ~\|||/  ~/:•:\   \|||/  ~/:•:\ ║ ✗ ↘ ║  / . \
    o═══o═══o═══o═══o═══o═══o═══o═══o═══o═══o══╩═════╩ |_box__|       2 ✗      12 ✓
     Shelf ──────── round warm  spots wiggle age gain  Map ── ↑ wiggle (y) ─────────
       counts for   ●●··· ●●··· ●●··· ●●···           ~~~~~~~~~~~~~~~~~~~~~~~~~~~~~~
     1 m Vanilla    ▆ 79  ▃ 42  ▂ 22  ▁  9    25 +1   ~~~~~~~~~~~~~~~7~~~~~~~~~~~~~~
     2 m Vanilla    ▆ 83  ▄ 49  ▂ 27  ▂ 20    25 +2   ~~~~~~~~~~~~~8~~~~~~~~~~~~~~~~
     3 m Blueberry  ▄ 46  ▃ 32  ▆ 74  ▂ 22    25 -1   ~~~~~~p~p~p~6~5~~~~~~~~~~~~~~~
     4 m Blueberry  ▄ 53  ▃ 40  ▆ 80  ▁ 10    25 +1   ~~~~~~~~~pp~~~~~~~~~~~~~~~~~??
     5 p Labrador   ▄ 48  ▅ 61  ▂ 15  ▅ 68    25  0   ????????××××M××~~~~~p~?××?????
     6 p Labrador   ▃ 41  ▅ 58  ▂ 16  ▅ 70    25  0   ??????????M????·~~p×××········
     7 p Chihuahua  ▄ 52  ▄ 49  ▆ 76  ▇ 86    25  0   ???????×××mmm·m·······m·······
     8 p Chihuahua  ▄ 46  ▄ 56  ▅ 71  ▆ 76    25  0   ············m3·m·······m2·····
     Recent  m m p m p p m m m m p p m p p p M p m[M] ···············4······m·······
     ▸ m Lemon      ▃ 40  ▃ 35  ▃ 42  ▄ 46   ✗ box    ·······················1······
       swayed 2 to 1 by                      gap                     roundness (x) →
     3 m Blueberry  ▄ 46  ▃ 32  ▆ 74  ▂ 22   130       ·· basket     ?? torn
     6 p Labrador   ▃ 41  ▅ 58  ▂ 16  ▅ 70   148       ~~ box        ×× wrong
     5 p Labrador   ▄ 48  ▅ 61  ▂ 15  ▅ 68   166       As set now: 18 of 20 right
     ←→/m pick  1-8 shelve  rwsg/RWSG dials  f skip  Space pause  ? help  q quit

- **The title bar** gives the season, the belt's pace, your warnings and your swaps. Honesty is the share
  of the last 20 arrivals that went to the right place.
- **The headline,** under it, hints at the trait to trust, and at the one to turn down if there is one.
- **The belt** carries arrivals from the left to the gate. A puppy that's sent to the basket trots home
  to the kennel, unharmed.
- **The four tallies,** to the right of the gate, count what each arrival was and where it went. Above
  them is how many more mistakes this season can have and still pass.
- **The shelf** has the four dials and the eight examples, with each one's traits and age. `m` is a muffin
  and `p` is a puppy. `✗4` marks an example that voted for 4 recent mistakes. While you've picked an
  arrival that isn't on the shelf, each slot shows its gain instead, such as `+2` or `-1`. That's how
  "As set now" would change if the arrival went there.
- **Recent** lists the last 20 arrivals, and a capital is a mistake. Under it is the one that you've
  picked, or else the newest, with the three examples that swayed the gate. A smaller gap is more alike.
- **The map** plots two traits, and shows what the gate would do as it's set now. `?` is a close call, and
  `×` is where it would get something like a recent arrival wrong. The digits are the shelf's slots, and
  the letters are the recent arrivals. "As set now" is how many of those it would get right.
- **The last line** lists the keys, or has a notice about what has just happened.

## How to play
| Key | What it does |
|-|-|
| ← → | Picks a recent arrival, and shows the examples that swayed the gate |
| m | Picks the latest mistake that isn't on the shelf. Press it again for earlier ones |
| Esc | Goes back to following the newest arrival |
| 1 to 8 | Swaps the picked arrival, or else the newest, into that slot of the shelf |
| u | Undoes the last swap |
| r w s g | Makes roundness, warmth, spots or wiggle count more. A capital makes it count less |
| x y | Changes the traits on the map |
| f | Skips to the next mistake or new headline, and pauses there. A mistake is picked |
| Space + - | Pauses the belt, speeds it up or slows it down |
| ? | Shows the help |
| Enter | Puts a card away, such as the help. Once the closing card has come, it also brings that back |
| a n | From the closing card on, plays the same seed again, or a new one |
| q | Quits |

**The license.** A season is 50 arrivals, and a card tells you how it went. Its pass mark is 35 right in
year 1, 40 in year 2 and 45 in year 3. Fewer earns a warning, and 48 or more clears one. Holding three
warnings loses the game, even in its last season. An inspector reports at the end of each year.

**Swaps.** It takes two examples to win a vote, and each season has two recipes and two breeds. Each season
starts with 12 swaps, and unused ones lapse. Dials are free, and so is a swap that's refused. Undo goes
back one swap, even into an earlier season, and can't be redone. It gives the swap back only in the season
that paid for it.

A doubled digit does no harm. With nothing picked, the slot that the last swap filled is refused until
that swap is undone or another arrival passes. Pick an arrival if you do want to swap it again.

**Headlines.** The headline is about the varieties that are coming to the gate now, so it changes once 16
of a season's arrivals have passed. The drift is only half done then, so its advice can take several
arrivals to pay.

**Picks.** A picked arrival stays picked while the belt runs, and you can see its voters for as long as
it is. Otherwise you can only look at the last 20 arrivals, so pause the belt if you want longer.

**Skips.** A skip is free, and each arrival goes where it would have gone had you waited. A season's card
or a year's report stops it too. A notice says how many passed the gate, and why it stopped. A skip can
pass more than 20 arrivals, and then you can only look at the last 20.

**The end.** Once the game is decided and you've put its card away, the last puppies walk home, even if the
belt was paused. Then comes the closing card, with each season's score.

**Quitting.** Nothing is saved. So from the first arrival until the game is decided, q asks first: y quits,
and Enter keeps playing. Meanwhile the belt waits, and other keys do nothing. In a window that's too small,
q quits at once. Ctrl-C always does.

## What's proved
The compiler proves everything in this section, for every seed and whatever has been played. The proofs
are about what each action, such as a swap or a skip, does to the game. They don't rule out a panic, except
in undo, and they don't cover starting, Ctrl-C or signals.

**The gate**
- Its verdict is the majority of the three nearest examples on its shelf, and comes with those three. It
  depends on nothing but the arrival's traits, the shelf and the dials.
- A trait whose dial is at 0 never changes where an arrival goes.
- No example is on the shelf twice, and nothing goes to the basket unless the shelf has two muffins or more.
- Running the belt never changes the shelf or the dials. Within a game, the shelf changes only when 1 to 8
  or u is pressed, and the dials only when one of their letters is.

**The belt**
- A seed's arrivals pass in order, none is missed, and nothing that you do changes what arrives.
- Each adds one to the tally for what it was and where it went. Nothing else changes a tally.
- Every puppy that's sent to the basket sets off for home, and each step of the belt brings it nearer,
  with nothing about it changed.

**The seasons**
- The drift moves no trait by more than 4 levels from one arrival to the next. That leaves out each
  arrival's own luck: its kind and variety, its scatter, and a season's scrambled trait.
- The next arrival at the gate is always one of the four varieties that the headline belongs to.

**Picks and the map**
- A verdict is kept as it was given, with its voters, until 20 newer ones push it out. A picked arrival
  keeps its verdict too, and stays picked while the belt runs.
- m picks the latest recent mistake that isn't on the shelf, unless m made the present pick and no mistake
  has passed since.
- Each point of the map says what the gate would do with the nearest of the map's arrivals, if that were
  moved there. A mark goes in the cell that its traits fall in, the right way up.

**Swaps**
- A swap puts the chosen arrival in its slot, and changes no other. Until the game is decided, undo puts
  back what the last swap took away, however long ago that was, and goes no further back.
- A new season brings the swaps left back to 12. Each swap costs one, a refused one costs nothing, and
  there's no swap with none left. Only undo gives one back, once, and in the season that paid for it.
- The same swap twice in a row leaves the shelf, the swaps left and the undo as once does. With nothing
  picked, the slot that the last swap filled is refused until that's undone or an arrival has passed.

**Skips**
- A skip never goes past a mistake or a new headline, and stops only at one of those or at a card. Each
  arrival gets the verdict and the tally that waiting would have given it.
- A skip does nothing while a card is up, or once the game is decided. Otherwise it passes at least one
  arrival, costs no swap, and leaves the belt paused at the same pace. Its last arrival is picked if it
  was a mistake, and otherwise nothing is.

**The license and the end**
- Each season gets its score as its 50th arrival passes, and nothing alters it later. The scores then add
  up to the two ✓ tallies. The warnings, and a win or a loss, follow from them alone, by the rules above.
- Once a game is decided, its tallies, shelf, dials and result never change. There's no rematch until
  it's decided and every puppy is home.
- While a game is under way in a window that's large enough, it quits only on y, and only if it was asking.

## What's only tested
Nothing in this section is proved. Tests check it on chosen games and on generated ones.

**The keys and the screen**
- Each key does the right action, however quickly keys are typed.
- The screen shows the right things. Whole games are played beside a second, plain version of the game,
  and after every move the two have to agree, down to each cell of the map and the scores on each card.
  They're played in windows of several sizes, with and without `--endless`, and one has 100,000 arrivals.
  The plain version shares the real game's arrivals, headlines, stars and remarks, which have their own tests.
- The right traits are dimmed, the pick is lit, and the ticks, gains, notes and slots' digits have the right
  colors. With any palette, no text is in its background's color.

**The belt**
- It runs, and waits when it should. So a puppy on its way home does get its steps.

**The seasons**
- With today's recipes and breeds the drift is at most 3 levels, and each season drifts all the way.
- The headline changes 16 arrivals into a season. Each of the nine names the right trait to trust, and the
  right one to turn down.
- Playing matters. In the first and third years of twenty simulated games, a gate that's left alone gets
  at most 60% right, and one whose mistakes are shelved gets at least 75%. Following the headlines adds at
  least 5 points, and helps early in a season too. A gate that's tended for a year and then left gets at
  most 70%.

**Picks and the map**
- ← and → pick the right arrivals, and so does m when it's pressed again.
- The map uses the right arrivals and marks, and finds the close calls.

**Swaps**
- The arrival that's chosen for a swap is your pick, or else the newest.

**Skips**
- A skip always ends, never runs past a card, gives the right notice, and walks the puppies as far as
  waiting would. A careful player who only skips gets the same 600 verdicts as one who waits.

**The license and the end**
- However a game is decided, Enter alone reaches the closing card, which comes when the last puppy is home.
  Enter brings that card back, and a and n start afresh from then on.
- A game counts as under way from its first arrival until it's decided, and 80 by 24 is large enough. There
  q asks, other keys then do nothing, and Enter loses nothing.
- The line that's printed on quitting is about the latest game.

## What's checked as it runs, and what isn't checked
A level stays from 0 to 99, a dial from 0 to 5 and a slot from 1 to 8, and the map's two traits differ.
A score stays from 0 to 50, and the swaps left from 0 to 12. Where the compiler can't prove one of those,
the program tests it, and abandons that key or step if it fails.

Nothing checks the other colors and styles, or how well they show against a terminal's own background.
