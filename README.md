# Muffin or Puppy

A terminal game. A bakery and a kennel share one belt, and a gate sends each arrival to the basket
or the box by copying the majority of the three most similar examples on its shelf. Recipes and
breeds drift with the seasons, so you keep the gate honest by swapping its examples and turning the
dials that say how much each trait counts. An inspector calls at the end of each year.

     MUFFIN OR PUPPY  spring of year 1 ▪▪▪▪▪▪▪···  PAUSED               honesty 70%
     Sun and showers scramble warmth. Pugs pass for buns, but for the spots.
    ⌂ kennel                           U^.^U~                     muffins   puppies
    )                                     * *  ╔═════╗  (. :)
     \   U^.^U   / . \   U^.^U   U^.^U   (:•:) ║ ✓ ↗ ║ \basket/      13 ✓       1 ✗
    |/  ~/:•:\   \|||/  ~/:•:\  ~/:•:\   \|||/ ║     ║
    o═══o═══o═══o═══o═══o═══o═══o═══o═══o═══o══╩═════╩ |_box__|       5 ✗      16 ✓
     Shelf ──────── round warm  spots wiggle age ────  Map ── ↑ spots (y) ──────────
       counts for   ●●··· ····· ●●●●· ●●···           ~~~~~~~~~~~~~~~~~~~~··········
     1 m Lemon      ▂ 26  ▅ 61  ▃ 30  ▄ 47     1      ~~~~~~pp??~~~~~~~~~~··········
     2 p Pug        ▆ 82  ▅ 63  ▃ 29  ▃ 34     2      ~~~~~~pp~~p~~3~7~~~~··········
     3 m Blueberry  ▄ 46  ▃ 32  ▆ 74  ▂ 22    35      ~~~~~~~~pp~~~8~~~~······???m??
     4 m Blueberry  ▄ 53  ▃ 40  ▆ 80  ▁ 10    35      ????????××········?·······????
     5 m Lemon      ▃ 29  ▆ 81  ▂ 27  ▅ 58     3      ··········m··············m····
     6 m Lemon      ▃ 29  ▄ 54  ▃ 38  ▄ 55     6      ········6·m·m·m··××·····×·····
     7 p Chihuahua  ▄ 52  ▄ 49  ▆ 76  ▇ 86    35      ·······1·······×××P×××××P×××··
     8 p Chihuahua  ▄ 46  ▄ 56  ▅ 71  ▆ 76    35 ✗4   ········5·······××××P××××××···
     Recent  p p m p p p M p m[M]p m p M p p M P M m  ···················×××········
     ▸ m Lemon      ▃ 40  ▃ 35  ▃ 42  ▄ 46   ✗ box    ······························
       swayed 2 to 1 by   (now: basket)      gap                     roundness (x) →
     3 m Blueberry  ▄ 46  ▃ 32  ▆ 74  ▂ 22   130       ·· basket     ?? torn
     - p Labrador   ▃ 41  ▅ 58  ▂ 16  ▅ 70   148       ~~ box        ×× wrong
     - p Labrador   ▄ 48  ▅ 61  ▂ 15  ▅ 68   166       As set now: 17 of 20 right
     ←→ pick  m mistake  1-8 shelve  rwsg/RWSG dials  Space pause  ? help  q quit

## Playing
It needs a terminal of at least 80 by 24. Nothing is saved.

    stet build
    tmp/main
    tmp/main --seed 1    # the same seasons and arrivals every time

| Key | What it does |
|-|-|
| ← → | Picks a recent arrival, and shows the examples that swayed the gate |
| m | Picks the latest mistake that isn't on the shelf, and then earlier ones |
| Esc | Goes back to following the newest arrival |
| 1 to 8 | Swaps that arrival into a slot of the shelf. u undoes the last swap |
| r w s g | Makes roundness, warmth, spots or wiggle count more. A capital makes it count less |
| x y | Changes the traits on the map |
| Space + - | Pauses the belt, speeds it up or slows it down |
| ? q | Shows the help, or quits |

`m` is a muffin and `p` a puppy, and a capital is a mistake. Honesty is the share of the last 20
arrivals that went to the right place. On the shelf, `✗4` marks an example that voted for 4 of their
mistakes. The map shows what the gate would do as it's set now: `?` where it's a close call, and `×`
where it would get something like a recent arrival wrong. Its digits are the shelf's slots.

You can see the examples that swayed the gate for the last 20 arrivals, and for a picked one for as
long as it's picked. Pause the belt if you want longer to look.

It takes two examples to win a vote, and each season has two recipes and two breeds. The headline
is about the ones that are coming to the gate now, so it changes 16 arrivals into a season. It hints
at the trait to trust, and the one to turn down if there is one.

## What's proved
The proofs are about the game's state. But for where a mark goes on the map, they stop short of what's
drawn. They don't rule out a panic, except in undo, and they don't cover src/main.stet.

- The gate's verdict is the majority of the three examples on its shelf that are nearest to the
  arrival, and it comes with those three. It's worked out from the arrival's traits, the shelf and
  the dials, and nothing else. No example is on the shelf twice.
- A trait whose dial is at 0 never changes where an arrival goes, and nothing goes to the basket
  unless the shelf has at least two muffins.
- A verdict is kept as it was given, with its voters, until 20 newer ones push it out. Swaps and dials
  don't alter it. A pick is one of those verdicts, and is never altered either, and running the belt
  doesn't move it. Which one each key picks is only tested.
- An arrival that passes the gate adds one to the tally for what it was and where it went, and to no
  other. The seed's arrivals pass in order, so none is skipped or counted twice, and nothing that the
  player does changes what arrives. Swaps, dials and picks change no tally.
- Every puppy that's sent to the basket sets off for home. Each step of the belt brings it a step
  nearer or all the way, with nothing about it changed.
- Running the belt never changes the shelf or the dials, even at the end of a year. The screen changes
  the shelf only when 1 to 8 or u is pressed, and the dials only when one of their letters is. That
  each key picks the right slot or dial is only tested.
- A swap puts the chosen arrival in its slot and changes no other. Undo puts back what the last swap
  took away, however long ago that was.
- The drift moves no trait by more than 4 levels from one arrival to the next, in any year. That
  leaves out each arrival's own luck: its kind and variety, its scatter, and a season's wild trait.
- The recipes and breeds that the headline is taken from always include the next arrival at the gate.
  That it's drawn, what its words say, and that the names change after 16 arrivals are only tested.
- Given the arrivals that the map is drawn from, its reading at a point is what the gate would do
  with the nearest of them if that were moved there. A mark is put in the cell that its traits fall
  in, the right way up. Choosing those arrivals and marks, painting the readings and telling a close
  call are only tested.

## What's only tested
- **The keys and the screen.** Generated games, and three long ones in windows of different sizes, are
  played through the keys beside a plain version of the game. After every move the screen has to
  agree with it: the verdict and its voters, the shelf, the dials, the tallies, honesty, the gate's
  arrow, the riders' pictures, the puppies on their way home, every cell of the map and the yearly
  report. One more game is left alone for 100,000 arrivals, and compared as its numbers gain digits.
  The plain version shares the real game's arrivals, each season's choice of headline, and the
  report's stars and remarks, which have tests of their own. Keys do the same however quickly they're
  typed.
- **The headlines.** The one on the screen goes with the next arrival's variety, whatever is picked.
  Each of the nine names the one trait that tells its lookalikes apart as the one to trust, and its
  scrambled trait, if it has one, as the one to turn down.
- **Styles.** The right traits are dimmed, the pick is lit on the map, and a slot's digit and the note
  on a changed verdict have the right colors. Every ✓ is green and every ✗ is red, on the help too.
  With any palette, no text is in its background's color.
- **That the belt runs,** and waits when it should. So it's only tested that a stray gets its steps.
- **That playing matters.** In the first and the third year of twenty simulated games, a gate that's
  left alone gets at most 60% right, one whose mistakes are shelved gets at least 75%, and setting
  the dials by each headline as it appears adds at least 5 points. That helps in a season's first 16
  arrivals too. One that's tended for a year and then left gets at most 70%.
- **The seasons.** With today's recipes and breeds the drift is at most 3 levels, and a season drifts
  all the way to its fashion.

Nothing checks the other colors and styles, or how well they show against a terminal's own background.

## What's checked as it runs
A level stays from 0 to 99, a dial from 0 to 5 and a slot from 1 to 8, and the map's two traits differ.
Where the compiler can't prove one of those, the program tests it, and abandons that key or step if it fails.
