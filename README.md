# Grandmother Is Done Underneath

A silent-film sandbox about the *ondol*, the Korean heated floor. Rival grandchildren take turns at
one screen. Each has a minute to build a floor and lay a fire, and then has to watch what it does to
Grandmother. Whoever gives her the most sleep wins.

Run `stet run`, and open the address that it prints. It's written in Stet, whose pages are
experimental, and it has only been tried in Chromium.

## How to play

1. Choose a night, and give your name.
2. Drag **clay** from wall to wall to make a shelf, and pile **stone** on it, right up to the floor.
   Leave a way for the smoke.
3. Pour **logs** under the rice pot, and sprinkle **pine needles** on them. **Dig** takes things back.
4. Light the fire, and watch. In the morning the toasted paper shows where you went wrong.
5. Hand over to the next grandchild, or hear the verdict.

Keys 1 to 5 pick a material. While the picture has the focus, the arrow keys move your hand, and
holding Space builds. The note in the corner calls a pianist.

## The morning

- **The advice is a hint,** and may not be the best one. It names one thing that went wrong, and
  suggests something that this builder could still have done. It asks for more of a material only if
  some was left on its pile, and for stone up to the floor only if a square right under the floor was
  empty when the fire was lit. Otherwise it suggests moving something, or taking it out.
- **The toasted paper has no hours.** It shows the hottest that each square got, whenever that was,
  and lines up with the stonework under it. Each place name is on a slip that's joined to its mark.
  The cutaway below, with its degrees, is the house at dawn.
- **Her travels have the hours,** on a slate above the paper. Nothing else is drawn there. The
  verdict's small papers are laid out in the same way.

## Other rules

- "Thick stone stays warm longer" compares slabs that began equally warm. A small fire under a great
  deal of stone may never get the floor warm at all.
- The rice counts through her sleep. From ten o'clock, raw rice wakes her for half of each hour.
  Burnt rice keeps her up for 45 minutes.
- The minute starts at the builder's first touch, and waits while the tab is hidden. The fire can be
  lit early.
- Those who tie share the win. If nobody gave her any sleep, she prefers the cat.
- The night runs from 8 pm to 6 am, and has no luck in it. She sleeps where the floor is from 28° to
  46°, even while she rolls. From 58° she gets up and hops on her wooden pillow.
- The match lights only needles that are in the hearth. Fire spreads to fuel that touches it.
- A narrow flue slows the fire, and sealing the hearth's mouth chokes it. Smoke passes between logs,
  but not between the corners of stones.
- Clay holds if any part of its lump touches the house or rests on something. Everything else falls,
  during the night too. A shelf that stops one square short of a wall is joined to it.
- Nothing is saved, so a reload begins a new contest.
- The film's flicker, dust and iris are left out for anyone whose device asks for less motion.

## What's proved

The claims are in [site/src/rules](site/src/rules) and [hints.stet](site/src/words/hints.stet), and
are about calls that return.

- **Heat comes only from fuel that burns.** The house starts cold, and in no minute does it gain
  more heat than its fuel gives up. Every unit that was laid is unburnt, in the house, or counted
  as having left it.
- **A blocked flue chokes the fire.** Nothing burns unless open squares lead from the hearth's mouth
  to the chimney's top. The search for such paths finds all of them and no others. That a fire with
  an open flue does burn is only tested.
- **Thick stone is slower both ways, in a single column.** Over the same steady heat a thicker slab
  is never ahead of a thinner one, and from the same warmth it's never the cooler. The proof is about
  a model of one column that uses the game's formula for passing heat. That the whole house behaves
  like this, and that the thicker slab is strictly later, is only tested.
- **Grandmother comes to no harm.** She only rolls toward a more comfortable place, and never from a
  bearable place onto a scorching one. She doesn't lie still beside a cozy place that's clearly
  better. She's recorded as up and hopping whenever her place is at 58° or more, and as asleep only
  from 28° to 46°. The cat is never more than four squares away. Working out the degrees under her
  is only tested.
- **The contest is fair.** Everyone is given the same supplies and the same weather, can't build with
  more than that or alter the house itself, and is judged on a whole night. A tool does nothing once
  the time is up or the fire is lit. The winners are exactly those with the most sleep. Adding up
  the sleep, and timing the minute, are only tested.
- **Falling makes nothing and loses nothing.**
- **The morning's hint never needs logs, stone or clay that the builder used up, or a gap that they
  didn't leave.** Each hint has a list of what it needs. That the list matches its words, and that the
  advice is true of the house, are only tested.

## What's only tested

The rest is tested: how things pile and stick, where the draft carries heat, how fast fuel catches and
burns, the rice, her remarks, and the page. The page's tests play whole turns in Chromium, and read
back its figures, its standings and pixels of the picture. For four houses, they compare what's drawn
beside the hours with her diary, and follow each mark to its name. What the lettering on the canvas
says was only checked by eye. The piano is run by a test, but nobody has listened to it.

## The code

| In site/src | |
|-|-|
| rules/ | The simulation and the contest, with no vars or views |
| words/ | Her remarks, the builder's advice and the morning's review |
| picture/ | The drawing, on a 2D canvas |
| state/ | The contest in play, the builder's hand and the night's pace |
| views/ | The canvas, the title cards and the controls |

The page uses Stet's look, icons, tooltips, shortcuts and data_table. It leaves out dialog and toasts,
because a title card is part of the film: it fills just the screen, and the controls under it go on
working. It leaves out undo, because things have fallen since they were placed, so they're dug out.
