# Grandmother Is Done Underneath

This is a silent-film game about the *ondol*, the Korean heated floor, for rivals who share one screen.
Each plays a grandchild, who has a minute to build a floor and lay a fire, and then has to watch what it
does to Grandmother. One fire must cook her rice and warm her until dawn. Whoever gives her the most
sleep wins.

## How to play

Run `stet run`, and open the address that it prints. The game is written in Stet, whose pages are
experimental, and it has only been tried in Chromium.

Pick a material and drag on the picture to lay it, or pick Dig to take it back. Leave the smoke a way
to the chimney. The *advice* above the house says what to do next. After the night, the morning gives a
*lesson*, which names one fault and adds a *hint* for mending it. Then hand over to the next
grandchild, or hear the verdict.

Keys 1 to 5 pick a material. While the picture has the focus, the arrow keys move your hand, and
holding Space builds. Tab reaches the damper, and the arrow keys set it. The note in the corner calls
a pianist.

### An example turn

1. Leave First Frost chosen, and press "Start the picture". Type Mina, and press "Roll up your sleeves".
2. Drag Clay along the dashed line, from one end to the other. You have 64 left.
3. Pick Stone, and sweep it over the space above that shelf until it's full. You have 6 left.
4. Pick Logs, and press on the knob of the rice pot's lid. Hold still there for four seconds, while
   they all pour in. Then do the same with Needles.
5. Press "Light the fire", and either watch or press "Skip to dawn".

The morning shows 7 h 38 min of sleep from Mina, and burnt rice. Grandmother says, “Not bad. I shall
tell the neighbors I built it.” The lesson is "The rice burned. Spread the logs out from under the pot."
The toasted paper runs from The Toasted Hills, at 79°, to The Pleasant Plains, at 40°, and the account
says that 26% of the heat warmed the room.

## Rules that must always hold

These are proved, except where they say otherwise. Their claims are in the files that each heading
names, under [site/src](site/src). "Fuel to lose" means that more than a tenth of the fuel is unburnt,
measured by the heat of the logs and needles together.

### The fire and the floor (house, fire, flue, heat, gravity, shelf, thick_stone, uneven_stone)

- **Heat comes only from fuel that burns.** The house starts cold, and all the fuel's heat is unburnt,
  in the house, or counted as having left it. Soaking makes no square hotter than the hottest was.
- **Smoke needs an open path, so a blocked flue chokes the fire.** Until the damper drops, fuel burns
  exactly when it's alight, and both it and the hearth's mouth have a path to the chimney's top. It
  burns at a tenth of its usual pace or more. The draft changes the heat only of squares with such a
  path.
- **Fire spreads only by touch.** The match lights just the needles in the hearth, and a flame kindles
  just the fuel that it touches.
- **Thick stone warms later, and stays warm longer.** That means that it cools more slowly, since a
  small fire may never warm it. In houses that a player can build, this is only tested, with up to five
  layers. Two simpler cases are proved, in which heat soaks as it does in the game.
  - In a cold house of any shape, putting a steady heat deeper in the stone warms no square sooner.
  - Of two even slabs with no walls, the thicker's floor is never the warmer over a steady heat from
    cold. It's never the cooler when both start equally warm, and lose heat only to the room.
- **Falling makes nothing and loses nothing.** Whatever falls takes its heat, its fuel and its flame
  with it. The house itself neither burns nor falls.
- **Joining a shelf to the wall never blocks an open flue.** This is checked at every join.

### The damper (night, house, contest)

- **Every turn starts at Never,** which means that it doesn't drop. Setting it changes neither the
  house nor the time that's left. The fire is lit with the last setting, and nobody can change it then.
- **Until it drops, the night is the same at any setting.** From then until dawn, nothing burns, no
  draft blows and no heat goes up the chimney, though heat still soaks and things still fall.
- **The room fills with smoke exactly when it drops too soon.** That's when there's fuel to lose, and
  something would have burned in that minute. She then coughs for 60 minutes, except while she's hopping.

### Grandmother (night, grandmother, remarks)

- **Her sleep is counted fairly.** It starts at nothing at 8 pm, and until 6 am gains a minute exactly
  when the five squares under her average from 28° to 46°, even while she rolls, and no hunger, smoke or
  burnt rice keeps her up. She hops on her wooden pillow exactly when they average 58° or more.
- **She rolls toward sleep, and away from scorching.** She never rolls from a bearable place onto a
  scorching one. Short of that, she never lies still where it's too cold or hot for sleep if she can get
  to a place where it isn't, or stays on a scorching place if she can get off it.
- **She rolls at most one square a minute,** and never turns back on a floor that isn't changing. The
  cat is never more than four squares away.
- **She speaks of smoke only if there was some,** and of a choked flue only if there's fuel to lose.

### The contest (contest, worksite, rebuilding)

- **Everyone gets an empty house, a whole minute, the same supplies and the same weather.** Nobody can
  build with more, win time back, alter the house itself, or lose time or materials as things fall. A
  tool works while there's time, room and something on its pile, and not once the fire is lit.
- **Each builder is judged on the whole of the night that they lit,** and a finished turn never changes.
  Nobody builds without being called, or has a night without a turn at building.
- **The winners are exactly those with the most sleep,** so those who tie share the win. Each builder
  is placed just behind all who gave more.
- **No two turns in a contest have the same name.** A repeated one gains a space and the lowest number
  from 2 that makes it new, and any other is kept. Capitals count as different, as do names that only
  look alike.
- **"Last night's house" lays the same house for every builder, on whichever night.** It's the one that
  won the contest just before, as it stood when lit, and a tie goes to the earliest turn. There's none
  in the first contest, or if nobody gave her any sleep.
- **That button lays only what the winner had in that very square,** and leaves out only what tonight's
  piles are too small for. It changes neither the time that's left nor the damper, and does nothing
  while anything is laid, or once the fire is lit.
- **A small pile runs out in a fixed order.** Stone is laid a column at a time from the kitchen's end,
  each from the ground up, so at most one column is cut short. Anything else goes a row at a time from
  the ground up, each from the kitchen's end.

### The morning (hints, account, review, scene, room, paper, travels)

- **The flue is blamed exactly when it's blocked at dawn,** and either nothing burned or there's fuel to
  lose. Only then is the hint to clear it, or to prop up stones. The damper is blamed exactly when there
  was smoke and the flue isn't blocked at dawn.
- **A hint never needs logs, stone or clay that the builder used up,** or a gap right under the floor
  that they didn't leave. The proof goes by a list of each hint's needs. That the list matches its words
  is only tested.
- **A cold dawn's hint to narrow the flue gives way to dropping the damper** exactly when an earlier
  setting would have found no fuel to lose. Never counts as the latest setting.
- **The account's five shares of the fuel add up to 100.** They are what warmed the room, went to the
  rice, went up the chimney, is still in the house, and is unburnt. Each is rounded down, and the spare
  points go to the largest remainders, with ties in that order. Its time is the first when there was no
  fuel to lose, if that happened. With no fuel laid, there are no shares and no time.
- **The picture is given the right lettering.** Each figure on the floor has its own square's degrees,
  which in the morning are those at dawn. The paper names the place that got hottest, and the coolest
  unless its name is the same, each with the most degrees that it reached. Her travels' hours run from
  8 pm to 6 am, and their key has both "asleep" and "awake".

## Other rules

Count these as only tested.

### Building

- The minute starts at the first touch, which may be on the damper or on "Last night's house". It waits
  in a hidden tab, and runs slow below four frames a second. The fire can be lit early.
- Clay holds if any part of its lump touches the house, or rests on something that the house holds up.
  Everything else falls, during the night too.
- A shelf that stops one square short of a wall is joined to it. Clay counts as a shelf once it runs
  across three columns, so an upright baffle is left alone.
- The damper can be set to any quarter hour from 8:15 pm to 5:45 am, or back to Never. The night, the
  morning and the verdict all give its time.
- "Last night's house" says whose it was, and is greyed out while anything is laid. It sends the focus
  to the picture, and what it lays comes off the piles, falls and can be dug out. If a pile is too
  small, it says "part of Mina’s". Part of a good house may be a poor one, and its edge may tumble.

### The night

- The night has no luck in it.
- The draft carries heat toward the chimney, and a narrow flue slows the fire. Smoke passes between
  logs, but not through stone or clay, or between their corners.
- She likes 37° best. Unless it's to get to sleep or to stop hopping, she rolls only for a place that's
  at least 2° nearer to that.
- Raw or burnt rice only costs sleep, and doesn't rule out a win. From ten o'clock, raw rice wakes her
  for half of each hour. Burnt rice keeps her up for 45 minutes.
- Her hour of smoke runs alongside any other trouble, and doesn't stop her rolling. Her card about it
  comes ten minutes after the drop, however lately she spoke. The damper never counts as a blocked flue,
  in her remarks or in the lesson.

### The morning and the verdict

- The morning's two buttons are greyed out for its first second, however it came. A press of any kind
  that begins then is dropped, even if it's held.
- The lesson is true of the house, but its hint may not be the best one. Where the builder had nothing
  to add, the hint is to move something or take it out.
- The account's first two shares are what the floor and the pot gave off. It says so if no fuel was laid.
- The toasted paper has no hours. It shows the hottest that each square got, and lines up with the
  stonework under it. Each place's name goes by its degrees, and is on a slip that's joined to its mark.
  Her travels have the hours, and a slate to themselves above it. The verdict's small papers are laid
  out in the same way.
- If nobody gave her any sleep, she prefers the cat.
- Every kind of white space is dropped from a name's ends, and any inside it is kept. A name that's
  left empty gets a stock one, which is numbered like any other. The number may take a name past 16
  characters, and shows wherever the name does, even in the empty field. A new night starts afresh.
- Nothing is saved, so a reload begins a new contest, with no house from last night. The browser asks
  first, once a turn has begun. After "A new night", the old verdict can be had back until the picture
  is started.

### The screen

- The page fits screens of 1366 by 768, 844 by 390, 667 by 375 and 360 by 640.
  - A builder sees the cutaway and all the controls without scrolling, and the account covers nothing.
  - The piano can always be pressed, and keeps clear of all words, the advice, the title and the
    morning's hours, at 390 by 844 too. On a small screen, it spends the morning in the controls' bottom
    right corner.
  - At any width from 360, the verdict shows each turn's place, whole name, sleep, rice, damper and whole
    paper without scrolling sideways. The paper is beside the words, and at least 100 pixels wide.
- Within two seconds of the browser's giving its graphics back after a reset, every picture is whole
  and at its right size. A reset changes no turn, house, pile, damper or score, and the clocks run on.
- The film's flicker, dust and iris are left out for anyone whose device asks for less motion.

## What the proofs and tests leave out

The proofs stop short of the screen and the controls. That the page passes on each stroke and press,
keeps real time, hands each contest on, and shows the right words and figures in the right places is
only tested. So are the house's plan, the sizes of the piles, where things fall, how soon fuel catches,
when the rice cooks or burns, how fast heat soaks, and her other remarks. Nor do the proofs rule out a
crash, since a few things, such as that no heat is negative, are checked as the page runs.

The page's tests play whole turns in Chromium, including the example above, and read back its words,
its layout and pixels of the picture. They can measure the canvas's lettering, but can't read it. Its
other fixed captions, and the word "damper" on the verdict's narrow cards, were only checked by eye.
The piano is run by a test, but nobody has listened to it.

## Known limits

- A pointer can't reach the chimney's top row, so it takes the arrow keys to lay or dig there.
- A small phone that's already on its side is told to turn on its side.
- High-contrast colors empty the account's bars, though its figures can still be read.
- Moving the mouse while Space is held draws a line to the pointer. A second Space on "Last night's
  house" builds, since the focus has gone to the picture.
- Typing a time into the damper can set another, because 1 to 5 are the materials' keys.
- A reload before a contest's first turn loses last night's house without asking.
- A material's tooltip can cover "Last night's house" on a small screen.
- She may leave a place where she's asleep for a better one, and wake on the way.

## The code

| In site/src | What it has |
|-|-|
| rules/ | The simulation and the contest, with no vars or views |
| words/ | Her remarks and opinions, the advice and the lessons |
| picture/ | The drawing, on a 2D canvas, which is measured from frame.stet |
| state/ | The contest in play, the builder's hand and the night's pace |
| views/ | The canvas, the title cards and the controls |

A file's tests are beside it. They share the houses and nights in rules/samples, and the steps in
helpers.tests and picture/mornings.tests. Run `stet prove --thorough` and `stet test --thorough
--scripts` to check everything. The scripts in [test/](test) crash Chromium's GPU process to reset the
graphics, and need node, and `chromium` on the PATH or in CHROME_PATH.

The page uses Stet's look, icons, tooltips, shortcuts and data_table. It leaves out dialog and toasts,
because a title card is part of the film: it fills just the screen, and the controls under it go on
working. It leaves out undo, because things have fallen since they were placed, so they're dug out.
The damper is the browser's own select, which a phone turns into its own picker.
