# Grandmother Is Done Underneath

A silent-film sandbox about the *ondol*, the Korean heated floor. Rival grandchildren take turns at
one screen. Each has a minute to build a floor and lay a fire, and then has to watch what it does to
Grandmother. Whoever gives her the most sleep wins.

Run `stet run`, and open the address that it prints. It's written in Stet, whose pages are
experimental, and it has only been tried in Chromium.

## How to play

1. Choose a night, and give your name.
2. Drag **clay** from wall to wall to make a shelf, and pile **stone** on it, right up to the floor.
   Leave a way for the smoke.
3. Pour **logs** under the rice pot, and sprinkle **pine needles** on them. **Dig** takes things back.
4. If you dare, set the **damper** to shut the chimney as the fire dies.
5. Light the fire, and watch. In the morning the toasted paper shows where you went wrong.
6. Hand over to the next grandchild, or hear the verdict.
7. On a new night, **Last night's house** lays the winner's house for anyone who wants to improve it.

Keys 1 to 5 pick a material. While the picture has the focus, the arrow keys move your hand, and
holding Space builds. Tab reaches the damper, and the arrow keys set it. The note in the corner calls
a pianist.

## Last night's house

- **The button lays the house that won the contest just before this one,** as it stood when its fire
  was lit, and says whose it was. Of tied winners, it takes the earliest turn. Every builder in a
  contest gets the same house, on whichever night. There's no button in the first contest, after a
  reload, or after a contest that went to the cat.
- **It works whenever the builder has nothing laid,** and is otherwise greyed out. It starts the minute
  like any first touch, gives no time back, and leaves the damper alone. What it lays comes off the
  piles, falls and can be dug out. The focus then goes to the picture.
- **It never lays more than tonight's piles hold,** since nobody may build with more than they were
  given. If stone is short, it's laid a column at a time from the kitchen's end, each column from the
  ground up, until the pile runs out. Any other material goes a row at a time from the ground up, each
  row from the kitchen's end. The button then says "part of Mina’s".
- **Part of a house may be a poor one,** however well the whole of it did. Its edge may tumble, too.

## The damper

- **Every turn starts at Never.** Until the fire is lit, the builder may choose any quarter hour from
  8:15 pm to 5:45 am, or Never again. Changing it starts the minute, and it takes no square and no
  supplies. The night, the morning and the verdict all give its time.
- **Until it drops, it changes nothing.** From then until dawn nothing burns, no draft blows, and no
  heat goes up the chimney. Heat still soaks, and things still fall.
- **Too soon, and the room fills with smoke.** That's when something would have burned in that minute,
  and more than a tenth of the fuel is unburnt. She can't sleep for the next 60 minutes, which run
  alongside any other trouble. She rolls and hops as usual, and is otherwise coughing. Her card about
  it comes ten minutes after the drop, however lately she spoke.
- **It never counts as a blocked flue,** in her remarks or in the morning.

## The morning

- **No press leaves a morning in its first second,** however the morning came, by pointer, touch or
  keyboard. Its two buttons are greyed out until then. A press that begins in that second isn't kept
  for later, even if it's held.
- **The advice is a hint,** and may not be the best one. It names one thing that went wrong, and
  suggests something that this builder could still have done. It asks for more of a material only if
  some was left on its pile, and for stone up to the floor only if a square right under the floor was
  empty when the fire was lit. Otherwise it suggests moving something, or taking it out.
- **A flue that's blocked at dawn is the lesson** only if nothing burned, or more than a tenth of the
  fuel is unburnt. Fuel is measured by its heat, logs and needles together. Once a tenth or less is
  left, she makes no remark about a choked flue either, though it still chokes the fire.
- **After smoke, the lesson is that the damper dropped too soon.** Only a blocked flue outranks that.
- **A cold dawn's hint is to drop the damper as the fire dies,** where it would have been to narrow the
  flue, with more clay or by moving some, and an earlier setting would have found a tenth of the fuel
  or less left. Never counts as the latest setting.
- **The account gives five shares of the fuel that was laid:** warmed the room, went to the rice, up
  the chimney, still in the house, and unburnt. The first two are what the floor and the pot gave off.
  Each is rounded down to a whole percentage, and the spare points go to the largest remainders, with
  ties in that order. It also gives the first time when a tenth or less was left, if that happened.
  With no fuel laid, it says so, and gives no shares and no time. It covers nothing in the picture.
- **The toasted paper has no hours.** It shows the hottest that each square got, whenever that was,
  and lines up with the stonework under it. Each place name is on a slip that's joined to its mark.
  The cutaway below, with its degrees, is the house at dawn.
- **Her travels have the hours,** on a slate above the paper. Nothing else is drawn there. The
  verdict's small papers are laid out in the same way.

## Other rules

- "Thick stone stays warm longer" means that it cools more slowly. A small fire may never warm it.
- Raw or burnt rice only costs sleep, and doesn't rule out a win. From ten o'clock, raw rice wakes her
  for half of each hour. Burnt rice keeps her up for 45 minutes.
- The minute starts at the builder's first touch. It waits in a hidden tab, and runs slow on a device
  that can't draw four frames a second. The fire can be lit early.
- Those who tie share the win. If nobody gave her any sleep, she prefers the cat.
- A name that an earlier turn of this contest has, even a stock one, gains a space and the lowest
  number from 2 that makes it new. Every kind of white space is dropped from its ends first, and any
  inside it is kept. Capitals count as different, as do names that only look alike. The number may
  take it past 16 characters, and shows wherever the name does, including the stock name that the
  empty field offers. A new night starts afresh.
- On screens from 360 pixels wide, upright or sideways, the verdict shows each turn's place, whole
  name, sleep, rice, damper and whole paper without scrolling sideways. A paper is beside its turn's
  words, and at least 100 pixels wide.
- At 1366 by 768, 844 by 390, 667 by 375 and 360 by 640, a builder sees the cutaway and all the
  controls without scrolling, "Last night's house" included.
- At those sizes and at 390 by 844, the piano button covers no words in any scene, overlaps neither the
  advice nor the opening's title, and can always be pressed. It keeps clear of the morning's hours. On
  a small screen, it spends the morning in the bottom right corner of the controls.
- The night runs from 8 pm to 6 am, and has no luck in it. She sleeps where the floor is from 28° to
  46°, even while she rolls. From 58° she gets up and hops on her wooden pillow.
- She feels the mean of the five squares under her, so one very hot square may not get her up.
- She likes 37° best. She'll always roll to get to sleep or to stop hopping, but otherwise only for
  a place that's at least 2° nearer to that. She won't cross a scorching stretch to get there.
- The match lights only needles that are in the hearth. Fire spreads to fuel that touches it.
- A narrow flue slows the fire, though never below a tenth of its usual pace, and sealing the
  hearth's mouth chokes it. Smoke passes between logs, but not between the corners of stones.
- Clay holds if any part of its lump touches the house, or rests on something that the house holds
  up. Everything else falls, during the night too.
- A shelf that stops one square short of a wall is joined to it, unless that would block the flue.
  Clay counts as a shelf once it runs across three columns, so an upright baffle is left alone.
- Contests aren't saved, so a reload begins a new one. The browser asks first, once a turn has begun.
  After "A new night", the old verdict can be had back until the picture is started.
- Within two seconds of the browser's giving its graphics back after a reset, every picture is whole
  and at its right size, the verdict's papers included. A reset changes no turn, house, pile, damper
  or score, and the clocks run on meanwhile.
- The film's flicker, dust and iris are left out for anyone whose device asks for less motion.

## What's proved

The claims stand beside the code in [rules/](site/src/rules), [words/](site/src/words) and
[picture/](site/src/picture). Three limits apply to all of them.

- **They stop short of the screen and the controls.** That the page passes on each stroke and press,
  keeps real time, hands each contest on to the next, and shows the right words, figures and
  standings, is only tested.
- **They take the house's plan and its materials as given.** That stone and clay stop smoke, where the
  hearth's mouth and the chimney are, and how large each pile is, are only tested.
- **They don't rule out a crash.** A few things, such as that a square's heat isn't negative, are
  checked as the page runs.

### The fire and the floor

- **Heat comes only from fuel that burns.** The house starts cold, and never gains more heat than its
  fuel gives up. All the fuel's heat is unburnt, in the house, or counted as having left it. Heat that
  soaks through the house makes no square hotter than the hottest was.
- **A lit fire burns if its flue is open, and chokes if it isn't.** Until the damper drops, fuel burns
  exactly when it's alight, and both it and the hearth's mouth have an open path to the chimney's
  top. It never burns at less than a tenth of its usual pace. How much a narrow flue slows it is only
  tested.
- **Fire spreads only by touch.** The match lights just the needles in the hearth, and a flame kindles
  just the fuel that it touches. How soon that catches is only tested.
- **Smoke needs an open path.** Each minute, the draft changes the heat only of squares that have such
  a path to the chimney. That it carries heat toward the chimney is only tested.
- **Thick stone never warms sooner or cools faster, in simplified houses.** These have a steady heat
  in place of a fire, but heat soaks through them just as it does in the game.
  - In a cold house of any shape, putting that heat deeper in the stone never warms any square sooner.
  - Of two even slabs with no walls, the thicker's floor is never the warmer when both are heated
    from cold. It's never the cooler when both start equally warm, and lose heat only to the room.
  - That thick stone really is slower, in a house that a player can build, is only tested. The test
    has up to five layers, on each night, over three sizes of fire and with two flues.
- **Falling makes nothing and loses nothing.** Whatever falls takes its heat, its fuel and its flame
  with it. The house itself neither burns nor falls. That loose things do fall, where to, and that no
  clay is left hanging in the air, are only tested.
- **Joining a shelf to the wall never blocks an open flue.** This is checked at every join. What
  counts as a shelf is only tested.

### The damper's drop

- **Every turn starts at Never,** which means that it doesn't drop. Setting it changes neither the
  house nor the time that's left. The fire is lit with the builder's last setting, and nobody can
  change that afterward.
- **Until it drops, the night is the same at any setting.** That Never gives the same sleep as the game
  did before it had a damper is only tested.
- **Once it has dropped, no fuel burns, no draft blows and no heat goes up the chimney.** Heat still
  soaks.
- **The room fills with smoke exactly when it drops too soon.** That's when something would have burned,
  and more than a tenth of the fuel is unburnt. She then coughs for just 60 minutes, except while
  she's hopping.

### Grandmother

- **She rolls toward sleep, and away from scorching.** She never lies still where it's too cold or hot
  for sleep if she can get to a place where it isn't. Nor does she stay on a scorching place if she
  can get to one that isn't. She can get anywhere that doesn't take her from a bearable place onto a
  scorching one, and she never makes such a move.
- **She rolls at most one square a minute,** and never turns back on a floor that isn't changing. The
  cat is never more than four squares away. That she prefers places nearer to 37°, and so rolls toward
  warmth while the whole floor is too cold for sleep, is only tested.
- **Her sleep is counted fairly.** It starts at nothing. It gains a minute exactly when the five squares
  under her average from 28° to 46°, and no hunger, smoke or smell of burnt rice is keeping her up.
  She hops exactly when they average 58° or more. When the rice is cooked, and when it burns, are only
  tested.
- **She speaks of smoke only if there was some,** and never of a choked flue with a tenth of the fuel
  or less left.

### The contest

- **Everyone gets an empty house, a whole minute, the same supplies and the same weather.** Nobody can
  build with more, win time back, alter the house itself, or lose time or materials as things fall. A
  tool works while there's time, room and something on its pile, and not once the fire is lit.
- **Each builder is judged on the whole of the night that they lit,** and a finished turn never changes.
  Nobody builds without being called, or has a night without a turn at building.
- **The winners are exactly those with the most sleep,** and each builder is placed just behind all who
  gave more. That the verdict names the cat instead, if she got none, is only tested.
- **No two turns in a contest have exactly the same name.** A repeated name gains the lowest number from
  2 that's free, and any other is kept as it is. Names that only look alike count as different.
  Dropping the white space at a name's ends is only tested.
- **Every builder in a contest gets the same house from "Last night's house".** It's the house that won
  the contest before, as it stood when lit, and a tie goes to the earliest turn. There's none if nobody
  there gave her any sleep.
- **That button lays nothing that the winner didn't have in that very square.** It lays the whole house
  if the piles are large enough, and otherwise leaves out only materials that ran out. It changes
  neither the time that's left nor the damper, and does nothing while anything is laid, or once the
  fire is lit.
- **A small pile runs out in the order given above.** The button leaves no stone out of a column while
  laying any further from the kitchen, or higher in that column. So at most one column gets only part
  of its stone. Other materials run out by rows. What then falls, and how she sleeps, are only tested.

### What the morning says

- **If any fuel was laid, the five shares add up to 100,** and each is less than a point from the heat
  that was counted under it. Spare points go to the largest remainders, with ties in order. The time
  given for a tenth of the fuel is the first when that little was left. That the floor's heat is
  counted as the room's, and the pot's as the rice's, is only tested.
- **The flue is blamed exactly when it's blocked at dawn, and either nothing burned or more than a tenth
  of the fuel is unburnt.** Only then is a builder told to clear it, or to prop up their stones.
- **The damper is blamed exactly when there was smoke,** and the flue isn't blocked at dawn. The hint to
  drop it replaces the hint to narrow the flue exactly when an earlier setting would have found a
  tenth of the fuel or less left.
- **The hint never needs logs, stone or clay that the builder used up, or a gap that they didn't
  leave.** The proof goes by a list of what each hint needs. That the list matches the hint's words,
  and that the rest of the advice is true of the house, are only tested.
- **The picture is given the right lettering.** Each figure on the floor, by night too, has the degrees
  of its own square. The paper names the place that got hottest all night, and the one that stayed
  coolest unless its name is the same, each with the most degrees that it reached. The hours run from
  8 pm to 6 am, and the key has both "asleep" and "awake". Which name goes with which degrees, and that
  the lettering appears beside the right marks and lines, are only tested.

## What's only tested

The rest is tested: how things pile and stick, how fast heat soaks through clay, her other remarks, and
the page. The page's tests play whole turns in Chromium, and read back its figures, its standings and
pixels of the picture. For four houses, they compare what's drawn beside the hours with her diary, and
follow each mark to its name. They see that the hours and the degrees are drawn, and about how wide
they are, but can't read them. They tell the key's "asleep" from its "awake" by the tail of the p.
They read the wall clock's hands at three times, see the incense shorten and the slate land, and
measure the verdict at sixty sizes of screen, and the controls, the account and the piano at four or
more. The canvas's other fixed captions, and the word "damper" on the verdict's narrow cards, were only
checked by eye. The piano is run by a test, but nobody has listened to it.

A page test can't reset the browser's graphics, so the scripts in [test/](test) crash Chromium's GPU
process under the built site, in every scene, and compare each picture with how it was. They need
node, and `chromium` on the PATH or in CHROME_PATH. `stet test --scripts` runs them.

## The code

| In site/src | |
|-|-|
| rules/ | The simulation and the contest, with no vars or views |
| words/ | Her remarks, the builder's advice and the morning's review |
| picture/ | The drawing, on a 2D canvas |
| state/ | The contest in play, the builder's hand and the night's pace |
| views/ | The canvas, the title cards and the controls |

The page uses Stet's look, icons, tooltips, shortcuts and data_table. It leaves out dialog and toasts,
because a title card is part of the film: it fills just the screen, and the controls under it go on
working. It leaves out undo, because things have fallen since they were placed, so they're dug out.
The damper is the browser's own select, which a phone turns into its own picker.
