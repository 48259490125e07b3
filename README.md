# Grandmother Is Done Underneath

A silent-film sandbox about the *ondol*, the Korean heated floor. Rival grandchildren take turns at
one screen. Each has a minute to build a floor and lay a fire, and then has to watch what it does to
Grandmother. Whoever gives her the most sleep wins.

Run `stet run`, and open the address that it prints. It's written in Stet, whose pages are
experimental, and it has only been tried in Chromium.

## How to play

1. Choose a night, and give your name.
2. Drag **clay** from wall to wall to make a shelf, and pile **stone** on it, right up to the floor.
   Leave a way for the smoke.
3. Pour **logs** under the rice pot, and sprinkle **pine needles** on them. **Dig** takes things back.
4. If you dare, set the **damper** to shut the chimney as the fire dies.
5. Light the fire, and watch. In the morning the toasted paper shows where you went wrong.
6. Hand over to the next grandchild, or hear the verdict.
7. On a new night, **Last night's house** lays the winner's house for anyone who wants to improve it.

Keys 1 to 5 pick a material. While the picture has the focus, the arrow keys move your hand, and
holding Space builds. Tab reaches the damper, and the arrow keys set it. The note in the corner calls
a pianist.

## Last night's house

- **The button lays the house that won the contest just before this one,** as it stood when its fire
  was lit, and says whose it was. Of tied winners, it takes the earliest turn. Every builder in a
  contest gets the same house, on whichever night. There's no button in the first contest, after a
  reload, or after a contest that went to the cat.
- **It works whenever the builder has nothing laid,** and is otherwise greyed out. It starts the minute
  like any first touch, gives no time back, and leaves the damper alone. What it lays comes off the
  piles, falls and can be dug out. The focus then goes to the picture.
- **It never lays more than tonight's piles hold,** since nobody may build with more than they were
  given. If a pile is too small, that material is laid from the ground up, each row from the kitchen's
  end, until it runs out. The button then says "part of Mina’s". The ticket didn't cover this case, so
  the choice of which squares to leave out is open to the owner.

## The damper

- **Every turn starts at Never.** Until the fire is lit, the builder may choose any quarter hour from
  8:15 pm to 5:45 am, or Never again. Changing it starts the minute, and it takes no square and no
  supplies. The night, the morning and the verdict all give its time.
- **Until it drops, it changes nothing.** From then until dawn nothing burns, no draft blows, and no
  heat goes up the chimney. Heat still soaks, and things still fall.
- **Too soon, and the room fills with smoke.** That's when something would have burned in that minute,
  and more than a tenth of the fuel is unburnt. She can't sleep for the next 60 minutes, which run
  alongside any other trouble. She rolls and hops as usual, and is otherwise coughing. Her card about
  it comes ten minutes after the drop, however lately she spoke.
- **It never counts as a blocked flue,** in her remarks or in the morning.

## The morning

- **The advice is a hint,** and may not be the best one. It names one thing that went wrong, and
  suggests something that this builder could still have done. It asks for more of a material only if
  some was left on its pile, and for stone up to the floor only if a square right under the floor was
  empty when the fire was lit. Otherwise it suggests moving something, or taking it out.
- **A flue that's blocked at dawn is the lesson** only if nothing burned, or more than a tenth of the
  fuel is unburnt. Fuel is measured by its heat, logs and needles together. Once a tenth or less is
  left, she makes no remark about a choked flue either, though it still chokes the fire.
- **After smoke, the lesson is that the damper dropped too soon.** Only a blocked flue outranks that.
- **A cold dawn's hint is to drop the damper as the fire dies,** where it would have been to narrow the
  flue, with more clay or by moving some, and an earlier setting would have found a tenth of the fuel
  or less left. Never counts as the latest setting.
- **The account gives five shares of the fuel that was laid:** warmed the room, went to the rice, up
  the chimney, still in the house, and unburnt. The first two are what the floor and the pot gave off.
  Each is rounded down to a whole percentage, and the spare points go to the largest remainders, with
  ties in that order. It also gives the first time when a tenth or less was left, if that happened.
  With no fuel laid, it says so, and gives no shares and no time. It covers nothing in the picture.
- **The toasted paper has no hours.** It shows the hottest that each square got, whenever that was,
  and lines up with the stonework under it. Each place name is on a slip that's joined to its mark.
  The cutaway below, with its degrees, is the house at dawn.
- **Her travels have the hours,** on a slate above the paper. Nothing else is drawn there. The
  verdict's small papers are laid out in the same way.

## Other rules

- "Thick stone stays warm longer" means that it cools more slowly. A small fire may never warm it.
- Raw or burnt rice only costs sleep, and doesn't rule out a win. From ten o'clock, raw rice wakes her
  for half of each hour. Burnt rice keeps her up for 45 minutes.
- The minute starts at the builder's first touch. It waits in a hidden tab, and runs slow on a device
  that can't draw four frames a second. The fire can be lit early.
- Those who tie share the win. If nobody gave her any sleep, she prefers the cat.
- A name that an earlier turn of this contest has, even a stock one, gains a space and the lowest
  number from 2 that makes it new. Spaces at its ends are dropped first, and capitals count as
  different. The number may take it past 16 characters, and shows wherever the name does, including
  the stock name that the empty field offers. A new night starts afresh.
- On screens from 360 pixels wide, upright or sideways, the verdict shows each turn's place, whole
  name, sleep, rice, damper and whole paper without scrolling sideways. A paper is beside its turn's
  words, and at least 100 pixels wide.
- At 1366 by 768, 844 by 390, 667 by 375 and 360 by 640, a builder sees the cutaway and all the
  controls without scrolling, "Last night's house" included.
- The piano button keeps clear of the morning's hours. On a small screen, it spends the morning in the
  bottom right corner of the controls.
- The night runs from 8 pm to 6 am, and has no luck in it. She sleeps where the floor is from 28° to
  46°, even while she rolls. From 58° she gets up and hops on her wooden pillow.
- She feels the mean of the five squares under her, so one very hot square may not get her up.
- She likes 37° best. She'll always roll to get to sleep or to stop hopping, but otherwise only for
  a place that's at least 2° nearer to that. She won't cross a scorching stretch to get there.
- The match lights only needles that are in the hearth. Fire spreads to fuel that touches it.
- A narrow flue slows the fire, though never below a tenth of its usual pace, and sealing the
  hearth's mouth chokes it. Smoke passes between logs, but not between the corners of stones.
- Clay holds if any part of its lump touches the house, or rests on something that the house holds
  up. Everything else falls, during the night too.
- A shelf that stops one square short of a wall is joined to it, unless that would block the flue.
  Clay counts as a shelf once it runs across three columns, so an upright baffle is left alone.
- Contests aren't saved, so a reload begins a new one. The browser asks first, once a turn has begun.
  After "A new night", the old verdict can be had back until the picture is started.
- The film's flicker, dust and iris are left out for anyone whose device asks for less motion.

## What's proved

The claims stand beside the code in [rules/](site/src/rules), [words/](site/src/words) and
[picture/](site/src/picture), and are about calls that return. Indexes and sums that the compiler
can't prove safe, such as that a square's heat isn't negative, are checked as the page runs.

- **Heat comes only from fuel that burns.** The house starts cold, and in no minute does it gain
  more heat than its fuel gives up. Every unit that was laid is unburnt, in the house, or counted
  as having left it. Heat that soaks through the house makes no square hotter than the hottest was.
- **A lit fire burns if its flue is open, and chokes if it isn't.** In each minute until the damper
  drops, a square of fuel burns exactly when it's alight, and open squares lead to the chimney's top
  both from it and from the hearth's mouth. It then burns at a tenth of its usual pace or more, which
  is a limit that the code sets. The match lights just the needles in the hearth, and a flame kindles
  just the fuel that it touches. How soon that catches, and how much the flue slows it, are only
  tested.
- **Until the damper drops, its setting changes nothing.** Two nights that differ only in that begin
  alike, and each minute leaves them so until one drops. At Never it doesn't drop. That Never gives
  the same sleep as the game did before it had a damper is only tested.
- **Once it has dropped, no fuel burns, no draft blows and no heat goes up the chimney.** Heat still
  soaks, and things are still let fall. Every turn starts at Never, setting it changes neither the
  house nor the time that's left, the fire is lit with the builder's last setting, and nobody can
  change that afterward. The control, its starting the minute, and the picture are only tested.
- **The room fills with smoke exactly when the damper drops on something that would have burned, with
  more than a tenth of the fuel unburnt.** For just the next 60 minutes, she's coughing unless she's
  hopping. The morning blames the damper exactly when there was smoke, and the flue isn't blocked at
  dawn. She takes up the topic of smoke only if there was some. That the page shows her card is only
  tested.
- **If any fuel was laid, the five shares add up to 100, and each is less than a point from the heat
  that was counted under it.** Spare points go to the largest remainders, with ties in order. The time
  for a tenth is the first at which that little was left. That the floor's heat is counted as the
  room's and the pot's as the rice's, and that each figure gets its own label, are only tested.
- **Smoke needs an open path.** The search for such paths finds all of them and no others, afresh
  each minute, and the draft changes the heat of no other square. That it does carry heat toward
  the chimney is only tested.
- **Thick stone is slower both ways, over a steady heat.** These proofs use the very step by which
  heat soaks through the house each minute and warms the room.
  - Of two even slabs as wide as the whole grid, the thicker's floor is never ahead when both are
    heated from cold. If they begin equally warm, and nothing passes through their undersides, it's
    never the cooler.
  - In a cold house of any shape, whose stone is kept hot below some depth, a greater depth never
    warms any square sooner.
  - With a real fire and its smoke, a clay shelf, and walls that draw heat off as the floor cools,
    it's only tested. So is "strictly later". The test has up to five layers, on each night, over
    three sizes of fire and with two flues.
- **Falling makes nothing and loses nothing.** Whatever falls takes its heat, its fuel and its flame
  with it. Every log and heap of needles has some fuel left, and nothing else has any. The house
  itself neither burns nor falls. That loose things do fall, where to, and that no clay is left
  hanging in the air, are only tested.
- **Grandmother rolls toward warmth, and away from scorching.** Each minute she rolls one square
  toward the best place that she can get to, unless that's only a degree better and changes nothing.
  She never lies still on a place that's too cold or hot for sleep if she can get to a cozy one, or
  on a scorching one if she can get to any other, however far off. She never rolls from a bearable
  place onto a scorching one, and never turns back on a floor that isn't changing. She's recorded as
  up and hopping exactly when the five squares under her average 58° or more. The cat is never more
  than four squares away.
- **Her sleep is counted fairly.** It starts at nothing, and gains a minute exactly when those squares
  average from 28° to 46°, and no hunger, smoke or smell of burnt rice is keeping her up. When
  the rice is cooked, and when it burns, are only tested.
- **The contest is fair.** Everyone is given an empty house, a whole minute, the same supplies and
  the same weather. A tool works while there's time, room and something on its pile, and not once
  the fire is lit. Nobody can build with more, win time back, or alter the house itself, and nobody
  loses time or materials as things fall. Nobody builds without being called, or has a night without
  a turn at building. Each is judged on the whole of the night that they lit, and a finished turn
  never changes. The winners are exactly those with the most sleep, and each builder is placed just
  behind all who gave more. That the page passes on the builder's strokes and the real time, and
  shows the right standings, is only tested.
- **Every builder in a contest gets the same last night's house.** It's the one that the earliest turn
  with the most sleep lit in the contest before, and there's none exactly if nobody there gave her any
  sleep. What's laid depends only on that house and tonight's supplies.
- **Last night's house adds nothing that the winner didn't have in that very square,** and is laid
  whole if the piles are large enough. Otherwise a square is left out only if its pile has run out. It
  changes neither the time nor the damper, and does nothing while anything is laid, or once the fire is
  lit. Which squares a small pile leaves out, that the page hands each contest on to the next, the
  button and its words, and its starting the minute, are only tested.
- **No two turns in a contest have the same name.** A repeated name gains the lowest number from 2
  that's free, and any other is kept as it is. Dropping the spaces at its ends, and showing it on
  the page, are only tested.
- **Joining a shelf to the wall never blocks an open flue,** since the flue is checked each time.
  What counts as a shelf is only tested.
- **The canvas's lettering has the right words.** By night and in the morning, each figure on the
  floor gives the degrees of the square that it's on. The paper names the place that got hottest all
  night, and the one that stayed coolest unless its name is the same, each with the most degrees
  that it reached. The hours run from 8 pm to 6 am, in order. In the key to her travels, each line's
  own word is written after it. These proofs stop at the call of `ink.write`. Which name goes with
  which degrees, that it's joined to its mark, that the hours line up with her route, and that the
  key's words land beside the right lines, are only tested.
- **The morning blames the flue exactly when it's blocked at dawn, and either nothing burned or more
  than a tenth of the fuel is unburnt.** Only then is a builder told to clear it, or to prop up their
  stones. She never takes up the topic of a choked flue with a tenth or less left. That the right
  words are shown for a fault or a topic is only tested.
- **The morning's hint never needs logs, stone or clay that the builder used up, or a gap that they
  didn't leave.** Each hint has a list of what it needs. That the list matches its words, and that the
  advice is true of the house, are only tested. The damper takes the place of narrowing the flue
  exactly when the fire was down to a tenth by some earlier setting.

## What's only tested

The rest is tested: how things pile and stick, how fast heat soaks through clay, her other remarks, and
the page. The page's tests play whole turns in Chromium, and read back its figures, its standings and
pixels of the picture. For four houses, they compare what's drawn beside the hours with her diary, and
follow each mark to its name. They see that the hours and the degrees are drawn, and about how wide
they are, but can't read them. They tell the key's "asleep" from its "awake" by the tail of the p.
They read the wall clock's hands at three times, see the incense shorten and the slate land, and
measure the verdict at sixty sizes of screen, and the controls, the account and the piano at four or
more. The canvas's other fixed captions, and the word "damper" on the verdict's narrow cards, were only
checked by eye. The piano is run by a test, but nobody has listened to it.

## The code

| In site/src | |
|-|-|
| rules/ | The simulation and the contest, with no vars or views |
| words/ | Her remarks, the builder's advice and the morning's review |
| picture/ | The drawing, on a 2D canvas |
| state/ | The contest in play, the builder's hand and the night's pace |
| views/ | The canvas, the title cards and the controls |

The page uses Stet's look, icons, tooltips, shortcuts and data_table. It leaves out dialog and toasts,
because a title card is part of the film: it fills just the screen, and the controls under it go on
working. It leaves out undo, because things have fallen since they were placed, so they're dug out.
The damper is the browser's own select, which a phone turns into its own picker.
