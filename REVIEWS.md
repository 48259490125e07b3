# Reviews

## 2027-01-08, at 598c4d9

I found three small bugs, and no wrong score, wrong winner, lost turn or panic. Squares are
(column, row), and "two layers" and "the fire" are as in TICKET.md.

### What I tried

- **In Chromium, by mouse, touch and keyboard:** last night's house on First Frost and The Lean
  Winter, double presses, a minute that runs out, a night watched to its end, odd names, a reload,
  and a 40-turn contest with every damper setting and a sorted verdict. I measured the builder's
  controls and the morning's piano at 158 sizes of screen, with a short name and a long one.
- **On the rules alone:** 1,500 generated houses, and then the 801 that gave any sleep, handed on to
  a night chosen at random. Her sleep, hops, coughs and smoke card agreed with a separate count, the
  shares added up, and nothing was laid that the winner lacked. More clay never sped up the draft,
  and thicker stone still peaked later under a damper.

### Bugs, worst first

1. **A pointer can't dig out clay that last night's house puts at the chimney's top.**
   - Input: on First Frost, Mina builds two layers and the fire. She points at (53, 1) with Clay, and
     presses Up and Space, which daubs (53, 0). She wins with 7 h 06 min. On a new night, Joon presses
     "Last night's house", picks Dig, and clicks that daub or drags across it.
   - Right: it comes out, and the clay goes from 63 to 64. The ticket and README.md say that what the
     button lays can be dug out.
   - Seen: it stays, and so does the 63. Only the arrow keys and Space get it out. A click with Clay
     on (52, 0) misses that row too: it daubs the square below, which here blocks the flue.
2. **On an upright phone, the piano hides the end of the builder's advice.**
   - Input: at 360 by 640 with a touch screen, drag clay from (13, 3) to (48, 3). Later, block the flue.
   - Right: the advice can be read whole. It's the only guide that a new builder has.
   - Seen: the piano covers about 14 pixels of its words, leaving "…right up to the flo" and "The flue
     is blocked! Dig a way from the hearth’s mou". At 390 by 844 it clips the warning too.
3. **A name keeps a full-width or non-breaking space at its end, and so isn't numbered.**
   - Input: three builders lay the fire alone, as "Mina", "Mina" with U+3000 after it, and "Mina" with
     U+00A0 after it. Japanese and Chinese keyboards type the first of those spaces.
   - Right: Mina, Mina 2 and Mina 3, since README.md says that spaces at a name's ends are dropped.
     The page already treats a name of U+3000 alone as blank.
   - Seen: "Mina and Mina and Mina may share the persimmon.", over three rows that look the same.

### For the owner to decide

- **Small piles can spoil last night's house.** Four layers and the fire, with the damper at 10:30 pm,
  give 7 h 59 min on First Frost. On The Lean Winter the button leaves out the stone nearest the
  floor, the advice says "Light the fire when you dare.", and she sleeps 2 h 46 min. Of 251 generated
  houses that were laid only in part, 99 gave no sleep. The only warning is "part of Mina’s".
- **A reload can lose last night's house without asking.** The browser asks at the verdict, but not
  between "Start the picture" and the first turn, when the page still holds the winner's house.
- **A second press of Space on the button builds.** The focus has gone to the picture, so it daubs
  clay at (13, 5). Two layers and the fire then give 6 h 49 min, and not 6 h 46 min.
- **She may leave a place where she's asleep, and lie awake on the way to a better one.** The claims
  allow it. With the fire alone on The Great Cold, she rolls from 45° onto 48° at about 11:15 pm. In
  the worst generated house, she made such a move 19 times.
- **A press can go unheard in two ways.** For up to about half a second after a finger flicks off the
  picture, Chromium drops a tap on a material, as it does on a plain page. And at 360 by 640 with a
  mouse, a material's tooltip covers "Last night's house", and takes the first click.

## 2027-01-08, a second review, at b89ad36

I found one bug that can end a contest, and two cosmetic ones. I found no wrong score, wrong winner or
panic. The code hasn't changed since the review above, so its bugs still stand.

### What I tried

- **The built site in Chromium, in real time:** a reset of the browser's graphics, high-contrast
  colors, a phone turned in mid-turn, a processor six times slower, leaving the page and coming back,
  the keyboard and the mouse at once, a drag let go outside the picture, the damper's open list while
  the minute runs, and every scene at 360 by 640 and 667 by 375. The minute took 60.1 seconds.
- **The lessons:** I searched the nights of 3,000 generated houses for a lesson or a card that wasn't
  true of its house, and found none. I then built 57 of them in the page, three for each of the 19
  lessons that came up. Their sleep, rice, lesson and shares all matched a native build of the rules.
- **Thick stone:** under 544 generated fires, with whole floors of up to four layers or patches of up
  to six, a thicker one never warmed sooner, peaked sooner, or kept less of its peak at dawn.

### Bugs, worst first

1. **After the browser resets its graphics, the house is gone from the picture for good.**
   - Input: at 1366 by 768, with two device pixels to each, Mina finishes a turn and hears the verdict.
     Chromium's GPU process then restarts, as after a driver's crash. Joon takes the next turn. To
     cause it, I ran Chromium with `--enable-gpu --use-gl=angle --use-angle=swiftshader
     --enable-unsafe-swiftshader --ignore-gpu-blocklist --enable-gpu-rasterization`, and sent the
     DevTools command `Browser.crashGpuProcess`.
   - Right: the picture comes back, since the browser restores the canvas within seconds and the
     contest is intact. Joon should get the same house to build in as Mina did.
   - Seen: the verdict's paper goes blank. Joon has no walls, hearth, flue or roof. What's left is
     drawn at half size in the top left corner, but the pointer still works at full size, so dragging
     clay along the chalk line lays nothing. Falling stones leave copies of themselves behind. With
     one device pixel to each, the size is right, but the house is still missing. "A new night" doesn't
     mend it, and a reload loses every turn.
2. **A phone that's on its side is told to turn on its side.**
   - Input: open the page at 667 by 375, or at 740 by 360, with a touch screen.
   - Right: no such advice, as at 844 by 390. Turning the phone would make the picture smaller.
   - Seen: "The picture is larger if you turn your phone on its side." Upright, at 360 by 640, the piano
     cuts that screen's subtitle to "for rival grandchildre", much as in bug 2 of the first review.
3. **With high-contrast colors, the account's five bars are all empty.**
   - Input: emulate `forced-colors: active`, as Windows's contrast themes set, and finish a turn with a
     fire.
   - Right: each bar is as long as its share, since the account is meant to be a picture with figures.
   - Seen: five empty boxes, beside 39%, 15%, 7%, 35% and 4%. The figures can still be read.

### For the owner to decide

- **A late tap on "Skip to dawn" skips the morning too.** At 667 by 375, "Hear the verdict" appears in
  its place at dawn, and took a tap a fifth of a second later. That turn's lesson and account can't
  then be had back.
- **Nudging the mouse spoils a keyboard builder's stroke.** With the mouse resting on (45, 9), and Space
  held at (20, 4), a move of one pixel laid 25 more squares of clay, in a line between the two.
- **Typing a time into the damper can set another.** "9:45" gives 9:00 pm and picks Dig, because 1 to 5
  are the materials' keys. README.md only offers the arrow keys.
- **Clay on the ground can count for as much as stone, and no advice mentions it.** On First Frost, one
  daub at (15, 10) takes two layers and the fire from 6 h 46 min to 7 h 38 min. With the fire and the
  damper at 10:30 pm, one stroke of clay from (20, 6) to (45, 10) and no stone gives 7 h 37 min, on a
  floor that reaches 218°. The four layers that the chalk asks for give 7 h 59 min.
