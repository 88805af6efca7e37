# Reviews

## 2027-01-08, at 78b5753
I drove the built page in Chromium, on a software GPU, with real mouse and key events. Times below are the smithy's, and each case begins with a new bar for granite.

These went as promised: the ticket's cases 2, 3 and 5 to 7, all six lessons, C twice, with Ctrl, with Caps Lock and behind the list of keys, and 500 random keys with the ledger added up after each. The slowest C took 1.0 second. Off the page, I mistreated 2,000 chisels at random and then obeyed the smith, with and without C. Every one came out sound, unless it had cracked or was already going into the water. And 28 treatments give the same totals as before "Let it cool" was added. Nothing ran on a real GPU or phone.

### Bugs, worst first
1. **"Let it cool" doesn't end a drag, so the chisel drops back into the fire.**
   - *Input:* hold the mouse button down low in the forge for 5 seconds. Still holding it, press C. Move the mouse by one pixel, and let go.
   - *Right:* the chisel stays above the forge, and cool. README.md says "It ends a drag", and the ticket says that it never leaves the chisel in a fire.
   - *Seen:* C lifts it and cools the edge to 134 °C, but the one pixel puts it back in the forge. Three seconds later the edge is at 997 °C.
   - It can spoil work. Do the same in the flame, after Charcoal for 14 seconds, Water for 6 and Wheel for 3. Twenty seconds later, "It's too soft for granite." The key L, for "Lift out", doesn't end that drag either.
2. **The smith says to wait for a core that will never get hot.**
   - *Input:* click the picture at the top of the coals, which puts the chisel halfway into the charcoal. Or press S six times. Then wait.
   - *Right:* advice that leads somewhere. More time can't help, and only lowering the chisel does. The owner called the same dead end at the flame a fault (c5ab869).
   - *Seen:* from 12 seconds on, "The edge is hot, but the core needs longer in the charcoal." It still says so after five minutes, with the core at 765 °C and the Charcoal button shown as pressed. Pressing that button brings the call to plunge within a second.
   - With S three times, it's stuck in the same way on "It's hot enough, but the blade needs a longer soak in the charcoal."

### For the owner to decide
- **The new button pushes the edge off a narrower phone's first screen.** On a touch screen of 360 or 375 by 800, the header now takes another row. At 360 the close-up ended at 789 px, and now ends at 833. The ticket names only 390, where nothing moved.
- **After C on the anvil, the marks are those of the hot chisel.** Charcoal for 14, Oil for 4, then Anvil and at once C. The anvil says "On granite, 6 cells would chip (red)." of a cooled chisel that passes when it's struck again. README.md allows this, and the smith does say to try again. But the ticket says that the close-up is then that of the cooled chisel.
- **C at the call of "Quench it!" spoils the temper.** Charcoal for 14, Water for 6, Wheel for 3, Flame until the call, and then C. The shank's heat takes the edge to 301 °C, and "It's too soft for granite." Waiting would do the same, but here it's instant, with no undo, and an apprentice may take "cool" for "quench".
- **The air can harden a tip.** Charcoal for 14, C, S three times, 2 seconds, and C. The edge reads 850 HV, "Hard, and not tempered", though it never met oil or water. The cooler shank draws its heat fast enough, so SPEC.md's rule holds. README.md said that air hardens nothing, which is tested only of a chisel that's hot all over.

## 2027-01-08, second review, at 5248159
The code is as it was above, so those two bugs still stand. I drove the built page in Chromium, on a software GPU, and looked where that review didn't: touch, other screens, and a chisel's second use. Times are the smithy's, and each case begins with a new bar for granite. Touch was emulated, and nothing ran on a real GPU or phone.

These went as promised: the ticket's cases 1 and 4, keys after "Let it cool" has disabled itself, a drag that's let go outside the picture or behind the list of keys, the loss of the GPU, and ten minutes in the charcoal or the forge. The pointer and the keys ring the same cell, in 324 cells. Over 33 minutes of lessons, each lesson's verdict stayed the same and the heap stayed at 4 to 5 MB. Off the page, I took one chisel through six jobs in a row by the smith's advice, in 72 ways, and it always came out sound. Over 9,900 tempers of different lengths, the smith and the anvil never disagreed.

### Bugs, worst first
1. **A second finger ends a drag, and can wipe off the colors or ruin the chisel.**
   - *Input:* on a touch screen of 1024 by 768, finish a chisel: Charcoal for 14 seconds, Water for 6, Wheel for 3, Flame until "Quench it!", and Water for 5. Drag it level from the water to the anvil in a second and a half. As it passes the wheel, touch the wall at the picture's right with another finger, for a tenth of a second.
   - *Right:* it reaches the anvil with its colors, as it does with one finger. README.md says that a drag keeps it clear of the wheel until the hand has stayed a second or lets go there, and this hand did neither.
   - *Seen:* when the other finger lifts, the chisel comes down on the wheel, and its whole blade is polished bright. The first finger is still down, and moves nothing from then on.
   - If the stray touch is on the forge while the first finger rests on the chisel, the chisel goes into the forge, and that finger can't bring it out. Within a second, "It's too soft for granite."
2. **A phone that's held sideways can get stuck where it can't scroll.**
   - *Input:* on a touch screen of 844 by 390, flick the header up gently, so that the page moves by 96 to 140 px. My flick of 64 px in an eighth of a second moved it by 100.
   - *Right:* the page can still be scrolled, to the stations' buttons, the smith's words, the close-up or the toolbar. None of those is in view.
   - *Seen:* the room fills the whole screen, and swipes up, down and along the side scroll nothing. The room also fills the screen at 800 by 390 and 800 by 360.
   - Even the first screen has no stations' buttons, smith's words or close-up. Only the header scrolls it, and a swipe on the room takes the tongs and ends the lesson.
3. **The smith says to polish a chisel that's already on the wheel, and never stops.**
   - *Input:* Charcoal for 14, Water for 6, Forge for 2, Oil for 1, and then Wheel. Wait a minute, or press C.
   - *Right:* advice that leads somewhere, as in bug 2 above. Here the chisel is all the way down, and only the buttons were used.
   - *Seen:* "The edge is hard, but brittle. Now polish it on the wheel, so that the colors show.", still there five minutes later. The blue tip hangs below the wheel, and pressing Wheel again does nothing. "Lift out" and then Wheel gets past it, but the smith doesn't say so.
4. **The smith says that an edge won't harden when it will.**
   - *Input:* as in bug 3, and read the smith's words from the press of Wheel.
   - *Right:* no such warning. The edge was under 400 °C in time and stays there, and README.md says that from there "it may take as long as it likes".
   - *Seen:* "It has to cool fast now, or it won't harden." for 50 seconds, while the edge cools slowly from about 320 °C. Then it sets at the full 850 HV.

### For the owner to decide
- **The warning about water doesn't come ahead of the danger in a second heat.** Charcoal for 50, Oil for 12, and then Forge. Press Water the moment that "Water may crack it." appears, and 6 cells crack, or 18 a second later. The charcoal does the same. The smith never offered water there, but README.md says, of any bar, that water chosen up to a second after the warning begins "cracks nothing".
- **"Let it cool" can pass three seconds on a slow device.** Forge for 30, Wheel, and at once C took 0.8 seconds here, and 3.8 with Chromium's processor slowed four times, on a busy machine. The page is frozen meanwhile.
- **Holding P flips the pause with each repeat of the key,** so a long press may leave the chisel heating.
