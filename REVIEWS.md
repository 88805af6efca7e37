# Reviews

## 2027-01-08, at 78b5753
I drove the built page in Chromium, on a software GPU, with real mouse and key events. Times below are the smithy's, and each case begins with a new bar for granite.

These went as promised: the ticket's cases 2, 3 and 5 to 7, all six lessons, C twice, with Ctrl, with Caps Lock and behind the list of keys, and 500 random keys with the ledger added up after each. The slowest C took 1.0 second. Off the page, I mistreated 2,000 chisels at random and then obeyed the smith, with and without C. Every one came out sound, unless it had cracked or was already going into the water. And 28 treatments give the same totals as before "Let it cool" was added. Nothing ran on a real GPU or phone.

### Bugs, worst first
1. **"Let it cool" doesn't end a drag, so the chisel drops back into the fire.**
   - *Input:* hold the mouse button down low in the forge for 5 seconds. Still holding it, press C. Move the mouse by one pixel, and let go.
   - *Right:* the chisel stays above the forge, and cool. README.md says "It ends a drag", and the ticket says that it never leaves the chisel in a fire.
   - *Seen:* C lifts it and cools the edge to 134 °C, but the one pixel puts it back in the forge. Three seconds later the edge is at 997 °C.
   - It can spoil work. Do the same in the flame, after Charcoal for 14 seconds, Water for 6 and Wheel for 3. Twenty seconds later, "It's too soft for granite." The key L, for "Lift out", doesn't end that drag either.
2. **The smith says to wait for a core that will never get hot.**
   - *Input:* click the picture at the top of the coals, which puts the chisel halfway into the charcoal. Or press S six times. Then wait.
   - *Right:* advice that leads somewhere. More time can't help, and only lowering the chisel does. The owner called the same dead end at the flame a fault (c5ab869).
   - *Seen:* from 12 seconds on, "The edge is hot, but the core needs longer in the charcoal." It still says so after five minutes, with the core at 765 °C and the Charcoal button shown as pressed. Pressing that button brings the call to plunge within a second.
   - With S three times, it's stuck in the same way on "It's hot enough, but the blade needs a longer soak in the charcoal."

### For the owner to decide
- **The new button pushes the edge off a narrower phone's first screen.** On a touch screen of 360 or 375 by 800, the header now takes another row. At 360 the close-up ended at 789 px, and now ends at 833. The ticket names only 390, where nothing moved.
- **After C on the anvil, the marks are those of the hot chisel.** Charcoal for 14, Oil for 4, then Anvil and at once C. The anvil says "On granite, 6 cells would chip (red)." of a cooled chisel that passes when it's struck again. README.md allows this, and the smith does say to try again. But the ticket says that the close-up is then that of the cooled chisel.
- **C at the call of "Quench it!" spoils the temper.** Charcoal for 14, Water for 6, Wheel for 3, Flame until the call, and then C. The shank's heat takes the edge to 301 °C, and "It's too soft for granite." Waiting would do the same, but here it's instant, with no undo, and an apprentice may take "cool" for "quench".
- **The air can harden a tip.** Charcoal for 14, C, S three times, 2 seconds, and C. The edge reads 850 HV, "Hard, and not tempered", though it never met oil or water. The cooler shank draws its heat fast enough, so SPEC.md's rule holds. README.md said that air hardens nothing, which is tested only of a chisel that's hot all over.
