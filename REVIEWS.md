# Reviews

## 2027-01-08, after "Let a tree stop on the note I choose"

I played the built page in Chromium, by keys, mouse and emulated touch, and measured the sound at the speakers. Nobody listened to it. I tried a grove of seven with a note each, windows from 320 to 1366 pixels wide, two tabs and a late save, an old save, a tab of the older build, full storage, seven kinds of damage, and seven 15-second phrases that neared their notes together. In some 950 random steps over two tabs, with reloads and fellings, no wood returned, no stopped tree was eaten, no note or kept phrase changed by itself, and only one tab sounded.

### Bugs, worst first

**1. A stopped tree is out of tune when it flutters or pulses.**

- Input: choose E2, lean on the third overtone and drone until the row says "at E2". Wait two seconds, hold S alone for three, and press N to leave that repeating.
- Right answer: 82.41 Hz, within 15 cents. The ticket says "A tree that has stopped sounds its note, within 15 cents, however long it's played", and its aim is a chord of repeating trees. README.md lets a pulse scoop "up to its pitch".
- What it did: the flutter never came up to its pitch. It was more than 15 cents flat for all of the ten seconds that I measured, typically by 26, while the row said "at E2". Pulses miss too, and so did a tree stopped on C2, whose flutter was typically 22 cents flat.

| Played on the tree at E2 | Cents from E2: median (5th to 95th percentile) | Time spent over 15 cents out |
|-|-|-|
| Drone (Space) | −5 (−7 to −2) | 0% |
| Flutter (S) | −26 (−38 to −18) | 99% |
| Flutter, repeating at the back | −26 (−37 to −19) | 100% |
| Pulse (A) | −34 (−46 to −8) | 78% |
| Drone and pulse | −14 (−26 to +10) | 46% |
| Drone and flutter | −8 (−18 to +1) | 20% |

Each row is ten seconds of the page's output, by autocorrelation over 60 ms frames. Weighted by loudness, the flutter is still 24 cents flat and the pulse 18.

**2. By touch, Rest, Leave and most other buttons do nothing while a finger holds the drone.**

- Input: on a touch screen of 390 by 844, hold the Drone pad or the picture with one finger, and tap "Rest the termites" with another. Then tap Leave in the same way.
- Right answer: the termites rest, and Leave sets the trunk repeating, as R and N do while Space is held. README.md says "The pads and buttons do the same by touch", and has a rule for a breath that's still held at Leave. Rest is how a player keeps a voice at the moment of hearing it.
- What it did: nothing. After the tap on Rest the tree went from 7 tiles eaten to 20 in four seconds, and those can't be put back. Leave began no tree. With no other finger down, the same tap on Rest worked. Resume, a row's name, its repeat and rest switches and Longer were ignored too. The stopping notes work.

### For the owner to decide

- **A repeating tree may never reach a low note, and its row doesn't say so.** With B1 chosen and a drone on the third overtone, the eating ended at 65.8 Hz, and the row went on saying "to B1". In the rules, I droned eight trees for ten minutes on each overtone. On the third, one reached B1 and three reached C2. On the seventh, none reached either, and two reached C♯2. Leaning on the drone itself took all eight past B1. The hint suggests another overtone only for a front tree that isn't repeating. Should the row say that a tree is stuck?
- **With local storage full, a second tab can undo a stopped tree.** I stopped a tree on F♯2 in one tab, with 35 tiles eaten, played it for three seconds in the other, and closed both. It opened with 10 tiles eaten and no note. README.md allows this ("the last tab to save"), and the page does warn when it can't save, but the ticket's "in every tab" and "eaten wood never returns" don't hold there. One tab alone lost nothing.
- **A tab that's still running the build from before stopping notes eats a stopped tree.** Four seconds of droning there took a tree from "at F♯2" to "past F♯2", for good. Is that acceptable on the day of a release?
- **Damage can rest a tree although the spare copy is whole.** With the save cut short just after a trunk, or its note misspelled, the page said that it had opened the spare copy, but that tree was now resting, and so no longer on its way to its note. README.md says that the save "is made good". Should the spare copy's switch win, or the notice name the tree?
