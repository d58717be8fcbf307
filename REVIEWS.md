# Reviews

## 2027-01-08, after "Let a tree stop on the note I choose"

I played the built page in Chromium, by keys, mouse and emulated touch, and measured the sound at the speakers. Nobody listened to it. I tried a grove of seven with a note each, windows from 320 to 1366 pixels wide, two tabs and a late save, an old save, a tab of the older build, full storage, seven kinds of damage, and seven 15-second phrases that neared their notes together. In some 950 random steps over two tabs, with reloads and fellings, no wood returned, no stopped tree was eaten, no note or kept phrase changed by itself, and only one tab sounded.

### Bugs, worst first

**1. A stopped tree is out of tune when it flutters or pulses.**

- Input: choose E2, lean on the third overtone and drone until the row says "at E2". Wait two seconds, hold S alone for three, and press N to leave that repeating.
- Right answer: 82.41 Hz, within 15 cents. The ticket says "A tree that has stopped sounds its note, within 15 cents, however long it's played", and its aim is a chord of repeating trees. README.md lets a pulse scoop "up to its pitch".
- What it did: the flutter never came up to its pitch. It was more than 15 cents flat for all of the ten seconds that I measured, typically by 26, while the row said "at E2". Pulses miss too, and so did a tree stopped on C2, whose flutter was typically 22 cents flat.

| Played on the tree at E2 | Cents from E2: median (5th to 95th percentile) | Time spent over 15 cents out |
|-|-|-|
| Drone (Space) | −5 (−7 to −2) | 0% |
| Flutter (S) | −26 (−38 to −18) | 99% |
| Flutter, repeating at the back | −26 (−37 to −19) | 100% |
| Pulse (A) | −34 (−46 to −8) | 78% |
| Drone and pulse | −14 (−26 to +10) | 46% |
| Drone and flutter | −8 (−18 to +1) | 20% |

Each row is ten seconds of the page's output, by autocorrelation over 60 ms frames. Weighted by loudness, the flutter is still 24 cents flat and the pulse 18.

**2. By touch, Rest, Leave and most other buttons do nothing while a finger holds the drone.**

- Input: on a touch screen of 390 by 844, hold the Drone pad or the picture with one finger, and tap "Rest the termites" with another. Then tap Leave in the same way.
- Right answer: the termites rest, and Leave sets the trunk repeating, as R and N do while Space is held. README.md says "The pads and buttons do the same by touch", and has a rule for a breath that's still held at Leave. Rest is how a player keeps a voice at the moment of hearing it.
- What it did: nothing. After the tap on Rest the tree went from 7 tiles eaten to 20 in four seconds, and those can't be put back. Leave began no tree. With no other finger down, the same tap on Rest worked. Resume, a row's name, its repeat and rest switches and Longer were ignored too. The stopping notes work.

### For the owner to decide

- **A repeating tree may never reach a low note, and its row doesn't say so.** With B1 chosen and a drone on the third overtone, the eating ended at 65.8 Hz, and the row went on saying "to B1". In the rules, I droned eight trees for ten minutes on each overtone. On the third, one reached B1 and three reached C2. On the seventh, none reached either, and two reached C♯2. Leaning on the drone itself took all eight past B1. The hint suggests another overtone only for a front tree that isn't repeating. Should the row say that a tree is stuck?
- **With local storage full, a second tab can undo a stopped tree.** I stopped a tree on F♯2 in one tab, with 35 tiles eaten, played it for three seconds in the other, and closed both. It opened with 10 tiles eaten and no note. README.md allows this ("the last tab to save"), and the page does warn when it can't save, but the ticket's "in every tab" and "eaten wood never returns" don't hold there. One tab alone lost nothing.
- **A tab that's still running the build from before stopping notes eats a stopped tree.** Four seconds of droning there took a tree from "at F♯2" to "past F♯2", for good. Is that acceptable on the day of a release?
- **Damage can rest a tree although the spare copy is whole.** With the save cut short just after a trunk, or its note misspelled, the page said that it had opened the spare copy, but that tree was now resting, and so no longer on its way to its note. README.md says that the save "is made good". Should the spare copy's switch win, or the notice name the tree?

## 2027-01-08, a second look at the same build

I looked where the review above didn't, again in the built page in Chromium, with touch emulated and the sound measured. Its two bugs are still open, and I didn't try them again.

I tried pressing things twice, keys and held keys in the felling dialog, the focus after Leave and felling, a mouse released outside the window, a hidden tab, a frozen one, Back, a reload in mid-breath, a killed browser, blocked storage, plain http, high contrast, windows from 200 to 3840 pixels wide, and sample rates from 8 to 192 kHz. In the rules, I played on through four eaten-out trunks. Seven trees with phrases of 15 and 32 beats repeated for seven minutes in a steady 7 MB of the page's heap, and typically took under a fifth of the audio thread's time. Nothing panicked. I didn't try hours of repeating, or time the phrases at the speakers.

### Bugs, worst first

**1. A double click in the felling dialog plays the front tree, and can cost it its phrase.**

- Input: at 1366 by 768, have a full grove sounding, with the front tree repeating a kept phrase of 15 beats. Press another tree's axe, and double-click "Fell it". Then press N, to begin a tree in the room that you've made.
- Right answer: the named tree goes, and the front one keeps its phrase and goes on repeating, as it does after a single click. README.md says that felling "leaves the others as they were". The player only answered a question, and didn't mean to press on the picture.
- What it did: the second click played a blip on the front tree, which stopped repeating. N then replaced its kept phrase, for good, with that 60 ms blip in 32 beats of silence. The hint did offer the old phrase until N was pressed, but it spoke of a "new phrase" that the player never played. It happened with 60, 120 and 250 ms between the clicks, and by a double tap at 390 by 844.
- A double click on Cancel plays it too, and there a draft is lost at once, with no hint: a draft of 9 beats became a blip of one.

**2. After Back, two tabs can both sound the grove.**

- Input: open three tabs, A, B and C, on a grove of seven repeating trees that have all stopped. Resume in A, and then go to another page in that tab. Resume in B. In C, click another tree's name. Press Back in A, so that Chromium restores the page as it was left.
- Right answer: B sounds and A is paused. README.md says "Resuming the grove in one tab pauses it in the others", and that only one tab sounds.
- What it did: A and B both sounded at full level, each on its own count, and both buttons said Pause. They still did half a minute later. It happened in both runs, and in a third where six trees were resting and one had stopped. With the name clicked in B, and no third tab, A paused as it should.

### For the owner to decide

- **The termites eat while the sound is held back.** On a first visit by touch, I did as the page invites and held the picture. For all ten seconds there was no sound, since the browser waits for the finger to lift, and 28 tiles were eaten for good. The hint did say "Tap once to let the sound in". They also eat over plain http, where there's never a sound. SPEC.md has you "hear the voice change as the tiles fall". Should they wait for the sound, as they wait in a hidden tab?
- **A hoot can begin with a loud thump.** Drone on the third overtone for two and a half minutes, rest the termites, lean on the drone itself, and add F while holding Space. For about a tenth of a second the level jumps by up to 11 dB, and that one tree reaches the limiter. The hoot that follows is quieter than the drone. D jumps by 7 dB, or 11 with the mouth pursed. On the third overtone, the same keys add 3 dB at most. Is that an accent that you want? It needs an ear.
- **Each new take of a phrase adds an empty tree.** Leave is the only way to replace a kept phrase, and it begins another tree even if an untouched one is standing. I left one phrase and replaced it five times, and the grove was full, with six untouched trees. Should Leave go to an untouched tree if there is one?
- **In high contrast the strips are blank.** With forced colors emulated, a strip shows no beats, drones, pulses or low hoots, and nothing marks the front tree's row or the overtone that's leaned on. The picture and the switches can still be read. Should that mode be supported?
