# Reviews

## 2027-01-08, at d1b9edd

One bug was found. The built page was driven in a real Chromium, and not in the tests' browser.

### Bug: when two tabs' walks end together, a thing that came home is lost

**Input.** Open two tabs in one window, and a third to switch to.
1. In tab A, diary 1, bookmark the move on 8.8.2.12.15. In tab B, diary 3, bookmark the move on 9.1.5.5.7.
2. In A choose Salt Caves. Switch to B, and choose Black Mere half a second after the first click. Switch to the third tab while he's still walking, and wait four seconds.
3. Go back to A, reload, and choose Home.

**The right answer** is "I saw no kettle at home. Only my spoon, my nightcap and my trunk." The ticket says that what he has picked up is home for good. README.md says so too, and that what's saved for one diary never costs another its progress.

**What it did.** In 3 of 9 tries, A said "My nightcap is home.", then dropped that report, and at Home said "I saw no kettle at home. Only my spoon and my trunk." Only diary 3's spoon was saved, and there was no warning.

- It happens within one diary too, and after tea. Solve diary 1, prove the nightcap and the pipe, get the Dragon's demand, and offer 9.8.10.6.25.2. Then choose Dragon’s Lair in A and Salt Caves in B, as above. In 6 of 9 tries one of the two wasn't home after a reload. In three of those he had said "I paid six sheep, and my pipe is home", and the store went back to 43 sheep.
- With both tabs in sight, clicks at the same instant lost a pickup in 4 of 4 tries, and clicks 20 or 100 ms apart in none of 4. With both hidden, clicks 0.8 seconds apart lost none in 6.
- It takes quick hands, and another walk gets the thing back if its bookmarks are still there. The two tests named "tabs that send him at once…" don't catch it.

### For the owner to decide

1. **Should he pick up the kettle's outer container before tea?** In diary 2, bookmark the moves on 7.6.4.12.26, 8.8.4.12.22 and 9.2.1.1.14, which prove the bathtub, and choose Crow Wood. He says "I saw no kettle in Crow Wood. Only my bathtub." and leaves it. The ticket has him take whatever is lying there and is proved. README.md's Choices explain why he doesn't, and the help mentions it, but his words are just those for an unproved thing, so a reader may look for a move that isn't missing. That container is in a wild place in 1,276 of the first 3,000 diaries.
2. **Should saved text that's cut short cost every diary its progress?** With the last three characters cut from the saved notes and pickups, diary 1 opened with no bookmarks and no pickup, and no warning, though only diary 3's entry was damaged. README.md's Choices allow this. It was done by hand, and no crash caused it.
3. **Does a tab on the previous release matter?** After a newer tab had picked up the nightcap, it still saw it in the Salt Caves, and fetched it again after tea. Nothing was lost or counted twice.

### Also tried, with nothing wrong

- Twelve diaries, including 23625 and 999999, were played to the second ending, against a separate model of the rules. Some proofs were left incomplete before tea, pickups' bookmarks were taken out, things were fetched in a random order, and best hauls were read from the page's figures.
- The browser was killed just after a pickup, an offer, a payment and the removal of a bookmark. Nothing was lost. With storage full, a pickup is gone after a reload, but the page warns that it wasn't saved.
- Progress from the previous release, a page that Back restores after another tab's pickup, the ending opening over the help, and garbled addresses.
- 66 random runs of clicks, keys, the wheel and Ctrl with the wheel, each followed by a reload or, where there was history, Back and Forward.
- The numbers in the words of 260,236 passages, from 150 diaries, against their figures. The longest of those were laid out in twelve windows from 320 to 1920 pixels wide. The worst overran its line by 3 pixels, at 600x900.

### Slips that the claims permit

The program makes neither of these. Each was planted in a scratch copy, where the claims of the file or folder that it's in were still proved. README.md now names the gap.

- `Pickups.things_home` can leave out the kettle after tea, and can list unproved things before it.
- `Recovery.is_home` can count the pipe as home though it was never fetched.

## 2027-01-08, a second review, at da5f2ff

No new bug was found. The code hasn't changed since the review above, so its bug and its questions still stand. The released page was driven in a real Chromium, and no other browser was tried.

### For the owner to decide

1. **Should the figures fit in a wider font?** README.md says that the layout is only tried with the test machine's fonts. That means Liberation Serif, and the page asks for three other fonts before it. Those weren't here to try, so Chromium was given just one of two others, and diary 1 was opened at its first page.
   - In DejaVu Serif Condensed, whose text is 14% wider, at 375x800, every century's boulders are cut off. The first century's +33,224 reads "+33,", and the paper can't be moved sideways.
   - In DejaVu Serif, 27% wider, at 390x800, that figure reads "+3", and the Moments button runs off the book. At 1280x720 the centuries' columns of figures overlap.
   - The years' and months' figures that were looked at still fit, and a best haul needs no larger ones. It's worth a look on a real phone.
2. **Should the page allow for a browser's larger text?** With Chromium's font size at 24 and its minimum at 18, at 1280x800, the centuries' figures are printed over each other and can't be read. Some of the map's names overlap too. The sentences can still be read.
3. **Should one ribbon cover another?** In diary 1, bookmark the moves on 1.3.2.4.5 (the nightcap, year 22) and 1.3.5.1.3 (the kettle, year 25), and reload. Less than a fifth of the nightcap's ribbon shows, at 1280x800 or 390x800, and a press on its middle goes to year 25. With all 41 moves bookmarked in diaries 1 to 3, the middles of 11 to 13 ribbons are covered at 1280x800, and one ribbon is wholly hidden at 844x390. The trails still lead to every bookmark.

### Also tried, with nothing wrong

- Diary 1 was played through a pickup, tea, a demand and a payment by keyboard alone, and again by touch alone at 390x800 with the processor slowed four times. Each moment was reached by zooming, and not by a link.
- The words of 181,136 passages, in and around every turn of diaries 500 to 599, were read by a separate checker that had only the text. He never used a thing that was away, or a neighbor, place or craft that he didn't know yet. Each move began where the last had ended, and each hint had the right things, count and kind of move.
- Drags that end off the paper, pinches between centuries and moments, the ending opening under a finger or a held mouse button, turning a phone, and the diary's first and last lines.
- Page Down or the down arrow held for up to 12 seconds, followed by a reload and Back. Keys over the help, and with Ctrl or Alt.
- Back to another diary during a walk, a reload during a walk, a frozen tab that wakes after another's pickup, a clock that's put back a month, and the diary after 999999. With site data blocked, the page plays on and warns that it can't save.
- Dark mode, forced colors, and whether each landmark can be pressed in six windows. Memory stayed level over 1,500 turns of the wheel, and the checksums in editions.tests also pass as JavaScript.
