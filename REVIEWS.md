# Reviews

## 2027-01-09, of 83d4565

I played the built page in Chromium by mouse and keys, and briefly by touch at a phone's size. I
solved the twelve puzzles and three wild ones. I compared counts or pixels after waiting, skipping,
Undo, relighting, pouring again and bringing back a try. I tried double clicks, drags off the glass,
damaged links and one of 3,000 swings, storage that was full, blocked or cut short, two tabs, a
frozen tab and Back. Some 3,400 random steps in two tabs lost no grain and showed no error. I didn't
try a killed browser, an older version of the page, or another browser.

### Bug

**1. Keep it loses a card, if two look-alike cards are put back in the order they were deleted.**

1. With an empty gallery, open `?drawing=amber_60.310.0.0.240.2000`, skip to the end and press Save.
2. Choose the Jade lamp, and press Save again.
3. In the gallery, choose Jade on Drawing 1. There are now two Jade cards.
4. Delete Drawing 2, and then Drawing 1.
5. Within ten seconds, press Keep it on the older toast, and then on the other.

- *The right answer* is two cards. README.md says of such cards that "both cards stay, and each is
  still relit, deleted and put back by itself". Both do come back if the newer toast goes first.
- *The page* has one card, also after a reload. The second Keep it does nothing and says nothing.
- It also happens if step 3 is left out, and the Jade card is given Amber between the two presses.
- The harm is small, since the card that's left has the same swings.

### For the owner to decide

I saw each of these. README.md allows them or doesn't say, so they aren't counted as bugs.

- **Once "Your changes couldn't be saved" is dismissed, more failures of that kind are silent** until
  a save has worked. With storage full, relight a card, dismiss the notice, and relight another over
  a minute later. It shows its new lamp with no notice, though the ticket has "If it can't be saved,
  the page says so". The browser does ask before leaving. It doesn't for puzzles: solve puzzle 1,
  dismiss, and solve puzzle 2. That's marked as solved, with only "Some tries aren't saved yet"
  beside it, and a reload loses both solutions without asking.
- **Taking back two deletions can reorder and renumber the gallery.** Of three drawings, delete the
  oldest, then the next, and press Keep it in that order. Drawings 1 and 2 have changed places.
- **Save can reorder drawings whose saves failed.** Save two with storage full, pour the older one
  again, make room and press Save. It goes ahead of the newer one.
- **A solved wild puzzle can't be opened again.** After solving 13, the wild button always opens 14.
  The tries on 13 stay in storage, where nobody can bring them back.
- **Some damage gives another drawing without a word.** A link that's cut from `….240.2000` to
  `….240.20` pours a hundredth of the sand. A stored drawing whose `pull_y` is misspelled is read as
  having 0 there, and the next save stores it so, keeping the old text in `gallery.replaced`.
- **The limits in README.md that I tried are as it says.** Two tabs that saved at the same instant
  lost a drawing five times in five, and never when 30 ms apart. Three hints that there was no room
  for were forgotten by a reload, and the puzzle was then marked as unaided. One tap on the glass
  drops the rest of a friend's drawing, whose link has already left the address bar. A reload while
  a swept drawing is being offered back loses it without asking.

## 2027-01-09, a second look, of 8e57277

The code is as it was above, so that bug is still open. I played the released page in Chromium,
looking where the first review didn't. These all worked:

- What three older versions had saved (dbc74d8, 4f51d7b and 971fc93) opened with the same pixels,
  records and tries. A relit card kept its lamp through a rollback to each of them.
- Galleries of 300 and 3,000 drawings, 11,000 tries on a slowed processor, twenty trips to the
  gallery and back, and a worker script that wouldn't load.
- Three downloads at once just after a relight, which matched their cards pixel for pixel. Copying a
  link over plain HTTP, and opening links that had other parameters added.
- A damaged gallery or progress with storage full, and a gallery damaged twice. No text was lost.
- A pen, a second finger, a shaky tap, turning the screen during a drag, a hint during a swing,
  Put it back over another unsaved drawing, and reduced motion.

I didn't try another browser, a real phone or a screen reader.

### Bug

**1. After the browser's graphics restart, the glass and the gallery's pictures stay blank.** That
can happen when a graphics driver resets. I forced it, in a Chromium with accelerated canvases
(`--use-gl=angle --use-angle=swiftshader --enable-unsafe-swiftshader --ignore-gpu-blocklist
--enable-gpu-rasterization`).

1. Open `?drawing=jade_60.310.0.0.240.2000`, and skip to the end. In another window, open a gallery
   that has some drawings.
2. Send the DevTools command `Browser.crashGpuProcess`, and wait.
3. In the first window, press Mirror.

- *The right answer* is the same sand and pictures as before, since no grain has moved.
- *The page* shows no table or pendulum after step 2, and every card is an empty frame, even half a
  minute later. Step 3 brings back the pendulum, but over unlit glass with no sand on it, while the
  count says "On the glass 200,000". There's no message.
- The harm is small, since nothing is lost, though it looks as if it were. Choosing another lamp
  brings back the glass, and opening the gallery again brings back its pictures.

### For the owner to decide

I saw each of these. README.md allows them or doesn't say, so they aren't counted as bugs.

- **On a short phone, the sand pours out of sight.** At 375 × 553, 320 × 568 and 667 × 375, scroll
  down to a puzzle's Release and press it, or press Pour it again on the sixth of eight cards. The
  whole glass is above the top of the window. At 360 × 640 and 390 × 800 it stays in sight.
- **With forced colors, as in Windows' contrast themes, the bulbs are blank.** A card's three other
  lamps are empty circles that look alike. Among the puzzles' numbers, one that was solved with hints
  looks unsolved, and one that was solved unaided is only bold.
- **Some keyboard layouts lose the keys.** `]` doesn't work when it's typed with Option, as on a
  German Mac, or with an AltGr that's reported with Ctrl and Alt. Nor does the R key on a Russian
  layout. I sent made-up key events for these. The sliders and buttons do the same jobs.
- **A killed browser loses a save, as README.md says.** A drawing that was called Saved was gone if
  the browser was killed within a second, and was kept if that was 8 or 70 seconds later.
