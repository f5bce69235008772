# Reviews

## 2027-01-09, of 83d4565

I played the built page in Chromium by mouse and keys, and briefly by touch at a phone's size. I
solved the twelve puzzles and three wild ones. I compared counts or pixels after waiting, skipping,
Undo, relighting, pouring again and bringing back a try. I tried double clicks, drags off the glass,
damaged links and one of 3,000 swings, storage that was full, blocked or cut short, two tabs, a
frozen tab and Back. Some 3,400 random steps in two tabs lost no grain and showed no error. I didn't
try a killed browser, an older version of the page, or another browser.

### Bug

**1. Keep it loses a card, if two look-alike cards are put back in the order they were deleted.**

1. With an empty gallery, open `?drawing=amber_60.310.0.0.240.2000`, skip to the end and press Save.
2. Choose the Jade lamp, and press Save again.
3. In the gallery, choose Jade on Drawing 1. There are now two Jade cards.
4. Delete Drawing 2, and then Drawing 1.
5. Within ten seconds, press Keep it on the older toast, and then on the other.

- *The right answer* is two cards. README.md says of such cards that "both cards stay, and each is
  still relit, deleted and put back by itself". Both do come back if the newer toast goes first.
- *The page* has one card, also after a reload. The second Keep it does nothing and says nothing.
- It also happens if step 3 is left out, and the Jade card is given Amber between the two presses.
- The harm is small, since the card that's left has the same swings.

### For the owner to decide

I saw each of these. README.md allows them or doesn't say, so they aren't counted as bugs.

- **Once "Your changes couldn't be saved" is dismissed, more failures of that kind are silent** until
  a save has worked. With storage full, relight a card, dismiss the notice, and relight another over
  a minute later. It shows its new lamp with no notice, though the ticket has "If it can't be saved,
  the page says so". The browser does ask before leaving. It doesn't for puzzles: solve puzzle 1,
  dismiss, and solve puzzle 2. That's marked as solved, with only "Some tries aren't saved yet"
  beside it, and a reload loses both solutions without asking.
- **Taking back two deletions can reorder and renumber the gallery.** Of three drawings, delete the
  oldest, then the next, and press Keep it in that order. Drawings 1 and 2 have changed places.
- **Save can reorder drawings whose saves failed.** Save two with storage full, pour the older one
  again, make room and press Save. It goes ahead of the newer one.
- **A solved wild puzzle can't be opened again.** After solving 13, the wild button always opens 14.
  The tries on 13 stay in storage, where nobody can bring them back.
- **Some damage gives another drawing without a word.** A link that's cut from `….240.2000` to
  `….240.20` pours a hundredth of the sand. A stored drawing whose `pull_y` is misspelled is read as
  having 0 there, and the next save stores it so, keeping the old text in `gallery.replaced`.
- **The limits in README.md that I tried are as it says.** Two tabs that saved at the same instant
  lost a drawing five times in five, and never when 30 ms apart. Three hints that there was no room
  for were forgotten by a reload, and the puzzle was then marked as unaided. One tap on the glass
  drops the rest of a friend's drawing, whose link has already left the address bar. A reload while
  a swept drawing is being offered back loses it without asking.
