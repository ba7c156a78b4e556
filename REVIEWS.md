# Reviews

## 2027-01-09, at 7f28ca2

I tried the built page in Chromium, by mouse, finger and keys, from 360 to 1280 pixels wide: doing
things twice, keys under each dialog, two windows, a killed browser, full storage, damaged saves,
saves from two older versions, leaving just as a larva flies, discarding a drawing and undoing that,
and twelve larvae left unfed for two hours and then fed until they flew. I measured slopes, grains
and a shake from the saved sand. I also ran 24 trays through 400 random steps each, of tools,
tweezers, shakes and reloads, with no panic. No proved rule failed.

### Bugs

**1. A double click on Cancel or Shake also uses the chosen tool on the tray.**

- Input: at 1280 by 800, pause, choose Level sand, pick the Scoop and press Shake level. Then
  double-click Cancel, with 130 ms between the clicks. A double tap at 390 by 844 does the same.
- Right answer: the tray is as it was, since "Cancel or Escape changes nothing". After a double
  click on Shake it's level, since a shake "leaves no pit, heap or furrow" and "the tweezers keep
  what they hold". The keeper aimed only at the button.
- What it did: it scooped a hollow where the button had been, and saved it. Fine grains fell from
  27,033,600 to 27,031,857. After Shake, the depths ran from 1,048 to 1,100.
- With the Larva tool, which is the one that a page opens with, either button adds a larva. With a
  larva in the tweezers, Shake sets it down there. A double click on Level sand, under New tray,
  likewise gives a tray that has a larva in it.

### For the owner to decide

README.md allows these, or doesn't speak of them, but each could hurt or puzzle a keeper.

1. **Should a click that does nothing be able to turn time back?** I left one window paused, and ran
   another at 8× for twenty seconds. In the paused one I clicked empty sand with the tweezers. That
   counts as a change, so the running window went from 3:05 back to 0:27 with no notice. It lost 18
   catches, and two larvae that had flown came back. By README.md, they'll keep their first
   drawings, whatever life they go on to have.
2. **Should a running window empty another's tweezers?** A larva that I held in a paused window was
   put back within about thirty seconds, with no notice, though I changed nothing in the other.
3. **Should the keeper be told of a change that's lost?** I changed two paused windows once each,
   within a second. Neither took up the other's tray, and 35 seconds later they still differed, with
   no notice in either of which was saved.
4. **Should a larva that's set down by a wall dig close by?** The hint says "It will dig close by",
   and README.md only that it tries to. On empty Level sand, 75 of 100 that were set down three
   cells from a wall dug over 25 cells away, and from a corner 97 did, as far off as 84 cells. From
   the middle, none dug over 9 cells away.
5. **Should the page say at once that a saved tray can't be read?** It opens with a fresh Riverbank
   and no notice. The notice comes with the first save, which in a paused page waits for a change.
6. **Should a full jar always fit at 1280 by 800?** After 300 larvae, names are like "Doodle 11".
   Twelve of those, from a save that I wrote by hand, take two rows and push the tallies below the
   window. The shorter names that I tried all fit.

## 2027-01-09, at d70d947

The code is as it was for the review above, so I looked elsewhere, and didn't try its bug again. In
the built page, in Chromium with emulated touch, I tried phones held sideways, widths from 320 to
2560, double clicks that open a dialog, clicks outside one, interrupted pours, held and shifted
keys, filling the jar by finger, notices over an open drawing, downloading, two discards and their
undos, 1,500 drawings, a drawing of 100 pits on one spot, blocked storage, the Back button, a slow
processor and a crashed tab. In tests that I didn't commit, I ran full trays on thin, brim-deep,
mixed and coarse sand, fed larvae by hand, and set them on a heap in a bare tray. Nothing panicked.

### Bugs

**1. On a phone held sideways, the page can get stuck on the tray, and each try to scroll uses the
tool.**

- Input: open the page by touch at 844 by 390. Flick up from the toolbar, 150 pixels in 160 ms, to
  see the rest of the tray. Then swipe up or down, in the middle or two pixels from either edge.
- Right answer: some swipe scrolls on to the jar, the list and the drawings, or back to the tools
  and Pause. The page is made for fingers and phones, and none of its controls is now in view.
- What it did: the flick stopped 309 pixels down, where the tray, 825 by 561, fills the screen from
  top to bottom. None of four swipes moved the page, even those in the margins beside the tray. Each
  added a larva, from five to nine. After a reload the page was in the same place, with all nine.
  Turning the phone upright freed it.
- With the tray scrolled to fill the screen, 667 by 375 and 915 by 412 are stuck in the same way.

**2. A larva that flies again just as the page opens replaces its first drawing.** The harm is
small: all that I saw change was the time that it flew, and so its place in the album.

- Input: open, paused, a saved tray in which Sirocco has two seconds left in its cocoon. (I set that
  time by hand, in a real save.) Choose 8×, and let it and ten others fly. Crash the tab after six
  seconds, before the next save, and open the page again.
- Right answer: the album is as it was. README.md says "A larva that flies again, after a crash or
  in another window, keeps its first drawing."
- What it did: Sirocco's drawing was saved again with a later time, and went from the last place in
  the album to the first. The others kept theirs. It did so in all six tries, with from 4 to 60
  ticks left in the cocoon.

### For the owner to decide

1. **Should holding P pause just once?** Each repeat of the key switches between Pause and Resume,
   so a long press can leave the tray running. A held Enter on the tray sets down just one larva.
2. **Should notices be able to hide the whole tray in a narrow window?** In a Crowded house with
   five doors, Swarm and 8×, ten larvae flew within a few seconds. At 390 by 664, their ten notices
   covered the tools, the tray and the jar.
3. **Should the guide say that feeding by hand needs fine sand, or good aim?** It says "you can feed
   a larva by setting one down in its pit". Of 24 ants that I put five cells from the jaws, all were
   caught on fine sand, 7 on an even mix, and 6 on coarse. From a cell and a half, all were caught
   on each.
