# Reviews

## 2027-01-09, of 67da492
Three bugs, all on a phone or in a narrow window. None is in the routes, letters or purses. Each begins
on page 1, in a browser that has kept nothing. They were seen in Chromium, with simulated touches.

### Bugs, worst first
1. **A double tap on a name can tear up a treaty, and that's kept.**
   - Input: at 390 by 664, tap Lumley's name twice, at one place on the screen and 100 to 300 ms apart.
   - Right: Lumley's book opens, and there are still 27 treaties. README.md says that a click on a name
     only opens the book, and that opening one changes no route or kept page.
   - Seen: the page scrolls by 137 pixels between the taps, and says "Paravel and Corvane tear up their
     treaty." There are 26 treaties, and page 1 is saved that way. Undo is the way back, until a reload.
   - Rooke and Mirabel tear up other treaties at that size, and so does Marrow at 390 by 800. With a
     mouse at 800 by 700, a double click on Korvat tears up the one between Fennick and Sorrel.
2. **On a phone, the sender's name can hide all of the followed mail.**
   - Input: at 390 by 800, switch on Only this mail, tear up the treaty between Lumley and Mirabel,
     follow Tessaly to Mirabel, and wait 20 seconds.
   - Right: a heap of stamps by Tessaly, whose book says "24 for Mirabel". The ticket says that every
     letter of the followed mail has its stamp on the map until it's delivered. Marrow's heap does show.
   - Seen: no stamp can be made out anywhere on the map. The dark "from Tessaly" label lies over the
     heap. The tag says 36, which counts other mail too.
   - Going by the labels' boxes, a sender's name covers the middle of its heap on seven of the first ten
     pages at this size, on nine at 320 wide, and on none at 1280 by 640.
3. **After a tap on the map, choosing a sender can change the addressee too.**
   - Input: on a touch screen, choose Paravel in From, which swaps the ends. Tap Paravel's seal and then
     Tolvay's, so that the page follows Paravel to Tolvay. Choose Ister in From.
   - Right: Ister to Tolvay, as the same steps give with a mouse. README.md gives the other end back only
     if the list moves on before you leave it.
   - Seen: Ister to Paravel. "Their treaty" then changes the treaty of a pair that wasn't asked for.

### For the owner to decide
README.md allows both of these, and each loses a player's treaties for good.
- **A forgotten tab can write over a page, with no warning.** Open page 1 in two tabs, and make four
  changes in the first. Let the diplomats act in the second, and press Undo there. Neither tab says
  anything. When the first is reloaded, it says "As you left it." with the first 27 treaties, and Undo is
  disabled. Should a tab warn before it replaces treaties that it never showed?
- **Start over is saved at once, and a turn of the page empties Undo.** Sign a treaty, and press Start
  over, Turn the page and Turn back. The treaty is gone, and Undo is disabled. The three buttons are side
  by side. Should a page keep the treaties that Start over replaced?

### Tried, with nothing found
- Pages 1 to 1,499: all mail gets through, and the suggested treaty saves a detour of 9 or more.
- The proved rules, outside the browser, on 60 pages of 9,000 ticks with random changes and up to 1,777
  letters. That covered rule 2, the tally, the purses, each book's forecast, the settled routes, the
  stamps of Only this mail, labels at 290 by 220, and arcs under seals.
- In the browser: all 190 treaties, with Start over and Undo at stops; a full storage; a kept page that's
  cut short or is nonsense; page numbers past 2^53; memory over 40 turns of the page; a window of 60 by
  60; and some hundreds of random clicks and keys.
- The map, its line and Resume at eleven window sizes. They fit in all but 320 by 350, by 8 pixels.

## 2027-01-09, a second review, of 175e8a3
One more bug. The code is as it was, so the three above still stand. This time the built site was also
played in real time, in Chromium with a software GPU and simulated touches. Each case begins in a browser
that has kept nothing, on page 1 at 1100 by 640 unless it says otherwise.

### Bug
1. **With no GPU, a click on the blank map tears up a treaty that can't be seen, and that's kept.**
   - Input: sign "Ammery pays Orvia". Take the GPU away, as `tab.lose_gpu(missing_for: 60s)` does, and
     wait 4 seconds. The frame is empty but for "This page needs WebGPU." Click it at (366, 135) from its
     top left corner. Reload, as a player would to get the picture back.
   - Right: the 28 treaties that were left. README.md says to click a treaty to tear it up, and none was
     shown. A click on an empty frame shouldn't change the player's kept work.
   - Seen: "Lumley and Ister tear up their treaty." After the reload the page says "As you left it." and
     "With 27 treaties, 66 of the 380 routes are cut.", and Undo is disabled.
   - It's the same after Chromium's GPU process has crashed twice. In a browser that never had WebGPU,
     clicks at (468, 172) and (368, 152) tore up two treaties, and both were kept.

### For the owner to decide
README.md rules none of these out. The first five keep a change that the player may not have meant. The
headline names it, and Undo is the way back until a reload or a turn of the page.
- **The diplomats can change whose treaty an open list is about.** Watch for 30 seconds, open "Their
  treaty", which is about Orvia and Paravel, and wait for the diplomats' next change, 6 seconds later.
  The open list is rewritten. The line that was "Orvia and Paravel are equals" now signs "Corvane and Ebrin
  are equals". Should the diplomats wait while that list is open?
- **A drag that's dropped on one country's name can sign with another.** On page 2 at 390 by 800, drag
  from Tessaly's seal to the middle of Lumley's name. That signs "Tessaly pays Hesk", as the hint warns.
  It's the only such name on the first ten pages at that size. Should a name count as its own country?
- **Neither Escape nor leaving the map gives up a drag.** Zoom right in on Orvia with the wheel, drag from
  its seal out to the Undo button, press Escape and let go. That signs "Orvia pays Ebrin", as the hint
  warns, though Ebrin is out of view.
- **Two taps on one treaty can tear up two.** On page 7 at 390 by 800, tap twice on the middle of the
  treaty between Ebrin and Pell. The second tap tears up Nimue and Ebrin's, and cuts routes.
- **An arrow key in "Their treaty" signs each line that it passes.** Press Down twice to tear up Orvia and
  Paravel's treaty of equals, and then Undo once. They get "Orvia pays Paravel", and a second Undo is needed.
- **On the smallest phone, some treaties can't be tapped.** At 320 by 640, page 6 says "Try tearing up the
  treaty between Fennick and Pell." Each tap along that ribbon opens Pell's book or chooses a seal. By the
  labels' boxes, pages 3, 7 and 9 have such a treaty too, and none of the first ten has at 390 wide.
- **The arrow keys don't pan after a press of Zoom in,** until the map itself is given the focus. Three
  presses leave the view on the inner sea, with no stamp in it.

### Tried, with nothing found
- Leaving the site and coming Back, with and without the browser's back/forward cache. No list or switch
  was restored wrongly, and the kept page didn't change.
- A browser that blocks storage altogether: the player is told once, and turning back finds the work.
- One crash of the GPU process, after which the page went on. Dark mode.
- The diplomats left alone for four hours on page 1, and 90 minutes on pages 2 and 3, outside the browser.
  There were never over 539 letters, and mail was never cut for over 42 seconds together.
- In real time, 190 random treaties with Start over and Undo at stops, and 2,050 held letters that were
  then let go. Nothing hung, and all the held mail set out.
- On the first ten pages, any two countries with a long land border count as next door.
