# Reviews

## 2027-01-09, of 67da492
Three bugs, all on a phone or in a narrow window. None is in the routes, letters or purses. Each begins
on page 1, in a browser that has kept nothing. They were seen in Chromium, with simulated touches.

### Bugs, worst first
1. **A double tap on a name can tear up a treaty, and that's kept.**
   - Input: at 390 by 664, tap Lumley's name twice, at one place on the screen and 100 to 300 ms apart.
   - Right: Lumley's book opens, and there are still 27 treaties. README.md says that a click on a name
     only opens the book, and that opening one changes no route or kept page.
   - Seen: the page scrolls by 137 pixels between the taps, and says "Paravel and Corvane tear up their
     treaty." There are 26 treaties, and page 1 is saved that way. Undo is the way back, until a reload.
   - Rooke and Mirabel tear up other treaties at that size, and so does Marrow at 390 by 800. With a
     mouse at 800 by 700, a double click on Korvat tears up the one between Fennick and Sorrel.
2. **On a phone, the sender's name can hide all of the followed mail.**
   - Input: at 390 by 800, switch on Only this mail, tear up the treaty between Lumley and Mirabel,
     follow Tessaly to Mirabel, and wait 20 seconds.
   - Right: a heap of stamps by Tessaly, whose book says "24 for Mirabel". The ticket says that every
     letter of the followed mail has its stamp on the map until it's delivered. Marrow's heap does show.
   - Seen: no stamp can be made out anywhere on the map. The dark "from Tessaly" label lies over the
     heap. The tag says 36, which counts other mail too.
   - Going by the labels' boxes, a sender's name covers the middle of its heap on seven of the first ten
     pages at this size, on nine at 320 wide, and on none at 1280 by 640.
3. **After a tap on the map, choosing a sender can change the addressee too.**
   - Input: on a touch screen, choose Paravel in From, which swaps the ends. Tap Paravel's seal and then
     Tolvay's, so that the page follows Paravel to Tolvay. Choose Ister in From.
   - Right: Ister to Tolvay, as the same steps give with a mouse. README.md gives the other end back only
     if the list moves on before you leave it.
   - Seen: Ister to Paravel. "Their treaty" then changes the treaty of a pair that wasn't asked for.

### For the owner to decide
README.md allows both of these, and each loses a player's treaties for good.
- **A forgotten tab can write over a page, with no warning.** Open page 1 in two tabs, and make four
  changes in the first. Let the diplomats act in the second, and press Undo there. Neither tab says
  anything. When the first is reloaded, it says "As you left it." with the first 27 treaties, and Undo is
  disabled. Should a tab warn before it replaces treaties that it never showed?
- **Start over is saved at once, and a turn of the page empties Undo.** Sign a treaty, and press Start
  over, Turn the page and Turn back. The treaty is gone, and Undo is disabled. The three buttons are side
  by side. Should a page keep the treaties that Start over replaced?

### Tried, with nothing found
- Pages 1 to 1,499: all mail gets through, and the suggested treaty saves a detour of 9 or more.
- The proved rules, outside the browser, on 60 pages of 9,000 ticks with random changes and up to 1,777
  letters. That covered rule 2, the tally, the purses, each book's forecast, the settled routes, the
  stamps of Only this mail, labels at 290 by 220, and arcs under seals.
- In the browser: all 190 treaties, with Start over and Undo at stops; a full storage; a kept page that's
  cut short or is nonsense; page numbers past 2^53; memory over 40 turns of the page; a window of 60 by
  60; and some hundreds of random clicks and keys.
- The map, its line and Resume at eleven window sizes. They fit in all but 320 by 350, by 8 pixels.
