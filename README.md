# Mail by Treaty

Twenty invented countries fill a page of a stamp album, and their stamps stream along postal
treaties. In a gold treaty one office pays another, and in a blue one two are equals. No office sees
the map. Each knows only the routes that its neighbors have a reason to tell it of, so tearing up one
treaty can send next-door mail around the world, or strand it.

    stet run     # serves it at http://127.0.0.1:8080, for a browser that has WebGPU
    stet prove   # proves the rules
    stet test    # runs the tests, some of them in Chromium

## What you can do
- **Sign a treaty** by dragging from one seal to another country, payer first. **Click a treaty** to
  tear it up. The news spreads in green, or in red where a route is withdrawn.
- **Follow some mail** by clicking one seal and then another. Its route gets a rose band, countries
  that can't reach its addressee turn gray, and the margin says why it goes the way it does. While it
  says that an office won't carry the mail, the map has a barrier there. The margin's lists also let
  you follow mail, read its sender's purse and change treaties from the keyboard.
- **Switch on Only this mail** to clear the map of all mail but the one that you follow.
- **Open an office's route book** by clicking its name or tag, or by choosing it in the margin. It
  shows what each neighbor has told the office, and whom its held letters are for.
- **Stop for the news,** and step through it a round at a time with Resume.
- **Earn six commemorative stamps,** for feats such as a route that calls at every office.
- **Just watch.** Until you change a treaty or choose mail to follow, diplomats quarrel and make up.
- Zoom in on the stamps, and pan by dragging or with the arrow keys. Undo, pause, start over
  with the page's first treaties, turn the page for a new map, or turn back.

## Its rules
1. An office prefers a route through a customer, then an equal, then a supplier. Length only settles
   a tie.
2. An office never carries mail between two neighbors unless one is its customer, and tells of no
   route that would make it do so.
3. Every letter is delivered, traveling or visibly held.

The brief leaves these open, so they were decided here:
- If a change of treaties forbids the crossing that a letter is on, it goes back to the office that
  it left. Tearing up a treaty that's behind it does that only if it leaves the carrier with no
  customer on either side.
- A letter that's held away from home for four seconds is flown back to its sender by pigeon, and
  counts as traveling. Otherwise an office that's no longer paid for it might have to keep it for ever.
  One that stale routes have led back to its sender's office is still carried mail, and waits too.
- People stop writing to a country while six of their letters to it are held, or 24 for the mail that
  you follow. No letter is ever thrown away. Letters that come home join a heap whatever those limits,
  and a heap of over a hundred may slide under its seal. Its tag counts them all.
- A customer pays its supplier a penny for each letter that crosses between them, either way. An
  office that's in profit has a gold rim.
- Any two countries may have a treaty, and offices may pay each other in a circle.
- Of two routes that are just as good, an office takes the one through the lower-numbered neighbor.
- Where the margin's reason is a preference, it names the first office on the shortest chain, counting
  from the sender, that would turn that chain down even if it were offered. If its book has an offer
  that's shorter than its route, it "knows a shorter way". If not, it prefers its own "to the shorter
  way through" the chain's next office.
- A change of treaties ends a pause, unless you stop for the news. The page then follows the mail
  between those two countries. If several change at once, it follows the two that the headline names.
- Start over is one change like any other. All that the diplomats change in one stay is one step of
  Undo, and a stay that leaves the treaties as it found them is none. Undo sends the diplomats out.
- Choosing the same country for both ends of the followed mail swaps them. If that list moves on
  before you leave it, as it does under an arrow key, the other end is given back. That's only if
  nothing else has changed the followed mail since the swap, even to change it back.
- With the whole map in view, each name and tag lies inside it, clear of the others, the seals, the
  zoom buttons and the middle of the followed sender's heap. That's for a map of at least 290 by 220
  pixels, as on a phone that's 320 wide. On a smaller one, a label that finds no room may overlap. The
  smaller the map, the further a label may be moved from its office.
- On a map that's under about 635 pixels wide or 480 high, a tag is just its number until you zoom in.
- Beside the map, the margin's notes scroll if they must, and its buttons stay in view in a window
  that's at least 320 pixels high. In a narrow or upright window, the whole page scrolls.
- A commemorative is awarded only while the news is settled, and not until you've changed a treaty
  on this page, since it was opened and the diplomats were last let in.
- The album's page numbers have no limit.

## Clicks on the map
- A double click or tap on the map does just what one would. After any click or tap there, another
  that begins within half a second and 10 pixels on the screen does nothing, whatever has come to lie
  there, even a control of the margin's. It may still begin a drag. A press of a zoom button isn't a
  click on the map, so two of those zoom twice.
- Without a GPU, the frame gives no hint and changes nothing. It ignores clicks, taps, drags, the wheel
  and the keys that pan and zoom, and gives up a drag that had begun, even if the map is back before
  you let go. Its notice is on a slip of paper, and the margin still works.

## Only this mail
The switch is off at first, and stays as it's set until a reload. It changes what's shown, and never a
route, letter, purse, commemorative or kept page. It leaves the diplomats in, and a pause in place.
- While it's on, the only stamps, pigeons and delivery rings are those of the letters from the followed
  sender to the followed addressee. Each of those letters has its stamp until it's delivered. Letters
  going the opposite way are other mail.
- It takes effect at once, even in a pause, and so does any change of the followed mail. Switching off
  shows every stamp just where it would have been.
- Tags still count all the letters that an office holds, so that those are visibly held, as rule 3
  asks. A tag may then have no stamps by it, and a followed letter keeps its own place in the heap.

## The route book
One book is open at most, and its office is ringed on the map. A button, Escape, a reload or a turn of
the page closes it. To open one changes no route, letter, purse or kept page, and leaves the diplomats
in.
- It's about the followed mail's addressee, and is true at every moment. It begins with the office's
  route or "No route", marked "Out of date" if the next round of news would change that. The
  addressee's own says "Delivered here" in place of a route and lines.
- Each neighbor by treaty has a line, with the first of these that's true:
  1. "Knows no way": it has no route, or its route's first treaty is gone.
  2. "Leads back here": its route calls at this office.
  3. "Won't tell": it isn't the addressee, and neither this office nor its next stop is its customer.
  4. It makes an offer. The one that the office prefers is "Best". Beside that, each other is "Less
     profitable", or else "Longer", or else "Loses the tie".
- Offers come first, best to worst, and then the rest by name. Unless a treaty changes first, the next
  round gives the office just its "Best" offer, or no route if it has none.
- Pointing at an offer, tapping it or focusing it traces it on the map in violet beads. It's traced as
  it was told, even across a treaty further on that's gone. The followed route's band stops there.
- A book ends with the letters held at its office, by addressee, most first and then by name. Choosing
  an entry follows the mail from that office to that country, which sends the diplomats out.
- A click on a name or a tag only opens the book, even over a treaty or within a seal's reach. A drag
  from there does what it would without the label.
- The book is in the margin, and is scrolled into view as it opens. In a narrow or upright window it
  comes straight under the map. Beside the map, Undo stays in view above it in a window that's at least
  560 pixels high.

## Stopping for the news
The switch is off at first, and stays as it's set until a reload. Stopping changes no route, letter,
purse or kept page, and leaves the diplomats in.
- While it's on, the page pauses at each change of treaties, whoever makes it, and the line under
  the map adds "The news sets out." It also pauses after each round that changes a route, and adds, for
  example, "Round 2 changed 36 routes." Those words go when the stop ends.
- Rounds count from the latest change of treaties. Each of the 380 routes counts if it was gained, lost
  or altered. If the diplomats' change falls in the very tick of a round, there's one stop for both.
- Resume runs on to the next stop. Switching off leaves a pause in place, and a turn of the page ends
  one.
- At a stop, a ribbon still finishes being drawn or torn, so the map shows the treaties in force.
- At a stop, arcs stand on a treaty wherever one office is about to tell the other something that it
  didn't in the last round. They point at the listener, and are red if any route is withdrawn, or else
  green. So news that has been heard, or whose treaty is gone, has none, and nor has a change that's
  undone before anyone hears of it.
- The arcs are clear of every seal, and of any arcs that come the other way. They keep off names, tags
  and other treaties' arcs where there's room. While the switch is on, Resume sends them on from where
  they stood.
- In a narrow or upright window, Pause and Resume are beside the line under the map. A low window has a
  smaller map, so that the whole map, the line and the button fit on the screen together.

## What's kept
The browser keeps the commemoratives and which page is open. For each page it keeps the treaties and
the followed mail as they stood just after your last change of treaties there. Undo and Start over are
such changes, and the diplomats' work isn't.
- A reload or a turn of the page never loses a commemorative, or the treaties that you left on any
  page, unless you've been told that they can't be kept.
- A page that you've changed reopens "As you left it.", with just the routes that its treaties settle
  on, mail on the move and the diplomats out. Its letters, purses and Undo start afresh.
- Two tabs lose none of each other's commemoratives or pages. If both change one page, the later
  change's treaties are kept, whole. An open map never changes because of another tab, though the
  other's commemoratives appear, unannounced.
- A reload opens that tab's own page, and a new tab opens the page that was last turned to.
- What can't be read counts as never kept, so if nothing can be, page 1 opens as for a newcomer. If
  only a part is spoiled, the rest is still found.
- If the browser refuses to keep something, you're told once, and the tab holds it until a reload.

## Its limits
- A second tab's change replaces a page without warning, and a turn of the page makes Start over final.
- The diplomats don't wait for an open list, so they may change whose treaty "Their treaty" is about.
  Each arrow key in that list signs a line.
- A drag signs what its hint says, even after Escape.
- On the smallest phones, some treaties can't be tapped without zooming.
- The arrow keys pan only while the map has the focus.

## What's proved
These hold for any treaties among all twenty offices, and any order of changes. The files that are
named are in site/src.

**Routes** (rules/routes.stet, rules/settling.stet and rules/delivery.stet)
- An office tells a neighbor the way to itself, and tells of another route exactly when it has
  treaties on both sides and one of them is with a customer.
- In each round of news an office takes a route that it was told of, and the best by rule 1. It has
  one whenever it's told of any that doesn't lead back through itself. No route calls anywhere twice.
- The routes settle within 60 rounds of the last change, whatever the offices knew before. What they
  settle on depends on the treaties alone.
- A settled route reaches its addressee along treaties that are in force, and keeps rule 2 at each
  stop. If the map has any such way, the sender has a route. It likes that route's first stop at least
  as well as any other way's, by rule 1.

**Letters** (rules/letters.stet, rules/post.stet and rules/delivery.stet)
- At every moment, even while news is spreading, each letter that's crossing a treaty keeps rule 2
  under the treaties then in force.
- The letters posted equal those delivered, traveling and held. A letter leaves the post only at its
  addressee's office.
- Each tick moves each letter on once. It sets out only for the next stop on its office's route, and
  stays held only if there's no route or the treaties in force don't allow that step. A crossing or a
  flight takes just as long as the timetable says.
- A change puts just the given treaties in force. It sends back each letter whose crossing is now
  forbidden, and disturbs no other. Only rule 2 or the lack of a treaty forbids a crossing, so an
  office never calls back or keeps a letter whose next stop is its customer.
- A pigeon takes a letter exactly when another office sent it there, it can't go on, and it has been
  held for four seconds.
- While the routes stay settled, every letter is delivered in the end, or else comes to be held by a
  sender that has no route.

**Money** (rules/treaties.stet, rules/purses.stet and rules/post.stet)
- Both sides read a treaty the same way. A customer pays its supplier a penny as a letter ends a
  crossing between them, and a tick charges nothing else. The purses add up to zero.
- An office loses no money by passing a letter on, if its two treaties stay the same meanwhile.

**A page** (world.stet, writers.stet, commemoratives.stet, map/atlas.stet, and draw/)
- It calls itself settled only when its routes are. Until then the next round of news is at most 27
  ticks away, and no change of treaties cancels or delays it. After a round that changes nothing, the
  page calls itself settled.
- With the diplomats off, the treaties stay as you left them, and no tick lets the diplomats back in.
- Choosing two seals in turn follows the mail from the first to the second.
- Only the writers post letters, in one turn each tick. No letter is posted while six with the same
  sender and addressee are held, or 24 for the followed mail. Letters that were on their way can still
  join a heap.
- The followed mail's writer posts a letter every half second, unless 24 are held. That the page gives
  it the right time and the right mail is only tested.
- A commemorative counts as earned exactly when the news is settled and its goal is met.
- With Only this mail off, each frame's scene has one stamp for each letter, of its sender's country,
  however many there are. With it on, the scene has just the stamps of the followed mail's letters, as
  they would be with it off.
- With it on, delivery rings appear only at the followed addressee, just after a followed letter is
  delivered. That none of those rings is for another sender's letter is only tested.
- In the scene, a country is gray exactly when it has no route to the followed addressee, and an office
  has a gold rim exactly when it's in profit.

**The route book** (book.stet and rules/post.stet)
- At any moment, a book has its office's route, and one line for each neighbor by treaty and nobody
  else. The addressee's has none. Each line has the neighbor's role and the first of the four answers
  that's true, and an offer has just that neighbor's route.
- Offers run from best to worst. Only the first is "Best", and each other has the true reason that it
  loses.
- Unless a treaty changes first, the next round gives the office just its first offer, or no route if
  it has none. The book is out of date exactly when that differs from the route that it has.
- Its held letters are counted truly, with one entry for each addressee and the most first, and they
  add up to the office's count for its tag. The orders by name, here and in the lines, are only tested.

**Stopping for the news** (pace.stet, world.stet and rules/news.stet)
- A running page stops after a tick exactly when the switch is on and that tick changed a treaty or a
  route. Rounds count from the latest change of treaties. That your own changes stop it, and the number
  of routes that a round is said to have changed, are only tested.
- While the page is paused, it takes no tick, so its routes, letters and purses stand still. If you
  change a treaty at a stop, the letters whose crossings it forbids still go back at once.
- An office has news for a neighbor by treaty exactly when what it would tell it has changed since the
  last round. The news is a withdrawal exactly when it has stopped telling of some route. Turning the
  news into arcs is only tested.
- If an office has no news coming, and its treaties are as they were in the last round, the next round
  changes none of its routes.

**The album** (leaf.stet, album.stet, desk.stet and world.stet)
- Each of your changes of treaties is offered to the browser at once, as a record of just those
  treaties, and that record reads back as it was written. Filing it under the right page, and finding
  it again, are only tested.
- A page that's opened from such a record has just its treaties and followed mail, the routes that
  those treaties settle on, and no diplomats. All that's proved above holds for it too.

**Names and tags** (boxes.stet)
- Each label that finds room gets a box of the size that it asked for, inside the map, and clear of the
  other such boxes and of the places that it's told to avoid. That those places are the seals, the zoom
  buttons and the middle of the followed sender's heap, that every label finds room, and that the words
  fit their boxes, are only tested.

The proofs stop at the scene, which is the list of things to draw in a frame. They say nothing of the
picture, so a stamp that's in the scene may still be hidden under a name, a tag or a seal. Nor do they
cover the markup, the handling of clicks and keys, or the loop that runs each frame. They count in
ticks, at 60 to a second. They take the timetable, and which countries are next door, as the map gives
them. Most are about calls that return: indexes and sums that aren't proved safe are checked at run
time.

## What's only tested
- That the settled routes are those that a model with a view of the whole map finds.
- That a new page gets all mail through and has a long detour, on the first twenty pages and on others
  drawn at random. Its search for such a map has no proved bound.
- That the margin's reasons are true, against a model of the shortest chains, and their wording. That
  includes that an office is blamed for a preference only if every one before it would take the chain.
- Where a letter's place is on the map, in its lane, under its pigeon or in its office's heap, and that
  its stamp moves toward that place and keeps up with it.
- That people keep writing the mail that isn't followed.
- That commemoratives and the open page are kept, and what happens with two tabs, a full storage or a
  spoiled one. site/src/keeping.tests plays two tabs at random beside a model. A browser that crashes
  may lose its last minute of storage, which the page can't tell.
- That the labels are clear and by their offices, on the first ten pages and on others drawn at random,
  and that the buttons are in view. The labels' widths are estimates, tried only in Liberation Serif.
- That the gazette says all mail gets through only when it does, and that a hint says what a single
  click would do.
- That opening a book or stopping for the news leaves the kept pages alone, and that a page that stops
  has the letters and purses of one that doesn't, at every tick.
- That Only this mail takes effect at once, keeps the followed mail's own rings, and leaves the page as
  it would have been. package.stet lets only the switch's view and the map's read the switch.
- That the arcs at a stop are on their treaties, and clear of the seals and of those that come the other
  way, on pages and treaties drawn at random. That the map, its line and Resume fit a phone, at four
  sizes from 320 by 480 and 568 by 320 up.
- That a click on a name or a tag finds its office, that a book is brought into view, and that the map
  has a barrier just while the margin says that an office won't carry the mail.
- That a second click or tap changes nothing, on pages, windows and targets drawn at random, and that
  random gestures change nothing without a GPU. That the notice can be read was only seen in pictures.
- That a list gives the other end back only while its swap stands.
- The notices, the diplomats, Undo, Start over, pause, and that a commemorative that's earned is put
  in the album.
- All that's shown, and so the "visibly" of rule 3. site/src/app.tests looks in the picture for the
  map, seals, ribbons, stamps, heaps, news, rings, pigeons and the followed route, and reads the text.
  The tests in draw/ look for a book's ring, a traced offer, the barrier and the arcs at a stop. One
  test holds over 700 letters. That's on Chromium's software GPU, and no real one has been tried.

## The code
It's in site/src.

| | |
|-|-|
| rules/ | Treaties, routes, letters and purses, all in whole numbers. settling.stet and delivery.stet are proofs |
| map/ | Invents the countries and their first treaties |
| world.stet | Steps one page: the post, its writers and its diplomats |
| pace.stet | Pauses it, by hand or for the news |
| book.stet, reading.stet | What an office's route book says, and which one is open |
| sieve.stet | Whether only the followed mail is shown |
| draw/ | Turns a world into a scene, and has the shaders. There are no image files |
| desk.stet, pointer.stet | The page's state, and what the player does to it |
| clicks.stet | Keeps the second half of a double click from the map and from every control |
| album.stet, leaf.stet | What the browser keeps. A page's map is invented again from its number, so a change to map/ can put kept treaties on another map |
| lettering.stet, boxes.stet | Finds room for the names and tags |
| views/, words.stet | The markup, and its sentences |

It uses Stet's look, icons, toasts, gestures, undo and zoom buttons. It leaves `Zoomable` itself,
which scales markup, since the canvas is drawn afresh for each view and a drag may be a treaty. It
leaves tooltips too: the map's hints are about parts of a canvas, and a commemorative's goal is
always printed under the mounts. It leaves gestures' `Taps`, whose limits can't be set, and which
knows a double tap only as it lifts, when a list may have opened. It uses `Storage` and not
`storage.slot`, in which two tabs that save at once can lose a change, or `storage.records`, which
isn't ready as the page opens.

The route book isn't a dialog or a sheet, which would cover the map and keep the player from it. It
leaves the data table, since its lines are a short list of buttons in an order that the rules fix, and
the shortcuts widget, since its only key is Escape. It leaves panes, so that the map keeps its size.
