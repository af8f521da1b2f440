# Mail by Treaty

This is a toy for seeing why traffic takes the way that pays, and not the shortest, much as it does
between internet providers. Twenty invented countries fill a page of a stamp album, and their stamps
stream along postal treaties. In a gold treaty one office, the customer, pays another, its supplier.
In a blue one the two are equals. No office sees the map. Each knows only the routes that its
neighbors have a reason to tell it of, so tearing up one treaty can send next-door mail around the
world, or strand it.

    stet run     # serves it at http://127.0.0.1:8080, for a browser that has WebGPU
    stet prove   # proves the claims
    stet test    # runs the tests, some of them in Chromium

How routes are chosen, and what becomes of each letter and penny, is proved for any treaties. The
picture, the words and the handling of clicks are only tested. The details of both follow the rules.

## An example of play
This is page 1, in a browser that has kept nothing. After each change, let the news finish
spreading.

1. Switch off **Let the diplomats meddle**, or they'll tear up the suggested treaty after 18
   seconds. If they already have, press **Start over** too. The line under the map says "With 27
   treaties, all mail gets through."
2. Click Orvia's seal and then Paravel's, near the bottom of the map, to follow the mail between
   them. The margin says "Direct, by one treaty".
3. Click the blue ribbon that joins them. The headline is "Paravel and Orvia tear up their treaty."
   The margin soon says "Next door, by 12 treaties", and you earn the stamp Around the World.
4. Click the name Orvia on the map to open its route book. Fennick's offer of 12 treaties is "Best",
   and Sorrel "Won't tell".
5. Click the gold ribbon between Lumley and Mirabel, near the top. The page now follows their mail,
   which is "Next door, and stranded". Letters heap up, and the line says "With 25 treaties, 192 of
   the 380 routes are cut."
6. Drag from Mirabel's seal to Lumley's. The headline is "Signed: Mirabel pays Lumley.", and the
   line soon says "With 26 treaties, all mail gets through."

## The rules
The first three are from the brief, SPEC.md, and the rest were decided here.

1. An office prefers a route through a customer, then an equal, then a supplier. Length only settles
   a tie.
2. An office never carries mail between two neighbors unless one is its customer, and tells of no
   route that would make it do so.
3. Every letter is delivered, traveling or visibly held.

### Treaties and routes
- A drag from a seal to another country signs a treaty, payer first, and a click on a treaty tears
  it up. The margin's lists change treaties from the keyboard.
- Any two countries may have a treaty, and offices may pay each other in a circle.
- Of two routes that are just as good, an office takes the one through the lower-numbered neighbor.
- The news of a change spreads in rounds. It's drawn as arcs, which are red if any route is
  withdrawn, or else green.

### Letters and money
- If a change of treaties forbids the crossing that a letter is on, it goes back to the office that
  it left. Tearing up a treaty behind it does that only if the carrier is left with no customer on
  either side.
- A letter that's held away from home for four seconds is flown back to its sender by pigeon, and
  counts as traveling. Otherwise an office that's no longer paid for it might keep it for ever. One
  that stale routes have led back to its sender's office is still carried mail, and waits too.
- People stop writing to a country while six of their letters to it are held, or 24 for the followed
  mail. No letter is ever thrown away, so those that come home join a heap whatever those limits. A
  heap of over a hundred may slide under its seal, but its tag counts them all.
- A customer pays its supplier a penny for each letter that crosses between them, either way. An
  office that's in profit has a gold rim.

### The followed mail
- You follow mail by clicking one seal and then another, or from the margin's lists. Its route gets
  a rose band, and countries that can't reach its addressee turn gray. The margin gives its sender's
  purse, and the reason for its route.
- After a change of treaties, the page follows the mail between those two countries. If several
  change at once, it follows the two that the headline names.
- While the reason is that an office won't carry the mail, the map has a barrier there.
- If the reason is a preference, it names the first office on the shortest chain, counting from the
  sender, that would turn that chain down even if it were offered. That office "knows a shorter way"
  if its book has an offer that's shorter than its route. If not, it prefers its own "to the shorter
  way through" the chain's next office.
- Choosing the same country for both ends swaps them. If that list moves on before you leave it, as
  it does under an arrow key, the other end is given back. That's only if nothing else has changed
  the followed mail since the swap, even to change it back.

### The diplomats, Undo and Start over
- While you just watch, the diplomats quarrel and make up. They go out when you change a treaty,
  choose mail to follow or press Undo.
- All that they change in one stay is one step of Undo. A stay that leaves the treaties as it found
  them is no step.
- Start over brings back the page's first treaties, and is one change like any other.

### Ways to look closer
You can show only the followed mail, open a route book, or stop for the news. None of these changes
a route, letter, purse or kept page, or sends the diplomats out. The two switches are off at first,
and stay as they're set until a reload.

#### Only this mail
- While it's on, the only stamps, pigeons and delivery rings are those of the letters from the
  followed sender to the followed addressee. Each of those has its stamp until it's delivered.
  Letters going the opposite way are other mail.
- It takes effect at once, even in a pause, and so does any change of the followed mail. It leaves
  the pause and the commemoratives alone. Switching off shows every stamp just where it would have
  been.
- Tags still count all the letters that an office holds, as rule 3 asks. A tag may then have no
  stamps by it, and a followed letter keeps its own place in the heap.

#### The route book
- An office's book opens when you click its name or tag, or choose it in the margin. One book is
  open at most, and its office is ringed on the map. A button, Escape, a reload or a turn of the
  page closes it.
- It's about the followed mail's addressee, and is true at every moment. It begins with the office's
  route or "No route", marked "Out of date" if the next round would change that. The addressee's own
  says "Delivered here" in place of a route and lines.
- Each neighbor by treaty has a line, with the first of these that's true:
  1. It "Knows no way" if it has no route, or its route's first treaty is gone.
  2. It "Leads back here" if its route calls at this office.
  3. It "Won't tell" if it isn't the addressee, and neither this office nor its next stop is its
     customer.
  4. It makes an offer. The one that the office prefers is "Best". Beside that, each other is "Less
     profitable", or else "Longer", or else "Loses the tie".
- Offers come first, best to worst, and then the rest by name. Unless a treaty changes first, the
  next round gives the office just its "Best" offer, or no route if it has none.
- Pointing at an offer, tapping it or focusing it traces it on the map in violet beads. It's traced
  as it was told, even across a treaty further on that's gone, where the followed route's band would
  stop.
- A book ends with the letters held at its office, by addressee, most first and then by name.
  Choosing an entry follows the mail from that office to that country, which does send the diplomats
  out.

#### Pausing, and stopping for the news
- A turn of the page ends a pause. So does a change of treaties, unless you stop for the news.
- While that switch is on, the page pauses at each change of treaties, whoever makes it, and the
  line under the map adds "The news sets out." It also pauses after each round that changes a route,
  and adds, for example, "Round 2 changed 36 routes." Those words go when the stop ends.
- Resume runs on to the next stop. Switching off leaves a pause in place.
- Rounds count from the latest change of treaties. Each of the 380 routes counts if it was gained,
  lost or altered. If the diplomats' change falls in the very tick of a round, there's one stop for
  both.
- At a stop, a ribbon still finishes being drawn or torn, so the map shows the treaties in force. If
  you change a treaty there, the letters whose crossings it forbids still go back at once.
- At a stop, arcs stand on a treaty wherever one office is about to tell the other something that it
  didn't in the last round, and point at the listener. So there are none for news that has been
  heard, for news whose treaty is gone, or for a change that's undone before anyone hears of it.
- Those arcs are clear of every seal, and of any that come the other way. They keep off names, tags
  and other treaties' arcs where there's room. While the switch is on, Resume sends them on from
  where they stood.

### The album
- Turning the page brings a new map, and you can turn back. Page numbers have no limit.
- There are six commemorative stamps to earn, for feats such as a route that calls at every office.
  One is awarded only while the news is settled, and only if you've changed a treaty on this page
  since it was opened and the diplomats were last let in.
- The browser keeps the commemoratives and which page is open. For each page it keeps the treaties
  and the followed mail as they stood just after your last change of treaties there. Undo and Start
  over are such changes, and the diplomats' work isn't.
- A reload or a turn of the page never loses a commemorative, or the treaties that you left on any
  page, unless you've been told that they can't be kept. If the browser refuses to keep something,
  you're told once, and the tab holds it until a reload.
- A page that you've changed reopens "As you left it.", with just the routes that its treaties
  settle on, mail on the move and the diplomats out. Its letters, purses and Undo start afresh.
- What can't be read counts as never kept, so if nothing can be, page 1 opens as for a newcomer. If
  only a part is spoiled, the rest is still found.
- Two tabs lose none of each other's commemoratives or pages. If both change one page, the later
  change's treaties are kept, whole. An open map never changes because of another tab, though the
  other's commemoratives appear, unannounced.
- A reload opens that tab's own page, and a new tab opens the page that was last turned to.

### Clicks on the map
- You can zoom in, and pan by dragging or with the arrow keys.
- A click on a name or a tag only opens its book, even over a treaty or within a seal's reach. A
  drag from there does what it would without the label.
- A double click or tap on the map does just what one would. After any click or tap there, another
  that begins within half a second and 10 pixels on the screen does nothing, whatever has come to
  lie there, even a control of the margin's. It may still begin a drag. A press of a zoom button
  isn't a click on the map, so two of those zoom twice.
- Without a GPU, the frame gives no hint and changes nothing. It ignores clicks, taps, drags, the
  wheel and the keys that pan and zoom, and gives up a drag that had begun, even if the map is back
  before you let go. Its notice is on a slip of paper, and the margin still works.

### Windows of different sizes
- With the whole map in view, each name and tag lies inside it, clear of the others, the seals, the
  zoom buttons and the middle of the followed sender's heap. That's for a map of at least 290 by 220
  pixels, as on a phone that's 320 wide. The smaller the map, the further a label may be moved from
  its office.
- On a map that's under about 635 pixels wide or 480 high, a tag is just its number until you zoom
  in.
- A book is in the margin, and is scrolled into view as it opens.
- Beside the map, the margin's notes scroll if they must. Its buttons stay in view in a window
  that's at least 320 pixels high, and Undo stays in view above a book in one that's at least 560.
- In a narrow or upright window, the whole page scrolls, a book comes straight under the map, and
  Pause and Resume are beside the line under the map. A low window has a smaller map, so that the
  whole map, the line and the button fit on the screen together.

## Its limits
- A second tab's change replaces a page without warning, and a turn of the page makes Start over
  final.
- A browser that crashes may lose its last minute of storage, which the page can't tell.
- The diplomats don't wait for an open list, so they may change whose treaty "Their treaty" is
  about. Each arrow key in that list signs a line.
- A drag signs what its hint says, even after Escape.
- The arrow keys pan only while the map has the focus.
- On the smallest phones, some treaties can't be tapped without zooming. On a map that's smaller
  than 290 by 220 pixels, a label that finds no room may overlap.

## What's proved
These hold for any treaties among all twenty offices, and any order of changes.

- **Routes.** Each round, an office takes the best route that it's told of, by rule 1, and tells
  just what rule 2 allows. No route calls anywhere twice. The routes settle within 60 rounds, on an
  answer that depends on the treaties alone. A sender then has a route exactly when some chain of
  treaties keeps rule 2, and no such chain begins with a kind of neighbor that it prefers.
- **Letters.** The letters posted equal those delivered, traveling and held, and one is delivered
  only to its addressee. Every crossing keeps rule 2, even while news is spreading, and a change
  sends back just the letters whose crossings it forbids. A letter follows its office's route
  whenever the treaties allow, and takes as long as the timetable says. No office calls back or
  keeps one whose next stop is its customer. A pigeon takes it exactly when another office sent it
  there, it can't go on, and it has waited four seconds. While the routes stay settled, every letter
  is delivered in the end, or comes to be held by a sender that has no route.
- **Writers.** Only they post letters, and never while six like it are held, or 24 for the followed
  mail. That mail's writer otherwise posts one every half second.
- **Money.** A customer pays its supplier a penny as a letter ends a crossing between them, a tick
  charges nothing else, and the purses add up to zero. An office loses no money by passing a letter
  on, if its two treaties stay the same meanwhile.
- **The news.** A page calls itself settled only when its routes are, and does so after a round that
  changes nothing. Until then the next round is at most 27 ticks away, and no change delays it. An
  office has news for a neighbor exactly when what it would tell it has changed, and that's a
  withdrawal exactly when it has stopped telling of some route. A round changes no route of an
  office that has no news and the same treaties.
- **Stops.** A running page stops after a tick exactly when the switch is on and that tick changed a
  treaty or a route. Rounds count from the latest change. A paused page takes no tick.
- **Play.** With the diplomats off, the treaties stay as you left them, and no tick lets them back
  in. Choosing two seals in turn follows the mail from the first to the second. A commemorative
  counts as earned exactly when the news is settled and its goal is met.
- **Books.** Each book but the addressee's has its office's route, and one true line for each
  neighbor by treaty, with the offers in order and rightly judged. It foretells the next round, and
  is out of date exactly when that would change the route. Its held letters are counted truly, most
  first, and add up to the tag's count.
- **The album.** Each of your changes is offered to the browser at once, as a record of just those
  treaties, which reads back as it was written. A page that's opened from it has those treaties,
  their settled routes, its followed mail and no diplomats.
- **The scene,** which is the list of things to draw, has one stamp for each letter, of its sender's
  country. With Only this mail on, it has just the followed mail's, and rings only at its addressee,
  just after a followed letter is delivered. A country is gray exactly when it has no route to that
  addressee, and an office has a gold rim exactly when it's in profit.
- **Labels.** Each label that finds room gets the size that it asked for, inside the map, and clear
  of the other such labels and of the places that it's told to avoid.

The proofs say nothing of the picture, so a stamp that's in the scene may still be hidden under a
name, a tag or a seal. Nor do they cover the markup, the handling of clicks and keys, or the loop
that runs each frame. They count in ticks, at 60 to a second, and take the timetable and which
countries are next door as the map gives them. Most are about calls that return, and indexes and
sums that aren't proved safe are checked at run time.

## What's only tested
Each of these is tested, and isn't proved. The tests in a browser use Chromium's software GPU and
simulated touches. No real GPU has been tried.

- **Routes.** The settled routes are compared with a model that sees the whole map. The margin's
  reasons, and which office they blame, are compared with a model of the shortest chains. A new page
  gets all mail through and has a long detour, on the first twenty pages and on others drawn at
  random. The search for such a map has no proved bound.
- **Letters.** People keep writing the mail that isn't followed, and the page gives the followed
  mail's writer the right time and the right mail. Each letter has its place in a lane, under a
  pigeon or in a heap, and its stamp keeps up with it.
- **Stops.** Your own changes stop the page, and a round's count of changed routes is right. A page
  that stops has the letters and purses of one that doesn't, at every tick. The news is turned into
  arcs that are on their treaties and clear, on pages and treaties drawn at random.
- **Books.** A click on a name or a tag finds its office, the book comes into view, and its orders
  by name are right. Neither a book nor a stop changes a kept page.
- **Only this mail.** It takes effect at once, keeps the followed mail's own rings and no other
  sender's, and leaves the page as it would have been. package.stet lets only the switch's view and
  the frame loop read it.
- **The album.** A page is filed under the right number and found again. An earned commemorative is
  put in the album, and those and the open page are kept. The tests cover two tabs, a full storage
  and a spoiled one, and keeping.tests plays two tabs at random beside a model.
- **Clicks and controls.** A second click or tap changes nothing, on pages, windows and targets
  drawn at random, and nor do random gestures without a GPU. A hint says what a single click would
  do, and a list gives the other end back only while its swap stands. The diplomats, Undo, Start
  over, pause, the notices and the example above have tests too.
- **Labels and layout.** Every label finds room by its office, avoids the right places and fits its
  words, on the first ten pages and on others drawn at random. Their widths are estimates, tried
  only in Liberation Serif. The buttons stay in view, and the map, its line and Resume fit a phone,
  at four sizes from 320 by 480 and 568 by 320 up.
- **All that's shown.** This includes the "visibly" of rule 3. The tests read the words, and look in
  the picture for each kind of thing that's drawn, once with over 700 letters held. The line under
  the map says that all mail gets through only when it does, and the barrier stands just while the
  margin says that an office won't carry the mail. That the notice of a missing GPU can be read was
  only seen in pictures.

## The code
It's in site/src, and the tests of each part are beside it.

| Where | What it does |
|-|-|
| rules/ | It has the treaties, routes, news, letters and purses, all in whole numbers. settling.stet and delivery.stet are proofs. |
| map/ | It invents the countries and their first treaties. |
| world.stet, pace.stet | They step one page, with its post, writers and diplomats, and pause it. |
| desk.stet | It holds the page's state, and all that the player can do to it. |
| presses.stet, pointer.stet | The first decides whether a press counts, and the second what it does. |
| display.stet, frames.stet | They find a GPU, and run each frame. |
| draw/ | It turns a world into a scene, and has the shaders. There are no image files. |
| lettering.stet, boxes.stet | They find room for the names and tags. |
| book.stet, reading.stet, sieve.stet | They say what's in a route book, which one is open, and whether other mail is shown. |
| album.stet, leaf.stet | They keep the album. A page's map is invented again from its number, so a change to map/ can put kept treaties on another map. |
| views/, words.stet | They have the markup and its sentences. |
| helpers/ | It has what the tests share: the first page, tabs, pointing, the margin, layout and the picture. |

The page uses Stet's look, icons, toasts, gestures, undo and zoom buttons. It leaves these parts:
- `Zoomable` scales markup, but the canvas is drawn afresh for each view, and a drag may be a
  treaty.
- Tooltips don't suit hints about parts of a canvas, and a commemorative's goal is always printed
  under the mounts.
- Gestures' `Taps` has limits that can't be set, and knows a double tap only as it lifts, when a
  list may have opened.
- With `storage.slot`, two tabs that save at once can lose a change, and `storage.records` isn't
  ready as the page opens. So the album uses `Storage`.
- For the route book, a dialog or a sheet would cover the map, and panes would change its size. Its
  lines are a short list of buttons in a fixed order, which needs no data table, and its only key is
  Escape, which needs no shortcuts widget.
