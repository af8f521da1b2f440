# Mail by Treaty

Twenty invented countries fill a page of a stamp album, and their stamps stream along postal
treaties. In a gold treaty one office pays another, and in a blue one two are equals. No office sees
the map. Each knows only the routes that its neighbors have a reason to tell it of, so tearing up one
treaty can send next-door mail around the world, or strand it.

    stet run     # serves it at http://127.0.0.1:8080, for a browser that has WebGPU
    stet prove   # proves the rules
    stet test    # runs the tests, some of them in Chromium

## What you can do
- **Sign a treaty** by dragging from one seal to another country, payer first. **Click a treaty** to
  tear it up. The news spreads in green, or in red where a route is withdrawn.
- **Follow some mail** by clicking one seal and then another. Its route gets a dark band, countries
  that can't reach its addressee turn gray, and the margin says why it goes the way it does. The
  margin's lists also let you follow mail and change treaties from the keyboard.
- **Earn six commemorative stamps,** for feats such as a route that calls at every office. They last
  until the page is reloaded.
- **Just watch.** Until you change a treaty or choose mail to follow, diplomats quarrel and make up.
- Zoom in on the stamps, undo, pause, or turn the page for a new map.

## Its rules
1. An office prefers a route through a customer, then an equal, then a supplier. Length only settles
   a tie.
2. An office never carries mail between two neighbors unless one is its customer, and tells of no
   route that would make it do so.
3. Every letter is delivered, traveling or visibly held.

The brief leaves these open, so they were decided here:
- If a change of treaties forbids the crossing that a letter is on, it goes back to the office that
  it left.
- A letter that's held away from home for four seconds is flown back to its sender by pigeon, and
  counts as traveling. Otherwise an office that's no longer paid for it might have to keep it for ever.
- People stop writing to a country while six of their letters to it are held, or 24 for the mail that
  you follow. No letter is ever thrown away.
- A customer pays its supplier a penny for each letter that crosses between them, either way. An
  office that's in profit has a gold rim.
- Any two countries may have a treaty, and offices may pay each other in a circle.

## What's proved
These hold for any treaties, and any order of changes. The claims are in site/src/rules.
- An office tells a neighbor the way to itself, and tells of another route exactly when it has
  treaties on both sides and one of them is with a customer.
- In each round of news an office takes a route that it was told of, and the best by rule 1. It has
  one whenever it's told of any that doesn't lead back through itself.
- If a round of news changes nothing, every route reaches its addressee along treaties that are in
  force, and keeps rule 2 at each stop.
- At every moment, even while news is spreading, each letter that's crossing a treaty keeps rule 2
  under the treaties then in force.
- The letters posted equal those delivered, traveling and held. A letter leaves the post only at its
  addressee's office.
- When a letter is moved on, it sets out only for the next stop on its office's route, and stays held
  only if there's no route or the treaties in force don't allow that step.
- Both sides read a treaty the same way. The purses add up to zero, and no pair of treaties that an
  office will carry between leaves it out of pocket.

It's also proved, in site/src/draw/flock.stet, that each letter in the post is given a stamp to draw.

## What's only tested
- That the news does settle, and on the routes that a model with a view of the whole map finds.
- That every letter whose sender has a route is delivered in the end.
- That a new page gets all mail through and has a long detour, on the first twenty pages.
- The margin's reasons, the notices, when fees are charged, the diplomats and the commemoratives.
- All that's shown, and so the "visibly" of rule 3. site/src/app.tests looks in the picture for the
  map, seals, ribbons, stamps, heaps, news, rings, pigeons and the followed route, and reads the text.
  That's on Chromium's software GPU, and no real one has been tried.

## The code
It's in site/src.

| | |
|-|-|
| rules/ | Treaties, routes, letters and purses, all in whole numbers |
| map/ | Invents the countries and their first treaties |
| world.stet | Steps one page: the post, its writers and its diplomats |
| draw/ | Turns a world into a scene, and has the shaders. There are no image files |
| desk.stet, pointer.stet | The page's state, and what the player does to it |
| views/, words.stet | The markup, and its sentences |

It uses Stet's look, icons, toasts, gestures, undo and zoom buttons. It leaves `Zoomable` itself,
which scales markup, since the canvas is drawn afresh for each view and a drag may be a treaty. It
leaves tooltips too: the map's hints are about parts of a canvas, and a commemorative's goal is
always printed under the mounts.
