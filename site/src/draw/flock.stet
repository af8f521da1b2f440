// Where the stamps are on the map. The rules say where each letter is, and its stamp flutters after
// it, so that nothing jumps when a letter turns a corner, is called back or joins a heap.
import shading { Vec2, direction, exp, mix, random, sin, sqrt }
import ../rules/letters { Letter }
import ../rules/treaties { Office, office_count }
import ../world { World }
import ./stamps { Stamp }

// Mail keeps to the right, this far from the middle of its ribbon.
const lane: F32 = 2.6

const held_size: F32 = 1.05
const usual_size: F32 = 1.18
const followed_size: F32 = 1.55

// Turning by this much for each stamp packs a heap evenly.
const golden_angle: F32 = 2.4

// A stamp that leaves a heap keeps some of its place in it as `straying`, so that the heap sets off
// as a swarm.
data Flier { stamp: Stamp, straying: Vec2 = Vec2.zero() }

// The keys are the letters' serial numbers.
pub type Flock { fliers: Map<Int, Flier> = Map() }

pub fn Flock.new() -> Flock { Flock {} }

pub fn Flock.stamp_of(self, letter: Letter) -> Stamp? { @fliers.get(letter.envelope.serial)?.stamp }

// Whether it has one stamp for each of these letters, of the sender's country, and no others.
pub spec fn Flock.shows(self, letters: [Letter]) -> Bool {
  @fliers.size == letters.size and every letter in letters {
    @stamp_of(letter) is some(stamp) and stamp.country == letter.envelope.sender
  }
}

// These letters' stamps. The larger ones, which are being followed, come last and so lie on top.
pub fn Flock.stamps(self, letters: [Letter]) -> List<Stamp> {
  claim result.size == letters.size
  claim every letter in letters {
    any stamp in result { identical(some(stamp), @stamp_of(letter)) }
  }

  claim every stamp in result {
    any letter in letters { identical(some(stamp), @stamp_of(letter)) }
  }

  letters
    .map(letter => @stamp_of(letter) else panic("the flock follows every letter"))
    .sorted_by(stamp => stamp.size > usual_size + 0.1)
}

// Gives every letter in the post one stamp, and moves those on by some seconds.
pub fn Flock.follow(edit self, world: World, seconds: F32) {
  claim @shows(world.post.letters)

  // Each stamp goes after its own letter, and each in a heap has its own place there.
  claim every i in 0..world.post.letters.size { has_moved(old @fliers, @fliers, world, i, seconds) }

  var moved = Map<Int, Flier>(), heaped = [0; office_count]
  for done, letter in world.post.letters {
    invariant moved.size == done
    invariant every serial, _ in moved {
      any seen in world.post.letters[..done] { seen.envelope.serial == serial }
    }

    invariant every office: Office {
      heaped[office] == held_at(office, world.post.letters[..done])
    }

    invariant every i in 0..done { has_moved(@fliers, moved, world, i, seconds) }

    goal = goal_for(letter, world, heaped[letter.at])
    if letter.stage == :held { heaped[letter.at] += 1 }
    flier = @fliers.get(letter.envelope.serial) else Flier { stamp: goal }
    moved[letter.envelope.serial] = flier.after(letter, goal, world, seconds)
  }

  @fliers = moved
}

// Whether the stamp of the letter at this position has gone toward that letter's place. A new one
// starts there.
spec fn has_moved(
  before: Map<Int, Flier>,
  after: Map<Int, Flier>,
  world: World,
  i: Int,
  seconds: F32,
) -> Bool {
  require 0 <= i < world.post.letters.size

  letter = world.post.letters[i]
  goal = goal_for(letter, world, held_at(letter.at, world.post.letters[..i]))
  flier = before.get(letter.envelope.serial) else Flier { stamp: goal }
  after.get(letter.envelope.serial) is some(moved)
    and identical(moved, flier.after(letter, goal, world, seconds))
}

spec fn held_at(office: Office, letters: [Letter]) -> Size {
  letters.count(letter => letter.stage == :held and letter.at == office)
}

// The flier some seconds later, when it has gone part of the way to its goal.
fn Flier.after(self, letter: Letter, goal: Stamp, world: World, seconds: F32) -> Flier {
  is_held = letter.stage == :held
  straying = if is_held {
    goal.center - world.clearings[letter.at].heap
  } else {
    @straying * exp(-seconds * 0.15)
  }

  pull = 1 - exp(-seconds * 6)
  stamp = Stamp {
    country: goal.country,
    center: @stamp.center.mix(if is_held { goal.center } else { goal.center + straying }, pull),
    angle: mix(@stamp.angle, goal.angle, pull),
    size: mix(@stamp.size, goal.size, pull),
    wings: mix(@stamp.wings, goal.wings, pull),
  }

  Flier { stamp, straying }
}

// `heaped` is how many letters lie under this one, if it's held.
fn goal_for(letter: Letter, world: World, heaped: Int) -> Stamp {
  claim result.country == letter.envelope.sender

  (country, tilt) = (letter.envelope.sender, random(letter.envelope.serial) - 0.5)
  angle = tilt * 0.4 + sin(world.seconds() * 3 + tilt * 60) * 0.1
  size = if world.followed.matches(letter.envelope) { followed_size } else { usual_size }
  match letter.stage {
    :crossing(next) => Stamp { country, center: in_lane(next, letter, world), angle, size }
    :returning => {
      flight = world.atlas.road(letter.at, country).point(progress_to(country, letter, world))
      Stamp { country, center: flight + direction(tilt * 60) * 3, angle, size, wings: 1 }
    }
    :held | :delivered => {
      spot = direction(F32(heaped) * golden_angle) * (sqrt(F32(heaped)) * 0.5)
      center = world.clearings[letter.at].heap + spot
      Stamp { country, center, angle: tilt * 2.5, size: held_size }
    }
  }
}

// The lanes meet at each office, so a stamp slips under its seal.
fn in_lane(next: Office, letter: Letter, world: World) -> Vec2 {
  (road, progress) = (world.atlas.road(letter.at, next), progress_to(next, letter, world))
  spread = min(progress * (1 - progress) * 8, 1)
  road.point(progress) + road.heading(progress).perpendicular() * (lane * spread)
}

fn progress_to(end: Office, letter: Letter, world: World) -> F32 {
  F32(letter.ticks) / F32(max(world.atlas.timetable[letter.at][end], 1))
}
