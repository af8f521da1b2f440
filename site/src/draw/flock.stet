// Where the stamps are on the map. The rules say where each letter is, and its stamp flutters after
// it, so that nothing jumps when a letter turns a corner, is called back or joins a heap.
import shading { Vec2, direction, exp, mix, random, sin, sqrt }
import ../rules/letters { Letter }
import ../rules/treaties { Office, office_count }
import ../world { World }
import ./stamps { Stamp }

// Mail keeps to the right, this far from the middle of its ribbon.
const lane: F32 = 2.6

const held_size: F32 = 1.05
const usual_size: F32 = 1.18
const followed_size: F32 = 1.55

// Turning by this much for each stamp packs a heap evenly.
const golden_angle: F32 = 2.4

// A stamp that leaves a heap keeps some of its place in it as `straying`, so that the heap sets off
// as a swarm.
data Flier { stamp: Stamp, straying: Vec2 = Vec2.zero() }

// The keys are the letters' serial numbers.
pub type Flock { fliers: Map<Int, Flier> = Map() }

pub fn Flock.new() -> Flock { Flock {} }

// The larger ones, which are being followed, come last and so lie on top.
pub fn Flock.stamps(self) -> List<Stamp> {
  claim result.size == @fliers.size

  @fliers.values().map(flier => flier.stamp).sorted_by(stamp => stamp.size > usual_size + 0.1)
}

// Gives every letter in the post one stamp, and moves those on by some seconds.
pub fn Flock.follow(edit self, world: World, seconds: F32) {
  claim every letter in world.post.letters { @fliers.has(letter.envelope.serial) }

  var moved = Map<Int, Flier>(), heaped = [0; office_count]
  for letter in world.post.letters {
    goal = goal_for(letter, world, heaped[letter.at])
    if letter.stage == :held { heaped[letter.at] += 1 }
    var flier = @fliers.get(letter.envelope.serial) else Flier { stamp: goal }
    flier.straying = if letter.stage == :held {
      goal.center - world.clearings[letter.at].heap
    } else {
      flier.straying * exp(-seconds * 0.15)
    }

    flier.chase(goal, if letter.stage == :held { Vec2.zero() } else { flier.straying }, seconds)
    moved[letter.envelope.serial] = flier
  }

  @fliers = moved
}

fn Flier.chase(edit self, goal: Stamp, offset: Vec2, seconds: F32) {
  pull = 1 - exp(-seconds * 6)
  @stamp.center = @stamp.center.mix(goal.center + offset, pull)
  @stamp.angle = mix(@stamp.angle, goal.angle, pull)
  @stamp.size = mix(@stamp.size, goal.size, pull)
  @stamp.wings = mix(@stamp.wings, goal.wings, pull)
}

// `heaped` is how many letters lie under this one, if it's held.
fn goal_for(letter: Letter, world: World, heaped: Int) -> Stamp {
  (country, tilt) = (letter.envelope.sender, random(letter.envelope.serial) - 0.5)
  angle = tilt * 0.4 + sin(world.seconds() * 3 + tilt * 60) * 0.1
  size = if world.followed.matches(letter.envelope) { followed_size } else { usual_size }
  match letter.stage {
    :crossing(next) => Stamp { country, center: in_lane(next, letter, world), angle, size }
    :returning => {
      flight = world.atlas.road(letter.at, country).point(progress_to(country, letter, world))
      Stamp { country, center: flight + direction(tilt * 60) * 3, angle, size, wings: 1 }
    }
    :held | :delivered => {
      spot = direction(F32(heaped) * golden_angle) * (sqrt(F32(heaped)) * 0.5)
      center = world.clearings[letter.at].heap + spot
      Stamp { country, center, angle: tilt * 2.5, size: held_size }
    }
  }
}

// The lanes meet at each office, so a stamp slips under its seal.
fn in_lane(next: Office, letter: Letter, world: World) -> Vec2 {
  (road, progress) = (world.atlas.road(letter.at, next), progress_to(next, letter, world))
  spread = min(progress * (1 - progress) * 8, 1)
  road.point(progress) + road.heading(progress).perpendicular() * (lane * spread)
}

fn progress_to(end: Office, letter: Letter, world: World) -> F32 {
  F32(letter.ticks) / F32(max(world.atlas.timetable[letter.at][end], 1))
}
