// All that one frame shows, as plain values for the GPU.
import ../hand { Draft, Target }
import ../map/land { Land }
import ../map/road { Road }
import ../rules/letters { Envelope }
import ../rules/routes { Path }
import ../rules/treaties { Office, office_count }
import ../world { World }
import ./arcs { News }
import ./flock { Flock }
import ./highlights { Highlight }
import ./markers { Marker }
import ./ribbons { Ribbon }
import ./seals { Seal }
import ./signals { Signal }
import ./stamps { Stamp }
import ./traces { Trace }

// A country `is_cut_off` if it has no route to the addressee of the mail that's being followed.
pub data Scene {
  time: F32,
  land: Land,
  is_cut_off: [Bool; office_count],
  highlights: List<Highlight>,
  ribbons: List<Ribbon>,
  stamps: List<Stamp>,
  traces: List<Trace>,
  signals: List<Signal>,
  seals: List<Seal>,
  markers: List<Marker>,
}

// What the player is pointing at and has asked to see. `open` is the office whose book is open, and
// `traced` is the path of an offer in it.
pub data Viewer {
  hovered: Target = :nothing,
  draft: Draft? = none,
  open: Office? = none,
  traced: Path = [],
  only_followed: Bool = false,
  news: News = :running,
}

// The flock has all the mail even if only some is shown, so that hidden stamps keep their places.
pub fn Scene.of(world: World, flock: Flock, viewer: Viewer = Viewer {}) -> Scene {
  proved require flock.shows(world.post.letters)

  // Every letter's stamp is in the scene, however many there are.
  claim if not viewer.only_followed {
    result.stamps.size == world.post.letters.size and every letter in world.post.letters {
      any stamp in result.stamps { identical(some(stamp), flock.stamp_of(letter)) }
    }
  }

  // The followed mail never loses a stamp, and with the switch on no other mail has one.
  claim every letter in world.post.letters {
    if is_followed(letter.envelope, world) {
      any stamp in result.stamps { identical(some(stamp), flock.stamp_of(letter)) }
    }
  }

  claim if viewer.only_followed {
    result.stamps.size == world.post.letters.count(letter => is_followed(letter.envelope, world))
      and every stamp in result.stamps {
        any letter in world.post.letters {
          is_followed(letter.envelope, world) and identical(some(stamp), flock.stamp_of(letter))
        }
      }
  }

  // Nor has it a delivery ring.
  claim every signal in result.signals {
    if viewer.only_followed and signal.form == :ring {
      any mark in world.marks {
        mark.event is :delivered(envelope)
          and is_followed(envelope, world)
          and identical(signal.center, world.atlas.place(envelope.addressee))
      }
    }
  }

  claim every office: Office {
    result.is_cut_off[office] == (world.post.routes.path(office, world.followed.to) is none)
      and result.seals[office].in_profit == (world.post.purses.of(office) > 0)
  }

  Viewer { hovered, draft, open, traced, only_followed, news } = viewer
  var treaties = ribbons.all(world, if hovered is :treaty(treaty) { treaty } else { none })
  if draft is some(drawn) {
    road = Road.between(world.atlas.place(drawn.from), drawn.tip)
    treaties.push(Ribbon { road, is_paid: drawn.role != :equal })
  }

  var is_cut_off = [false; office_count]
  for office, edit flag in is_cut_off {
    flag = world.post.routes.path(office, world.followed.to) is none
  }

  letters = world.post.letters.filter(letter => is_shown(letter.envelope, world, only_followed))
  marks = world.marks.filter(mark => match mark.event {
    :delivered(envelope) => is_shown(envelope, world, only_followed)
    else => true
  })

  Scene {
    time: world.seconds(),
    land: world.atlas.land,
    is_cut_off,
    highlights: highlights.along_route(world),
    ribbons: treaties,
    stamps: flock.stamps(letters),
    traces: if open is some(office) { traces.along(office, traced, world.atlas) } else { [] },
    signals: signals.all(world, marks, news),
    seals: List.filled_by(office_count, office => Seal {
      office,
      center: world.atlas.place(office),
      in_profit: world.post.purses.of(office) > 0,
      size: if hovered == :office(office) or draft?.to == office { 1.25 } else { 1 },
    }),
    markers: markers.all(world, open),
  }
}

fn is_shown(envelope: Envelope, world: World, only_followed: Bool) -> Bool {
  not only_followed or world.followed.matches(envelope)
}

spec fn is_followed(envelope: Envelope, world: World) -> Bool {
  (envelope.sender, envelope.addressee) == (world.followed.from, world.followed.to)
}
