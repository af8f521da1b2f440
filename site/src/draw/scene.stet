// All that one frame shows, as plain values for the GPU.
import ../hand { Target }
import ../map/land { Land }
import ../rules/treaties { office_count }
import ../world { World }
import ./flock { Flock }
import ./ribbons { Ribbon }
import ./seals { Seal }
import ./signals { Signal }
import ./stamps { Stamp }

pub data Scene {
  time: F32,
  land: Land,
  ribbons: List<Ribbon>,
  stamps: List<Stamp>,
  signals: List<Signal>,
  seals: List<Seal>,
}

pub fn Scene.of(world: World, flock: Flock, hovered: Target) -> Scene {
  Scene {
    time: world.seconds(),
    land: world.atlas.land,
    ribbons: ribbons.all(world, if hovered is :treaty(treaty) { treaty } else { none }),
    stamps: flock.stamps(),
    signals: world.marks.filter_map(mark => Signal.of(mark, world.atlas)),
    seals: List.filled_by(office_count, office => Seal {
      office,
      center: world.atlas.place(office),
    }),
  }
}
