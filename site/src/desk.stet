// The page's state, and the things that the player can do to it.
import shading { Vec2 }
import ./lens { Lens }
import ./world { World }

pub var world = World(1)
pub var lens = Lens {}

pub fn resize(size: Vec2) {
  if size != @lens.size { @lens.size = size }
}

pub fn step() { @world.step() }
