// The badges on the countries' seals and stamps. Each fits a circle of radius 1.
import math { tau }
import shading { Vec2, abs, direction, vec2 }
import ../rules/treaties { Office }
import ./shapes { box, disc, folded, peak, segment }

// The distance to the outline of a country's emblem.
pub fn outline(country: Office, at: Vec2) -> F32 {
  mirrored = vec2(abs(at.x), at.y)
  match country % 10 {
    0 => crown(mirrored)
    1 => anchor(mirrored)
    2 => fir(mirrored)
    3 => sun(at)
    4 => crescent(at)
    5 => fish(at)
    6 => heart(mirrored)
    7 => tower(mirrored)
    8 => boat(at)
    else => star(at)
  }
}

fn crown(at: Vec2) -> F32 {
  middle = peak(at + vec2(0, 0.75), vec2(0.42, 1.05))
  side = peak((at - vec2(0.85, -0.5)).rotate(direction(-0.5)), vec2(0.26, 0.9))
  min(min(middle, side), box(at - vec2(0, 0.38), vec2(0.62, 0.22)))
}

fn anchor(at: Vec2) -> F32 {
  shank =
    min(segment(at, vec2(0, -0.7), vec2(0, 0.8)), segment(at, vec2(0, -0.35), vec2(0.36, -0.35)))
  arms = max(abs(disc(at - vec2(0, 0.05), 0.72)) - 0.13, 0.15 - at.y)
  min(min(shank - 0.12, arms), disc(at + vec2(0, 0.72), 0.22))
}

fn fir(at: Vec2) -> F32 {
  boughs =
    min(peak(at + vec2(0, 0.95), vec2(0.55, 0.85)), peak(at + vec2(0, 0.5), vec2(0.75, 1.05)))
  min(boughs, box(at - vec2(0, 0.7), vec2(0.13, 0.22)))
}

fn sun(at: Vec2) -> F32 {
  min(disc(at, 0.43), segment(folded(at, 8), vec2(0.68, 0), vec2(0.88, 0)) - 0.1)
}

fn crescent(at: Vec2) -> F32 { max(disc(at, 0.85), -disc(at - vec2(0.42, -0.22), 0.68)) }

fn fish(at: Vec2) -> F32 {
  body = disc(vec2(at.x + 0.2, abs(at.y) + 0.4), 0.87)
  tail = peak(vec2(at.y, at.x - 0.3), vec2(0.45, 0.58))
  max(min(body, tail), -disc(at + vec2(0.55, 0.08), 0.1))
}

fn heart(at: Vec2) -> F32 {
  min(disc(at - vec2(0.38, -0.28), 0.45), peak(vec2(at.x, 0.85 - at.y), vec2(0.72, 0.84)))
}

fn tower(at: Vec2) -> F32 {
  walls = min(box(at, vec2(0.42, 0.8)), box(at + vec2(0, 0.52), vec2(0.6, 0.28)))
  gaps =
    min(box(at - vec2(0.25, -0.8), vec2(0.1, 0.22)), segment(at, vec2(0, 0.45), vec2(0, 1)) - 0.17)
  max(walls, -gaps)
}

fn boat(at: Vec2) -> F32 {
  sails = max(peak(at + vec2(0, 0.95), vec2(0.7, 1.15)), 0.06 - abs(at.x))
  min(sails, max(disc(at + vec2(0, 0.15), 0.95), 0.36 - at.y))
}

fn star(at: Vec2) -> F32 {
  point = folded(at.rotate(direction(tau / 4)), 5)
  peak(vec2(point.y, 1 - point.x), vec2(0.4, 1.05))
}
