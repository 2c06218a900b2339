// Shows an overlay to a pen, for the tests of the scan and of the controller's modules.
import random
import ./artwork { Artwork, all_ink }
import ./latch { Lag, Pulses, Setting }
import ./overlay { Overlay }
import ./pen { Passage, Pose, Spot, nowhere }
import ./raster { Pixel, Point }
import ./scan { scan }
import ./sensor { Delay }
import ./solid { Solid }

// The pen's pose in each millisecond of a frame.
pub type Poses = [Pose; 20]

pub fn spots_of(poses: Poses) -> List<Spot> {
  poses.map(pose => if pose.is_covered { nowhere } else { Spot.of(pose.point) })
}

pub fn resting_at(point: Point) -> Poses { [Pose { point }; 20] }

// The lag that calibration should learn: the delay, and 4.5 dots for the fading and the photocell.
pub fn right_lag(delay: Delay) -> Lag { Lag { half_dots: 2 * delay + 9 } }

pub fn latched(
  poses: Poses,
  overlay: Overlay,
  setting: Setting,
  delay: Delay = 0,
  artwork: Artwork = Artwork.new(),
) -> Pulses? {
  spots = spots_of(poses)
  var is_settled = true
  scan(
    artwork,
    Solid(),
    overlay,
    Passage { first_ms: 0, spots, pressed_ms: 0 },
    delay,
    setting,
    edit is_settled,
  )
}

// Returns an artwork with ink added to about this share of the pixels near a place.
pub fn speckled(take artwork: Artwork, place: Pixel, share: F64, edit rng: random.Rng) -> Artwork {
  for y in place.y - 24..=place.y + 24 {
    for x in place.x - 24..=place.x + 24 {
      if rng.chance(share) { artwork.draw(:dot(Pixel { x, y })) }
    }
  }

  artwork
}

// Returns the artwork with further ink of several kinds near a place. Ink on one side of the pen
// moves only one end of a pulse, and ink in a few rows lengthens only some pulses.
pub fn with_further_ink(artwork: Artwork, place: Pixel, edit rng: random.Rng) -> List<Artwork> {
  (x, y) = (place.x + rng.between(-8, 8), place.y + rng.between(-8, 8))
  var left = copy artwork, right = copy artwork, above = copy artwork, striped = copy artwork
  for row in place.y - 24..=place.y + 24 {
    (start, middle, end) =
      (Pixel { x: x - 32, y: row }, Pixel { x, y: row }, Pixel { x: x + 32, y: row })
    left.draw(:line(start, middle))
    right.draw(:line(middle, end))
    if row < y { above.draw(:line(start, end)) }
    if rng.chance(0.2) { striped.draw(:line(start, end)) }
  }

  sparse = speckled(artwork, place, 0.1, edit rng)
  dense = speckled(artwork, place, 0.8, edit rng)
  [left, right, above, striped, sparse, dense, all_ink]
}
