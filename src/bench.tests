// Shows an overlay to a pen, for the tests of the controller's modules.
import ./artwork { Artwork }
import ./latch { Pulses, Setting }
import ./overlay { Overlay }
import ./pen { Passage, Pose, Spot, nowhere }
import ./raster { Point }
import ./scan { scan }
import ./sensor { Delay }
import ./solid { Solid }

// The pen's pose in each millisecond of a frame.
pub type Poses = [Pose; 20]

pub fn spots_of(poses: Poses) -> List<Spot> {
  poses.map(pose => if pose.is_covered { nowhere } else { Spot.of(pose.point) })
}

pub fn resting_at(point: Point) -> Poses { [Pose { point }; 20] }

pub fn latched(
  poses: Poses,
  overlay: Overlay,
  setting: Setting,
  delay: Delay = 0,
  artwork: Artwork = Artwork.new(),
) -> Pulses? {
  spots = spots_of(poses)
  var is_settled = true
  scan(
    artwork,
    Solid(),
    overlay,
    Passage { first_ms: 0, spots, pressed_ms: 0 },
    delay,
    setting,
    edit is_settled,
  )
}
