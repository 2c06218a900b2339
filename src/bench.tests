// Shows an overlay to a pen, for the tests of the controller's modules.
import ./artwork { Artwork }
import ./latch { Pulses, Setting }
import ./overlay { Overlay }
import ./pen { Pose, Poses }
import ./raster { Point }
import ./scan { scan }
import ./sensor { Delay }

pub fn resting_at(point: Point) -> Poses { [Pose { point }; 20] }

pub fn latched(
  poses: Poses,
  overlay: Overlay,
  setting: Setting,
  delay: Delay = 0,
  artwork: Artwork = Artwork.new(),
) -> Pulses? {
  scan(artwork, overlay, poses, delay, setting)
}
