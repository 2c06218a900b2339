// Films some of a script's frames.
import ./animation { Animation }
import ./picture
import ./png
import ./raster { ms_per_frame }
import ./replay { Replay }
import ./viewing { Reel }

const ms_per_slow_picture = 50

// Passes the file to `add`, a picture at a time. The replay mustn't be past the reel's first frame.
pub fn write<E>(take replay: Replay, reel: Reel, add: fn([u8]) fails E) {
  ms_per_picture: u16 = if reel.is_slow { ms_per_slow_picture } else { ms_per_frame }
  var animation = Animation(picture.width, picture.height, ms_per_picture)
  add(animation.start(picture.palette, reel.pictures()))
  for number in reel.first..=reel.last {
    snapshot = replay.snapshot(number)
    if reel.is_slow {
      picture.each_millisecond(snapshot, pixels => add(animation.add(pixels)))
    } else {
      add(animation.add(picture.of_frame(snapshot)))
    }
  }

  add(png.end())
}
