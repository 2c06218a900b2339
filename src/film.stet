// Films some of a script's frames.
import ./animation { Animation }
import ./picture
import ./png
import ./raster { ms_per_frame }
import ./replay { Replay }
import ./viewing { Reel }

// Passes the file to `add`, a picture at a time. The replay mustn't be past the reel's first frame.
pub fn write<E>(take replay: Replay, reel: Reel, add: fn([u8]) fails E) {
  var animation = Animation(picture.width, picture.height, ms_per_frame)
  add(animation.start(picture.palette, reel.pictures()))
  for number in reel.first..=reel.last {
    add(animation.add(picture.of_frame(replay.snapshot(number))))
  }

  add(png.end())
}
