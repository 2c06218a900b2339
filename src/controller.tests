import ./artwork { Mark }
import ./bench { latched, resting_at, right_lag }

const delay = 700

// Runs a frame with the pen at this x on the target's row, and returns what it draws.
fn Controller.mark_at(edit self, x: Int, is_tip_held: Bool = true) -> Mark? {
  pulses = latched(resting_at(at(x).center()), @overlay(), @setting(), delay)
  @read(Reading { pulses, is_tip_held }).mark
}

fn at(x: Int) -> Pixel { Pixel { x, y: 120 } }

fn calibrated() -> Controller {
  var controller = Controller()
  for _ in 0..4 {
    expect controller.lag() is none
    expect controller.mark_at(160) is none
  }

  expect controller.lag() == right_lag(delay)
  controller
}

test "a stroke starts with a dot, and lifting the tip for one frame ends it" {
  var controller = calibrated()
  expect controller.mark_at(160) == :dot(at(160))
  expect controller.mark_at(164) == :line(at(160), at(164))
  expect controller.mark_at(168, is_tip_held: false) is none
  expect controller.mark_at(172) == :dot(at(172))
}

test "a pen that's lost while pressed starts a new stroke where it's found" {
  var controller = calibrated()
  expect controller.mark_at(160) == :dot(at(160))
  expect controller.mark_at(180) is none  // The cross misses it.
  expect controller.mark_at(180) is none  // A flash finds it.
  expect controller.mark_at(190) == :dot(at(190))
}

test "a follower does just what its controller does" {
  var controller = calibrated()
  var follower = controller.searching() else panic("it's calibrated")
  controller = follower.controller()
  for (x, is_tip_held) in [
    (20, true),
    (21, true),
    (25, true),
    (28, false),
    (30, true),
    (90, true),
  ] {
    pulses = latched(resting_at(at(x).center()), controller.overlay(), controller.setting(), delay)
    var quick = copy follower
    frame = controller.read(Reading { pulses, is_tip_held })
    expect follower.read(Reading { pulses, is_tip_held }) == frame
    expect follower.controller() == controller
    if frame.contact is some(:tracked(_)) {
      followed = quick.follow(pulses else panic("it saw the cross"), is_tip_held)
      expect followed == frame
      expect quick == follower
    }
  }
}
