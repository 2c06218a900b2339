stet 55 sha384:26ddffcae810c9e652173bd82c143449b901fbec22662ef3d37be99e9c436ea6b13803723d2f2c6d0cbd96cded67af8a

// All that this program may access. If its code needs more, stet check says what to add.
limits src/main.stet
  may read $1
  may edit $--drawing, $--errors, $--film

  // The controller's modules can't reach the hand, the light or the sensor.
  only src/agenda, src/main, src/player, src/replay, src/script, src/script_file, src/stretch may use src/hand.stet
  only src/hand, src/placing, src/script, src/stretch may use src/motion.stet
  only src/main may use src/script_file.stet
  only src/stretch may use src/placing.stet
  only src/draft, src/replay may use src/stretch.stet
  only src/agenda, src/film may use src/replay.stet
  only src/cabinet may use src/scan.stet
  only src/scan may use src/band.stet
  only src/scan may use src/cross.stet
  only src/cross may use src/cross_tables.stet
  only src/cross, src/cross_tables may use src/line.stet
  only src/band, src/cross_tables, src/line may use src/sensor.stet

  // What the controller is told can only come from the scan, by way of the latch.
  only src/scan may use src/latch.Setting.latch
  only src/scan may use src/latch.Burst.latched
  only src/scan may use src/latch.Pulses.delayed

  // Only the cabinet tells it anything.
  only src/cabinet may use src/controller.Controller.read
  only src/cabinet may use src/controller.Follower.read
  only src/cabinet may use src/controller.Follower.follow
