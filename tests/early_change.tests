// Unannounced changes of rate that come soon after a first guess or a statement.
import ./rig { Rig, ms, second }

test "a wrong first guess doesn't spoil a change after it has been corrected" {
  var rig = Rig(second / 60, work: 12 * ms)
  _ = rig.run(second / 75, 22)
  expect rig.run(second / 72, 300).missed <= 8
}

test "nor does it on a fast display" {
  var rig = Rig(second / 165)
  _ = rig.run(second / 219, 26)
  expect rig.run(second / 211, 300).missed <= 8
}

test "nor does a wrong statement" {
  var rig = Rig(second / 75, work: 12 * ms)
  _ = rig.run(second / 75, 1000)
  rig.state_period(second / 60)
  _ = rig.run(second / 75, 22)
  expect rig.run(second / 72, 300).missed <= 8
}
