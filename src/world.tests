import ./link { Link }
import ./samples { at, lettered }

// This shows that the steps which the proof covers can really play an animation.
test "with everything delivered again and again, newest first, each frame still comes out right" {
  setup = Setup.new(lettered("ab bc cd da"), 3, Link { speed: 1_000_000, round_trip: 0s }, 10)
  var world = World.new(setup, 3, at(0)), seen = List<Text>()
  for ms in 0..1000 by 10 {
    world.server_sends(at(ms))
    for which in reverse 0..world.messages.size { world.panel_receives(which, at(ms)) }
    world.panel_advances(at(ms))
    world.panel_reports()
    for which in reverse 0..world.reports.size { world.server_receives(which) }
    seen.push(world.picture().map(pixels => "{Char(pixels[0])}").join(""))
  }

  seen.dedup()
  expect seen == ["", "ab", "bc", "cd", "da"]
}
