import ./rules/flight { Share }
import ./samples { monsoon, straight }

test "a miss counts what dry ground took on each cactus's slopes that it rained on" {
  report = Report {
    shot: straight,
    cloud: 1,
    track: [],
    shares: [12, 0, 30].map(landed => Share { landed, drunk: 0, total: 0 }),
    soaked_in: 100,
    ran_off: 200,
    carried_off: 700,
  }

  expect why_missed(monsoon.cactuses, report)
    == "No water reached a cactus. 700 units never fell."
      + " Dry ground took the 12 that landed on Hugo's slopes and the 30 on Juana's."
}
