// The words for what a cloud did: the banner's message, and the sentences in its entry.
import ./rules/cactus { Cactus }
import ./rules/flight { Report }
import ./rules/game { Game }
import ./rules/visit { Present }

// Tells the player what just happened, and what to try next. `latest` is the game's last cloud
// whose water has stopped. There's nothing to say before the first is sent.
pub fn describe(now: Game, latest: Report?) -> Text? {
  match now.phase() {
    :drifting => "The cloud is on its way."
    :draining => "The last of the rain is running downhill."
    :aiming => latest.map(report => deliveries(now.world.cactuses, report))
    :won => "The desert is in flower, with {now.sent.with_noun("cloud", "clouds")}."
    :flooded => "That was too much for {flooded_names(now)}. Take the cloud back, or start over."
    :out_of_clouds => "That was the last cloud. Take it back, or start over."
  }
}

fn deliveries(cactuses: [Cactus], report: Report) -> Text {
  if why_missed(cactuses, report) is some(reason) { return reason }
  var parts = List<Text>()
  for index, share in report.shares {
    if share.drunk > 0 { parts.push("{cactuses[index].name} drank {share.drunk}") }
  }

  "{parts.join(" and ")} from that cloud."
}

pub fn which_cloud(present: Present) -> Text {
  place = present.report.cloud
  if present.is_in_game {
    "Cloud {place} of this game"
  } else {
    "Cloud {place}, no longer in the game"
  }
}

pub fn standing(cactus: Cactus, total: Int) -> Text {
  match cactus.stage(total) {
    :waiting | :swelling => "{(cactus.thirst - total).with_commas()} short"
    :flowering => "flowering"
    :flooded => "{(total - cactus.limit).with_commas()} over"
  }
}

// Where the water went that no cactus drank.
pub fn other_places(report: Report) -> Text {
  "{report.soaked_in.with_commas()} soaked in, {report.ran_off.with_commas()} ran off, "
    + "{report.carried_off.with_commas()} carried off"
}

// Returns none if a cactus drank.
pub fn why_missed(cactuses: [Cactus], report: Report) -> Text? {
  loss = match try report.miss() {
    :astray(units) => "{units.with_noun("unit")} landed on no cactus's slopes"
    :never_fell(units) => "{units.with_noun("unit")} never fell"
  }

  var taken = List<Text>()
  for index, share in report.shares {
    if share.landed == 0 { continue }
    (units, name) = (share.landed.with_commas(), cactuses[index].name)
    taken.push(
      if taken.is_empty() {
        "the {units} that landed on {name}'s slopes"
      } else {
        "the {units} on {name}'s"
      }
    )
  }

  dry_ground = if taken.is_empty() { "" } else { " Dry ground took {taken.join(" and ")}." }
  "No water reached a cactus. {loss}.{dry_ground}"
}

// Returns none if a cloud's water still ends where its entry says.
pub fn what_changed(cactuses: [Cactus], logged: Report, present: Report) -> Text? {
  var parts = List<Text>()
  for index, share in present.shares {
    if share.drunk != logged.shares[index].drunk {
      parts.push("{cactuses[index].name} drank {share.drunk.with_commas()}")
    }
  }

  if present.soaked_in != logged.soaked_in {
    parts.push("{present.soaked_in.with_commas()} soaked in")
  }

  if present.ran_off != logged.ran_off { parts.push("{present.ran_off.with_commas()} ran off") }
  if parts.is_empty() { none } else { "Now, on drier ground: {parts.join(", ")}." }
}

fn flooded_names(now: Game) -> Text {
  var names = List<Text>()
  for index, stage in now.stages() {
    if stage == :flooded { names.push(now.world.cactuses[index].name) }
  }

  names.join(" and ")
}
