// The sentence that tells the player what just happened, and what to try next.
import ./rules/game { Game }

// `before` is the game as it was when the latest cloud was sent.
pub fn describe(before: Game, now: Game) -> Text {
  match now.phase() {
    :drifting => "The cloud is on its way."
    :draining => "The last of the rain is running downhill."
    :aiming => deliveries(before, now)
    :won => "The desert is in flower, with {now.sent.with_noun("cloud", "clouds")}."
    :flooded => "That was too much for {flooded_names(now)}. Take the cloud back, or start over."
    :out_of_clouds => "That was the last cloud. Take it back, or start over."
  }
}

fn deliveries(before: Game, now: Game) -> Text {
  var parts = List<Text>()
  for index, cactus in now.world.cactuses {
    gained = now.ground.drunk[index] - before.ground.drunk[index]
    if gained > 0 { parts.push("{cactus.name} drank {gained}") }
  }

  if parts.is_empty() {
    return "No water reached a cactus. Make it rain on the colored slopes."
  }

  "{parts.join(" and ")} from that cloud."
}

fn flooded_names(now: Game) -> Text {
  var names = List<Text>()
  for index, stage in now.stages() {
    if stage == :flooded { names.push(now.world.cactuses[index].name) }
  }

  names.join(" and ")
}
