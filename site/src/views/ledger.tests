import test_tabs { BrowserTab, css, wait }
import ../player { aim, open_game }
import ../rules/game { Game }
import ../samples { farthest, first_rain, straight }

with test_tabs

fn figures(tab: BrowserTab) -> List<Int> {
  tab.texts(css(".ledger dd")).map(text => text.replace(",", "").to_int() else panic("no number"))
}

test "a cloud that's pushed off the map takes all its water with it" {
  tab = open_game()
  expect figures(tab) == [0, 0, 0, 0, 0] and tab.is_visible("0 sent")
  aim(tab, farthest)
  tab.click("Send the cloud")
  expect figures(tab) == [1000, 0, 0, 0, 0]
  tab.click("Skip ahead")
  tab.click("Send the cloud")
  expect figures(tab) == [1000, 0, 0, 0, 1000] and tab.is_visible("2,000 sent")
  bar = tab.bounding_box(css(".shares"))
  expect tab.bounding_box(css(".shares > :last-child")).width.is_near(bar.width / 2.0, 1.0)
}

test "the figures follow the water all through a flight, and always add up" {
  set_time_limit(120s)
  shot = straight
  var twin = Game(first_rain.world())
  twin.send(shot)
  tab = open_game()
  aim(tab, shot)
  tab.click("Send the cloud")

  // There are 20 ticks to a second, and this puts each reading between two of them.
  wait(30ms)
  for _ in 0..9 {
    wait(1s)
    for _ in 0..20 { _ = twin.tick() }
    ground = twin.ground
    expect figures(tab)[..4]
      == [twin.cloud?.water() else 0, ground.drops.size, ground.drunk[0], ground.damp.size]
    expect figures(tab).sum() == 1000
  }

  expect tab.is_disabled("Skip ahead")
}
