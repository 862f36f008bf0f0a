test "pointing at an arrow's tip gives back its shot" (shot: Shot) {
  start = xy(5.0, each(14.0, 60.0))
  other = Shot { ..shot, heading: 90, push: 50 }
  expect shot_toward(start, other, arrow_tip(start, shot)) == shot
}
