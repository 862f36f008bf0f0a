// The flight seen from the side, over the ground that it crosses. West is on the left, as on the
// map.
import ../picture/camera
import ../rules/cloud { full_load }
import ../rules/game { Waypoint }
import ../session

// The drawing is measured in cells across, and in meters up.
const top = 3200

live route = if session.is_aiming { session.forecast } else { session.trail }

// While the next cloud is aimed, the last one shows faintly beyond the end of the forecast.
live remembered =
  session.trail.filter(waypoint => waypoint.position.x > (@route.last()?.position.x else 0.0))

pub view SideView() {
  <section class="side-view">
    <p><b>"From the side"</b>" The cloud rains wherever the ground lifts it."</p>
    <span class="mark" style.bottom="{100 * 1000 / top}%">"1,000 m"</span>
    <span class="mark" style.bottom="{100 * 2000 / top}%">"2,000 m"</span>
    if session.is_aiming and @route.last() is some(last) {
      kept = full_load - @route.sum(waypoint => waypoint.rain)
      <span class="kept" style.left="{100.0 * last.position.x / camera.last_column}%">
        "Forecast ends with {kept.with_commas()} aboard"
      </span>
    }
    <svg
      viewBox="0 0 {camera.last_column} {top}"
      preserveAspectRatio="none"
      role="img"
      aria-label="The cloud's height, and the ground below it"
    >
      <path class="levels" d="M0 {top - 1000}h120 M0 {top - 2000}h120"/>
      <g class="remembered"><Flight route={@remembered}/></g>
      <g class="current" class.forecast={session.is_aiming}><Flight route={@route}/></g>
    </svg>
  </section>
}

view Flight(route: List<Waypoint>) {
  live ground =
    route.map(waypoint => "{waypoint.position.x},{top - ground_below(waypoint)}").join(" ")
  live flight = route.map(waypoint => "{waypoint.position.x},{top - waypoint.altitude}").join(" ")

  first = route.first() else return
  last = route.last() else return

  <polygon class="ground" points="{first.position.x},{top} {@ground} {last.position.x},{top}"/>
  for i, waypoint in route key i {
    if waypoint.rain == 0 { continue }
    x = waypoint.position.x
    <line
      class="rain"
      x1={x}
      x2={x}
      y1={top - waypoint.altitude}
      y2={top - ground_below(waypoint)}
      stroke-width={F64(waypoint.rain).sqrt()}
    />
  }
  <polyline class="flight" points="{@flight}"/>
}

fn ground_below(waypoint: Waypoint) -> Int { session.world.terrain.height(waypoint.below()) }
