// A cloud's track seen from the side, over the ground that it crosses. West is on the left, as on
// the map.
import ../picture/camera
import ../rules/cloud { full_load }
import ../rules/game { Waypoint }
import ../rules/grid { Vector, xy }
import ../session

// The drawing is measured in cells across, and in meters up.
const top = 3200

// The forecast's plot is cut off a little past its end when it has to share the room.
const forecast_width = session.forecast_column + 2.0

pub view SideView() {
  <section class="side-view">
    <div class="caption">
      <p><b>"From the side"</b>" The cloud rains wherever the ground lifts it."</p>
      if session.is_aiming and not session.forecast.is_empty() {
        kept = full_load - session.forecast.sum(waypoint => waypoint.rain)
        <span class="kept">"Forecast ends with {kept.with_commas()} aboard"</span>
      }
    </div>
    // Two tracks cross different ground, so each has a plot of its own, at the same scale.
    <div class="plots">
      <span class="mark" style.bottom="{100 * 1000 / top}%">"1,000 m"</span>
      <span class="mark" style.bottom="{100 * 2000 / top}%">"2,000 m"</span>
      match session.on_show {
        :moving_cloud => <Plot kind={:moving} name="This cloud" track={session.track}/>
        :entry(number) => <Plot kind={:logged} name="Entry {number}" track={session.track}/>
        :nothing => {}
      }
      if session.is_aiming {
        <Plot
          kind={:forecast}
          name="Forecast"
          track={session.forecast}
          width={if session.on_show == :nothing { camera.last_column } else { forecast_width }}
        />
      }
    </div>
  </section>
}

type Kind = logged | forecast | moving

view Plot(kind: Kind, name: Str, track: List<Waypoint>, width: F64 = camera.last_column) {
  <div class="plot {kind.name}" class.current={kind != :logged} style.flex-grow="{width}">
    <svg
      viewBox="0 0 {width} {top}"
      preserveAspectRatio="none"
      role="img"
      aria-label="{name}: the cloud's height, and the ground below it"
    >
      <path class="levels" d="M0 {top - 1000}h120 M0 {top - 2000}h120"/>
      if kind == :forecast and track.last() is some(last) {
        <path class="forecast-end" d="M{last.position.x} 0v{top}"/>
      }
      <Profile track={track}/>
    </svg>
    <span class="whose">{name}</span>
  </div>
}

// A track, with the ground and the rain below it.
view Profile(track: List<Waypoint>) {
  live line = track.map(waypoint => "{waypoint.position.x},{top - waypoint.altitude}").join(" ")

  if track.is_empty() { return }
  <polygon class="ground" points={outline(track.map(ground_point))}/>
  for i, stretch in stretches(track) key i {
    index = stretch.owner else continue
    <polygon class="slopes cactus-{index}" points={outline(stretch.points)}/>
  }
  for i, waypoint in track key i {
    if waypoint.rain == 0 { continue }
    x = waypoint.position.x
    <line
      class="rain"
      x1={x}
      x2={x}
      y1={top - waypoint.altitude}
      y2={top - ground_below(waypoint)}
      stroke-width={F64(waypoint.rain).sqrt()}
    />
  }
  <polyline class="track" points="{@line}"/>
}

// Ground that's all one cactus's slopes, or all nobody's.
data Stretch { owner: Int?, points: List<Vector> }

// Where the owner changes, one stretch meets the next halfway between two waypoints.
fn stretches(track: [Waypoint]) -> List<Stretch> {
  var found = List<Stretch>()
  for i, waypoint in track {
    (owner, point) = (session.land.owner(waypoint.below()), ground_point(waypoint))
    if i == 0 {
      found.push(Stretch { owner, points: [] })
    } else if found[found.size - 1].owner != owner {
      border = ground_point(track[i - 1]).mix(point, 0.5)
      found[found.size - 1].points.push(border)
      found.push(Stretch { owner, points: [border] })
    }

    found[found.size - 1].points.push(point)
  }

  found
}

// The corners of the shape that's below some points.
fn outline(points: [Vector]) -> Text {
  surface = points.map(point => "{point.x},{point.y}").join(" ")
  "{points[0].x},{top} {surface} {points[points.size - 1].x},{top}"
}

fn ground_point(waypoint: Waypoint) -> Vector {
  xy(waypoint.position.x, F64(top - ground_below(waypoint)))
}

fn ground_below(waypoint: Waypoint) -> Int { session.world.terrain.height(waypoint.below()) }
