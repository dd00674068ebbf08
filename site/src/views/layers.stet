// What's drawn on the plan. Each of these goes in an <svg> whose units are meters.
import ../drawing/paths
import ../drawing/trails
import ../rules/field { height, width }
import ../rules/months { horizon }
import ../state/playback
import ../state/results

pub view Grid() {
  <g class="grid">
    for x in 200..width by 200 { <path d="M{x} 0V{height}"/> }
    for y in 200..height by 200 { <path d="M0 {y}H{width}"/> }
  </g>
}

// The swept ground, in the color of the water that last passed through it.
pub view Pools() {
  for plume in results.now.plumes key plume.source {
    if plume.released == 0 { continue }
    outline = paths.region(cell => results.now.swept.holds(cell, plume.source.number))
    <path class="pool" data-well={plume.source.name()} d={outline}/>
  }
}

pub view Markers() {
  for plume in results.now.plumes key plume.source {
    if plume.released == 0 { continue }
    <g data-well={plume.source.name()}>
      <path class="tails" d={trails.tails(results.latest, plume.source, playback.time)}/>
      <path class="markers" d={paths.dots(plume.latest.underground.map(it => it.at))}/>
    </g>
  }
}

pub view Routes() {
  for link in results.latest.links key (link.source, link.producer) {
    if link.first_time() > playback.time { continue }
    <g data-well={link.source.name()}>
      <path class="routes" d={trails.routes(results.latest, link, playback.time)}/>
      <path class="first-route" d={trails.route(results.latest, link, link.captures[0])}/>
    </g>
  }
}

const band_months = 24

// The swept ground at the playhead and at every second year before it, with the earliest on top.
pub view SweptBands() {
  for band in reverse 0..playback.time.ceil_div(band_months) {
    <SweptBand time={min((band + 1) * band_months, playback.time)} shade={band}/>
  }
}

view SweptBand(time: Int, shade: Int) {
  end = results.latest.at(horizon)
  outline = paths.region(cell => end.swept.was_swept_by(cell, time))

  <path class="swept" d={outline} style.fill="hsl({188 + shade * 4} 62% {70 - shade * 6}%)"/>
}

pub view NeverSwept() {
  end = results.latest.at(horizon)

  <pattern
    id="stripes"
    width="20"
    height="20"
    patternUnits="userSpaceOnUse"
    patternTransform="rotate(45)"
  >
    <rect class="stripe" width="7" height="20"/>
  </pattern>
  <path class="never-swept" d={paths.region(cell => not end.swept.is_swept(cell))}/>
}
