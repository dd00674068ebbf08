// What's drawn on the plan. Each of these goes in an <svg> whose units are meters.
import ../drawing/paths
import ../drawing/trails
import ../rules/field { height, width }
import ../state/playback
import ../state/results

pub view Grid() {
  <g class="grid">
    for x in 200..width by 200 { <path d="M{x} 0V{height}"/> }
    for y in 200..height by 200 { <path d="M0 {y}H{width}"/> }
  </g>
}

// The swept ground, in the color of the water that last passed through it.
pub view Pools() {
  for plume in results.now.plumes key plume.source {
    if plume.released == 0 { continue }
    outline = paths.region(cell => results.now.swept.holds(cell, plume.source.number))
    <path class="pool" data-well={plume.source.name()} d={outline}/>
  }
}

pub view Markers() {
  for plume in results.now.plumes key plume.source {
    if plume.released == 0 { continue }
    <g data-well={plume.source.name()}>
      <path class="tails" d={trails.tails(results.latest, plume.source, playback.time)}/>
      <path class="markers" d={paths.dots(plume.latest.underground.map(it => it.at))}/>
    </g>
  }
}
