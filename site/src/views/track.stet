// One well's row of the timeline.
import icons { Icon }
import ../drawing/tracks
import ../rules/months { horizon }
import ../rules/well { Well, WellId }
import ../state/playback
import ../state/results

// How far along a lane a time is.
pub fn percent(time: Int) -> F64 { F64(time) * 100.0 / F64(horizon) }

pub view Track(well: Well, ceiling: Int) {
  <div class="track" data-well={well.id.name()}>
    <Head well={well}/>
    <div class="lane">
      <Graph well={well} ceiling={ceiling}/>
      for index, clip in well.schedule.shutdowns key index {
        <div
          class="clip"
          style.left="{percent(clip.from)}%"
          style.width="{percent(clip.to - clip.from)}%"
        ></div>
      }
      <Arrivals producer={well.id}/>
    </div>
  </div>
}

view Head(well: Well) {
  <button class="plain head" aria-label="{well.id.name()} track">
    <b>{well.id.name()}</b>
    if well.schedule.is_shut(playback.month) {
      <em class="rate">"shut"</em>
    } else {
      <span class="rate">{well.schedule.rate_in(playback.month).with_commas()}</span>
    }
  </button>
}

view Graph(well: Well, ceiling: Int) {
  <svg
    class="graph"
    viewBox="0 0 {horizon} {ceiling}"
    preserveAspectRatio="none"
    aria-hidden="true"
  >
    <path class="flow-area" d={tracks.area(month => well.schedule.rate_in(month))}/>
    <WaterBands producer={well.id}/>
    <path class="curve" d={tracks.steps(month => well.schedule.keyed_rate_in(month))}/>
  </svg>
}

view WaterBands(producer: WellId) {
  for band in tracks.water_bands(results.latest, producer) {
    <path class="band" data-well={band.source.name()} d={band.path}/>
  }
}

// A drop marks the first water from each injector.
view Arrivals(producer: WellId) {
  for link in results.latest.links key (link.source, link.producer) {
    if link.producer != producer { continue }
    news = "Water from {link.source.name()} reaches {producer.name()} at {months.label(link.first_time())}"
    <button
      class="plain drop"
      data-well={link.source.name()}
      data-tip={news}
      aria-label={news}
      style.left="{percent(link.first_time())}%"
      on.click={playback.seek(link.first_time())}
    >
      <Icon name={icons.droplet}/>
    </button>
  }
}
