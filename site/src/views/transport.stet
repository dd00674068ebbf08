// The controls for playing, and the count of markers at the playhead.
import icons { Icon }
import ../rules/months
import ../state/playback
import ../state/results

pub view Transport() {
  <div class="transport">
    <button class="ghost icon" aria-label="Back to the start" on.click={playback.seek(0)}>
      <Icon name={icons.skip_back}/>
    </button>
    <button class="primary play" on.click={playback.toggle()}>
      if playback.is_playing {
        <Icon name={icons.pause}/>"Pause"
      } else {
        <Icon name={icons.play}/>"Play"
      }
    </button>
    <button
      class="ghost icon"
      aria-label="Skip to the end"
      on.click={playback.seek(months.horizon)}
    >
      <Icon name={icons.skip_forward}/>
    </button>
    <span class="clock" role="timer" aria-label="Time since the start">
      {months.label(playback.time)}
    </span>
    if results.first_affected is some(month) and month > 0 {
      <span class="reach">"That edit changed nothing before {months.label(month)}."</span>
    }
    if results.is_stale {
      <progress
        aria-label="Working out the flood"
        value={results.months_done}
        max={months.horizon}
      ></progress>
    }
    <Ledger/>
  </div>
}

view Ledger() {
  tally = results.now.tally()

  <div class="ledger">
    <p>
      <span><b>{tally.released.with_commas()}</b>" markers"</span>" = "
      <span class="underground"><b>{tally.underground.with_commas()}</b>" underground"</span>" + "
      <span class="produced"><b>{tally.produced.with_commas()}</b>" produced"</span>" + "
      <span class="beyond"><b>{tally.beyond.with_commas()}</b>" beyond the boundary"</span>
    </p>
    <div class="bar" aria-hidden="true">
      <i class="underground" style.flex-grow={tally.underground}></i>
      <i class="produced" style.flex-grow={tally.produced}></i>
      <i class="beyond" style.flex-grow={tally.beyond}></i>
    </div>
  </div>
}
