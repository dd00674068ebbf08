import widgets/dialog
import widgets/shortcuts
import ../state/commands

pub view Help() {
  <dialog.Dialog class="help" aria-label="How it works" on.close={commands.set_help(false)}>
    <header>
      <h2>"How it works"</h2>
      <button type="button" on.click={commands.set_help(false)}>"Close"</button>
    </header>
    <div class="sides">
      <div>
        <h3>"The model"</h3>
        <p>
          "The field is one flat, even layer of rock. Each open well pushes or pulls radially, "
          "and the flows are added up. Injectors release markers as water goes in, and the sum "
          "carries them along. The water at the start and the oil left behind never move, so only "
          "the rest of the pores carry flow."
        </p>
        <p>
          "Water and oil move equally easily, and there's no gravity or pressure. The boundary "
          "isn't a wall: a marker that crosses it is counted, and doesn't come back. Use this to "
          "start a discussion, and not in place of a simulator."
        </p>
        <h3>"The timeline"</h3>
        <ul>
          <li>
            "Drag a keyframe to change its time or rate. A diamond ramps, and a square steps."
          </li>
          <li>"Double-click a track to add a keyframe."</li>
          <li>
            "To hold a well at one rate from the playhead on, click it, type the rate under its "
            "keyframes, and press Enter or Hold. That replaces its later keyframes. On a ramp, it "
            "adds a few to keep the earlier months as they were."
          </li>
          <li>"Drag a shutdown to move it, or its ends to trim it."</li>
          <li>
            "Click a well, a keyframe or a shutdown, and the arrow keys nudge it. Delete removes it."
          </li>
          <li>"A producer's track and ring fill with the colors of the water that it pumps."</li>
          <li>
            "A gray stretch with a lock is a producer that the water-cut limit has closed for good."
          </li>
        </ul>
      </div>
      <div><h3>"Keys"</h3><shortcuts.Sheet commands={commands.all}/></div>
    </div>
  </dialog.Dialog>
}
