import widgets/dialog
import ./cargo { part_size }
import ./console
import ./setup { DriveSize, Setup, seed_count }
import ./weather { Severity }

pub view NewWinter(on.close) {
  var severity = console.setup.severity
  var drives = console.setup.drives
  var is_same_luck = false

  fn begin() {
    seed = if @is_same_luck { console.setup.seed } else { Random.below(seed_count) }
    console.begin_winter(Setup { seed, severity: @severity, drives: @drives })
    on.close()
  }

  <dialog.Dialog aria-label="A new winter" on.close={on.close()}>
    <form on.submit={begin()}>
      <h2>"A new winter"</h2>
      <p class="hint">"This replaces the winter so far. Your priorities are kept."</p>
      <label>
        "Weather"
        <select value={edit @severity}>
          for choice in Severity.all { <option value={choice.name}>{choice.label}</option> }
        </select>
      </label>
      <label>
        "Drives on the vehicles"
        <select value={edit @drives}>
          for choice in DriveSize.all {
            <option value={choice.name}>
              "{choice.megabytes} MB, for {choice.megabytes / part_size} parts"
            </option>
          }
        </select>
      </label>
      <label>
        <input type="checkbox" checked={edit @is_same_luck}/>
        "Keep the same requests, and the same storms unless the weather is changed"
      </label>
      <footer>
        <button type="button" on.click={on.close()}>"Cancel"</button>
        <button class="primary">"Begin"</button>
      </footer>
    </form>
  </dialog.Dialog>
}
