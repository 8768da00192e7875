import icons { Icon }
import ./calendar { date, day, opening, spring, time }
import ./console { Speed }

pub view Toolbar() {
  <div class="toolbar">
    <div class="clock">
      <p><b>{date(console.now)}</b>" {time(console.now)}"</p>
      <progress
        aria-label="Progress of the winter"
        max={spring - opening}
        value={console.now - opening}
      ></progress>
    </div>
    <button class="primary play" disabled={console.is_over} on.click={console.toggle_playing()}>
      if console.is_playing and not console.is_over {
        <Icon name={icons.pause}/> "Pause"
      } else {
        <Icon name={icons.play}/> "Play"
      }
    </button>
    <div class="segmented" role="group" aria-label="Speed">
      for speed in Speed.all {
        <button aria-pressed={console.speed == speed} on.click={console.set_speed(speed)}>
          {speed.label}
        </button>
      }
    </div>
    <button disabled={console.is_over} on.click={console.advance(day)}>
      <Icon name={icons.skip_forward}/>"Next day"
    </button>
    <button class="ghost" on.click={console.show_overlay(:new_winter)}>
      <Icon name={icons.rotate_ccw}/>"New winter"
    </button>
    <button class="ghost" on.click={console.show_overlay(:guide)}>
      <Icon name={icons.info}/>"How it works"
    </button>
  </div>
}
