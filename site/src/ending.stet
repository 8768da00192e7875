import ./console
import ./wording { days_or_dash }

pub view Ending(on.again) {
  live yours = console.score()

  <section class="panel" role="status" tabindex="-1" autofocus>
    <hgroup>
      <h2>"Spring has come"</h2>
      <p class="hint">"“What if?”, below, shows how other policies fared."</p>
    </hgroup>
    <dl>
      <div>
        <dt>"Books readable"</dt><dd>"{@yours.readable} of {console.truth.requests.size}"</dd>
      </div>
      <div>
        <dt>"Known to you"</dt><dd>{console.known.requests.size - console.known.awaited().size}</dd>
      </div>
      <div><dt>"Average wait"</dt><dd>{days_or_dash(@yours.overall)}</dd></div>
      <div><dt>"Trips canceled"</dt><dd>{console.trips_canceled()}</dd></div>
      <div><dt>"In time for lessons"</dt><dd>"{@yours.in_time} of {@yours.lessons_begun}"</dd></div>
    </dl>
    <button class="primary" on.click={on.again()}>"Play another winter"</button>
  </section>
}
