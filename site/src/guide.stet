import widgets/dialog
import widgets/shortcuts { Command }
import ./cargo { part_size, request_size }

pub type Shortcut = play_or_pause | next_day | switch_lens

pub const commands: List<Command<Shortcut>> = [
  Command { id: Shortcut.play_or_pause, label: "Play or pause", keys: "p" },
  Command { id: Shortcut.next_day, label: "Skip a day", keys: "n" },
  Command {
    id: Shortcut.switch_lens,
    label: "Switch between the truth and what you know",
    keys: "v",
  },
]

pub view Guide(on.close) {
  <dialog.Dialog class="guide" aria-label="Guide" on.close={on.close()}>
    <article>
      <h2 tabindex="-1" autofocus>"You run the library in Uliastai"</h2>
      <p>
        "A school writes a request on its drive, and a passing bus or mail truck brings it to you. The book goes back in parts, and can be read once all of them are there. A receipt then has to make the same journey, so all that you know is days old."
      </p>
      <h3>"What each vehicle carries"</h3>
      <p>
        "A request takes {request_size} MB and a part takes {part_size}. The console fills each drive in the order of your priorities, with rushed books first, and then lessons if you put them first. No line from town reaches Urgamal, so its files change to the Dune mail at Yaruu or Aldarkhaan."
      </p>
      <h3>"When a second copy goes"</h3>
      <p>
        "The radio gives three days' warning of snow. If the first copy may be stuck, the console works out how much time a copy by another road should save. Unless the book is rushed, it only pushes other parts off the drive if it saves more than they'd lose by waiting for the next trip."
      </p>
      <h3>"Lessons and due times"</h3>
      <p>
        "Every third request from a school is for a lesson, at 09:00 seven days later, or ten for Urgamal. A book's due time is an estimate, which counts on open roads and on room at every school. So a lesson that's “On course” can still be missed, but “In time” and “Missed” are certain."
      </p>
      <h3>"When a copy is erased"</h3>
      <p>
        "A copy goes when its receipt catches up with it, or when it has been handed on. A part may also be erased to make room, since you have the original. The last copy of an undelivered request never is."
      </p>
      <h3>"Try this"</h3>
      <p>
        "Click a mountain road ahead of a loaded bus, and send a blizzard. Then watch the journal as the next mail truck is loaded."
      </p>
      <shortcuts.Sheet commands={commands}/>
      <button class="primary" on.click={on.close()}>"Back to the map"</button>
    </article>
  </dialog.Dialog>
}
