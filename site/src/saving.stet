// Saves the page's winter in the browser, but never over one that this tab hasn't seen.
import widgets/toasts
import ./console
import ./save_file

const storage_key = "winter"

// What was in storage when this tab last read it or saved.
var last_seen = Storage.get(:local, storage_key)

var has_been_refused = false

// This is only read as the page opens, so each tab then plays its own winter.
pub var found = save_file.read(@last_seen)

task begin_visit {
  if @found is :unreadable {
    warn("Your saved winter couldn't be read, so this is the first winter again.")
  }

  if @found is not :winter(_, _) { save() }
}

pub fn save() {
  text = console.text_to_save()
  match write_over(@last_seen, text) {
    :saved => @last_seen = text
    :outdated => {
      offer_to_save_anyway()
      return
    }
    :refused => if not @has_been_refused {
      @has_been_refused = true
      warn(
        "This browser won't save your winter. You can play on, but a reload will lose your progress."
      )
    }
  }

  offer_to_save_anyway.stop()
}

type Attempt = saved | outdated | refused

fn write_over(seen: Str?, text: Str) -> Attempt {
  // It only replaces nothing, or the winter that this tab has seen.
  claim before Storage.set(area, key, _) {
    last Storage.get(area, key) returned stored and (stored is none or stored == seen)
  }

  stored = Storage.get(:local, storage_key)
  if stored is not none and stored != seen { return :outdated }
  if Storage.set(:local, storage_key, text) { :saved } else { :refused }
}

// The notice lasts as long as this does. If she dismisses it, the next skipped save brings it back.
action offer_to_save_anyway() {
  skip if running

  notice = "Another tab has saved its winter, so this one isn't being saved."
  if await toasts.show_with_button(notice, "Keep this one", kind: :warning, duration: 0s) {
    @last_seen = Storage.get(:local, storage_key)
    save()
  }
}

fn warn(notice: Str) { toasts.show(notice, kind: :warning, duration: 0s) }
