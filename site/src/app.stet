import extra/zoomable { Zoomable }
import widgets/shortcuts
import widgets/tabs
import widgets/toasts
import widgets/tooltips
import ./calendar { day }
import ./console { Side }
import ./details { Details }
import ./ending { Ending }
import ./fleet { Fleet }
import ./guide { Guide }
import ./journal_list { JournalList }
import ./map { ProvinceMap }
import ./new_winter { NewWinter }
import ./priorities { Priorities }
import ./results { Results }
import ./saving
import ./sight { Lens }
import ./toolbar { Toolbar }

// Nothing can go around that function's check for another tab's winter.
claim never uses Storage.set except [saving.write_over]

view Page() {
  var keys = shortcuts.Listener()

  <div
    class="page"
    on.keydown={if @keys.press(event, guide.commands) is some(shortcut) { run(shortcut) }}
  >
    <header>
      <hgroup>
        <h1>"Books Carried by Bus"</h1>
        <p>"Eight Mongolian schools have no internet. You send their books by road."</p>
      </hgroup>
      <Toolbar/>
    </header>
    <main>
      if console.is_over {
        <div class="across"><Ending on.again={console.show_overlay(:new_winter)}/></div>
      }
      <MapPanel/>
      <SidePanel/>
      <div class="across"><Fleet/></div>
      <div class="across"><Results/></div>
    </main>
    if console.overlay == :guide { <Guide on.close={console.show_overlay(none)}/> }
    if console.overlay == :new_winter { <NewWinter on.close={console.show_overlay(none)}/> }
    <toasts.ToastList/>
    <tooltips.Tooltips/>
  </div>
}

fn run(shortcut: guide.Shortcut) {
  match shortcut {
    :play_or_pause => console.toggle_playing()
    :next_day => console.advance(day)
    :switch_lens => console.set_lens(if console.lens == :truth { :town } else { :truth })
  }
}

view SidePanel() {
  <aside class="panel">
    <tabs.Tabs
      id="side"
      class="tab-row"
      aria-label="Console"
      items={Side.all}
      selected={console.side}
      on.select={console.show_side(value)}
    >
      view label(side) { {side.label} }
    </tabs.Tabs>
    // This is what scrolls, so a new key starts it from the top.
    <tabs.Panel id="side" class="side" key={(console.side, console.selection)}>
      match console.side {
        :journal => <JournalList/>
        :priorities => <Priorities/>
        :details => <Details/>
      }
    </tabs.Panel>
  </aside>
}

view MapPanel() {
  live at_risk = console.outlook.lessons_at_risk()

  <section class="panel map" aria-label="Map">
    <div class="map-bar">
      <div class="segmented" role="group" aria-label="Show the province">
        for lens in Lens.all {
          <button aria-pressed={console.lens == lens} on.click={console.set_lens(lens)}>
            {lens.label}
          </button>
        }
      </div>
      <div class="alarm">
        if @at_risk > 0 {
          <button class="small at-risk" on.click={details.show_first_at_risk()}>
            "{@at_risk.with_noun("lesson", "lessons")} at risk"
          </button>
        }
      </div>
      <ul class="legend" aria-label="Key">
        <li><i class="request"></i>"request"</li>
        <li><i class="part subject-science"></i>"part of a book"</li>
        <li><i class="awaited subject-science"></i>"awaited book"</li>
        <li><i class="sign">"!"</i>"snow warning"</li>
        <li><i class="sign shut">"×"</i>"road shut"</li>
      </ul>
    </div>
    <Zoomable label="Zoomable map" most={4.0}><ProvinceMap/></Zoomable>
  </section>
}
