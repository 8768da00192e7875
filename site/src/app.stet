import extra/zoomable { Zoomable }
import widgets/tabs
import widgets/toasts
import widgets/tooltips
import ./console { Lens, Side }
import ./details { Details }
import ./fleet { Fleet }
import ./journal_list { JournalList }
import ./map { ProvinceMap }
import ./priorities { Priorities }
import ./results { Results }
import ./toolbar { Toolbar }

view Page() {
  <div class="page">
    <header>
      <hgroup>
        <h1>"Books Carried by Bus"</h1>
        <p>"Eight Mongolian schools have no internet. Their libraries ride the winter roads."</p>
      </hgroup>
      <Toolbar/>
    </header>
    <main>
      <MapPanel/>
      <SidePanel/>
      <div class="across"><Fleet/></div>
      <div class="across"><Results/></div>
    </main>
    <toasts.ToastList/>
    <tooltips.Tooltips/>
  </div>
}

view SidePanel() {
  <aside class="panel">
    <tabs.Tabs
      id="side"
      class="tab-row"
      aria-label="Console"
      items={Side.all}
      selected={console.side}
      on.select={console.show_side(value)}
    >
      view label(side) { {side.label} }
    </tabs.Tabs>
    <tabs.Panel id="side" class="side" key={console.side}>
      match console.side {
        :journal => <JournalList/>
        :priorities => <Priorities/>
        :details => <Details/>
      }
    </tabs.Panel>
  </aside>
}

view MapPanel() {
  <section class="panel map" aria-label="Map">
    <div class="map-bar">
      <div class="segmented" role="group" aria-label="Show the province">
        for lens in Lens.all {
          <button aria-pressed={console.lens == lens} on.click={console.set_lens(lens)}>
            {lens.label}
          </button>
        }
      </div>
      <ul class="legend" aria-label="Key">
        <li><i class="request"></i>"request"</li>
        <li><i class="part subject-science"></i>"part of a book"</li>
        <li><i class="awaited subject-science"></i>"awaited book"</li>
        <li><i class="sign">"!"</i>"snow warning"</li>
        <li><i class="sign shut">"×"</i>"road shut"</li>
      </ul>
    </div>
    <Zoomable label="Zoomable map" most={4.0}><ProvinceMap/></Zoomable>
  </section>
}
