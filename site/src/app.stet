import extra/zoomable { Zoomable }
import widgets/tooltips
import ./console { Lens }
import ./fleet { Fleet }
import ./journal_list { JournalList }
import ./map { ProvinceMap }
import ./toolbar { Toolbar }

view Page() {
  <div class="page">
    <header>
      <hgroup>
        <h1>"Books Carried by Bus"</h1>
        <p>"Eight Mongolian schools have no internet. Their libraries ride the winter roads."</p>
      </hgroup>
      <Toolbar/>
    </header>
    <main>
      <MapPanel/>
      <aside class="panel"><div class="side"><JournalList/></div></aside>
      <div class="across"><Fleet/></div>
    </main>
    <tooltips.Tooltips/>
  </div>
}

view MapPanel() {
  <section class="panel map" aria-label="Map">
    <div class="map-bar">
      <div class="segmented" role="group" aria-label="Show the province">
        for lens in Lens.all {
          <button aria-pressed={console.lens == lens} on.click={console.set_lens(lens)}>
            {lens.label}
          </button>
        }
      </div>
      <ul class="legend" aria-label="Key">
        <li><i class="request"></i>"request"</li>
        <li><i class="part subject-science"></i>"part of a book"</li>
        <li><i class="awaited subject-science"></i>"awaited book"</li>
        <li><i class="sign">"!"</i>"snow warning"</li>
        <li><i class="sign shut">"×"</i>"road shut"</li>
      </ul>
    </div>
    <Zoomable label="Zoomable map" most={4.0}><ProvinceMap/></Zoomable>
  </section>
}
