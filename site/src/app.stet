import icons { Icon }
import ./views/agreement { AgreementScore, CrossingsPanel }
import ./views/corrections { Corrections }
import ./views/map { MapPanel }
import ./views/profile { ProfilePanel }
import ./views/tide { TidePanel }

view Page() {
  <header class="masthead">
    <h1><Icon name={icons.ship}/>"Soundings to Seabed Profiles"</h1>
  </header>
  <div class="workbench">
    <aside aria-label="Corrections"><AgreementScore/><Corrections/></aside>
    <main>
      <div class="charts">
        <MapPanel/>
        <div class="beside-map"><CrossingsPanel/><TidePanel/></div>
      </div>
      <ProfilePanel/>
    </main>
  </div>
}
