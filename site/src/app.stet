import icons { Icon }
import ./views/agreement { AgreementScore, CrossingsPanel }
import ./views/corrections { Corrections }
import ./views/profile { ProfilePanel }

view Page() {
  <header class="masthead">
    <h1><Icon name={icons.ship}/>"Soundings to Seabed Profiles"</h1>
  </header>
  <div class="workbench">
    <aside aria-label="Corrections"><AgreementScore/><Corrections/></aside>
    <main>
      <CrossingsPanel/>
      <ProfilePanel/>
    </main>
  </div>
}
