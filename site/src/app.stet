import icons { Icon }
import ./views/profile { ProfilePanel }

view Page() {
  <header class="masthead">
    <h1><Icon name={icons.ship}/>"Soundings to Seabed Profiles"</h1>
  </header>
  <main>
    <ProfilePanel/>
  </main>
}
