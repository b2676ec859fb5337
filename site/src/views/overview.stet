// The charts that the engineer watches while she adjusts the corrections.
import ./agreement { CrossingsPanel }
import ./map { MapPanel }
import ./profile { ProfilePanel }
import ./tide { TidePanel }

pub view Overview() {
  <div class="charts">
    <MapPanel/>
    <div class="beside-map"><CrossingsPanel/><TidePanel/></div>
  </div>
  <ProfilePanel/>
}
