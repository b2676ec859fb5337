// The cross section along the chosen line.
import ../drawing/section { draw_section }
import ../rules/reduction { Profile }
import ../survey
import ./chart { Chart }

pub view ProfilePanel() {
  <section class="panel profile">
    if survey.chosen_profile is some(profile) {
      <header>
        <h2>"Seabed along {profile.line.name}"</h2>
        <LinePicker/>
      </header>
      if profile.levels.is_empty() {
        <p class="empty">
          "No sounding was placed on this line. If the boat ran it, Rejects says why."
        </p>
      } else {
        <CrossSection profile={profile}/>
      }
    } else {
      <h2>"Seabed"</h2>
      <p class="empty">"Paste the planned lines under Data to get a profile along each."</p>
    }
  </section>
}

view LinePicker() {
  <div class="lines" role="group" aria-label="Line">
    for index, line in survey.plan.items key line.name {
      <button
        class="small ghost"
        aria-pressed={index == survey.chosen_line}
        on.click={survey.choose_line(line.name)}
      >
        {line.name}
      </button>
    }
  </div>
}

view CrossSection(profile: Profile) {
  var shows_raw = true
  live section = draw_section(profile, survey.chosen_spikes, @shows_raw)

  <Chart
    class="section"
    label="Bed level along {profile.line.name}"
    across={@section.along}
    up={@section.height}
  >
    <path class="ground" d={@section.ground}/>
    <path class="raw" d={@section.raw}/>
    <path class="bed" d={@section.bed}/>
    <path class="spikes" d={@section.spikes}/>
  </Chart>
  <div class="legend">
    <span class="key stroke tone-seabed">{profile.levels.size.with_noun("bed level")}</span>
    <span class="key tone-attention">"{survey.chosen_spikes.size.with_noun("spike")} removed"</span>
    <label>
      <input type="checkbox" checked={edit @shows_raw}/>
      <span class="key stroke tone-faint">"Raw depths"</span>
    </label>
    <span class="units">
      "Meters above {survey.settings.reference_name()}, by meters along the line"
    </span>
  </div>
}
