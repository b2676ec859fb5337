// The cross section along the chosen line.
import ../drawing/paths { dots_path }
import ../drawing/picking { Gesture }
import ../drawing/section { draw_section }
import ../rules/edits { Action, SoundingKey }
import ../rules/reduction { Profile }
import ../rules/units { to_float }
import ../survey
import ./chart { Chart }
import ./pick_bar { PickBar }
import ./working { Working }

pub view ProfilePanel() {
  <section class="panel profile">
    if survey.chosen_profile is some(profile) {
      <header>
        <h2>"Seabed along {profile.line.name}"</h2>
        <LinePicker/>
      </header>
      if profile.levels.is_empty()
          and survey.omissions.spikes.is_empty()
          and survey.omissions.by_hand.is_empty() {
        <p class="empty">
          "No sounding was placed on this line. If the boat ran it, Rejects says why."
        </p>
      } else {
        <CrossSection profile={profile}/>
      }
    } else {
      <h2>"Seabed"</h2>
      <p class="empty">"Paste the planned lines under Data to get a profile along each."</p>
    }
  </section>
}

view LinePicker() {
  <div class="lines" role="group" aria-label="Line">
    for index, line in survey.plan.items key line.name {
      <button
        class="small ghost"
        aria-pressed={index == survey.chosen_line}
        on.click={survey.choose_line(line.name)}
      >
        {line.name}
      </button>
    }
  </div>
}

view CrossSection(profile: Profile) {
  var shows_raw = true
  var inspected_row: Size? = none
  live section = draw_section(
    profile, survey.omissions, survey.rulings, survey.settings.longest_pause, @shows_raw,
  )

  // Until a sounding on this line is pointed at, the deepest one stands in.
  live inspected_at = profile.levels.find_where(level => level.sounding.row == @inspected_row)
    else profile.levels.find_min_by(level => level.bed)
    else 0

  // What's picked is held by key, so that it can't turn into other soundings if the text changes.
  var picked_keys = Set<SoundingKey>()
  live picked = @section.dots.filter(dot => @picked_keys.has(dot.key))

  fn pick(gesture: Gesture) {
    found = gesture.pick(@section.dots, dot => dot.spot)
    @picked_keys = Set.of(found.map(dot => dot.key))
    if found is [dot] and profile.levels.any(level => level.sounding.row == dot.row) {
      @inspected_row = dot.row
    }
  }

  fn edit_picked(action: Action, note: Str) {
    keys = @picked.map(dot => dot.key)
    survey.add_edit(if action is :keep { :keep(keys) } else { :reject(keys) }, note)
    @picked_keys.clear()
  }

  fn inspect_near(chainage: F64) {
    @inspected_row =
      profile.levels.min_by(level => (to_float(level.chainage) - chainage).abs())?.sounding.row
  }

  fn inspect(index: Int) {
    if profile.levels.get(index) is some(level) { @inspected_row = level.sounding.row }
  }

  // There's none if all of the line's soundings were left out.
  inspected = profile.levels.get(@inspected_at)

  <div class="beside">
    <div class="drawing">
      <Chart
        class="section"
        label="Bed level along {profile.line.name}"
        across={@section.along}
        up={@section.height}
        role="slider"
        tabindex="0"
        aria-label="Sounding to inspect"
        aria-valuemin="1"
        aria-valuemax={max(profile.levels.size, 1)}
        aria-valuenow={@inspected_at + 1}
        aria-valuetext={
          inspected.map(level => "Bed level {level.bed} m, {level.chainage} m along")
            else "No bed levels"
        }
        is_pickable
        on.pick={pick(value)}
        on.point={inspect_near(value)}
        on.keydown.left.prevent={inspect(@inspected_at - 1)}
        on.keydown.right.prevent={inspect(@inspected_at + 1)}
      >
        <path class="ground" d={@section.ground}/>
        <path class="picked" d={dots_path(@picked.map(dot => dot.spot))}/>
        <path class="raw" d={@section.raw}/>
        <path class="bed" d={@section.bed}/>
        <path class="spikes" d={@section.spikes}/>
        <path class="tideless" d={@section.tideless}/>
        <path class="by-hand" d={@section.by_hand}/>
        <path class="kept" d={@section.kept}/>
        <path class="kept-middle" d={@section.kept}/>
        if inspected is some(level) {
          marker = @section.spot(level.chainage, level.bed)
          <path class="lead-line" d="M{marker.x},0V{marker.y}"/>
          <path class="inspected" d="M{marker.x},{marker.y}h0"/>
        }
      </Chart>
      <Legend count={profile.levels.size} kept={@section.kept_count} shows_raw={edit @shows_raw}/>
      if @picked.is_empty() {
        <p class="hint how-to-pick">
          "To keep or reject soundings, click one or drag along a stretch."
        </p>
      } else {
        <PickBar
          rows={@picked.map(dot => dot.row)}
          actions={[Action.keep, :reject]}
          on.choose={edit_picked(value.0, value.1)}
          on.dismiss={@picked_keys.clear()}
        />
      }
    </div>
    if inspected is some(level) { <Working level={level} settings={survey.settings}/> }
  </div>
}

view Legend(count: Int, kept: Int, edit shows_raw: Bool) {
  <div class="legend">
    <span class="key stroke tone-seabed">{count.with_noun("bed level")}</span>
    <span class="key tone-attention">
      "{survey.omissions.spikes.size.with_noun("spike")} removed"
    </span>
    if not survey.omissions.tideless.is_empty() {
      <span class="key tone-tideless">
        "{survey.omissions.tideless.size.with_commas()} with no tide"
      </span>
    }
    if kept > 0 {
      <span class="key hollow tone-agrees">"{kept.with_commas()} kept by hand"</span>
    }
    if not survey.omissions.by_hand.is_empty() {
      <span class="key square tone-by-hand">
        "{survey.omissions.by_hand.size.with_commas()} rejected by hand"
      </span>
    }
    <label>
      <input type="checkbox" checked={edit @shows_raw}/>
      <span class="key stroke tone-faint">"Raw depths"</span>
    </label>
    <span class="units">"↑ m above {survey.settings.reference_name()}, → m along the line"</span>
  </div>
}
