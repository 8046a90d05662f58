import ./art/wiring { sign }
import ./cast
import ./rules/dancers { Pose }
import ./rules/forecast
import ./rules/procession { Procession }
import ./rules/roads
import ./units

const steps_shown = 12
const row_height = 23

fn column_x(steps: Int) -> Int { 46 + steps * 23 }

fn dip(pose: Pose) -> Int { Int(pose) * 8 }

pub view Count(procession: Procession) {
  <section class="count">
    if procession.has_arrived() {
      <h3>"The count"</h3>
    } else {
      <h3>"The count " <i>"as each dancer will reach the squares ahead"</i></h3>
      <Chart procession={procession}/>
    }
    <Key procession={procession}/>
  </section>
}

// Lines the dances up by square instead of by beat, so that a place for a wire shows as a column.
view Chart(procession: Procession) {
  height = 24 + procession.level.troupe.size * row_height

  <svg class="chart" viewBox="0 0 336 {height}" aria-hidden="true">
    for steps in 1..=steps_shown {
      <g class="column needs-{forecast.tallest_on_reaching(procession, steps).name}">
        <rect x={column_x(steps) - 10} width="20" height={height} rx="4"/>
        <text x={column_x(steps)} y="14">"{steps}"</text>
      </g>
    }
    for place in 0..procession.level.troupe.size {
      <Contour procession={procession} place={place}/>
    }
  </svg>
}

view Contour(procession: Procession, place: Int) {
  dancer = procession.level.troupe[place]
  poses = List.filled_by(steps_shown, i => forecast.pose_on_reaching(procession, place, i + 1))

  <g class="contour wears-{dancer.name}" transform="translate(0 {25 + place * row_height})">
    <text y="7">{cast.name(dancer)}</text>
    <polyline
      points={List.filled_by(steps_shown, i => "{column_x(i + 1)},{dip(poses[i])}").join(" ")}
    />
    for i, pose in poses key i {
      <circle
        class={pose.name}
        cx={column_x(i + 1)}
        cy={dip(pose)}
        r={if pose == :tall { 1.5 } else { 3.2 }}
      />
    }
  </g>
}

// When the file could pass under one kind of marked square.
type Timing =
  | on_any_beat
  | on_no_beat
  | already_home
  | by_no_road
  | in_steps(first: Int, second: Int?)

fn timing(procession: Procession, needed: Pose) -> Timing {
  if needed == :tall { return :on_any_beat }
  if forecast.openings(procession, needed).is_empty() { return :on_no_beat }
  if procession.has_arrived() { return :already_home }
  distances = roads.distances(procession, needed)
  :in_steps(distances.first() else return :by_no_road, distances.get(1))
}

data Legend { key needed: Pose, timing: Timing }

fn Legend.text(self) -> Text {
  needs = "Needs a {@needed.name}"
  match @timing {
    :on_any_beat => "A high wire. Anyone passes, on any beat."
    :on_no_beat => "{needs}, which this file can’t time."
    :already_home => "{needs}."
    :by_no_road => "{needs}. No road from here reaches one in time."
    :in_steps(only, none) => "{needs}. The timing is right in {units.steps(only)}."
    :in_steps(first, some(second)) => "{needs}. The timing is right in {first} or {second} steps."
  }
}

// Explains each kind of marked square that this street has.
view Key(procession: Procession) {
  crossings = procession.level.crossings()
  legends = Pose.all
    .filter(pose => crossings.any(crossing => crossing.pose == pose))
    .map(pose => Legend { needed: pose, timing: timing(procession, pose) })

  <ul class="key">
    for legend in legends {
      <li class="needs-{legend.needed.name}">
        <svg viewBox="-12 -12 24 24" aria-hidden="true"><path d={sign(legend.needed)}/></svg>
        {legend.text()}
      </li>
    }
  </ul>
  if legends.any(legend => legend.timing is :in_steps(_, _)) {
    <p class="caution">"Being in time for one wire doesn’t promise a way home."</p>
  }
}
