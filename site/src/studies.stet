import ./art/figure { Figure }
import ./art/posture { Posture }
import ./cast
import ./game
import ./rules/dancers { Beat, Dancer }

pub view Studies() {
  // The button that makes a leader then goes away, and the list takes the focus from it.
  <ol class="studies" tabindex="-1" aria-label="The dancers, from the leader back">
    for place, dancer in game.procession.level.troupe key dancer {
      <Study dancer={dancer} number={place + 1} beat={game.danced_beat}/>
    }
  </ol>
}

view Study(dancer: Dancer, number: Int, beat: Beat) {
  <li
    class="study wears-{dancer.name}"
    class.too-tall={game.too_tall.any(stance => stance.dancer == dancer)}
  >
    <svg class="portrait" viewBox="-36 -104 72 110" aria-hidden="true">
      <ellipse class="backdrop" cy="-54" rx="33" ry="47"/>
      <path class="road" d="M-22 1h44M-13 4h26"/>
      <Figure dancer={dancer} posture={Posture.of(:tall)}/>
    </svg>
    <h3>"{number}. {cast.name(dancer)}, " <i>"as the {cast.costume(dancer)}"</i></h3>
    <p>"{cast.dance(dancer)} " <span class="craft">{cast.craft(dancer)}</span></p>
    <StepCycle dancer={dancer} beat={beat}/>
    <Lead dancer={dancer}/>
  </li>
}

view Lead(dancer: Dancer) {
  <div class="lead">
    if dancer == game.procession.leader() {
      if dancer == game.usual_leader { "Leading, as usual" } else { "Leading" }
    } else if game.can_lead(dancer) {
      <button disabled={not game.is_at_start} on.click={game.let_lead(dancer)}>
        "Let {cast.name(dancer)} lead"
      </button>
    } else {
      "Can’t lead here"
    }
  </div>
}

view StepCycle(dancer: Dancer, beat: Beat) {
  <ol class="cycle" aria-label="{cast.name(dancer)}’s steps">
    for phase, pose in dancer.cycle() key phase {
      <li aria-current={if phase == dancer.phase_on(beat) { "step" }}>
        <svg viewBox="-42 -102 84 104" aria-hidden="true">
          <Figure dancer={dancer} posture={Posture.of(pose)}/>
        </svg>
        {pose.name}
      </li>
    }
  </ol>
}
