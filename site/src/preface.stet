import widgets/dialog
import widgets/shortcuts
import ./art/figure { Figure }
import ./art/posture { Posture }
import ./art/wiring { sign }
import ./keys
import ./rules/dancers { Pose }
import ./units { meters }

pub view Preface(on.close) {
  <dialog.Dialog class="leaf preface" aria-label="How to play" on.close={on.close()}>
    <header>
      <h2>"How to Use This Guide"</h2>
      <button on.click={on.close()}>"Close"</button>
    </header>
    <p>
      "These dancers never change their steps for a wire. Lead them to the flowered arch, a square "
      "to a beat, by a route on which each meets every wire just as their dance takes them under it."
    </p>
    <ThreeHeights/>
    <p>
      "The file can’t wait or turn back, so the way to change the timing is to go around something. "
      "The count, in the margin, says how long a road to a low wire has to be for everyone to pass. "
      "A step that anyone wouldn’t clear is simply not taken, and any step can be undone. So can starting over."
    </p>
    <p>
      "On beat 1, you can let another dancer lead, from their study in the margin. That changes the "
      "whole count, so a dancer can lead only where the wires still leave a way through. "
      "All plates counts only a finish with the usual leader."
    </p>
    <shortcuts.Sheet class="keys" commands={keys.commands}/>
    <p class="thanks">
      "The band and its town are invented, in admiration of the moko jumbies of Caribbean Carnival."
    </p>
  </dialog.Dialog>
}

view ThreeHeights() {
  <svg
    viewBox="0 -148 600 190"
    role="img"
    aria-label="Standing tall by the pole, bowing further out, and sweeping under the middle of a wire"
  >
    <path class="poles" d="M10 0v-140M590 0v-140"/>
    <path class="wire" d="M10 -140Q300 4 590 -140"/>
    for pose in Pose.all {
      <g class="needs-{pose.name}" transform="translate({[58, 150, 290][Int(pose)]} 0)">
        <rect x="-42" width="84" height="20" rx="3"/>
        <path class="sign" transform="translate(0 10)" d={sign(pose)}/>
        <Figure dancer={:anselm} posture={Posture.of(pose)}/>
        <text y="37">"{pose.name}, {meters(pose.height)}"</text>
      </g>
    }
  </svg>
}
