import ../rules/dancers { Dancer }
import ./costumes { Costume }
import ./posture { Leg, Posture }
import ./projection { Point }

// A dancer who faces right, with the road at the origin.
pub view Figure(dancer: Dancer, posture: Posture) {
  live costume = Costume.of(dancer)

  shoulders = "translate({posture.shoulders().text()})"

  <g class="figure wears-{dancer.name}">
    <g transform="{shoulders} scale(-1 1) rotate({posture.back_arm})">
      <WingedArm costume={@costume} spread={posture.spread}/>
    </g>
    <g transform="{shoulders} rotate({posture.front_arm})">
      <WingedArm costume={@costume} spread={posture.spread}/>
    </g>
    <StiltedLeg hip={posture.hip} leg={posture.back_leg}/>
    <StiltedLeg hip={posture.hip} leg={posture.front_leg}/>
    <g class="torso" transform="translate({posture.hip.text()}) rotate({posture.lean})">
      <Body costume={@costume}/>
    </g>
  </g>
}

view WingedArm(costume: Costume, spread: F64) {
  <g transform="scale(1 {spread})">
    <path class="cloth" d={costume.wing}/>
    <path class="trim" d={costume.markings}/>
    <path class="ribs" d={costume.ribs}/>
    <path class="arm" d="M3 0L11 0L19 -7"/>
  </g>
}

// The trousers flare over the top of the stilt.
view StiltedLeg(hip: Point, leg: Leg) {
  slant = (leg.knee.x - leg.tip.x).atan2(leg.tip.y - leg.knee.y).to_degrees()

  <path class="stilt" d="M{leg.knee.text()}L{leg.tip.text()}"/>
  <path class="thigh-edge" d="M{hip.text()}L{leg.knee.text()}"/>
  <g transform="translate({leg.knee.text()}) rotate({slant})">
    <path class="cloth" d="M-2.8 0L-4.6 28q4.6 2.5 9.2 0L2.8 0"/>
    <path class="trim" d="M-3.6 13h7.2l.2 3h-7.6zM-4.1 20h8.2l.3 5h-8.8z"/>
  </g>
  <path class="thigh" d="M{hip.text()}L{leg.knee.text()}"/>
}

view Body(costume: Costume) {
  <path class="arm" d="M0 -17v-6"/>
  <path class="bodice" d="M-4 1q2 -7 -1.5 -18q5.5 -3 11 0q-3.5 11 -1.5 18z"/>
  <path class="gold" d="M-4.8 -17.5q4.8 -2 9.6 0q-4.8 9 -9.6 0zM-4 -2.5h8l1 4.5q-5 2 -10 0z"/>
  <g transform="translate(0 -26)">
    <circle class="hair" cx="-1.4" cy="-.2" r="4.4"/>
    <ellipse class="face" cx=".7" cy=".7" rx="3.7" ry="4.4"/>
    <path class="cloth" d={costume.crest}/>
    <path class="gold" d="M-4.8 -1.4q4.8 -2 9.4 -.4v-1.8q-4.6 -1.8 -9.4 .2z"/>
  </g>
}
