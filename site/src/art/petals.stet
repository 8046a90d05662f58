import ../rules/grid { Square }
import ./projection { center }

// Poui blossom, which falls along a finished route and stays there.
pub view Petals(trail: [Square]) {
  for i, square in trail key i {
    for petal in 0..4 {
      scatter = i * 37 + petal * 59
      <g transform="translate({center(square).text()}) rotate({scatter * 47 % 360}) translate({6 + scatter % 21} 0)">
        <path
          class="petal shade-{scatter % 3}"
          style.animation-delay="{i * 40 + petal * 120}ms"
          d="M-4 0q4 -5 8 0q-4 5 -8 0z"
        />
      </g>
    }
  }
}
