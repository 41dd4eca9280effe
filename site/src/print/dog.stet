import ./block { Block }
import ./layout { Layout }

// A collie, who runs once across the green as soon as he's drawn.
pub view Dog(layout: Layout) {
  <g class="dog dog-{layout.name}">
    <g transform="translate(0 120) scale(1.5)">
      <path
        class="black-wool"
        d="M-40 -14Q-66 -14 -78 -36Q-82 -4 -46 2L-56 14L-84 20L-82 28L-48 25L-24 10Q0 16 24 14L48 28L74 26L73 18L52 17L40 4L50 -12H64L82 -20L80 -27L64 -31L54 -42L34 -50L36 -34L22 -20Z"
      />
      <Block d="M22 -20L35 -33Q38 -18 49 -12L39 5Q24 0 22 -20Z"/>
      <path class="rust" d="M60 -12Q56 4 66 0L70 -15Z"/>
      <circle class="cream" cx="57" cy="-29" r="3"/>
    </g>
  </g>
}
