// The illustrations that stand in for a mockup's photos and its map.
import ../rules/part { Scene }

// Each pine is the middle of its foot, and its scale.
const pines = [
  (40, 232, 1.3), (78, 226, 0.9), (150, 226, 0.7), (455, 222, 1.0), (490, 226, 1.5),
  (530, 228, 1.1), (572, 234, 1.7), (268, 224, 0.9), (244, 226, 0.6),
]

const price_tags = [(250, 225, "$180"), (385, 270, "$240"), (205, 335, "$125"), (345, 375, "$110")]

// It's one picture, which each scene colors in its own way.
pub view Landscape(scene: Scene, width: Int, height: Int) {
  <Cropped width={width} height={height} full_height={300}>
    <g class={scene.name}>
      <rect class="sky" width="600" height="300"/>
      <circle class="sun" cx="215" cy="92" r="58" opacity="0.25"/>
      <circle class="sun" cx="215" cy="92" r="30"/>
      <path class="peaks" d="M0 170 70 95l55 55 45-25 70 50 95-125 60 75 40-35 80 75 85-65v200H0z"/>
      <path class="snowcap" d="m335 50 29 36-19-6-11 14-10-15-17 8z"/>
      <path class="hills" d="M0 185q90-45 190-5t200-10 210 5v125H0z"/>
      <rect class="water" y="215" width="600" height="85"/>
      <path class="ripples" d="M170 256h90m-70 12h50m90-4h70m-320 10h40m330 6h60"/>
      <path class="shore" d="M0 212q110 0 185 16Q90 244 0 242zm600-6q-230-4-385 22 175 22 385 20z"/>
      for i, (x, y, scale) in pines key i {
        <path
          class="pine"
          transform="translate({x} {y}) scale({scale})"
          d="M0-62 12-38H7l11 20h-7L22 0h-44l11-18h-7l11-20h-5z"
        />
      }
      <path class="wall" d="m350 146 46 80h-92z"/>
      <path class="window" d="m350 172 12 22h-24zm-9 30h18v24h-18z"/>
      <path class="roof" d="m301 226 49-84 49 84"/>
    </g>
  </Cropped>
}

pub view TrailMap(width: Int, height: Int) {
  <Cropped width={width} height={height} full_height={600}>
    <rect width="600" height="600" fill="#e3ead3"/>
    <path fill="#cddcb8" d="M0 60q150-70 260 20T150 230 0 260zm600 260q-150-20-190 110t190 140z"/>
    <path
      fill="#a8d0dc"
      d="M40 520q60-140 190-210T470 90q60-20 30 50T310 330 110 540q-70 40-70-20z"
    />
    <path
      class="road"
      d="M0 310q170-20 250-130T330 0M180 600q90-190 200-260t220-110M380 340q10 150 90 260"
    />
    for i, (x, y, price) in price_tags key i {
      <g class="price-tag" transform="translate({x} {y})">
        <rect x="-29" y="-15" width="58" height="30" rx="15"/>
        <text y="5">{price}</text>
      </g>
    }
  </Cropped>
}

// Fills a rounded box with the middle of a picture that's 600 wide.
view Cropped(width: Int, height: Int, full_height: Int, children: view()) {
  <svg width={width} height={height}>
    <g class="rounded">
      <svg
        width={width}
        height={height}
        viewBox="0 0 600 {full_height}"
        preserveAspectRatio="xMidYMid slice"
      >
        children()
      </svg>
    </g>
  </svg>
}
