// How a plot looks from above.
import ../rules/gardeners { Crop }
import ../rules/layout { Patch }

// A plot with its crop, its fence, and a sign if there's room for one.
pub view Bed(patch: Patch, side: Int, ...g) {
  (box, crop) = (patch.box, gardeners.crop(patch.owner))
  <g
    class="bed"
    data-owner={gardeners.name(patch.owner)}
    transform="translate({box.x.to_fixed(2)} {box.y.to_fixed(2)})"
    ...
  >
    <rect width={box.width} height={box.height} fill={crop.color}/>
    <rect class="crop crop-{crop.name}" width={box.width} height={box.height}/>
    <g transform="translate({box.width / 2.0} {box.height / 2.0})">
      <Sign
        name={gardeners.name(patch.owner)}
        number={side.with_commas()}
        room={min(box.width, box.height)}
      />
    </g>
  </g>
}

view Sign(name: Str, number: Str, room: F64) {
  size = min(min(room * 0.55, 17.0 + room * 0.08), room * 1.2 / F64(number.size))

  if room >= 56.0 {
    name_size = max(size * 0.5, 12.0)
    <text y={size * 0.1} font-size={size}>{number}</text>
    <text class="name" y={size * 0.2 + name_size * 1.1} font-size={name_size}>{name}</text>
  } else if size >= 7.0 {
    <text y={size * 0.35} font-size={size}>{number}</text>
  }
}

// The page draws this once, and every bed fills itself with one of its patterns.
pub view CropPatterns() {
  <svg class="patterns" aria-hidden="true">
    <defs>
      for crop in Crop.all {
        <pattern id="crop-{crop.name}" width="26" height="26" patternUnits="userSpaceOnUse">
          <path class="furrow" d="M0 13h26"/>
          <g transform="translate(13 13)"><Plant crop={crop}/></g>
        </pattern>
      }
    </defs>
  </svg>
}

view Plant(crop: Crop) {
  match crop {
    :cabbages => {
      <circle r="8" fill="#5c9450"/>
      <circle r="5" fill="#a6cf8d"/>
      <path d="M-2 2a3 3 0 1 1 4-1" fill="none" stroke="#5c9450"/>
    }
    :pumpkins => {
      <ellipse rx="8" ry="6.5" fill="#d9822b"/>
      <ellipse rx="3.5" ry="6.5" fill="#f2b765"/>
      <path d="M0-5l2-4" stroke="#6b8a3a" stroke-width="2"/>
    }
    :lavender => <path
      d="M0 7V-8M-2 7l-5-12M2 7l5-12"
      stroke="#8468bb"
      stroke-width="3"
      stroke-linecap="round"
      stroke-dasharray="0.5 3.2"
    />
    :wheat => <path
      d="M0 10V-9M-4-7l4 4 4-4M-4-3l4 4 4-4M-4 1l4 4 4-4"
      fill="none"
      stroke="#c4a03c"
      stroke-width="1.5"
    />
    :tomatoes => {
      <circle cx="-4" cy="2" r="4.2" fill="#cf5440"/>
      <circle cx="4.5" r="3.6" fill="#cf5440"/>
      <path d="M-4-2l3-5 5 3" fill="none" stroke="#6b8a3a" stroke-width="1.6"/>
    }
    :leeks => {
      <path
        d="M0 3V-9M0 3l-6-10M0 3l6-10"
        stroke="#3f8f77"
        stroke-width="2.2"
        stroke-linecap="round"
      />
      <path d="M0 3v5" stroke="#dff0dc" stroke-width="3.4" stroke-linecap="round"/>
    }
    :tulips => {
      <path d="M0 0v9M0 8l4-4" stroke="#7c9a55" stroke-width="1.5"/>
      <path d="M-5-8l3 3 2-4 2 4 3-3v5a5 5 0 0 1-10 0z" fill="#d46d91"/>
    }
    :cornflowers => {
      <circle r="5" fill="none" stroke="#5a88c6" stroke-width="5" stroke-dasharray="2.6 1.33"/>
      <circle r="2" fill="#f3ecc4"/>
    }
    :peas => {
      <path d="M-9 5Q-4-9 9-5Q4 9-9 5z" fill="#8fb044"/>
      <path
        d="M-4 2l9-4.5"
        stroke="#dcebab"
        stroke-width="3.4"
        stroke-linecap="round"
        stroke-dasharray="0 4.4"
      />
    }
  }
}
