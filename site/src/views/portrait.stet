// A small, still picture of a garden.
import ../rules/layout { Box }
import ../rules/survey { Survey }
import ./crops { Bed }

const frame = Box { x: 14.0, y: 14.0, width: 332.0, height: 252.0 }

pub view Portrait(solved: Survey) {
  shown = layout.fitted(solved.width, solved.height, solved.squares, frame)
  sides = solved.squares.map(square => "{square.side}").join(", ")

  <svg class="portrait" viewBox="0 0 360 280" role="img" aria-label="Squares with sides of {sides}">
    <rect
      class="walls"
      x={shown.walls.x}
      y={shown.walls.y}
      width={shown.walls.width}
      height={shown.walls.height}
    />
    for i, patch in shown.patches { <Bed patch={patch} side={solved.squares[i].side}/> }
  </svg>
}
