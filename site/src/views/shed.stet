// The bicycle shed, whose color the committee will never settle.
import widgets/toasts

table Paint | color: Literal | minute: Str {
  red       | "#c8402f"      | "The shed is red again. The meeting ran to four hours."
  blue      | "#4a7fc1"      | "The shed is now blue. Bram has resigned in protest."
  yellow    | "#f2b21d"      | "The shed is now yellow. Edith denies ever voting for it."
  green     | "#5c9450"      | "The shed is now green, and nobody can find it."
  purple    | "#8468bb"      | "The shed is now purple. A subcommittee will ask how."
}

var paint = Paint.red

fn repaint() {
  @paint = Paint.all[(Int(@paint) + 1) % Paint.all.size]
  toasts.show(@paint.minute)
}

pub view Shed() {
  <button
    class="plain shed"
    aria-label="Repaint the bicycle shed"
    data-tip="Repaint the bicycle shed"
    on.click={repaint()}
  >
    <svg viewBox="0 0 48 44" aria-hidden="true">
      <path class="planks" d="M6 42V18L24 6l18 12v24z" fill={@paint.color}/>
      <path d="M2 20L24 5l22 15" fill="none" stroke="#7a5a38" stroke-width="4.5"/>
      <g fill="none" stroke="#fffaf0" stroke-width="1.7">
        <circle cx="16" cy="33" r="5"/>
        <circle cx="32" cy="33" r="5"/>
        <path d="M16 33l5-8h8l-6 8zM32 33l-4-11h3M23 33l-3-10h-2"/>
      </g>
    </svg>
  </button>
}
