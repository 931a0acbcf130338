// The screen that shows the approved plans.
import icons { Icon }
import router
import ../rules/classic { Classic }
import ../rules/minutes
import ../rules/perfect { Perfect }
import ../rules/rosette { Rosette }
import ../shelf
import ../workbench
import ./frame { Frame }
import ./portrait { Portrait }

pub view AlbumScreen() at "/album" in Frame {
  <div class="screen">
    <title>"The album · Every Plot a Square"</title>
    <Rosettes/>
    <h2>"Your gardens"</h2>
    if shelf.gardens.is_empty() {
      <p class="nothing">
        "Nothing has got past the committee yet. " <a href="/">"Flip some junctions"</a>
        ", and each plan that’s approved will be kept here."
      </p>
    }
    <ul class="cards own" tabindex="-1">
      for garden in shelf.gardens.reversed() key garden.code() {
        <Card garden={garden} story={none}/>
      }
    </ul>
    <h2>"From the archives"</h2>
    <ul class="cards classics">
      for classic in Classic.all { <Card garden={classic.garden()} story={classic.story}/> }
    </ul>
  </div>
}

view Rosettes() {
  <ul class="rosettes" aria-label="Rosettes">
    for rosette in Rosette.all {
      is_won = shelf.rosettes.has(rosette)
      <li class.won={is_won}>
        <svg
          viewBox="-20 -20 40 52"
          role="img"
          aria-label={if is_won { "Won" } else { "Not won yet" }}
        >
          <path class="ribbon" d="M-9 8l-5 22 7-4 5 5 2-18 2 18 5-5 7 4-5-22z"/>
          <circle class="frill" r="14"/>
          <circle class="boss" r="9"/>
          <rect x="-4" y="-4" width="8" height="8"/>
        </svg>
        <div><b>{rosette.title}</b><small>{rosette.task}</small></div>
      </li>
    }
  </ul>
}

// Only the classics have a story, and they can't be removed.
view Card(garden: Perfect, story: Str?) {
  size = minutes.garden_size(garden.solved)

  <li class="board">
    <Portrait solved={garden.solved}/>
    <header>
      <h3>{size}</h3>
      if shelf.contents.has_packed(garden) { <span class="badge success">"Packed"</span> }
      <small class="count">"{garden.plots()} plots"</small>
    </header>
    if story is some(words) { <p>{words}</p> }
    <footer>
      <a class="button" href="/pack/{garden.code()}" aria-label="Scramble {size}">
        <Icon name={icons.shuffle}/>"Scramble"
      </a>
      <button
        class="ghost"
        aria-label="Sketch from {size}"
        on.click={
          workbench.perform(:start_from(garden.solved.plan))
          router.push("/")
        }
      >
        "Sketch from it"
      </button>
      if story is none {
        <button
          class="ghost icon"
          aria-label="Remove {size}"
          data-tip="Remove"
          on.click={shelf.throw_out(garden)}
        >
          <Icon name={icons.trash_2}/>
        </button>
      }
    </footer>
  </li>
}
