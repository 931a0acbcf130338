// The sketch and the garden that it makes, side by side, as the Garden screen and a commission show
// them.
import ../rules/edits { Junction }
import ../rules/plan { Owner }
import ../rules/survey { Survey }
import ./garden { Garden }
import ./ruling { Areas, Gist, Ruling }
import ./sketch { Sketch }

// A screen puts its own parts beside the sketch's heading, above and below the sketch, and beside
// the note that fences have slid.
pub view Boards(
  solved: Survey,
  chosen: Owner?,
  advised: Junction?,
  named: [Owner] = [],
  beside_heading: view(),
  above_sketch: view(),
  below_sketch: view(),
  beside_slid_note: view(),
  on.choose: Owner,
  on.flip: Junction,
) {
  <div class="boards">
    <section class="board" aria-label="Your sketch">
      <header>
        <h2>"Your sketch"</h2>
        <div class="row" style.--gap="0.1rem">beside_heading()</div>
      </header>
      above_sketch()
      <Sketch
        solved={solved}
        chosen={chosen}
        advised={advised}
        named={named}
        on.choose={on.choose(value)}
        on.flip={on.flip(value)}
      />
      <Gist solved={solved}/>
      below_sketch()
    </section>
    <section class="board lawn" aria-label="The garden">
      <header><h2>"The garden"</h2><small>"Solved exactly from your sketch"</small></header>
      <Garden solved={solved} named={named} on.choose={on.choose(value)}/>
      <Ruling solved={solved}>beside_slid_note()</Ruling>
    </section>
  </div>
  <Areas solved={solved}/>
}
