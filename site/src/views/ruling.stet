// What the committee makes of the plan, and the sum that shows no ground was lost.
import ../rules/another_way { has_another_way }
import ../rules/gardeners
import ../rules/minutes
import ../rules/perfect { Perfect }
import ../rules/survey { Survey }
import ../rules/verdict { Outcome, judge }
import ../shelf
import ./sizes { Unbroken }

// The children go beside the note that fences have slid, while there is one.
pub view Ruling(solved: Survey, children: view()) {
  live verdict = judge(solved.squares)
  live approved = Perfect.of(solved)
  live outcome = @verdict.outcome

  <div class="ruling {@outcome.name}" role="status">
    <Stamp outcome={@outcome}/>
    <div>
      match @outcome {
        :undivided => <p>"One plot is no way to share a garden. Split it."</p>
        :approved => <p>"All {solved.plan.plots.size} plots are square, and no two are alike."</p>
        :refused => {
          <ul class="objections">
            for objection in minutes.objections(@verdict) { <li><Unbroken text={objection}/></li> }
          </ul>
        }
      }
      if @approved is some(garden) and has_another_way(shelf.gardens, garden) {
        <p>"The album has these squares already, fitted together another way."</p>
      }
      if minutes.slid_note(solved) is some(note) {
        <div class="slid">
          <small class="note">{note}</small>
          children()
        </div>
      }
    </div>
    if @approved is some(garden) {
      <a class="button primary" href="/pack/{garden.code()}">"Scramble it"</a>
    }
  </div>
}

// On a phone the ruling is out of sight below the garden, so its gist is repeated by the sketch.
pub view Gist(solved: Survey) {
  live outcome = judge(solved.squares).outcome

  <div class="gist {@outcome.name}" aria-hidden="true">
    <Stamp outcome={@outcome}/>
    <b>{minutes.garden_size(solved)}</b>
  </div>
}

view Stamp(outcome: Outcome) {
  <strong class="stamp" key={outcome}>
    match outcome {
      :undivided => "Pending"
      :refused => "Refused"
      :approved => "Approved"
    }
  </strong>
}

pub view Areas(solved: Survey) {
  live squares = solved.squares.sorted_by(square => -square.side)

  <section class="areas" aria-label="The plots’ areas">
    for i, square in @squares {
      if i > 0 { <span class="sign">"+"</span> }
      <span class="term" style.border-color={gardeners.crop(square.owner).color}>
        <b>"{square.side.with_commas()}²"</b>
        <small>{gardeners.name(square.owner)}</small>
      </span>
    }
    <span class="sign">"="</span>
    <span class="term total">
      <b>{@squares.sum(square => square.side * square.side).with_commas()}</b>
      <small>{minutes.garden_size(solved)}</small>
    </span>
  </section>
}
