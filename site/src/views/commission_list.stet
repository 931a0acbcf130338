// The screen that lists the commissions.
import ../medals
import ../rules/commission { Commission }
import ../rules/minutes
import ../rules/survey { survey }
import ./frame { Frame }
import ./medal { Badge }
import ./portrait { Portrait }
import ./sizes { Unbroken }

pub view CommissionList() at "/commissions" in Frame {
  <div class="screen">
    <title>"Commissions · Every Plot a Square"</title>
    <p class="lede">
      "The committee has wishes, and each needs an approved plan. Par is the fewest flips that will do. "
      <strong>"Make par without a hint for gold."</strong>
    </p>
    <ol class="commissions">
      for commission in Commission.all { <Card commission={commission}/> }
    </ol>
  </div>
}

view Card(commission: Commission) {
  live start = survey(commission.start())

  <li class="board">
    <Portrait solved={@start}/>
    <h2><a href="/commissions/{commission.number()}">"Commission {commission.number()}"</a></h2>
    <p class="wish"><Unbroken text={minutes.wording(commission.wish)}/></p>
    <footer>
      <span class="par">"Par {commission.par}"</span>
      if medals.best(commission) is some(award) {
        <Badge medal={award.medal}>"{award.medal.title} in {award.flips.with_noun("flip")}"</Badge>
      } else if not medals.is_loading {
        <small>"No result yet"</small>
      }
    </footer>
  </li>
}
