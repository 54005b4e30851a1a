// The programme, from which any level can be chosen.
import icons { Icon }
import ./game
import ./poster { Poster }
import ./programme { Act, Bill }

pub view Playbill(on.close) {
  <Poster title="Programme" on.close={on.close()}>
    <div class="acts">
      for act in Act.all {
        <section>
          <h3>{act.title}</h3>
          for number in act.first..=act.last {
            <Entry bill={:level(number)} on.choose={on.close()}>
              <b>{number}</b> " {programme.scripts[number - 1].title}"
            </Entry>
          }
        </section>
      }
    </div>
    <Encores on.choose={on.close()}/>
  </Poster>
}

view Encores(on.choose) {
  <section class="encores">
    <h3>"Encores"</h3>
    <p>
      "The butcher makes these up as he goes. To set a friend the same one, send them its link."
    </p>
    <div class="entries">
      for number in game.progress.listed_encores() {
        bill = Bill.encore(number)
        <Entry bill={bill} on.choose={on.choose()}>{bill.label()}</Entry>
      }
    </div>
  </section>
}

view Entry(bill: Bill, children: view(), on.choose) {
  <a
    class="entry"
    href={bill.address()}
    aria-current={if bill == game.round.bill { "page" }}
    on.click={on.choose()}
  >
    <span>children()</span>
    if game.progress.has_star(bill) {
      <span class="award star" role="img" aria-label="Solved without a hint">
        <Icon name={icons.star}/>
      </span>
    } else if game.progress.has_solved(bill) {
      <span class="award" role="img" aria-label="Solved"><Icon name={icons.check}/></span>
    }
  </a>
}
