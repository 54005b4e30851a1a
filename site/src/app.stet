import icons { Icon }
import widgets/shortcuts
import widgets/tooltips
import ./controls
import ./encore
import ./game
import ./help { Help }
import ./memory
import ./playbill { Playbill }
import ./round { Round }
import ./sausage { DarkPaints }
import ./shelf
import ./shield { Shield }
import ./show { Show }
import ./solver
import ./sounds

// The page reaches the search only by asking a round for a hint, or by having a level made.
claim never uses solver.hint except [Round.ask_for_hint]
claim never uses solver.solutions except [Round.ask_for_hint, encore.invent]

// A round is only made for a new visit, which begins with its level's hint. A new visit would
// forget a hinted win, so one only begins as the page opens or its address changes.
claim never uses Round.new except [game.begin_visit]
claim never uses game.begin_visit except [game.opening_round, game.follow_address]

// Every hint is remembered, and only a win forgets one.
claim never uses Round.ask_for_hint except [game.give_hint]
claim never uses memory.forget except [game.save_win]
claim never uses shelf.lend_room except [game.save_win]

// No move costs a star but Hint or showing a hinted win, though a bite counts another tab's hint.
claim never uses Round.count_hint except [game.take_bite]

// A win is only saved at a bite, which save_win requires to be exact.
claim never uses game.save_win except [game.take_bite]
claim never uses memory.keep_win except [game.save_win]

// Nothing else writes to storage.
claim never uses shelf.store except [memory.keep_hint, memory.keep_changes, game.save_win]
claim never uses Storage.set except [game.save_win, shelf.write, sounds.toggle]

view Page() {
  var listener = shortcuts.Listener()
  var shows_programme = false
  var shows_help = false

  <div
    class="theatre light"
    on.keydown={game.run(@listener.press(event, controls.commands()) else return)}
  >
    <header class="marquee">
      <h1>"One Bite " <small>"of the"</small> " Sausages"</h1>
      <nav>
        <button on.click={@shows_programme = true}>
          <Icon name={icons.scroll_text}/><span>"Programme"</span>
        </button>
        <button on.click={@shows_help = true}>
          <Icon name={icons.circle_help}/><span>"How to play"</span>
        </button>
        <button
          class="icon"
          aria-label="Sound"
          data-tip="Sound"
          aria-pressed={sounds.is_on}
          on.click={sounds.toggle()}
        >
          <Icon name={if sounds.is_on { icons.volume_2 } else { icons.volume_x }}/>
        </button>
      </nav>
    </header>
    <Show key={game.round.bill.label()}/>
    if @shows_programme { <Playbill on.close={@shows_programme = false}/> }
    if @shows_help { <Help on.close={@shows_help = false}/> }
    <DarkPaints/>
    <Shield/>
    <tooltips.Tooltips/>
  </div>
}
