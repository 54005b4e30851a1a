// The slate, where the player chalks a plan on a picture of the whole string.
import icons { Icon }
import widgets/dialog
import widgets/list_keys
import ./buyer { Buyer }
import ./chalk { Mark }
import ./marks { Badge }
import ./round { Round }
import ./sausage { Sausage }
import ./shield
import ./tally { Tally }
import ./words

// On a small screen the page has room for just the summary, and a button opens the rest.
pub view Slate(round: Round, on.toggle_mark: Int, on.wipe) {
  var is_open = false
  live plan = round.plan()

  <section class="slate on-page" aria-label="The plan">
    <header>
      <Summary round={round} plan={@plan}/>
      <button class="opener" aria-haspopup="dialog" on.click={@is_open = true}>
        <Icon name={icons.pencil}/>"Chalk"
      </button>
      if not @is_open { <Wipe round={round} on.click={on.wipe()}/> }
    </header>
    if not @is_open {
      <Joints round={round} plan={@plan} on.toggle_mark={on.toggle_mark(value)}/>
    }
  </section>
  if @is_open {
    <dialog.Dialog
      class="slate panel"
      aria-label="The plan"
      on.close={@is_open = false}
      on.click={shield.raise(event)}
    >
      <header><Summary round={round} plan={@plan}/></header>
      <Joints round={round} plan={@plan} on.toggle_mark={on.toggle_mark(value)}/>
      <footer>
        <Wipe round={round} on.click={on.wipe()}/>
        <button autofocus on.click={@is_open = false}>"Done"</button>
      </footer>
    </dialog.Dialog>
  }
}

view Summary(round: Round, plan: Tally?) {
  <p class="summary" role="status">
    <span>{words.plan_summary(plan)}</span>
    if round.chalk.distance_to_next(round.wound) is some(distance) {
      " " <span>{words.next_mark(distance)}</span>
    }
  </p>
}

view Wipe(round: Round, ...button) {
  <button class="wipe" disabled={round.phase != :winding or round.chalk.joints.is_empty()} ...>
    <Icon name={icons.eraser}/>"Wipe chalk"
  </button>
}

// Each sausage has a cell of its own whatever the plan is, so a joint never moves or loses the
// focus.
view Joints(round: Round, plan: Tally?, on.toggle_mark: Int) {
  live links = round.wound.board.links

  <div class="joints" style.max-width="{@links.size * 64}px">
    for i, flavor in @links key i {
      <div class="cell" class.planned={plan is not none}>
        if plan is some(planned) and planned.pieces.find_where(it => it.start == i) is some(piece) {
          <PlannedPiece plan={planned} piece={piece}/>
        }
        <svg
          viewBox="-44 -17 88 34"
          preserveAspectRatio="none"
          role="img"
          aria-label={flavor.words}
        >
          <Sausage flavor={flavor}/>
        </svg>
        if i + 1 < @links.size {
          <Joint
            joint={i + 1}
            mark={round.chalk.mark_at(i + 1, round.wound)}
            disabled={round.phase != :winding}
            on.click={on.toggle_mark(i + 1)}
            on.keydown={move_focus(event, i, @links.size - 1)}
          />
        }
      </div>
    }
  </div>
}

fn move_focus(event: KeyEvent, position: Size, count: Size) {
  move = list_keys.move_for(event.key, :row) else return
  next = list_keys.item_after(move, position, count, :stop, _ => true) else return
  event.prevent_default()
  Window.focus("joint-{next + 1}")
}

view PlannedPiece(plan: Tally, piece: Int) {
  live length = plan.pieces[piece].links.size

  <div class="planned-piece">
    <b role="img" aria-label="A planned piece of {@length}">{@length}</b>
    <Buyer tally={plan} piece={piece}/>
  </div>
}

view Joint(joint: Int, mark: Mark?, ...button) {
  <button
    id="joint-{joint}"
    class="joint plain"
    aria-label={words.joint_name(joint, mark)}
    aria-pressed={mark is not none}
    ...
  >
    if mark is some(it) {
      <svg viewBox="-18 -18 36 36" aria-hidden="true"><Badge mark={it}/></svg>
    } else {
      {joint}
    }
  </button>
}
