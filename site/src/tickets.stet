// The orders, with a ticket for each.
import icons { Icon }
import ./board { Flavor }
import ./orders { Order }
import ./puppets { Mood, Puppet }
import ./sausage { Sausage }
import ./tally { Tally }
import ./words

pub view Tickets(tally: Tally, is_counted: Bool) {
  <ul class="tickets" aria-label="Orders">
    for i, order in tally.orders key i {
      <Ticket order={order} has_piece={tally.is_served(i)} is_counted={is_counted}/>
    }
  </ul>
}

table mood_of(is_counted: Bool, has_piece: Bool) -> Mood {
  false | _     => :waiting
  true  | true  => :pleased
  true  | false => :let_down
}

view Ticket(order: Order, has_piece: Bool, is_counted: Bool) {
  live mood = mood_of(is_counted, has_piece)

  <li class="ticket {@mood.name}">
    <svg class="portrait" viewBox="-50 -50 100 100" aria-hidden="true">
      <Puppet customer={order.customer} mood={@mood}/>
    </svg>
    <p>
      <span class="customer">{order.customer.title}</span>
      <span class="wish"><b>{order.length}</b> " {words.wish(order.wish)}"</span>
    </p>
    match order.wish {
      :anything => {}
      :only(flavor) | :exactly(_, flavor) => <Sample flavor={flavor} is_refused={false}/>
      :without(flavor) => <Sample flavor={flavor} is_refused={true}/>
    }
    match @mood {
      :waiting => if has_piece {
        <span class="reserved" role="img" aria-label="Has a piece on the ledge">
          <Icon name={icons.check}/>
        </span>
      }
      :pleased => <span class="stamp" role="img" aria-label="Served">
        <Icon name={icons.check}/>
      </span>
      :let_down => <span class="stamp" role="img" aria-label="Not served">
        <Icon name={icons.x}/>
      </span>
    }
  </li>
}

// Shows what the flavor that an order names looks like.
view Sample(flavor: Flavor, is_refused: Bool) {
  <svg class="sample" viewBox="-46 -46 92 92" aria-hidden="true">
    <g transform="rotate(-30)"><Sausage flavor={flavor}/></g>
    if is_refused {
      <circle class="refusal" r="42"/>
      <path class="refusal" d="M -25 -33 L 25 33"/>
    }
  </svg>
}
