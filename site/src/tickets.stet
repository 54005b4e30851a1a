// The orders, with a ticket for each.
import ./board { Flavor }
import ./orders { Order }
import ./puppets { Puppet }
import ./sausage { Sausage }
import ./words

pub view Tickets(orders: [Order]) {
  <ul class="tickets" aria-label="Orders">
    for i, order in orders key i { <Ticket order={order}/> }
  </ul>
}

view Ticket(order: Order) {
  <li class="ticket">
    <svg class="portrait" viewBox="-50 -50 100 100" aria-hidden="true">
      <Puppet customer={order.customer} mood={:waiting}/>
    </svg>
    <p>
      <span class="customer">{order.customer.title}</span>
      <span class="wish"><b>{order.length}</b> " {words.wish(order.wish)}"</span>
    </p>
    match order.wish {
      :anything => {}
      :only(flavor) | :exactly(_, flavor) => <Sample flavor={flavor} is_refused={false}/>
      :without(flavor) => <Sample flavor={flavor} is_refused={true}/>
    }
  </li>
}

// Shows what the flavor that an order names looks like.
view Sample(flavor: Flavor, is_refused: Bool) {
  <svg class="sample" viewBox="-46 -46 92 92" aria-hidden="true">
    <g transform="rotate(-30)"><Sausage flavor={flavor}/></g>
    if is_refused {
      <circle class="refusal" r="42"/>
      <path class="refusal" d="M -25 -33 L 25 33"/>
    }
  </svg>
}
