// Labels a piece with whoever would take it, or flags it as unwanted.
import icons { Icon }
import ./puppets { Puppet }
import ./tally { Tally }

pub view Buyer(tally: Tally, piece: Int) {
  if tally.buyer(piece) is some(customer) {
    <span class="buyer" role="img" aria-label="For {customer.title}">
      <svg viewBox="-50 -50 100 100"><Puppet customer={customer} mood={:waiting}/></svg>
      <span class="name">{customer.title}</span>
    </span>
  } else if tally.is_unwanted(piece) {
    <span class="buyer unwanted" role="img" aria-label="Unwanted">
      <Icon name={icons.flag}/>
      <span class="name">"Unwanted"</span>
    </span>
  }
}
