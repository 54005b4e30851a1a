// After the bite, this labels each straightened piece with its length, and with whoever takes it.
import ./layout
import ./puppets { Puppet }
import ./tally { Tally }

pub view Counter(tally: Tally) {
  <pattern id="gingham" width="56" height="56" patternUnits="userSpaceOnUse">
    <rect class="stripe" width="28" height="56"/>
    <rect class="stripe" width="56" height="28"/>
  </pattern>
  <rect class="cloth" x="13" y="13" width="730" height="574" rx="15" fill="url(#gingham)"/>
  for i, row in layout.counter_rows(tally.pieces, tally.orders) key i {
    buyer = tally.buyer(i)
    length = tally.pieces[i].links.size
    <g
      class="lot"
      class.unsold={buyer is none}
      role="img"
      aria-label="A piece of {length} for {buyer?.title else "nobody"}"
      transform="translate({row.left} {row.y})"
      style.animation-delay="{0.35 + F64(i) * 0.1}s"
    >
      <rect class="paper" y="-35" width={row.width} height="70" rx="12"/>
      <text class="length" x="34" y="14">{length}</text>
      <g transform="translate({row.width - 42.0} 0) scale(0.68)">
        if buyer is some(customer) {
          <Puppet customer={customer} mood={:pleased}/>
        } else {
          <path class="cross" d="M -18 -18 L 18 18 M 18 -18 L -18 18"/>
        }
      </g>
    </g>
  }
}
