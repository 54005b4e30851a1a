// What the customers ask for.
import ./bite { Piece }
import ./board { Flavor }

pub table Customer | title: Str {
  punch            | "Mr Punch"
  judy             | "Judy"
  constable        | "The Constable"
  clown            | "Joey the Clown"
  dog              | "Toby the Dog"
  ghost            | "The Ghost"
  devil            | "The Devil"
}

pub type Wish = anything | only(Flavor) | without(Flavor) | exactly(count: Int, flavor: Flavor)

pub data Order { customer: Customer, length: Int, wish: Wish = :anything }

pub fn Order.accepts(self, piece: Piece) -> Bool {
  claim result
    == (piece.links.size == @length and match @wish {
      :anything => true
      :only(flavor) => every link in piece.links { link == flavor }
      :without(flavor) => every link in piece.links { link != flavor }
      :exactly(count, flavor) => piece.links.filter(link => link == flavor).size == count
    })

  if piece.links.size != @length { return false }
  match @wish {
    :anything => true
    :only(flavor) => piece.links.all(link => link == flavor)
    :without(flavor) => not piece.links.has(flavor)
    :exactly(count, flavor) => piece.links.count(link => link == flavor) == count
  }
}
