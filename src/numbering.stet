// There are two ways to say which moth is meant. Players and the saved rows use a Number, from 1.
// The notebook's reasoning works on lists, so it uses a Position, from 0. Convert only here.
import ./pedigree { Position }
import ./state { Number }

pub fn position_of(number: Number) -> Position {
  claim numbered(result) == number

  number - 1
}

pub fn number_at(position: Position) -> Number {
  claim result == numbered(position)

  position + 1
}

// The number of the moth at this position, for claims. The two functions above are judged by it, so
// keep it apart from them.
pub spec fn numbered(position: Int) -> Int { position + 1 }
