// Who trades at the market, and what they trade.

// `subject` begins a sentence or labels a row, and `object` goes anywhere else.
pub table Dealer | subject: Str | object: Str {
  you            | "You"        | "you"
  marta          | "Marta"      | "Marta"
  osip           | "Osip"       | "Osip"
  fen            | "Fen"        | "Fen"
}

pub table Curio | title: Str                  | collector: Str {
  vase          | "a blue vase, glued once"   | "Countess Orlova"
  clock         | "a clock that strikes 13"   | "Doctor Quill"
  owl           | "a cross-eyed stuffed owl"  | "Colonel Brandt"
  globe         | "a globe with no Australia" | "Captain Adeyemi"
}
