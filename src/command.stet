// What an operator can ask of a relay, and why it may refuse.
import ./message { Name }

pub type Command =
  | status                   // change nothing
  | lockout(neighbor: Name)  // keep an input from being selected
  | unlock(neighbor: Name)   // let it be selected again

pub fn Command.neighbor(self) -> Name? {
  match self {
    :lockout(neighbor) | :unlock(neighbor) => neighbor
    :status => none
  }
}

pub table Refusal  | reason: Str        | code: u8 {
  unknown_neighbor | "unknown-neighbor" | 1
}
