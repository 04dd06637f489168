// What an operator can ask of a relay, and why it may refuse.
import cli
import ./message { Name }

pub type Command =
  | status                   // change nothing
  | lockout(neighbor: Name)  // keep an input from being selected
  | unlock(neighbor: Name)   // let it be selected again
  | force(neighbor: Name)    // select an input, whatever better clock there is
  | release                  // end the force

pub Command is cli.Cli

pub table Command.word(self) -> Str {
  :status     => "status"
  :lockout(_) => "lockout"
  :unlock(_)  => "unlock"
  :force(_)   => "force"
  :release    => "release"
}

pub fn Command.neighbor(self) -> Name? {
  match self {
    :lockout(neighbor) | :unlock(neighbor) | :force(neighbor) => neighbor
    :status | :release => none
  }
}

pub table Refusal  | reason: Str        | code: u8 {
  unknown_neighbor | "unknown-neighbor" | 1
  locked_out       | "locked-out"       | 2
  unheard          | "unheard"          | 3
  failed           | "failed"           | 4
  restoring        | "restoring"        | 5
  do_not_use       | "do-not-use"       | 6
}
