// What an operator can ask of a relay, and why it may refuse.
import cli
import ./message { Name }

pub type NewTime = Duration
  where 0s <= it <= 24h and it.micros() % 1000 == 0,
    "must be a whole number of milliseconds, from 0 to 24h"

pub type Command =
  | status                          // change nothing
  | lockout(neighbor: Name)         // keep an input from being selected
  | unlock(neighbor: Name)          // let it be selected again
  | force(neighbor: Name)           // select an input, whatever better clock there is
  | release                         // end the force
  | hold_off(time: NewTime)         // set how long a worse quality or a fault has to last
  | wait_to_restore(time: NewTime)  // set how long a failed input has to work before it's used

pub Command is cli.Cli

// What stands for each command in the log, and in a request.
pub table Verb    | word: Str         | code: u8 {
  status          | "status"          | 1
  lockout         | "lockout"         | 2
  unlock          | "unlock"          | 3
  force           | "force"           | 4
  release         | "release"         | 5
  hold_off        | "hold-off"        | 6
  wait_to_restore | "wait-to-restore" | 7
}

pub table Command.verb(self) -> Verb {
  :status             => :status
  :lockout(_)         => :lockout
  :unlock(_)          => :unlock
  :force(_)           => :force
  :release            => :release
  :hold_off(_)        => :hold_off
  :wait_to_restore(_) => :wait_to_restore
}

pub fn Command.neighbor(self) -> Name? {
  match self {
    :lockout(neighbor) | :unlock(neighbor) | :force(neighbor) => neighbor
    :status | :release | :hold_off(_) | :wait_to_restore(_) => none
  }
}

pub fn Command.time(self) -> NewTime? {
  if self is :hold_off(time) | :wait_to_restore(time) { time } else { none }
}

pub table Refusal  | reason: Str        | code: u8 {
  unknown_neighbor | "unknown-neighbor" | 1
  locked_out       | "locked-out"       | 2
  unheard          | "unheard"          | 3
  failed           | "failed"           | 4
  restoring        | "restoring"        | 5
  do_not_use       | "do-not-use"       | 6
}
