// Takes operators' requests for a relay. A command has to echo a challenge that this run drew a
// moment ago, and its answer is kept for as long as that challenge is good, so a copy of it is only
// answered again. Nothing is used up, so no operator and no recording can get in another's way.
import ./command { Command, Refusal }
import ./exchange { Answer, Request, request_size_for }
import ./message { Nonce, no_nonce }
import ./relay { Rejection, Relay }

// `control` gives up after three seconds, and with these two that makes the five of rule 12.
const challenge_life = 2s

// Requests that come close together share a challenge, so recordings can't fill the memory.
const sharing_time = 100ms

// The answers are by the request's id, and have no tags.
type Challenge { drawn_at: MonotonicTime, answers: Map<Nonce, List<u8>> = Map() }

pub type Desk { request_size: Size, challenges: Map<Nonce, Challenge> = Map() }

pub data Decision { command: Command, refusal: Refusal? }

// There's only a decision the first time that a command comes.
pub data Reply { datagram: List<u8>, decision: Decision? = none }

pub fn Desk.new(relay: Relay) -> Desk {
  Desk { request_size: request_size_for(relay.neighbor_count()) }
}

// `spare` may become a challenge, so once a call has succeeded, the next needs one that's newly
// drawn. A reply is signed with the request's key, which may be the only one that the operator has.
pub fn Desk.receive(
  edit self,
  edit relay: Relay,
  datagram: [u8],
  now: MonotonicTime,
  spare: Nonce,
) -> Reply fails Rejection {
  require @request_size == request_size_for(relay.neighbor_count())

  signed = relay.keys.open(datagram) else fail :bad_tag
  request = exchange.decode_request(signed.body) else fail :malformed
  if request.recipient != relay.name { fail :misaddressed }

  if request.challenge == no_nonce {
    // No datagram is as large as the highest number, so that says that no request would do.
    size = u16.of(@request_size) else u16.max_value()
    answer = Answer { id: request.id, outcome: :challenge(@fresh_challenge(now, spare), size) }
    return Reply { datagram: signed.signer.sign(answer.encode()) }
  }

  edit echoed = @challenges.get(request.challenge) else fail :replayed
  if now >= echoed.drawn_at + challenge_life { fail :replayed }
  if datagram.size < @request_size { fail :malformed }
  if echoed.answers.get(request.id) is some(earlier) {
    return Reply { datagram: signed.signer.sign(earlier) }
  }

  (answer, decision) = decide(edit relay, request, now)
  echoed.answers[request.id] = answer
  Reply { datagram: signed.signer.sign(answer), decision }
}

fn Desk.fresh_challenge(edit self, now: MonotonicTime, spare: Nonce) -> Nonce {
  for nonce, challenge in @challenges {
    if now < challenge.drawn_at + sharing_time { return nonce }
  }

  @challenges.retain((_, challenge) => now < challenge.drawn_at + challenge_life)
  @challenges[spare] = Challenge { drawn_at: now }
  spare
}

fn decide(edit relay: Relay, request: Request, now: MonotonicTime) -> (List<u8>, Decision) {
  command = request.command
  relay.carry_out(command, now) catch refusal {
    answer = Answer { id: request.id, outcome: :refused(refusal) }
    return (answer.encode(), Decision { command, refusal })
  }

  answer = Answer { id: request.id, outcome: :done(relay.report(now)) }
  (answer.encode(), Decision { command, refusal: none })
}
