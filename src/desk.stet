// Takes operators' requests for a relay. A command has to echo a challenge that this run drew a
// moment ago, and its answer is kept for as long as that challenge is good, so a copy of it is only
// answered again. Nothing is used up, so no operator and no recording can get in another's way.
import ./command { Command, Refusal }
import ./exchange { Answer, Request, request_size_for }
import ./keys { tag_size }
import ./message { Nonce, no_nonce }
import ./relay { Rejection, Relay }

// `control` gives up after three seconds, and these two make the five of rule 12 in NOTES.md.
const command_challenge_life = 2s

// Requests that come close together share a challenge, so recordings can't fill the memory.
const sharing_time = 100ms

// The answers are by the request's id, and have no tags.
type Challenge { drawn_at: MonotonicTime, answers: Map<Nonce, List<u8>> = Map() }

pub type Desk { request_size: Size, challenges: Map<Nonce, Challenge> = Map() }
  claim every _, challenge in @challenges {
    every _, answer in challenge.answers { answer.size + tag_size <= @request_size }
  }

pub data Decision { command: Command, refusal: Refusal? }

// There's only a decision the first time that a command comes.
pub data Reply { datagram: List<u8>, decision: Decision? = none }

// The request echoes a challenge that was drawn less than two seconds ago, and hasn't been decided.
spec fn Desk.is_open_to(self, request: Request, time: MonotonicTime) -> Bool {
  @challenges.get(request.challenge) is some(echoed)
    and time < echoed.drawn_at + 2s
    and not echoed.answers.has(request.id)
}

pub fn Desk.new(relay: Relay) -> Desk {
  // Nothing that was written before it started would be carried out.
  claim every request: Request, time: MonotonicTime { not result.is_open_to(request, time) }

  Desk { request_size: request_size_for(relay.neighbor_count()) }
}

// `spare` may become a challenge, so once a call has succeeded, the next needs one that's newly
// drawn. A reply is signed with the request's key, which may be the only one that the operator has.
pub fn Desk.receive(
  edit self,
  edit relay: Relay,
  datagram: [u8],
  now: MonotonicTime,
  spare: Nonce,
) -> Reply fails Rejection {
  require @request_size == request_size_for(relay.neighbor_count())

  claim (fails :bad_tag) == not (old relay.keys).has_signed(datagram)
  claim if fails { identical(self, old self) }
  claim if fails or result.decision is none { identical(relay, old relay) }
  claim if succeeds { result.datagram.size <= datagram.size }

  // A decision is the relay's own, on that command.
  claim Relay.carry_out.calls.size <= 1
  claim if succeeds and result.decision is some(decided) {
    if decided.refusal is none {
      any Relay.carry_out(_, given, time) returned _ { given == decided.command and time == now }
    } else {
      any Relay.carry_out(_, given, time) failed { given == decided.command and time == now }
    }
  }

  // A command is decided only if it names this relay and the desk is open to it, and then never is
  // again.
  claim if succeeds and result.decision is some(decided) {
    exchange.decode_request(datagram[..datagram.size - tag_size]) is some(asked)
      and asked.command == decided.command
      and asked.recipient == relay.name
      and (old self).is_open_to(asked, now)
      and every time: MonotonicTime { not @is_open_to(asked, time) }
  }

  // And then it has to be decided, if it's well signed and padded.
  claim if (old relay.keys).has_signed(datagram)
      and datagram.size >= old @request_size
      and exchange.decode_request(datagram[..datagram.size - tag_size]) is some(asked)
      and asked.recipient == old relay.name
      and asked.challenge != no_nonce
      and (old self).is_open_to(asked, now) {
    succeeds and result.decision is not none
  }

  // The desk only ever opens to a request that echoes a challenge which is drawn now, and only for
  // two seconds.
  claim every other: Request, time: MonotonicTime {
    if @is_open_to(other, time) {
      (old self).is_open_to(other, time) or (other.challenge == spare and time < now + 2s)
    }
  }

  // No datagram, recorded or new, closes it to a command with another id.
  claim every other: Request, time: MonotonicTime {
    if time >= now
        and other.challenge != spare
        and (old self).is_open_to(other, time)
        and not @is_open_to(other, time) {
      exchange.decode_request(datagram[..datagram.size - tag_size])?.id == other.id
    }
  }

  signed = relay.keys.open(datagram) else fail :bad_tag
  request = exchange.decode_request(signed.body) else fail :malformed
  if request.recipient != relay.name { fail :misaddressed }

  if request.challenge == no_nonce {
    // No datagram is as large as the highest number, so that says that no request would do.
    size = u16.of(@request_size) else u16.max_value()
    answer = Answer { id: request.id, outcome: :challenge(@fresh_challenge(now, spare), size) }
    return Reply { datagram: signed.signer.sign(answer.encode()) }
  }

  edit echoed = @challenges.get(request.challenge) else fail :replayed
  if now >= echoed.drawn_at + command_challenge_life { fail :replayed }
  if datagram.size < @request_size { fail :malformed }
  if echoed.answers.get(request.id) is some(earlier) {
    return Reply { datagram: signed.signer.sign(earlier) }
  }

  (answer, decision) = decide(edit relay, request, now)
  echoed.answers[request.id] = answer
  Reply { datagram: signed.signer.sign(answer), decision }
}

fn Desk.fresh_challenge(edit self, now: MonotonicTime, spare: Nonce) -> Nonce {
  for nonce, challenge in @challenges {
    if now < challenge.drawn_at + sharing_time { return nonce }
  }

  @challenges.retain((_, challenge) => now < challenge.drawn_at + command_challenge_life)
  @challenges[spare] = Challenge { drawn_at: now }
  spare
}

fn decide(edit relay: Relay, request: Request, now: MonotonicTime) -> (List<u8>, Decision) {
  claim result.0.size + tag_size <= request_size_for(relay.neighbor_count())

  command = request.command
  relay.carry_out(command, now) catch refusal {
    answer = Answer { id: request.id, outcome: :refused(refusal) }
    return (answer.encode(), Decision { command, refusal })
  }

  answer = Answer { id: request.id, outcome: :done(relay.report(now)) }
  (answer.encode(), Decision { command, refusal: none })
}
