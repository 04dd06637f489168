// What `control` and a relay say to each other, and its bytes apart from the tag.
import cursor { Cursor }
import ./command { Command, NewTime, Refusal, Verb }
import ./input { State }
import ./keys { KeyKind, tag_size }
import ./message {
  Malformed, Name, Nonce, Quality, max_name_size, nonce_size, put_name, read_name, read_nonce,
}
import ./report { InputReport, Report }

const request_magic = "QLC2"
const answer_magic = "QLA2"

// The bytes that each kind of field takes. A name begins with its length.
const code_size = 1  // a command, a quality, a state, a flag or the like
const hops_size = 1
const time_size = 8  // in a report
const min_name_room = 1 + 1
const name_room = 1 + max_name_size

// No answer is larger than its request, so a recording can't be used to flood someone else. A
// challenge fits in the smallest request, and the one that echoes it is padded to make room for the
// longest report. These sizes leave out the tag.
const min_request_size = request_magic.size + min_name_room + 2 * nonce_size + code_size
const answer_head_size = answer_magic.size + nonce_size + code_size
const report_room = 3 * name_room + code_size + hops_size + 2 * time_size  // apart from the inputs
const input_room = name_room + 4 * code_size + time_size

// This includes the tag.
pub fn request_size_for(neighbor_count: Size) -> Int {
  answer_head_size + report_room + neighbor_count * input_room + tag_size
}

pub data Request {
  recipient: Name,
  id: Nonce,         // drawn for this command
  challenge: Nonce,  // zeros until the relay has given one
  command: Command,
}

pub type Outcome = challenge(Nonce, request_size: u16) | refused(Refusal) | done(Report)

// The byte that says which of those an answer has.
table OutcomeKind | code: u8 {
  challenge       | 1
  refused         | 2
  done            | 3
}

pub data Answer { id: Nonce, outcome: Outcome }

pub fn is_request(datagram: [u8]) -> Bool { datagram.starts_with(request_magic) }

// With its tag, it will be at least `size` bytes.
pub fn Request.encode(self, size: Size) -> List<u8> {
  var bytes = copy request_magic.bytes
  put_name(edit bytes, @recipient)
  bytes.extend(@id)
  bytes.extend(@challenge)
  bytes.push(@command.verb().code)
  if @command.neighbor() is some(neighbor) { put_name(edit bytes, neighbor) }
  if @command.time() is some(time) { bytes.put_be32(u32(time.ms())) }
  if bytes.size + tag_size < size { bytes.grow_to(size - tag_size, 0) }
  bytes
}

// Returns none unless the bytes are one request, and then only zeros.
pub fn decode_request(bytes: [u8]) -> Request? {
  claim if result is not none { bytes.size >= min_request_size }

  var reader = cursor.new(try bytes.strip_prefix(request_magic))
  request = read_request(edit reader) catch _ { return none }
  if reader.rest.all(byte => byte == 0) { request } else { none }
}

fn read_request(edit reader: Cursor) -> Request {
  recipient = read_name(edit reader)
  id = read_nonce(edit reader)
  challenge = read_nonce(edit reader)
  command: Command = match read_code(edit reader, Verb.all, each => each.code) {
    :status => :status
    :lockout => :lockout(read_name(edit reader))
    :unlock => :unlock(read_name(edit reader))
    :force => :force(read_name(edit reader))
    :release => :release
    :hold_off => :hold_off(read_time(edit reader))
    :wait_to_restore => :wait_to_restore(read_time(edit reader))
  }

  Request { recipient, id, challenge, command }
}

fn read_time(edit reader: Cursor) -> NewTime {
  NewTime.of(Duration.from_ms(reader.be32())) else fail Malformed {}
}

pub fn Answer.encode(self) -> List<u8> {
  claim match @outcome {
    :challenge(_, _) | :refused(_) => result.size <= min_request_size
    :done(report) => result.size + tag_size <= request_size_for(report.inputs.size)
  }

  var bytes = copy answer_magic.bytes
  bytes.extend(@id)
  match @outcome {
    :challenge(challenge, request_size) => {
      bytes.push(OutcomeKind.challenge.code)
      bytes.extend(challenge)
      bytes.put_be16(request_size)
    }
    :refused(refusal) => bytes.extend([OutcomeKind.refused.code, refusal.code])
    :done(report) => {
      bytes.push(OutcomeKind.done.code)
      put_report(edit bytes, report)
    }
  }

  bytes
}

fn put_report(edit bytes: List<u8>, report: Report) {
  claim bytes.size <= old bytes.size + report_room + report.inputs.size * input_room

  put_name(edit bytes, report.name)
  put_optional_name(edit bytes, report.source)
  bytes.extend([report.quality.code, report.hops])
  put_optional_name(edit bytes, report.forced)
  bytes.put_be64(report.hold_off_ms)
  bytes.put_be64(report.wait_to_restore_ms)
  for input in report.inputs { put_input(edit bytes, input) }
}

fn put_input(edit bytes: List<u8>, input: InputReport) {
  put_name(edit bytes, input.neighbor)
  bytes.push(input.state.code)
  bytes.push(input.quality?.code else 0)
  bytes.push(input.key?.code else 0)
  bytes.push(if input.locked_out { 1 } else { 0 })
  bytes.put_be64(input.wait_left)
}

fn put_optional_name(edit bytes: List<u8>, name: Name?) {
  if name is some(given) { put_name(edit bytes, given) } else { bytes.push(0) }
}

// Returns none unless the bytes are exactly one answer.
pub fn decode_answer(bytes: [u8]) -> Answer? {
  var reader = cursor.new(try bytes.strip_prefix(answer_magic))
  answer = read_answer(edit reader) catch _ { return none }
  if reader.is_at_end() { answer } else { none }
}

fn read_answer(edit reader: Cursor) -> Answer {
  id = read_nonce(edit reader)
  outcome: Outcome = match read_code(edit reader, OutcomeKind.all, each => each.code) {
    :challenge => :challenge(read_nonce(edit reader), reader.be16())
    :refused => :refused(read_code(edit reader, Refusal.all, each => each.code))
    :done => :done(read_report(edit reader))
  }

  Answer { id, outcome }
}

fn read_report(edit reader: Cursor) -> Report {
  name = read_name(edit reader)
  source: Name? = if skip_none(edit reader) { none } else { read_name(edit reader) }
  quality = read_code(edit reader, Quality.all, each => each.code)
  hops = reader.u8()
  forced: Name? = if skip_none(edit reader) { none } else { read_name(edit reader) }
  hold_off_ms = reader.be64()
  wait_to_restore_ms = reader.be64()
  var inputs = List<InputReport>()
  while not reader.is_at_end() { inputs.push(read_input(edit reader)) }
  Report { name, source, quality, hops, forced, hold_off_ms, wait_to_restore_ms, inputs }
}

fn read_input(edit reader: Cursor) -> InputReport {
  neighbor = read_name(edit reader)
  state = read_code(edit reader, State.all, each => each.code)
  var quality: Quality? = none, key: KeyKind? = none
  if not skip_none(edit reader) {
    quality = read_code(edit reader, Quality.all, each => each.code)
  }

  if not skip_none(edit reader) { key = read_code(edit reader, KeyKind.all, each => each.code) }
  locked_out = read_code(edit reader, [false, true], is_so => if is_so { 1 } else { 0 })
  InputReport { neighbor, state, quality, key, locked_out, wait_left: reader.be64() }
}

// A zero stands for none. Returns whether one was next.
fn skip_none(edit reader: Cursor) -> Bool { reader.rest.first() == 0 and reader.u8() == 0 }

fn read_code<T: Copy + Owned>(edit reader: Cursor, choices: [T], code_of: fn(T) -> u8) -> T {
  code = reader.u8()
  choices.first_where(choice => code_of(choice) == code) else fail Malformed {}
}
