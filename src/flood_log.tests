import system { FakeLog }

const stranger = addr.Endpoint { address: :v4(0x0a00_0001), port: 7 }

test "a flood is counted, and doesn't hide another reason" with Log = FakeLog.new() {
  start = Clock.monotonic()
  var log = FloodLog()
  for _ in 0..1000 { log.add_rejection(:bad_tag, stranger, start) }
  log.add_rejection(:replayed, stranger, start)
  log.advance(start + 999ms)
  expect Log.lines.size == 11
  expect Log.lines[10] == `warn: rejected reason="replayed" from="10.0.0.1:7"`

  log.add_rejection(:bad_tag, stranger, start + 1s)
  log.flush()
  expect Log.lines[11..] == [
    `warn: rejected more reason="bad-tag" count=990`,
    `warn: rejected reason="bad-tag" from="10.0.0.1:7"`,
  ]
}

test "greetings and rejections each have their own second" with Log = FakeLog.new() {
  start = Clock.monotonic()
  var log = FloodLog()
  log.add_rejection(:bad_tag, stranger, start)
  for _ in 0..11 { log.add_greeting("gps", start + 600ms) }
  log.advance(start + 1599ms)
  expect Log.lines.size == 11
  log.advance(start + 1600ms)
  expect Log.lines[11..] == [`info: greeted more neighbor="gps" count=1`]
}

test "each neighbor's glitches have a count of their own" with Log = FakeLog.new() {
  start = Clock.monotonic()
  var log = FloodLog()
  for _ in 0..10 { log.add_greeting("gps", start) }
  for _ in 0..12 { log.add_glitch("gps", start) }
  log.add_glitch("bits", start)
  log.flush()
  expect Log.lines[19..] == [
    `warn: input glitched neighbor="gps"`,
    `warn: input glitched neighbor="bits"`,
    `warn: input glitched more neighbor="gps" count=2`,
  ]
}
