import ./paint { Color, colored }

fn watching_tick() -> Heartbeats {
  Heartbeats.new([Beat { limit: 1s, text: "tick".bytes }], startup: 0s)
}

fn Heartbeats.last_line(self) -> Text? { @last_beats()[0].sighting?.line.utf8_lossy() }

test "a typed line is picked out of other output, once, and a beat beside it still counts" {
  var heartbeats = watching_tick()
  heartbeats.hear("battery ok\n", unexplained_echo: "hello?\nis tick on\ntick", 1s)
  heartbeats.hear("hello?\nis tick on\nbattery ok\ntick", [], 1.1s)
  expect heartbeats.last_line() is none
  heartbeats.hear("\ntick 1\ntick\nbattery ok\n", unexplained_echo: "tick\n", 1.2s)
  expect heartbeats.last_line() == "tick 1"
  heartbeats.hear("tick\n", [], 1.3s)
  expect heartbeats.last_line() == "tick"
}

test "an echo that never comes takes no later beat, but it may wait for a slow reader" {
  var heartbeats = watching_tick()
  heartbeats.hear("battery ok\n", unexplained_echo: "tick\n", 1s)
  is_held = each(false, true)
  heartbeats.set_held(is_held, 1s)
  heartbeats.hear("tick\n", [], 2s)
  expect (heartbeats.last_line() is none) == is_held
}

test "a key in the middle of a beat doesn't break it, and none is picked out of a beat" {
  (key, output) = each(("w", "tiwck"), ("t", "tick"), ("3", "ti\u{1b}[32mck"), ("\n", "tick"))
  var heartbeats = watching_tick()
  heartbeats.hear(output, unexplained_echo: key, 1s)
  expect heartbeats.last_line() == output
}

test "a beat comes with its last byte, however it's colored and split" (paint: List<List<Color>>) {
  var heartbeats = watching_tick()
  for chunk in colored("tick", paint).chunks(each(1, 2, 3, 5000)) {
    expect heartbeats.last_line() is none
    heartbeats.hear(chunk, [], 1s)
  }

  expect heartbeats.last_line() is not none
}

test "no part of a color is taken for the echo of a key" {
  code = each(Color.all).code
  key = each(code.bytes)
  if key < ' ' { return }  // A control key is echoed as ^ and a letter.
  var heartbeats = watching_tick()
  heartbeats.hear("ti{code}ck", unexplained_echo: [key], 1s)
  expect heartbeats.last_line() is not none
}
