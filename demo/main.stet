// A few seconds of a car's voice, on the real clock. Directions, traffic news and warnings share
// it.

import announcer { Announcer, Item, Segment, Update, Wording }
import tasks

// Each phrase is a segment, spoken at a brisk 200 ms a word.
fn spoken(phrases: [Str]) -> Wording {
  Wording(phrases.map(text => Segment { text, length: text.words().count() * 200ms }))
}

type Event = news(Item) | say_that_again

// What the car has to say and when it finds that out, and when the driver asks for a repeat.
fn journey(began: MonotonicTime) -> List<(MonotonicTime, Event)> {
  traffic = Item { wordings: [spoken(["Traffic is slow ahead.", "Expect a short delay."])] }
  arrival = Item { wordings: [spoken(["Arriving at 5:10."])], subject: "arrival" }
  later_arrival = Item { wordings: [spoken(["Arriving at 5:25."])], subject: "arrival" }
  cafe = Item { wordings: [spoken(["Cafe on your right."])], finish_by: began + 2.2s }
  turn = Item {
    wordings: [spoken(["At the lights,", "turn left into Mill Lane."]), spoken(["Turn left."])],
    urgency: 1,
    finish_by: began + 1.8s,
  }

  [
    (began, :news(traffic)),
    (began + 100ms, :news(arrival)),
    (began + 200ms, :news(cafe)),
    (began + 300ms, :news(turn)),
    (began + 1s, :news(later_arrival)),
    (began + 3s, :say_that_again),
  ]
}

// A real program would drive its speech engine or display here.
fn carry_out(update: Update, elapsed: Duration) {
  time = "{elapsed.float_seconds().to_fixed(1)}s"
  if update.stop is some(stop) { Console.print("{time} stop  {stop.id} {stop.reason}") }
  for drop in update.dropped { Console.print("{time} drop  {drop.id} {drop.reason}") }
  if update.start is some(start) {
    text = start.segments.map(segment => segment.text).join(" ")
    Console.print("{time} start {start.id} {start.kind}: {text}")
  }
}

fn main() {
  began = Clock.monotonic()
  var voice = Announcer(), upcoming = journey(began)
  loop {
    now = Clock.monotonic()
    while upcoming.first() is some((due, _)) and due <= now {
      match upcoming.remove(0).1 {
        :news(item) => _ = voice.submit(item)
        :say_that_again => if voice.repeat_last(finish_by: now + 5s) is none {
          Console.print("nothing to repeat")
        }
      }
    }

    update = voice.advance(now)
    carry_out(update, now - began)

    // Sleep until the announcer asks to be woken, or there's something new to say.
    times = [update.wake_at, upcoming.first().map(((due, _)) => due)]
    wake_at = times.filter_map(time => time).min() else return
    if tasks.sleep(wake_at - Clock.monotonic()) is not :woke { return }
  }
}
