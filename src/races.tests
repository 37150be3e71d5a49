// Steps for racing two requests in a scene. A race is played in rounds. Each round stops one
// request at the next point in its transaction, and makes the other there.
import json
import tasks
import server/scenarios { Reply, set_peer, wait }
import ./scenes { application_body }

// Each kind of request makes fewer trips to the database than this. A load reads every band.
pub const decision_trips = 11
pub const load_trips = 18

// The slow request has made this many trips when the other starts.
pub data Round { trips: Int }

// Plays a round for each of the slow request's trips. `play` returns something that tells which
// side won. Each has to win at some point, so a test can't pass without having raced.
pub fn race<Winner: Key + Copy + Owned>(play: fn(Round) -> Winner) {
  race_for(decision_trips, play)
}

pub fn race_for<Winner: Key + Copy + Owned>(slow_trips: Int, play: fn(Round) -> Winner) {
  var winners = Set<Winner>()
  for trips in 0..slow_trips { winners.add(play(Round { trips })) }
  expect winners.size == 2
}

// How long `interrupt` waits to start its second function.
pub fn Round.head_start(self) -> Duration { 1s * @trips + 500ms }

// Makes `slow` take a second for each of its trips, and starts `fast` at full speed among them.
pub fn Round.interrupt<T>(self, slow: fn() -> Reply, fast: concurrent fn() -> T) -> (Reply, T) {
  set_peer("sql", :slow(1s))
  tasks.all(slow, () => {
    wait(@head_start())
    set_peer("sql", :ok)
    fast()
  })
}

// Like `interrupt`, with either one as the slow one.
pub fn Round.overlap(
  self,
  is_first_slow: Bool,
  first: concurrent fn() -> Reply,
  second: concurrent fn() -> Reply,
) -> (Reply, Reply) {
  if is_first_slow { return @interrupt(first, second) }
  (slow, fast) = @interrupt(second, first)
  (fast, slow)
}

// Each round has a site of its own, out of range of what the other rounds left.
pub fn Round.latitude(self, degrees_north: Int = 0) -> Int { @trips * 5 + degrees_north }

// So many degrees north of a round's site is out of its range, and of the next round's.
pub const aside = 2

// An application on 10 m, which two assignments can fill.
pub fn Round.application(self, degrees_north: Int = 0) -> Text {
  application_body(latitude: F64(@latitude(degrees_north)), band: "10m")
}

pub fn Round.correction(self, degrees_north: Int = 0) -> Text {
  json.object().put("latitude", @latitude(degrees_north)).finish()
}
