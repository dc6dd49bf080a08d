// How a scene reads the server's replies. These shapes are the tests' own, so that a change to the
// server's views can't change what's expected too. Groups and stretches go by their paths.
import json { Json }
import server/scenarios { Reply, TestClient }
import ./scenes { id_of }

pub fn items<T: Json + Owned>(page: Reply) -> List<T> {
  json.decode<List<T>>(page.json_at("items"))
}

// Follows `next` to the end of a list whose path has a query, such as "/groups?limit=2".
pub fn pages<T: Json + Owned>(client: TestClient, list: Str) -> List<List<T>> {
  var found = List<List<T>>(), page = client.get(list)
  loop {
    found.push(items<T>(page))
    if page.json_at("next") == "null" { return found }
    page = client.get("{list}&cursor={page.text_at("next")}")
  }
}

pub data Leader is Json { stretch_id: Text, pacemaker: Text }
pub data Piece is Json { from: Int, to: Int, leader: Leader? }

pub data ShownRep is Json {
  meters: Int,
  pace: Int,
  rest_seconds: Int,
  claimed_meters: Int,
  uncovered_meters: Int,
  stretches: List<Piece>,
}

pub data ShownWorkout is Json {
  id: Text,
  athlete: Text,
  meters: Int,
  claimed_meters: Int,
  uncovered_meters: Int,
  cost: Int,
}

pub data ShownGroup is Json {
  id: Text,
  starts_at: Moment,
  meters: Int,
  claimed_meters: Int,
  uncovered_meters: Int,
  cost: Int,
  workouts: List<ShownWorkout>,
  reps: List<ShownRep>,
}

pub fn show(coach: TestClient, group: Str) -> ShownGroup {
  json.decode<ShownGroup>(coach.get(group).body)
}

// What each athlete owes, in the order that they were posted.
pub fn ShownGroup.costs(self) -> List<Int> { @workouts.map(workout => workout.cost) }

pub data Opening is Json { rep: Int, from: Int, to: Int, pace: Int, starts_at: Moment, fee: Int? }
pub data Openings is Json { group: Text, stretches: List<Opening> }

// The group's stretches in "/offers" or "/uncovered", or none if the group isn't in that list.
pub fn openings_in(client: TestClient, list: Str, group: Str) -> List<Opening>? {
  items<Openings>(client.get(list))
    .first_where(openings => "/groups/{openings.group}" == group)?.stretches
}

// The rep, `from` and `to` of each.
fn legs(openings: List<Opening>?) -> List<(Int, Int, Int)> {
  found = openings else return []
  found.map(opening => (opening.rep, opening.from, opening.to))
}

pub fn offered(runner: TestClient, group: Str) -> List<(Int, Int, Int)> {
  legs(openings_in(runner, "/offers", group))
}

pub fn uncovered(coach: TestClient, group: Str) -> List<(Int, Int, Int)> {
  legs(openings_in(coach, "/uncovered", group))
}

pub data Ability is Json { meters: Int, pace: Int }
pub data Record is Json { ability: List<Ability>, earned: Int, pending: Int }

pub fn record_of(runner: TestClient) -> Record {
  json.decode<Record>(runner.get("/pacemakers/{id_of(runner)}").body)
}

pub fn stretches_of(runner: TestClient) -> Reply {
  runner.get("/pacemakers/{id_of(runner)}/stretches")
}

pub fn verdict_and_pay(reported: Reply) -> (Text, Int) {
  (reported.text_at("stretch.verdict"), reported.int_at("stretch.pay"))
}

data Released is Json { id: Text, group: Text }

fn released_in(reply: Reply) -> List<Released> {
  json.decode<List<Released>>(reply.json_at("released"))
}

pub fn released(reply: Reply) -> List<Text> {
  released_in(reply).map(stretch => "/groups/{stretch.group}/stretches/{stretch.id}")
}

pub fn released_ids(reply: Reply) -> List<Text> { released_in(reply).map(stretch => stretch.id) }
