// The tests in this folder are scenes: they run the real server on a simulated network, disk and
// clock. Four files hold what they share, and each of the others tests one subject.
//
// - steps.tests starts and stops the server, and signs members up.
// - player.tests has `Player`, who sends the requests of one game.
// - maps.tests has the games to open, and caravans.tests the caravans to dispatch.
import json { Json }
import server/scenarios {
  Reply, TestClient, anonymous, as_user, checkpoint, kill, power_loss, send_sigterm, wait,
}
import ../main

pub fn with_server(scene: fn()) { scenarios.run(main.main, scene) }

pub type Halt = crash | signal | power_cut

pub fn Halt.stop_server(self) {
  match self {
    :crash => kill()
    :signal => send_sigterm()
    :power_cut => power_loss()
  }
}

// What the server's machine says that the time is.
pub fn clock_time() -> Moment { Moment.from_ms(checkpoint().at) }

pub fn sign_up(name: Str) -> TestClient {
  as_user(name).with_login(anonymous().post("/join", "name={name}&password={name}+password", :form))
}

pub fn log_in(name: Str) -> TestClient {
  as_user(name)
    .with_login(anonymous().post("/login", "name={name}&password={name}+password", :form))
}

pub fn is_refused(reply: Reply, status: Int, code: Str) -> Bool {
  reply.status() == status and reply.text_at("error") == code
}

pub fn is_bad_field(reply: Reply, field: Str) -> Bool {
  reply.status() == 400 and reply.text_at("field") == field
}

pub fn is_catching_up(reply: Reply) -> Bool { is_refused(reply, 503, "catching_up") }

pub fn until_answered(send: fn() -> Reply) -> Reply {
  for _ in 0..1000 {
    reply = send()
    if not is_catching_up(reply) { return reply }
    wait(100ms)
  }

  panic("the server never caught up")
}

// Writes `body` as JSON, but with `value` at a path such as "roads.0.days". The value is JSON too,
// so it can be one that the body's type doesn't allow.
pub fn with_field<T: Json>(body: T, path: Str, value: Str) -> Text {
  var tree = json.decode<json.Tree>(json.encode(body))
  expect tree.put_at(path.split('.').list(), json.decode<json.Tree>(value))
  tree.json()
}
