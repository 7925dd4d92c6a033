// Starts the server on data that earlier builds saved, which is in test/old_data/. A scene can't
// check a password that a real server hashed, so the data that needs a login is tested by the
// script test/upgrades.stet.
import time
import server/scenarios { TestClient, as_user, move_clock, start, wait, write_file }
import ../main
import ./caravans { caravan, visit }
import ./player { Player }
import ./steps { clock_time, sign_up }

with scenarios

// One game with one-second days, and the day on which its server was stopped.
data OldGame { id: Text, opened_at: Text, saved_on: Int }

// The scene is given a member who has only the game's id.
fn with_old_game(files: [(Str, [u8])], saved: OldGame, scene: fn(Player)) {
  opened_at = time.parse(saved.opened_at) else panic("it's a time")
  scenarios.run(main.main, autostart: false, () => {
    for (name, contents) in files { write_file("data/{name}", contents) }
    move_clock(opened_at + 1s * saved.saved_on - clock_time())
    start([])
    scene(Player { client: sign_up("cat"), game: "/games/{saved.id}", opened_at, day_length: 1s })
  })
}

fn ann_with_session(token: Str) -> TestClient {
  as_user("ann").with_header("authorization", "Bearer {token}")
}

// It's on the salt coast. Ann's caravan 1 visits C, A and B, and her 2 visits B twice. Her 4 makes
// the salt run three times with three days' rest, and dropped its fallback C on day 1.
const before_back_by = embed "../../test/old_data/before_back_by/"

test "caravans that were saved before there was back_by show it too" {
  saved = OldGame {
    id: "a9a1a731256c6a59352e2d3095c547a4",
    opened_at: "2027-01-07T05:23:32.721Z",
    saved_on: 3,
  }

  with_old_game(before_back_by, saved, cat => {
    ann = cat.invite(ann_with_session("s_83ccb18d57f4b71e2d1b814b15c6c48f"))
    ann.expect_back_by(3, 4, [17, 5, 13])
    ann.expect_back_by(5, 8, [17, 21])
    ann.expect_back_by(9, 12, [17, 13])
  })
}

// Its title, second good and third town can't be read. That town is four days beyond B.
const before_readable_names = embed "../../test/old_data/before_readable_names/"

test "a saved game with names that nobody can read can still be played" {
  saved = OldGame {
    id: "9dbc16dba9adc8d3d63a27faf1619212",
    opened_at: "2027-01-07T09:06:23.557Z",
    saved_on: 0,
  }

  with_old_game(before_readable_names, saved, cat => {
    dan = cat.rival("dan", "B")
    expect cat.join("a\nb").text_at("home") == "a\nb"
    expect dan.dispatch(caravan([visit(["a\nb"])], 100)).int_at("back_by") == 9
    wait(10s)
    expect dan.trips().text_at("trips.0.log.0.town") == "a\nb"
    expect dan.page().text_at("goods.1") == "a\u{1b}[2J"
  })
}

// It's on the salt coast. Ann's caravan 1 is like her 4 above, her 2 has finished three trips at
// home, and her 3 was stopped before it set out.
const before_renames = embed "../../test/old_data/before_renames/"

test "a saved back_by, and a merchant's saved counts of caravans and trips, are kept" {
  saved = OldGame {
    id: "a0877150a4e53d5b55328ec919a627b1",
    opened_at: "2027-01-07T10:21:38.720Z",
    saved_on: 3,
  }

  with_old_game(before_renames, saved, cat => {
    ann = cat.invite(ann_with_session("s_67ffd30aafa03027e1212c467dca03dd"))
    ann.expect_back_by(3, 4, [5])
    visit_c = caravan([visit(["C"])])
    for number in 4..=7 { expect ann.dispatch(visit_c).int_at("number") == number }
    expect ann.dispatch(visit_c).text_at("error") == "no_caravan"

    ann.wait_for_day(5)
    expect ann.story() == [
      "1 to 1, visited",
      "2 to 2, visited",
      "3 to 3, visited, finished",
      "1 to 5, bought 5 for 60, sold 5 for 135",
    ]
  })
}
