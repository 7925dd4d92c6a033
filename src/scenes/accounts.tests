// Signing up, logging out, and what it takes to delete an account.
import server/scenarios { anonymous, day, wait }
import ./maps { steep_coast }
import ./player { open_and_join }
import ./steps { is_refused, log_in, sign_up, with_server }

with scenarios

test "a sign-up that's retried finds its name taken, and can log in" {
  with_server(() => {
    once = anonymous().with_header("idempotency-key", "k")
    replies = [0, 1].map(_ => once.post("/join", "name=ann&password=ann+password", :form))
    expect replies[0].contains("token") and is_refused(replies[1], 409, "taken")
    expect log_in("ann").get("/games").status() == 200
  })
}

test "logging out ends that session, and no other" {
  with_server(() => {
    ann = open_and_join(sign_up("ann"), steep_coast())
    second = ann.invite(log_in("ann"))
    expect second.client.post("/logout", "").status() == 204
    expect second.home().status() == 401 and ann.home().status() == 200
  })
}

test "an old session needs the password to delete the account" {
  with_server(() => {
    ann = sign_up("ann")
    wait(day)
    expect ann.delete("/me").status() == 403
    expect ann.call("DELETE", "/me", `{"password":"ann password"}`).status() == 204
  })
}
