// Logging in, and giving out and removing accounts.
import tasks
import server/scenarios { anonymous, day, kill, move_clock, start }
import ./refinery { with_server }
import ./requests { add_shutdown, hire, log_in, try_login }

with scenarios

test "only an admin gives out accounts, and removing one ends its sessions" {
  with_server(() => {
    eve = hire("eve", "engineer")
    new_admin = `{"name":"mal","password":"mal password","role":"admin"}`
    expect anonymous().post("/accounts", new_admin).status() == 401
    expect eve.post("/accounts", new_admin).status() == 403

    ada = log_in("ada")
    expect ada.delete("/accounts/ada").status() == 403
    expect ada.delete("/accounts/eve").status() == 204
    expect add_shutdown(eve, "spring", "2028-03-01", "2028-03-20").status() == 401
  })
}

test "an admin can remove another admin, but not themselves" {
  with_server(() => {
    (ada, bob) = (log_in("ada"), hire("bob", "admin"))
    expect ada.delete("/accounts/bob").status() == 204
    expect bob.get("/exchangers").status() == 401
    expect try_login("bob", "bob password").status() == 401

    refused = ada.delete("/accounts/ada")
    expect refused.status() == 403 and refused.text_at("error") == "outranked"
  })
}

test "the first admin stays removed, though the settings still name them" {
  with_server(() => {
    expect hire("bob", "admin").delete("/accounts/ada").status() == 204
    kill()
    start([])
    expect try_login("ada", "ada password").status() == 401
  })
}

test "an account whose name has an @ is removed like any other, even one that's already saved" {
  restarts = each(false, true)
  with_server(() => {
    people = [
      ("bob@example.com", "engineer"),
      ("bob@plant", "inspector"),
      ("Eve@Example.com", "admin"),
    ]
    clients = people.map(((name, role)) => hire(name, role))
    if restarts {
      kill()
      start([])
    }

    ada = log_in("ada")
    expect clients[2].delete("/accounts/Eve@Example.com").status() == 403
    for at, (name, _) in people {
      expect clients[at].get("/exchangers").status() == 200
      expect ada.delete("/accounts/{name}").status() == 204
      expect clients[at].get("/exchangers").status() == 401
      expect try_login(name, "{name} password").status() == 401
    }

    expect ada.delete("/accounts/nobody@example.com").status() == 404
  })
}

type Person = Int where 0 <= it <= 4

test "just an admin removes an account, anyone's but their own, and its access ends" (
  removals: [(Person, Person); 6],
) {
  with_server(() => {
    names = ["ada", "bob", "cy", "eve", "ian"]
    clients = [
      log_in("ada"),
      hire("bob", "admin"),
      hire("cy", "admin"),
      hire("eve", "engineer"),
      hire("ian", "inspector"),
    ]
    var is_gone = [false; 5]
    for (by, whom) in removals {
      may_remove = by <= 2 and by != whom
      expected = if is_gone[by] {
        401
      } else if not may_remove {
        403
      } else if is_gone[whom] {
        404
      } else {
        204
      }

      expect clients[by].delete("/accounts/{names[whom]}").status() == expected
      if expected == 204 { is_gone[whom] = true }
    }

    for at, client in clients {
      expect client.get("/exchangers").status() == if is_gone[at] { 401 } else { 200 }
    }
  })
}

test "whatever fails, one admin remains when two remove each other at once" {
  set_time_limit(5m)
  with_server(() => {
    admins = [log_in("ada"), hire("bob", "admin")]
    paths = ["/accounts/bob", "/accounts/ada"]
    replies = simulate(() => tasks.map_index(2, i => admins[i].delete(paths[i])))
    for i, reply in replies {
      if reply.end is :status(204) { expect admins[1 - i].get("/exchangers").status() == 401 }
    }

    // A fault may have stopped both, so they try again.
    _ = tasks.map_index(2, i => admins[i].delete(paths[i]))
    expect admins.map(admin => admin.get("/exchangers").status()).sorted() == [200, 401]
  })
}

test "people can change the password that they were given" {
  with_server(() => {
    change = `{"old_password":"ian password","password":"only ian knows"}`
    expect hire("ian", "inspector").post("/password", change).status() == 200
    expect try_login("ian", "ian password").status() == 401
    expect try_login("ian", "only ian knows").status() == 200
  })
}

test "a new account that's repeated with its idempotency key doesn't get the first reply" {
  with_server(() => {
    ada = log_in("ada").with_header("idempotency-key", "hire-bob")
    bob = `{"name":"bob","password":"bob password","role":"inspector"}`
    expect ada.post("/accounts", bob).status() == 201
    again = ada.post("/accounts", bob)
    expect again.status() == 409 and again.text_at("error") == "already_done"
  })
}

test "logging out ends just that session" {
  with_server(() => {
    (first, second) = (hire("bob", "inspector"), log_in("bob"))
    expect first.post("/logout", "").status() == 204
    expect first.get("/orders").status() == 401 and second.get("/orders").status() == 200
  })
}

test "a token lasts 30 days from its login, even if it's in use" {
  with_server(() => {
    ada = log_in("ada")
    move_clock(30 * day - 1m)
    expect ada.get("/orders").status() == 200
    move_clock(2m)
    expect ada.get("/orders").status() == 401
  })
}
