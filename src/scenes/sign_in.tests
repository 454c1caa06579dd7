// First lines and tokens: who is signed in, and what everyone else is told.
import tasks
import server/scenarios { checkpoint, close, wait, write_bytes }
import ../main { PublicNet, token, with_server }
import ./clients {
  expect_goodbye, expect_signed_in, receive, send, send_text, sign_in, with_sources,
}

test "a token decides who a client is" with scenarios {
  with_server(() => {
    expect sign_in("north").last() == "OK north"
    expect send_text("other", "HELLO {token("south")}\r\n").last() == "OK south"
  })
}

test "a client without a token is told nothing, and can do nothing" with scenarios {
  with_server(() => {
    expect_goodbye("a", "HELLO north\nHELLO {token("north")}\n", "bad_token")
    expect_goodbye("b", "HELLO \n", "bad_token")
    expect_goodbye("c", "STATUS\n", "hello_first")
    expect_goodbye("d", "x".repeat(2000), "too_long")
  })
}

test "a first line that isn't a HELLO gets a goodbye, unless it looks like HTTP" with scenarios {
  with_server(() => {
    http = write_bytes("http", "GET / HTTP/1.1{each("\n", "\r\n")}", 1s)
    expect http.bytes() == "" and http.is_closed()
    expect_goodbye("empty", "\n", "hello_first")
    expect_goodbye("binary", [0xff, '\n'], "hello_first")
    expect_goodbye("lowercase", "hello {token("north")}\n", "hello_first")
    expect_goodbye("two spaces", "HELLO  {token("north")}\n", "bad_token")
  })
}

test "however many first lines are too long at once, each gets its goodbye" with scenarios {
  line = "x".repeat(2000) + each("", "\n", "\nSTATUS\n")
  with_server(() => {
    tasks.each_index(20, client => expect_goodbye("client {client}", line, "too_long"))
  })
}

test "a stranger who keeps guessing is told to try later, and locks nobody out" with scenarios {
  with Net = PublicNet {} {
    with_server(() => {
      replies = tasks.map_index(30, guess => send("guess {guess}", "HELLO {guess}"))
      expect replies.all(reply => reply == ["BYE bad_token"])
      expect_goodbye("again", "HELLO 30\nSTATUS\n", "try_later")
      expect sign_in("north").last() == "OK north"
      wait(2s)
      expect_goodbye("later", "HELLO 31\n", "bad_token")
    })
  }
}

test "no token is logged or sent to anyone, even one that comes in the wrong place" with scenarios {
  with_sources(script => {
    since = checkpoint()
    secret = token("east")
    expect_goodbye("a", "{secret}\n", "hello_first")
    expect_goodbye("b", "HELLO {secret}x\n", "bad_token")
    script.refused("north", "HELLO {secret}", "bad_command")
    script.refused("automation", "OFFER #0 {secret}", "not_connected")
    expect script.shorten(sign_in("east")) == ["LIVE #0 automation start", "OK east"]
    close("east")
    expect script.receive("south") == []
    expect since.places_reached("signed out: east") == [:log]
    expect since.places_reached(secret) == []
  })
}

test "only a client that has signed in may stay silent" with scenarios {
  with_server(() => {
    _ = sign_in("north")
    expect receive("stranger") == []
    wait(3m)
    expect_goodbye("stranger", "", "idle")
    expect_signed_in("north")
  })
}

test "a client that hasn't signed in is given 60 seconds" with scenarios {
  with_server(() => {
    expect receive("stranger") == []
    wait(59s)
    expect receive("stranger") == []
    wait(1s)
    expect receive("stranger") == ["BYE idle"]
  })
}
