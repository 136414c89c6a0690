// What designers read, and what becomes of a line that makes no sense.
import server/scenarios { write_bytes }
import ../main { with_server, with_small_server }
import ./client { ask, say, send }

with scenarios

test "designers read the worst spots first" {
  with_small_server(() => {
    expect ask("WORST") == "OK 0"
    expect send("ann", "REPORT ann 7 1 1\n0 at -500 0 0\n1500 stuck 0 0 0") == "ACK 1 1"
    expect send("bo", "REPORT bo 7 1 1\n0 fell 0 0 101") == "ACK 1 1"
    expect send("cy", "REPORT cy 7 1 1\n0 other 50 0 101") == "ACK 1 1"

    upper = "spot 2 open fell,other at=0,0,101 build=7 incidents=2 crossings=2 rate=100.00% clean_since=0 needs=3"
    lower = "spot 1 open stuck at=0,0,0 build=7 incidents=1 crossings=1 rate=100.00% clean_since=0 needs=3"
    expect ask("WORST") == "OK 2\n{upper}\n{lower}"
    expect ask("WORST {Int.max_value()}") == "OK 2\n{upper}\n{lower}"
    expect ask("WORST 1") == "OK 1\n{upper}"
    expect ask("FIXED") == "OK 0"
    expect ask("SPOT 1") == """
      OK 5
      {lower}
      approach stuck build=7 player=ann
      step -1500ms -500,0,0
      step 0ms 0,0,0
      build 7 incidents=1 crossings=1 clean=0
      """
  })
}

test "designers read the areas that nobody has tested, ever or lately" {
  with_small_server(() => {
    expect send("ann", "REPORT ann 7 1 1\n0 at 50 50 0") == "ACK 1 1"
    expect ask("UNTESTED 0,0,-50 3000,1000,50")
      == "OK 1\narea from=1200,0 to=3000,1000 square_meters=180"
    expect ask("UNTESTED 0,0,-50 3000,1000,50 8")
      == "OK 1\narea from=0,0 to=3000,1000 square_meters=300"
    for args in ["", "0,0 1,1", "0,0,0 0,1,1", "0,0,0 1,1,1 -1", "0,0,0 1,1,100000001"] {
      expect ask("UNTESTED {args}") == "ERR args"
    }
  })
}

test "a bad query is told why, and a line that isn't one closes the connection" {
  with_small_server(() => {
    reply = write_bytes("designer", "SPOT 1\nSPOT\nWORST 0\nHELLO\nWORST\n", 1s)
    expect reply.bytes() == "ERR missing\nERR args\nERR args\nERR unknown\n"
    expect reply.is_closed()
  })
}

test "a line that isn't text closes the connection, unless it's about jobs or closing" {
  with_server([], () => {
    for word in ["WORST", "FIXED", "SPOT", "UNTESTED", "RETESTS"] {
      reply = write_bytes(word, concat([word, " ", [0xeb], "\n"]), 1s)
      expect reply.bytes() == "ERR unknown\n" and reply.is_closed()
    }

    expect say(concat(["CLOSED ", [0xeb]])) == "ERR args"
    expect say("CLOSED") == "OK 0"
  })
}

test "an empty line, or one of over 1,024 bytes, closes the connection" {
  with_server([], () => {
    for line in ["WORST".pad_end(1_024), "WORST\r"] { expect say(line) == "OK 0" }

    reply = write_bytes("designer", "{each("", "WORST".pad_end(1_025))}\n", 1s)
    expect reply.bytes() == "ERR unknown\n" and reply.is_closed()
  })
}
