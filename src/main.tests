// These tests run the real main on a simulated network and clock.
import tasks
import server/scenarios { checkpoint, send_sigterm, wait, write_bytes }
import ./helpers { Width, wildlife }
import ./lists { Drafts }
import ./manuscripts { Decision, Phrase, Sample }

fn with_server(scenario: fn()) {
  scenarios.run(main, settings: ["--listen", "127.0.0.1:8090"], scenario)
}

// Sends text on the named connection, which stays open, and returns what arrives within a second.
fn send(connection: Str, text: [u8]) -> Text {
  write_bytes(connection, text, 1s).bytes().utf8_lossy()
}

fn receive(connection: Str) -> Text { send(connection, "") }

test "text flows back before the paper ends, however the bytes arrive" with scenarios {
  with_server(() => {
    expect send("a", "TEXT   one \r\nTEXT\nTE") == "TEXT   one \nTEXT\n"
    expect send("a", "XT two\n") == "TEXT two\n"

    reply = write_bytes("a", "END\n", 1s)
    expect reply.bytes() == "DONE\n"
    expect reply.is_closed()
  })
}

test "a bad line closes the connection, after the replies to earlier ones" with scenarios {
  with_server(() => {
    reply = write_bytes("a", "TEXT one\nHELLO\nTEXT two\n", 1s)
    expect reply.bytes() == "TEXT one\nERROR expected REF, ANSWER, TEXT or END\n"
    expect reply.is_closed()

    expect send("b", [0xff, '\n']) == "ERROR a line isn't UTF-8\n"
    expect send("c", "TEXT {"x".repeat(65_532)}\n") == "ERROR a line is over 65536 bytes\n"
  })
}

test "a silent client is told that its time is up" with scenarios {
  with_server(() => {
    expect send("a", "TEXT one\n") == "TEXT one\n"
    wait(61s)
    expect receive("a") == "ERROR timed out before END\n"
  })
}

test "a shutdown tells a client that its paper wasn't finished" with scenarios {
  with_server(() => {
    expect send("a", "TEXT one\n") == "TEXT one\n"
    since = checkpoint()
    send_sigterm()
    expect since.exit_codes() == [0]
    expect checkpoint().at - since.at < 1000
    expect receive("a") == "ERROR the server is shutting down\n"
  })
}

test "references that aren't cited come back as queries, and duplicates as merged" with scenarios {
  with_server(() => {
    expect send("a", "REF Lee, K. (2019). Bees.\nREF\nREF Lee K. 2019. Bees\nREF Ants\nEND\n")
      == """
        QUERY uncited entry 1: Lee, K. (2019). Bees.
        MERGED entry 2 into entry 1: Lee K. 2019. Bees
        QUERY unreadable entry 3: Ants
        DONE

        """
  })
}

test "a reference can't follow the text, since it could change what a citation fits"
    with scenarios {
  with_server(() => {
    expect send("a", "TEXT\nREF Lee (2019). Bees.\n")
      == "TEXT\nERROR every REF has to come before the first TEXT\n"
  })
}

test "the list and the queries follow the converted text" with scenarios {
  with_server(() => {
    expect send("a", "REF Lee (2019). Bees.\nREF Lee (2019). Ants.\nREF Wu (2020). Moths.\n") == ""
    expect send("a", "TEXT Wu (2020) agrees.\n") == "TEXT Wu [1] agrees.\n"
    expect send("a", "TEXT (Lee, 2019; Ho, 2001; Wu, 2020) (1999)\nEND\n") == """
      TEXT (Lee, 2019; Ho, 2001; [1]) (1999)
      REF 1 Wu (2020). Moths.
      QUERY ambiguous line 2 entries 1,2: Lee, 2019
      QUERY missing line 2: Ho, 2001
      QUERY authorless line 2: 1999
      QUERY uncited entry 1: Lee (2019). Bees.
      QUERY uncited entry 2: Lee (2019). Ants.
      DONE

      """
  })
}

test "papers that are sent at the same time each have their own numbers" with scenarios {
  with_server(() => {
    replies = simulate(only: [], () => tasks.map(["Lee", "Wu"], name => {
      _ = send(name, "REF Lee (2019). Bees.\nREF Wu (2019). Ants.\nTEXT ({name}, 2019)\n")
      send(name, "TEXT (Lee, 2019)\n")
    }))

    expect replies == ["TEXT [1]\n", "TEXT [2]\n"]
  })
}

test "a line waits only while a citation may run on from it" with scenarios {
  with_server(() => {
    expect send("a", "REF Lee, K., & Wu, A. (2019). Bees.\nTEXT As Lee and\n") == ""
    expect send("a", "TEXT Wu (2019) saw in Peru.\n")
      == "TEXT As Lee and\nTEXT Wu [1] saw in Peru.\n"
    expect send("a", "TEXT Bees (Lee & Wu,\nTEXT 2019, p.\n") == ""
    expect send("a", "TEXT 4) dance\n") == "TEXT Bees [1, p. 4] dance\n"
    expect send("a", "TEXT sadly :(\nTEXT\n") == "TEXT sadly :(\nTEXT\n"
    expect send("a", "TEXT The End\n") == ""
    expect send("a", "END\n") == "TEXT The End\nREF 1 Lee, K., & Wu, A. (2019). Bees.\nDONE\n"
  })
}

test "an ibid. follows its own paper's last citation, while others are sent" with scenarios {
  with_server(() => {
    replies = simulate(only: [], () => tasks.map([4, 9], page => {
      _ = send("client {page}", "REF Lee (2019). Bees.\nTEXT (Lee, 2019, {page})\n")
      send("client {page}", "TEXT (ibid.)\n")
    }))

    expect replies == ["TEXT [1, p. 4]\n", "TEXT [1, p. 9]\n"]
  })
}

type Phrases = List<Phrase> where it.size <= 6
type PacketSize = Int where 50 <= it <= 2000

test "generated papers that are sent at the same time each get the model's replies" (
  papers: [(Drafts, Phrases, Width, List<Decision>); 3],
  packet_size: PacketSize,
) with scenarios {
  samples =
    papers.map(((drafts, phrases, width, decisions)) => Sample(drafts, phrases, width, decisions))
  with_server(() => {
    replies = tasks.map_index(samples.size, at => {
      request = samples[at].request()
      request.bytes.chunks(packet_size).map(packet => send("client {at}", packet)).join("")
    })

    expect replies == samples.map(sample => sample.replies)
  })
}

test "a paper that's over a quota ends with the reason, and has no report" with scenarios {
  (request, reason) = each(
    ("REF Lee (2019).\n".repeat(501), "over 500 references share a first author and a year"),
    ("REF x\n".repeat(10_001), "the list has over 10000 references"),
    ("ANSWER keep: x\n".repeat(10_001), "the paper has over 10000 answers"),
    (
      "REF L{"e".repeat(60_000)} (2019).\n{"REF --- (2019).\n".repeat(17)}",
      "the authors' names are over 1048576 bytes",
    ),
    (
      "TEXT L{"e".repeat(60_000)}\n".repeat(5),
      "over 262144 bytes of text have no break; add a blank line",
    ),
    ("TEXT {"[3](Ho,2000)".repeat(5001)}\n", "too many citations need a query"),
    ("TEXT (H{"o".repeat(50_000)}{", 2000".repeat(100)})\n", "too many citations need a query"),
    (
      "REF Ho (2000).\nTEXT (Ho 2000: {"1".repeat(50_000)}{"; ibid".repeat(21)})\n",
      "too many pages are repeated",
    ),
  )
  with_server(() => { expect send("a", "{request}END\n") == "ERROR {reason}\n" })
}

fn wildlife_lines() -> Text { wildlife.map(entry => "REF {entry}\n").join("") }

test "a bad or misplaced answer abandons the paper" with scenarios {
  keep = "ANSWER keep: WHO, 2019\n"
  misplaced = "ERROR every ANSWER has to come after the last REF and before the first TEXT"
  cases: List<(Text, Text)> = [
    ("ANSWER entry 10: WHO, 2019", "ERROR answer 1 names no entry"),
    ("{keep}ANSWER entry 0: WHO, 2019", "ERROR answer 2 isn't understood"),
    ("{keep}ANSWER entry 4:", "ERROR answer 2 isn't understood"),
    ("{keep}ANSWER 4: WHO, 2019", "ERROR answer 2 isn't understood"),
    ("ANSWER", "ERROR answer 1 isn't understood"),
    ("{keep}REF Cho, M. (2021). Gnats.", misplaced),
    ("{keep}REF", misplaced),
    ("TEXT So.\nANSWER keep: WHO, 2019", "TEXT So.\n{misplaced}"),
    ("TEXT So.\nANSWER", "TEXT So.\n{misplaced}"),
    ("{keep}TEXT So.\nREF x", "TEXT So.\nERROR every REF has to come before the first TEXT"),
  ]
  (request, expected) = each(cases)
  with_server(() => {
    reply = write_bytes("a", "{wildlife_lines()}{request}\n", 1s)
    expect reply.bytes().utf8_lossy() == "{expected}\n"
    expect reply.is_closed()
  })
}

test "answers that settle no query come back last, in order" with scenarios {
  with_server(() => {
    expect send("a", "REF Ants\nANSWER keep:  [3] \nANSWER line 2 entry 1: Ho, 2001\nEND\n") == """
      QUERY unreadable entry 1: Ants
      QUERY unused answer 1: [3]
      QUERY unused answer 2: Ho, 2001
      DONE

      """
  })
}

test "one answer serves the whole paper, whose text still streams back" with scenarios {
  with_server(() => {
    expect send("a", "{wildlife_lines()}ANSWER entry 4: WHO, 2019\n") == ""
    expect send(
      "a",
      "TEXT The WHO (2019) agrees (Adams, 2018; WHO, 2019; Lee, 2020), as quoted (WHO 2019: 45).\n",
    ) == "TEXT The WHO [1] agrees ([1–2]; Lee, 2020), as quoted [1, p. 45].\n"

    // It serves no other paper.
    expect send("b", "{wildlife_lines()}TEXT So (WHO, 2019).\n") == "TEXT So (WHO, 2019).\n"

    expect send("a", "END\n") == """
      REF 1 World Health Organization. (2019). Report.
      REF 2 Adams, B. (2018). Ants.
      ANSWERED line 1 entry 4: WHO, 2019
      ANSWERED line 1 entry 4: WHO, 2019
      QUERY ambiguous line 1 entries 2,3: Lee, 2020
      ANSWERED line 1 entry 4: WHO, 2019, p. 45
      QUERY uncited entry 2: Lee, K. (2020a). Moths.
      QUERY uncited entry 3: Lee, K. (2020b). Flies.
      QUERY uncited entry 5: Ministry of Health. (2017). Survey.
      MERGED entry 6 into entry 1: Adams B. 2018. Ants.
      QUERY unreadable entry 7: Wildlife and Countryside Act, chapter 69.
      QUERY uncited entry 8: Wu, J. (2020). Bees.
      QUERY uncited entry 9: Wu, J. (2022). Hives.
      DONE

      """
  })
}
