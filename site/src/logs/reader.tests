import ../rules/game { rebuild }
import ../rules/rewinds { Rewind }
import ./log { arrival_tick }

fn problem(text: Str) -> Text {
  _ = read_log(text) catch found { return "{found.line else 0}: {found.message}" }
  "none"
}

const packet = Packet { tick: 3, from: "Ana", to: "Bo", buttons: "A+B", arrival_us: 91_250 }

test "fields may be split by commas, tabs or spaces" {
  line = each("3, Ana, Bo, A+B, 91.25", "3\tAna\tBo\tB + A\t91.25\r\n", " 3  Ana Bo B+A+B 91.25")
  expect read_log(line) == MatchLog { rate: 60, packets: [packet] }
}

test "a header may reorder the columns and add others" {
  text = "# A note\n\nrate 30\nFrom,To,seq,Arrival_ms,Buttons,Tick\nAna,Bo,77,91.25,A+B,3"
  expect read_log(text) == MatchLog { rate: 30, packets: [packet] }
}

test "a header applies until the next one, so two machines' logs can be joined" {
  game = rebuild(read_log("""
    tick from to buttons arrival_ms
    0 Bo Ana A 40
    tick to from buttons arrival_ms
    0 Bo Ana A 10
    """))
  expect game.machines.map(machine => game.players[machine.player]) == ["Ana", "Bo"]
  expect game.rewinds() == [Rewind { at: 3, to: 0 }, Rewind { at: 1, to: 0 }]
}

test "an input that arrives just as a tick starts is in time for it" {
  expect [-1, 0, 1, 50_000, 50_001].map(us => arrival_tick(us, 60)) == [0, 0, 1, 3, 4]
}

test "a mistake is reported with its line" {
  expect problem("") == "0: The log has no input from one player to another."
  expect problem("0 Ana Ana A 0") == "0: The log has no input from one player to another."
  expect problem("\n0 Ana Bo A") == "2: Expected 5 fields, but found 4."
  expect problem("0, , Bo, A, 1") == "1: A player's name is missing."
  expect problem("-1 Ana Bo A 1").starts_with("1: “-1” isn't a tick.")
  expect problem(`0,"Ana,Bo,A,1`) == "1: A field that starts with a quote has to end with one."
  expect problem(`0,"Ana"x,Bo,A,1`) == "1: A field that starts with a quote has to end with one."
  expect problem(`"x"`) == "1: Expected 5 fields, but found 1."
  expect problem(`""`) == "0: The log has no input from one player to another."
  expect problem("rate 0") == "1: The rate has to be a whole number from 1 to 1000."
  expect problem("rate 30\nrate 60") == "2: The rate was already given as 30."
  expect problem("tick from to buttons when") == "1: The header has no “arrival_ms” column."
  expect problem("4 Ana Bo A 1\n#\n4 Ana Cy B 2") == "3: Line 1 gives Ana other buttons for tick 4."
}

test "a time has to be a number of milliseconds since the match began" {
  time = each("soon", "NaN", "inf", "1799395200000")
  expect problem("0 Ana Bo A {time}").starts_with("1: “{time}” isn't an arrival time.")
}

test "a log has up to eight players and 108,000 ticks" {
  eight = "0 a b - 0\n0 c d - 0\n0 e f - 0\n0 g h - 0"
  expect problem(eight) == "none"
  expect problem("{eight}\n0 a i - 0") == "5: A match can have up to 8 players."
  expect problem("5 a b - 0\n108004 a b - lost") == "none"
  expect problem("5 a b - 0\n108005 a b - lost").starts_with("2: A log can cover up to 108,000")
  expect problem("0 a b - 1800000").starts_with("1: A log can cover up to 108,000")
}

test "a duplicate can't make a log too long" {
  expect problem("0 a b - 1800000\n0 a b - 40") == "none"
}

// A hundred seconds are within a log's limit at any rate.
type Time = Int where -100_000_000 <= it <= 100_000_000

test "a log that's written reads back the same" (rate: Rate, sent: List<(Bool, Time?)>) {
  var packets: List<Packet> = [packet]
  for tick, (is_held, arrival) in sent {
    buttons = if is_held { "A+→" } else { "" }
    packets.push(Packet { tick, from: "Bo", to: "Ana", buttons, arrival_us: arrival })
  }

  written = MatchLog { rate, packets }
  expect read_log(written.to_text()) == written
}

test "no text makes the reader panic" (tick: Text, name: Text, buttons: Text, time: Text) {
  _ = problem("0,Ana,Bo,A,1\n{tick},{name},Bo,{buttons},{time}")
}

test "a line from a player called #1 isn't skipped as a comment" {
  expect problem("from to tick buttons arrival_ms\n#1 Bo 0 A 100\nBo #1 0 - 0")
    .starts_with("2: This could be a comment or an input.")
}

test "a line from a player called Buttons isn't taken for a header" {
  expect read_log("3 Buttons Bo A+B 91.25").packets == [Packet { ..packet, from: "Buttons" }]
}

test "the quotes that an export puts around text aren't part of it" {
  line =
    each(`3,"Ana","Bo","B+A",91.25`, `3, "Ana", Bo, "A+B", "91.25"`, `3 "Ana" "Bo" "B+A" 91.25`)
  expect read_log(line).packets == [packet]
  expect read_log(`3,Ana,Bo,"",91.25`).packets == [Packet { ..packet, buttons: "" }]
}

test "a no-break space, as in text that's copied from a web page, is a space" {
  line = each("3,Ana\u{a0},Bo,A\u{a0}+\u{a0}B,91.25", "\u{a0}\n3\u{a0} Ana\u{a0}Bo A+B 91.25")
  expect read_log(line).packets == [packet]
}

test "a quoted log whose lines end in a lone CR is read past its first line" {
  expect read_log("0,\"Ana\",Bo,A,1\r1,\"Ana\",Bo,A,1\r").packets.size == 2
}

test "a spreadsheet's export opens, with a padded rate or a comma in a note between tabs" {
  text = each(
    "rate\t30\t\t\t\t\ntick\tfrom\tto\tbuttons\tarrival_ms\tnote\n0\tBo\tAna\tA\t40\twifi, weak",
    "rate,30,,,\n0,Bo,Ana,A,40",
  )
  expect rebuild(read_log(text)).rewinds() == [Rewind { at: 2, to: 0 }]
}

test "a mistake in a spreadsheet's export is reported for what it is" {
  header = "tick\tfrom\tto\tbuttons\tarrival_ms\tnote\n"
  expect problem("{header}x\tBo\tAna\tA\t40\twifi, weak").starts_with("2: “x” isn't a tick.")
  expect problem("{header}0\tBo\tAna\tA\twifi, weak") == "2: Expected 6 fields, but found 2."
  expect problem("rate,0,,,") == "1: The rate has to be a whole number from 1 to 1000."
  expect problem("rate,30,,,60") == "1: A player's name is missing."
}

test "a spreadsheet's blank row is skipped, and still counts as a line" {
  blank = each(",,,,", ",", " , ,,,,,, ", `"","","","",""`, "\"\"\t\t\"\"", ",\t,\t,\t,\t,")
  expect read_log("{blank}\n3,Ana,Bo,A+B,91.25\n{blank}").packets == [packet]
  expect problem("{blank}\n,,,A,") == "2: A player's name is missing."
}

test "a line whose commas give the right count is read at them, even if its tabs do too" {
  expect read_log("3,\tAna,\tBo,\tA+B,\t91.25").packets == [packet]
  expect problem("3\tAna\tBo\ta,b,c,d,e\t91.25").starts_with("1: “3\tAna\tBo\ta” isn't a tick.")
}

test "a quoted note invents no rewind, player or disagreement where there's a no-break space" {
  (sender, resent) = (each("Bo", "Player\u{a0}2"), each(false, true))
  var text = """
    rate 50
    tick,from,to,buttons,arrival_ms,note
    0,{sender},Ana,Light\u{a0}Punch,0,
    1,{sender},Ana,Light\u{a0}Punch,100,"wifi, weak"
    2,{sender},Ana,Light\u{a0}Punch,120,
    """
  if resent {
    text.add("\n0,{sender},Ana,Light\u{a0}Punch,100,\"resent, late\"")
  }

  game = rebuild(read_log(text))
  expect game.rewinds().is_empty() and game.players == ["Ana", sender]
  expect game.machines[0].remotes[0].verdicts == [:on_time, :guessed_right, :guessed_right]
}
