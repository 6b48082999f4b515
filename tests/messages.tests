import upgrader { BadCheckpoint, Incomplete, NameTaken, OutOfOrder, StreamEnded, Stuck }

test "each failure says what went wrong" {
  expect "{OutOfOrder { position: 3, previous: 5 }}" == "position 3 doesn't come after position 5"
  expect "{StreamEnded { position: 3 }}" == "position 3 can't be pushed, since the stream has ended"
  expect "{Stuck { entity: "ann", sources: [2, 4], cause: :not_current }}"
    == "the event of ann from [2, 4] is still in an old format after the last upgrade"
  expect "{Incomplete<Int>.unread}" == "some events were pushed and never read"
  expect "{NameTaken { name: "fill" }}" == `there's already an upgrade named "fill"`
  expect "{BadCheckpoint.damaged}" == "the checkpoint is damaged"
  expect "{BadCheckpoint.missed_events("currency")}"
    == `the added upgrade "currency" has missed some events, so read from the start`
  expect "{BadCheckpoint.other_upgrades(["drop pings"], [])}"
    == `the checkpoint is for the upgrades ["drop pings"], not []`
}
