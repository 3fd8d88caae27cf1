import system { FakeLog, FakeStdout }

test "decoding twice beats sending the decoded photos, and the uploads queue" {
  var stdout = FakeStdout.new()
  code = with Console = edit stdout, Log = FakeLog.new() { main() }
  expect code == 0
  expect stdout.out.utf8_lossy() == """
    Timetable
        0-4  import on laptop
       4-10  decode on laptop
      10-25  thumbnails on laptop
      12-15  decode on server
      18-38  faces on server
      39-42  album on laptop
    Transfers
       4-12  import on laptop to decode on server
      12-18  import on laptop to faces on server
      38-39  faces on server to album on laptop
    Why it takes 42 s
      import on laptop starts at once
      faces on server waits 6 s for 30 MB
        after a wait for the uplink, held by import on laptop to decode on server
      album on laptop waits 1 s for 10 MB

    """
}
