import system { FakeLog, FakeStdout }

test "decoding twice beats sending the decoded photos" {
  var stdout = FakeStdout.new()
  code = with Console = edit stdout, Log = FakeLog.new() { main() }
  expect code == 0
  expect stdout.out.utf8_lossy() == """
    Timetable
        0-4  import on laptop
       4-10  decode on laptop
      10-25  thumbnails on laptop
      12-15  decode on server
      15-35  faces on server
      36-39  album on laptop
    Transfers
       4-12  import on laptop to decode on server
      35-36  faces on server to album on laptop
    Why it takes 39 s
      import on laptop starts at once
      decode on server waits 8 s for 40 MB
      faces on server waits for that result
      album on laptop waits 1 s for 10 MB

    """
}
