import system { FakeLog, FakeStdout }

test "the demo prints each store's tier, and then the cutoffs" {
  var stdout = FakeStdout.new()
  code = with Console = edit stdout, Log = FakeLog.new() { main() }
  expect code == 0
  expect stdout.out.utf8_lossy() == """
    Leeds    star
    York     star
    Hull     review
    Durham   tail
    Lerwick  core
    Nice     core
    Arles    core
    Toulon   tail
    Cannes   tail

    star, UK/North, sales: at least 900 (of 4 in UK/North)
    star, UK/Isles, sales: at least 900 (of 5 in UK)
    star, FR/South, sales: at least 450 (of 4 in FR/South)
    review, UK/North, rating: at most 62 (of 4 in UK/North)
    review, UK/Isles, rating: at most 62 (of 5 in UK)
    review, FR/South, rating: nobody (of 3 in FR/South)
    core, UK, sales: at least 520 (of 5 in UK)
    core, FR, sales: at least 300 (of 4 in FR)

    """
}
