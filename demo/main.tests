import system { FakeLog, FakeStdout }

test "in both dives the busy instruments split the link 4:2:1, and the small ones lose nothing" {
  set_time_limit(120s)
  var stdout = FakeStdout.new()
  code = with Console = edit stdout, Log = FakeLog.new() { main() }
  expect code == 0
  expect stdout.out.utf8_lossy().lines() == [
    "                weight  accepted      sent   waiting   dropped   of link max delay",
    "sonar                4     1,200       486         8       706    56.71%    12.0 s",
    "camera               2     2,400       781        24     1,595    28.34%    23.2 s",
    "hydrophone           1    12,000     3,401       216     8,383    14.16%    39.8 s",
    "compass              1     6,000     5,995         5         0     0.75%     1.3 s",
    "thermometer          1       600       600         0         0     0.04%     1.3 s",
    "",
    "The same dive, with age limits:",
    "                weight  accepted      sent   waiting   dropped   of link max delay   expired",
    "sonar                4     1,200       485         6       709    56.68%     4.0 s       709",
    "camera               2     2,400       746         8     1,646    28.35%     2.4 s     1,646",
    "hydrophone           1    12,000     3,403        38     8,559    14.18%     2.0 s     8,559",
    "compass              1     6,000     6,000         0         0     0.75%     1.3 s         0",
    "thermometer          1       600       600         0         0     0.04%     1.1 s         0",
  ]
}
