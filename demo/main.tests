import system { FakeLog, FakeStdout }

test "서울 is found at every key, even while it's shown as 성" {
  var stdout = FakeStdout.new()
  code = with Console = edit stdout, Log = FakeLog.new() { main() }
  expect code == 0
  expect stdout.out.utf8_lossy().lines() == [
    "‘ㅅ’으로 서울, 서대전, 수원을 찾았습니다.",
    "‘서’로 서울, 서대전을 찾았습니다.",
    "‘성’으로 서울을 찾았습니다.",
    "‘서우’로 서울을 찾았습니다.",
    "‘서울’로 서울을 찾았습니다.",
    "‘ㄱㅈ’으로 광주를 찾았습니다.",
    "‘평양’이라는 역은 없습니다.",
    "‘Seoul’(이)라는 역은 없습니다.",
  ]
}
