import system { FakeLog, FakeStdout }

test "서울 is found at every key, even while it's shown as 성" {
  var stdout = FakeStdout.new()
  code = with Console = edit stdout, Log = FakeLog.new() { main() }
  expect code == 0
  expect stdout.out.utf8_lossy().lines() == [
    "‘ㅅ’으로 「서」울, 「서」대전, 「수」원, 부「산」을 찾았습니다.",
    "‘서’로 「서」울, 「서」대전을 찾았습니다.",
    "‘성’으로 「서울」을 찾았습니다.",
    "‘서우’로 「서울」을 찾았습니다.",
    "‘서울’로 「서울」을 찾았습니다.",
    "‘ㄱㅈ’으로 「광주」를 찾았습니다.",
    "‘대’로 「대」구, 서「대」전, 홍「대」입구를 찾았습니다.",
    "‘입구’로 홍대「입구」를 찾았습니다.",
    "‘홍ㄷㅇㄱ’으로 「홍대입구」를 찾았습니다.",
    "‘홍대 입구’로 「홍대입구」를 찾았습니다.",
    "‘평양’이라는 역은 없습니다.",
    "‘Seoul’(이)라는 역은 없습니다.",
  ]
}
