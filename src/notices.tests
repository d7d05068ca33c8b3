fn notice(start: Int, end: Int, times: List<Int> = []) -> Notice {
  Notice { span: Span { start, end }, times }
}

fn loss_of(string: Size, cause: Cause, start: Int, end: Int) -> Loss {
  Loss { string, cause, span: Span { start, end } }
}

fn Notices.take_all(edit self) -> List<(Size, Int)> {
  @take_before(@horizon()).map(hit => (hit.string, hit.time))
}

test "hits wait for the slowest string, and come out in order" {
  var notices = Notices.new(2, patience: 100)
  expect notices.receive(1, notice(0, 20, [3, 7, 10])) is none
  expect notices.take_all().is_empty()
  expect notices.receive(0, notice(0, 10, [5, 7])) is none
  expect notices.take_all() == [(1, 3), (0, 5), (0, 7), (1, 7)]
  expect notices.receive(0, notice(10, 20)) is none
  expect notices.take_all() == [(1, 10)]
}

test "a gap between two notices is lost" {
  var notices = Notices.new(1, patience: 100)
  expect notices.receive(0, notice(0, 10)) is none
  expect notices.receive(0, notice(30, 40)) == loss_of(0, :unheard, 10, 30)
}

test "a silent string holds up the others only so long, and its late hits are dropped" {
  var notices = Notices.new(2, patience: 100)
  expect notices.receive(0, notice(0, 150, [20, 60])) is none
  expect notices.give_up(100).is_empty()
  expect notices.give_up(150) == [loss_of(1, :unheard, 0, 50)]
  expect notices.take_all() == [(0, 20)]
  expect notices.receive(1, notice(0, 40, [21])) is none
  expect notices.receive(1, notice(40, 150, [49, 50])) is none
  expect notices.take_all() == [(1, 50), (0, 60)]
}

test "a string that's down isn't waited for" {
  var notices = Notices.new(2, patience: 100)
  expect notices.receive(0, notice(0, 30, [25])) is none
  expect notices.receive(1, notice(0, 10, [4])) is none
  expect notices.note_down(1, 10, :ended) is none
  expect notices.give_up(30) == [loss_of(1, :ended, 10, 30)]
  expect notices.take_all() == [(1, 4), (0, 25)]
}

test "silence before a failure keeps its cause, and all the time until it's back is `ended`" {
  var notices = Notices.new(1, patience: 100)
  expect notices.receive(0, notice(0, 10)) is none
  expect notices.note_down(0, 20, :unheard) == loss_of(0, :unheard, 10, 20)
  expect notices.note_down(0, 30, :unheard) == loss_of(0, :ended, 20, 30)
  expect notices.note_back(0, 40) == loss_of(0, :ended, 30, 40)
  expect notices.give_up(140).is_empty()
  expect notices.receive(0, notice(35, 45, [39, 40])) is none
  expect notices.take_all() == [(0, 40)]
}
