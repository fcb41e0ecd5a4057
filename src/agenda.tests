import ./parser

test "the function that's been reviewed least goes first, and is only due once" {
  var agenda = Agenda(parser.parse("fun f() = g() + h() + g()  fun g() = 1  fun h() = 2", :lazy))
  expect agenda.take_next() == 0 and agenda.take_next() == 1
  agenda.add_callers_of(1)
  expect agenda.take_next() == 2
  agenda.add_callers_of(2)
  expect agenda.take_next() == 0 and agenda.take_next() is none
}
