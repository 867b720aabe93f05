import ../helpers/offices { office_after, record_season }
import ./world { tiny_world }

test "the office has to beat a rival by a dollar" {
  doors = doors_of(tiny_world(), office_after([:set_price(0, 4999), :set_price(1, 5000)]))
  expect doors.map(door => door.premium()) == [4999, 0, 0]
  expect doors.map(door => door.has_refused()) == [false, true, false]
  expect doors.all(door => door.top_price() == 4999)
}

test "customers leave when rivals cut their prices, or when the office's grade is too low" {
  var office = office_after([:set_price(0, 4999), :set_price(1, 4000), :set_price(2, 4000)])
  record_season(edit office, grade: :c)
  doors = doors_of(tiny_world(), office)
  expect doors.map(door => door.is_customer()) == [false, true, false]
  expect doors.map(door => door.top_price()) == [4499, 4499, none]
}

test "shrewd orders win every household that pays more than it claims, and no other" {
  world = World(3)
  var office = Office(3)
  office.follow(:open_branch(2), world)
  for door in doors_of(world, office) { office.follow(door.shrewd_order(), world) }

  doors = doors_of(world, office).filter(door => door.has_branch)
  expect 0 < doors.count(door => door.is_customer()) < doors.size
  expect doors.all(door => door.is_customer() == ((door.top_margin() else 0) > 0))
  expect doors_of(tiny_world(), office_after([]))[0].shrewd_order() == :withdraw(0)
}
