import ./office { Entry }
import ./settlement { Split }
import ./world { tiny_world }

// An office in the tiny world, with both branches open and so $175,000 in cash.
pub fn office_after(orders: [Order]) -> Office {
  var office = Office(1)
  for order in [Order.open_branch(0), :open_branch(1)] + orders {
    expect office.follow(order, tiny_world())
  }

  office
}

// The same office, after so many seasons in which no money came or went.
pub fn office_in_season(season: Int, orders: [Order]) -> Office {
  var office = office_after(orders)
  for _ in 0..season { next_season(edit office, :b) }

  office
}

fn next_season(edit office: Office, grade: Grade) {
  office.record(
    Entry { policies: 0, premiums: 0, backup: 0, building: office.building, claims: Split {} },
    grade,
  )
}

test "the office has to beat a rival by a dollar" {
  doors = doors_of(tiny_world(), office_after([:set_price(0, 4999), :set_price(1, 5000)]))
  expect doors.map(door => door.premium()) == [4999, 0, 0]
  expect doors.map(door => door.has_refused()) == [false, true, false]
  expect doors.all(door => door.top_price() == 4999)
}

test "customers leave when rivals cut their prices, or when the office's grade is too low" {
  var office = office_after([:set_price(0, 4999), :set_price(1, 4000), :set_price(2, 4000)])
  next_season(edit office, :c)
  doors = doors_of(tiny_world(), office)
  expect doors.map(door => door.is_customer()) == [false, true, false]
  expect doors.map(door => door.top_price()) == [4499, 4499, none]
}

test "shrewd orders win every household that pays more than it claims, and no other" {
  world = World(3)
  var office = Office(3)
  office.follow(:open_branch(2), world)
  for door in doors_of(world, office) { office.follow(door.shrewd_order(), world) }

  doors = doors_of(world, office).filter(door => door.has_branch)
  expect 0 < doors.count(door => door.is_customer()) < doors.size
  expect doors.all(door => door.is_customer() == ((door.top_margin() else 0) > 0))
  expect doors_of(tiny_world(), office_after([]))[0].shrewd_order() == :withdraw(0)
}
