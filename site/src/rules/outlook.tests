import ../helpers/offices { office_after, record_season }
import ./settlement { Split }
import ./world { tiny_world }

const neighbors: List<Order> = [:set_price(0, 3000), :set_price(1, 2000)]

const above_80k = Backing { threshold: 80_000, limit: 250_000 }

fn outlook_after(orders: [Order]) -> Outlook {
  office = office_after(orders)
  Outlook(tiny_world(), office, doors_of(tiny_world(), office))
}

test "the sample years count customers, and not households that turned the office down" {
  outlook = outlook_after(neighbors + [:set_price(2, 5500)])
  expect (outlook.policies, outlook.premiums) == (2, 5000)
  expect outlook.years.map(it => (it.index, it.claimed, it.roofs))
    == [(1, 280_000, 2), (2, 40_000, 2), (0, 0, 0), (3, 0, 0)]
  expect outlook.scattered == [200_000, 90_000, 30_000, 0]
  expect outlook.clustering() == 1.4
  expect outlook.ruinous_years() == 1 and outlook.next_grade() == :c
  expect outlook.average_profit() == 5000 - 80_000
}

test "shutters lower the sample years' claims" {
  expect outlook_after(neighbors + [:fit_shutters(1)]).years[0].claimed == 185_000
}

test "backup is priced by the backer's average payout and by how much that swings" {
  outlook = outlook_after(neighbors + [:set_backup(80_000)])

  // It pays $200,000 in one year of four, which averages $50,000 with a deviation of $86,602.
  expect outlook.backup_paid == 55_000 + 12_125
  expect outlook.funds == Funds { cash: 180_000 - 67_125, backing: above_80k }
  expect outlook.ruinous_years() == 0 and outlook.average_owed() == 30_000
}

test "the last dollar of cash and premiums buys a backer, and with a dollar less nothing is paid" {
  (cash, fee, funds) = each(
    (62_125, 67_125, Funds { cash: 0, backing: above_80k }),
    (62_124, 0, Funds { cash: 67_124 }),
  )
  var office = office_after(neighbors + [:set_backup(80_000)])
  record_season(edit office, claims: Split { office: office.cash - cash })
  outlook = Outlook(tiny_world(), office, doors_of(tiny_world(), office))
  expect outlook.backup_quote == 67_125 and outlook.backup_paid == fee and outlook.funds == funds
}

test "the fee is the price of the risk or $1,000, whichever is more, and nothing with no cover" {
  // Paying $3,000 in one year of four averages $750 with a deviation of $1,299.
  (threshold, fee) = each((277_000, 825 + 182), (278_000, 1000), (280_000, 1000))
  expect outlook_after(neighbors + [:set_backup(threshold)]).backup_paid == fee
  expect outlook_after(neighbors).backup_quote == 0
}

test "an office with no customers risks nothing and pays only the least fee" {
  outlook = outlook_after([:set_backup(0)])
  expect outlook.backup_quote == 1000 and outlook.average_profit() == -1000
  expect outlook.hundred_year().claimed == 0 and outlook.clustering() is none
}

test "of 500 years, the fifth worst is the one in a hundred" {
  years = List.filled_by(500, index => SampleYear { index })
  expect Outlook { ..outlook_after([]), years }.hundred_year().index == 4
}

test "a roof adds the difference between two fifth-worst years, whoever insures it now" {
  (seed, branches) = each((2, 0), (2, 1), (3, 2), (7, 4))
  world = World(seed)
  var office = Office(seed)
  for island in 0..branches { office.follow(:open_branch(island), world) }
  for door in doors_of(world, office) {
    if door.house.id % 5 == 0 { office.follow(:fit_shutters(door.house.id), world) }
    office.follow(door.shrewd_order(), world)
  }

  doors = doors_of(world, office)
  outlook = Outlook(world, office, doors)
  for door in doors {
    others = doors.filter(it => it.is_customer() and it.house.id != door.house.id)
    expect outlook.added_by(world, door)
      == fifth_worst(world, others + [door]) - fifth_worst(world, others)
  }
}

fn fifth_worst(world: World, customers: [Door]) -> Int {
  List
    .filled_by(500, year => {
      customers.sum(it => world.households[it.house.id].risk(it.has_shutters).claims_by_year[year])
    })
    .sorted()[495]
}

expect [0, 5, 6, 20, 21].map(ruinous => grade_for(ruinous, 500)) == [:a, :a, :b, :b, :c]

test "the rate multiplies the price of the risk, rounding up, and not the least fee" {
  // These risks are priced at $1,007, $839 and $671.
  (threshold, fee) = each((277_000, 1259), (277_500, 1049), (278_000, 1000))
  var office = office_after(neighbors + [:set_backup(threshold)])
  record_season(edit office, claims: Split { backer: 1 })
  expect Outlook(tiny_world(), office, doors_of(tiny_world(), office)).backup_paid == fee
}
