import ./sales { add_served }
import ./samples { minute, two_hours }

// A lunch with a count after each five minutes, which found that these portions had been served.
fn day(served: [Int]) -> Sales {
  var sales = Sales(two_hours())
  for slot, portions in served {
    sales.add_stocked_time(5m * slot, 5m * (slot + 1))
    add_served(edit sales, portions)
  }

  sales
}

fn paces_after(earlier: [Sales]) -> List<F64> {
  usual_paces(120, two_hours(), Basis { earlier: earlier.map(sales => Day { sales }) })
}

// The portions expected between two minutes, when the manager guessed one a minute.
fn expected(earlier: [Sales], today: [Int], from: Int, until: Int) -> Int {
  demand = Demand(two_hours(), paces_after(earlier), day(today))
  (demand.up_to(minute(until)) - demand.up_to(minute(from))) / per_portion
}

test "the first day goes by the manager's guess, and only while the counter is open" {
  expect expected([], [], 0, 30) == 30
  expect expected([], [], -60, 600) == 120
}

test "earlier days are averaged slot by slot, and the guess fills their gaps" {
  expect paces_after([day([10, 30]), day([20])])[..3] == [3.0, 6.0, 1.0]
}

test "an earlier day needs a minute of counted sales to replace the guess" {
  var earlier = Sales(two_hours())
  stocked = each(59s, 60s)
  earlier.add_stocked_time(0s, stocked)
  add_served(edit earlier, 7)
  expect paces_after([earlier])[0] == if stocked < 1m { 1.0 } else { 7.0 }
}

test "today's last twenty counted minutes reach back past a time out of stock" {
  var today = day([15, 15, 15])
  today.add_stocked_time(30m, 35m)
  add_served(edit today, 5)
  expect recent_sales(paces_after([]), today)
    == Recent { minutes: 20.0, sold: 50.0, usually_sold: 20.0 }
}

test "a day like the others keeps their forecast, even if it starts with nobody" {
  expect expected([day([0, 0, 0, 0, 50])], [0, 0, 0, 0], 20, 25) == 46
  expect expected([day([5, 10, 50])], [5, 10], 10, 15) == 50
}

test "today's pace moves the forecast both ways" {
  expect expected([], [15, 15, 15, 15], 20, 30) == 26
  expect expected([], [0, 0, 0, 0], 20, 30) == 2
}

test "a rush is forgotten after twenty minutes" {
  expect expected([], [90, 5, 5, 5, 5], 25, 35) == 10
}

test "a rush that comes early doesn't multiply the usual peak, or outlast it" {
  earlier = [day([5, 50, 1])]
  expect expected(earlier, [45], 5, 10) == 70
  expect expected(earlier, [45], 10, 15) == 5
}

test "an amount lasts until demand passes it" {
  demand = Demand(two_hours(), paces_after([]), day([]))
  expect demand.exhausts(0) == minute(0)
  expect demand.exhausts(24 * per_portion) == minute(24)
  expect demand.exhausts(120 * per_portion) is none
}

test "each earlier day is scaled by its own headcount, and the guess by the usual one" {
  earlier = [Day { sales: day([10, 30]), diners: 100 }, Day { sales: day([20]), diners: 800 }]
  basis = Basis { earlier, diners: 400, usual_diners: 200 }
  expect usual_paces(120, two_hours(), basis)[..3] == [5.0, 24.0, 2.0]
}

test "the trickle that's always expected isn't scaled" {
  earlier = [Day { sales: day([0]), diners: 200 }]
  basis = Basis { earlier, diners: each(1, 100_000), usual_diners: 200 }
  expect usual_paces(0, two_hours(), basis).all(pace => pace == 0.02)
}

test "the largest sales, scaled as far as headcounts go, can still be added up" {
  var basis = Basis { diners: 100_000, usual_diners: 1 }
  for slot in 0..10 {
    var sales = Sales(two_hours())
    sales.add_stocked_time(5m * slot, 5m * slot + 1m)
    add_served(edit sales, 100_000_000)
    basis.earlier.push(Day { sales, diners: 1 })
  }

  demand = Demand(two_hours(), usual_paces(100_000, two_hours(), basis), day([]))
  expect demand.up_to(minute(50)) == 50 * 100_000_000 * 100_000 * per_portion
}

fn planned(guess: Portions, basis: Basis, hours: Hours = two_hours()) -> Int {
  total_portions(hours, usual_paces(guess, hours, basis))
}

test "with no history, the plan is the guess, however long the lunch is" {
  hours = Hours { opens_at: minute(0), closes_at: minute(0) + each(1m, 90s, 97m, 24h) }
  guess = each(29, 121, 100_000)
  expect planned(guess, Basis {}, hours) == guess
}

test "the plan is to the nearest portion, and a half goes up" {
  for diners in 5..=400 {
    expect planned(100, Basis { diners, usual_diners: 400 }) == max((diners + 2) / 4, 2)
  }
}
