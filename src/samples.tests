// Values for the tests that need no server.
import time { Date }
import ./flight { Flight, FlightNumber }
import ./sale { Goods, Line, Return, ReturnedLine, Sale }

pub fn march(day: Int) -> Date { Date.of(2027, 3, day) else panic("that's not in March") }

pub fn flight(number: Str) -> Flight {
  Flight { number: FlightNumber.read(number) else panic("that's no flight"), date: march(1) }
}

// Three bottles of wine at 10.00 and 19%, sold on March 1 for LH400.
pub fn sale() -> Sale {
  goods = Goods { item: "Riesling", category: "wine", quantity: 3, unit_price: 10 }
  Sale {
    register: "till-1",
    sold_at: march(1).start_of_day(),
    sold_for: flight("LH400"),
    deadline: march(11),
    due_at: march(12).start_of_day(),
    lines: [Line { goods, percent: 19 }],
    route: [flight("LH400")],
  }
}

pub fn one_back() -> Return {
  lines: List<ReturnedLine> = [ReturnedLine { line: 1, quantity: 1 }]
  Return { register: "till-1", returned_at: march(2).start_of_day(), lines }
}
