// The callers and settings that the scenes share. A scene starts on 2027-03-01, just after 09:00
// UTC, which is 10:00 at the airport.
import server/scenarios { TestClient, as_user }

pub const shop_settings: List<Str> = [
  "REGISTER_TOKENS=till-1:till-1-0123456789abcdef,till-2:till-2-0123456789abcdef",
  "OPERATIONS_TOKENS=olga:olga-0123456789abcdef",
  "CUSTOMS_TOKENS=carl:carl-0123456789abcdef",
  "COUNTRY=DE",
  "TIME_ZONE=Europe/Berlin",
]

fn client(name: Str) -> TestClient {
  as_user(name).with_header("authorization", "Bearer {name}-0123456789abcdef")
}

pub fn till() -> TestClient { client("till-1") }
pub fn other_till() -> TestClient { client("till-2") }
pub fn operations() -> TestClient { client("olga") }
pub fn clerk() -> TestClient { client("carl") }
