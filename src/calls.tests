// A call to every route under /markets. The tests that are about all routes go through this list,
// so a new route belongs in it.
import server/scenarios { Reply, TestClient }
import ./desk { analyst, buy, path_of, post_marks, post_snapshot, recorder }

pub type Role = recorder | analyst

pub fn Role.client(self) -> TestClient {
  match self {
    :recorder => recorder()
    :analyst => analyst()
  }
}

// A request that succeeds after `set_up`, who may send it, the parameters that README.md gives its
// route, and the status that it gets. ACME stands for the market.
pub data Call {
  method: Text = "GET",
  path: Text,
  body: Text = "",
  roles: List<Role> = [:analyst],
  takes: List<Text> = [],
  status: Int = 200,
}

const acme = "/markets/ACME"

// This one can't carry a market's name that has a slash.
pub const unmark_by_path = Call { method: "DELETE", path: "{acme}/own-orders/x", status: 204 }

pub const all: List<Call> = [
  Call { path: "/markets", roles: [:analyst, :recorder], takes: ["prefix", "after", "limit"] },
  Call { path: "{acme}/book", takes: ["at", "levels"] },
  Call { path: "{acme}/queue", takes: ["at"] },
  Call { path: "{acme}/gaps", takes: ["from", "to"] },
  Call {
    path: "{acme}/placements",
    takes: ["from", "to", "order", "after", "limit", "head_start_us"],
  },
  Call {
    path: "{acme}/fills",
    takes: ["from", "to", "order", "after", "limit", "head_start_us", "after_ms"],
  },
  Call {
    path: "{acme}/statistics",
    takes: ["from", "to", "by", "edge", "after_ms", "head_start_us"],
  },
  Call { method: "POST", path: "{acme}/own-orders", body: `{"orders":["z"]}`, status: 204 },
  unmark_by_path,
  Call { method: "DELETE", path: "{acme}/own-orders?order=y", takes: ["order"], status: 204 },
  Call {
    method: "POST",
    path: "{acme}/feeds/a/events",
    body: `{"events":[{"seq":1,"time":"2027-01-08T14:30:00Z","type":"other"}]}`,
    roles: [:recorder],
  },
  Call {
    method: "POST",
    path: "{acme}/snapshots",
    body: `{"seq":9,"time":"2027-01-08T15:00:00Z","orders":[]}`,
    status: 204,
    roles: [:recorder],
  },
  Call { method: "DELETE", path: "{acme}/snapshots/5", status: 204, roles: [:recorder] },
  Call {
    method: "DELETE",
    path: "{acme}/snapshots/6/2027-01-08T14:30:06Z",
    status: 204,
    roles: [:recorder],
  },
]

pub fn set_up(market: Str = "ACME") {
  for seq in [0, 5, 6] { _ = post_snapshot(seq, seq, [buy("x", 1, 1)], market) }
  _ = post_marks(["x", "y"], market)
}

pub fn Call.names_market(self) -> Bool { @path.starts_with(acme) }

pub fn Call.in_market(self, market: Str) -> Call {
  Call { ..self, path: @path.replace(acme, path_of(market)) }
}

// Sends it with these parameters after any of its own.
pub fn Call.send_by(self, client: TestClient, query: Str = "") -> Reply {
  separator = if query.is_empty() { "" } else if @path.has('?') { "&" } else { "?" }
  client.call(@method, "{@path}{separator}{query}", @body)
}
