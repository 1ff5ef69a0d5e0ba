// The management addresses that engineers have registered.
import addr { Addr }
import error
import json { Json }
import sql { Row }
import server/db { Tx }
import server/http { Created, SignedIn }
import server/tables
import server/verbs { Verbs }

pub type Addresses {}

Addresses is tables.Shared {
  name = "address"
  fixed = ["ip"]
}

pub fn add_routes(edit router: http.Router<Text>) { router.change("POST /addresses", add_address) }

// An address is saved in one spelling, so that it can't be registered twice under two.
fn spelling(ip: Addr) -> Text { "{ip.unmapped()}" }

data NewAddress is Json { ip: Addr }
data Address is Json, Row { ip: Text }

fn add_address(_: SignedIn<Text>, edit tx: Tx, new: NewAddress) -> Created<Address> {
  added = tx.execute_one<Address>("""
    insert into {Addresses.rows()} (ip) values ({spelling(new.ip)})
    on conflict (ip) do nothing returning *
    """)

  Created(added else fail error.conflict(code: "already_registered"))
}
