// What the names in a search mean. schema.stet says which of them each table has.

// Each list searches the table of its name.
pub type Listing = links | nodes | addresses | changes

// These have several spellings, and addresses also have an order of their own.
pub type Content = device | port | ip

pub table content_of(column: Str) -> Content? {
  "device" or "a_device" or "b_device" => :device
  "a_peer" or "b_peer"                 => :device
  "a_port" or "b_port"                 => :port
  "ip"                                 => :ip
  else                                 => none
}

// Returns none if there's no such relation.
pub table leads_to(relation: Str) -> Listing? {
  "node" or "a_node" or "b_node"          => :nodes
  "address" or "a_address" or "b_address" => :addresses
  else                                    => none
}

// A search of links or changes is about the `near` end, which is "a" or "b". `peer` is read from
// the far end's `peer_column`.
pub data Side { near: Str, far: Str, peer_column: Str }

// Returns the column or the relation that a name stands for, or none if it isn't about an end.
pub fn Side.column_for(self, name: Str) -> Text? {
  match name {
    "device" | "port" | "reported" | "node" | "address" => "{@near}_{name}"
    "peer" => "{@far}_{@peer_column}"
    "peer_port" => "{@far}_port"
    else => none
  }
}
