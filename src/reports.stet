// Each address's latest report, as it's saved. The map is worked out from these.
import sql { Row }
import server/db { Tx }
import server/tables
import ./topology { End, Neighbor, Report }

// A report is a head, and a line for each neighbor.
data Head is Row { address: Text, device: Text, is_stale: Bool }
Head is tables.Shared { name = "report" }

data Line is Row { address: Text, port: Text, remote_device: Text, remote_port: Text }
Line is tables.Shared { name = "neighbor" }

// Its neighbors are in order.
pub fn of_address(edit tx: Tx, address: Str) -> Report? {
  head = try tx.one<Head>("select * from {Head.rows()} where address = {address}")
  lines = tx.all<Line>("""
    select * from {Line.rows()} where address = {address} order by port, remote_device, remote_port
    """)

  assemble([head], lines).first()
}

// Returns as much of the reports as bears on these devices: their own, and the lines of others that
// name them. A router may give the same table on hundreds of addresses, so a line that's repeated
// is left in just one of its current reports and one of its stale ones, which merges the same.
// `partial_merge.is_part_about` says what's relied on.
pub fn about(edit tx: Tx, devices: [Text]) -> List<Report> {
  heads = tx.all<Head>("""
    select * from {Head.rows()} where device = any({devices})
    union
    select report.* from {Line.rows()} join {Head.rows()} using (address)
    where remote_device = any({devices})
    """)

  // Asked for by device, Postgres reads every line until it has statistics of the tables.
  own_addresses = heads.filter(head => devices.has(head.device)).map(head => copy head.address)
  lines = tx.all<Line>("""
    select min(address) as address, port, remote_device, remote_port
    from {Line.rows()} join {Head.rows()} using (address)
    where address = any({own_addresses}) or remote_device = any({devices})
    group by device, is_stale, port, remote_device, remote_port
    """)

  assemble(heads, lines)
}

fn assemble(heads: [Head], lines: [Line]) -> List<Report> {
  var reports = Map.of(
    heads,
    head => (
      copy head.address,
      Report { address: head.address, device: head.device, neighbors: [], is_stale: head.is_stale },
    ),
  )

  for line in lines {
    edit report = reports.get(line.address) else panic("each line's head was read too")
    remote = End { device: line.remote_device, port: line.remote_port }
    report.neighbors.push(Neighbor { port: line.port, remote })
  }

  reports.values()
}

// Replaces the report of its address, by removing that first. It mustn't list a neighbor twice.
pub fn save(edit tx: Tx, report: Report) {
  address = report.address
  remove(edit tx, address)
  tx.insert(Head.rows(), Head { address, device: report.device, is_stale: report.is_stale })
  _ = tx.insert_all(
    Line.rows(),
    report.neighbors.map(neighbor => Line {
      address,
      port: neighbor.port,
      remote_device: neighbor.remote.device,
      remote_port: neighbor.remote.port,
    }),
  )
}

// For a report whose device and neighbors haven't changed. Its lines are left alone.
pub fn set_stale(edit tx: Tx, address: Str, is_stale: Bool) {
  tx.must_change("update {Head.rows()} set is_stale = {is_stale} where address = {address}")
}

// Its lines go with it.
pub fn remove(edit tx: Tx, address: Str) {
  tx.execute("delete from {Head.rows()} where address = {address}")
}
