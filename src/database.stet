// The tables. Text that's compared or sorted is `collate "C"`, so that the database orders it by
// its bytes, as the program does.
import server/db
import server/db_rules
import server/jobs_sql

pub type Migrations {}

// At startup the server runs any of these that it hasn't run before. To change a table, add a step
// at the end, and never edit one that has run.
pub Migrations is db.Schema {
  steps = [
    db.app_id("98504769deb2de76"),
    db.step(
      "create_address",
      """
        create table address (
          id bigserial primary key,
          ip text collate "C" not null unique)
        """,
    ),
    jobs_sql.create_calls_table,
    db.step(
      "add_polls",
      """
        alter table address
          add next_poll_at timestamptz not null default now(),
          add polls bigint not null default 0,
          add status text not null default 'pending',
          add failure text,
          add device text collate "C",
          add last_polled_at timestamptz,
          add last_answered_at timestamptz,
          add constraint failing_has_reason check ((status = 'failing') = (failure is not null));
        create index address_by_next_poll on address (next_poll_at, id)
        """,
    ),
    db.step(
      "create_reports",
      """
        create table report (
          address text collate "C" primary key references address (ip),
          device text collate "C" not null,
          is_stale boolean not null);
        create index report_by_device on report (device);
        create table neighbor (
          address text collate "C" references report on delete cascade,
          port text collate "C",
          remote_device text collate "C",
          remote_port text collate "C",
          primary key (address, port, remote_device, remote_port));
        create index neighbor_by_remote_device on neighbor (remote_device)
        """,
    ),
    db.step(
      "create_map",
      """
        create table node (
          device text collate "C" primary key,
          status text not null,
          addresses text[] not null);
        create table link (
          a_device text collate "C" references node,
          a_port text collate "C",
          b_device text collate "C" references node,
          b_port text collate "C",
          state text not null,
          reported_by text not null,
          stale boolean not null,
          primary key (a_device, a_port, b_device, b_port),
          constraint lesser_end_first check ((a_device, a_port) <= (b_device, b_port)),
          constraint confirmed_by_both check ((state = 'confirmed') = (reported_by = 'both')));
        create index link_by_b_device on link (b_device)
        """,
    ),
    db_rules.on_insert("links_follow_added_report", "report", links_match_at_new_device),
    db_rules.on_update("links_follow_changed_report", "report", links_match_at_new_device),
    db_rules.on_delete("links_follow_removed_report", "report", links_match_at_old_device),

    // The rule for a changed report only looks at one device.
    db_rules.on_update("report_keeps_its_device", "report", "new.device = old.device"),

    // An address has one report, so with these two it's in just one node, and once.
    db.step(
      "report_has_node",
      """
        alter table report add constraint report_has_node
          foreign key (device) references node deferrable initially deferred
        """,
    ),
    db_rules.always(
      "node_matches_reports",
      "node",
      """
        (select node.addresses = coalesce(array_agg(report.address order by report.address), '\{}')
            and node.status = case bool_and(report.is_stale)
              when false then 'answering' when true then 'silent' else 'unpolled' end
          from report where report.device = node.device)
        """,
    ),

    // With these two, a failed poll has to leave its address's report whole, and stale.
    db_rules.always(
      "report_matches_last_poll",
      "address",
      """
        coalesce(
          (select report.device is not distinct from address.device
              and report.is_stale = (address.status = 'failing')
            from report where report.address = address.ip),
          address.device is null)
        """,
    ),
    db_rules.on_delete(
      "failed_poll_keeps_lines",
      "neighbor",
      """
        not exists (select 1 from address where address.ip = old.address and address.status = 'failing')
        or exists (select 1 from neighbor
          where neighbor.address = old.address and neighbor.port = old.port
            and neighbor.remote_device = old.remote_device and neighbor.remote_port = old.remote_port)
        """,
    ),
  ]
}

// The links at a report's device are just those that the reports give. This merges them in SQL,
// apart from topology.stet, and expects each link twice: once as merged and once as saved. It
// checks a whole device at once because a rule on each link made polls take twice as long to save.
const links_match_at_new_device: Literal = """
  not exists (
    select 1 from (
      select least(seen.near, seen.far) as a, greatest(seen.near, seen.far) as b,
        case
          when not bool_or(seen.near >= seen.far) then 'a'
          when not bool_or(seen.near <= seen.far) then 'b'
          else 'both'
        end as reported_by,
        bool_or(seen.is_stale) as stale
      from (
        select array[head.device, line.port] as near,
          array[line.remote_device, line.remote_port] as far, bool_and(head.is_stale) as is_stale
        from neighbor line join report head on head.address = line.address
        where line.remote_device = new.device
          or line.address = any(array(select own.address from report own where own.device = new.device))
        group by 1, 2) seen
      group by 1, 2
      union all
      select array[link.a_device, link.a_port], array[link.b_device, link.b_port],
        link.reported_by, link.stale
      from link where link.a_device = new.device or link.b_device = new.device) either
    group by either.a, either.b, either.reported_by, either.stale
    having count(*) <> 2)
  """

// The same for a report that's been removed. A rule has to be one literal.
const links_match_at_old_device: Literal = """
  not exists (
    select 1 from (
      select least(seen.near, seen.far) as a, greatest(seen.near, seen.far) as b,
        case
          when not bool_or(seen.near >= seen.far) then 'a'
          when not bool_or(seen.near <= seen.far) then 'b'
          else 'both'
        end as reported_by,
        bool_or(seen.is_stale) as stale
      from (
        select array[head.device, line.port] as near,
          array[line.remote_device, line.remote_port] as far, bool_and(head.is_stale) as is_stale
        from neighbor line join report head on head.address = line.address
        where line.remote_device = old.device
          or line.address = any(array(select own.address from report own where own.device = old.device))
        group by 1, 2) seen
      group by 1, 2
      union all
      select array[link.a_device, link.a_port], array[link.b_device, link.b_port],
        link.reported_by, link.stale
      from link where link.a_device = old.device or link.b_device = old.device) either
    group by either.a, either.b, either.reported_by, either.stale
    having count(*) <> 2)
  """
