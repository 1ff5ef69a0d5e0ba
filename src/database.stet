// The tables. Text that's compared or sorted is `collate "C"`, so that the database orders it by
// its bytes, as the program does.
import server/db
import server/db_rules
import server/jobs_sql

pub type Migrations {}

// At startup the server runs any of these that it hasn't run before. To change a table, add a step
// at the end, and never edit one that has run.
pub Migrations is db.Schema {
  steps = [
    db.app_id("98504769deb2de76"),
    db.step(
      "create_address",
      """
        create table address (
          id bigserial primary key,
          ip text collate "C" not null unique)
        """,
    ),
    jobs_sql.create_calls_table,
    db.step(
      "add_polls",
      """
        alter table address
          add next_poll_at timestamptz not null default now(),
          add polls bigint not null default 0,
          add status text not null default 'pending',
          add failure text,
          add device text collate "C",
          add last_polled_at timestamptz,
          add last_answered_at timestamptz,
          add constraint failing_has_reason check ((status = 'failing') = (failure is not null));
        create index address_by_next_poll on address (next_poll_at, id)
        """,
    ),
    db.step(
      "create_reports",
      """
        create table report (
          address text collate "C" primary key references address (ip),
          device text collate "C" not null,
          is_stale boolean not null);
        create index report_by_device on report (device);
        create table neighbor (
          address text collate "C" references report on delete cascade,
          port text collate "C",
          remote_device text collate "C",
          remote_port text collate "C",
          primary key (address, port, remote_device, remote_port));
        create index neighbor_by_remote_device on neighbor (remote_device)
        """,
    ),
    db.step(
      "create_map",
      """
        create table node (
          device text collate "C" primary key,
          status text not null,
          addresses text[] not null);
        create table link (
          a_device text collate "C" references node,
          a_port text collate "C",
          b_device text collate "C" references node,
          b_port text collate "C",
          state text not null,
          reported_by text not null,
          stale boolean not null,
          primary key (a_device, a_port, b_device, b_port),
          constraint lesser_end_first check ((a_device, a_port) <= (b_device, b_port)),
          constraint confirmed_by_both check ((state = 'confirmed') = (reported_by = 'both')));
        create index link_by_b_device on link (b_device)
        """,
    ),

    // When a report changes, the links at its device have to be just those that the reports give.
    // This merges them in SQL, apart from topology.stet, and expects each link twice: as merged and
    // as saved. It isn't one of db_rules, which does work for each link that's written. It takes
    // the map's lock, so that it also catches a race with a writer that didn't.
    db.step(
      "links_match_reports",
      """
        create function check_links() returns trigger language plpgsql
        set search_path from current set enable_seqscan = off set jit = off as $$
        declare
          devices constant text[] := array_remove(array[old.device, new.device], null);
          own text[];
        begin
          perform pg_advisory_xact_lock(hashtext(current_schema() || '.map'));
          own := array(select address from report where device = any(devices));
          if exists (
            with sighting as (
              select array[device, port] as near, array[remote_device, remote_port] as far,
                bool_and(is_stale) as is_stale
              from neighbor join report using (address)
              where address = any(own) or remote_device = any(devices)
              group by near, far
            ), merged as (
              select least(near, far) as a, greatest(near, far) as b,
                case
                  when not bool_or(near >= far) then 'a'
                  when not bool_or(near <= far) then 'b'
                  else 'both'
                end as reported_by,
                bool_or(is_stale) as stale
              from sighting group by a, b
            ), saved as (
              select array[a_device, a_port], array[b_device, b_port], reported_by, stale
              from link where a_device = any(devices) or b_device = any(devices)
            )
            select from (table merged union all table saved) either
            group by a, b, reported_by, stale having count(*) <> 2
          ) then
            raise check_violation using constraint = 'links_match_reports';
          end if;
          return null;
        end $$;
        create constraint trigger links_match_reports after insert or update or delete on report
          deferrable initially deferred for each row execute function check_links()
        """,
    ),

    // An address has one report, so with these two it's in just one node, and once.
    db.step(
      "report_has_node",
      """
        alter table report add constraint report_has_node
          foreign key (device) references node deferrable initially deferred
        """,
    ),
    db_rules.always(
      "node_matches_reports",
      "node",
      """
        (select node.addresses = coalesce(array_agg(report.address order by report.address), '\{}')
            and node.status = case bool_and(report.is_stale)
              when false then 'answering' when true then 'silent' else 'unpolled' end
          from report where report.device = node.device)
        """,
    ),

    // With these two, a failed poll has to leave its address's report whole, and stale.
    db_rules.always(
      "report_matches_last_poll",
      "address",
      """
        coalesce(
          (select report.device is not distinct from address.device
              and report.is_stale = (address.status = 'failing')
            from report where report.address = address.ip),
          address.device is null)
        """,
    ),
    db_rules.on_delete(
      "failed_poll_keeps_lines",
      "neighbor",
      """
        not exists (select 1 from address where address.ip = old.address and address.status = 'failing')
        or exists (select 1 from neighbor
          where neighbor.address = old.address and neighbor.port = old.port
            and neighbor.remote_device = old.remote_device and neighbor.remote_port = old.remote_port)
        """,
    ),

    // A node or a link has been as it is from its `since`, and a change's `before` was so from the
    // change's. An older build would change the map and not record it, so it mustn't start.
    db.step(
      "create_history",
      """
        create table history (began_at timestamptz not null, last_at timestamptz not null);
        insert into history values (now(), now());
        alter table node add since timestamptz not null default now();
        alter table link add since timestamptz not null default now();
        create table change (
          number bigserial primary key,
          at timestamptz not null,
          cause text not null,
          ip text collate "C",
          engineer text collate "C",
          subject text not null,
          kind text not null,
          a_device text collate "C" not null,
          a_port text collate "C",
          b_device text collate "C" not null,
          b_port text collate "C",
          old_status text,
          old_addresses text[],
          old_state text,
          old_reported_by text,
          old_stale boolean,
          status text,
          addresses text[],
          state text,
          reported_by text,
          stale boolean,
          since timestamptz,
          lasted tstzrange generated always as
            (case when since is not null then tstzrange(since, at) end) stored);
        create index change_by_time on change (at);
        create index replaced_link on change using gist (lasted)
          where subject = 'link' and lasted is not null;
        create index replaced_node on change (a_device, upper(lasted), since)
          where subject = 'node' and since is not null;
        create index change_by_a_device on change (a_device);
        create index change_by_b_device on change (b_device)
        """,
    ).block_rollback(),
    db.step(
      "record_the_map_at_the_start",
      """
        insert into change (at, cause, subject, kind, a_device, b_device, status, addresses)
          select began_at, 'start', 'node', 'added', device, device, status, addresses
          from node, history order by device;
        insert into change
            (at, cause, subject, kind, a_device, a_port, b_device, b_port, state, reported_by, stale)
          select began_at, 'start', 'link', 'added',
            a_device, a_port, b_device, b_port, state, reported_by, stale
          from link, history order by a_device, a_port, b_device, b_port
        """,
    ),
    db.step(
      "failure_only_marks",
      """
        alter table change add constraint failure_only_marks check (cause <> 'failure' or (
          old_status = 'answering' and status = 'silent' and addresses = old_addresses
          or stale and not old_stale and state = old_state and reported_by = old_reported_by
        ) is true)
        """,
    ),
    db_rules.on_update("change_never_alters", "change", "false"),
    db_rules.on_delete("change_is_kept", "change", "false"),

    // This does to the saved reports what port_name.stet does to a reply, merges the links again
    // and records the differences, all at once. No node changes. An older build would bring the
    // long names back, so it mustn't start. A failing address's lines are replaced too, so the rule
    // that keeps them is lifted for this one step.
    db_rules.drop("failed_poll_keeps_lines"),
    db.step(
      "shorten_port_names",
      """
        update history set last_at = greatest(clock_timestamp(), last_at + '1 microsecond');

        create function shortened(port text) returns text language sql immutable as $$
          select case
            when port ~ '^FastEthernet[0-9]' then regexp_replace(port, '^FastEthernet', 'Fa')
            when port ~ '^GigabitEthernet[0-9]' then regexp_replace(port, '^GigabitEthernet', 'Gi')
            when port ~ '^TenGigabitEthernet[0-9]' then regexp_replace(port, '^TenGigabitEthernet', 'Te')
            when port ~ '^TwentyFiveGigE[0-9]' then regexp_replace(port, '^TwentyFiveGigE', 'Twe')
            when port ~ '^FortyGigabitEthernet[0-9]' then regexp_replace(port, '^FortyGigabitEthernet', 'Fo')
            when port ~ '^HundredGigE[0-9]' then regexp_replace(port, '^HundredGigE', 'Hu')
            when port ~ '^Ethernet[0-9]' then regexp_replace(port, '^Ethernet', 'Eth')
            else port
          end $$;
        with long as (
          delete from neighbor
          where shortened(port) <> port or shortened(remote_port) <> remote_port returning *
        )
        insert into neighbor (address, port, remote_device, remote_port)
          select address, shortened(port), remote_device, shortened(remote_port) from long
          on conflict do nothing;
        drop function shortened;

        with sighting as (
          select array[device, port] as near, array[remote_device, remote_port] as far,
            bool_and(is_stale) as is_stale
          from neighbor join report using (address)
          group by near, far
        ), cable as (
          select least(near, far) as a, greatest(near, far) as b,
            bool_or(near <= far) as by_a, bool_or(near >= far) as by_b, bool_or(is_stale) as stale
          from sighting group by a, b
        ), merged as (
          select a[1] as a_device, a[2] as a_port, b[1] as b_device, b[2] as b_port,
            case when by_a and by_b then 'confirmed' else 'one_sided' end as state,
            case when not by_b then 'a' when not by_a then 'b' else 'both' end as reported_by,
            stale
          from cable
        )
        insert into change (at, cause, subject, kind, a_device, a_port, b_device, b_port,
            old_state, old_reported_by, old_stale, since, state, reported_by, stale)
          select (select last_at from history), 'start', 'link',
            case
              when link.state is null then 'added'
              when merged.state is null then 'removed'
              else 'changed'
            end,
            a_device, a_port, b_device, b_port, link.state, link.reported_by, link.stale, link.since,
            merged.state, merged.reported_by, merged.stale
          from link full join merged using (a_device, a_port, b_device, b_port)
          where (link.reported_by, link.stale) is distinct from (merged.reported_by, merged.stale)
          order by a_device, a_port, b_device, b_port;

        delete from link where (a_device, a_port, b_device, b_port) in (
          select a_device, a_port, b_device, b_port from change
          where at = (select last_at from history));
        insert into link (a_device, a_port, b_device, b_port, state, reported_by, stale, since)
          select a_device, a_port, b_device, b_port, state, reported_by, stale, at from change
          where at = (select last_at from history) and kind <> 'removed'
        """,
    ).block_rollback(),
    db_rules.on_delete(
      "failed_poll_keeps_lines_again",
      "neighbor",
      """
        not exists (select 1 from address where address.ip = old.address and address.status = 'failing')
        or exists (select 1 from neighbor
          where neighbor.address = old.address and neighbor.port = old.port
            and neighbor.remote_device = old.remote_device and neighbor.remote_port = old.remote_port)
        """,
    ),
  ]
}
