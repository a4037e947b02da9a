// The tables, and the rules that the database checks at each commit, whoever writes.
//
// A rule can't be edited once it has landed, so some steps below add one that a later step drops.
// These are all of the rules in force, with the upgrade that has each. Keep the list up to date.
//
//     one_notice_each                              first_tables
//     reserved_by_a_new_attempt                    notice_rules
//     sent_is_final                                notice_rules
//     reserved_until_declined                      notice_rules
//     notice_is_never_moved                        notice_rules
//     notice_lasts_as_long_as_its_member           notice_rules
//     named_switch_is_kept_unless_cancelled        overlaps_and_cancellations
//     named_line_card_is_kept_unless_cancelled     overlaps_and_cancellations
//     mailed_notice_is_kept_unless_cancelled       overlaps_and_cancellations
//     maintenance_is_final_but_for_two_changes     extensions
//     closed_maintenance_keeps_its_end             extensions
//
// So are the tables' own keys and checks, and the triggers close_maintenances and set_city_match.
import server/db
import server/db_rules
import server/idempotency_sql
import server/jobs_sql

pub type Migrations {}

// At startup the server runs any of these that it hasn't run before.
pub Migrations is db.Schema { steps = Upgrade.all.flat_map(upgrade => upgrade.steps()) }

// In the order that they landed. To change a table, add one at the end, and never edit a step that
// has run.
pub type Upgrade =
  | first_tables
  | notice_rules
  | deletion_rules
  | overlaps_and_cancellations
  | extensions
  | city_matching

pub fn Upgrade.steps(self) -> List<db.Step> {
  match self {
    :first_tables => [
      db.app_id("b8311a2db91495bc"),
      idempotency_sql.create_table,
      db.step(
        "create_switch",
        """
          create table switch (
            id bigserial primary key,
            name text not null unique,
            city text not null,
            city_key text not null)
          """,
      ),
      db.step(
        "create_line_card_and_route_server",
        """
          create table line_card (
            id bigserial primary key,
            switch_id bigint not null references switch,
            slot bigint not null,
            unique (switch_id, slot));
          create table route_server (
            id bigserial primary key,
            name text not null unique,
            line_card_id bigint not null references line_card)
          """,
      ),
      db.step(
        "create_member",
        """
          create table member (
            id bigserial primary key,
            name text not null,
            asn bigint not null unique,
            email text not null)
          """,
      ),
      db.step(
        "create_bundle_and_port",
        """
          create table bundle (
            id bigserial primary key,
            member_id bigint not null references member on delete cascade,
            name text not null,
            unique (member_id, id),
            unique (member_id, name));
          create table port (
            id bigserial primary key,
            member_id bigint not null references member on delete cascade,
            line_card_id bigint not null references line_card,
            number bigint not null,
            speed_mbps bigint not null,
            bundle_id bigint,
            unique (member_id, id),
            unique (line_card_id, number),
            foreign key (member_id, bundle_id) references bundle (member_id, id))
          """,
      ),
      db.step(
        "create_session",
        """
          create table session (
            id bigserial primary key,
            member_id bigint not null references member on delete cascade,
            route_server_id bigint not null references route_server,
            address text not null,
            port_id bigint,
            unique (route_server_id, address),
            foreign key (member_id, port_id) references port (member_id, id));
          create index session_by_member on session (member_id, id)
          """,
      ),
      db.step(
        "create_audience_filter",
        """
          create table audience_filter (
            id bigserial primary key,
            name text not null unique,
            expression text not null)
          """,
      ),
      db.step(
        "create_maintenance",
        """
          create table maintenance (
            id bigserial primary key,
            title text not null,
            details text not null,
            starts_at timestamptz not null,
            ends_at timestamptz not null check (ends_at > starts_at),
            switch_ids bigint[] not null,
            line_card_ids bigint[] not null,
            filter_name text not null,
            filter_expression text not null)
          """,
      ),
      jobs_sql.create_calls_table,
      db.step(
        "create_notice",
        """
          create table notice (
            id bigserial primary key,
            maintenance_id bigint not null references maintenance,
            member_id bigint not null references member on delete cascade,
            impact text not null,
            email text not null,
            status text not null,
            attempt text,
            problem text,
            constraint one_notice_each unique (maintenance_id, member_id));
          create index notice_by_member on notice (member_id)
          """,
      ),
    ]
    :notice_rules => [
      // Only a waiting notice is mailed, so these keep one whose mail may have gone from ever
      // waiting again. `declined_attempt` is the latest attempt whose mail certainly didn't go. An
      // older build doesn't set it, so a notice that it has reserved stays unconfirmed unless it's
      // sent.
      db.step(
        "add_declined_attempt",
        """
          alter table notice
            add column declined_attempt text,
            add constraint reserved_by_a_new_attempt check (
              status <> 'unconfirmed'
              or (attempt is not null and attempt is distinct from declined_attempt))
          """,
      ),
      db_rules.on_update("sent_is_final", "notice", "old.status <> 'sent'"),
      db_rules.on_update(
        "reserved_until_declined",
        "notice",
        """
          old.status <> 'unconfirmed' or (new.attempt = old.attempt
            and (new.status in ('unconfirmed', 'sent') or new.declined_attempt = old.attempt))
          """,
      ),

      // Nor can it make way for a new one.
      db_rules.on_update(
        "notice_is_never_moved",
        "notice",
        "new.maintenance_id = old.maintenance_id and new.member_id = old.member_id",
      ),
      db_rules.on_delete(
        "notice_lasts_as_long_as_its_member",
        "notice",
        "not exists (select 1 from member where id = old.member_id)",
      ),

      // Dropped later. See maintenance_is_final_but_for_two_changes.
      db_rules.on_update("maintenance_is_final", "maintenance", "false"),
    ]
    :deletion_rules => [
      // All three are dropped later. See the rules whose names add _unless_cancelled.
      db_rules.on_delete(
        "named_switch_is_kept",
        "switch",
        "not exists (select 1 from maintenance where old.id = any(switch_ids) and ends_at > now())",
      ),
      db_rules.on_delete(
        "named_line_card_is_kept",
        "line_card",
        "not exists (select 1 from maintenance where old.id = any(line_card_ids) and ends_at > now())",
      ),
      db_rules.on_delete(
        "mailed_notice_is_kept",
        "notice",
        """
          old.status not in ('sent', 'unconfirmed')
            or not exists (select 1 from maintenance where id = old.maintenance_id and ends_at > now())
          """,
      ),
    ]
    :overlaps_and_cancellations => [
      // Each mail looks for overlaps, and needn't read the maintenances that have ended.
      db.step(
        "index_maintenance_by_end",
        "create index concurrently if not exists maintenance_by_end on maintenance (ends_at)",
      ),

      // A cancellation can't be undone. An older build would still send a cancelled maintenance, so
      // it must not start. No rule ties a notice's status to this column, since all of a
      // maintenance's mails would take turns at it.
      db.step(
        "add_maintenance_cancelled",
        "alter table maintenance add column cancelled boolean not null default false",
      ).block_rollback(),

      // Dropped later. See maintenance_is_final_but_for_two_changes.
      db_rules.on_update(
        "maintenance_is_final_unless_cancelled",
        "maintenance",
        """
          new.cancelled and not old.cancelled
            and new.id = old.id and new.title = old.title and new.details = old.details
            and new.starts_at = old.starts_at and new.ends_at = old.ends_at
            and new.switch_ids = old.switch_ids and new.line_card_ids = old.line_card_ids
            and new.filter_name = old.filter_name and new.filter_expression = old.filter_expression
          """,
      ),
      db_rules.drop("maintenance_is_final"),

      // A maintenance that's going ahead keeps the gear that it names. Gear that's recorded again
      // has a new id, so the maintenance would warn nobody on it.
      db_rules.on_delete(
        "named_switch_is_kept_unless_cancelled",
        "switch",
        """
          not exists (select 1 from maintenance
            where old.id = any(switch_ids) and ends_at > now() and not cancelled)
          """,
      ),
      db_rules.drop("named_switch_is_kept"),
      db_rules.on_delete(
        "named_line_card_is_kept_unless_cancelled",
        "line_card",
        """
          not exists (select 1 from maintenance
            where old.id = any(line_card_ids) and ends_at > now() and not cancelled)
          """,
      ),
      db_rules.drop("named_line_card_is_kept"),

      // It also keeps its mailed members, or one who's recorded again would be mailed again.
      db_rules.on_delete(
        "mailed_notice_is_kept_unless_cancelled",
        "notice",
        """
          old.status not in ('sent', 'unconfirmed') or not exists (select 1 from maintenance
            where id = old.maintenance_id and ends_at > now() and not cancelled)
          """,
      ),
      db_rules.drop("mailed_notice_is_kept"),
    ]
    :extensions => [
      // A maintenance can be given a later end or be cancelled, and never changes after that
      // cancellation. So the filter that's applied at each mail is the one that the operator chose.
      db_rules.on_update(
        "maintenance_is_final_but_for_two_changes",
        "maintenance",
        """
          not old.cancelled
            and ((new.cancelled and new.ends_at = old.ends_at)
              or (not new.cancelled and new.ends_at > old.ends_at))
            and new.id = old.id and new.title = old.title and new.details = old.details
            and new.starts_at = old.starts_at
            and new.switch_ids = old.switch_ids and new.line_card_ids = old.line_card_ids
            and new.filter_name = old.filter_name and new.filter_expression = old.filter_expression
          """,
      ),
      db_rules.drop("maintenance_is_final_unless_cancelled"),

      // A maintenance that has ended lets go of its gear and its mailed members. Once one is
      // deleted, it can't go ahead again, for the reasons that it kept them. Triggers record that,
      // so it holds whoever deletes, even an older build.
      db.step(
        "create_closed_maintenance",
        """
          create table closed_maintenance (
            id bigint primary key references maintenance on delete cascade);
          create function close_maintenances() returns trigger language plpgsql as $$
          begin
            case tg_table_name
            when 'switch' then
              insert into closed_maintenance
                select id from maintenance where old.id = any(switch_ids) on conflict do nothing;
            when 'line_card' then
              insert into closed_maintenance
                select id from maintenance where old.id = any(line_card_ids) on conflict do nothing;
            when 'notice' then
              insert into closed_maintenance values (old.maintenance_id) on conflict do nothing;
            end case;
            return null;
          end $$;
          create trigger close_maintenances after delete on switch
            for each row execute function close_maintenances();
          create trigger close_maintenances after delete on line_card
            for each row execute function close_maintenances();
          create trigger close_maintenances after delete on notice
            for each row when (old.status in ('sent', 'unconfirmed'))
            execute function close_maintenances()
          """,
      ),

      // All that an earlier deletion of a member has left is a gap in the members' ids.
      db.step(
        "close_for_earlier_deletions",
        """
          insert into closed_maintenance
          select id from maintenance
          where ends_at <= now()
            and (not switch_ids <@ array(select id from switch)
              or not line_card_ids <@ array(select id from line_card)
              or (select count(*) from member) < (select last_value from member_id_seq where is_called))
          on conflict do nothing
          """,
      ),
      db_rules.on_update(
        "closed_maintenance_keeps_its_end",
        "maintenance",
        "new.ends_at = old.ends_at or not exists (select 1 from closed_maintenance where id = old.id)",
        message: "its gear or a mailed member may have been deleted since it ended, so plan a new maintenance",
      ),
    ]
    :city_matching => [
      // See src/cities.stet. An older build still compares by `city_key`, so that stays as it
      // was, and a trigger covers the switches that such a build records.
      db.step(
        "add_switch_city_match",
        """
          alter table switch add column city_match text not null default '';
          create function set_city_match() returns trigger language plpgsql as $$
          begin
            new.city_match := normalize(replace(replace(new.city_key, 'ı', 'i'), 'i\u{307}', 'i'));
            return new;
          end $$;
          create trigger set_city_match before insert or update on switch
            for each row execute function set_city_match();
          update switch set city_key = city_key
          """,
      ),
    ]
  }
}
