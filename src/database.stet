// The tables. At startup the server runs any step that it hasn't run before. To change a table, add
// a step at the end, and never edit one that has run.
import server/api_keys_sql
import server/db
import server/db_group
import server/db_rules
import server/idempotency_sql
import server/jobs_sql
import server/members_sql
import server/session_sql

pub type Migrations {}

pub Migrations is db.Schema {
  steps = [
    db.app_id("6e64636554980cda"),
    db.step(
      "create_service",
      "create table service (id bigserial primary key, name text not null unique)",
    ),
    idempotency_sql.create_table,
    members_sql.create_table,
    session_sql.create_table,
    api_keys_sql.create_table,
    db_group.create_table,  // Only older releases use it.
    db.step(
      "create_history",
      """
        create domain version as bigint check (value between 0 and 4294967295);
        create table history (
          id bigserial primary key,
          service_id bigint not null references service,
          number bigint not null check (number >= 1),
          version version not null,
          endpoints jsonb not null,
          added_at timestamptz not null default now(),
          unique (service_id, number));
        create table current_version (
          service_id bigint primary key references service,
          number bigint not null,
          version version not null,
          foreign key (service_id, number) references history (service_id, number)
            deferrable initially deferred)
        """,
    ),
    db.step(
      "create_refusal",
      """
        create table refusal (
          id bigserial primary key,
          service_id bigint not null references service,
          entry_number bigint not null,
          version_on_record version not null,
          version version not null,
          endpoints jsonb not null,
          reason text not null,
          tries bigint not null default 1,
          last_tried_at timestamptz not null default now(),
          unique (service_id, entry_number, version),
          foreign key (service_id, entry_number) references history (service_id, number));
        create index refusal_by_service on refusal (service_id, id)
        """,
    ),
    db.step(
      "add_resets",
      """
        alter table history
          add column reset_by text,
          add column reset_reason text,
          add check ((reset_by is null) = (reset_reason is null))
        """,
    ),

    // history.stet is proved to keep these. The database checks them too, for any other writer.
    db_rules.on_insert(
      "entry_follows_the_last",
      "history",
      """
        new.number = 1 or exists (
          select 1 from history earlier
          where earlier.service_id = new.service_id
            and earlier.number = new.number - 1
            and earlier.version <> new.version
            and (new.reset_by is not null
              or (new.version - earlier.version + 4294967296) % 4294967296 < 2147483648))
        """,
    ),
    db_rules.on_update("entry_is_final", "history", "false"),
    db_rules.on_delete("entry_is_kept", "history", "false"),
    db_rules.always(
      "current_is_the_last_entry",
      "current_version",
      """
        (number, version) = (
          select number, version from history
          where service_id = current_version.service_id order by number desc limit 1)
        """,
    ),
    members_sql.create_reset_table,
    jobs_sql.create_calls_table,  // password_reset.finish needs it.

    // current_is_the_last_entry only covers the rows that current_version has. This key makes sure
    // that each history has one, since without it the history would look empty to the arbiter.
    db.step(
      "history_has_a_current_version",
      """
        alter table history add constraint history_has_a_current_version
          foreign key (service_id) references current_version deferrable initially deferred not valid
        """,
    ).ignorable(),
    db.step(
      "restore_missing_current_versions",
      """
        insert into current_version (service_id, number, version)
        select distinct on (service_id) service_id, number, version from history
        where service_id not in (select service_id from current_version)
        order by service_id, number desc
        """,
    ).ignorable(),
    db.step(
      "validate_history_has_a_current_version",
      "alter table history validate constraint history_has_a_current_version",
    ).ignorable(),

    // now() is when the transaction began, which may be long before it got the history's lock.
    db.step(
      "date_rows_when_written",
      """
        alter table history alter added_at set default clock_timestamp();
        alter table refusal alter last_tried_at set default clock_timestamp()
        """,
    ).ignorable(),

    // A service's next new refusal would drop these too, but a request has no time for millions.
    db.step(
      "drop_refusals_past_the_limit",
      """
        delete from refusal where id in (
          select id from (
            select id, row_number() over (
              partition by service_id order by last_tried_at desc, id desc) as place
            from refusal) ranked
          where place > 1000)
        """,
    ).ignorable(),

    // These are copied from the key, since revoking one deletes it.
    db.step(
      "add_history_keys",
      "alter table history add column key_id text, add column key_label text",
    ).ignorable(),

    // An older build can't record a refusal without the constraint that this drops.
    db.step(
      "add_refusal_keys",
      """
        alter table refusal
          add column key_id text,
          add column key_label text,
          drop constraint refusal_service_id_entry_number_version_key;
        create unique index refusal_by_try on refusal (service_id, entry_number, version, key_id)
        """,
    ).block_rollback(),

    // An entry names the keys that it fenced for good, and a fence lasts until it's lifted. A
    // revoked key's is left behind, since its id isn't used again. An older build would ignore them
    // all.
    db.step(
      "create_fence",
      """
        alter table history add column fenced_keys jsonb not null default '[]';
        create table fence (
          service_id bigint not null,
          key_id text not null,
          entry_number bigint not null,
          primary key (service_id, key_id),
          foreign key (service_id, entry_number) references history (service_id, number))
        """,
    ).block_rollback(),
    db.step(
      "add_fenced_refusals",
      """
        alter table refusal add column fenced_by bigint;
        drop index refusal_by_try;
        create unique index refusal_by_try on refusal (service_id, entry_number, version, key_id)
          where fenced_by is null;
        create unique index refusal_by_fence on refusal (service_id, key_id, fenced_by)
          where fenced_by is not null
        """,
    ),

    // A copy of an older build that's still serving records no key, so it may be the fenced one.
    db_rules.on_insert(
      "fenced_key_adds_no_entry",
      "history",
      """
        new.reset_by is not null or not exists (
          select 1 from fence
          where fence.service_id = new.service_id
            and (fence.key_id = new.key_id or new.key_id is null))
        """,
    ),
  ]
}
