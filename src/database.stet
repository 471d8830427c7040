// The tables.
import server/db
import server/db_rules
import server/idempotency_sql

pub type Migrations {}

// At startup the server runs any of these that it hasn't run before. To change a table, add a step
// at the end, and never edit one that has run.
pub Migrations is db.Schema {
  steps = [
    // Another app has another id, so neither starts on the other's database.
    db.app_id("0ead476e2d317888"),
    idempotency_sql.create_table,
    db.step(
      "create_account",
      """
        create table account (
          id bigserial primary key,
          name text not null,
          role text not null,
          token_hash bytea unique);
        insert into account (name, role) values ('admin', 'staff')
        """,
    ),
    db.step(
      "create_junction",
      """
        create table junction (
          id bigserial primary key,
          name text not null,
          is_start boolean not null)
        """,
    ),
    db.step(
      "create_walkway",
      """
        create table walkway (
          id bigserial primary key,
          from_id bigint not null references junction,
          to_id bigint not null references junction check (to_id <> from_id),
          metres numeric(8, 2) not null check (metres between 0.01 and 100000),
          from_bearing integer not null check (from_bearing between 0 and 359),
          to_bearing integer not null check (to_bearing between 0 and 359));
        create index on walkway (from_id);
        create index on walkway (to_id)
        """,
    ),
    db.step(
      "create_destination",
      """
        create table destination (
          id bigserial primary key,
          name text not null unique,
          junction_id bigint not null references junction);
        create index on destination (junction_id)
        """,
    ),
    db.step(
      "create_post",
      """
        create table post (
          junction_id bigint primary key references junction,
          capacity integer not null check (capacity between 1 and 1000))
        """,
    ),
    db.step(
      "create_arm",
      """
        create table arm (
          id bigserial primary key,
          junction_id bigint not null references post,
          destination_id bigint not null references destination,
          walkway_id bigint not null references walkway,
          unique (destination_id, junction_id));
        create index on arm (junction_id);
        create index on arm (walkway_id)
        """,
    ),
    db_rules.always(
      "post_holds_its_arms",
      "post",
      "capacity >= (select count(*) from arm where arm.junction_id = post.junction_id)",
      message: "That post would have more arms than it can hold.",
    ),
    db_rules.always(
      "arm_is_at_an_end_of_its_walkway",
      "arm",
      """
        exists (
          select 1 from walkway
          where walkway.id = arm.walkway_id and arm.junction_id in (from_id, to_id))
        """,
      message: "An arm would point along a walkway that doesn't leave its junction.",
    ),
    db.step(
      "create_report",
      """
        create table report (
          id bigserial primary key,
          arm_id bigint references arm on delete set null,
          junction_id bigint not null references junction on delete cascade,
          destination_id bigint not null references destination on delete cascade,
          reporter_id bigint not null references account,
          note text not null,
          status text not null default 'open' check (status in ('open', 'confirmed', 'dismissed')),
          reported_at timestamptz not null default now(),
          constraint open_report_has_an_arm check (status <> 'open' or arm_id is not null));
        create unique index on report (arm_id, reporter_id) where status = 'open';
        create index on report (arm_id);
        create index on report (junction_id);
        create index on report (destination_id);
        create index on report (reporter_id, id)
        """,
    ),

    // A stored token would go on working after ADMIN_TOKEN was changed.
    db.step(
      "admin_has_no_stored_token",
      """
        update account set token_hash = null where id = 1;
        alter table account
          add constraint admin_has_no_stored_token check (id <> 1 or token_hash is null)
        """,
    ).ignorable(),
  ]
}
