// The tables. `stet test` checks every statement in the program against them.
import server/db
import server/idempotency_sql

pub type Migrations {}

// At startup the server runs any of these that it hasn't run before. To change a table, add a step
// at the end, and never edit one that has run. For a rule that spans rows, such as a total, add a
// step from server/db_rules (`stet doc SQL-RULES.checked`).
pub Migrations is db.Schema {
  steps = [
    // Another app has another id, so neither starts on the other's database. Only change it if you
    // copy this project to begin a new app.
    db.app_id("c6dea53e19451419"),
    idempotency_sql.create_table,
    db.step(
      "create_account",
      """
        create table account (
          id bigserial primary key,
          name text not null,
          role text not null,
          token_hash bytea unique);
        insert into account (name, role) values ('admin', 'staff')
        """,
    ),
    db.step(
      "create_beamline",
      """
        create table beamline (id bigserial primary key, name text not null);
        create unique index beamline_name on beamline (lower(name))
        """,
    ),
    db.step(
      "create_field",
      """
        create table field (id bigserial primary key, name text not null);
        create unique index field_name on field (lower(name))
        """,
    ),
    db.step(
      "create_proposal",
      """
        create table proposal (id bigserial primary key, code text not null, title text not null);
        create unique index proposal_code on proposal (lower(code));
        create table team_member (
          proposal_id bigint not null references proposal,
          account_id bigint not null references account,
          primary key (proposal_id, account_id));
        create index team_member_by_account on team_member (account_id, proposal_id)
        """,
    ),
    db.step(
      "create_experiment",
      """
        create table experiment (
          id bigserial primary key,
          proposal_id bigint not null references proposal,
          beamline_id bigint not null references beamline,
          ended_on date not null,
          shifts bigint not null check (shifts between 1 and 10000),
          constraint recorded_once unique (proposal_id, beamline_id, ended_on));
        create index experiment_by_beamline on experiment (beamline_id, id)
        """,
    ),
  ]
}
