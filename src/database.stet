// The tables. `stet test` checks every statement in the program against them.
import server/db
import server/db_rules
import server/idempotency_sql

pub type Migrations {}

// At startup the server runs any of these that it hasn't run before. To change a table, add a step
// at the end, and never edit one that has run. For a rule that spans rows, such as a total, add a
// step from server/db_rules (`stet doc SQL-RULES.checked`).
pub Migrations is db.Schema {
  steps = [
    // Another app has another id, so neither starts on the other's database. Only change it if you
    // copy this project to begin a new app.
    db.app_id("c6dea53e19451419"),
    idempotency_sql.create_table,
    db.step(
      "create_account",
      """
        create table account (
          id bigserial primary key,
          name text not null,
          role text not null,
          token_hash bytea unique);
        insert into account (name, role) values ('admin', 'staff')
        """,
    ),
    db.step(
      "create_beamline",
      """
        create table beamline (id bigserial primary key, name text not null);
        create unique index beamline_name on beamline (lower(name))
        """,
    ),
    db.step(
      "create_field",
      """
        create table field (id bigserial primary key, name text not null);
        create unique index field_name on field (lower(name))
        """,
    ),
    db.step(
      "create_proposal",
      """
        create table proposal (id bigserial primary key, code text not null, title text not null);
        create unique index proposal_code on proposal (lower(code));
        create table team_member (
          proposal_id bigint not null references proposal,
          account_id bigint not null references account,
          primary key (proposal_id, account_id));
        create index team_member_by_account on team_member (account_id, proposal_id)
        """,
    ),
    db.step(
      "create_experiment",
      """
        create table experiment (
          id bigserial primary key,
          proposal_id bigint not null references proposal,
          beamline_id bigint not null references beamline,
          ended_on date not null,
          shifts bigint not null check (shifts between 1 and 10000),
          constraint recorded_once unique (proposal_id, beamline_id, ended_on));
        create index experiment_by_beamline on experiment (beamline_id, id)
        """,
    ),
    db.step(
      "create_paper",
      """
        create table paper (
          id bigserial primary key,
          doi text not null unique check (doi = lower(doi collate "C")),
          title text not null,
          field_id bigint not null references field,
          published_on date not null,
          citations bigint not null check (citations between 0 and 10000000));
        create table link (
          paper_id bigint not null references paper on delete cascade,
          experiment_id bigint not null references experiment,
          primary key (paper_id, experiment_id));
        create index link_by_experiment on link (experiment_id, paper_id)
        """,
    ),
    db_rules.always(
      "paper_has_experiments",
      "paper",
      "(select count(*) from link where link.paper_id = paper.id) between 1 and 500",
      message: "a paper must have 1 to 500 experiments",
    ),
    db_rules.always(
      "paper_follows_experiment",
      "link",
      """
        (select published_on from paper where paper.id = link.paper_id)
          >= (select ended_on from experiment where experiment.id = link.experiment_id)
        """,
      message: "a paper can't be published before one of its experiments ended",
    ),
    // Only staff add experiments, so this limits how much a scientist can store.
    db_rules.always(
      "experiment_paper_quota",
      "experiment",
      "(select count(*) from link where link.experiment_id = experiment.id) <= 1000",
      message: "an experiment can have at most 1,000 papers",
    ),
    db.step(
      "add_link_may_edit",
      "alter table link add column may_edit boolean not null default false",
    ),
    // The admin's token is a setting, and no route could revoke one that was stored.
    db.step(
      "admin_has_no_stored_token",
      """
        update account set token_hash = null where id = 1;
        alter table account add constraint admin_has_no_stored_token
          check (id <> 1 or token_hash is null)
        """,
    ),
    // A key is `unicode.name_key` of the name, since `lower` misses some spellings and depends on
    // the database's locale. But it's the nearest that SQL has, for the rows that are already
    // there.
    db.step(
      "add_beamline_name_key",
      """
        alter table beamline add column name_key text unique;
        update beamline set name_key = lower(name)
        """,
    ),
    db.step(
      "add_field_name_key",
      """
        alter table field add column name_key text unique;
        update field set name_key = lower(name)
        """,
    ),
    db.step(
      "add_proposal_code_key",
      """
        alter table proposal add column code_key text unique;
        update proposal set code_key = lower(code)
        """,
    ),
    // The key is what `doi.key` gives. It can't be unique, since papers that were recorded twice
    // before this stay, so the next two rules refuse any new duplicate. They need a column, because
    // a rule that compared expressions would have every writer of papers take turns.
    db.step(
      "add_paper_doi_key",
      """
        alter table paper add column doi_key text generated always as (rtrim(doi, '.,;/')) stored;
        create index paper_by_doi_key on paper (doi_key)
        """,
    ),
    db_rules.on_insert(
      "new_paper_counts_once",
      "paper",
      """
        not exists (
          select 1 from paper other where other.doi_key = new.doi_key and other.id <> new.id)
        """,
      message: "that paper is already recorded",
    ),
    db_rules.on_update(
      "corrected_paper_counts_once",
      "paper",
      """
        new.doi_key = old.doi_key or not exists (
          select 1 from paper other where other.doi_key = new.doi_key and other.id <> new.id)
        """,
      message: "that paper is already recorded",
    ),
    // An entry outlasts its paper, so `paper_id` isn't a foreign key. `at` isn't now(), which is
    // when the transaction began, and may be before the paper's previous entry. An older build
    // would change papers and add no entries, so it must not start.
    db.step(
      "create_paper_change",
      """
        create table paper_change (
          id bigserial primary key,
          at timestamptz not null default clock_timestamp(),
          account_id bigint not null references account,
          paper_id bigint not null,
          action text not null,
          before json not null,
          after json not null);
        create index paper_change_by_paper on paper_change (paper_id, id);
        create index paper_change_by_account on paper_change (account_id, id)
        """,
    ).block_rollback(),
    db_rules.on_update("entry_is_never_changed", "paper_change", "false"),
    db_rules.on_delete("entry_is_never_removed", "paper_change", "false"),
    db.step(
      "add_field_allowed_years",
      """
        alter table field add column allowed_years bigint not null default 3
          check (allowed_years between 1 and 100)
        """,
    ),
    db.step(
      "add_proposal_field",
      "alter table proposal add column field_id bigint references field",
    ),
    // The proposal whose team a link last gave the right to edit, if any. An older build would let
    // that right follow an experiment that's moved, so it must not start.
    db.step(
      "give_links_to_proposals",
      """
        alter table link add column given_to bigint;
        update link set given_to = experiment.proposal_id
        from experiment where experiment.id = link.experiment_id and link.may_edit;
        alter table link drop column may_edit, add foreign key (given_to) references proposal
        """,
    ).block_rollback(),
    // Names that an early build stored twice stay, so as with DOIs, a key can't be unique, and two
    // rules refuse any new duplicate. `lower` is only sure to have given the right key to an ASCII
    // name, so the others' are cleared, for `names.add_missing_keys`.
    db.step(
      "clear_old_beamline_keys",
      """
        alter table beamline drop constraint beamline_name_key_key;
        update beamline set name_key = null
        where octet_length(name) > length(name) or name_key <> lower(name collate "C");
        create index beamline_by_name_key on beamline (name_key)
        """,
    ),
    db_rules.on_insert(
      "new_beamline_has_own_name",
      "beamline",
      """
        not exists (
          select 1 from beamline other where other.name_key = new.name_key and other.id <> new.id)
        """,
      message: "a beamline has that name",
    ),
    db_rules.on_update(
      "renamed_beamline_has_own_name",
      "beamline",
      """
        new.name = old.name or not exists (
          select 1 from beamline other where other.name_key = new.name_key and other.id <> new.id)
        """,
      message: "a beamline has that name",
    ),
    db.step(
      "clear_old_field_keys",
      """
        alter table field drop constraint field_name_key_key;
        update field set name_key = null
        where octet_length(name) > length(name) or name_key <> lower(name collate "C");
        create index field_by_name_key on field (name_key)
        """,
    ),
    db_rules.on_insert(
      "new_field_has_own_name",
      "field",
      """
        not exists (
          select 1 from field other where other.name_key = new.name_key and other.id <> new.id)
        """,
      message: "a field has that name",
    ),
    db_rules.on_update(
      "renamed_field_has_own_name",
      "field",
      """
        new.name = old.name or not exists (
          select 1 from field other where other.name_key = new.name_key and other.id <> new.id)
        """,
      message: "a field has that name",
    ),
    db.step(
      "clear_old_proposal_keys",
      """
        alter table proposal drop constraint proposal_code_key_key;
        update proposal set code_key = null
        where octet_length(code) > length(code) or code_key <> lower(code collate "C");
        create index proposal_by_code_key on proposal (code_key)
        """,
    ),
    db_rules.on_insert(
      "new_proposal_has_own_code",
      "proposal",
      """
        not exists (
          select 1 from proposal other where other.code_key = new.code_key and other.id <> new.id)
        """,
      message: "a proposal has that code",
    ),
    db_rules.on_update(
      "renamed_proposal_has_own_code",
      "proposal",
      """
        new.code = old.code or not exists (
          select 1 from proposal other where other.code_key = new.code_key and other.id <> new.id)
        """,
      message: "a proposal has that code",
    ),
  ]
}
