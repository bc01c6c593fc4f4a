// The tables. `stet test` checks every statement in the program against them.
import server/db
import server/db_rules
import server/idempotency_sql

pub type Migrations {}

// At startup the server runs any of these that it hasn't run before. To change a table, add a step
// at the end, and never edit one that has run. For a rule that spans rows, such as a total, add a
// step from server/db_rules (`stet doc SQL-RULES.checked`).
pub Migrations is db.Schema {
  steps = [
    // Another app has another id, so neither starts on the other's database. Only change it if you
    // copy this project to begin a new app.
    db.app_id("88e7d37e45a6cccc"),
    idempotency_sql.create_table,
    db.step(
      "create_account",
      """
        create table account (
          id bigserial primary key,
          name text not null,
          role text not null check (role in ('member', 'reviewer', 'admin')),
          token_hash bytea unique);
        insert into account (name, role) values ('admin', 'admin')
        """,
    ),
    db.step(
      "create_species",
      """
        create table species (
          id bigserial primary key,
          name text not null,
          is_rare boolean not null,
          is_protected boolean not null);
        create unique index species_by_name on species (lower(name))
        """,
    ),
    db.step(
      "create_site",
      """
        create table site (
          id bigserial primary key,
          name text not null,
          latitude float8 not null check (latitude between -90 and 90),
          longitude float8 not null check (longitude between -180 and 180));
        create index site_by_latitude on site (latitude)
        """,
    ),
    db.step(
      "create_checklist",
      """
        create table outing (
          id bigserial primary key,
          code uuid not null unique,
          site_id bigint not null references site,
          date date not null,
          calendar_day integer not null check (calendar_day between 1 and 366));
        create index outing_by_season on outing (site_id, calendar_day);
        create table checklist (
          id bigserial primary key,
          member_id bigint not null references account,
          outing_id bigint not null references outing,
          is_complete boolean not null,
          constraint one_checklist_each unique (outing_id, member_id));
        create index checklist_by_member on checklist (member_id, id);
        create table sighting (
          id bigserial primary key,
          checklist_id bigint not null references checklist on delete cascade,
          species_id bigint not null references species,
          count integer check (count > 0),
          note text,
          constraint species_listed_once unique (checklist_id, species_id))
        """,
    ),
    db.step(
      "add_reviews",
      """
        alter table sighting
          add column status text not null default 'pending'
            check (status in ('accepted', 'pending', 'confirmed', 'rejected')),
          add column reviewer_id bigint references account,
          add constraint verdict_has_reviewer
            check ((status in ('confirmed', 'rejected')) = (reviewer_id is not null));
        create index sighting_to_review on sighting (status, id) where status <> 'accepted'
        """,
    ),
    db.step(
      "create_listed_species",
      """
        create table listed_species (
          member_id bigint not null references account,
          species_id bigint not null references species,
          primary key (member_id, species_id))
        """,
    ),
    // Companions who ended up in separate outings would be counted twice.
    db_rules.on_update(
      "companions_stay_together",
      "checklist",
      """
        new.outing_id = old.outing_id
          or not exists (select 1 from checklist companion where companion.outing_id = old.outing_id)
        """,
      message: "That checklist is in a shared outing already. Give the others its code.",
    ),
    // Before the next rule, a reviewer could join an outing after giving a verdict on it.
    db.step(
      "withdraw_companions_verdicts",
      """
        update sighting set status = 'pending', reviewer_id = null
        from checklist reported join checklist companion using (outing_id)
        where reported.id = sighting.checklist_id and companion.member_id = sighting.reviewer_id
        """,
    ),
    db_rules.always(
      "no_verdict_from_a_companion",
      "checklist",
      """
        not exists (
          select 1 from checklist reported join sighting on sighting.checklist_id = reported.id
          where reported.outing_id = checklist.outing_id and sighting.reviewer_id = checklist.member_id)
        """,
    ),
    // What was counted or reviewed stays what its member sent.
    db_rules.on_update("outing_is_final", "outing", "false"),
    db_rules.on_update(
      "checklist_stays_as_sent",
      "checklist",
      "new.member_id = old.member_id and new.is_complete = old.is_complete",
    ),
    db_rules.on_update(
      "sighting_stays_as_sent",
      "sighting",
      """
        (new.checklist_id, new.species_id, new.count, new.note)
          is not distinct from (old.checklist_id, old.species_id, old.count, old.note)
        """,
    ),
    // An accepted sighting counts with no verdict, so a sighting can only begin that way.
    db_rules.on_update(
      "review_is_never_skipped",
      "sighting",
      "new.status <> 'accepted' or old.status = 'accepted'",
    ),
  ]
}
