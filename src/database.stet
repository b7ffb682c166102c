// The tables, and the rules that the database keeps whichever route writes to it.
import server/db
import server/db_rules
import server/idempotency_sql

pub type Migrations {}

// At startup the server runs any of these that it hasn't run before. To change a table, add a step
// at the end, and never edit one that has run.
pub Migrations is db.Schema {
  steps = [
    // Another app has another id, so neither starts on the other's database.
    db.app_id("fb0c2eda848974b8"),
    idempotency_sql.create_table,
    db.step(
      "create_account",
      """
        create table account (name text primary key, token_hash bytea unique);
        insert into account (name) values ('admin')
        """,
    ),
    db.step(
      "create_pattern",
      """
        create table pattern (
          id bigserial primary key,
          designer text not null references account,
          title text not null,
          status text not null default 'draft' check (status in ('draft', 'published')),
          version bigint not null default 1,
          width integer not null check (width between 1 and 1000000),
          height integer not null check (height between 1 and 1000000));
        create index pattern_by_designer on pattern (designer, id);
        create table crease (
          pattern_id bigint not null references pattern,
          position integer not null,
          from_x integer not null check (from_x between 0 and 1000000),
          from_y integer not null check (from_y between 0 and 1000000),
          to_x integer not null check (to_x between 0 and 1000000),
          to_y integer not null check (to_y between 0 and 1000000),
          fold text not null check (fold in ('mountain', 'valley')),
          primary key (pattern_id, position))
        """,
    ),
    db.step(
      "create_invitation",
      """
        create table invitation (
          pattern_id bigint not null references pattern,
          reviewer text not null references account,
          primary key (pattern_id, reviewer));
        create index invitation_by_reviewer on invitation (reviewer, pattern_id)
        """,
    ),
    db_rules.always(
      "designer_is_not_a_reviewer",
      "invitation",
      "reviewer <> (select designer from pattern where id = invitation.pattern_id)",
    ),
  ]
}
