// The tables, and the rules that the database keeps whichever route writes to it.
import server/db
import server/db_rules
import server/idempotency_sql

pub type Migrations {}

// At startup the server runs any of these that it hasn't run before. To change a table, add a step
// at the end, and never edit one that has run.
pub Migrations is db.Schema {
  steps = [
    // Another app has another id, so neither starts on the other's database.
    db.app_id("fb0c2eda848974b8"),
    idempotency_sql.create_table,
    db.step(
      "create_account",
      """
        create table account (name text primary key, token_hash bytea unique);
        insert into account (name) values ('admin')
        """,
    ),
    db.step(
      "create_pattern",
      """
        create table pattern (
          id bigserial primary key,
          designer text not null references account,
          title text not null,
          status text not null default 'draft' check (status in ('draft', 'published')),
          version bigint not null default 1,
          width integer not null check (width between 1 and 1000000),
          height integer not null check (height between 1 and 1000000));
        create index pattern_by_designer on pattern (designer, id);
        create table crease (
          pattern_id bigint not null references pattern,
          position integer not null,
          from_x integer not null check (from_x between 0 and 1000000),
          from_y integer not null check (from_y between 0 and 1000000),
          to_x integer not null check (to_x between 0 and 1000000),
          to_y integer not null check (to_y between 0 and 1000000),
          fold text not null check (fold in ('mountain', 'valley')),
          primary key (pattern_id, position))
        """,
    ),
    db.step(
      "create_invitation",
      """
        create table invitation (
          pattern_id bigint not null references pattern,
          reviewer text not null references account,
          primary key (pattern_id, reviewer));
        create index invitation_by_reviewer on invitation (reviewer, pattern_id)
        """,
    ),
    db_rules.always(
      "designer_is_not_a_reviewer",
      "invitation",
      "reviewer <> (select designer from pattern where id = invitation.pattern_id)",
    ),

    // By its keys, an approval is an invited reviewer's, and is of the current version. So a new
    // version can't be saved until the approvals have been cleared.
    db.step(
      "create_approval",
      """
        alter table pattern add unique (id, version);
        create table approval (
          pattern_id bigint not null,
          reviewer text not null,
          version bigint not null,
          primary key (pattern_id, reviewer),
          foreign key (pattern_id, reviewer) references invitation on delete cascade,
          foreign key (pattern_id, version) references pattern (id, version))
        """,
    ),
    db_rules.on_update(
      "edit_makes_a_version",
      "pattern",
      """
        new.version > old.version or (new.version, new.title, new.width, new.height)
          = (old.version, old.title, old.width, old.height)
        """,
    ),
    db_rules.on_insert(
      "approved_creases_gain_none",
      "crease",
      "not exists (select 1 from approval where pattern_id = new.pattern_id)",
    ),
    db_rules.on_delete(
      "approved_creases_lose_none",
      "crease",
      "not exists (select 1 from approval where pattern_id = old.pattern_id)",
    ),
    db_rules.on_update("creases_are_only_replaced", "crease", "false"),
    db.step(
      "index_published",
      "create index published_pattern on pattern (id) where status = 'published'",
    ),

    // A published pattern keeps an approval, so the rules above keep its creases as they are.
    db_rules.always(
      "published_is_approved",
      "pattern",
      "status = 'draft' or exists (select 1 from approval where pattern_id = pattern.id)",
    ),
    db_rules.on_update("published_is_final", "pattern", "old.status = 'draft'"),

    // A version number stands for one set of creases, since only the transaction that makes a
    // version may write them. These are plain triggers, as a step of db_rules can't ask which
    // transaction it's in. The first one overrules a statement that sets `versioned_in`.
    db.step(
      "record_version_transaction",
      """
        alter table pattern add column versioned_in xid8;
        create function record_version_transaction() returns trigger language plpgsql as $$
          begin
            new.versioned_in := case when tg_op = 'INSERT' or new.version > old.version
              then pg_current_xact_id() else old.versioned_in end;
            return new;
          end $$;
        create trigger record_version_transaction before insert or update on pattern
          for each row execute function record_version_transaction()
        """,
    ),
    db.step(
      "version_fixes_creases",
      """
        create function version_fixes_creases() returns trigger language plpgsql as $$
          begin
            if not exists (select 1 from pattern where id = coalesce(new.pattern_id, old.pattern_id)
              and versioned_in = pg_current_xact_id())
            then
              raise check_violation using constraint = 'version_fixes_creases',
                message = 'version_fixes_creases: creases can only change with a new version';
            end if;
            return null;
          end $$;
        create constraint trigger version_fixes_creases after insert or delete on crease
          deferrable initially deferred for each row execute function version_fixes_creases()
        """,
    ),

    // The approval's keys alone would let an edit carry it over to the new version.
    db_rules.on_update(
      "new_version_has_no_approval",
      "pattern",
      "new.version = old.version or not exists (select 1 from approval where pattern_id = new.id)",
    ),

    // A published pattern's invitations and approvals are final too.
    db_rules.on_insert(
      "published_gains_no_invitation",
      "invitation",
      "(select status from pattern where id = new.pattern_id) = 'draft'",
    ),
    db_rules.on_delete(
      "published_loses_no_invitation",
      "invitation",
      "(select status from pattern where id = old.pattern_id) = 'draft'",
    ),
    db_rules.on_insert(
      "published_gains_no_approval",
      "approval",
      "(select status from pattern where id = new.pattern_id) = 'draft'",
    ),
    db_rules.on_delete(
      "published_loses_no_approval",
      "approval",
      "(select status from pattern where id = old.pattern_id) = 'draft'",
    ),

    // An update could get round those rules, by moving a row to another pattern or person.
    db_rules.on_update("invitations_are_only_replaced", "invitation", "false"),
    db_rules.on_update("approvals_are_only_replaced", "approval", "false"),

    // No pattern can take another's id and start its versions again. The first of these steps also
    // fixed its designer, until `pattern_keeps_id` replaced it below to allow handovers.
    db_rules.on_update(
      "pattern_keeps_id_and_designer",
      "pattern",
      "(new.id, new.designer) = (old.id, old.designer)",
    ),
    db_rules.on_delete("patterns_are_never_deleted", "pattern", "false"),

    // A request outlasts its version and its invitation, so it has no key to either. `number`
    // counts the requests on its pattern, and `own_number` those of them that are its reviewer's.
    db.step(
      "create_change_request",
      """
        create table change_request (
          pattern_id bigint not null references pattern,
          number bigint not null,
          reviewer text not null references account,
          own_number bigint not null,
          version bigint not null,
          notes jsonb not null,
          state text not null default 'open'
            check (state in ('open', 'replaced', 'resolved', 'dismissed')),
          primary key (pattern_id, number),
          unique (pattern_id, reviewer, own_number));
        create unique index one_open_request on change_request (pattern_id, reviewer)
          where state = 'open'
        """,
    ),
    db_rules.on_update(
      "requests_are_only_closed",
      "change_request",
      """
        old.state = 'open'
          and (new.pattern_id, new.number, new.reviewer, new.own_number, new.version, new.notes)
            = (old.pattern_id, old.number, old.reviewer, old.own_number, old.version, old.notes)
        """,
    ),
    db_rules.on_delete("requests_are_never_deleted", "change_request", "false"),

    // So no route can approve, or withdraw an invitation, and forget to close the request.
    db_rules.always(
      "open_request_awaits_its_reviewer",
      "change_request",
      """
        state <> 'open' or (
          exists (select 1 from invitation
            where pattern_id = change_request.pattern_id and reviewer = change_request.reviewer)
          and not exists (select 1 from approval
            where pattern_id = change_request.pattern_id and reviewer = change_request.reviewer))
        """,
    ),

    // Only an open request can change, so a published pattern's requests are final.
    db_rules.always(
      "published_has_no_open_request",
      "pattern",
      """
        status = 'draft'
          or not exists (select 1 from change_request where pattern_id = pattern.id and state = 'open')
        """,
    ),
    db_rules.on_insert(
      "published_gains_no_request",
      "change_request",
      "(select status from pattern where id = new.pattern_id) = 'draft'",
    ),

    // A draft may now change hands. It keeps its version, and so its title, sheet and creases.
    db_rules.on_update("pattern_keeps_id", "pattern", "new.id = old.id"),
    db_rules.on_update(
      "handover_is_not_an_edit",
      "pattern",
      "new.designer = old.designer or (new.version, new.status) = (old.version, old.status)",
    ),
    db_rules.drop("pattern_keeps_id_and_designer"),

    // A member's writes take turns, so their handovers are committed in the order of `number`.
    db.step(
      "create_handover",
      """
        create table handover (
          number bigserial,
          pattern_id bigint not null references pattern,
          former_designer text not null references account,
          primary key (pattern_id, number));
        create index handover_by_former_designer on handover (former_designer, number)
        """,
    ),
    db_rules.on_update(
      "handover_is_recorded",
      "pattern",
      """
        new.designer = old.designer or old.designer
          = (select former_designer from handover where pattern_id = new.id order by number desc limit 1)
        """,
    ),
    db_rules.on_update("handovers_never_change", "handover", "false"),
    db_rules.on_delete("handovers_are_never_deleted", "handover", "false"),
  ]
}
