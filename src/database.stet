// The tables.
import server/db
import server/db_rules
import server/idempotency_sql

pub type Migrations {}

// At startup the server runs any of these that it hasn't run before. To change a table, add a step
// at the end, and never edit one that has run.
pub Migrations is db.Schema {
  steps = [
    db.app_id("101fc2f9c6be5cc9"),
    idempotency_sql.create_table,
    db.step(
      "create_account",
      """
        create table account (
          id bigserial primary key,
          name text not null,
          role text not null check (role in ('caseworker', 'lawyer')),
          token_hash bytea unique);
        insert into account (name, role) values ('admin', 'lawyer')
        """,
    ),
    db.step(
      "create_client",
      """
        create table client (
          id bigserial primary key,
          name text not null,
          caseworker_id bigint not null references account);
        create index client_by_caseworker on client (caseworker_id, id)
        """,
    ),
    db.step(
      "create_award",
      """
        create table award (
          id bigserial primary key,
          client_id bigint not null references client,
          reference text not null,
          decided_on date not null,
          periods jsonb not null,
          entered_by bigint not null references account,
          entered_at timestamptz not null default now());
        create index award_by_client on award (client_id, id)
        """,
    ),
    db.step(
      "create_notice",
      """
        create table notice (
          id bigserial primary key,
          client_id bigint not null references client,
          reference text not null,
          reference_key text not null,
          issued_on date not null,
          months text not null,
          paid numeric(10, 2) not null check (paid >= 0),
          deductions jsonb not null,
          entered_by bigint not null references account,
          entered_at timestamptz not null default now());
        create index notice_by_client on notice (client_id, id);
        create unique index notice_entered_once on notice (client_id, reference_key)
        """,
    ),
    db.step(
      "rank_clients",
      """
        alter table client add outstanding numeric(15, 2) not null default 0 check (outstanding >= 0);
        create index client_by_outstanding on client (outstanding, id)
        """,
    ),
    db.step(
      "void_entries",
      """
        alter table award add voided_by bigint references account, add voided_at timestamptz;
        alter table notice add voided_by bigint references account, add voided_at timestamptz;
        drop index notice_entered_once;
        create unique index notice_entered_once on notice (client_id, reference_key)
          where voided_at is null
        """,
    ),

    // An entry is never edited or deleted, even by another program, and it's voided only once.
    db_rules.on_delete("award_is_kept", "award", "false"),
    db_rules.on_delete("notice_is_kept", "notice", "false"),
    db_rules.on_update(
      "award_is_only_voided",
      "award",
      """
        old.voided_at is null and new.voided_at is not null and new.voided_by is not null
          and (new.id, new.client_id, new.reference, new.decided_on, new.periods, new.entered_by,
            new.entered_at)
          = (old.id, old.client_id, old.reference, old.decided_on, old.periods, old.entered_by,
            old.entered_at)
        """,
    ),
    db_rules.on_update(
      "notice_is_only_voided",
      "notice",
      """
        old.voided_at is null and new.voided_at is not null and new.voided_by is not null
          and (new.id, new.client_id, new.reference, new.reference_key, new.issued_on, new.months,
            new.paid, new.deductions, new.entered_by, new.entered_at)
          = (old.id, old.client_id, old.reference, old.reference_key, old.issued_on, old.months,
            old.paid, old.deductions, old.entered_by, old.entered_at)
        """,
    ),

    // Only ADMIN_TOKEN signs in as the admin, so changing it shuts out everyone who could.
    db.step(
      "admin_has_no_stored_token",
      """
        update account set token_hash = null where id = 1;
        alter table account add constraint admin_has_no_stored_token
          check (id <> 1 or token_hash is null)
        """,
    ),

    // Files that are already here get the months that their notices cover, less those that their
    // awards name. An older build would leave these stale, so it mustn't start.
    db.step(
      "rank_with_months_without_award",
      """
        alter table client add months_without_award text[] not null default '\{}';
        with spans as (
          select client_id, months, false as is_award from notice where voided_at is null
          union
          select client_id, period ->> 'months', true
          from award, jsonb_array_elements(periods) period where voided_at is null
        ), ranges as (
          select client_id, is_award, tsrange((left(months, 7) || '-01')::timestamp,
            (right(months, 7) || '-01')::timestamp + interval '1 month') as span
          from spans
        ), missing as (
          select client_id, coalesce(range_agg(span) filter (where not is_award), '\{}')
            - coalesce(range_agg(span) filter (where is_award), '\{}') as runs
          from ranges group by client_id
        )
        update client set months_without_award = array(
          select case when first = last then first else first || '/' || last end
          from unnest(runs) run, to_char(lower(run), 'YYYY-MM') first,
            to_char(upper(run) - interval '1 month', 'YYYY-MM') last
          order by run)
        from missing where client_id = client.id
        """,
    ).block_rollback(),

    // The key that a dispute refers to does the old index's job too. An older build would void a
    // disputed notice and credit what's conceded, so it mustn't start.
    db.step(
      "create_dispute",
      """
        alter table notice add unique (client_id, id);
        drop index notice_by_client;
        create table dispute (
          id bigserial primary key,
          client_id bigint not null references client,
          notice_id bigint not null,
          deduction integer not null check (deduction >= 0),
          amount numeric(10, 2) not null check (amount > 0),
          grounds text not null,
          entered_by bigint not null references account,
          entered_at timestamptz not null default now(),
          voided_by bigint references account,
          voided_at timestamptz,
          foreign key (client_id, notice_id) references notice (client_id, id));
        create index dispute_by_client on dispute (client_id, id)
        """,
    ).block_rollback(),
    db.step(
      "decide_disputes",
      """
        alter table dispute add outcome jsonb,
          add check ((outcome ->> 'conceded')::numeric between 0 and amount)
        """,
    ),

    // An unvoided dispute may get its first outcome, or be voided with the outcome that it has.
    db_rules.on_delete("dispute_is_kept", "dispute", "false"),
    db_rules.on_update(
      "dispute_is_only_decided_or_voided",
      "dispute",
      """
        old.voided_at is null and (new.voided_at is null) = (new.voided_by is null)
          and (new.id, new.client_id, new.notice_id, new.deduction, new.amount, new.grounds,
            new.entered_by, new.entered_at)
          = (old.id, old.client_id, old.notice_id, old.deduction, old.amount, old.grounds,
            old.entered_by, old.entered_at)
          and case when new.voided_at is null then old.outcome is null and new.outcome is not null
            else new.outcome is not distinct from old.outcome end
        """,
    ),
    db.step(
      "rank_with_at_stake",
      "alter table client add at_stake numeric(15, 2) not null default 0 check (at_stake >= 0)",
    ),
    db.step(
      "rank_with_disputes",
      """
        alter table client add with_disputes numeric(15, 2) not null
          generated always as (outstanding + at_stake) stored;
        create index client_with_disputes on client (with_disputes, id)
        """,
    ),
  ]
}
