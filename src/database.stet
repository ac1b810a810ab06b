// The SQL tables, and the rules that the database itself keeps.
import server/db
import server/db_rules

// If entries like these could overlap, ending one would silently leave the other in force.
const membership_is_alone: Literal = """
  not exists (
    select 1 from membership other
    where other.postal_code = new.postal_code and other.district = new.district
      and other.id <> new.id and daterange(other.starts_on, other.ends_on, '[]')
        && daterange(new.starts_on, new.ends_on, '[]'))
  """

const exemption_is_alone: Literal = """
  not exists (
    select 1 from exemption other
    where other.district = new.district and other.category = new.category
      and other.id <> new.id and daterange(other.starts_on, other.ends_on, '[]')
        && daterange(new.starts_on, new.ends_on, '[]'))
  """

const overlap: Literal = "The district already has that entry for some of those days."

pub type Migrations {}

// At startup the server runs any of these that it hasn't run before. To change a table, add a step
// at the end, and never edit one that has run.
pub Migrations is db.Schema {
  steps = [
    // Another app has another id, so neither starts on the other's database. Only change it if you
    // copy this project to begin a new app.
    db.app_id("8da5ddd298e16972"),
    db.step(
      "create_account",
      """
        create table account (
          id bigserial primary key,
          name text not null,
          role text not null,
          token_hash bytea unique);
        insert into account (name, role) values ('admin', 'admin')
        """,
    ),
    db.step(
      "create_district",
      """
        create table district (
          code text primary key,
          name text not null,
          kind text not null check (kind in ('state', 'city', 'special')))
        """,
    ),
    db.step(
      "create_entries",
      """
        create table rate (
          id bigserial primary key,
          district text not null references district,
          percent numeric(7, 4) not null check (percent between 0 and 100),
          starts_on date not null,
          ends_on date check (ends_on >= starts_on),
          unique (district, starts_on));
        create table membership (
          id bigserial primary key,
          district text not null references district,
          postal_code text not null,
          starts_on date not null,
          ends_on date check (ends_on >= starts_on));
        create index membership_by_postal_code on membership (postal_code, district);
        create index membership_by_district on membership (district, id);
        create table exemption (
          id bigserial primary key,
          district text not null references district,
          category text not null,
          starts_on date not null,
          ends_on date check (ends_on >= starts_on));
        create index exemption_by_district on exemption (district, category);
        create table holiday (
          id bigserial primary key,
          district text not null references district,
          category text,
          max_price_cents bigint check (max_price_cents >= 0),
          starts_on date not null,
          ends_on date check (ends_on >= starts_on));
        create unique index holiday_entered_once
          on holiday (district, starts_on, coalesce(category, ''), coalesce(max_price_cents, -1))
        """,
    ),
    db_rules.on_insert("new_membership_is_alone", "membership", membership_is_alone, overlap),
    db_rules.on_update("moved_membership_is_alone", "membership", membership_is_alone, overlap),
    db_rules.on_insert("new_exemption_is_alone", "exemption", exemption_is_alone, overlap),
    db_rules.on_update("moved_exemption_is_alone", "exemption", exemption_is_alone, overlap),
    db.step(
      "create_sale",
      """
        create table sale (
          id bigserial primary key,
          reference text not null unique,
          postal_code text not null,
          sold_on date not null,
          tax_cents bigint not null,
          unique (id, sold_on));
        create index sale_by_date on sale (sold_on, id);
        create index sale_by_postal_code on sale (postal_code, sold_on);
        create table sale_item (
          sale_id bigint not null references sale,
          item integer not null,
          category text not null,
          price_cents bigint not null check (price_cents >= 0),
          quantity integer not null check (quantity > 0),
          primary key (sale_id, item));
        create table sale_district (
          sale_id bigint not null,
          sold_on date not null,
          district text not null references district,
          percent numeric(7, 4) not null,
          taxable_cents bigint not null,
          tax_cents bigint not null check (tax_cents between 0 and taxable_cents),
          item_treatments text[] not null,
          item_tax_cents bigint[] not null,
          primary key (sale_id, district),
          foreign key (sale_id, sold_on) references sale (id, sold_on));
        create index sale_district_by_date on sale_district (district, sold_on)
        """,
    ),
    db_rules.always(
      "sale_adds_up",
      "sale",
      "tax_cents = (select coalesce(sum(tax_cents), 0) from sale_district where sale_id = sale.id)",
    ),
    db_rules.on_update("sale_is_final", "sale", "false"),
    db_rules.on_delete("sale_is_kept", "sale", "false"),
    db_rules.on_update("sale_item_is_final", "sale_item", "false"),
    db_rules.on_delete("sale_item_is_kept", "sale_item", "false"),
    db_rules.on_update("sale_district_is_final", "sale_district", "false"),
    db_rules.on_delete("sale_district_is_kept", "sale_district", "false"),
    db.step(
      "create_refund",
      """
        create table refund (
          id bigserial primary key,
          sale_id bigint not null references sale,
          reference text not null,
          returned_on date not null,
          tax_cents bigint not null,
          unique (sale_id, reference),
          unique (id, sale_id),
          unique (id, sale_id, returned_on));
        create table refund_item (
          refund_id bigint not null,
          sale_id bigint not null,
          item integer not null,
          quantity integer not null check (quantity > 0),
          primary key (refund_id, item),
          foreign key (refund_id, sale_id) references refund (id, sale_id),
          foreign key (sale_id, item) references sale_item);
        create index refund_item_by_sale on refund_item (sale_id, item);
        create table refund_district (
          refund_id bigint not null,
          sale_id bigint not null,
          returned_on date not null,
          district text not null,
          taxable_cents bigint not null check (taxable_cents >= 0),
          tax_cents bigint not null check (tax_cents >= 0),
          primary key (refund_id, district),
          foreign key (refund_id, sale_id, returned_on) references refund (id, sale_id, returned_on),
          foreign key (sale_id, district) references sale_district);
        create index refund_district_by_sale on refund_district (sale_id, district);
        create index refund_district_by_date on refund_district (district, returned_on)
        """,
    ),
    db_rules.always(
      "refund_adds_up",
      "refund",
      """
        tax_cents =
          (select coalesce(sum(tax_cents), 0) from refund_district where refund_id = refund.id)
        """,
    ),
    db_rules.on_insert(
      "returned_was_bought",
      "refund_item",
      """
        (select sum(quantity) from refund_item where sale_id = new.sale_id and item = new.item)
          <= (select quantity from sale_item where sale_id = new.sale_id and item = new.item)
        """,
    ),
    db_rules.on_insert(
      "refunded_was_collected",
      "refund_district",
      """
        (select sum(tax_cents) from refund_district
          where sale_id = new.sale_id and district = new.district)
        <= (select tax_cents from sale_district
          where sale_id = new.sale_id and district = new.district)
        """,
    ),
    db_rules.on_update("refund_is_final", "refund", "false"),
    db_rules.on_delete("refund_is_kept", "refund", "false"),
    db_rules.on_update("refund_item_is_final", "refund_item", "false"),
    db_rules.on_delete("refund_item_is_kept", "refund_item", "false"),
    db_rules.on_update("refund_district_is_final", "refund_district", "false"),
    db_rules.on_delete("refund_district_is_kept", "refund_district", "false"),
    // Refunds are calculated from the items' amounts, so these have to come to what was collected.
    db.step(
      "add_sale_items_add_up",
      """
        create function total_of(amounts bigint[]) returns numeric language plpgsql immutable as $$
        begin
          return (select coalesce(sum(amount), 0) from unnest(amounts) amount);
        end $$;
        alter table sale_district add constraint sale_items_add_up check (
          tax_cents = total_of(item_tax_cents)
          and cardinality(item_treatments) = cardinality(item_tax_cents)) not valid
        """,
    ).ignorable(),
    db.step(
      "validate_sale_items_add_up",
      "alter table sale_district validate constraint sale_items_add_up",
    ).ignorable(),
    // No district refunds more than it collected, so if the totals agree, then each district's do.
    db_rules.on_insert(
      "all_back_is_all_refunded",
      "refund",
      """
        (select coalesce(sum(quantity), 0) from refund_item where sale_id = new.sale_id)
          < (select sum(quantity) from sale_item where sale_id = new.sale_id)
        or (select sum(tax_cents) from refund where sale_id = new.sale_id)
          = (select tax_cents from sale where id = new.sale_id)
        """,
    ).ignorable(),
    // Only the transaction that saves a sale or a refund may add its parts. A step from db_rules
    // can't ask which transaction it's in, so these are plain triggers. `recorded_in` is null in
    // older rows, which closes them too.
    db.step(
      "add_sale_recorded_in",
      """
        alter table sale add column recorded_in xid8;
        alter table sale alter column recorded_in set default pg_current_xact_id();
        create function check_sale_is_open() returns trigger language plpgsql as $$
        begin
          if exists (
            select 1 from (select distinct sale_id from added) part
            where (select recorded_in from sale where id = part.sale_id)
              is distinct from pg_current_xact_id())
          then
            raise integrity_constraint_violation using constraint = 'sale_is_closed',
              message = 'the statement would break the rule sale_is_closed';
          end if;
          return null;
        end $$
        """,
    ).ignorable(),
    db.step(
      "close_sale_item",
      """
        create trigger sale_is_closed after insert on sale_item
          referencing new table as added for each statement execute function check_sale_is_open()
        """,
    ).ignorable(),
    db.step(
      "close_sale_district",
      """
        create trigger sale_is_closed after insert on sale_district
          referencing new table as added for each statement execute function check_sale_is_open()
        """,
    ).ignorable(),
    db.step(
      "add_refund_recorded_in",
      """
        alter table refund add column recorded_in xid8;
        alter table refund alter column recorded_in set default pg_current_xact_id();
        create function check_refund_is_open() returns trigger language plpgsql as $$
        begin
          if exists (
            select 1 from (select distinct refund_id from added) part
            where (select recorded_in from refund where id = part.refund_id)
              is distinct from pg_current_xact_id())
          then
            raise integrity_constraint_violation using constraint = 'refund_is_closed',
              message = 'the statement would break the rule refund_is_closed';
          end if;
          return null;
        end $$
        """,
    ).ignorable(),
    db.step(
      "close_refund_item",
      """
        create trigger refund_is_closed after insert on refund_item
          referencing new table as added for each statement execute function check_refund_is_open()
        """,
    ).ignorable(),
    db.step(
      "close_refund_district",
      """
        create trigger refund_is_closed after insert on refund_district
          referencing new table as added for each statement execute function check_refund_is_open()
        """,
    ).ignorable(),
    // ADMIN_TOKEN is the first account's only token, so that changing it shuts out whoever had it.
    db.step(
      "admin_token_is_not_stored",
      """
        update account set token_hash = null where id = 1;
        alter table account add constraint admin_token_is_not_stored
          check (id <> 1 or token_hash is null)
        """,
    ).ignorable(),
    db.step(
      "create_filing",
      """
        create table filing (
          id bigserial primary key,
          district text not null references district,
          starts_on date not null,
          ends_on date not null check (ends_on >= starts_on),
          recorded_in xid8 not null default pg_current_xact_id(),
          unique (district, starts_on),
          unique (district, id))
        """,
    ).ignorable(),
    db_rules.on_insert(
      "filing_follows_last",
      "filing",
      """
        new.starts_on = coalesce(
          (select max(ends_on) + 1 from filing where district = new.district and id <> new.id),
          new.starts_on)
        """,
    ).ignorable(),
    db_rules.on_update("filing_is_final", "filing", "false").ignorable(),
    db_rules.on_delete("filing_is_kept", "filing", "false").ignorable(),
    // A batch is a run of a filing's lines that are alike in kind and lateness, with their sums.
    // Its `ids` are of refunds if that's its kind, and else of sales. It's saved before its
    // filing's row. Its arrays aren't compressed, since it has to be quick to write.
    db.step(
      "create_filing_batch",
      """
        create function greatest_of(ids bigint[]) returns bigint language plpgsql immutable as $$
        begin
          return (select max(id) from unnest(ids) id);
        end $$;
        create table filing_batch (
          filing_id bigint not null,
          district text not null,
          first_line bigint not null,
          kind text not null check (kind in ('sale', 'refund', 'adjustment')),
          is_late boolean not null,
          count bigint not null,
          gross_cents bigint not null,
          exempt_cents bigint not null check (exempt_cents >= 0),
          holiday_cents bigint not null check (holiday_cents >= 0),
          taxable_cents bigint not null check (taxable_cents >= 0),
          tax_cents bigint not null,
          ids bigint[] not null,
          line_tax_cents bigint[] not null,
          max_id bigint not null generated always as (greatest_of(ids)) stored,
          primary key (filing_id, first_line),
          foreign key (district, filing_id) references filing (district, id) initially deferred,
          constraint gross_adds_up check (gross_cents = exempt_cents + holiday_cents + taxable_cents),
          constraint filing_adds_up check (
            tax_cents = total_of(line_tax_cents)
            and count = cardinality(ids) and count = cardinality(line_tax_cents)));
        alter table filing_batch
          alter ids set storage external, alter line_tax_cents set storage external;
        create index filing_batch_by_district on filing_batch (district, kind, max_id);
        create function check_filing_is_open() returns trigger language plpgsql as $$
        begin
          if exists (
            select 1 from (select distinct filing_id from added) part
            where (select recorded_in from filing where id = part.filing_id) <> pg_current_xact_id())
          then
            raise integrity_constraint_violation using constraint = 'filing_is_closed',
              message = 'the statement would break the rule filing_is_closed';
          end if;
          return null;
        end $$;
        create trigger filing_is_closed after insert on filing_batch
          referencing new table as added for each statement execute function check_filing_is_open()
        """,
    ).ignorable(),
    db_rules.on_update("filing_batch_is_final", "filing_batch", "false").ignorable(),
    db_rules.on_delete("filing_batch_is_kept", "filing_batch", "false").ignorable(),
    // A district takes a sale or a refund once, and adjusts a sale at most once in each filing.
    // `max_id` rules out most of the older batches without unpacking them.
    db_rules.on_insert(
      "filed_once",
      "filing",
      """
        not exists (
          select 1 from (
            select own.kind, min((select min(line.id) from unnest(own.ids) line (id))) as min_id
            from filing_batch own where own.filing_id = new.id group by own.kind) added
          where (
            select count(*) <> count(distinct filed.id) from (
              select unnest(batch.ids) as id from filing_batch batch
              where batch.district = new.district and batch.kind = added.kind
                and batch.max_id >= added.min_id
                and (batch.kind <> 'adjustment' or batch.filing_id = new.id)) filed))
        """,
    ).ignorable(),
    // An older build would count a withdrawn filing as paid, so it mustn't start.
    db.step(
      "add_filing_withdrawn",
      "alter table filing add column withdrawn boolean not null default false",
    ).block_rollback(),
    // These take the place of the filing's earlier rules, which are dropped once they're in force.
    db_rules.on_update(
      "filing_is_final_but_for_withdrawal",
      "filing",
      """
        new.withdrawn and not old.withdrawn
        and (new.id, new.district, new.starts_on, new.ends_on, new.recorded_in)
          = (old.id, old.district, old.starts_on, old.ends_on, old.recorded_in)
        """,
    ),
    db_rules.on_update(
      "newest_is_withdrawn_first",
      "filing",
      """
        not exists (
          select 1 from filing later
          where later.district = new.district and later.starts_on > new.starts_on
            and not later.withdrawn)
        """,
    ),
    db_rules.on_insert(
      "filing_follows_last_that_stands",
      "filing",
      """
        new.starts_on = coalesce(
          (select max(ends_on) + 1 from filing
            where district = new.district and id <> new.id and not withdrawn),
          new.starts_on)
        """,
    ),
    db_rules.on_insert(
      "filed_once_unless_withdrawn",
      "filing",
      """
        not exists (
          select 1 from (
            select own.kind, min((select min(line.id) from unnest(own.ids) line (id))) as min_id
            from filing_batch own where own.filing_id = new.id group by own.kind) added
          where (
            select count(*) <> count(distinct filed.id) from (
              select unnest(batch.ids) as id from filing_batch batch
              where batch.district = new.district and batch.kind = added.kind
                and batch.max_id >= added.min_id
                and (batch.kind <> 'adjustment' or batch.filing_id = new.id)
                and batch.filing_id not in (
                  select gone.id from filing gone
                  where gone.district = new.district and gone.withdrawn)) filed))
        """,
    ),
    db.step(
      "free_withdrawn_start",
      """
        create unique index filing_start_is_taken_once on filing (district, starts_on)
          where not withdrawn;
        alter table filing drop constraint filing_district_starts_on_key
        """,
    ),
    db_rules.drop("filing_is_final"),
    db_rules.drop("filing_follows_last"),
    db_rules.drop("filed_once"),
  ]
}
