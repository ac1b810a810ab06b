// The SQL tables, and the rules that the database itself keeps.
import server/db
import server/db_rules

// If entries like these could overlap, ending one would silently leave the other in force.
const membership_is_alone: Literal = """
  not exists (
    select 1 from membership other
    where other.postal_code = new.postal_code and other.district = new.district
      and other.id <> new.id and daterange(other.starts_on, other.ends_on, '[]')
        && daterange(new.starts_on, new.ends_on, '[]'))
  """

const exemption_is_alone: Literal = """
  not exists (
    select 1 from exemption other
    where other.district = new.district and other.category = new.category
      and other.id <> new.id and daterange(other.starts_on, other.ends_on, '[]')
        && daterange(new.starts_on, new.ends_on, '[]'))
  """

const overlap: Literal = "The district already has that entry for some of those days."

pub type Migrations {}

// At startup the server runs any of these that it hasn't run before. To change a table, add a step
// at the end, and never edit one that has run.
pub Migrations is db.Schema {
  steps = [
    // Another app has another id, so neither starts on the other's database. Only change it if you
    // copy this project to begin a new app.
    db.app_id("8da5ddd298e16972"),
    db.step(
      "create_account",
      """
        create table account (
          id bigserial primary key,
          name text not null,
          role text not null,
          token_hash bytea unique);
        insert into account (name, role) values ('admin', 'admin')
        """,
    ),
    db.step(
      "create_district",
      """
        create table district (
          code text primary key,
          name text not null,
          kind text not null check (kind in ('state', 'city', 'special')))
        """,
    ),
    db.step(
      "create_entries",
      """
        create table rate (
          id bigserial primary key,
          district text not null references district,
          percent numeric(7, 4) not null check (percent between 0 and 100),
          starts_on date not null,
          ends_on date check (ends_on >= starts_on),
          unique (district, starts_on));
        create table membership (
          id bigserial primary key,
          district text not null references district,
          postal_code text not null,
          starts_on date not null,
          ends_on date check (ends_on >= starts_on));
        create index membership_by_postal_code on membership (postal_code, district);
        create index membership_by_district on membership (district, id);
        create table exemption (
          id bigserial primary key,
          district text not null references district,
          category text not null,
          starts_on date not null,
          ends_on date check (ends_on >= starts_on));
        create index exemption_by_district on exemption (district, category);
        create table holiday (
          id bigserial primary key,
          district text not null references district,
          category text,
          max_price_cents bigint check (max_price_cents >= 0),
          starts_on date not null,
          ends_on date check (ends_on >= starts_on));
        create unique index holiday_entered_once
          on holiday (district, starts_on, coalesce(category, ''), coalesce(max_price_cents, -1))
        """,
    ),
    db_rules.on_insert("new_membership_is_alone", "membership", membership_is_alone, overlap),
    db_rules.on_update("moved_membership_is_alone", "membership", membership_is_alone, overlap),
    db_rules.on_insert("new_exemption_is_alone", "exemption", exemption_is_alone, overlap),
    db_rules.on_update("moved_exemption_is_alone", "exemption", exemption_is_alone, overlap),
  ]
}
