"""Fills the database by SQL, for a script that needs more entries than it has time to post."""
from service import sql

LONGEST_PURPOSE = "p" * 64


def drop_the_checks_on_each_row():
    """They would take most of a script's time, and no question depends on them."""
    sql("""
        alter table consent_grant disable trigger user,
          drop constraint consent_grant_wording_id_fkey,
          drop constraint consent_grant_recorded_by_fkey;
        alter table withdrawal disable trigger user, drop constraint withdrawal_recorded_by_fkey
        """)


def insert_grants(rows, customer, purpose="'news'", channel="'email'", made_at="'2020-02-01Z'",
                  id=None):
    """Returns a statement that adds a grant on wording 1 for each of `rows`, and none expires.

    Every argument is SQL: `rows` goes after `from`, and the others may use its columns. The grants
    are recorded at the clock's time, so either move that on first, or drop the checks.
    """
    columns = {
        "id": id or "nextval('consent_grant_id_seq')",
        "customer": customer, "purpose": purpose, "channel": channel, "wording_id": "1",
        "made_at": made_at, "expires_at": "'9999-01-01Z'",
        "recorded_at": "settled_at", "recorded_by": "1",
    }
    return f"""
        insert into consent_grant ({", ".join(columns)})
        select {", ".join(columns.values())} from ledger_clock, {rows}
        """
