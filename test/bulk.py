"""Fills the database by SQL, for a script that needs more entries than it has time to post."""
from service import sql

LONGEST_PURPOSE = "p" * 64


def drop_the_checks_on_each_row():
    """They would take most of a script's time, and no question depends on them."""
    sql("""
        alter table consent_grant disable trigger user,
          drop constraint consent_grant_wording_id_fkey,
          drop constraint consent_grant_recorded_by_fkey;
        alter table withdrawal disable trigger user, drop constraint withdrawal_recorded_by_fkey
        """)
