"""Sends SQL straight to the program's database."""
import os
import subprocess

PSQL = ["psql", os.environ["DATABASE_URL"], "-Atq", "-v", "ON_ERROR_STOP=1"]


def sql(*statements):
    """Runs each in a transaction of its own, and returns the words that they print."""
    commands = [part for statement in statements for part in ("-c", statement)]
    return subprocess.check_output([*PSQL, *commands], text=True).split()


def analyze():
    sql("set client_min_messages = error", "vacuum analyze")  # It would warn of each table that isn't ours.


def stop_upkeep():
    """Postgres then learns nothing more of what the tables hold, until it's told to `analyze`."""
    tables = sql("select tablename from pg_tables where schemaname = current_schema()")
    sql(*(f"alter table {table} set (autovacuum_enabled = false)" for table in tables))
