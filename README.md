# Permission to Contact

An HTTP service on Postgres that decides whether a customer could be contacted for a purpose, and
keeps what was true then apart from what staff knew.
