# Repeater frequency coordination

An HTTP service on Postgres, with which a radio club assigns repeater frequency pairs so that
neighbouring repeaters don't interfere.
