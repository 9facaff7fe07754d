# Overtime With Council Consent

An HTTP service on Postgres that matches the hours worked at a plant to the overtime that its works council agreed to.
